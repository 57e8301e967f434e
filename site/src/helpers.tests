import colors
import ./article { Run }
import ./audit { Audit }
import ./groups
import ./paint { Rgb }
import ./settings { Settings, Site }

pub fn rgb(css: Str) -> Rgb { Rgb(colors.parse(css) else panic("not a color")) }

pub const with_pairs = Settings { site: Site { sets_color_scheme: true } }

pub fn runs(source: Str) -> List<Run> { article.read(source, 16).runs }

// Each run's results on the light theme and the dark.
pub fn verdicts(source: Str, chosen: Settings = Settings {}) -> List<Text> {
  Audit.of(source, chosen).entries.map(entry => "{entry.light.summary()} / {entry.dark.summary()}")
}

// Each group's title, and how many findings it has.
pub fn causes(source: Str, chosen: Settings = Settings {}) -> List<Text> {
  found = groups.of(Audit.of(source, chosen), chosen)
  found.map(group => "{group.title()} ({group.findings.size})")
}
