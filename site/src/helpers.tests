import colors
import ./article
import ./audit { Audit }
import ./groups
import ./paint { Rgb }
import ./settings { Settings }

pub fn rgb(css: Str) -> Rgb { Rgb(colors.parse(css) else panic("not a color")) }

fn audit_of(source: Str) -> Audit { Audit(article.read(source, 16).runs, Settings {}) }

// Each run's results on the light theme and the dark, with the default settings.
pub fn verdicts(source: Str) -> List<Text> {
  audit_of(source).rows.map(row => "{row.light.summary()} / {row.dark.summary()}")
}

// Each group's title, and how many findings it has.
pub fn causes(source: Str) -> List<Text> {
  groups.of(audit_of(source), Settings {}).map(group => "{group.title()} ({group.findings.size})")
}
