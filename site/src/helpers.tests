import colors
import ./article { Run }
import ./audit { Audit }
import ./groups
import ./paint { Rgb }
import ./reading { Reading }
import ./settings { Settings, Site, Theme }
import ./tree { Node }

pub fn rgb(css: Str) -> Rgb { Rgb(colors.parse(css) else panic("not a color")) }

pub const with_pairs = Settings { site: Site { sets_color_scheme: true } }

// Two common verdicts: the theme's own text on its page, and white text on the bare page.
pub const plain_text = "Passes, 15.79:1 / Passes, 14.46:1"
pub const white_on_page = "Below target, 1.00:1 / Passes, 17.75:1"

pub fn runs(source: Str) -> List<Run> { article.read(source, 16).runs }

pub fn texts(source: Str) -> List<Text> { runs(source).map(run => run.words()) }

// The declaration that gives each run its color.
pub fn color_sources(source: Str) -> List<Text> {
  runs(source).map(run => run.colors.last()?.source.text() else "theme")
}

// The declarations behind each run, from the outside in.
pub fn layers(source: Str) -> List<Text> {
  runs(source).map(run => run.layers.map(layer => layer.source.text()).join("; "))
}

// The first run's result.
pub fn on_theme(source: Str, theme: Theme) -> Reading {
  Reading(runs(source)[0], theme, Settings {})
}

// Each run's results on the light theme and the dark.
pub fn verdicts(source: Str, chosen: Settings = Settings {}) -> List<Text> {
  Audit.of(source, chosen).entries.map(entry => "{entry.light.summary()} / {entry.dark.summary()}")
}

// Each group's title, and how many findings it has.
pub fn causes(source: Str, chosen: Settings = Settings {}) -> List<Text> {
  found = groups.of(Audit.of(source, chosen), chosen)
  found.map(group => "{group.title()} ({group.findings.size})")
}

// The tree that's built from it, as in `p(b(1)) 2`.
pub fn shape(source: Str) -> Text { shape_of(tree.parse(source)) }

fn shape_of(nodes: [Node]) -> Text {
  parts = nodes.map(node => match node {
    :text(text, _) => text
    :element(element) => "{element.tag.name}({shape_of(element.children)})"
    :untraced(_, texts) => "untraced({texts.join(" ")})"
  })

  parts.join(" ")
}
