// Measures one run of text on one theme.
import ./article { Run }
import ./blend { Effect }
import ./contrast { ExactRatio, Ratio, Status }
import ./paint { Paint, Rgb }
import ./settings { Settings, Theme, ThemeColors }
import ./style { Coat, Layer }

// `text` and `background` are the colors that reach the eye, or none if they can't be worked out.
pub type Reading {
  pub readonly text: Rgb?,
  pub readonly background: Rgb?,
  pub readonly target: Ratio,
  pub readonly exact: ExactRatio?,
  pub readonly status: Status,
}
  claim (@status == :unknown) == (@text is none or @background is none)
  claim @status == contrast.judge(@exact, @target)

pub fn Reading.new(run: Run, theme: Theme, settings: Settings) -> Reading {
  colors = settings.site.colors(theme)
  backdrop = blend.flatten(Rgb(colors.page), effects(run.layers, colors))
  text = backdrop.under(effect(style.winning_color(run.colors), colors)).seen()
  judged(text, backdrop.seen(), settings.targets.for_font(run.font))
}

fn judged(text: Rgb?, background: Rgb?, target: Ratio) -> Reading {
  (some(front), some(back)) = (text, background)
    else return Reading { text, background, target, exact: none, status: :unknown }

  exact = contrast.between(front, back)
  Reading { text, background, target, exact, status: contrast.judge(exact, target) }
}

pub fn Reading.ratio(self) -> Ratio? { contrast.round_down(try @exact) }

pub fn Reading.ratio_text(self) -> Text {
  if @ratio() is some(ratio) { "{ratio}:1" } else { "Unknown" }
}

pub fn Reading.summary(self) -> Text {
  if @status == :unknown { @status.label } else { "{@status.label}, {@ratio_text()}" }
}

pub fn effects(layers: [Layer], colors: ThemeColors) -> List<Effect> {
  layers.map(layer => effect(layer.coat, colors))
}

pub fn effect(coat: Coat, colors: ThemeColors) -> Effect {
  match coat {
    :color(:paint(paint)) => :fill(paint)
    :color(:theme_text) => :fill(Paint { rgb: Rgb(colors.text) })
    :color(:theme_link) => :fill(Paint { rgb: Rgb(colors.link) })
    :color(:current | :unreadable) => :picture
    :opacity(opacity) => :fade(opacity)
    :distortion => :distortion
  }
}
