// Measures one run of text on one theme.
import ./article { Run }
import ./blend { Backdrop, Effect }
import ./contrast { ExactRatio, Ratio, Status }
import ./paint { Paint, Rgb }
import ./settings { Settings, Site, Theme, ThemeColors }
import ./style { Coat, Layer }

// `text` and `background` are the colors that reach the eye, or none if they can't be worked out.
pub type Reading {
  pub readonly text: Rgb?,
  pub readonly background: Rgb?,
  pub readonly target: Ratio,
  pub readonly exact: ExactRatio?,
  pub readonly status: Status,
}
  claim (@status == :unknown) == (@text is none or @background is none)
  claim @status == contrast.judge(@exact, @target)
  claim if @text is some(text) and @background is some(background) {
    @exact is some(exact) and exact == contrast.wcag_ratio(text, background)
  }

pub fn Reading.new(run: Run, theme: Theme, settings: Settings) -> Reading {
  spec blended = behind(run, theme, settings.site)
  claim identical(result.background, blended.seen())
  claim identical(result.text, blended.under(lettering(run, theme, settings.site)).seen())
  claim result.target == settings.targets.for_font(run.font)

  // Nobody is given a verdict on text that's filtered, or that lies straight on a picture.
  claim if any layer in run.layers { layer.coat is :distortion } { result.status == :unknown }
  claim if run.layers.last()?.coat is some(:color(:unreadable)) { result.status == :unknown }

  below = backdrop(run, theme, settings.site)
  text = below.under(effect(style.winning_color(run.colors), theme, settings.site)).seen()
  judged(text, below.seen(), settings.targets.for_font(run.font))
}

pub fn backdrop(run: Run, theme: Theme, site: Site) -> Backdrop {
  claim identical(result, behind(run, theme, site))

  blend.flatten(Rgb(site.colors(theme).page), effects(run.layers, theme, site))
}

// The theme's page, under all of the run's layers in nesting order.
pub spec fn behind(run: Run, theme: Theme, site: Site) -> Backdrop {
  page = Rgb(asked_for(theme, site).page)
  blend.nested(page, run.layers.map(layer => meaning(layer.coat, theme, site)))
}

spec fn asked_for(theme: Theme, site: Site) -> ThemeColors {
  if theme == :light { site.light } else { site.dark }
}

// Text is painted in the innermost color that it inherits, or else in the theme's.
spec fn lettering(run: Run, theme: Theme, site: Site) -> Effect {
  colors = asked_for(theme, site)
  if run.colors.is_empty() { return :fill(Paint { rgb: Rgb(colors.text), alpha: 1.0 }) }

  meaning(run.colors[run.colors.size - 1].coat, theme, site)
}

// A pair stands for its first half on the light theme, and for its second on the dark.
spec fn meaning(coat: Coat, theme: Theme, site: Site) -> Effect {
  colors = asked_for(theme, site)
  single = match coat {
    :color(:pair(first, second)) =>
      Coat.color(if theme == :light { first.ink() } else { second.ink() })
    else => coat
  }

  match single {
    :color(:paint(paint)) => :fill(paint)
    :color(:theme_text) => :fill(Paint { rgb: Rgb(colors.text), alpha: 1.0 })
    :color(:theme_link) => :fill(Paint { rgb: Rgb(colors.link), alpha: 1.0 })
    :color(_) => :picture
    :opacity(opacity) => :fade(opacity)
    :distortion => :distortion
  }
}

fn judged(text: Rgb?, background: Rgb?, target: Ratio) -> Reading {
  (some(front), some(back)) = (text, background)
    else return Reading { text, background, target, exact: none, status: :unknown }

  exact = contrast.between(front, back)
  Reading { text, background, target, exact, status: contrast.judge(exact, target) }
}

// The ratio that's shown, which is on the same side of the target as the one that was measured.
pub fn Reading.ratio(self) -> Ratio? {
  claim (result is none) == (@status == :unknown)
  claim if result is some(shown) { (shown >= @target) == (@status == :passes) }
  claim if @exact is some(exact) { result == contrast.round_down(exact) }

  exact = try @exact
  proof contrast.shown_ratio_agrees_with_status(exact, @target)
  contrast.round_down(exact)
}

pub fn Reading.ratio_text(self) -> Text {
  if @ratio() is some(ratio) { "{ratio}:1" } else { "Unknown" }
}

pub fn Reading.summary(self) -> Text {
  if @status == :unknown { @status.label } else { "{@status.label}, {@ratio_text()}" }
}

pub fn effects(layers: [Layer], theme: Theme, site: Site) -> List<Effect> {
  layers.map(layer => effect(layer.coat, theme, site))
}

pub fn effect(coat: Coat, theme: Theme, site: Site) -> Effect {
  colors = site.colors(theme)
  match coat.on(theme) {
    :color(:paint(paint)) => :fill(paint)
    :color(:theme_text) => :fill(Paint { rgb: Rgb(colors.text) })
    :color(:theme_link) => :fill(Paint { rgb: Rgb(colors.link) })
    :color(:current | :unreadable | :pair(_, _)) => :picture
    :opacity(opacity) => :fade(opacity)
    :distortion => :distortion
  }
}
