// Finds the text colors that would take one run to its target on both themes.
import ./audit { Entry }
import ./blend { Backdrop }
import ./contrast { Ratio }
import ./dye { Colors, Dye }
import ./ink { Ink }
import ./nearby
import ./paint { Paint, Rgb }
import ./reading
import ./settings { Site, Theme }

const widest_gray = 16

// All that a run's fixes depend on. An article has far fewer of these than it has runs.
pub data Need { colors: Colors, is_link: Bool, target: Ratio, light: Backdrop, dark: Backdrop }

// It's none for a run that Fix all leaves alone.
pub fn need_of(entry: Entry, is_link: Bool, site: Site) -> Need? {
  if not entry.is_below() or is_left_to_site(entry) { return none }

  Need {
    colors: Colors(entry.run.ink(), site),
    is_link,
    target: entry.light.target,
    light: reading.backdrop(entry.run, :light, site),
    dark: reading.backdrop(entry.run, :dark, site),
  }
}

// Whether it's unfaded text in the site's own colors, on the bare page.
pub fn is_left_to_site(entry: Entry) -> Bool {
  entry.run.ink() is :theme_text | :theme_link and entry.run.layers.is_empty()
}

// Whichever pass of the site's own color, one shade and a pair, in that order. The pair is listed
// even if the site can't use it.
pub fn for_need(need: Need, site: Site) -> List<Dye> {
  var found = List<Dye>()
  own: Ink = if need.is_link { :theme_link } else { :theme_text }
  if (need.is_link or is_gray(need.colors)) and need.is_met_by(Colors(own, site)) {
    found.push(Dye { ink: own })
  }

  light = need.colors.light else return found
  dark = need.colors.dark else light
  of_light = nearby.all_shades(light)
  others = if dark == light { [] } else { nearby.all_shades(dark) }
  of_dark: [Paint] = if dark == light { of_light } else { others }

  keeps_dark = need.colors.dark is not none and need.passes(dark, :dark)
  shades = if keeps_dark { of_dark } else { of_light }
  if shades.first_where(it => need.passes(it, :light) and need.passes(it, :dark)) is some(shade) {
    found.push(dye.single(shade))
  }

  on_light = of_light.first_where(it => need.passes(it, :light)) else return found
  on_dark = of_dark.first_where(it => need.passes(it, :dark)) else return found
  found + [dye.pair(on_light, on_dark)]
}

fn is_gray(colors: Colors) -> Bool {
  Theme.all.all(theme => {
    color = (colors.on(theme) else return false).rgb.color()
    (red, green, blue) = (color.red(), color.green(), color.blue())
    max(red, max(green, blue)) - min(red, min(green, blue)) <= widest_gray
  })
}

fn Need.is_met_by(self, colors: Colors) -> Bool {
  Theme.all.all(theme => colors.on(theme) is some(paint) and @passes(paint, theme))
}

fn Need.passes(self, paint: Paint, theme: Theme) -> Bool {
  backdrop = if theme == :light { @light } else { @dark }
  (some(text), some(behind)) =
    (backdrop.under(:fill(paint)).seen(), backdrop.seen()) else return false

  contrast.judge(contrast.between(text, behind), @target) == :passes
}
