// A text color, as Fix all finds it in an article or writes it there.
import ./ink { Ink }
import ./nearby
import ./paint { Paint }
import ./reading
import ./settings { Site, Theme }

// `css` is none for one that can only be inherited, such as the site's own.
pub data Dye { ink: Ink, css: Text? = none }

// What a color comes to on each theme, however it's spelled. It's none where that's unknown.
pub data Colors { light: Paint?, dark: Paint? }

// The same, in the one spelling that each color has here.
pub data Names { light: Text, dark: Text }

pub data Shift { from: Names, to: Names }

pub fn single(paint: Paint) -> Dye { Dye { ink: :paint(paint), css: nearby.css_of(paint) } }

pub fn pair(light: Paint, dark: Paint) -> Dye {
  css = "light-dark({nearby.css_of(light)}, {nearby.css_of(dark)})"
  Dye { ink: :pair(:paint(light), :paint(dark)), css }
}

pub fn Dye.is_sites(self) -> Bool { @ink is :theme_text | :theme_link }

pub fn Colors.new(given: Ink, site: Site) -> Colors {
  Colors { light: paint_of(given, :light, site), dark: paint_of(given, :dark, site) }
}

pub fn Colors.on(self, theme: Theme) -> Paint? {
  if theme == :light { @light } else { @dark }
}

pub fn Names.new(given: Ink, site: Site) -> Names {
  colors = Colors(given, site)
  Names { light: name_of(colors.light), dark: name_of(colors.dark) }
}

fn name_of(paint: Paint?) -> Text { nearby.css_of(paint else return "unknown") }

fn paint_of(given: Ink, theme: Theme, site: Site) -> Paint? {
  if reading.effect(:color(given), theme, site) is :fill(paint) { paint } else { none }
}
