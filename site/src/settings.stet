// What the editor chooses: the contrast targets, and how the site looks behind an article.
import colors { Color }
import json { Json }
import ./contrast { Ratio }
import ./font { Font }

pub table Theme | label: Str {
  light         | "Light"
  dark          | "Dark"
}

pub data ThemeColors { page: Color, text: Color, link: Color }

pub type BasePixels = Int where 8 <= it <= 48, "Enter a whole number from 8 to 48."

pub data Site {
  light: ThemeColors = ThemeColors {
    page: hex("#fff"),
    text: hex("#1f2328"),
    link: hex("#0b57d0"),
  },
  dark: ThemeColors = ThemeColors {
    page: hex("#16181d"),
    text: hex("#e6e8eb"),
    link: hex("#8ab4f8"),
  },
  base_pixels: BasePixels = 16,
  sets_color_scheme: Bool = false,
}

pub data Targets { normal: Ratio, large: Ratio }

pub const level_aa = Targets { normal: 4.50, large: 3.00 }
pub const level_aaa = Targets { normal: 7.00, large: 4.50 }

pub data Settings { site: Site = Site {}, targets: Targets = level_aa }

pub Settings is Json

pub fn Site.colors(self, theme: Theme) -> edit ThemeColors {
  match theme {
    :light => @light
    :dark => @dark
  }
}

pub fn Targets.for_font(self, font: Font) -> Ratio {
  claim if font.points is some(points) {
    result
      == if points >= 18.0 or (points >= 14.0 and font.weight >= 700) { @large } else { @normal }
  }

  // Text never gets an easier target because its size couldn't be worked out.
  claim if font.points is none { result >= @normal and result >= @large }

  if font.points is none { return max(@normal, @large) }
  if font.is_large() { @large } else { @normal }
}

fn hex(text: Str) -> Color { colors.parse(text) else panic("not a color") }
