// Colors with fractional channels. No blend is rounded to 8 bits until it's drawn, since that could
// lift a ratio over its target.
import colors { Color }

pub type Alpha = F64 where 0.0 <= it <= 1.0

// An opaque sRGB color, whose channels go from 0 to 1.
pub data Rgb { red: F64, green: F64, blue: F64 }

// A color that may let what's behind it show through.
pub data Paint { rgb: Rgb, alpha: Alpha = 1.0 }

pub const black = Rgb { red: 0.0, green: 0.0, blue: 0.0 }
pub const white = Rgb { red: 1.0, green: 1.0, blue: 1.0 }

pub fn Rgb.new(color: Color) -> Rgb {
  Rgb {
    red: F64(color.red()) / 255.0,
    green: F64(color.green()) / 255.0,
    blue: F64(color.blue()) / 255.0,
  }
}

pub fn Rgb.times(self, factor: F64) -> Rgb {
  Rgb { red: @red * factor, green: @green * factor, blue: @blue * factor }
}

pub fn Rgb.plus(self, other: Rgb) -> Rgb {
  Rgb { red: @red + other.red, green: @green + other.green, blue: @blue + other.blue }
}

// WCAG 2's relative luminance, from 0 for black to 1 for white.
pub fn Rgb.luminance(self) -> F64 {
  0.2126 * colors.srgb_to_linear(@red)
    + 0.7152 * colors.srgb_to_linear(@green)
    + 0.0722 * colors.srgb_to_linear(@blue)
}

// Whether white shows up on it better than black does.
pub fn Rgb.is_dark(self) -> Bool { @luminance() < 0.18 }

// Whether only a color that's nearly black or nearly white stands out on it.
pub fn Rgb.is_midtone(self) -> Bool { 0.08 < @luminance() < 0.56 }

// The nearest color that a screen can show.
pub fn Rgb.color(self) -> Color { colors.rgb(to_byte(@red), to_byte(@green), to_byte(@blue)) }

pub fn Rgb.hex(self) -> Text { "#{Int(@color().rgba >> 8).hex(6)}" }

pub fn Paint.color(self) -> Color { @rgb.color().with_alpha(to_byte(@alpha)) }

pub fn Paint.is_opaque(self) -> Bool { @alpha == 1.0 }

// Browsers blend sRGB's encoded values, and not amounts of light.
pub fn Paint.over(self, below: Rgb) -> Rgb { @rgb.times(@alpha).plus(below.times(1.0 - @alpha)) }

fn to_byte(channel: F64) -> u8 { u8((channel * 255.0).round().to_int_clamped(0, 255)) }
