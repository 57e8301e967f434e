import colors
import ./paint { Rgb }

pub fn rgb(css: Str) -> Rgb { Rgb(colors.parse(css) else panic("not a color")) }
