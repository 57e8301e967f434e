// Proposes other values for a declaration, beginning with those that look most like it.
import colors
import ./paint { Alpha, Paint, Rgb }
import ./style { Coat }

pub data Candidate { css: Text, coat: Coat }

pub fn candidates(coat: Coat) -> List<Candidate> {
  match coat {
    :color(:paint(paint) | :pair(:paint(paint), _)) => shades(paint)
    :opacity(opacity) => stronger_opacities(opacity)
    else => []
  }
}

// Lighter and darker versions of the same hue, which keep its alpha.
pub fn shades(paint: Paint) -> List<Candidate> {
  (lightness, a, b) = paint.rgb.color().to_oklab()
  levels = List.filled_by(101, percent => F64(percent) / 100.0)
  levels
    .sorted_by(level => ((level - lightness).abs() * 1e4).to_int_clamped(0, 10_000))
    .map(level => {
      shade = Paint { rgb: Rgb(colors.oklab(level, a, b)), alpha: paint.alpha }
      Candidate { css: css_of(shade), coat: :color(:paint(shade)) }
    })
}

fn stronger_opacities(current: Alpha) -> List<Candidate> {
  levels = List.filled_by(20, step => F64(step) / 20.0).filter(level => level > current)
  levels.map(level => Candidate { css: level.to_fixed(2), coat: :opacity(level) })
}

fn css_of(paint: Paint) -> Text {
  if paint.is_opaque() { return paint.rgb.hex() }

  color = paint.rgb.color()
  "rgba({color.red()}, {color.green()}, {color.blue()}, {paint.alpha})"
}
