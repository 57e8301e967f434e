// Proposes other values for a declaration, beginning with those that look most like it.
import colors
import ./paint { Alpha, Paint, Rgb }
import ./style { Coat }

const steps_to_extreme = 20

pub data Candidate { css: Text, coat: Coat }

pub fn candidates(coat: Coat) -> List<Candidate> {
  match coat {
    :color(:paint(paint) | :pair(:paint(paint), _)) => shades(paint)
    :opacity(opacity) => stronger_opacities(opacity)
    else => []
  }
}

pub fn shades(paint: Paint) -> List<Candidate> {
  of_same_hue(paint).map(shade => Candidate { css: css_of(shade), coat: :color(:paint(shade)) })
}

// The color itself, then its shades, and then ones that go on to solid white or solid black.
pub fn all_shades(own: Paint) -> List<Paint> {
  (lightness, a, b) = own.rgb.color().to_oklab()
  lighter = on_to(paint.white, Paint { ..own, rgb: Rgb(colors.oklab(1.0, a, b)) })
  darker = on_to(paint.black, Paint { ..own, rgb: Rgb(colors.oklab(0.0, a, b)) })
  beyond = (lighter + darker).map(it => (distance(it.rgb.color().to_oklab().0, lightness), it))
  [own] + of_same_hue(own) + beyond.sorted_by(it => it.0).map(it => it.1)
}

// Lighter and darker versions of a color, which keep its alpha.
fn of_same_hue(paint: Paint) -> List<Paint> {
  (lightness, a, b) = paint.rgb.color().to_oklab()
  levels = List.filled_by(101, percent => F64(percent) / 100.0)
  levels
    .sorted_by(level => distance(level, lightness))
    .map(level => Paint { rgb: Rgb(colors.oklab(level, a, b)), alpha: paint.alpha })
}

fn on_to(extreme: Rgb, from: Paint) -> List<Paint> {
  List.filled_by(steps_to_extreme, step => {
    share = F64(step + 1) / F64(steps_to_extreme)
    mixed = extreme.times(share).plus(from.rgb.times(1.0 - share))
    percent = ((share + from.alpha * (1.0 - share)) * 100.0).round()
    Paint { rgb: Rgb(mixed.color()), alpha: percent / 100.0 }
  })
}

fn distance(lightness: F64, other: F64) -> Int {
  ((lightness - other).abs() * 1e4).to_int_clamped(0, 10_000)
}

fn stronger_opacities(current: Alpha) -> List<Candidate> {
  levels = List.filled_by(20, step => F64(step) / 20.0).filter(level => level > current)
  levels.map(level => Candidate { css: level.to_fixed(2), coat: :opacity(level) })
}

pub fn css_of(paint: Paint) -> Text {
  if paint.is_opaque() { return paint.rgb.hex() }

  color = paint.rgb.color()
  "rgba({color.red()}, {color.green()}, {color.blue()}, {paint.alpha})"
}
