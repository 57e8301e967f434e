// Blends the layers behind a run of text, from the page inward.
import ./paint { Alpha, Paint, Rgb }

// What one layer does to the picture so far.
// - `fade` is CSS's opacity, which thins all the later layers and the text as one group.
// - `picture` is a background of no one color. A later fill can cover it.
// - `distortion` is something like a filter, which changes the later layers too.
pub type Effect = fill(Paint) | fade(Alpha) | picture | distortion

// The layers so far. `surface` is what the next one is painted on. Inside a fade, a color reaches
// the eye as `haze + clarity * color`, where `haze` is what shows through from outside. A color
// that can't be worked out is none.
pub data Backdrop { surface: Rgb?, haze: Rgb? = paint.black, clarity: F64 = 1.0 }

pub fn Backdrop.under(self, effect: Effect) -> Backdrop {
  match effect {
    :fill(fill) => Backdrop { ..self, surface: @filled_with(fill) }
    :fade(opacity) => Backdrop { ..self, haze: @haze_behind(opacity), clarity: @clarity * opacity }
    :picture => Backdrop { ..self, surface: none }
    :distortion => Backdrop { ..self, haze: none }
  }
}

fn Backdrop.filled_with(self, fill: Paint) -> Rgb? {
  if fill.is_opaque() { fill.rgb } else { fill.over(try @surface) }
}

fn Backdrop.haze_behind(self, opacity: Alpha) -> Rgb? {
  (try @haze).plus((try @surface).times(@clarity * (1.0 - opacity)))
}

// The color that reaches the eye.
pub fn Backdrop.seen(self) -> Rgb? { (try @haze).plus((try @surface).times(@clarity)) }

// `effects` goes from the outermost element to the innermost.
pub fn flatten(page: Rgb, effects: [Effect]) -> Backdrop {
  claim identical(result, nested(page, effects))
  claim (result.seen() is none) == any i in 0..effects.size {
    is_bare_picture(effects, i, effects.size) or spoils_for_good(effects, i)
  }

  var backdrop = Backdrop { surface: page }
  for at, effect in effects {
    invariant (backdrop.surface is none) == any i in 0..at { is_bare_picture(effects, i, at) }
    invariant (backdrop.haze is none) == any i in 0..at { spoils_for_good(effects, i) }

    backdrop = backdrop.under(effect)
  }

  backdrop
}

// The innermost layer goes on last, over the blend of all those around it.
pub spec fn nested(page: Rgb, effects: [Effect]) -> Backdrop {
  innermost = effects.last() else return Backdrop { surface: page }
  nested(page, effects[..effects.size - 1]).under(innermost)
}

// Whether the layer `at` is a picture that no opaque fill before `end` has covered.
spec fn is_bare_picture(effects: [Effect], at: Int, end: Int) -> Bool {
  effects[at] is :picture
    and every later in at + 1..end { not (effects[later] is :fill(fill) and fill.alpha == 1.0) }
}

// No later fill can undo a distortion, or a fade that lets a picture through.
spec fn spoils_for_good(effects: [Effect], at: Int) -> Bool {
  effects[at] is :distortion
    or (effects[at] is :fade(_) and any i in 0..at { is_bare_picture(effects, i, at) })
}

// Whether nothing of a background shows through the layers `above` it.
pub fn is_covered_by(above: [Effect]) -> Bool {
  claim result == any i in 0..above.size {
    (above[i] is :fill(fill) and fill.alpha == 1.0) and every j in 0..i { above[j] is not :fade(_) }
  }

  for effect in above {
    if effect is :fade(_) { return false }
    if effect is :fill(fill) and fill.is_opaque() { return true }
  }

  false
}
