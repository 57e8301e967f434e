// Tells the colors that a browser takes from those that it ignores. `colors.parse` can't, since it
// takes some mistakes, such as hsl(210, 100, 20), and refuses the colors that it can't work out.
// A value here mustn't be looked up, which also limits how deeply its calls are nested.
import colors
import ./numbers
import ./values

// These depend on the reader's system.
const system_colors = """
  accentcolor accentcolortext activeborder activecaption activetext appworkspace background
  buttonborder buttonface buttonhighlight buttonshadow buttontext canvas canvastext captiontext
  field fieldtext graytext highlight highlighttext inactiveborder inactivecaption
  inactivecaptiontext infobackground infotext linktext mark marktext menu menutext scrollbar
  selecteditem selecteditemtext threeddarkshadow threedface threedhighlight threedlightshadow
  threedshadow visitedtext window windowframe windowtext -webkit-link -webkit-activelink
  """

fn is_color(value: Str) -> Bool {
  (name, arguments) = values.call(value) else return is_color_word(value)
  is_color_call(name, arguments)
}

// A color that needs no function, such as `#fff` or `navy`.
pub fn is_color_word(word: Str) -> Bool {
  if values.has_call(word) { return false }

  colors.parse(word) is not none
    or word == "currentcolor"
    or system_colors.words().any(other => other == word)
}

// If anything follows the call, its closing bracket is among `arguments`, and matches nothing.
pub fn is_color_call(name: Str, arguments: [Str]) -> Bool {
  match (name, arguments) {
    ("light-dark", [light, ",", dark]) => is_color(light) and is_color(dark)
    ("contrast-color", [color]) => is_color(color)
    ("alpha", ["from", origin, "/", alpha]) => is_color(origin) and is_channel(alpha, 'a', "")
    ("color-mix", _) => is_mix(values.at_commas(arguments))
    (_, ["from", origin, ..]) => is_color(origin) and has_channels(name, arguments[2..], true)
    (_, [first, ",", second, ",", third]) => has_old_channels(name, first, second, third)
    (_, [first, ",", second, ",", third, ",", alpha]) => {
      has_old_channels(name, first, second, third) and is_amount(alpha)
    }
    else => has_channels(name, arguments, false)
  }
}

// A letter for each channel. An h is a hue.
table channels_of_function(name: Str) -> Str? {
  "rgb" or "rgba"  => "rgb"
  "hsl" or "hsla"  => "hsl"
  "hwb"            => "hwb"
  "lab" or "oklab" => "lab"
  "lch" or "oklch" => "lch"
  else             => none
}

table channels_of_space(name: Str) -> Str? {
  "srgb" or "srgb-linear" or "display-p3" or "display-p3-linear" => "rgb"
  "a98-rgb" or "prophoto-rgb" or "rec2020" => "rgb"
  "xyz" or "xyz-d50" or "xyz-d65"          => "xyz"
  else                                     => none
}

// With commas, rgb() can't mix numbers with percentages, and hsl() needs its percent signs.
fn has_old_channels(name: Str, first: Str, second: Str, third: Str) -> Bool {
  match channels_of_function(name) {
    some("rgb") => ["", "%"].any(unit => [first, second, third].all(it => is_in(it, unit)))
    some("hsl") => is_hue(first) and is_in(second, "%") and is_in(third, "%")
    else => false
  }
}

fn has_channels(name: Str, arguments: [Str], is_relative: Bool) -> Bool {
  (letters, rest) = if name == "color" and arguments is [space, ..] {
    (channels_of_space(space) else return false, arguments[1..])
  } else {
    (channels_of_function(name) else return false, arguments)
  }

  // A relative color can name the channels of the one that it's made from.
  named: Str? = if is_relative { letters } else { none }
  ends_well = rest.size == 3 or (rest is [_, _, _, "/", alpha] and is_channel(alpha, 'a', named))
  ends_well and [0, 1, 2].all(index => is_channel(rest[index], letters[index], named))
}

fn is_channel(word: Str, letter: u8, named: Str?) -> Bool {
  is_named =
    named is some(letters) and (word == "alpha" or (word.size == 1 and letters.has(word[0])))
  is_named or word == "none" or if letter == 'h' { is_hue(word) } else { is_amount(word) }
}

fn is_mix(groups: [List<Str>]) -> Bool {
  match groups {
    [first, second] => is_share(first) and is_share(second)
    [method, first, second] => is_method(method) and is_share(first) and is_share(second)
    else => false
  }
}

fn is_method(words: [Str]) -> Bool {
  match words {
    ["in", "hsl" | "hwb" | "lab" | "oklab" | "lch" | "oklch"] => true
    ["in", space] => channels_of_space(space) is not none
    ["in", "hsl" | "hwb" | "lch" | "oklch", way, "hue"] => {
      way is "shorter" | "longer" | "increasing" | "decreasing"
    }
    else => false
  }
}

fn is_share(words: [Str]) -> Bool {
  match words {
    [color] => is_color(color)
    [first, second] if is_percentage(first) => is_color(second)
    [first, second] => is_color(first) and is_percentage(second)
    else => false
  }
}

fn is_percentage(word: Str) -> Bool {
  values.is_calculation(word)
    or (word.strip_suffix("%")?.to_float() is some(number) and 0.0 <= number <= 100.0)
}

fn is_amount(word: Str) -> Bool { is_in(word, "") or is_in(word, "%") }

fn is_hue(word: Str) -> Bool { is_in(word, "") or numbers.is_angle(word) }

fn is_in(word: Str, unit: Str) -> Bool { values.unit(word) == unit or values.is_calculation(word) }
