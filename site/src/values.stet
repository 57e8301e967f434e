// Cuts up a declaration's value, and says whether it depends on something that isn't known here.
// Only a value that can hold nothing but names, such as `color-scheme`, is split anywhere else.
import html/css_syntax
import ./css
import ./keywords

// A value whose functions are nested deeper is taken to be looked up, and so is unknown.
const deepest_call = 16

const digits = ascii_set("0123456789")

const calculations = """
  calc -webkit-calc min max clamp round mod rem abs sign pow sqrt hypot log exp sin cos tan asin
  acos atan atan2 progress random sibling-index sibling-count
  """

// Cuts it as CSS does, which needs no spaces in `24px'Arial'`. A word is a name, a number with its
// unit, a string, a call with its arguments, or one other byte.
pub fn words(value: Str) -> List<Str> {
  var found = List<Str>(), at = 0
  while at < value.size {
    end = word_end(value.bytes, at)
    if not css.spaces.has(value[at]) { found.push(value[at..end]) }
    at = end
  }

  found
}

// The words between each comma and the next.
pub fn at_commas(words: [Str]) -> List<List<Str>> {
  var groups: List<List<Str>> = [[]]
  for word in words {
    if word == "," { groups.push([]) } else { groups[groups.size - 1].push(word) }
  }

  groups
}

// A function's name and its arguments. The last one in a style needs no closing bracket.
pub fn call(word: Str) -> (Str, List<Str>)? {
  (name, some(inside)) = word.cut('(') else return none
  if is_name(name) { (name, words(inside.trim_suffix(")"))) } else { none }
}

pub fn call_name(word: Str) -> Str? {
  if word.cut('(') is (name, some(_)) { name } else { none }
}

// It only looks for a bracket, so a mistake such as `junk(` counts.
pub fn has_call(value: Str) -> Bool { value.has('(') }

// What a var() comes to if its variable isn't defined. That's a whole value, so it's left as text:
// all that follows the first comma, even one that's escaped.
pub fn fallback(value: Str) -> Str? {
  value.strip_prefix("var(")?.strip_suffix(")")?.cut(',').1?.trim()
}

// A coarser cut than `words`, for margins, offsets and the like: only a space ends a part. So
// `5%-9px` is two words, but one part, which isn't a length.
pub fn parts(value: Str) -> List<Str> { css_syntax.split_at_spaces(value) }

// A transform's calls need no space between them, so there a closing bracket ends a part too.
pub fn transform_parts(value: Str) -> List<Text> {
  parts(value.replace(")", ") ")).map(part => "{part}")
}

// Unlike `call`, it checks nothing: the name may be any text, and so may what's between two commas.
pub fn call_in_part(part: Str) -> (Str, List<Str>)? {
  (name, some(inside)) = part.trim_suffix(")").cut('(') else return none
  (name, css_syntax.split_outside(inside, ","))
}

// What follows a number, which may be nothing. It's none if the word isn't a number.
pub fn unit(word: Str) -> Str? {
  end = number_end(word.bytes, 0)
  if end == 0 { none } else { word[end..] }
}

pub fn is_name(word: Str) -> Bool {
  starts_name(word.bytes) and name_end(word.bytes, 0) == word.size
}

pub fn is_string(word: Str) -> Bool {
  (word.starts_with("'") or word.starts_with("\"")) and not word.replace("\\\n", "").has('\n')
}

// Nothing is calculated here, so a mistake inside one isn't noticed.
pub fn is_calculation(word: Str) -> Bool {
  call_name(word) is some(name) and calculations.words().any(other => other == name)
}

// Whether a value comes from somewhere else, and so could be anything. A browser takes such a value
// whatever else it says.
pub fn is_looked_up(value: Str) -> Bool {
  if keywords.is_revert(value) or value == "revert-rule" { return true }

  // Most values have no sign of it, and aren't worth cutting into words.
  brackets = value.bytes.count(byte => byte == '(')
  if brackets == 0 { return false }
  if brackets <= deepest_call and not ["--", "env(", "attr(", "if("].any(it => value.contains(it)) {
    return false
  }

  all = words(value)
  found = calls_in(all, 0) else return true
  not all.has(")")
    and found.any(it => is_lookup(it.0, it.1))
    and found.all(it => it.0 != "var" or is_lookup(it.0, it.1))
}

// For a font's size or weight, which may also be one calc() and nothing else. Colors aren't asked
// this, since a calc() alone is no color, and a browser ignores it.
pub fn is_looked_up_or_calculated(value: Str) -> Bool {
  is_looked_up(value) or (is_calculation(value) and words(value).size == 1)
}

// A rougher form of that, for `opacity` and `display`. It takes any call on trust, even `junk(1)`,
// and leaves out `revert-rule`.
pub fn has_call_or_reverts(value: Str) -> Bool { has_call(value) or keywords.is_revert(value) }

// The functions among these words, at any depth. It's none if they're nested too deeply.
fn calls_in(words: [Str], depth: Int) -> List<(Str, List<Str>)>? {
  if depth > deepest_call { return none }

  var found = List<(Str, List<Str>)>()
  for (name, arguments) in words.filter_map(call) {
    if name != "url" { found += try calls_in(arguments, depth + 1) }
    found.push((name, arguments))
  }

  found
}

fn is_lookup(name: Str, arguments: [Str]) -> Bool {
  match (name, arguments) {
    ("var", [variable] | [variable, ",", ..]) => is_name(variable) and is_custom(variable)
    ("env" | "attr", [first, ..]) => is_name(first)
    ("if", _) => arguments.has(":")
    else => is_custom(name)
  }
}

fn is_custom(name: Str) -> Bool { name.starts_with("--") and name.size > 2 }

fn word_end(value: [u8], at: Size) -> Size {
  if value[at] == 'u' and css.is_bare_address(value[at..]) { return css.token_end(value, at) }
  if value[at] is ' ' | ',' { return at + 1 }
  if value[at] == '#' { return name_end(value, at + 1) }

  digits_end = number_end(value, at)
  if digits_end > at and value.get(digits_end) == '%' { return digits_end + 1 }
  if not starts_name(value[digits_end..]) {
    return if digits_end > at { digits_end } else { css.token_end(value, at) }
  }

  end = name_end(value, digits_end)
  if digits_end == at and value.get(end) == '(' { call_end(value, end) } else { end }
}

fn call_end(value: [u8], bracket: Size) -> Size {
  var at = bracket + 1, depth = 1
  while at < value.size and depth > 0 {
    if value[at] == '(' { depth += 1 }
    if value[at] == ')' { depth -= 1 }
    at = css.token_end(value, at)
  }

  at
}

fn starts_name(rest: [u8]) -> Bool {
  first = (rest.strip_prefix("-") else rest).first() else return false
  first == '\\' or (css_syntax.is_ident_byte(first) and not first.is_digit())
}

fn name_end(value: [u8], from: Size) -> Size {
  var at = from
  while at < value.size and (value[at] == '\\' or css_syntax.is_ident_byte(value[at])) {
    at = if value[at] == '\\' { css.token_end(value, at) } else { at + 1 }
  }

  at
}

// It's `from` if no number begins there. A point and an exponent each need a digit after them.
fn number_end(value: [u8], from: Size) -> Size {
  start = past_sign(value, from)
  var end = value.skip(start, digits)
  if value.get(end) == '.' and is_digit_at(value, end + 1) { end = value.skip(end + 1, digits) }
  if end == start { return from }

  exponent = past_sign(value, end + 1)
  if value.get(end) == 'e' and is_digit_at(value, exponent) {
    value.skip(exponent, digits)
  } else {
    end
  }
}

fn past_sign(value: [u8], at: Size) -> Size {
  if value.get(at) is some('+' | '-') { at + 1 } else { at }
}

fn is_digit_at(value: [u8], at: Size) -> Bool { value.get(at)?.is_digit() == true }
