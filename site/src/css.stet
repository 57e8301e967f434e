// Cuts a style attribute into its parts. `css_syntax` can't do this alone, since it finds comments
// and strings inside an unquoted url(), where a browser doesn't.
import xxh
import html/css_syntax

const longest_address = 200

// HTML's are the same.
pub const spaces = ascii_set(" \t\n\r\u{c}")
const token_starts = ascii_set("/\"'\\uU")
const hex_digits = ascii_set("0123456789abcdefABCDEF")

// The parts are as they were written, so joining them with semicolons gives the style back.
pub fn split(style: Str) -> List<Str> {
  var parts = List<Str>(), closers = List<u8>(), start = 0, at = 0
  while at < style.size {
    match style[at] {
      '(' => closers.push(')')
      '[' => closers.push(']')
      '{' => closers.push('}')
      ';' if closers.is_empty() => {
        parts.push(style[start..at])
        start = at + 1
      }
      else => if closers.last() == style[at] { _ = closers.pop() }
    }

    at = token_end(style.bytes, at)
  }

  parts + [style[start..]]
}

// A part in lower case, with a space for each comment, with escaped letters spelled out, and with
// long strings and addresses abridged.
pub fn plain(part: Str) -> Text {
  var output = List<u8>(), at = 0
  while at < part.size {
    token = part.bytes[at..token_end(part.bytes, at)]
    if token.starts_with("/*") {
      output.push(' ')
    } else if escaped_letter(token) is some(letter) {
      output.push(letter)
    } else if token.size > longest_address {
      output.extend(abridged(token.utf8_lossy()))
    } else {
      output.extend(token)
    }

    at += token.size
  }

  output.utf8_lossy().lower_ascii()
}

// An address can hold a whole picture, which is too much to copy into each run that lies on it.
// Its hash keeps two pictures apart, and its last byte closes any quote or bracket.
pub fn abridged(address: Str) -> Text {
  if address.size <= longest_address { return address }

  "{address.first_bytes(40)}…{Int(xxh.xxh32(address.bytes)).hex(8)}…{address.last_bytes(1)}"
}

// A comment, a string, an escape or an unquoted url() is one token, and so is any other byte.
pub fn token_end(style: [u8], at: Size) -> Size {
  if not token_starts.has(style[at]) { return at + 1 }

  rest = style[at..]
  if rest.starts_with("/*") {
    return at + 4 + (rest[2..].find_bytes("*/") else return style.size)
  }

  if is_bare_address(rest) { return address_end(style, at) }

  digits = if rest[0] == '\\' { rest[..min(rest.size, 7)].skip(1, hex_digits) - 1 } else { 0 }
  if digits == 0 { return css_syntax.skip_token(style, at) }

  // One space after an escape's digits belongs to the escape.
  end = at + 1 + digits
  if style.get(end) is some(next) and spaces.has(next) { end + 1 } else { end }
}

pub fn is_bare_address(rest: [u8]) -> Bool {
  rest[..min(rest.size, 4)].equals_no_case_ascii("url(")
    and rest.get(rest.skip(4, spaces)) is not some('"' | '\'')
}

fn address_end(style: [u8], from: Size) -> Size {
  var at = from
  while at < style.size and style[at] != ')' {
    at += if style[at] == '\\' { 2 } else { 1 }
  }

  min(at + 1, style.size)
}

fn escaped_letter(token: [u8]) -> u8? {
  escape = (try token.strip_prefix("\\")).trim()
  code = try u8.of(escape.utf8()?.parse_digits(16) else Int(try escape.first()))
  if code is 'a'..='z' | 'A'..='Z' { code } else { none }
}
