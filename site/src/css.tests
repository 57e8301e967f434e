test "a style is split at its semicolons, but not inside an address" {
  expect split("a:b; c:url(d;e) ;") == ["a:b", " c:url(d;e) ", ""]
}

test "a comment becomes a space, and an escaped letter is spelled out" {
  expect plain("#E/**/EE") == "#e ee"
  expect plain(`\52 \65\00006 4\31 \5B8B`) == `re\00006 4\31 \5b8b`
}

test "any text can be split, and none of it is lost" (style: Text) {
  expect split(style).join(";") == style
  expect plain(style).size <= style.size
}

test "a style can be cut off anywhere" {
  style = `a:url( é\));b:'é\'';/*é*/c:\é\41 [(;)]`
  cut = style.first_bytes(each(0..=style.size))
  expect split(cut).join(";") == cut
  expect plain(cut).count("é") <= cut.count("é")
}
