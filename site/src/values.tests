// A word ends where CSS's grammar ends it, with or without a space.
test words {
  "24px'a b'/1.5,c"          => ["24px", "'a b'", "/", "1.5", ",", "c"]
  "1%2e1-.5 1.e1"            => ["1%", "2e1", "-.5", "1", ".", "e1"]
  "url(it's)rgb(1, (2))#fff" => ["url(it's)", "rgb(1, (2))", "#fff"]
  `\31 宋 rgb (1`            => [`\31 宋`, "rgb", "(", "1"]
}

test "any text can be cut into words, and only spaces are lost" (value: Text) {
  expect words(value).join("").words().list().join("") == value.words().list().join("")
}

test "a value is looked up if a browser would take its var() or the like" {
  expect is_looked_up(each("revert", "var(--a)", "junk rgb(var(--a, 1))", "env(a)", "var(--a"))
  expect not is_looked_up(each("var(a)", "var(--a))", "var(--a) var()", "'var(--a)'", "covar(--a)"))
}

test "a calculation and a mistaken call are each indirect to some readers only" {
  (value, answers) = each(
    ("var(--a)", [true, true, true]),
    ("revert-layer", [true, true, true]),
    ("calc(1 / 2)", [false, true, true]),
    ("calc(1) 2", [false, false, true]),
    ("junk(1)", [false, false, true]),
    ("revert-rule", [true, true, false]),
  )
  expect [is_looked_up(value), is_looked_up_or_calculated(value), has_call_or_reverts(value)]
    == answers
}

test "only a space ends a part, or in a transform a closing bracket" {
  expect parts("5%-9px calc(1px + 2%)0") == ["5%-9px", "calc(1px + 2%)0"]
  expect transform_parts("scale(2)translate(0, 1px)") == ["scale(2)", "translate(0, 1px)"]
  expect call_in_part("translate(0 0, 1px)") == ("translate", ["0 0", "1px"])
}

test "a variable's fallback is all that follows its first comma" {
  expect fallback("var(--a, rgb(1, 2, 3) )") == "rgb(1, 2, 3)"
  expect fallback(each("var(--a)", "var(--a, red", "env(a, red)")) is none
}
