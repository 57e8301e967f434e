test words {
  "24px'a b'/1.5,c"          => ["24px", "'a b'", "/", "1.5", ",", "c"]
  "1%2e1-.5 1.e1"            => ["1%", "2e1", "-.5", "1", ".", "e1"]
  "url(it's)rgb(1, (2))#fff" => ["url(it's)", "rgb(1, (2))", "#fff"]
  `\31 宋 rgb (1`            => [`\31 宋`, "rgb", "(", "1"]
}

test "any text can be cut into words, and only spaces are lost" (value: Text) {
  expect words(value).join("").words().list().join("") == value.words().list().join("")
}

test "a value is looked up if a browser would take its var() or the like" {
  expect is_looked_up(each("revert", "var(--a)", "junk rgb(var(--a, 1))", "env(a)", "var(--a"))
  expect not is_looked_up(each("var(a)", "var(--a))", "var(--a) var()", "'var(--a)'", "covar(--a)"))
}
