import ./audit { Audit }
import ./helpers { rgb, with_pairs }
import ./settings { Settings }

fn listed(source: Str, chosen: Settings = Settings {}) -> List<Text> {
  entry = Audit.of(source, chosen).entries[0]
  need = need_of(entry, source.contains("<a "), chosen.site) else return []
  for_need(need, chosen.site).map(it => it.css else "{it.ink}")
}

test "the site's color comes first, then one shade, and then a pair" {
  expect listed(`<h1 style="color:#111">a`)
    == ["theme_text", "#666666", "light-dark(#111111, #666666)"]
  expect listed(`<h1 style="color:#1f497d">a`) == ["#3d679e", "light-dark(#1f497d, #3d679e)"]
  expect listed(`<p style="color:#c00000">a`) == ["light-dark(#c00000, #ec4334)"]
  expect listed(`<font color="#00b050">a`) == ["light-dark(#00892a, #00b050)"]
  expect listed(`<p style="opacity:.45">a`) == []
}

test "a gray's channels differ by 16 at most, on both themes" {
  expect listed(`<p style="color:#100008">a`)[0] == "theme_text"
  expect listed(`<p style="color:#110008">a`)[0] != "theme_text"
  expect listed(`<p style="color:light-dark(#aaa,#555)">a`, chosen: with_pairs)[0] == "theme_text"
  expect listed(`<p style="color:light-dark(#aaa,#f00)">a`, chosen: with_pairs)[0] != "theme_text"
}

test "a link of any color gets the site's, if that passes" {
  expect listed(`<a href="/" style="color:#1155cc">a`)[0] == "theme_link"
  expect listed(`<p style="background:#1f3864"><a href="/">a`)[0] == "#8ab4f8"
}

test "a shade is the nearest to the color that passes, or else to the light one" {
  expect listed(`<p style="background:yellow">a`)[0] == "#1f2328"
  expect listed(`<p style="background:navy">a`)[0] == "#e6e8eb"
  source = `<p style="background:#fff;color:light-dark(#f88, #88f)">a`
  expect listed(source, chosen: with_pairs)[0]
    == listed(`<p style="background:#fff;color:#f88">a`)[0]
}

test "text that passes or is unknown needs nothing, and nor does the site's own on the bare page" {
  strict = Settings { targets: settings.level_aaa }
  expect listed(each("a", `<p style="color:var(--a)">a`, `<a href="/">a`), chosen: strict) == []
  expect listed(`<a href="/" style="opacity:.99">a`, chosen: strict) != []
}

test "the shades go on to solid white and black" (red: u8, green: u8, blue: u8, alpha: u8) {
  own = Paint { rgb: rgb("rgb({red}, {green}, {blue})"), alpha: F64(alpha) / 255.0 }
  shades = nearby.all_shades(own)
  expect shades[0] == own
  expect shades[1..102].map(it => nearby.css_of(it)) == nearby.shades(own).map(it => it.css)
  expect shades.has(Paint { rgb: paint.white }) and shades.has(Paint { rgb: paint.black })

  // Each is read back as the very color that was measured.
  expect shades.all(it => ink.read(nearby.css_of(it)) == Ink.paint(it))
}
