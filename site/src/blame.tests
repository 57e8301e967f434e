import ./audit { Audit }

fn entry_of(source: Str) -> Entry { Audit.of(source, Settings {}).entries[0] }

fn suspected(source: Str, theme: Theme) -> List<Text> {
  suspects(entry_of(source), theme, Settings {}).map(layer => layer.source.text())
}

test "a run that looks the same on both themes is tried on the light one" {
  source = `<p style="background:#444"><i style="color:navy">a</i></p>`
  expect suspected(source, each(Theme.light, Theme.dark)) == ["background: #444"]

  uncovered = entry_of(source.replace("background:#444", ""))
  expect (uncovered.light.status, uncovered.dark.status) == (:passes, :below)
}

test "a run that differs between the themes is tried on its finding's own" {
  source = `<p style="background:#777c"><i style="color:#999">a`
  expect suspected(source, :light) == ["color: #999"]
  expect suspected(source, :dark) == ["color: #999", "background: #777c"]
}

test "leaving a background out doesn't bring back the one that it overrode" {
  source = `<table><td bgcolor="black" style="background:black;color:#333">a`
  expect suspected(source, :light) == ["background: black"]
}

test "an unknown run isn't blamed on a picture that's covered" {
  source = `<div style="background:url(a)"><p style="background:#fff;color:red;filter:blur(1px)">a`
  expect suspected(source, :light) == ["filter: blur(1px)"]
}

table Rule | css: Str {
  navy     | "color: navy"
  gray     | "color: #888"
  pale     | "color: #eee"
  charcoal | "background: #444"
  cream    | "background: #ffd"
  shade    | "background: #0008"
  mist     | "background: #fff8"
  faded    | "opacity: .6"
}

type Rules = List<Rule> where it.size <= 6

fn nest(rules: [Rule]) -> Text { rules.map(rule => "<div style='{rule.css}'>").join("") + "a" }

// The text's color, and then the layers that aren't covered, from the nearest outward.
fn model_showing(rules: [Rule]) -> List<Rule> {
  var colors = List<Rule>(), layers = List<Rule>(), is_hidden = false
  for rule in reverse rules {
    match rule {
      :navy | :gray | :pale => if colors.is_empty() { colors.push(rule) }
      else => {
        if rule == :faded { is_hidden = false }
        if not is_hidden { layers.push(rule) }
        if rule is :charcoal | :cream { is_hidden = true }
      }
    }
  }

  colors + layers
}

test "the suspects are those that deleting each declaration from the HTML finds" (rules: Rules) {
  entry = entry_of(nest(rules))
  looks_the_same =
    entry.light.text == entry.dark.text and entry.light.background == entry.dark.background
  for theme in Theme.all {
    showing = model_showing(rules)
    var curing = List<Rule>(), helping = List<Rule>()
    for rule in showing {
      edited = entry_of(nest(rules.filter(other => other != rule)))
      after = if looks_the_same { edited.light } else { edited.on(theme) }
      if after.status == :passes { curing.push(rule) }
      if (after.exact else 0.0) > (entry.on(theme).exact else 0.0) { helping.push(rule) }
    }

    expected = [curing, helping].first_where(found => not found.is_empty()) else showing
    expect suspected(nest(rules), theme) == expected.map(rule => "{rule.css}")
  }
}
