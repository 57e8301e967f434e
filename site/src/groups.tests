fn groups_in(source: Str, chosen: Settings = Settings {}) -> List<Text> {
  of(Audit.of(source, chosen), chosen).map(group => {
    spots = group.findings.map(finding => "{finding.spot.run} {finding.spot.theme.name}")
    "{group.title()} = {spots.join(", ")}"
  })
}

test "a declaration that's repeated is one group, and the largest is first" {
  source = `<i style="color:#aaa">a</i><b style="color:black">b</b><p style="COLOR: Black">c`
  expect groups_in(source) == ["color: black = 1 dark, 2 dark", "color: #aaa = 0 light"]
}

test "two colors that have the same digits are two groups" {
  expect groups_in(`<p style="color:rgb(20 0 200)">a<p style="color:rgb(200 20 0)">b`)
    == ["color: rgb(20 0 200) = 0 dark", "color: rgb(200 20 0) = 1 dark"]
}

test "different colors that fail on one background have that in common" {
  source = `<p style="background:#444"><i style="color:navy">a</i><i style="color:maroon">b</i>`
  expect groups_in(source) == ["background: #444 = 0 light, 0 dark, 1 light, 1 dark"]
}

test "a background that's shared but harmless isn't blamed" {
  source = `<p style="background:#fff"><i style="color:#aaa">a</i><i style="color:#bbb">b</i>`
  expect groups_in(source) == ["color: #aaa = 0 light, 0 dark", "color: #bbb = 1 light, 1 dark"]
}

test "a covered or overridden declaration isn't blamed" {
  source = `<div style="background:red;color:red"><p style="background:#000;color:#111">a`
  expect groups_in(source) == ["color: #111 = 0 light, 0 dark"]

  // Here the inherited color would fail too, so taking #111 away is no cure.
  expect groups_in(source.replace("color:red", "color:navy"))
    == ["background: #000 = 0 light, 0 dark"]
}

test "opacity can be the cause" {
  expect groups_in(`<p style="opacity:.3">a<a href="/">b`)
    == ["opacity: .3 = 0 light, 0 dark, 1 light, 1 dark"]
}

test "unknown runs go last, under what hides their colors" {
  source = `<p style="background:url(a);color:red">a<b>b</b></p><p style="color:black">c`
  expect groups_in(source)
    == ["color: black = 2 dark", "background: url(a) = 0 light, 0 dark, 1 light, 1 dark"]
}

test "with no declaration to blame, it's the site's colors" {
  strict = Settings { targets: settings.Targets { normal: 15.00, large: 15.00 } }
  expect groups_in("a", chosen: strict) == ["The site's own colors = 0 dark"]
}

test "an empty article has no groups" { expect groups_in("") == [] }

test "a tie goes to the suspect that's nearest the text" {
  source = `<p style="background:#999"><i style="color:#666">a`
  expect groups_in(source) == ["color: #666 = 0 light, 0 dark"]
}

test "a declaration that's repeated behind one run is still suspected once" {
  source = `<p style="background:#0002"><i style="background:#0002;color:#707070">a`
  expect groups_in(source) == ["color: #707070 = 0 light, 0 dark"]
}

table Markup | html: Str {
  text       | "a"
  navy       | `<div style="color:navy">a`
  gray       | `<div style="color:#666">a`
  variable   | `<div style="color:var(--a)">`
  silver     | `<div style="background:#999">`
  shade      | `<div style="background:#0004">`
  faded      | `<div style="opacity:.6">`
  picture    | `<div style="background:url(a)">`
  end        | "</div>"
}

test "a cause is the suspect that the most findings share" (pieces: List<Markup>) {
  source = pieces[..min(pieces.size, 16)].map(piece => piece.html).join("") + "z"
  results = Audit.of(source, Settings {})
  findings = of(results, Settings {}).flat_map(group => group.findings)
  suspected = findings.map(finding => {
    layers = blame.suspects(results.entries[finding.spot.run], finding.spot.theme, Settings {})
    layers.map(layer => layer.source.text())
  })

  for i, finding in findings {
    // The site's own colors pass, so something in the article is always the cause.
    cause = (finding.cause else panic("it has no cause")).text()
    shared_by = suspected.count(it => it.has(cause))
    expect suspected[i].all(other => suspected.count(it => it.has(other)) <= shared_by)
  }
}
