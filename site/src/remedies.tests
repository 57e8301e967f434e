import ./helpers

fn remedies(source: Str) -> List<Remedy> {
  results = Audit.of(source, Settings {})
  for_group(groups.of(results, Settings {})[0], source, results, Settings {})
}

fn offers(source: Str) -> List<Text> {
  remedies(source).map(remedy => "{remedy.label}. {remedy.outcome.summary()}")
}

fn counted(before: Str, after: Str) -> Outcome? {
  results = Audit.of("<p style=background:#fff;{before}>a", Settings {})
  outcome_of("<p style=background:#fff;{after}>a", results, Settings {})
}

test "no color is offered if none can pass on both themes" {
  expect offers(`<p style="color:black">a`) == ["Remove it. Clears 1, adds none"]
}

test "the nearest passing shade is offered, ahead of an edit that does less" {
  expect offers(`<p style="background:white;color:#777">a`) == [
    "Change it to #747474. Clears 2, adds none",
    "Remove it. Clears 1, adds none, but worsens 1",
  ]
}

test "an edit that would harm other text says so, and comes last" {
  source = `<p style="background:navy">a<b style="color:white">b</b>`
  expect offers(source).first() == "Add color: #ffffff. Clears 1, adds none"
  expect offers(source).has("Remove it. Clears 1, but adds 1")
}

test "an edit says what it worsens beside what it adds, in any group" {
  source = `<p style="background:#777">a<b style="color:#fff">b</b><i style="color:#000">c</i>`
  expect offers(source).has("Remove it. Clears 3, but adds 1 and worsens 1")
}

test "a fall isn't counted if the run still passes, or shows the same ratio" {
  expect counted("color:#000", "color:#333") == Outcome { cleared: 0, added: 0, worsened: 0 }
  expect counted("color:#fefefe", "color:#fff") == Outcome { cleared: 0, added: 0, worsened: 0 }
  expect counted("color:#fdfdfd", "color:#fff") == Outcome { cleared: 0, added: 0, worsened: 2 }
}

test "a declaration stays where it does no harm, and goes wherever it's inherited from" {
  harmless = `<p style="color:#fff;background:#000">a</p>`
  source = harmless + `<p style="color:#fff"><b style="color:#fff">b`
  expect remedies(source).map(remedy => remedy.source) == [harmless + "<p><b>b"]
}

test "a link on a dark banner gets a color of its own" {
  source = `<p style="background:#000;color:#fff"><a href="/">a</a></p>`
  best = remedies(source + source.replace("#000", "#111"))[0]
  expect best.source.contains(`<a href="/" style="color: #`)
  expect best.outcome == Outcome { cleared: 2, added: 0, worsened: 0 }
}

test "an unknown run that turns out to be too faint counts as added" {
  expect offers(`<p style="background:url(a);color:#fff">a`) == ["Remove it. Clears 1, but adds 1"]
}

test "an edit that would uncover hidden text isn't offered" {
  source = "<table><tr style=visibility:hidden><td>secret<td><b style=visibility:visible>a"
  expect offers(source) == []
}

test "an edit that would hide as many runs as it uncovers isn't offered" {
  before = Audit.of("<p hidden>secret<p style=color:#000>shown", Settings {})
  expect outcome_of("<p>secret<p hidden>shown", before, Settings {}) is none
  expect outcome_of("<p hidden>secret<p>shown", before, Settings {})
    == Outcome { cleared: 1, added: 0, worsened: 0 }
}

table Markup | html: Str {
  text       | "a"
  gray       | `<font color="gray">`
  faint      | `<p style="opacity:.5;color:#0008!important">`
  tint       | `<span style="background:rgba(255,0,0,.3)">`
  current    | `<b style="background:currentcolor">`
  inherited  | `<i style="background-color:inherit;opacity:inherit">`
  picture    | `<div style="background:red url(a)">`
  cell       | `<table bgcolor=navy><td>`
  link       | `<a href="/">`
  mark       | "<mark>"
  svg        | "<svg><text>"
  ends       | "</font></p></span>"
}

test "any article's remedies keep its text" (pieces: List<Markup>) {
  source = pieces[..min(pieces.size, 12)].map(piece => piece.html).join("") + "z"
  results = Audit.of(source, Settings {})
  for group in groups.of(results, Settings {}) {
    for remedy in for_group(group, source, results, Settings {}) {
      expect helpers.runs(remedy.source).map(run => run.text)
        == results.entries.map(entry => entry.run.text)
    }
  }
}

test "an edit rewrites only the tags behind its group's findings" (pieces: List<Markup>) {
  source = pieces[..min(pieces.size, 12)].map(piece => piece.html).join("") + "z"
  results = Audit.of(source, Settings {})
  before = source.split('<').list()
  for group in groups.of(results, Settings {}) {
    runs = group.findings.map(finding => results.entries[finding.spot.run].run)
    layers = runs.flat_map(run => run.colors + run.layers)
    blamed = layers.filter(it => it.source.text() == group.title()).map(it => Int(it.source.at))
    for remedy in for_group(group, source, results, Settings {}) {
      after = remedy.source.split('<').list()
      expect after.size == before.size
      var at = -1
      for i, tag in before {
        expect after[i] == tag or blamed.has(at)
        expect after[i].cut('>').1 == tag.cut('>').1
        at += tag.size + 1
      }
    }
  }
}
