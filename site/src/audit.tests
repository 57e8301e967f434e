test "each run is counted once on each theme" {
  source = """
    plain <b style="color:black">black</b> <b style="color:#777">gray</b>
    <b style="background:url(a)">pictured</b> <b style="color:black">black</b>
    """
  audit = Audit.of(source, Settings {})
  expect audit.tally(:light) == Tally { below: 1, unknown: 1, passes: 3 }
  expect audit.tally(:dark) == Tally { below: 3, unknown: 1, passes: 1 }
  expect audit.findings().map(spot => "{spot.run} {spot.theme.name}")
    == ["1 dark", "2 light", "2 dark", "3 light", "3 dark", "4 dark"]
}
