// Measures every run on both themes, and counts the results.
import ./article { Run }
import ./contrast { Status }
import ./reading { Reading }
import ./settings { Settings, Theme }

// One run, by its place in the article, on one theme.
pub data Spot { run: Int, theme: Theme }

pub data Row { run: Run, light: Reading, dark: Reading }
pub data Audit { rows: List<Row> }
pub data Tally { below: Int, unknown: Int, passes: Int }

pub fn Audit.new(runs: [Run], settings: Settings) -> Audit {
  claim result.rows.size == runs.size
  claim every i, row in result.rows {
    identical(row.run, runs[i])
      and every theme: Theme { identical(row.on(theme), Reading(runs[i], theme, settings)) }
  }

  var rows = List<Row>()
  for run in runs {
    rows.push(Row {
      run,
      light: Reading(run, :light, settings),
      dark: Reading(run, :dark, settings),
    })
  }

  Audit { rows }
}

pub fn Audit.of(source: Str, settings: Settings) -> Audit {
  site = settings.site
  Audit(article.read(source, site.base_pixels, has_pairs: site.sets_color_scheme).runs, settings)
}

pub fn Row.on(self, theme: Theme) -> Reading {
  match theme {
    :light => @light
    :dark => @dark
  }
}

pub fn Row.is_below(self) -> Bool { @light.status == :below or @dark.status == :below }

pub fn Audit.at(self, spot: Spot) -> Reading { @rows[spot.run].on(spot.theme) }

pub fn Audit.tally(self, theme: Theme) -> Tally {
  claim result.below + result.unknown + result.passes == @rows.size
  claim result.below == @rows.count(row => row.on(theme).status == :below)
  claim result.unknown == @rows.count(row => row.on(theme).status == :unknown)
  claim result.passes == @rows.count(row => row.on(theme).status == :passes)

  var tally = Tally { below: 0, unknown: 0, passes: 0 }
  for row in @rows {
    match row.on(theme).status {
      :below => tally.below += 1
      :unknown => tally.unknown += 1
      :passes => tally.passes += 1
    }
  }

  tally
}

// The spots that don't pass, each once, in reading order.
pub fn Audit.findings(self) -> List<Spot> {
  claim every spot: Spot {
    result.count(other => other == spot) == if is_finding(self, spot, @rows.size) { 1 } else { 0 }
  }

  var found = List<Spot>()
  for run, row in @rows {
    invariant every spot: Spot {
      found.count(other => other == spot) == if is_finding(self, spot, run) { 1 } else { 0 }
    }

    if row.light.status != :passes { found.push(Spot { run, theme: :light }) }
    if row.dark.status != :passes { found.push(Spot { run, theme: :dark }) }
  }

  found
}

spec fn is_finding(audit: Audit, spot: Spot, end: Int) -> Bool {
  0 <= spot.run < end and audit.rows[spot.run].on(spot.theme).status != :passes
}
