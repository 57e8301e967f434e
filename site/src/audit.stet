// Measures every run on both themes, and counts the results.
import ./article { Run }
import ./contrast { Status }
import ./reading { Reading }
import ./settings { Settings, Theme }

// One run, by its place in the article, on one theme.
pub data Spot { run: Int, theme: Theme }

// One run, with its result on each theme.
pub data Entry { run: Run, light: Reading, dark: Reading }

pub data Audit { entries: List<Entry> }
pub data Tally { below: Int, unknown: Int, passes: Int }

pub fn Audit.new(runs: [Run], settings: Settings) -> Audit {
  claim result.entries.size == runs.size
  claim every i, entry in result.entries {
    identical(entry.run, runs[i]) and every theme: Theme {
      identical(entry.on(theme), Reading(runs[i], theme, settings))
    }
  }

  var entries = List<Entry>()
  for run in runs {
    entries.push(Entry {
      run,
      light: Reading(run, :light, settings),
      dark: Reading(run, :dark, settings),
    })
  }

  Audit { entries }
}

pub fn Audit.of(source: Str, settings: Settings) -> Audit {
  site = settings.site
  Audit(article.read(source, site.base_pixels, has_pairs: site.sets_color_scheme).runs, settings)
}

pub fn Entry.on(self, theme: Theme) -> Reading {
  match theme {
    :light => @light
    :dark => @dark
  }
}

pub fn Entry.is_below(self) -> Bool { @light.status == :below or @dark.status == :below }

pub fn Audit.at(self, spot: Spot) -> Reading { @entries[spot.run].on(spot.theme) }

pub fn Audit.tally(self, theme: Theme) -> Tally {
  claim result.below + result.unknown + result.passes == @entries.size
  claim result.below == @entries.count(entry => entry.on(theme).status == :below)
  claim result.unknown == @entries.count(entry => entry.on(theme).status == :unknown)
  claim result.passes == @entries.count(entry => entry.on(theme).status == :passes)

  var tally = Tally { below: 0, unknown: 0, passes: 0 }
  for entry in @entries {
    match entry.on(theme).status {
      :below => tally.below += 1
      :unknown => tally.unknown += 1
      :passes => tally.passes += 1
    }
  }

  tally
}

// The spots that don't pass, each once, in reading order.
pub fn Audit.findings(self) -> List<Spot> {
  claim every spot: Spot {
    result.count(other => other == spot)
      == if is_finding(self, spot, @entries.size) { 1 } else { 0 }
  }

  var found = List<Spot>()
  for run, entry in @entries {
    invariant every spot: Spot {
      found.count(other => other == spot) == if is_finding(self, spot, run) { 1 } else { 0 }
    }

    if entry.light.status != :passes { found.push(Spot { run, theme: :light }) }
    if entry.dark.status != :passes { found.push(Spot { run, theme: :dark }) }
  }

  found
}

spec fn is_finding(audit: Audit, spot: Spot, end: Int) -> Bool {
  0 <= spot.run < end and audit.entries[spot.run].on(spot.theme).status != :passes
}
