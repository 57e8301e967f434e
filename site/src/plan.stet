// What Fix all would do, as the editor is told it.
import ./article { Run }
import ./audit { Audit, Entry, Spot }
import ./declarations { Declaration }
import ./dye { Dye, Names, Shift }
import ./repair { Fix, Reason, Repair, Survey }
import ./settings { Site }
import ./style { Layer }

// The runs that make one change of color. `before` and `after` are the first of them, whether the
// row is ticked or not.
pub data Row { key shift: Shift, fix: Fix, runs: List<Int>, before: Entry, after: Entry }

pub data Leftover { spot: Spot, reason: Reason }

// `source` is the HTML that Apply puts in.
pub data Plan { source: Text, rows: List<Row>, cleared: Int, left: List<Leftover> }

pub fn Plan.new(survey: Survey, unticked: Set<Shift>) -> Plan {
  spec site = survey.settings.site
  spec before = survey.before
  spec after = Audit.of(result.source, survey.settings)

  // No text is lost, added or split, and no run is left harder to read, or half mended.
  claim after.entries.size == before.entries.size
  claim every run, entry in before.entries {
    repair.differs_only_in_color(entry, after.entries[run], site)
      and (repair.passes_on_both(after.entries[run])
        or repair.is_unchanged(entry, after.entries[run]))
  }

  // A row's runs go from its old colors to its new ones if it's ticked, and no other run changes.
  claim every row in result.rows {
    row.fix.is_ticked == not unticked.has(row.shift) and every run in row.runs {
      0 <= run < before.entries.size
        and is_true_of(row, before.entries[run], after.entries[run], site)
    }
  }

  claim every run, entry in before.entries {
    repair.is_unchanged(entry, after.entries[run]) or any row in result.rows { row.runs.has(run) }
  }

  claim every i in 0..result.rows.size {
    every j in 0..result.rows.size { i == j or result.rows[i].shift != result.rows[j].shift }
  }

  claim every i in 1..result.rows.size { may_precede(result.rows[i - 1], result.rows[i]) }

  // The counts are those of the HTML that Apply puts in.
  claim result.left.map(it => it.spot) == after.findings()
  claim result.cleared == before.findings().count(spot => passes_at(after, spot))
  claim every it in result.left {
    (it.reason == :unknown) == (after.at(it.spot).status == :unknown)
  }

  claim every it in result.left {
    if it.reason == :unticked {
      any row in result.rows { not row.fix.is_ticked and row.runs.has(it.spot.run) }
    }
  }

  done = Repair(survey, unticked)
  left = done.after.findings().map(spot => Leftover { spot, reason: reason_for(spot, done) })
  Plan {
    source: done.source,
    rows: rows_for(done.fixes, survey),
    cleared: survey.before.findings().count(spot => done.after.at(spot).status == :passes),
    left,
  }
}

spec fn is_true_of(row: Row, before: Entry, after: Entry, site: Site) -> Bool {
  Names(before.run.ink(), site) == row.shift.from
    and if row.fix.is_ticked {
      repair.passes_on_both(after) and Names(after.run.ink(), site) == row.shift.to
    } else {
      repair.is_unchanged(before, after)
    }
}

// The row with the most runs comes first, and ties go in the article's order.
spec fn may_precede(first: Row, second: Row) -> Bool {
  first.runs.size > second.runs.size
    or (first.runs.size == second.runs.size
      and (first.runs.first() else 0) <= (second.runs.first() else 0))
}

spec fn passes_at(audit: Audit, spot: Spot) -> Bool {
  audit.entries.get(spot.run) is some(entry) and entry.on(spot.theme).status == :passes
}

fn reason_for(spot: Spot, done: Repair) -> Reason {
  if done.after.at(spot).status == :unknown { return :unknown }
  if done.fixes[spot.run] is not none { :unticked } else { done.prospects[spot.run].reason }
}

fn rows_for(fixes: [Fix?], survey: Survey) -> List<Row> {
  claim every row in result {
    row.fix.shift == row.shift
      and row.runs.first() is some(first)
      and identical(fixes.get(first), some(some(row.fix)))
      and every run in row.runs { 0 <= run < fixes.size and fixes[run]?.shift == row.shift }
  }

  claim every run, fix in fixes {
    fix is none or any row in result { row.runs.has(run) }
  }

  claim every i in 0..result.size {
    every j in 0..result.size { i == j or result[i].shift != result[j].shift }
  }

  claim every i in 1..result.size { may_precede(result[i - 1], result[i]) }

  rows = gather(fixes).map((shift, runs) => row_of(shift, runs, fixes, survey))
  rows.sorted_by(row => (-row.runs.size, row.runs[0]))
}

fn gather(fixes: [Fix?]) -> Map<Shift, List<Int>> {
  claim every shift, runs in result {
    not runs.is_empty()
      and every run in runs { 0 <= run < fixes.size and fixes[run]?.shift == shift }
  }

  claim every run, fix in fixes {
    if fix is some(it) { result.get(it.shift) is some(runs) and runs.has(run) }
  }

  var runs = Map<Shift, List<Int>>()
  for run, fix in fixes {
    if fix is some(it) { runs.get_or_insert(it.shift, []).push(run) }
  }

  runs
}

fn row_of(shift: Shift, runs: [Int], fixes: [Fix?], survey: Survey) -> Row {
  fix = fixes[runs[0]] else panic("only runs with a fix are gathered")
  before = survey.before.entries[runs[0]]
  after = Audit([dyed(before.run, fix.dye)], survey.settings).entries[0]
  Row { shift, fix, runs, before, after }
}

fn dyed(run: Run, color: Dye) -> Run {
  source = Declaration {
    property: "color",
    value: color.css else "",
    origin: :style,
    tag: "",
    at: 0,
  }

  Run { ..run, colors: [Layer { coat: :color(color.ink), source }] }
}

pub fn Plan.can_apply(self) -> Bool { @rows.any(row => row.fix.is_ticked) }

pub fn Plan.summary(self) -> Text {
  "Clears {@cleared.with_commas()}, leaves {@left.size.with_commas()}"
}

// How many findings are left for each reason that has any.
pub fn Plan.reasons(self) -> List<(Reason, Int)> {
  counts = Reason.all.map(reason => (reason, Int(@left.count(it => it.reason == reason))))
  counts.filter(it => it.1 > 0)
}
