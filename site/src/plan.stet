// What Fix all would do, as the editor is told it.
import ./article { Run }
import ./audit { Audit, Row, Spot }
import ./declarations { Declaration }
import ./dye { Dye, Shift }
import ./repair { Fix, Reason, Repair, Survey }
import ./style { Layer }

// A row of the plan. `before` and `after` are its first run, whether it's ticked or not.
pub data Step { key shift: Shift, fix: Fix, runs: List<Int>, before: Row, after: Row }

pub data Leftover { spot: Spot, reason: Reason }

// `source` is the HTML that Apply puts in.
pub data Plan { source: Text, steps: List<Step>, cleared: Int, left: List<Leftover> }

pub fn Plan.new(survey: Survey, unticked: Set<Shift>) -> Plan {
  done = Repair(survey, unticked)
  left = done.after.findings().map(spot => Leftover { spot, reason: reason_for(spot, done) })
  steps = gather(done.fixes).map((_, runs) => step_of(runs, done.fixes, survey))
  Plan {
    source: done.source,
    steps: steps.sorted_by(step => (-step.runs.size, step.runs[0])),
    cleared: survey.before.findings().size - left.size,
    left,
  }
}

fn reason_for(spot: Spot, done: Repair) -> Reason {
  if done.after.at(spot).status == :unknown { return :unknown }
  if done.fixes[spot.run] is not none { :unticked } else { done.prospects[spot.run].reason }
}

fn gather(fixes: [Fix?]) -> Map<Shift, List<Int>> {
  var runs = Map<Shift, List<Int>>()
  for run, fix in fixes {
    if fix is some(it) { runs.get_or_insert(it.shift, []).push(run) }
  }

  runs
}

fn step_of(runs: [Int], fixes: [Fix?], survey: Survey) -> Step {
  fix = fixes[runs[0]] else panic("only runs with a fix are gathered")
  before = survey.before.rows[runs[0]]
  after = Audit([dyed(before.run, fix.dye)], survey.settings).rows[0]
  Step { shift: fix.shift, fix, runs, before, after }
}

fn dyed(run: Run, color: Dye) -> Run {
  source = Declaration {
    property: "color",
    value: color.css else "",
    origin: :style,
    tag: "",
    at: 0,
  }

  Run { ..run, colors: [Layer { coat: :color(color.ink), source }] }
}

pub fn Plan.can_apply(self) -> Bool { @steps.any(step => step.fix.is_ticked) }

pub fn Plan.summary(self) -> Text {
  "Clears {@cleared.with_commas()}, leaves {@left.size.with_commas()}"
}

// How many findings are left for each reason that has any.
pub fn Plan.reasons(self) -> List<(Reason, Int)> {
  counts = Reason.all.map(reason => (reason, Int(@left.count(it => it.reason == reason))))
  counts.filter(it => it.1 > 0)
}
