// Finds edits that would help a group. A search proposes each one, and what it does is then counted
// by checking the edited article from the start.
import ./article { Run }
import ./audit { Audit, Entry }
import ./groups { Group }
import ./nearby { Candidate }
import ./paint { Paint, Rgb }
import ./reading { Reading }
import ./rewrite { Change }
import ./settings { Settings, Theme }
import ./style { Coat, Layer }

// Each count is of runs on themes, across the whole article.
pub data Outcome { cleared: Int, added: Int, worsened: Int }

pub data Remedy { key label: Text, source: Text, outcome: Outcome }

// The most helpful comes first.
pub fn for_group(group: Group, source: Str, audit: Audit, settings: Settings) -> List<Remedy> {
  // What an edit says of itself is true of the very HTML that it puts in the article's place.
  claim every remedy in result { outcome_of(remedy.source, audit, settings) == remedy.outcome }
  claim every remedy in result { remedy.outcome.cleared > 0 }
  claim every i in 1..result.size { may_precede(result[i - 1].outcome, result[i].outcome) }

  culprits = culprits_of(group, audit)
  var remedies = List<Remedy>()
  for change in proposals(group, culprits, audit, settings) {
    edited = rewrite.apply(source, culprits.values().map(layer => layer.source), change)
    if outcome_of(edited, audit, settings) is some(outcome) and outcome.cleared > 0 {
      remedies.push(Remedy { label: label_of(change), source: edited, outcome })
    }
  }

  remedies.sorted_by(it => (it.outcome.added + it.outcome.worsened, -it.outcome.cleared))
}

// The fewest added and worsened together come first, and then the most cleared.
spec fn may_precede(first: Outcome, second: Outcome) -> Bool {
  (harm, other_harm) = (first.added + first.worsened, second.added + second.worsened)
  harm < other_harm or (harm == other_harm and first.cleared >= second.cleared)
}

// What comes of putting `edited` in place of the article that was audited. It's none if their text
// differs, since removing a declaration such as `visibility` can change what's hidden.
fn outcome_of(edited: Str, audit: Audit, settings: Settings) -> Outcome? {
  spec after = Audit.of(edited, settings).entries
  claim (result is not none) == has_same_text(audit.entries, after)
  claim if result is some(outcome) { is_outcome(outcome, audit.entries, after) }

  // An edit that's said to add nothing never makes a passing run stop passing.
  claim if result is some(outcome) and outcome.added == 0 { does_no_harm(audit.entries, after) }

  // Nor does one that carries no warning make any finding harder to read.
  claim if result is some(outcome) and not outcome.needs_warning() {
    lowers_none(audit.entries, after)
  }

  entries = Audit.of(edited, settings).entries
  if entries.size != audit.entries.size { return none }
  for i, entry in entries {
    if entry.run.text != audit.entries[i].run.text { return none }
  }

  compare(audit.entries, entries)
}

spec fn has_same_text(before: [Entry], after: [Entry]) -> Bool {
  before.size == after.size and every i, entry in before { entry.run.text == after[i].run.text }
}

spec fn does_no_harm(before: [Entry], after: [Entry]) -> Bool {
  before.size == after.size and every i, entry in before {
    every theme: Theme {
      entry.on(theme).status != :passes or after[i].on(theme).status == :passes
    }
  }
}

spec fn lowers_none(before: [Entry], after: [Entry]) -> Bool {
  opaque

  before.size == after.size and every i, entry in before {
    every theme: Theme { is_no_worse(entry.on(theme), after[i].on(theme)) }
  }
}

// It passes now, or shows at least the ratio that it did, or had none to show and still has none.
spec fn is_no_worse(before: Reading, after: Reading) -> Bool {
  after.status == :passes or match (before.ratio(), after.ratio()) {
    (some(was), some(now)) => now >= was
    (none, none) => true
    else => false
  }
}

// A finding is cleared if it comes to pass. One is added if it wasn't there, or had another status.
// One is worsened if it's below its target both before and after, and its shown ratio falls.
spec fn is_outcome(outcome: Outcome, before: [Entry], after: [Entry]) -> Bool {
  if before.size != after.size { return false }

  all_cleared = range_list(0, before.size).sum(i => {
    cleared(before[i].light, after[i].light) + cleared(before[i].dark, after[i].dark)
  })

  all_added = range_list(0, before.size).sum(i => {
    added(before[i].light, after[i].light) + added(before[i].dark, after[i].dark)
  })

  all_worsened = range_list(0, before.size).sum(i => {
    worsened(before[i].light, after[i].light) + worsened(before[i].dark, after[i].dark)
  })

  outcome.cleared == all_cleared and outcome.added == all_added and outcome.worsened == all_worsened
}

spec fn cleared(before: Reading, after: Reading) -> Int {
  if before.status != :passes and after.status == :passes { 1 } else { 0 }
}

spec fn added(before: Reading, after: Reading) -> Int {
  if after.status != :passes and after.status != before.status { 1 } else { 0 }
}

spec fn worsened(before: Reading, after: Reading) -> Int {
  falls = before.ratio() is some(was) and after.ratio() is some(now) and now < was
  if before.status == :below and after.status == :below and falls { 1 } else { 0 }
}

// The group's declaration wherever it lies behind one of its findings, by the offset of its tag.
// Where it does no harm, it's left alone.
pub fn culprits_of(group: Group, audit: Audit) -> Map<Int, Layer> {
  var culprits = Map<Int, Layer>()
  key = group.cause()?.key()
  for finding in group.findings {
    run = audit.entries[finding.spot.run].run
    for layer in run.colors + run.layers {
      if layer.source.key() == key { culprits[layer.source.at] = layer }
    }
  }

  culprits
}

fn proposals(
  group: Group,
  culprits: Map<Int, Layer>,
  audit: Audit,
  settings: Settings,
) -> List<Change> {
  var changes = List<Change>()
  culprit = culprits.values().first() else return changes
  if culprit.source.origin is not :browser | :too_deep { changes.push(:remove) }

  candidates = if culprit.coat is :color(:theme_link) {
    nearby.shades(Paint { rgb: Rgb(settings.site.light.link) })
  } else {
    nearby.candidates(culprit.coat)
  }

  nearest = candidates.find_where(candidate => group.findings.all(finding => {
    run = recoated(audit.entries[finding.spot.run].run, culprits, candidate.coat)
    Theme.all.all(theme => Reading(run, theme, settings).status == :passes)
  }))

  if nearest is some(index) { changes.push(:set_value(candidates[index].css)) }

  // A highlight stays the same on both themes, so its text should too.
  behind = audit.at(group.findings[0].spot).background
  if culprit.source.property.starts_with("background") and behind is some(color) {
    changes.push(:set_text_color(if color.is_dark() { "#ffffff" } else { "#000000" }))
  }

  changes
}

fn recoated(run: Run, culprits: Map<Int, Layer>, coat: Coat) -> Run {
  Run {
    ..run,
    colors: recoat(run.colors, culprits, coat),
    layers: recoat(run.layers, culprits, coat),
  }
}

fn recoat(layers: [Layer], culprits: Map<Int, Layer>, coat: Coat) -> List<Layer> {
  layers.map(layer => if culprits.get(layer.source.at) == layer {
    Layer { ..layer, coat }
  } else {
    layer
  })
}

fn compare(before: [Entry], after: [Entry]) -> Outcome {
  proved require before.size == after.size

  claim is_outcome(result, before, after)
  claim result.added >= 0 and result.worsened >= 0
  claim if result.added == 0 { does_no_harm(before, after) }
  claim if result.added == 0 and result.worsened == 0 { lowers_none(before, after) }

  var outcome = Outcome { cleared: 0, added: 0, worsened: 0 }
  for i, entry in before {
    outcome.count(entry.light, after[i].light)
    outcome.count(entry.dark, after[i].dark)
  }

  outcome
}

fn Outcome.count(edit self, before: Reading, after: Reading) {
  claim @cleared == old @cleared + cleared(before, after)
  claim @added == old @added + added(before, after)
  claim @worsened == old @worsened + worsened(before, after)

  if after.status != before.status {
    if after.status == :passes { @cleared += 1 } else { @added += 1 }
  } else if after.status == :below and (before.ratio(), after.ratio()) is (some(was), some(now)) {
    if now < was { @worsened += 1 }
  }
}

pub fn Outcome.needs_warning(self) -> Bool { @added > 0 or @worsened > 0 }

pub fn Outcome.summary(self) -> Text {
  harm = match (@added, @worsened) {
    (0, 0) => "adds none"
    (0, _) => "adds none, but worsens {@worsened}"
    (_, 0) => "but adds {@added}"
    else => "but adds {@added} and worsens {@worsened}"
  }

  "Clears {@cleared}, {harm}"
}

fn label_of(change: Change) -> Text {
  match change {
    :remove => "Remove it"
    :set_value(value) => "Change it to {value}"
    :set_text_color(color) => "Add color: {color}"
  }
}
