// Finds edits that would help a group. A search proposes each one, and what it does is then counted
// by checking the edited article from the start.
import ./article { Run }
import ./audit { Audit, Row }
import ./contrast { Status }
import ./groups { Group }
import ./nearby { Candidate }
import ./paint { Paint, Rgb }
import ./reading { Reading }
import ./rewrite { Change }
import ./settings { Settings, Theme }
import ./style { Coat, Layer }

// Each count is of runs on themes, across the whole article.
pub data Outcome { cleared: Int, added: Int }

pub data Remedy { key label: Text, source: Text, outcome: Outcome }

// The most helpful comes first.
pub fn for_group(group: Group, source: Str, audit: Audit, settings: Settings) -> List<Remedy> {
  culprits = culprits_of(group, audit)
  remedies = proposals(group, culprits, audit, settings).filter_map(change => {
    edited = rewrite.apply(source, culprits.values().map(layer => layer.source), change)
    content = article.read(edited, settings.site.base_pixels)

    // Rewriting a badly broken style can change what's hidden.
    if content.runs.size != audit.rows.size { return none }

    outcome = compare(audit.rows, Audit(content.runs, settings).rows)
    if outcome.cleared == 0 { return none }

    Remedy { label: label_of(change), source: edited, outcome }
  })

  remedies.sorted_by(remedy => (remedy.outcome.added, -remedy.outcome.cleared))
}

// The group's declaration wherever it lies behind one of its findings, by the offset of its tag.
// Where it does no harm, it's left alone.
pub fn culprits_of(group: Group, audit: Audit) -> Map<Int, Layer> {
  var culprits = Map<Int, Layer>()
  key = group.cause()?.key()
  for finding in group.findings {
    run = audit.rows[finding.spot.run].run
    for layer in run.colors + run.layers {
      if layer.source.key() == key { culprits[layer.source.at] = layer }
    }
  }

  culprits
}

fn proposals(
  group: Group,
  culprits: Map<Int, Layer>,
  audit: Audit,
  settings: Settings,
) -> List<Change> {
  var changes = List<Change>()
  culprit = culprits.values().first() else return changes
  if culprit.source.origin is not :browser | :too_deep { changes.push(:remove) }

  candidates = if culprit.coat is :color(:theme_link) {
    nearby.shades(Paint { rgb: Rgb(settings.site.light.link) })
  } else {
    nearby.candidates(culprit.coat)
  }

  nearest = candidates.first_where(candidate => group.findings.all(finding => {
    run = recoated(audit.rows[finding.spot.run].run, culprits, candidate.coat)
    Theme.all.all(theme => Reading(run, theme, settings).status == :passes)
  }))

  if nearest is some(candidate) { changes.push(:set_value(candidate.css)) }

  // A highlight stays the same on both themes, so its text should too.
  behind = audit.at(group.findings[0].spot).background
  if culprit.source.property.starts_with("background") and behind is some(color) {
    changes.push(:set_text_color(if color.is_dark() { "#ffffff" } else { "#000000" }))
  }

  changes
}

fn recoated(run: Run, culprits: Map<Int, Layer>, coat: Coat) -> Run {
  Run {
    ..run,
    colors: recoat(run.colors, culprits, coat),
    layers: recoat(run.layers, culprits, coat),
  }
}

fn recoat(layers: [Layer], culprits: Map<Int, Layer>, coat: Coat) -> List<Layer> {
  layers.map(layer => if culprits.get(layer.source.at) == layer {
    Layer { ..layer, coat }
  } else {
    layer
  })
}

fn compare(before: [Row], after: [Row]) -> Outcome {
  proved require before.size == after.size

  // An edit that's said to add nothing never makes a passing run stop passing.
  claim if result.added == 0 {
    every i, row in before {
      every theme: Theme {
        row.on(theme).status != :passes or after[i].on(theme).status == :passes
      }
    }
  }

  var outcome = Outcome { cleared: 0, added: 0 }
  for i, row in before {
    outcome.count(row.light.status, after[i].light.status)
    outcome.count(row.dark.status, after[i].dark.status)
  }

  outcome
}

fn Outcome.count(edit self, before: Status, after: Status) {
  if after == before { return }
  if after == :passes { @cleared += 1 } else { @added += 1 }
}

pub fn Outcome.summary(self) -> Text {
  "Clears {@cleared}, {if @added == 0 { "adds none" } else { "but adds {@added}" }}"
}

fn label_of(change: Change) -> Text {
  match change {
    :remove => "Remove it"
    :set_value(value) => "Change it to {value}"
    :set_text_color(color) => "Add color: {color}"
  }
}
