// Puts each finding under the one declaration that it shares with the most others.
import ./article { Run }
import ./audit { Audit, Spot }
import ./blame
import ./contrast { Status }
import ./declarations { Declaration }
import ./settings { Settings, Theme }
import ./style { Layer }

// `cause` is none if it's the theme's own colors that fall short.
pub data Finding { spot: Spot, status: Status, cause: Declaration? }

pub data GroupId { status: Status, cause_key: Text? }

pub data Group { key id: GroupId, findings: List<Finding> }

pub fn Finding.group_id(self) -> GroupId { GroupId { status: @status, cause_key: @cause?.key() } }

pub fn Group.status(self) -> Status { @findings[0].status }
pub fn Group.cause(self) -> Declaration? { @findings[0].cause }
pub fn Group.title(self) -> Text { @cause()?.text() else "The site's own colors" }

pub fn Group.reach(self) -> Text {
  counts = Theme.all.filter_map(theme => {
    count = @findings.count(finding => finding.spot.theme == theme)
    if count > 0 { some("{count} on {theme.name}") } else { none }
  })

  "{@status().label}: {counts.join(", ")}"
}

pub fn summary(groups: [Group]) -> Text {
  total: Int = groups.sum(group => group.findings.size)
  "{total.with_noun("finding", "findings")} in {groups.size.with_noun("group", "groups")}."
}

// The largest comes first, and the unknown come last.
pub fn of(audit: Audit, settings: Settings) -> List<Group> {
  // Each finding is in exactly one group.
  claim every spot: Spot {
    result.sum(group => times_in(group.findings, spot)) == audit.findings().count(it => it == spot)
  }

  // A group's findings have one status and one cause, and no other group has both of those.
  claim every group in result {
    not group.findings.is_empty() and every finding in group.findings {
      finding.status == group.id.status and finding.cause?.key() == group.id.cause_key
    }
  }

  claim every i in 0..result.size {
    every j in 0..result.size { i == j or result[i].id != result[j].id }
  }

  claim every group in result {
    every finding in group.findings { is_explained(finding, audit, settings) }
  }

  // Nobody is sent to look for a declaration that the run doesn't have.
  claim every group in result {
    every finding in group.findings {
      if finding.cause is some(cause) {
        has_declaration(audit.entries[finding.spot.run].run, cause)
      }
    }
  }

  groups = gather(explain(audit, settings)).map((id, findings) => Group { id, findings })
  groups.sorted_by(group => (Int(group.status()), -group.findings.size))
}

// A finding has its reading's status. Its cause is a suspect, and is none only if there aren't any.
spec fn is_explained(finding: Finding, audit: Audit, settings: Settings) -> Bool {
  opaque

  entry = audit.entries.get(finding.spot.run) else return false
  theme = finding.spot.theme
  finding.status == entry.on(theme).status and match finding.cause {
    some(cause) => any layer: Layer {
      blame.is_suspect(layer, entry, theme, settings) and identical(layer.source, cause)
    }
    none => every layer: Layer { not blame.is_suspect(layer, entry, theme, settings) }
  }
}

spec fn has_declaration(run: Run, declaration: Declaration) -> Bool {
  any layer in run.colors + run.layers { identical(layer.source, declaration) }
}

fn explain(audit: Audit, settings: Settings) -> List<Finding> {
  claim result.map(finding => finding.spot) == audit.findings()
  claim every finding in result { is_explained(finding, audit, settings) }

  spots = audit.findings()
  suspects = spots.map(spot => blame.suspects(audit.entries[spot.run], spot.theme, settings))
  shared_by = count_keys(suspects)
  List.filled_by(spots.size, i => Finding {
    spot: spots[i],
    status: audit.at(spots[i]).status,
    cause: most_shared(suspects[i], shared_by)?.source,
  })
}

fn most_shared(suspects: [Layer], shared_by: Map<Text, Int>) -> Layer? {
  claim (result is none) == suspects.is_empty()
  claim if result is some(chosen) {
    any layer in suspects { identical(layer, chosen) }
  }

  claim if result is some(chosen) {
    every layer in suspects {
      (shared_by.get(layer.source.key()) else 0) <= (shared_by.get(chosen.source.key()) else 0)
    }
  }

  suspects.min_by(suspect => -(shared_by.get(suspect.source.key()) else 0))
}

// How many findings suspect each declaration.
fn count_keys(suspects: [List<Layer>]) -> Map<Text, Int> {
  var counts = Map<Text, Int>()
  for layers in suspects {
    for key in Set.of(layers.map(it => it.source.key())) { counts.get_or_insert(key, 0) += 1 }
  }

  counts
}

fn gather(findings: [Finding]) -> Map<GroupId, List<Finding>> {
  claim every finding in findings { result.has(finding.group_id()) }
  claim every id, members in result {
    not members.is_empty() and members == findings.filter(finding => finding.group_id() == id)
  }

  claim every spot: Spot {
    result.values().sum(members => times_in(members, spot)) == times_in(findings, spot)
  }

  var groups = Map<GroupId, List<Finding>>()
  for finding in findings { groups.get_or_insert(finding.group_id(), []).push(finding) }

  groups
}

spec fn times_in(findings: [Finding], spot: Spot) -> Int { findings.count(it => it.spot == spot) }
