// Puts each finding under the one declaration that it shares with the most others.
import ./audit { Audit, Spot }
import ./blame
import ./contrast { Status }
import ./declarations { Declaration }
import ./settings { Settings, Theme }
import ./style { Layer }

// `cause` is none if it's the theme's own colors that fall short.
pub data Finding { spot: Spot, status: Status, cause: Declaration? }

pub data Group { key id: Text, findings: List<Finding> }

pub fn Finding.group_id(self) -> Text { "{@status.name} {@cause?.key() else "theme"}" }

pub fn Group.status(self) -> Status { @findings[0].status }
pub fn Group.cause(self) -> Declaration? { @findings[0].cause }
pub fn Group.title(self) -> Text { @cause()?.text() else "The site's own colors" }

pub fn Group.reach(self) -> Text {
  counts = Theme.all.filter_map(theme => {
    count = @findings.count(finding => finding.spot.theme == theme)
    if count > 0 { some("{count} on {theme.name}") } else { none }
  })

  "{@status().label}: {counts.join(", ")}"
}

pub fn summary(groups: [Group]) -> Text {
  total: Int = groups.sum(group => group.findings.size)
  "{total.with_noun("finding", "findings")} in {groups.size.with_noun("group", "groups")}."
}

// The largest comes first, and the unknown come last.
pub fn of(audit: Audit, settings: Settings) -> List<Group> {
  // Each finding is in exactly one group, with others that have the same cause.
  claim every spot: Spot {
    result.sum(group => times_in(group.findings, spot)) == audit.findings().count(it => it == spot)
  }

  claim every group in result {
    every finding in group.findings { finding.group_id() == group.id }
  }

  groups = gather(explain(audit, settings)).map((id, findings) => Group { id, findings })
  groups.sorted_by(group => (Int(group.status()), -group.findings.size))
}

fn explain(audit: Audit, settings: Settings) -> List<Finding> {
  claim result.map(finding => finding.spot) == audit.findings()

  spots = audit.findings()
  suspects = spots.map(spot => blame.suspects(audit.rows[spot.run], spot.theme, settings))
  shared_by = count_keys(suspects)
  List.filled_by(spots.size, i => Finding {
    spot: spots[i],
    status: audit.at(spots[i]).status,
    cause: suspects[i].min_by(suspect => -(shared_by.get(suspect.source.key()) else 0))?.source,
  })
}

// How many findings suspect each declaration.
fn count_keys(suspects: [List<Layer>]) -> Map<Text, Int> {
  var counts = Map<Text, Int>()
  for layers in suspects {
    for key in Set.of(layers.map(it => it.source.key())) { counts.get_or_insert(key, 0) += 1 }
  }

  counts
}

fn gather(findings: [Finding]) -> Map<Text, List<Finding>> {
  claim every finding in findings { result.has(finding.group_id()) }
  claim every id, members in result {
    not members.is_empty() and members == findings.filter(finding => finding.group_id() == id)
  }

  claim every spot: Spot {
    result.values().sum(members => times_in(members, spot)) == times_in(findings, spot)
  }

  var groups = Map<Text, List<Finding>>()
  for finding in findings { groups.get_or_insert(finding.group_id(), []).push(finding) }

  groups
}

spec fn times_in(findings: [Finding], spot: Spot) -> Int { findings.count(it => it.spot == spot) }
