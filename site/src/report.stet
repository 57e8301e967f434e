// The findings as a short message for the article's author.
import unicode
import ./audit { Audit, Spot }
import ./contrast
import ./groups { Group }

const most_findings = 5
const most_words = 8

// `found` has the groups of `audit`, in the page's order.
pub fn of(found: [Group], audit: Audit, has_style_sheet: Bool) -> Text {
  counts = if found.is_empty() { "no findings." } else { groups.summary(found) }
  var paragraphs: List<Text> = ["Contrast report: {counts}"]
  for group in found { paragraphs.push(lines_for(group, audit).join("\n")) }

  if has_style_sheet { paragraphs.push("The article's style sheet wasn't checked.") }
  paragraphs.join("\n\n")
}

fn lines_for(group: Group, audit: Audit) -> List<Text> {
  // A declaration may be written on several lines.
  var lines: List<Text> = [unicode.words(group.title()).join(" ")]
  listed = min(group.findings.size, most_findings)
  for finding in group.findings[..listed] { lines.push(line_for(finding.spot, audit)) }

  rest = group.findings.size - listed
  if rest > 0 { lines.push("- And {rest.with_commas()} more.") }
  lines
}

fn line_for(spot: Spot, audit: Audit) -> Text {
  subject = "- {spot.theme.label} theme: \"{excerpt(audit.rows[spot.run].run.text)}\""
  reading = audit.at(spot)
  ratio = reading.ratio() else return "{subject} has to be checked by eye."
  (has, needs) = contrast.in_tenths(ratio, reading.target)
  "{subject} is {has}:1, and needs {needs}:1."
}

fn excerpt(text: Str) -> Text {
  words = unicode.words(text)
  if words.size <= most_words { words.join(" ") } else { "{words[..most_words].join(" ")}…" }
}
