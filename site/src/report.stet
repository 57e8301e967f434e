// The findings as a short message for the article's author.
import unicode
import ./audit { Audit, Spot }
import ./contrast
import ./groups { Group }

const most_findings = 5
const most_words = 8

// `found` has the groups of `audit`, in the page's order.
pub fn of(found: [Group], audit: Audit, has_style_sheet: Bool) -> Text {
  paragraphs_for(found, audit, has_style_sheet).join("\n\n")
}

fn paragraphs_for(found: [Group], audit: Audit, has_style_sheet: Bool) -> List<Text> {
  claim result.size == 1 + found.size + if has_style_sheet { 1 } else { 0 }
  claim found.is_empty() or result[0] == "Contrast report: {groups.summary(found)}"
  claim every i, group in found { result[i + 1] == lines_for(group, audit).join("\n") }

  counts = if found.is_empty() { "no findings." } else { groups.summary(found) }
  var paragraphs: List<Text> = ["Contrast report: {counts}"]
  paragraphs += found.map(group => lines_for(group, audit).join("\n"))
  if has_style_sheet { paragraphs.push("The article's style sheet wasn't checked.") }
  paragraphs
}

fn lines_for(group: Group, audit: Audit) -> List<Text> {
  // Each finding has its own line, or is counted in the last.
  spec count = group.findings.size
  claim result.size == 1 + min(count, 6)
  claim every i in 0..min(count, 5) { result[i + 1] == line_for(group.findings[i].spot, audit) }
  claim if count > 5 { result[6] == "- And {(count - 5).with_commas()} more." }

  // A declaration may be written on several lines.
  var lines: List<Text> = [unicode.words(group.title()).join(" ")]
  listed = min(group.findings.size, most_findings)
  lines += group.findings[..listed].map(finding => line_for(finding.spot, audit))

  rest = group.findings.size - listed
  if rest > 0 { lines.push("- And {rest.with_commas()} more.") }
  lines
}

fn line_for(spot: Spot, audit: Audit) -> Text {
  claim if audit.at(spot).status == :unknown { result.ends_with(" has to be checked by eye.") }

  // No author is told that text which is too faint has the ratio that it needs.
  claim if audit.at(spot).status == :below {
    audit.at(spot).ratio() is some(ratio) and {
      (has, needs) = contrast.in_tenths(ratio, audit.at(spot).target)
      has < needs and result.ends_with(" is {has}:1, and needs {needs}:1.")
    }
  }

  subject = "- {spot.theme.label} theme: \"{excerpt(audit.entries[spot.run].run.text)}\""
  reading = audit.at(spot)
  ratio = reading.ratio() else return "{subject} has to be checked by eye."
  (has, needs) = contrast.in_tenths(ratio, reading.target)
  "{subject} is {has}:1, and needs {needs}:1."
}

fn excerpt(text: Str) -> Text {
  words = unicode.words(text)
  if words.size <= most_words { words.join(" ") } else { "{words[..most_words].join(" ")}…" }
}
