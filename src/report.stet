// Words the report. It's only safe to print once it has been through `hiding.without`.
import printf
import system
import ./checking { Outcome, Place }
import ./exemptions
import ./hiding
import ./reading { Files }
import ./reasons { Reason }
import ./value_set { ValueSet }

// One value, with its places and the reasons from the one where it scored most.
data Finding { value: [u8], reasons: List<Reason>, places: List<Place> }

// Returns a finding for each value that has a place which isn't exempt, the highest score first.
fn findings_of(places: [Place]) -> List<Finding> {
  from places
  claim result.all_distinct(finding => finding.value)
  claim every finding in result {
    finding.places == places.filter(place => place.value == finding.value)
      and any place in finding.places { place.exemption is none }
  }

  claim every place in places {
    if place.exemption is none {
      any finding in result { finding.value == place.value }
    }
  }

  var findings = List<Finding>()
  groups = places.group_by(place => place.value)
  for value, group in groups {
    invariant findings.all_distinct(finding => finding.value)
    invariant every finding in findings { not _rest.has(finding.value) }
    invariant every place in places {
      if place.exemption is none and not _rest.has(place.value) {
        any finding in findings { finding.value == place.value }
      }
    }

    if group.all(place => place.exemption is not none) { continue }
    best = group.max_by(place => reasons.score(place.reasons)) else panic("no group is empty")
    findings.push(Finding { value, reasons: best.reasons, places: group })
  }

  findings.sorted_by(finding => -reasons.score(finding.reasons))
}

// Makes text from a checked file safe for a terminal. Values are hidden first, since one that had a
// character replaced could no longer be recognized.
fn printable(suspects: ValueSet, text: [u8]) -> Text {
  printf.replace_control_chars(hiding.without(suspects, text).utf8_lossy().replace("\t", " "))
}

fn file_label(suspects: ValueSet, name: Str) -> Text {
  printable(suspects, system.raw_name_bytes(name))
}

fn place_line(suspects: ValueSet, place: Place) -> Text {
  location = "{file_label(suspects, place.file)}:{place.line_number}:{place.column}"
  if place.exemption is some(reason) {
    return "  {location}: exempt: {printable(suspects, reason)}\n"
  }

  "  {location}: {printable(suspects, place.excerpt)}\n"
}

fn section(title: Str, lines: [Text]) -> Text {
  if lines.is_empty() { "" } else { "{title}\n{lines.join("")}\n" }
}

// Lists the exempt places that aren't already under a finding.
fn exempt_section(outcome: Outcome) -> Text {
  flagged =
    Set.of(outcome.places.filter(place => place.exemption is none).map(place => place.value))
  exempt = outcome.places.filter(place => not flagged.has(place.value))
  section("Exempted", exempt.map(place => place_line(outcome.suspects, place)))
}

fn missing_reasons_section(outcome: Outcome) -> Text {
  section(
    "Exemptions that don't count, because no reason follows {exemptions.marker}",
    outcome.missing_reasons.map(
      at => "  {file_label(outcome.suspects, at.file)}:{at.line_number}\n"
    ),
  )
}

fn finding_text(suspects: ValueSet, number: Int, finding: Finding) -> Text {
  count = finding.places.size.with_noun("place", "places")
  var text = "Finding {number}: score {reasons.score(finding.reasons)}, in {count}\n"
  for reason in finding.reasons {
    (points, wording) = reasons.weigh(reason)
    text.add("  {if points > 0 { "+" } else { "" }}{points} {wording}\n")
  }

  // A false alarm may have many repeats, so the places that raised it come first.
  repeats = finding.places.filter(place => place.reasons.is_empty())
  for place in finding.places {
    if not place.reasons.is_empty() { text.add(place_line(suspects, place)) }
  }

  if not repeats.is_empty() { text.add("  It also appears at:\n") }
  for place in repeats { text.add(place_line(suspects, place)) }
  text + "\n"
}

fn skipped_section(files: Files, suspects: ValueSet) -> Text {
  section(
    "Not checked",
    files.skipped.map(file => "  {file_label(suspects, file.name)}: {file.reason.wording}\n"),
  )
}

pub fn write(files: Files, outcome: Outcome) -> Text {
  findings = findings_of(outcome.places)
  var text = ""
  for index, finding in findings { text.add(finding_text(outcome.suspects, index + 1, finding)) }

  text.add(missing_reasons_section(outcome))
  text.add(exempt_section(outcome))
  text.add(skipped_section(files, outcome.suspects))

  var found = findings.size.with_noun("suspected value", "suspected values")
  if not outcome.missing_reasons.is_empty() {
    found.add(
      " and {outcome.missing_reasons.size.with_noun("exemption", "exemptions")} without a reason"
    )
  }

  text.add("Checked {files.sources.size.with_noun("file", "files")}, and found {found}.\n")
  if not files.unreadable.is_empty() {
    count = files.unreadable.size.with_noun("path", "paths")
    text.add("The check is incomplete: {count} couldn't be read.\n")
  }

  text
}

// Returns what goes to standard error.
pub fn errors(files: Files, outcome: Outcome) -> Text {
  if files.sources.is_empty() and files.unreadable.is_empty() {
    return "stray: there are no text files to check\n"
  }

  files.unreadable
    .map(file => "stray: can't read {file_label(outcome.suspects, file.name)}: {file.reason}\n")
    .join("")
}
