// Words the report. It's only safe to print once it has been through `hiding.without`.
import printf
import system
import ./checking { Location, Outcome, Place }
import ./exemptions
import ./hiding
import ./hints { Hint, Hints }
import ./patches { Fault }
import ./reading { Files, Skipped, Unreadable }
import ./reasons { Reason }
import ./value_set { ValueSet }

// One value, with its places and the reasons from the one where it scored most. If it scored at
// none of them, they're from a removed or unchanged line.
data Finding { value: [u8], reasons: List<Reason>, places: List<Place> }

// Returns a finding for each value that has a place which isn't exempt, the highest score first.
fn findings_of(places: [Place], old_reasons: Map<List<u8>, List<Reason>>) -> List<Finding> {
  from places
  claim result.all_distinct(finding => finding.value)
  claim every finding in result {
    finding.places == places.filter(place => place.value == finding.value)
      and any place in finding.places { place.exemption is none }
  }

  claim every place in places {
    if place.exemption is none {
      any finding in result { finding.value == place.value }
    }
  }

  var findings = List<Finding>()
  groups = places.group_by(place => place.value)
  for value, group in groups {
    invariant findings.all_distinct(finding => finding.value)
    invariant every finding in findings { not _rest.has(finding.value) }
    invariant every place in places {
      if place.exemption is none and not _rest.has(place.value) {
        any finding in findings { finding.value == place.value }
      }
    }

    if group.all(place => place.exemption is not none) { continue }
    best = group.max_by(place => reasons.score(place.reasons)) else panic("no group is empty")
    weighed = if best.reasons.is_empty() {
      old_reasons.get(value) else panic("a suspect scored somewhere")
    } else {
      best.reasons
    }

    findings.push(Finding { value, reasons: weighed, places: group })
  }

  findings.sorted_by(finding => -reasons.score(finding.reasons))
}

// True if the text is printable ASCII, with nothing to hide.
spec fn is_plain(suspects: ValueSet, text: [u8]) -> Bool {
  (every byte in text { byte is ' '..='~' })
    and every value in suspects.values { not text.contains(value) }
}

// Makes text from a checked file safe for a terminal. Values are hidden first, since one that had a
// character replaced could no longer be recognized.
fn printable(suspects: ValueSet, text: [u8]) -> Text {
  claim if is_plain(suspects, text) { result.bytes == text }

  printf.replace_control_chars(hiding.without(suspects, text).utf8_lossy().replace("\t", " "))
}

fn file_label(suspects: ValueSet, name: Str) -> Text {
  spec on_disk = system.raw_name_bytes(name)
  claim if is_plain(suspects, on_disk) { result.bytes == on_disk }

  printable(suspects, system.raw_name_bytes(name))
}

spec fn is_heading(line: Str) -> Bool { line.starts_with("Finding ") }

// True if the block is among the lines, with nothing else in between.
spec fn has_block(lines: [Text], block: [Text]) -> Bool {
  any start in 0..=lines.size - block.size { lines[start..start + block.size] == block }
}

fn place_line(suspects: ValueSet, place: Place) -> Text {
  claim result.starts_with(
    "  {file_label(suspects, place.file)}:{place.line_number}:{place.column}: "
  )
  claim not is_heading(result)

  location = "{file_label(suspects, place.file)}:{place.line_number}:{place.column}"
  if place.exemption is some(reason) {
    return "  {location}: exempt: {printable(suspects, reason)}\n"
  }

  "  {location}: {printable(suspects, place.excerpt)}\n"
}

fn missing_reason_line(suspects: ValueSet, at: Location) -> Text {
  claim result.starts_with("  {file_label(suspects, at.file)}:{at.line_number}\n")

  "  {file_label(suspects, at.file)}:{at.line_number}\n"
}

fn skipped_line(suspects: ValueSet, file: Skipped) -> Text {
  claim result.starts_with("  {file_label(suspects, file.name)}: ")

  "  {file_label(suspects, file.name)}: {file.reason.wording}\n"
}

fn reason_line(reason: Reason) -> Text {
  claim not is_heading(result)

  (points, wording) = reasons.weigh(reason)
  "  {if points > 0 { "+" } else { "" }}{points} {wording}\n"
}

fn hint_line(suspects: ValueSet, hint: Hint) -> Text {
  claim not is_heading(result)

  "  It looks like {printable(suspects, concat([hint.head, "…", hint.tail]))}\n"
}

fn section(title: Text, lines: List<Text>) -> List<Text> {
  claim every line in lines { result.has(line) }
  claim if not is_heading(title) and not lines.any(is_heading) { not result.any(is_heading) }

  if lines.is_empty() { [] } else { [title] + lines + ["\n"] }
}

// Lists the exempt places that aren't already under a finding.
fn exempt_section(outcome: Outcome) -> List<Text> {
  claim every place in outcome.places {
    result.has(place_line(outcome.suspects, place))
      or any other in outcome.places { other.value == place.value and other.exemption is none }
  }

  claim not result.any(is_heading)

  flagged =
    Set.of(outcome.places.filter(place => place.exemption is none).map(place => place.value))
  exempt = outcome.places.filter(place => not flagged.has(place.value))
  section("Exempted\n", exempt.map(place => place_line(outcome.suspects, place)))
}

fn missing_reasons_section(outcome: Outcome) -> List<Text> {
  claim every at in outcome.missing_reasons {
    result.has(missing_reason_line(outcome.suspects, at))
  }

  claim not result.any(is_heading)

  section(
    "Exemptions that don't count, because no reason follows {exemptions.marker}\n",
    outcome.missing_reasons.map(at => missing_reason_line(outcome.suspects, at)),
  )
}

fn skipped_section(files: Files, suspects: ValueSet) -> List<Text> {
  claim every file in files.skipped { result.has(skipped_line(suspects, file)) }
  claim not result.any(is_heading)

  section("Not checked\n", files.skipped.map(file => skipped_line(suspects, file)))
}

const repeats_title = "  It also appears at:\n"
const old_line_title = "  It's on a removed or unchanged line, and also appears at:\n"

fn finding_lines(suspects: ValueSet, number: Int, finding: Finding) -> List<Text> {
  claim result.count(is_heading) == 1 and is_heading(result[0])
  claim every place in finding.places { result.has(place_line(suspects, place)) }

  // No other value's place is under this heading.
  claim every line in result[1..] {
    (any place in finding.places { line == place_line(suspects, place) })
      or (any reason in finding.reasons { line == reason_line(reason) })
      or line == repeats_title
      or line == old_line_title
      or line == "\n"
  }

  count = finding.places.size.with_noun("place", "places")
  heading = "Finding {number}: score {reasons.score(finding.reasons)}, in {count}\n"

  // A false alarm may have many repeats, so the places that raised it come first.
  raised = finding.places.filter(place => not place.reasons.is_empty())
  repeats = finding.places.filter(place => place.reasons.is_empty())
  var body = finding.reasons.map(reason => reason_line(reason))
  body.append(raised.map(place => place_line(suspects, place)))
  if not repeats.is_empty() {
    body.push(if raised.is_empty() { old_line_title } else { repeats_title })
  }

  body.append(repeats.map(place => place_line(suspects, place)))
  body.push("\n")
  prove not body.any(is_heading)
  [heading] + body
}

fn hinted_lines(suspects: ValueSet, number: Int, finding: Finding, hinted: Hints) -> List<Text> {
  claim result.count(is_heading) == 1
  claim every place in finding.places { result.has(place_line(suspects, place)) }

  // A hint only adds its own line, straight under the heading.
  claim if finding_lines(suspects, number, finding) returns plain {
    if hinted.get(finding.value) is some(hint) {
      result == plain[..1] + [hint_line(suspects, hint)] + plain[1..]
    } else {
      result == plain
    }
  }

  var lines = finding_lines(suspects, number, finding)
  if hinted.get(finding.value) is some(hint) { lines.insert(1, hint_line(suspects, hint)) }
  lines
}

fn findings_section(suspects: ValueSet, findings: [Finding], hinted: Hints) -> List<Text> {
  claim result.count(is_heading) == findings.size
  claim every finding in findings {
    every place in finding.places { result.has(place_line(suspects, place)) }
  }

  claim every index, finding in findings {
    has_block(result, hinted_lines(suspects, index + 1, finding, hinted))
  }

  var lines = List<Text>()
  for index, finding in findings {
    lines.append(hinted_lines(suspects, index + 1, finding, hinted))
  }

  lines
}

fn summary(files: Files, outcome: Outcome, finding_count: Int) -> List<Text> {
  claim not result.any(is_heading)

  var found = finding_count.with_noun("suspected value", "suspected values")
  if not outcome.missing_reasons.is_empty() {
    found.add(
      " and {outcome.missing_reasons.size.with_noun("exemption", "exemptions")} without a reason"
    )
  }

  var checked = files.sources.count(source => source.portion is none).with_noun("file", "files")
  if files.patch is some(patch) {
    checked.add(" and {patch.change_count.with_noun("change", "changes")}")
  }

  var lines: List<Text> = ["Checked {checked}, and found {found}.\n"]
  if files.unread_count() > 0 {
    count = files.unread_count().with_noun("path", "paths")
    lines.push("The check is incomplete: {count} couldn't be read.\n")
  }

  lines
}

// Returns the report's lines, each with its line break.
pub fn write(files: Files, outcome: Outcome, hinted: Hints) -> List<Text> {
  claim result.count(is_heading) == findings_of(outcome.places, outcome.old_reasons).size
  claim every index, finding in findings_of(outcome.places, outcome.old_reasons) {
    has_block(result, hinted_lines(outcome.suspects, index + 1, finding, hinted))
  }

  claim every place in outcome.places { result.has(place_line(outcome.suspects, place)) }
  claim every at in outcome.missing_reasons {
    result.has(missing_reason_line(outcome.suspects, at))
  }

  claim every file in files.skipped { result.has(skipped_line(outcome.suspects, file)) }

  findings = findings_of(outcome.places, outcome.old_reasons)
  flagged = findings_section(outcome.suspects, findings, hinted)
  exempt = exempt_section(outcome)
  prove every place in outcome.places {
    flagged.has(place_line(outcome.suspects, place))
      or exempt.has(place_line(outcome.suspects, place))
  } by {
    if findings.first_where(finding => finding.value == place.value) is some(finding) {
      prove finding.places.has(place)
    }
  }

  flagged
    + missing_reasons_section(outcome)
    + exempt
    + skipped_section(files, outcome.suspects)
    + summary(files, outcome, findings.size)
}

fn unreadable_line(suspects: ValueSet, file: Unreadable) -> Text {
  claim result.starts_with("stray: can't read {file_label(suspects, file.name)}: ")

  "stray: can't read {file_label(suspects, file.name)}: {file.reason}\n"
}

// This never quotes a line, since it wasn't checked and may have any value in it.
fn fault_line(suspects: ValueSet, name: Str, fault: Fault) -> Text {
  claim result.starts_with("stray: can't read {file_label(suspects, name)}: ")

  why: Text = match fault {
    :unreadable(reason) => "{reason}"
    :no_diff => "it has no file's diff"
    :cut(line_number) => "it's cut short at line {line_number}"
    :stray_line(line_number) => "git wouldn't print line {line_number} there"
  }

  "stray: can't read {file_label(suspects, name)}: {why}\n"
}

// Returns the lines that go to standard error.
pub fn errors(files: Files, outcome: Outcome) -> List<Text> {
  claim every file in files.unreadable { result.has(unreadable_line(outcome.suspects, file)) }
  claim if files.patch is some(patch) and patch.fault is some(fault) {
    result.has(fault_line(outcome.suspects, patch.name, fault))
  }

  if files.has_nothing_to_check() and files.unreadable.is_empty() {
    return ["stray: there are no text files to check\n"]
  }

  var lines = files.unreadable.map(file => unreadable_line(outcome.suspects, file))
  if files.patch is some(patch) and patch.fault is some(fault) {
    lines.push(fault_line(outcome.suspects, patch.name, fault))
  }

  lines
}
