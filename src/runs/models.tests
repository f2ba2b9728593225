// These compare the program with a model, on generated projects and logs.
import server/scenarios { CommandResult, run_command }
import ../main { with_files }

// Some of these contain or overlap each other, and some have quotes or bytes beyond ASCII.
table Value   | text: Str                        | hint: Str {
  short       | "hunter2"                        | "h…2"
  long        | "hunter2000"                     | "h…0"
  overlapping | "2000miles"                      | "2…s"
  token       | "ghp_q7Zk2LmX9vRt4Bw8NcY3pHs6Jd" | "ghp_…s6Jd"
  foreign     | "mot-de-päss'é"                  | "m…é"
}

// A line is `before`, a value and `after`. `assigns` says whether that makes the value suspected.
table Form | before: Str                          | after: Str | assigns: Bool {
  quoted   | "password = \""                      | "\""       | true
  call     | "connect(user=\"robert\", secret=\"" | "\")"      | true
  setting  | "DB_PASSWORD="                       | ""         | true
  mention  | "log in with "                       | " today"   | false
}

table Comment    | text: Str {
  absent         | ""
  with_reason    | " # stray:allow a demo"
  without_reason | " # stray:allow"
}

data ModelLine { form: Form, value: Value, comment: Comment }

fn ModelLine.text(self) -> Text { "{@form.before}{@value.text}{@form.after}{@comment.text}" }

fn suspected(lines: [ModelLine], declared: Value?) -> List<Value> {
  Value.all.filter(value => {
    declared != value
      and lines.any(line => line.value == value and (line.form.assigns or value is :token))
  })
}

// Returns the places where a value should be listed, and whether each is exempt.
fn expected_places(lines: [ModelLine], value: Value, declared: Value?) -> List<(Text, Bool)> {
  var places = List<(Text, Bool)>()
  for index, line in lines {
    offset = line.value.text.bytes.find_bytes(value.text) else continue
    if declared == line.value { continue }
    location = "f{index % 2}:{index / 2 + 1}:{line.form.before.size + offset + 1}"
    places.push((location, line.comment is :with_reason))
  }

  places.sorted()
}

// Reads back the places under each finding of a report.
fn reported_places(report: Str) -> List<List<(Text, Bool)>> {
  findings = report.split_text("\n\n").filter(part => part.starts_with("Finding "))
  findings.map(finding => {
    lines = finding.lines().filter(line => line.starts_with("  f") or line.contains(":f"))
    lines.map(line => ("{line.trim().cut_text(": ").0}", line.contains(": exempt: "))).sorted()
  })
}

// Checks that `--hints` only adds a line under each heading, with the hint of the value whose
// places follow. Two values may have the same places, as when one begins the other.
fn expect_hints(
  hinted: CommandResult,
  plain: CommandResult,
  values: [Value],
  listings: [List<(Text, Bool)>],
) {
  var expected = List<(List<(Text, Bool)>, Text)>(), reported = List<(List<(Text, Bool)>, Text)>()
  for at, places in listings {
    if places.all(((_, is_exempt)) => is_exempt) { continue }
    expected.push((places, "  It looks like {values[at].hint}"))
  }

  var parts = List<Text>()
  for part in hinted.stdout.split_text("\n\n") {
    var lines = part.split('\n').list()
    if part.starts_with("Finding ") { reported.push((reported_places(part)[0], lines.remove(1))) }
    parts.push(lines.join("\n"))
  }

  expect reported.sorted() == expected.sorted()
  expect CommandResult { ..hinted, stdout: parts.join("\n\n") } == plain
}

test "the report matches a model" (lines: List<ModelLine>, declared: Value?) with scenarios {
  var texts: List<Text> = ["", ""]
  for index, line in lines { texts[index % 2].add("{line.text()}\n") }
  values = suspected(lines, declared)
  listings = values.map(value => expected_places(lines, value, declared))
  findings = listings.filter(places => places.any(((_, is_exempt)) => not is_exempt))
  is_clean = findings.is_empty() and not lines.any(line => line.comment is :without_reason)

  with_files([("f0", texts[0]), ("f1", texts[1]), ("list", declared?.text else "")], () => {
    result = run_command("f0 f1 --placeholders list")
    expect reported_places(result.stdout).sorted() == findings.sorted()
    expect result.exit_code == if is_clean { 0 } else { 1 }
    expect result.stderr == "" and not values.any(value => result.stdout.contains(value.text))
    expect_hints(run_command("f0 f1 --placeholders list --hints"), result, values, listings)
  })
}

table Mark  | text: Str {
  added     | "+"
  removed   | "-"
  unchanged | " "
}

// Each line is in one of two files, in one of two commits. `has_entry` says that an entry names the
// number that it has, or would have if it weren't removed.
data PatchLine {
  line: ModelLine,
  mark: Mark,
  is_in_first_commit: Bool,
  is_in_first_file: Bool,
  has_entry: Bool,
}

// Returns the log, its entries, and each added line with its place and whether an entry names it.
fn history_of(lines: [PatchLine]) -> (Text, Text, List<(ModelLine, Text, Bool)>) {
  var log = "", named = List<Text>(), added = List<(ModelLine, Text)>()
  for digit in ["1", "2"] {
    log.add("commit {digit.repeat(40)}\nAuthor: Dev\nDate:   today\n\n    Change it\n\n")
    for file in ["f0", "f1"] {
      hunk = lines.filter(line => {
        line.is_in_first_commit == (digit == "1") and line.is_in_first_file == (file == "f0")
      })

      before = hunk.count(line => line.mark is not :added)
      after = hunk.count(line => line.mark is not :removed)
      log.add("diff --git a/{file} b/{file}\n--- a/{file}\n+++ b/{file}\n")
      log.add("@@ -4,{before + 1} +7,{after + 1} @@\n \n")
      var number = 8
      for line in hunk {
        log.add("{line.mark.text}{line.line.text()}\n")
        place = "{digit.repeat(12)}:{file}:{number}"
        if line.has_entry { named.push(place) }
        if line.mark is :added { added.push((line.line, place)) }
        if line.mark is not :removed { number += 1 }
      }
    }

    log.add("\n")
  }

  listed = named.map(place => "{place}: rotated\n").join("")
  (log, listed, added.map(((line, place)) => (line, place, named.has(place))))
}

test "the report on a log matches a model" (lines: List<PatchLine>, declared: Value?)
    with scenarios {
  (log, listed, added) = history_of(lines)
  values = suspected(lines.map(line => line.line), declared)
  listings = values.map(
    value => added
      .filter_map(((line, place, is_named)) => {
        offset = try line.value.text.bytes.find_bytes(value.text)
        if declared == line.value { return none }
        ("{place}:{line.form.before.size + offset + 1}", is_named or line.comment is :with_reason)
      })
      .sorted()
  )
  findings = listings.filter(places => places.any(((_, is_exempt)) => not is_exempt))
  is_clean = findings.is_empty()
    and not added.any(((line, _, is_named)) => line.comment is :without_reason and not is_named)

  with_files([("old", listed), ("list", declared?.text else "")], () => {
    result = run_command("--patch - --exemptions old --placeholders list", input: log)
    expect reported_places(result.stdout).sorted() == findings.sorted()
    expect result.exit_code == if is_clean { 0 } else { 1 }
    expect result.stderr == "" and not values.any(value => result.stdout.contains(value.text))
    hinted = run_command("--patch - --exemptions old --placeholders list --hints", input: log)
    expect_hints(hinted, result, values, listings)
  })
}
