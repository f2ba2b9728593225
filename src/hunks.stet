// Reads one hunk of a diff, a line at a time.

// These are lines in a row, without their marks, of which all or none are added.
pub data Run { text: List<u8>, is_added: Bool }

// What a hunk shows of one version of its file, from the line numbered `start`.
pub data Side { start: Size, lines_left: Size, runs: List<Run> = [] }

pub type Hunk { pub readonly before: Side, pub readonly after: Side, last_mark: u8? = none }

const no_line_break = `\ No newline at end of file`

// Reads a range such as `-8,3`, or `+7` for one line.
fn side_of(range: [u8], sign: Str) -> Side? {
  (first, size) = (try range.strip_prefix(sign)).cut(',')
  start = try Size.of(try first.parse_digits(10))
  lines_left = try Size.of(try (size else "1".bytes).parse_digits(10))
  if start == 0 and lines_left > 0 { none } else { Side { start, lines_left } }
}

// Reads a header such as `@@ -8,3 +7,5 @@ def main():`.
pub fn begin(header: [u8]) -> Hunk? {
  (ranges, some(heading)) = (try header.strip_prefix("@@ ")).cut_bytes(" @@") else return none
  if heading is not [] | [' ', ..] { return none }
  (before, some(after)) = ranges.cut(' ') else return none
  Hunk { before: try side_of(before, "-"), after: try side_of(after, "+") }
}

fn Side.push(edit self, text: [u8], is_added: Bool) {
  if @runs.last()?.is_added != is_added { @runs.push(Run { text: [], is_added }) }
  edit run = @runs[@runs.size - 1]
  run.text.extend(text)
  run.text.push('\n')
  @lines_left -= 1
}

fn Side.drop_line_break(edit self) { _ = @runs[@runs.size - 1].text.pop() }

// Returns false if the line doesn't belong to the hunk. Only the header's counts can tell that,
// since an added line may look like `+++ b/a.py`.
pub fn Hunk.add(edit self, line: [u8]) -> Bool {
  if line == no_line_break.bytes {
    mark = @last_mark.take() else return false
    if mark != '+' { @before.drop_line_break() }
    if mark != '-' { @after.drop_line_break() }
    return true
  }

  mark = line.first() else return false
  if mark is not ' ' | '+' | '-' { return false }
  if mark != '+' and @before.lines_left == 0 { return false }
  if mark != '-' and @after.lines_left == 0 { return false }
  if mark != '+' { @before.push(line[1..], is_added: false) }
  if mark != '-' { @after.push(line[1..], is_added: mark == '+') }
  @last_mark = mark
  true
}

pub fn Hunk.is_complete(self) -> Bool { @before.lines_left == 0 and @after.lines_left == 0 }
