// Reads one hunk of a diff, a line at a time.

// These are lines in a row, without their marks, of which all or none are added.
pub data Run { text: List<u8>, is_added: Bool }

// What a hunk shows of one version of its file, from the line numbered `start`.
pub data Side { start: Size, lines_left: Size, runs: List<Run> = [] }

pub type Hunk {
  pub readonly parents: List<Side>,  // Only a merge has more than one.
  pub readonly after: Side,
  last_marks: List<u8> = [],
}

const no_line_break = `\ No newline at end of file`

// Reads a range such as `-8,3`, or `+7` for one line.
fn side_of(range: [u8], sign: Str) -> Side? {
  (first, size) = (try range.strip_prefix(sign)).cut(',')
  start = try Size.of(try first.parse_digits(10))
  lines_left = try Size.of(try (size else "1".bytes).parse_digits(10))
  if start == 0 and lines_left > 0 { none } else { Side { start, lines_left } }
}

// Reads a header such as `@@ -8,3 +7,5 @@ def main():`. Each further parent adds an `@` and a
// range.
pub fn begin(header: [u8]) -> Hunk? {
  (signs, some(rest)) = header.cut(' ') else return none
  if signs.size < 2 or signs.any(sign => sign != '@') { return none }
  (inside, some(heading)) = rest.cut_bytes(concat([" ", signs])) else return none
  if heading is not [] | [' ', ..] { return none }
  ranges = inside.split(' ').list()
  if ranges.size != signs.size { return none }

  var parents = List<Side>()
  for range in ranges[..ranges.size - 1] { parents.push(try side_of(range, "-")) }
  Hunk { parents, after: try side_of(ranges[ranges.size - 1], "+") }
}

fn Side.push(edit self, text: [u8], is_added: Bool) {
  if @runs.last()?.is_added != is_added { @runs.push(Run { text: [], is_added }) }
  edit run = @runs[@runs.size - 1]
  run.text.extend(text)
  run.text.push('\n')
  @lines_left -= 1
}

fn Side.drop_line_break(edit self) { _ = @runs[@runs.size - 1].text.pop() }

// A line has one mark for each parent. One that's removed has a `-` for each parent that has it,
// and any other has a `+` for each parent that lacks it.
fn are_marks(marks: [u8]) -> Bool {
  marks.all(mark => mark is ' ' | '+') or marks.all(mark => mark is ' ' | '-')
}

fn is_removed(marks: [u8]) -> Bool { marks.has('-') }

fn is_in_parent(marks: [u8], parent: Size) -> Bool {
  marks[parent] == if is_removed(marks) { '-' } else { ' ' }
}

// Returns false if the line doesn't belong to the hunk. Only the header's counts can tell that,
// since an added line may look like `+++ b/a.py`.
pub fn Hunk.add(edit self, line: [u8]) -> Bool {
  if line == no_line_break.bytes { return @drop_line_break() }
  marks = line.slice(0, @parents.size) else return false
  if not are_marks(marks) or (not is_removed(marks) and @after.lines_left == 0) { return false }
  for at, parent in @parents {
    if is_in_parent(marks, at) and parent.lines_left == 0 { return false }
  }

  text = line[marks.size..]
  for at, edit parent in @parents {
    if is_in_parent(marks, at) { parent.push(text, is_added: false) }
  }

  if not is_removed(marks) { @after.push(text, is_added: marks.all(mark => mark == '+')) }
  @last_marks.clear()
  @last_marks.extend(marks)
  true
}

fn Hunk.drop_line_break(edit self) -> Bool {
  if @last_marks.is_empty() { return false }

  // Only a file's last line can lack one.
  if not is_removed(@last_marks) and @after.lines_left > 0 { return false }
  for at, parent in @parents {
    if is_in_parent(@last_marks, at) and parent.lines_left > 0 { return false }
  }

  for at, edit parent in @parents {
    if is_in_parent(@last_marks, at) { parent.drop_line_break() }
  }

  if not is_removed(@last_marks) { @after.drop_line_break() }
  @last_marks.clear()
  true
}

// In a merge, git may count lines that were removed just above the hunk, and not show them. That
// can only be told from a cut if the patch goes on.
pub fn Hunk.is_complete(self, ends_patch: Bool) -> Bool {
  may_lack_lines = @parents.size > 1 and not ends_patch
  @after.lines_left == 0 and (may_lack_lines or @parents.all(parent => parent.lines_left == 0))
}
