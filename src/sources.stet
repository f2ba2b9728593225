// A source is a text to check: a file on disk, or the portion of one that a patch shows.
import ./pem
import ./syntaxes { Syntax }

// `name` is what the report calls it.
pub data Source { name: Text, text: List<u8>, portion: Portion? = none }

// What's known of a text that comes from a patch, and so may be only a part of its file.
pub data Portion {
  path: Text,
  syntax: Syntax,
  is_whole: Bool = true,
  lines_above: Int = 0,
  is_old: List<Bool> = [],  // This is true for each line that's removed or unchanged.

  // This many lines at each end aren't scored, since they score the same in another source.
  shared_above: Size = 0,
  shared_below: Size = 0,
}

pub fn Source.syntax(self) -> Syntax { @portion?.syntax else syntaxes.syntax_of(@name, @text) }

// Returns the file's name, if it has only one line.
pub fn Source.whole_of(self) -> Str? {
  if @text.trim().has('\n') { return none }
  portion = @portion else return @name
  if portion.is_whole { portion.path } else { none }
}

pub fn Source.line_number(self, index: Int) -> Int {
  claim if @portion is none { result == index + 1 }

  (@portion?.lines_above else 0) + index + 1
}

// An old line is scored, but it's never a place, and its marker isn't listed.
pub fn Source.is_old(self, index: Int) -> Bool {
  claim if @portion is none { not result }

  @portion is some(portion) and portion.is_old.get(index) is some(true)
}

pub fn Source.is_shared(self, index: Int, line_count: Int) -> Bool {
  claim if @portion is none { not result }

  @portion is some(portion)
    and (index < portion.shared_above or index >= line_count - portion.shared_below)
}

// A hunk's unchanged lines are in two sources, and scoring them twice would double the time. So
// this leaves to `other` the lines at each end for which all that `checking.assess` looks at is the
// same.
pub fn Source.share_ends_with(edit self, other: Source) {
  if @syntax() != other.syntax() or @whole_of() is not none or other.whole_of() is not none {
    return
  }

  if pem.may_be_in(@text) or pem.may_be_in(other.text) { return }
  lines = @text.lines()
  others = other.text.lines()
  var above = 0, below = 0
  while lines.get(above) is some(line) and others.get(above) == line { above += 1 }
  while lines.get(lines.size - 1 - below) is some(line)
      and others.get(others.size - 1 - below) == line {
    below += 1
  }

  // The line next to a change has a different neighbor.
  if edit @portion is some(portion) {
    portion.shared_above = max(above - 1, 0)
    portion.shared_below = max(below - 1, 0)
  }
}
