// Reads a setting, which is a name and a value that have their line to themselves, as in
// `password: open sesame`. Unlike a word in the middle of a line, such a value may have spaces.
import ./byte_sets { blanks }
import ./candidates { Candidate }
import ./discounts
import ./endings { Layout, word_enders }
import ./escapes
import ./labels
import ./lines { Line, name_reach, without_comment }
import ./scoring
import ./spans { Span }
import ./value_set

const operators = ascii_set("=:")
const line_enders = ascii_set(" \t,;\\")

// Returns whether a setting's value begins at the position.
pub fn begins_at(line: Line, at: Size, layout: Layout) -> Bool {
  line.syntax is not :code
    and (follows_sole_name(line.text, at) or is_continuation(line, at, layout))
}

// A string in code may have many lines, and this takes `KEY=abc1` or `key: abc1` for one of them.
pub fn is_embedded(line: [u8], at: Size, layout: Layout) -> Bool {
  follows_sole_name(line, at)
    and (line[at - 1] == '=' or line[..at].ends_with(": "))
    and line[layout.word_from(at, word_enders).end..].trim_start().is_empty()
}

// Returns whether all that's before the position is one name, and `=`, `?=` or `:`.
fn follows_sole_name(line: [u8], at: Size) -> Bool {
  if at > name_reach { return false }
  (name, operator) = line[..at].trim().trim_start_chars(ascii_set("-#; \t")).cut_in(operators)
  operator is some(more)
    and more.trim_start() is [] | ['=' | ':' | '>']
    and not name.has('(')
    and not name.contains("$\{")
    and (name.trim_end_chars("?").words().count() == 1
      or name.starts_with("export ")
      or name.starts_with("ENV "))
}

// Returns whether this line is only the value for a name above it, and not a setting of its own.
fn is_continuation(line: Line, at: Size, layout: Layout) -> Bool {
  if at > name_reach or at != indentation(line.text) or at <= indentation(line.previous) {
    return false
  }

  rest = rest_of_line(line.text, at, layout).of(line.text)
  not has_operator(rest) and not rest.starts_with("- ")
}

fn indentation(text: [u8]) -> Int { text.skip(0, blanks) }

// The padding at the end of base64 doesn't count.
pub fn has_operator(text: [u8]) -> Bool { text.trim_end_chars("=").find_in(operators) is not none }

// Returns the rest of the line, without a comment or a closing comma.
pub fn rest_of_line(line: [u8], start: Size, layout: Layout) -> Span {
  if line[start] == '#' and blanks.has(line[start - 1]) { return Span { start, end: start } }
  earliest_end = layout.reference_end(start) else start
  rest = without_comment(line[earliest_end..]).trim_end_chars(line_enders)
  Span { start, end: earliest_end + rest.size }
}

// Returns the value that begins at the position, and any longer reading that it overrules.
pub fn read_value(line: [u8], at: Size, name: List<u8>, layout: Layout) -> (Candidate, Candidate?) {
  rest = rest_of_line(line, at, layout)
  extent = layout.extent_within(rest)

  // The rules below look at how the line ends, so a string has to be cut to its line first.
  is_after_escape = escapes.has_name_after(line[..at], name)
  first_line = layout.first_line(rest, is_after_escape).of(line).trim_end_chars(line_enders)
  own_line = layout.before_closing_quote(Span { start: at, end: at + first_line.size })
  whole = without_later_words(line, own_line, layout)
  if labels.text_after(line, whole) is some(labeled) {
    return (Candidate { value: layout.before_remark(labeled), extent, name }, none)
  }

  // What follows a value may be the rest of a password, even if the value is too short to score.
  own = Candidate { value: layout.before_command(whole), extent, name }
  is_scored = value_set.can_hold(whole.of(line))
  longer = if is_scored { whole } else { layout.before_closing_quote(rest) }
  if own.value == longer { return (own, none) }
  (own, Candidate { ..own, value: longer })
}

// In a shell's `KEY=abc ./run`, the value ends at the space. It's only a guess that this is one.
fn without_later_words(line: [u8], rest: Span, layout: Layout) -> Span {
  word = layout.word_from(rest.start, blanks)
  may_be_whole = word.size() >= 4 or discounts.is_shell_variable(word.of(line))
  is_one_word = line[rest.start - 1] == '=' and may_be_whole and word.size() < rest.size()
  if is_one_word { word } else { rest }
}

// Returns whether the setting follows an escape, and its first word may score more than all of its
// value does. That word would be the value after a space, as in `"\n token=abc1;x=$Y"`.
pub fn may_gain_as_word(line: [u8], setting: Candidate, at: Size, layout: Layout) -> Bool {
  if not escapes.has_name_after(line[..at], setting.name) { return false }
  start = setting.value.start
  word = Candidate { ..setting, value: layout.before_command(layout.plain_word_from(start)) }
  layout.reference_end(start) is not none
    or (value_set.can_hold(word.value.of(line))
      and scoring.score_of(line, word) > scoring.score_of(line, setting))
}
