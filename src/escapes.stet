// Recognizes the escapes that strings have in most languages, such as `\n`. A line's language isn't
// known, so each reading is a guess. There are four, since a wrong guess costs something different
// where text is cut, before a name, before a token and in a key's body.
//
// An escape that only one syntax has is read with that syntax: a quote's in `quotes` and `yaml`, a
// shell's in `endings`, and git's in `git_names`.
import ./randomness
import ./spans { Span }

pub fn follows_backslash(text: [u8], at: Int) -> Bool { text.get(at - 1) is some('\\') }

// Where text is cut, a wrong guess would split a password. So only the well-known escapes count,
// and `\\n` is a backslash and a letter.

// Returns the size of the escape that begins the text. Before anything else, as in `C:\Users`, a
// backslash only stands for itself.
pub fn size_at_start(text: [u8]) -> Size? {
  ['\\', kind, ..] = text else return none
  digit_count = text[2..].first_items(4).skip(0, randomness.hex_digits)
  match kind {
    'n' | 'r' | 't' | 'b' | 'f' | '/' | '\\' => 2
    'x' if digit_count >= 2 => 4
    'u' if digit_count >= 4 => 6
    else => none
  }
}

// Returns where each `\n` or `\r` in one of the strings begins.
pub fn line_breaks(text: [u8], strings: [Span]) -> List<Size> {
  if not text.has('\\') { return [] }
  var breaks = List<Size>()
  for string in spans.merged(strings) {
    var at = string.start
    while at < string.end {
      match text[at..string.end] {
        ['\\', 'n' | 'r', ..] => {
          breaks.push(at)
          at += 2
        }
        ['\\', '\\', ..] => at += 2
        rest => at += 1 + rest[1..].find_or_end('\\')
      }
    }
  }

  breaks
}

// Returns the first of the breaks that's at the position or after it.
pub fn next_break(breaks: [Size], at: Size) -> Size? {
  breaks.get(breaks.partition_point(each => each < at))
}

// If the breaks divide the span, returns its first line that isn't blank.
pub fn first_line(text: [u8], span: Span, breaks: [Size]) -> Span {
  var rest = span
  while next_break(breaks, rest.start) is some(at) and at + 2 <= rest.end {
    line = Span { start: rest.start, end: at }.trimmed(text)
    if line.size() > 0 { return line }
    rest = Span { start: at + 2, end: rest.end }.trimmed(text)
  }

  rest
}

// Before a name, a wrong guess costs little, since the name is tried both with the escape's letter
// and without it. So `\n`, `\r` and `\t` all count, and so does `\\n`, as in a notebook's code.

// Returns whether the word's first letter may belong to an escape that the text before it begins.
pub fn may_run_into(front: [u8], word: [u8]) -> Bool {
  follows_backslash(front, front.size) and word is ['n' | 'r' | 't', ..]
}

// Returns whether the test holds for the rest of the text, from the letter of any such escape.
pub fn any_from_letter(text: [u8], holds: fn([u8]) -> Bool) -> Bool {
  var at = 0
  while text[at..].find('\\') is some(offset) {
    at += offset + 1
    if may_run_into(text[..at], text[at..]) and holds(text[at..]) { return true }
  }

  false
}

// Returns whether the text has this name straight after such an escape. The name may have kept the
// letter.
pub fn has_name_after(text: [u8], name: [u8]) -> Bool {
  any_from_letter(text, rest => rest.starts_with(name) or rest[1..].starts_with(name))
}

// Before a token, its own prefix shows where it begins. So a backslash and any byte count.

pub fn may_end_before(text: [u8], at: Size) -> Bool { follows_backslash(text, at - 1) }

// In a key's body, no backslash can stand for itself. So each run of them begins one escape,
// however many strings the key is inside.

// Returns where the first `\n` is, even if other backslashes come before it.
pub fn first_break_in_key(text: [u8]) -> Int? { text.find_bytes(`\n`) }

// JSON may write `/`, `+` and `=` as these. Other escapes of them, such as `\u002F`, aren't read.
const base64_signs: List<Text> = ["/", "u002B", "u003D"]

// If the text begins with an escaped sign of base64, returns how many bytes it's written in.
pub fn base64_sign_size(text: [u8]) -> Size? {
  start = text.skip(0, "\\")
  if start == 0 { return none }
  sign = try base64_signs.first_where(each => text[start..].starts_with_no_case_ascii(each))
  start + sign.size
}

// Returns where a body may go on after a gap: past one byte, or all of an escape such as `\\n`.
pub fn after_gap_in_key(text: [u8], at: Size) -> Int { text.skip(at, "\\") + 1 }
