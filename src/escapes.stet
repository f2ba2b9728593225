// Recognizes the escapes that strings have in most languages, such as `\n`.
import ./randomness
import ./spans { Span }

// Returns the size of the escape that begins the text. Before anything else, as in `C:\Users`, a
// backslash only stands for itself.
pub fn size_at_start(text: [u8]) -> Size? {
  ['\\', kind, ..] = text else return none
  digit_count = text[2..].first_items(4).skip(0, randomness.hex_digits)
  match kind {
    'n' | 'r' | 't' | 'b' | 'f' | '/' | '\\' => 2
    'x' if digit_count >= 2 => 4
    'u' if digit_count >= 4 => 6
    else => none
  }
}

// Returns where each `\n` or `\r` in one of the strings begins. `\\n` is neither.
pub fn line_breaks(text: [u8], strings: [Span]) -> List<Size> {
  var breaks = List<Size>()
  for string in spans.merged(strings) {
    var at = string.start
    while at < string.end {
      rest = text[at..string.end]
      if rest is ['\\', 'n' | 'r', ..] { breaks.push(at) }
      at += size_at_start(rest) else 1
    }
  }

  breaks
}

// Returns the first of the breaks that's at the position or after it.
pub fn next_break(breaks: [Size], at: Size) -> Size? {
  breaks.get(breaks.partition_point(each => each < at))
}

// If the breaks divide the span, returns its first line that isn't blank.
pub fn first_line(text: [u8], span: Span, breaks: [Size]) -> Span {
  var rest = span
  while next_break(breaks, rest.start) is some(at) and at + 2 <= rest.end {
    line = Span { start: rest.start, end: at }.trimmed(text)
    if line.size() > 0 { return line }
    rest = Span { start: at + 2, end: rest.end }.trimmed(text)
  }

  rest
}
