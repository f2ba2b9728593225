// Recognizes a label in Markdown, such as `**Password:**`, whose closing marks come after its
// colon.
import ./byte_sets { blanks }
import ./spans { Span }

const marks = ascii_set("*_")

// Returns whether a label and a blank come just before the position. The asterisks in
// `password: ** abc` close nothing, so they're part of the password.
pub fn ends_before(line: [u8], at: Size) -> Bool {
  front = line[..at].trim_end_chars(blanks)
  opened = front.trim_end_chars(marks)
  closer = front[opened.size..]
  if front.size == at or closer is not ['*'] | ['*', '*'] | ['_', '_'] { return false }
  (_, some(label)) = opened.cut_last_bytes(closer) else return false
  label.trim_end().last() is some(':' | '=') and not blanks.has(label[0])
}

// If the span begins with the marks that close a label, returns the text after them.
pub fn text_after(line: [u8], span: Span) -> Span? {
  text = line[..span.end]
  start = text.skip(text.skip(span.start, marks), blanks)
  if start > span.start and ends_before(line, start) { Span { start, end: span.end } } else { none }
}
