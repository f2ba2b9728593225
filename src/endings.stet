// Finds what ends a value that has no quotes of its own, from the punctuation around it.
import ./quotes
import ./spans { Span }

// What's known of a whole line, so that it needn't be searched again for each value.
pub type Layout {
  text: [u8],
  strings: List<Span>,  // These are in order of their ends, and may nest.
}

pub fn Layout.new(text: [u8], strings: [Span]) -> Layout {
  from text

  Layout { text, strings: strings.sorted_by(string => string.end) }
}

// Returns the span as far as the quote that closes the innermost string which it begins in.
pub fn Layout.before_closing_quote(self, span: Span) -> Span {
  var inside = span.start
  for string in @strings[@strings.partition_point(each => each.end < inside)..] {
    if string.end >= span.end { break }
    if string.start > inside { continue }
    if not quotes.is_doubled(@text, string.end) {
      return Span { start: span.start, end: string.end }
    }

    inside = string.end + 2
  }

  span
}

// Returns what to hide of the span that a value may reach over. Only after `=` is it sure that the
// closing quote and what follows are no part of it.
pub fn Layout.extent_within(self, reach: Span) -> Span {
  if @follows_equals(reach.start) { @before_closing_quote(reach) } else { reach }
}

fn Layout.follows_equals(self, at: Size) -> Bool { @text[..at].trim_end().ends_with("=") }
