// The values that the user has declared to be placeholders.
import ./spans { Span }

// Reads one placeholder from each line, leaving out blank lines and those that begin with `#`.
pub fn parse(text: [u8]) -> List<List<u8>> {
  text.lines().filter_map(line => {
    value = line.trim()
    if value.is_empty() or value.starts_with("#") { none } else { copy value }
  })
}

// True if a placeholder appears in the line, and reaches over the whole span.
pub spec fn is_covered(declared: [List<u8>], line: [u8], span: Span) -> Bool {
  any placeholder in declared {
    any at in 0..=span.start {
      appears_at(line, placeholder, at) and span.end <= at + placeholder.size
    }
  }
}

// Returns whether the span is a placeholder or a part of one, as the password in a declared URL is.
// A longer value that only contains a placeholder isn't covered.
pub fn covers(declared: [List<u8>], line: [u8], span: Span) -> Bool {
  require span.end <= line.size

  claim if declared.has(line[span.start..span.end]) { result }
  claim result == is_covered(declared, line, span)

  declared.any(placeholder => reaches_over(placeholder, line, span))
}

fn reaches_over(placeholder: [u8], line: [u8], span: Span) -> Bool {
  require span.end <= line.size

  claim if placeholder == line[span.start..span.end] { result }
  claim result == any at in 0..=span.start {
    appears_at(line, placeholder, at) and span.end <= at + placeholder.size
  }

  if placeholder.size < span.size() { return false }

  // Wherever a placeholder fits in this window, it reaches over the whole span.
  start = max(span.end - placeholder.size, 0)
  window = line[start..min(span.start + placeholder.size, line.size)]
  window.contains(placeholder)
}
