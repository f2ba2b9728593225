// The values that the user has declared to be placeholders.
import ./spans { Span }

// Reads one placeholder from each line, leaving out blank lines and those that begin with `#`.
pub fn parse(text: [u8]) -> List<List<u8>> {
  text.lines().filter_map(line => {
    value = line.trim()
    if value.is_empty() or value.starts_with("#") { none } else { copy value }
  })
}

// Returns whether the span is a placeholder or a part of one, as the password in a declared URL is.
// A longer value that only contains a placeholder isn't covered.
pub fn covers(declared: [List<u8>], line: [u8], span: Span) -> Bool {
  require span.end <= line.size

  claim if declared.has(line[span.start..span.end]) { result }
  claim if result {
    any placeholder in declared { placeholder.size >= span.size() }
  }

  // Wherever a placeholder fits in this window, it reaches over the whole span.
  declared.any(placeholder => {
    placeholder.size >= span.size()
      and line[
        max(span.end - placeholder.size, 0)..min(span.start + placeholder.size, line.size)
      ].contains(placeholder)
  })
}
