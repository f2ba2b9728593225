// Makes the excerpt of a line that a report shows beside a finding.
import ./byte_sets { base64_digits }
import ./escapes
import ./hiding
import ./randomness
import ./spans { Span }

// How many bytes are shown on each side of a value.
const reach = 60

const min_run_size = 24

// Returns the runs that may be secrets although nothing marks them, as the key after an ID is.
pub fn long_runs(line: [u8]) -> List<Span> {
  var runs = List<Span>(), start = 0
  while start < line.size {
    run = Span { start, end: line.skip(start, base64_digits) }
    if run.size() >= min_run_size and randomness.has_letter_and_digit(run.of(line)) {
      runs.push(run)
    }

    rest = line[run.end..]
    start = run.end + if rest.starts_with("://") { 3 } else { escapes.size_at_start(rest) else 1 }
  }

  runs
}

// Returns the text around `focus`, with masks over the `hidden` spans, which have to be merged.
// It masks by position, so that cutting a long line can't leave half of a value showing.
pub fn excerpt(line: [u8], hidden: [Span], focus: Span) -> List<u8> {
  start = boundary_near(line, max(focus.start - reach, 0))
  end = boundary_near(line, min(focus.end + reach, line.size))
  first = hidden.partition_point(span => span.end <= start)
  past = hidden.partition_point(span => span.start < end)
  inside = hidden[first..past].map(span => {
    Span { start: max(span.start, start) - start, end: min(span.end, end) - start }
  })

  shown = hiding.masked(line[start..end], inside)
  concat([if start > 0 { "…" } else { "" }, shown.trim(), if end < line.size { "…" } else { "" }])
}

// Returns the start of a text in which values have already been hidden.
pub fn shortened(text: [u8]) -> List<u8> {
  if text.size <= 4 * reach { return copy text }
  concat([text[..boundary_near(text, 4 * reach)], "…"])
}

// Moves a position forward to the start of a character, if it's inside one.
fn boundary_near(line: [u8], position: Size) -> Size {
  var at = position
  while at < position + 3 and line.get(at) is some(0x80..=0xbf) { at += 1 }
  at
}

test "a long line is cut between characters, and a value at the cut stays hidden" {
  line = "first-value{" ".repeat(55)}second x{"é".repeat(40)}"
  focus = Span { start: 66, end: 72 }
  expect excerpt(line, [Span { start: 0, end: 11 }, focus], focus).utf8_lossy()
    == "…********{" ".repeat(55)}******** x{"é".repeat(29)}…"
}

expect shortened("a".repeat(241)) == "{"a".repeat(240)}…".bytes
