// Takes suspected values out of text that's going to be printed.
import ./spans { Span }
import ./value_set { ValueSet }

// This stands for a value of any length, so that the length isn't given away.
const mask = "********"

// Returns the text with a mask in place of each stretch that the spans cover.
pub fn masked(text: [u8], hidden: [Span]) -> List<u8> {
  var shown = List<u8>(), at = 0
  for span in spans.merged(hidden) {
    shown.extend(text[at..span.start])
    shown.extend(mask)
    at = span.end
  }

  shown.extend(text[at..])
  shown
}

// Returns the text with all of the suspects masked.
pub fn without(suspects: ValueSet, text: [u8]) -> List<u8> {
  claim every value in suspects.values { not result.contains(value) }
  claim if every value in suspects.values { not text.contains(value) } { result == text }

  // A mask and its neighbors may spell another value, such as `a********b`, so this looks again.
  // Each round leaves fewer bytes that aren't asterisks, so it ends.
  var shown = copy text
  loop {
    invariant if every value in suspects.values { not text.contains(value) } { shown == text }

    found = suspects.find_all(shown)
    if found.is_empty() {
      prove every value in suspects.values { not shown.contains(value) } by {
        prove every at in 0..shown.size + 1 { not appears_at(shown, value, at) } by {
          prove if appears_at(shown, value, at) { shown[at..at + value.size] == value }
        }
      }

      return shown
    }

    prove appears_at(shown, shown[found[0].start..found[0].end], found[0].start)
    shown = masked(shown, found)
  }
}
