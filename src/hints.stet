// Chooses the characters at each end of a value that `--hints` shows.
import ./pem
import ./sources { Source }
import ./value_set { ValueSet }

// These are raw bytes, so they still have to be masked and made safe for a terminal.
pub data Hint { head: List<u8> = [], tail: List<u8> = [] }

pub type Hints = Map<List<u8>, Hint>

// Returns how many characters from each end a hint may show, the most first. Consoles list four,
// but a short value is more often a password than a token. A hint drops straight to one, since
// three would leave next to nothing to guess.
table counts_to_try(char_count: Size) -> List<Size> {
  0..=2  => []
  3..=15 => [1]
  else   => [4, 1]
}

// Returns the size of the character that begins a text. If that isn't UTF-8, it's as many bytes as
// an excerpt shows by one U+FFFD.
fn first_char_size(text: [u8]) -> Size {
  if text.decode_char(0) is some((_, size)) { return size }
  var size = 1
  while size < text.size and text[..size + 1].utf8_lossy().char_count() == 1 { size += 1 }
  size
}

fn char_starts(value: [u8]) -> List<Size> {
  claim every start in result { start < value.size }
  claim every j in 0..result.size {
    every i in 0..j { result[i] < result[j] }
  }

  var starts = List<Size>(), at = 0
  while at < value.size {
    starts.push(at)
    at += first_char_size(value[at..])
  }

  starts
}

// Masking finds a value that's inside one end, but not one that the `…` between them would split.
fn Hint.spells_any(self, suspects: ValueSet) -> Bool {
  suspects.find_all(@head + @tail).any(span => span.start < @head.size < span.end)
}

// True if the hint is the value's two ends with something left out, and no suspect runs from one
// end into the other.
pub spec fn is_safe(hint: Hint, value: [u8], suspects: ValueSet) -> Bool {
  joined = hint.head + hint.tail
  value.starts_with(hint.head)
    and value.ends_with(hint.tail)
    and (joined.is_empty() or joined.size < value.size)
    and every start in 0..hint.head.size {
      every end in hint.head.size + 1..=joined.size { not suspects.values.has(joined[start..end]) }
    }
}

// True if the hint shows at most four characters from each end, and at most one if the value has
// under 16. `starts` says where each of the value's characters begins.
spec fn keeps_back_enough(hint: Hint, size: Size, starts: [Size]) -> Bool {
  most = if starts.size < 16 { 1 } else { 4 }
  (hint.head.is_empty() and hint.tail.is_empty())
    or (starts.size > 2 * most
      and hint.head.size <= starts[most]
      and hint.tail.size <= size - starts[starts.size - most])
}

fn hint_of(value: [u8], suspects: ValueSet) -> Hint {
  claim is_safe(result, value, suspects)
  claim keeps_back_enough(result, value.size, char_starts(value))

  starts = char_starts(value)
  for count in counts_to_try(starts.size) {
    hint = Hint { head: value[..starts[count]], tail: value[starts[starts.size - count]..] }
    if not hint.spells_any(suspects) { return hint }
  }

  Hint {}
}

// Returns the lines that private keys are known by. A finding's reasons can't tell that, since they
// may come from a copy of the line that scores more by its name.
fn private_keys_in(source: Source) -> List<List<u8>> {
  if not pem.may_be_in(source.text) { return [] }
  lines = source.text.lines()
  var keys = List<List<u8>>()
  for index, parts in pem.find(lines) {
    for part in parts {
      if part.role is :key { keys.push(part.span.of(lines[index])) }
    }
  }

  keys
}

// Returns a hint for each suspect that isn't a private key.
pub fn for_suspects(suspects: ValueSet, sources: [Source]) -> Hints {
  claim every value, hint in result { is_safe(hint, value, suspects) }
  claim every value, hint in result { keeps_back_enough(hint, value.size, char_starts(value)) }
  claim every value in suspects.values {
    result.has(value) == not any source in sources { private_keys_in(source).has(value) }
  }

  keys = Set.of(sources.flat_map(source => private_keys_in(source)))
  var hints = Hints()
  for value in suspects.values {
    if not keys.has(value) { hints[value] = hint_of(value, suspects) }
  }

  hints
}
