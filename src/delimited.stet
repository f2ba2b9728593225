// Most values without quotes are found by a guess. Here, those whose syntax says just where they
// begin and end take the place of the guesses at them.
import ./byte_sets { quote_marks }
import ./candidates { Candidate, Candidates }
import ./names
import ./quotes
import ./spans { Span }

pub data Delimited {
  start: Size,  // The syntax that leads up to the value begins here.
  value: Span,
  names: List<List<u8>>,    // It's scored by whichever gives most.
  context_start: Size = 0,  // This is as in a Candidate.
} where context_start <= start <= value.start

// If a value begins with these, a guess may take them for part of the operator.
const operator_bytes =
  ascii_set_where(c => not (c.is_letter() or c.is_digit() or quote_marks.has(c)))

// Chooses the delimited values, and overrules the guesses at them.
pub fn apply(edit found: Candidates, line: [u8], known: [Delimited]) {
  if known.is_empty() { return }
  openings = spans.merged(known.map(each => {
    Span {
      start: each.start,
      end: line[..each.value.end].skip(each.value.start, operator_bytes) + 1,
    }
  }))

  values = known.map(each => each.value).sorted_by(value => value.start)
  starts = Set.of(known.filter(each => not each.names.is_empty()).map(each => each.value.start))
  var added = List<Candidate>(), tokens = Map<Size, Candidate>()
  found.overrule(guess => {
    start = guess.value.start
    if guess.shape is not none {
      // A token keeps its own end and its shape, and takes the value's names.
      if not starts.has(start) or tokens.has(start) { return false }
      tokens[start] = guess
    } else if not spans.is_inside(openings, start) {
      value = cut_short(line, guess.value, values) else return false

      // With a plain name, it's only what follows some `=` or `:` in the value.
      if names.meaning(guess.name) is not :plain { added.push(Candidate { ..guess, value }) }
    }

    true
  })

  for each in known {
    Delimited { value, context_start, .. } = each

    // If a name and a word nearby give as much, the report gives the first.
    for name in each.names.sorted_by(name => names.meaning(name) is :plain) {
      added.push(Candidate { value, extent: value, name, context_start })
      if tokens.get(value.start) is some(token) {
        added.push(Candidate { ..token, name, context_start })
      }
    }
  }

  found.chosen.append(added)
}

// A guess that begins in one of the values ends with it, as in `<arg>--password=abcd</arg>`, unless
// it has quotes of its own.
fn cut_short(line: [u8], guess: Span, sorted: [Span]) -> Span? {
  around = try sorted.get(sorted.partition_point(value => value.start <= guess.start) - 1)
  is_quoted = quotes.follows_quote(line, guess.start)
  if is_quoted or not (guess.start < around.end < guess.end) { return none }
  Span { start: guess.start, end: around.end }
}
