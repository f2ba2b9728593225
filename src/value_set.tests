// With only two letters, values often overlap and contain each other.
type Letter = a | b
type Word = List<Letter> where 4 <= it.size <= 6

fn spelled(letters: [Letter]) -> Text { letters.map(letter => letter.name).join("") }

test "finds what trying every stretch finds" (words: List<Word>, pieces: List<Word>) {
  values = words.map(word => spelled(word))
  text = pieces.map(piece => spelled(piece)).join("")
  var set = ValueSet.new(), expected = List<Span>()
  for value in values { set.add(value) }

  for start in 0..text.size {
    for end in start..=min(start + 6, text.size) {
      if values.any(value => value.bytes == text.bytes[start..end]) {
        expected.push(Span { start, end })
      }
    }
  }

  expect set.find_all(text).sorted_by(span => (span.start, span.end)) == expected
}

test "finds a value at either end, and none in a shorter text" {
  var set = ValueSet.new()
  set.add("abcd")
  expect set.find_all("abcd abcd") == [Span { start: 0, end: 4 }, Span { start: 5, end: 9 }]
  expect set.find_all(each("", "abc")).is_empty()
}

test "a short value or a row of asterisks can't be held" {
  expect not can_hold(each("abc", "****", "************"))
  expect can_hold("***a")
}
