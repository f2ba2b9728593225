test "a file of placeholders" {
  expect parse("# for the manual\r\n  open sesame \r\n\r\na#b")
    == ["open sesame".bytes, "a#b".bytes]
}

type Letter = a | b

fn spelled(letters: [Letter]) -> List<u8> { letters.map(letter => letter.name.bytes[0]) }

test "a span is covered just when a placeholder lies over all of it" (
  letters: [Letter; 8],
  word: List<Letter>,
) {
  line = spelled(letters)
  placeholder = spelled(word)
  for start in 0..8 {
    for end in start + 1..=8 {
      var expected = false
      for at in 0..=start {
        if line[at..].starts_with(placeholder) and at + placeholder.size >= end { expected = true }
      }

      expect covers([placeholder], line, Span { start, end }) == expected
    }
  }
}
