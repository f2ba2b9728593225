fn hide(values: [Str], text: Str) -> Text {
  var suspects = ValueSet.new()
  for value in values { suspects.add(value) }
  without(suspects, text).utf8_lossy()
}

test "a value is masked wherever it is, whatever its length" {
  expect hide(["hunter2", "a-much-longer-one"], "xhunter2 a-much-longer-one, hunter2")
    == "x******** ********, ********"
}

test "no part is left of values that overlap or contain each other" {
  expect hide(["abcdef", "defghi"], "<abcdefghi>") == "<********>"
  expect hide(["cdef", "abcdefgh"], "<abcdefgh>") == "<********>"
}

test "a mask doesn't complete another value" {
  expect hide(["wxyz", "a********b"], "<awxyzb>") == "<********>"
  expect hide(["***b"], "<***bbbb>") == "<{"*".repeat(23)}>"
}

// With so few bytes, values often overlap and touch.
type Letter = a | b
type Word = List<Letter> where 4 <= it.size <= 6

fn spelled(letters: [Letter]) -> Text { letters.map(letter => letter.name).join("") }

test "all that isn't part of a value is still shown" (words: List<Word>, pieces: List<Word>) {
  values = words.map(word => spelled(word))
  text = pieces.map(piece => spelled(piece)).join("").bytes
  var is_hidden = List.filled(text.size, false)
  for value in values {
    for start in 0..text.size {
      if not text[start..].starts_with(value) { continue }
      for at in start..start + value.size { is_hidden[at] = true }
    }
  }

  var expected = List<u8>()
  for at, byte in text {
    if not is_hidden[at] {
      expected.push(byte)
    } else if at == 0 or not is_hidden[at - 1] {
      expected.extend("********")
    }
  }

  expect hide(values.map(value => value[..]), text.utf8_lossy()).bytes == expected
}
