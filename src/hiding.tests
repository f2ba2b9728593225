fn hide(values: [Str], text: Str) -> Text {
  var suspects = ValueSet.new()
  for value in values { suspects.add(value) }
  without(suspects, text).utf8_lossy()
}

test "a value is masked wherever it is, whatever its length" {
  expect hide(["hunter2", "a-much-longer-one"], "xhunter2 a-much-longer-one, hunter2")
    == "x******** ********, ********"
}

test "no part is left of values that overlap or contain each other" {
  expect hide(["abcdef", "defghi"], "<abcdefghi>") == "<********>"
  expect hide(["cdef", "abcdefgh"], "<abcdefgh>") == "<********>"
}

test "a mask doesn't complete another value" {
  expect hide(["wxyz", "a********b"], "<awxyzb>") == "<********>"
  expect hide(["***b"], "<***bbbb>") == "<{"*".repeat(23)}>"
}
