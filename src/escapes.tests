test "a doubled backslash cuts no text, but may come before a name, a token or a key's next line" {
  text = `a\\nb`
  expect line_breaks(text, [Span { start: 0, end: text.size }]).is_empty()
  expect has_name_after(text, each("b", "nb"))
  expect may_end_before(text, 4)
  expect after_gap_in_key(text, 1) == 4
}

test "an escape that isn't known only counts before a token or in a key's body" {
  text = `\qb`
  expect size_at_start(text) is none and not has_name_after(text, "b")
  expect may_end_before(text, 2) and after_gap_in_key(text, 0) == 2
}

test "only three signs of base64 are read from their escapes" {
  sign = each(`\/`, `\\\/`, `\u002B`, `\\u003d`)
  expect base64_sign_size("{sign}x") == sign.size
  expect base64_sign_size(each("/", "u002B", `\u002F`, `\n`)) is none
}
