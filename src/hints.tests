fn shown(value: [u8], others: [Str] = []) -> Text {
  var suspects = ValueSet.new()
  for other in others { suspects.add(other) }
  hint = hint_of(value, suspects)
  "{hint.head.utf8_lossy()}…{hint.tail.utf8_lossy()}"
}

test "a hint has four characters from each end, whatever their size" {
  expect shown("swordfish-or-cod") == "swor…-cod"
  expect shown("Größe-Granite-77-pässwört") == "Größ…wört"
  expect shown("🔑密äa-Granite-aä密🔑") == "🔑密äa…aä密🔑"
}

test "a hint has fewer characters if the value has under 16" {
  expect shown("swordfish-or-ox") == "s…x"
  expect shown("Größe-marmot-77") == "G…7"
  expect shown("hunter22") == "h…2"
  expect shown("abcd") == "a…d"
  expect shown("äöüßäöüß") == "ä…ß"
  expect shown("密码") == "…"
  expect shown("🔑") == "…"
}

test "a hint has fewer characters if four would spell another value" {
  expect shown("Password-for-1234", [each("Pass1234", "ss12", "s1234", "Pass1")]) == "P…4"
  expect shown("密-Granite-Granite-码", ["-Gra", "aite", "密-Grte-码", "密码"]) == "…"
  expect shown("Password-word1234", [each("Password", "word1234", "Pass12345")]) == "Pass…1234"
}

test "a character that's cut short counts once, as it's shown once" {
  value = concat([[0xe2, 0x82], "abc-Granite-def", [0xf0, 0x9f, 0x94]])
  expect shown(value) == "\u{fffd}abc…def\u{fffd}"
}

// These make whole characters of each size, cut ones, and bytes that can't be in any.
table Piece | bytes: List<u8> {
  ascii     | ['a']
  two       | [0xc3, 0xa4]
  three     | [0xe2, 0x82, 0xac]
  four      | [0xf0, 0x9f, 0x94, 0x91]
  lead      | [0xe2]
  long_lead | [0xf0]
  surrogate | [0xed, 0xa0]
  following | [0x9f]
  never     | [0xff]
}

test "a hint matches a model that decodes the value first" (pieces: List<Piece>) {
  value = pieces.flat_map(piece => piece.bytes)
  chars = value.utf8_lossy().char_list().map(char => "{char}")
  count = match chars.size {
    0..=2 => 0
    3..=15 => 1
    else => 4
  }

  expect shown(value) == "{chars.first_items(count).join("")}…{chars.last_items(count).join("")}"
}
