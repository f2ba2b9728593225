import unicode

test "an exemption in any kind of comment" {
  line = each(
    "a = 1  # stray:allow for the demo",
    "a = 1 //stray:allow: for the demo ",
    "/* stray:allow - for the demo */ a = 1",
    "<a/> <!-- stray:allow for the demo -->",
    `a = "# stray:allow no"; -- stray:allow for the demo`,
    "# stray:allow-file no # stray:allow for the demo",
  )
  expect mark_on(line) == :exempt("for the demo".bytes)
}

test "a reason in another language" {
  expect mark_on("# stray:allow 測試") == :exempt("測試".bytes)
}

test "punctuation, or code after the comment, isn't a reason" {
  line = each(
    "# stray:allow",
    "# stray:allow:  ",
    "# stray:allow ...",
    `# stray:allow ""`,
    "/* stray:allow */ a = 1",
    "<!-- stray:allow--><a/>",
  )
  expect mark_on(line) == :no_reason
}

test "only the marker itself, at the start of a comment, is one" {
  line = each(
    "a = 1",
    "stray:allow it",
    "# never stray:allow it",
    "# stray:allowed it",
    "# stray:allow-file it",
    "url: https://stray:allow@host",
    `f("# stray:allow it", password="hunter2")`,
  )
  expect mark_on(line) == :unmarked
}

test "a line's first marker decides" {
  expect mark_on("/* stray:allow */ a # stray:allow why") == :no_reason
  expect mark_on("/* stray:allow why */ a # stray:allow") == :exempt("why".bytes)
}

test "a character is only a reason if it's a letter or a digit that can be seen" {
  for code in 0..0x20000 {
    character = Char.of(u32(code)) else continue
    kind = unicode.category(character).label
    is_word =
      (kind.starts_with("L") or kind == "Nd") and not unicode.is_default_ignorable(character)
    expect (code, is_exempt("# stray:allow {character}")) == (code, is_word)
  }
}

test "a reason needn't be in UTF-8" {
  // These are a word in Windows-1251, and a no-break space in Latin-1.
  expect is_exempt(concat(["# stray:allow ", [0xf2, 0xe5, 0xf1, 0xf2]]))
  expect not is_exempt(concat(["# stray:allow ", [0xa0]]))
}

test "in every kind of comment that closes, the reason is what's inside it" {
  (opener, closer) = each(
    ("/*", "*/"),
    ("(*", "*)"),
    ("<!--", "-->"),
    ("<#", "#>"),
    ("<#--", "-->"),
    ("<%#", "%>"),
    ("<%--", "--%>"),
    ("<?php //", "?>"),
    (`{#`, `#}`),
    (`{% #`, `%}`),
    (`{/*`, `*/}`),
    (`{--`, `--}`),
    (`{{--`, `--}}`),
    (`{{!--`, `--}}`),
    (`{{/*`, `*/}}`),
  )
  expect mark_on("{opener} stray:allow {closer} code") == :no_reason
  expect reason_on("{opener} stray:allow why {closer} code") is some(reason)
    and reason.starts_with("why")
    and not reason.contains("code")
}

table Piece | text: Str {
  space     | " "
  tab       | "\t"
  hash      | "#"
  slash     | "/"
  slashes   | "//"
  word      | "why"
}

test "the reason is all that comes before a # or a // between blanks" (pieces: List<Piece>) {
  rest = " " + pieces.map(piece => piece.text).join("")
  words = rest.replace("\t", " ").split(' ').list()
  count = words[..words.size - 1].find_where(word => word == "#" or word == "//") else words.size
  own = rest[..words[..count].join(" ").size].trim()
  expected: Mark = if own.contains("why") { :exempt(own.bytes) } else { :no_reason }
  expect mark_on("a = 1 {each("#", "//", "--")} stray:allow{rest}") == expected
}
