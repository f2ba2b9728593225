test "an exemption in any kind of comment" {
  line = each(
    "a = 1  # stray:allow for the demo",
    "a = 1 //stray:allow: for the demo ",
    "/* stray:allow - for the demo */ a = 1",
    "<a/> <!-- stray:allow for the demo -->",
    `a = "# stray:allow no"; -- stray:allow for the demo`,
    "# stray:allow-file no # stray:allow for the demo",
  )
  expect mark_on(line) == :exempt("for the demo".bytes)
}

test "a reason in another language" {
  expect mark_on("# stray:allow 測試") == :exempt("測試".bytes)
}

test "punctuation, or code after the comment, isn't a reason" {
  line = each(
    "# stray:allow",
    "# stray:allow:  ",
    "# stray:allow ...",
    `# stray:allow ""`,
    "/* stray:allow */ a = 1",
    "<!-- stray:allow--><a/>",
  )
  expect mark_on(line) == :no_reason
}

test "only the marker itself, at the start of a comment, is one" {
  line = each(
    "a = 1",
    "stray:allow it",
    "# never stray:allow it",
    "# stray:allowed it",
    "# stray:allow-file it",
    "url: https://stray:allow@host",
    `f("# stray:allow it", password="hunter2")`,
  )
  expect mark_on(line) == :unmarked
}

test "a line's first marker decides" {
  expect mark_on("/* stray:allow */ a # stray:allow why") == :no_reason
  expect mark_on("/* stray:allow why */ a # stray:allow") == :exempt("why".bytes)
}
