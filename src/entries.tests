const hash = "3f2a1bc9d0e1"

fn described(text: Str) -> List<(Text, Int, Text)> {
  parse(text).map((location, reason) => (location.file, location.line_number, reason.utf8_lossy()))
}

test "an entry names a line of a commit's file, and gives a reason" {
  path = each("conf/db.py", "(message)", "my run", "a:1:b", "a: b", "7", "café")
  reason = each("rotated in May", "1", "已更换", "see b.py:3: it's gone # in May")
  expect described("{hash}:{path}:12: {reason}") == [("{hash}:{path}", 12, reason)]
}

test "blank lines and comments are passed over, and the first entry for a line decides" {
  expect described("# Old\n\n \t\n {hash}:a:1:\tone \n{hash}:a:1: two\n{hash}:a:2: three")
    == [("{hash}:a", 1, "one"), ("{hash}:a", 2, "three")]
}

test "a line that's no entry, comment or blank is wrong" {
  line = each(
    "a.py:1: why",
    "(patch):a.py:1: why",
    "3f2a1bc:a.py:1: why",
    "{hash}0:a.py:1: why",
    "3F2A1BC9D0E1:a.py:1: why",
    "{hash}:1: why",
    "{hash}::1: why",
    "{hash}:a.py: why",
    "{hash}:a.py:-1: why",
    "{hash}:a.py:1",
    "{hash}:a.py:1: ",
    "{hash}:a.py:1: -- \u{2014} \u{a0}",
    "{hash}:a.py:1:13:",
  )
  expect parse("# Old\n\n{line}\n{hash}:a:1: why") fails WrongLine { line_number: 3 }
}
