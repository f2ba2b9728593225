// These plant a word in a file that has nothing else.
import ../sources { Source }
import ./planting { expect_exactly, flagged, frame_of, score_in }

test "a word that's alone in a password file is the value, whatever signs it has" {
  (file, line) = each(("db_password.txt", "VALUE\n"), ("secrets/.api_key", "\n  VALUE \r\n"))
  frame = frame_of(file, line)
  for code in 33..127 {
    sign = Char(u8(code))
    if sign == '=' { continue }
    for password in [
      "marmot{sign}77",
      "marmot77{sign}",
      "{sign}Marmot77",
      "pw{sign}{sign}marmot77{sign}x9",
      "ab{sign}Vx7pHs6JdE5gUa1FoK0iNc3YwB8tR4vm",
    ] {
      expect_exactly(frame, password)
    }
  }
}

test "a word that's alone in a file scores the same with any sign in it" {
  file = each("db_password.txt", "token", "key.txt", "notes.txt")
  frame = frame_of(file, "Tr0ub4dorVALUE3")
  expect score_in(frame.holding(each("&", "#"))) == score_in(frame.holding("!"))
}

test "a file that's one word may still be a setting, a document or code" {
  (file, line) = each(
    ("db_password.txt", "PASSWORD=VALUE"),
    ("secret.json", `{"password":"VALUE"}`),
    ("secret.xml", "<password>VALUE</password>"),
    ("db_password.txt", "mysql://bob:VALUE@db"),
    ("notes.txt", "password:VALUE"),
    ("secret.py", `setPassword("VALUE")`),
  )
  expect_exactly(frame_of(file, line), each("marmot77", "swordfish"))
}

test "a setting that's a file's only word is flagged, even where all of it scores too little" {
  expect flagged(Source { name: "token.txt", text: copy "password:swordfish".bytes })
    == ["swordfish"]
}
