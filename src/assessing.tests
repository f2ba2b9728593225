test "a value that falls short is still doubtful" {
  assessment = assess(Line { text: `token="swordfish" user="robert"`, syntax: :code })
  expect assessment == Assessment { doubtful: [Span { start: 7, end: 16 }] }
}
