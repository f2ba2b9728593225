import ./checking
import ./sources { Source }

// None of these is part of a run.
table Gap   | text: Str {
  space     | " "
  comma     | ","
  dash      | "-"
  underline | "_"
  accent    | "é"
  url       | "://"
  newline   | `\n`
  tab       | `\t`
  slash     | `\/`
  code      | `\u00e9`
  byte      | `\x1b`
  backslash | `\\`
}

// A word repeats one of these.
table Makeup | text: Str | is_mixed: Bool {
  hex        | "b7"      | true
  base64     | "/K+x7"   | true
  like_break | "n7"      | true
  letters    | "nK/x+"   | false
  digits     | "7/1+"    | false
}

table Length | size: Size {
  short      | 5
  just_under | 23
  just_long  | 24
  past_reach | 70
}

data Word { makeup: Makeup, length: Length, gap: Gap }
type Words = List<Word> where it.size <= 4

// Adds the words to the line, and returns where those that may be secrets are.
fn add_words(edit line: Text, words: Words) -> List<Span> {
  var secrets = List<Span>()
  for word in words {
    start = line.size
    line.add(word.makeup.text.repeat(word.length.size).first_bytes(word.length.size))
    if word.makeup.is_mixed and word.length.size >= 24 {
      secrets.push(Span { start, end: line.size })
    }

    line.add(word.gap.text)
  }

  secrets
}

fn excerpts_of(line: Str) -> List<Text> {
  sources = [Source { name: "a", text: copy "{line}\npassword: open.sesame".bytes }]
  places = checking.check(sources).places.filter(place => place.line_number == 1)
  places.map(place => place.excerpt.utf8_lossy())
}

test "an excerpt hides each long run of letters and digits, and nothing else" (
  before: Words,
  after: Words,
) {
  var line = "use "
  left = add_words(edit line, before)
  focus = Span { start: line.size + 1, end: line.size + 1 + "open.sesame".size }
  line.add(" open.sesame ")
  right = add_words(edit line, after)
  expect excerpts_of(line) == [excerpt(line, left + [focus] + right, focus).utf8_lossy()]
}

test "a run is measured in the whole line, however little of it an excerpt reaches" {
  run = "{"a".repeat(11)}7{"a".repeat(12)}"
  gap = ".".repeat(each(37..60))
  expect excerpts_of("{run}{gap}open.sesame{gap}{run}") == ["…********{gap}********{gap}********…"]
}

test "a backslash that begins no escape only ends a run" {
  run = "{each("K", "9", "u", "x")}z7{"a".repeat(21)}"
  expect excerpts_of("open.sesame C:\\{run}") == [`******** C:\********`]
}
