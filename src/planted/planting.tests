// The tests in this folder plant a value in a line. They know what they planted, so they notice if
// the checker takes any more or less for the value. These are the helpers that they share.
import random
import ../checking
import ../reasons
import ../sources { Source }

// `line` has `VALUE` where the value goes, and a password there may contain any of the `marks`.
// `shown` is what an excerpt shows after it.
pub data Frame { file: Text, line: Text, shown: Text = "", marks: Text = "" }

pub fn frame_of(file: Str, line: Str) -> Frame { Frame { file, line } }

pub fn frames_of(lines: [(Str, Str)]) -> List<Frame> {
  lines.map(((file, line)) => frame_of(file, line))
}

pub fn Frame.holding(self, value: Str) -> Source {
  Source { name: @file, text: copy @line.replace("VALUE", value).bytes }
}

// Returns the frame with its strings, which stand at `VALUE` and `BOB`, written in this form.
pub fn Frame.in_form(self, form: Str) -> Frame {
  line = @line.replace("VALUE", form).replace("BOB", form.replace("VALUE", "bob2"))
  Frame { ..self, line }
}

// These may be in a password anywhere, in a word that the shell doesn't read, and in a setting.
pub const shell_marks = "!#%+-/:=@^~"
pub const word_marks = shell_marks + "|>"
pub const setting_marks = word_marks + ",;&<()[]\{}"

// Three marks could spell `://`, and a URL is rightly discounted.
pub type Picks = List<u8> where it.size <= 2

pub fn signs_from(marks: Str, picks: Picks) -> Text {
  picks.map(pick => "{Char(marks.bytes[Int(pick) % marks.size])}").join("")
}

pub fn password_with(marks: Str, picks: Picks) -> Text { "marmot{signs_from(marks, picks)}77" }

// Returns passwords with no digit, with a space, and with drawn marks inside them and at each end.
pub fn passwords_with(marks: Str, picks: Picks) -> List<Text> {
  signs = signs_from(marks, picks)

  // These would begin a path, which is rightly discounted, or else some other syntax.
  first_signs = signs.trim_prefix("~/").trim_start_chars(ascii_set("/&[\{\"'"))
  ["swordfish", "open sesame", "marmot{signs}77", "marmot77{signs}", "{first_signs}marmot77"]
}

const letters_and_digits = "abcdefghijklmnopqrstuvwxyzABCDEFGHIJKLMNOPQRSTUVWXYZ0123456789"

pub table Alphabet | symbols: Str              | padding: Str {
  plain            | letters_and_digits        | ""
  hex              | "0123456789abcdef"        | ""
  url_safe         | letters_and_digits + "-_" | ""
  base64           | letters_and_digits + "+/" | "=="
}

// A key is random enough to make the text around it score too, which `marmot77` never does.
pub data Key { alphabet: Alphabet, extra_size: u8, seed: u64 }

pub fn Key.text(self) -> Text {
  var rng = random.new(@seed), text = "k7"
  symbols = @alphabet.symbols
  for _ in 0..10 + Int(@extra_size) { text.push_char(Char(symbols.bytes[rng.below(symbols.size)])) }
  text + @alphabet.padding
}

// Returns the key with drawn signs in it, each between two of its characters.
pub fn Key.with_signs(self, signs: Str) -> Text {
  var rng = random.new(@seed), text = "Kx7Lm2Vp9Tz4Wn6Yc8Hd"
  for byte in Key { ..self, alphabet: :plain }.text().bytes.first_items(40) {
    if rng.below(4) == 0 { text.push(signs.bytes[rng.below(signs.size)]) }
    text.push(byte)
  }

  text
}

// Under one name or another, these earn each of the points and discounts that a value can.
pub const scored_values: List<Text> = [
  "swordfish",
  "marmot77",
  "Tr0ub4dor!3",
  "k9xq2mzv7lp4w8rt",
  "Vx7pHs6JdE5gUa1FoK0iNc3YwB8tR4vm",
  "[REDACTED]",
  "d41d8cd98f00b204e9800998ecf8427e",
  "changeme",
  "$OTHER",
  `${OTHER}`,
  "$(cat a)",
  `{{ other }}`,
  "/run/secrets/db",
  "enter the password",
]

// Returns the source with the text added to the end of its last line that has `part` in it.
pub fn extended(source: Source, part: Str, added: Str) -> Source {
  (front, some(back)) = source.text.cut_last_bytes(part) else panic("the part is there")
  (rest, below) = back.cut('\n')
  Source { ..source, text: concat([front, part, rest, added, "\n", below else []]) }
}

pub fn flagged(source: Source, declared: [List<u8>] = []) -> List<Text> {
  checking.check([copy source], declared).places.map(place => place.value.utf8_lossy())
}

// The password has to be the only value, and be listed and hidden where it's repeated. Declaring
// it has to clear the line, and declaring all but one of its bytes mustn't.
pub fn expect_exactly(frame: Frame, password: Str) {
  source = frame.holding(password)
  line = source.text.utf8_lossy()
  sources = [copy source, Source { name: "notes.md", text: copy "Use {password} today.".bytes }]
  places = checking.check(sources).places
  expect (line, places.map(place => place.value.utf8_lossy())) == (line, [password, password])
  expect places[1].excerpt.utf8_lossy() == "Use ******** today."
  expect (line, flagged(source, [copy password.bytes])) == (line, [])
  for part in [password[1..], password[..password.size - 1]] {
    expect (line, flagged(source, [copy part.bytes])) == (line, [password])
  }
}

// Returns the best score of any value in the source.
pub fn score_in(source: Source) -> Int? {
  checking.check([copy source]).places.map(place => reasons.score(place.reasons)).max()
}
