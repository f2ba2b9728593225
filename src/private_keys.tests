// These tests write a generated private key in the ways that a file may hold one.
import random
import ./checking
import ./sources { Source }

// Nothing else in these files has a capital Q or Z, or a digit, so an excerpt mustn't either.
const body_symbols = "QZ0123456789"

// A short key has just one line. About a quarter of the characters are signs.
data Body { extra_size: u8, seed: u64 }

fn Body.text(self) -> Text {
  var rng = random.new(@seed), text = ""
  symbols = body_symbols + "+//+"
  for _ in 0..40 + Int(@extra_size) { text.push(symbols.bytes[rng.below(symbols.size)]) }
  text + "=".repeat(text.size.round_up(4) - text.size)
}

// Returns the lines of a body, with these in place of `/`, `+` and `=`.
fn spelled(body: Str, signs: [Str; 3]) -> List<Text> {
  body.bytes.chunks(64).map(line => {
    line.utf8_lossy().replace("/", signs[0]).replace("+", signs[1]).replace("=", signs[2])
  })
}

// The passwords are there so that excerpts reach the key from both sides.
fn file_with(name: Str, lines: [Text], line_break: Str, ending: Str) -> Source {
  key = "-----BEGIN PRIVATE KEY-----{line_break}{lines.join(line_break)}{line_break}{ending}"
  text = "\{\"pw\": \"marmot\", \"{name}\": \"{key}\", \"pw\": \"marmot\"}"
  Source { name: "a.json", text: text.bytes }
}

fn expect_hidden(source: Source) {
  places = checking.check([copy source]).places
  expect places.size > 2
  for place in places {
    shown = place.excerpt.utf8_lossy()
    expect (shown, shown.bytes.filter(byte => body_symbols.has(byte))) == (shown, [])
  }
}

const json_signs: List<[Str; 3]> = [
  ["/", "+", "="],
  [`\/`, "+", "="],
  ["/", `\u002B`, `\u003D`],
  [`\/`, `\u002b`, `\u003d`],
  [`\\\/`, `\\u002B`, `\\u003d`],
]

const line_breaks: List<Text> = [`\n`, `\r\n`, `\\n`, " ", "\n"]
const footer = "-----END PRIVATE KEY-----"

test "however JSON writes a key, its value is its first line, and none of it is shown" (
  body: Body,
) {
  for signs in json_signs {
    lines = spelled(body.text(), signs)
    for line_break in line_breaks {
      for name in ["private_key", "pem"] {
        source = file_with(name, lines, line_break, footer)
        sources = [copy source]
        keys = checking.check(sources).places.filter(place => place.reasons.has(:private_key))
        expect keys.map(place => place.value.utf8_lossy()) == [lines[0]]
        expect_hidden(source)
      }
    }
  }
}

test "a key that's found is hidden, even if its signs have other escapes or it has no footer" (
  before: Body,
  after: Body,
) {
  // Wherever the lines break, this leaves one with enough plain characters to be found.
  body = before.text() + body_symbols.repeat(7) + after.text()
  for signs in [["/", "+", "="], [`\u002F`, `\x2B`, `\x3D`], ["&#47;", "&#x2B;", "%3D"]] {
    for ending in [footer, ""] {
      expect_hidden(file_with("pem", spelled(body, signs), `\n`, ending))
    }
  }
}
