// These plant tokens that have signs inside them.
import ../checking
import ./planting { Frame, Key, flagged, frames_of }

// In these, only a token's own form says where it ends.
const token_frames: List<Frame> = frames_of([
  ("deploy.sh", `curl -H "X-Try: VALUE" https://h/`),
  ("notes.md", "Send VALUE today."),
  ("notes.md", "Send VALUE: it's new."),
  ("notes.md", "Send VALUE!"),
  ("notes.md", "| the demo |VALUE| today |"),
  ("app.py", `send("X-Try: VALUE%!")`),
])

// The token has to be the only value and be masked whole, whichever start of it is declared.
fn expect_whole(lead: Str, token: Str) {
  for frame in token_frames {
    sources = [frame.holding(lead + token)]
    expect checking.check(sources).places.map(place => place.excerpt.utf8_lossy())
      == [frame.line.replace("VALUE", "{lead}********")]
    expect flagged(sources[0], [copy token.bytes]).is_empty()
    starts = List.filled_by(token.size, size => copy token.bytes[..size])
    expect (frame.line, flagged(sources[0], starts)) == (frame.line, [token])
  }
}

test "a token after Bearer is one whole value, whatever signs are inside it" (key: Key) {
  for start in ["", "12|", "test1234!"] {
    for lead in ["Bearer ", "Authorization: Bearer "] {
      expect_whole(lead, start + key.with_signs("!%|:"))
    }
  }
}

test "a token after Bearer is whole even where a part of it looks like a name" {
  token = each("Kx7Lm2Vp9Tz4Wn6Yc8Hdk7DJ|E8!oTEgoZ0As|J|Q!vZdHoPgi6Pw44Gy:8X", "token:Kx7Lm2Vp9Tz4")
  expect_whole("Bearer ", token)
}

test "a webhook's secret is one whole value, with its padding" (key: Key) {
  for ending in ["", "=", "==", "+", "/="] {
    expect_whole("", "whsec_{key.with_signs("+/")}{ending}")
  }
}
