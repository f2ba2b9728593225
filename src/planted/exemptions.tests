// These exempt a planted password's line, and look at what's still flagged.
import ../checking
import ../sources { Source }
import ./defaults { default_frames }
import ./elements { element_frames }
import ./planting { Picks, extended, flagged, frames_of, password_with }
import ./settings { bare_frames, frames }
import ./strings { prefixed_forms, string_frames }
import ./yaml { anchor_frames, mapping_frames }

const exemptions: List<Text> = [
  " # stray:allow for the demo",
  "\t// stray:allow see https://example.org/acme/widgets/blob/main/docs/testing/keys",
  "# stray:allow a --> b",
  "\t; stray:allow demo",
  " -- stray:allow a demo",
  " %% stray:allow the old password:",
  " REM stray:allow demo",
  " /* stray:allow demo */",
  " (* stray:allow demo *)",
  " <!-- stray:allow demo -->",
  ` {# stray:allow demo #}`,
]

// Returns the file, the line and the value of each place that isn't exempt.
fn still_flagged(sources: [Source]) -> List<(Text, Int, Text)> {
  places = checking.check(sources).places.filter(place => place.exemption is none)
  places.map(place => (place.file, place.line_number, place.value.utf8_lossy()))
}

test "an exemption changes nothing about any other line" (picks: Picks) {
  set_time_limit(120s)
  for frame in frames + bare_frames {
    password = password_with(frame.marks, if frame.marks.is_empty() { [] } else { picks })
    notes = Source { name: "notes.md", text: copy "\nUse {password} today.".bytes }
    for exemption in exemptions {
      sources = [extended(frame.holding(password), password, exemption), copy notes]
      expect (frame.line, exemption, still_flagged(sources))
        == (frame.line, exemption, [("notes.md", 2, password)])
    }
  }
}

test "whatever syntax is around a password, exempting its line leaves the repeats flagged" {
  strings = prefixed_forms.map(form => string_frames[0].in_form(form))
  notes = Source { name: "notes.md", text: copy "\nUse marmot&77 today.".bytes }
  file = frames_of([("db_password.txt", "VALUE")])
  for frame in default_frames + element_frames + strings + mapping_frames + anchor_frames + file {
    for exemption in exemptions {
      sources = [extended(frame.holding("marmot&77"), "marmot&77", exemption), copy notes]
      expect (frame.line, exemption, still_flagged(sources))
        == (frame.line, exemption, [("notes.md", 2, "marmot&77")])
    }
  }
}

test "an exemption doesn't cover the line below it, whose value its line introduces" {
  key = "MIIBq7Zk2LmX9vRt4Bw8NcY3pHs6JdE5gUa1FoK0iVx7+/Zk"
  (above, value) = each(("password: |", "swordfish"), ("-----BEGIN PRIVATE KEY-----", key))
  for exemption in exemptions {
    source = Source { name: "a.yml", text: copy "{above}{exemption}\n  {value}".bytes }
    expect still_flagged([source]) == [("a.yml", 2, value)]
  }
}

test "a password in an exemption's reason, or after its comment, is still suspected" {
  line = each("a = 1 # stray:allow was password=marmot77", "f(/* stray:allow a */ pw='marmot77')")
  expect flagged(Source { name: each("a.py", "a.conf"), text: copy line.bytes }) == ["marmot77"]
}
