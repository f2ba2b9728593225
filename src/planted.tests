// These tests plant a value in each kind of line that gives it no quotes of its own. They know
// what they planted, so they notice if the checker takes any more or less for the value.
import ./checking
import ./sources { Source }
import ./planted/defaults { default_frames }
import ./planted/elements { element_frames }
import ./planted/planting {
  Frame, Key, Picks, expect_exactly, extended, flagged, frame_of, frames_of, password_with,
  score_in, scored_values, setting_marks,
}
import ./planted/settings { bare_frames, frames }
import ./planted/strings { prefixed_forms, string_frames }
import ./planted/yaml { anchor_frames, mapping_frames }

// Returns the file, the line and the value of each place that isn't exempt.
fn still_flagged(sources: [Source]) -> List<(Text, Int, Text)> {
  places = checking.check(sources).places.filter(place => place.exemption is none)
  places.map(place => (place.file, place.line_number, place.value.utf8_lossy()))
}

const exemptions: List<Text> = [
  " # stray:allow for the demo",
  "\t// stray:allow see https://example.org/acme/widgets/blob/main/docs/testing/keys",
  "# stray:allow a --> b",
  "\t; stray:allow demo",
  " -- stray:allow a demo",
  " %% stray:allow the old password:",
  " REM stray:allow demo",
  " /* stray:allow demo */",
  " (* stray:allow demo *)",
  " <!-- stray:allow demo -->",
  ` {# stray:allow demo #}`,
]

test "an exemption changes nothing about any other line" (picks: Picks) {
  set_time_limit(120s)
  for frame in frames + bare_frames {
    password = password_with(frame.marks, if frame.marks.is_empty() { [] } else { picks })
    notes = Source { name: "notes.md", text: copy "\nUse {password} today.".bytes }
    for exemption in exemptions {
      sources = [extended(frame.holding(password), password, exemption), copy notes]
      expect (frame.line, exemption, still_flagged(sources))
        == (frame.line, exemption, [("notes.md", 2, password)])
    }
  }
}

test "an exemption doesn't cover the line below it, whose value its line introduces" {
  key = "MIIBq7Zk2LmX9vRt4Bw8NcY3pHs6JdE5gUa1FoK0iVx7+/Zk"
  (above, value) = each(("password: |", "swordfish"), ("-----BEGIN PRIVATE KEY-----", key))
  for exemption in exemptions {
    source = Source { name: "a.yml", text: copy "{above}{exemption}\n  {value}".bytes }
    expect still_flagged([source]) == [("a.yml", 2, value)]
  }
}

test "a password in an exemption's reason, or after its comment, is still suspected" {
  line = each("a = 1 # stray:allow was password=marmot77", "f(/* stray:allow a */ pw='marmot77')")
  expect flagged(Source { name: each("a.py", "a.conf"), text: copy line.bytes }) == ["marmot77"]
}

test "whatever syntax is around a password, exempting its line leaves the repeats flagged" {
  strings = prefixed_forms.map(form => string_frames[0].in_form(form))
  notes = Source { name: "notes.md", text: copy "\nUse marmot&77 today.".bytes }
  file = frames_of([("db_password.txt", "VALUE")])
  for frame in default_frames + element_frames + strings + mapping_frames + anchor_frames + file {
    for exemption in exemptions {
      sources = [extended(frame.holding("marmot&77"), "marmot&77", exemption), copy notes]
      expect (frame.line, exemption, still_flagged(sources))
        == (frame.line, exemption, [("notes.md", 2, "marmot&77")])
    }
  }
}

// In these, `NAME` is where a setting's name goes.
fn setting_frames(name: Str) -> List<Frame> {
  lines: List<(Str, Str)> = [
    ("compose.yml", `  - "NAME=VALUE"`),
    ("task.json", `{"env": ["DB_PASSWORD=$PW", "NAME=VALUE"]}`),
    ("deploy.sh", "docker run -e 'NAME=VALUE' app"),
    ("deploy.sh", "kubectl create secret generic db --from-literal=NAME=VALUE"),
    ("deploy.sh", "OPTS=--NAME=VALUE"),
    ("app.service", "Environment=NAME=VALUE"),
    ("app.service", `Environment="JAVA_OPTS=-Dapp.NAME=VALUE"`),
    ("run.py", `run(["tool", "--NAME=VALUE"])`),
    ("README.md", "Set `NAME=VALUE` first."),
  ]
  frames_of(lines).map(frame => Frame { ..frame, line: frame.line.replace("NAME", name) })
}

// Each has a label, the value with or without quotes, and perhaps a remark.
fn label_frames() -> List<Frame> {
  labels: List<Text> = ["**Password:**", "- **API_KEY:**", "*Secret:*", "# **Password:** "]
  labels.flat_map(label => {
    ["", "`", "\"", "'"].flat_map(quote => {
      ["", " (demo only)", ", for now"].map(remark => {
        frame_of("README.md", "{label} {quote}VALUE{quote}{remark}")
      })
    })
  })
}

test "after a label, a password of any kind is one value, without the label's marks" (
  picks: Picks,
) {
  drawn = password_with(setting_marks, picks)
  underlined = label_frames().map(frame => Frame { ..frame, line: frame.line.replace("**", "__") })
  for frame in label_frames() + underlined {
    for password in [drawn.replace("77", "ten"), "83749201", "open sesame"] {
      // It's only a guess where a remark begins after a bare password with spaces.
      has_remark = frame.line.contains("VALUE ") or frame.line.contains("VALUE,")
      if password.has(' ') and has_remark { continue }
      expect (frame.line, flagged(frame.holding(password))) == (frame.line, [password])
      expect (frame.line, flagged(frame.holding(password), [copy password.bytes]))
        == (frame.line, [])
    }
  }
}

// These give their value to a credential's name.
const key_frames: List<Frame> =
  frames + setting_frames("API_KEY") + setting_frames("db.password") + label_frames()

test "declaring a key clears its line, however long or random it is" (key: Key) {
  text = key.text()
  for frame in key_frames + setting_frames("SALT") + setting_frames("s3-id_2") {
    expect (frame.line, flagged(frame.holding(text), [copy text.bytes])) == (frame.line, [])
  }
}

test "declaring a key doesn't clear a password that contains it" (key: Key) {
  text = key.text()
  for password in ["{text}x9", "x9{text}", "Tulip42={text}", "{text}:marmot77"] {
    for frame in key_frames {
      expect flagged(frame.holding(password), [copy text.bytes]).has(password)
    }
  }
}

test "declaring a key doesn't clear a password that's beside it" (key: Key) {
  text = key.text()

  // Outside quotes, a line of code is only read as a setting if that's all there is on it.
  for frame in key_frames.filter(each => not each.line.contains("'''")) {
    source = frame.holding("{text} --secret=hunter22")
    expect flagged(source, [copy text.bytes]).has("hunter22")
  }
}

test "however a key in base64 ends, it doesn't name what comes after it" (key: Key) {
  for ending in ["Pw=", "PW==", "/pwd=", "+Psk==", "Pass=", "Auth="] {
    text = "{Key { ..key, alphabet: :plain }.text()}x9Qz7Kd2Wq{ending}"
    for line in ["run -e SECRET=VALUE app2", `run "SECRET=VALUE" "app2"`, "secret: VALUE\n  app2"] {
      source = frame_of("ci.yml", line).holding(text)
      expect (line, flagged(source, [copy text.bytes])) == (line, [])
    }
  }
}

const url_users: List<Text> = [
  "app", "", "x-access-token", "gitlab-ci-token", "token-bot", "api_key", "me@corp-auth",
]

// In these, `VALUE` is where a whole URL goes.
const url_frames: List<Frame> = frames_of([
  ("deploy.sh", "git clone VALUE"),
  ("deploy.sh", "git clone --mirror=VALUE; cd app2"),
  ("ci.yml", "  - git push VALUE main"),
  ("ci.yml", "remote: VALUE"),
  (".env", "REMOTE=VALUE"),
  (".git-credentials", "VALUE"),
  ("run.py", `clone("VALUE")`),
  ("README.md", "Clone [the demo](VALUE) first."),
])

test "a URL's password ends at its @, whatever the user is called" (key: Key) {
  text = key.text().replace("/", "%2F")
  for password in [copy text, "Tulip42={text}", "{text}@x9"] {
    for user in url_users {
      for frame in url_frames {
        source = frame.holding("https://{user}:{password}@github.com/Acme/app2")
        expect (user, frame.line, flagged(source, [copy password.bytes])) == (user, frame.line, [])
        expect flagged(source) == [password]
        expect password == text or flagged(source, [copy text.bytes]) == [password]
      }
    }
  }
}

test "declaring a URL's password doesn't clear a password after the host" (key: Key) {
  text = key.text().replace("/", "%2F")
  for user in url_users {
    for frame in url_frames {
      source = frame.holding("https://{user}:{text}@github.com/a?password=hunter22")
      expect flagged(source, [copy text.bytes]) == ["hunter22"]
    }
  }
}

test "whatever a URL's host, port and query are, only its passwords are flagged" {
  passwords: List<Text> = ["marmot77", "hunter@22"]
  host = each("db", "auth", "token-service", "mail.acme.io")
  port = each("", ":587", ":8080")
  path = each("", "/", "/v2/login")
  for login in ["", "bob:marmot77@", "x-access-token:marmot77@"] {
    for query in ["", "?from=bot@acme.io", ";user=bob@corp", "?password=hunter@22"] {
      expected = passwords.filter(password => (login + query).contains(password))
      for frame in url_frames {
        source = frame.holding("smtp://{login}{host}{port}{path}{query}")
        expect (source.text.utf8_lossy(), flagged(source)) == (source.text.utf8_lossy(), expected)
      }
    }
  }
}

test "after a credential's name, a URL's password may have a slash in it" (key: Key) {
  password = "k7/{key.text()}"
  for frame in url_frames {
    source = frame.holding("https://x-access-token:{password}@github.com/Acme/app2@v1")
    expect flagged(source, [copy password.bytes]).is_empty()
    expect flagged(source, [copy password.bytes[3..]]) == flagged(source)
    expect flagged(source).all(value => value == password)
  }

  expect flagged(url_frames[0].holding("https://api_key:{password}@host")) == [password]
}

// In these, only a token's own form says where it ends.
const token_frames: List<Frame> = frames_of([
  ("deploy.sh", `curl -H "X-Try: VALUE" https://h/`),
  ("notes.md", "Send VALUE today."),
  ("notes.md", "Send VALUE: it's new."),
  ("notes.md", "Send VALUE!"),
  ("notes.md", "| the demo |VALUE| today |"),
  ("app.py", `send("X-Try: VALUE%!")`),
])

// The token has to be the only value and be masked whole, whichever start of it is declared.
fn expect_whole(lead: Str, token: Str) {
  for frame in token_frames {
    sources = [frame.holding(lead + token)]
    expect checking.check(sources).places.map(place => place.excerpt.utf8_lossy())
      == [frame.line.replace("VALUE", "{lead}********")]
    expect flagged(sources[0], [copy token.bytes]).is_empty()
    starts = List.filled_by(token.size, size => copy token.bytes[..size])
    expect (frame.line, flagged(sources[0], starts)) == (frame.line, [token])
  }
}

test "a token after Bearer is one whole value, whatever signs are inside it" (key: Key) {
  for start in ["", "12|", "test1234!"] {
    for lead in ["Bearer ", "Authorization: Bearer "] {
      expect_whole(lead, start + key.with_signs("!%|:"))
    }
  }
}

test "a token after Bearer is whole even where a part of it looks like a name" {
  token = each("Kx7Lm2Vp9Tz4Wn6Yc8Hdk7DJ|E8!oTEgoZ0As|J|Q!vZdHoPgi6Pw44Gy:8X", "token:Kx7Lm2Vp9Tz4")
  expect_whole("Bearer ", token)
}

test "a webhook's secret is one whole value, with its padding" (key: Key) {
  for ending in ["", "=", "==", "+", "/="] {
    expect_whole("", "whsec_{key.with_signs("+/")}{ending}")
  }
}

// These are lines of a text that JSON holds in a string.
const embedded_lines: List<Text> = [
  "DB_PASSWORD=VALUE",
  "    password = VALUE ",
  "password: VALUE;",
  `PASSWORD=VALUE \\`,
  "run --password=VALUE",
  `PASSWORD=${1:-VALUE}`,
  "PASSWORD=$'VALUE'",
  "password = b'VALUE'",
  "**Password:** VALUE",
  "**Password:** `VALUE`",
  "<password>VALUE</password>",
  `<password>\n  VALUE\n</password>`,
  "URL=https://bob:VALUE@db",
]

// Any of these could be taken for the rest of the value above it.
table Below | text: Str {
  blank     | ""
  setting   | "USER=bob"
  address   | "me@corp.io"
  reference | `HOST=${HOST}`
  sentence  | "use the demo (for now)"
}

type LinesBelow = List<Below> where it.size <= 2

fn json_frames(below: LinesBelow) -> List<Frame> {
  var found = List<Frame>()
  for (file, line_break) in [("a.ipynb", `\n`), ("a.json", `\r\n`), ("A.JSON", `\r`)] {
    rest = line_break + below.map(line => line.text).join(line_break)
    for line in embedded_lines { found.push(frame_of(file, "  \"{line}{rest}\",")) }
  }

  found
}

test "in JSON, a value ends with its line of a string" (picks: Picks, below: LinesBelow) {
  password = password_with("!#%+-=^~", picks)
  for frame in json_frames(below) { expect_exactly(frame, password) }
}

test "a variable or an obvious placeholder isn't flagged on a line of a string in JSON" (
  below: LinesBelow,
) {
  // Inside other quotes, a label's backticks hide a variable's `$`, with or without a line break.
  for frame in json_frames(below).filter(each => not each.line.has('`')) {
    for value in ["$PW", "$DB_PASSWORD", `${PW}`, "changeme"] {
      expect (frame.line, value, flagged(frame.holding(value))) == (frame.line, value, [])
    }
  }
}

test "only JSON's line breaks end a value, and only if it has no quotes of its own" {
  (file, line, password) = each(
    ("a.json", `"PASSWORD=VALUE\n",`, `marmot\\n77`),
    ("a.json", `"PASSWORD=VALUE\n",`, `marmot\t77`),
    ("a.json", `"password": "VALUE",`, `marmot\n77`),
    ("a.json", `"password = 'VALUE'\n",`, `marmot\n77`),
    ("a.json", "PASSWORD=VALUE", `marmot\n77`),
    ("a.yml", `- "PASSWORD=VALUE"`, `marmot\n77`),
    ("a.json.txt", `"PASSWORD=VALUE",`, `marmot\n77`),
  )
  expect_exactly(frame_of(file, line), password)
}

test "a bracket or an @ on a later line of a string doesn't close a value" {
  expect_exactly(frame_of("a.json", `"PASSWORD=VALUE\nrun()"`), "$(marmot77")
  expect flagged(frame_of("a.json", `"http://db:8080\nVALUE"`).holding("me@corp.io")) == []
}

test "an excerpt hides a string's later lines, in case they're the rest of the password" {
  sources = [frame_of("a.json", `"PASSWORD=VALUE\nx9 pw=hunter2",`).holding(each("ab", "abcd"))]
  expect checking.check(sources).places.last()?.excerpt == `"PASSWORD=********",`.bytes
}

// In these, `TEXT` is where a string's text goes. Some begin their line, as a setting does.
const text_frames: List<Frame> = frames_of([
  ("a.py", `f.write("[default]TEXT")`),
  ("a.sh", "printf 'user=bobTEXT' > .env"),
  ("a.json", `{"file": "TEXT"}`),
  ("a.ipynb", `  "[default]TEXT",`),
  ("a.yml", `- "[default]TEXT"`),
  ("a.txt", "TEXT"),
])

table Binding | text: Str {
  equals      | "NAME=VALUE"
  colon       | "NAME: VALUE"
  quoted      | `NAME = \"VALUE\"`
  typed       | `NAME: str = \"VALUE\"`
  spaced      | "NAME VALUE"
  option      | "--NAME VALUE"
  call        | `NAME(\"VALUE\")`
  default     | `NAME=${1:-VALUE}`
}

table Sequel | text: Str {
  nothing    | ""
  line_break | `\n`
  next_line  | `\nuser=${USER}`
  remark     | " for now"
  setting    | `;host=${HOST}`
}

// These have each meaning that a name can, and some begin with an escape's letter.
const drawn_names: List<Text> = [
  "api_key", "token", "pw", "PASSWORD", "Secret", "key", "auth_url", "refresh_token", "id", "nonce",
  "rev", "host",
]

fn expect_as_after_space(name: Str, binding: Binding, sequel: Sequel) {
  for frame in text_frames {
    for escape in [`\n`, `\r`, `\t`, `\\n`] {
      for value in scored_values {
        setting = binding.text.replace("NAME", name).replace("VALUE", value) + sequel.text
        plain = frame.line.replace("TEXT", escape + setting)
        spaced = frame.line.replace("TEXT", "{escape} {setting}")
        least = score_in(Source { name: frame.file, text: spaced.bytes }) else continue
        score = score_in(Source { name: frame.file, text: copy plain.bytes }) else 0
        expect (frame.file, plain, score >= least) == (frame.file, plain, true)
      }
    }
  }
}

test "a name after an escape scores at least what it would after a space" (
  binding: Binding,
  sequel: Sequel,
  name_pick: u8,
) {
  expect_as_after_space(drawn_names[Int(name_pick) % drawn_names.size], binding, sequel)
}

test "an escape costs no points before a word nearby, or a name that's weaker without its letter" {
  expect_as_after_space("auth_url", :call, :nothing)
  expect_as_after_space("id", :default, :next_line)
}

test "after a line break in a string, a setting's value ends at the next one" (sequel: Sequel) {
  for frame in text_frames.filter(each => each.line != "TEXT") {
    for name in ["api_key", "token", "password"] {
      line = frame.line.replace("TEXT", "\\n{name}=VALUE\\n{sequel.text}")
      expect_exactly(Frame { ..frame, line }, "Marmot77x9")
    }
  }
}

test "a name keeps the letter after a backslash where that scores more" {
  (line, password) = each(
    (`open("C:\token=VALUE")`, "Marmot77x9"),
    (`run("set\tpassword VALUE")`, "Marmot77x9"),
    (`f("a\nid='VALUE'")`, "Vx7pHs6JdE5gUa1FoK0iNc3YwB8tR4vm"),
  )
  expect_exactly(frame_of("a.py", line), password)
}
