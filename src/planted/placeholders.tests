// These plant generated keys, and declare them as placeholders.
import ./labels { label_frames }
import ./planting { Frame, Key, flagged, frame_of, frames_of }
import ./settings { frames }

// In these, `NAME` is where a setting's name goes.
fn setting_frames(name: Str) -> List<Frame> {
  lines: List<(Str, Str)> = [
    ("compose.yml", `  - "NAME=VALUE"`),
    ("task.json", `{"env": ["DB_PASSWORD=$PW", "NAME=VALUE"]}`),
    ("deploy.sh", "docker run -e 'NAME=VALUE' app"),
    ("deploy.sh", "kubectl create secret generic db --from-literal=NAME=VALUE"),
    ("deploy.sh", "OPTS=--NAME=VALUE"),
    ("app.service", "Environment=NAME=VALUE"),
    ("app.service", `Environment="JAVA_OPTS=-Dapp.NAME=VALUE"`),
    ("run.py", `run(["tool", "--NAME=VALUE"])`),
    ("README.md", "Set `NAME=VALUE` first."),
  ]
  frames_of(lines).map(frame => Frame { ..frame, line: frame.line.replace("NAME", name) })
}

// These give their value to a credential's name.
const key_frames: List<Frame> =
  frames + setting_frames("API_KEY") + setting_frames("db.password") + label_frames()

test "declaring a key clears its line, however long or random it is" (key: Key) {
  text = key.text()
  for frame in key_frames + setting_frames("SALT") + setting_frames("s3-id_2") {
    expect (frame.line, flagged(frame.holding(text), [copy text.bytes])) == (frame.line, [])
  }
}

test "declaring a key doesn't clear a password that contains it" (key: Key) {
  text = key.text()
  for password in ["{text}x9", "x9{text}", "Tulip42={text}", "{text}:marmot77"] {
    for frame in key_frames {
      expect flagged(frame.holding(password), [copy text.bytes]).has(password)
    }
  }
}

test "declaring a key doesn't clear a password that's beside it" (key: Key) {
  text = key.text()

  // Outside quotes, a line of code is only read as a setting if that's all there is on it.
  for frame in key_frames.filter(each => not each.line.contains("'''")) {
    source = frame.holding("{text} --secret=hunter22")
    expect flagged(source, [copy text.bytes]).has("hunter22")
  }
}

test "however a key in base64 ends, it doesn't name what comes after it" (key: Key) {
  for ending in ["Pw=", "PW==", "/pwd=", "+Psk==", "Pass=", "Auth="] {
    text = "{Key { ..key, alphabet: :plain }.text()}x9Qz7Kd2Wq{ending}"
    for line in ["run -e SECRET=VALUE app2", `run "SECRET=VALUE" "app2"`, "secret: VALUE\n  app2"] {
      source = frame_of("ci.yml", line).holding(text)
      expect (line, flagged(source, [copy text.bytes])) == (line, [])
    }
  }
}
