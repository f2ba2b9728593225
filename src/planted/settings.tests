// These plant values in lines that give them no quotes of their own.
import ../checking
import ../sources { Source }
import ./planting {
  Frame, Picks, extended, flagged, frames_of, password_with, setting_marks, shell_marks, word_marks,
}

fn quoted_frames() -> List<Frame> {
  lines = [
    ("compose.yml", "  - Q_PASSWORD=VALUE_Q", setting_marks),
    ("compose.yml", "  - Q_PASSWORD=VALUE_Q  # the '90s demo", setting_marks),
    ("task.json", "  Q_PASSWORD=VALUE_Q,", setting_marks),
    ("task.json", "[Q_PASSWORD=VALUE_Q,Q_MODE=dev_Q]", setting_marks),
    ("deploy.sh", "export Q_PASSWORD=VALUE_Q; psql", setting_marks),
    ("deploy.sh", "docker run -e Q_PASSWORD=VALUE_Q db", word_marks),
    ("app.py", "run(env=[Q_PASSWORD=VALUE_Q])", word_marks),
    ("app.py", "connect(Q_Host=db;Password=VALUE_Q)", word_marks),
  ]
  lines.flat_map(((file, pattern, marks)) => {
    ["\"", "'", "`", "\\\""].map(quote => {
      line = pattern.replace("Q_", quote).replace("_Q", quote)
      Frame { file, line, shown: line.cut_text("VALUE").1 else panic("it has a value"), marks }
    })
  })
}

// What follows the sign may be the rest of the password, so the excerpt hides that too.
fn script_frames() -> List<Frame> {
  lines = [
    ("deploy.sh", "export PGPASSWORD=VALUE_Spsql -q", ""),
    ("deploy.bash", "  --password=VALUE_S psql -q", ""),
    ("deploy.zsh", "mysqldump --password=VALUE_Sgzip -9", " -9"),
    ("deploy", "#!/bin/sh\necho 'a;b' && PASSWORD=VALUE_S psql", " psql"),
  ]
  lines.flat_map(((file, pattern, shown)) => {
    [";", "&", "&&", "|", "||", ")", ">", ">>"].map(sign => {
      Frame { file, line: pattern.replace("_S", sign), shown, marks: shell_marks }
    })
  })
}

fn other_frames() -> List<Frame> {
  lines = [
    (".env", "PASSWORD=VALUE", "", setting_marks),
    ("ci.yml", "  - export PGPASSWORD=VALUE; psql", "", setting_marks),
    ("Makefile", "\tPGPASSWORD=VALUE;\tpsql", "", setting_marks),
    ("db.ini", "password = VALUE; for the demo", "", setting_marks),
    ("db.yml", "password: VALUE # the demo", " # the demo", setting_marks),
    ("notes.md", "Run psql --password=VALUE today.", " today.", word_marks),
    ("app.py", "env = '''\nPASSWORD=VALUE\n'''", "", word_marks),
  ]
  lines.map(((file, line, shown, marks)) => Frame { file, line, shown, marks })
}

pub const frames: List<Frame> = quoted_frames() + script_frames() + other_frames()

// In these, a value is only found if it ends its line.
pub const bare_frames: List<Frame> = frames_of([
  ("redis.conf", "requirepass VALUE"),
  ("db_password.txt", "VALUE"),
  ("app.py", "env = '''\nPASSWORD=VALUE\n'''"),
])

test "a password is one value, which is listed and hidden wherever it appears" (picks: Picks) {
  for frame in frames {
    password = password_with(frame.marks, picks)
    notes = Source { name: "notes.md", text: copy "Use {password} today.".bytes }
    sources = [frame.holding(password), notes]
    places = checking.check(sources).places
    expect places.map(place => place.value.utf8_lossy()) == [password, password]
    expect places[0].excerpt.utf8_lossy().cut_text("********").1 == frame.shown
    expect places[1].excerpt.utf8_lossy() == "Use ******** today."
  }
}

test "a declared placeholder isn't flagged, but a longer value is" (picks: Picks) {
  for frame in frames {
    password = password_with(frame.marks, picks)
    expect flagged(frame.holding(password), [copy password.bytes]).is_empty()
    for size in 4..password.size {
      expect flagged(frame.holding(password), [copy password.bytes[..size]]) == [password]
    }
  }
}

test "wherever a secret's name is given a value, that needn't have a digit" {
  others = frames_of([
    ("Makefile", "PASSWORD ?= VALUE"),
    ("Makefile", "export PASSWORD := VALUE"),
    ("Dockerfile", "ENV DB_PASSWORD VALUE"),
    ("Dockerfile", "ARG DB_PASSWORD=VALUE"),
  ])
  password = each("swordfish", "SwordFish", "83749201")

  // In code that isn't in quotes, such a word is more often a variable.
  for frame in frames.filter(each => not each.line.contains("'''")) + others {
    for value in [password, "$\{PW:-{password}}", "$\{PW:={password}}"] {
      expect (frame.line, value, flagged(frame.holding(value))) == (frame.line, value, [password])
    }
  }
}

test "blanks at the end of a line don't change its value" {
  blanks = each(" ", "\t", " \t ")
  for frame in frames + bare_frames {
    source = extended(frame.holding("marmot77"), "marmot77", blanks)
    expect (frame.line, flagged(source)) == (frame.line, ["marmot77"])
  }
}

test "a comment after a setting doesn't change its value" {
  line = each("password: VALUE", "password = VALUE", "PASSWORD=VALUE", "  requirepass VALUE")
  comment = each("# old", "; old", "// old", "/* old */", "<!-- old -->")
  text = "{line.replace("VALUE", "swordfish")}{each(" ", "\t", "  \t")}{comment}"
  expect flagged(Source { name: "a.conf", text: text.bytes }) == ["swordfish"]
}

test "a variable or an obvious placeholder isn't flagged" {
  value = each("$DB_PASSWORD", `${DB_PASSWORD}`, "changeme", "<your-password>", "<db-pass>")
  for frame in frames { expect flagged(frame.holding(value)) == [] }
}

test "however short a variable is, its line is read as it is with a longer one" {
  (short, long) = each(("$P", "$PWD1"), ("$PW", "$PWD1"), ("$_a", "$_abc"), ("$1", "$1234"))
  others = frames_of([
    ("deploy.sh", "PASSWORD=VALUE ./run"),
    ("deploy.sh", "PASSWORD=VALUE\t./run"),
    ("deploy.sh", "PASSWORD = VALUE ; shift"),
    (".env", "PASSWORD=VALUE;x9"),
  ])
  for frame in frames + others {
    expect (frame.line, flagged(frame.holding(short)))
      == (frame.line, flagged(frame.holding(long)).map(value => value.replace(long, short)))
  }
}

// Outside brackets, nearly all of these would end a value.
table Piece | text: Str {
  word      | " file"
  pipe      | " | head"
  sequence  | "; true"
  spaced    | " ; true"
  both      | "&&true"
  comment   | " # why"
  list      | ", more"
  redirect  | "<in>out"
  group     | " (a b)"
  command   | " $(c d)"
  variable  | ` ${e:?f g}`
}

type Pieces = List<Piece> where it.size <= 4

test "a reference isn't flagged, whatever is in it, but a password in it is" (pieces: Pieces) {
  inside = pieces.map(piece => piece.text).join("")

  // A default is taken whole, unless that would read as a sentence or a reference.
  is_discounted = pieces.any(piece => piece is :group | :command | :variable)
    or (inside.has(' ') and inside.contains("<in>"))
  password = if is_discounted { "marmot77" } else { "marmot77{inside}" }
  for frame in frames {
    expect flagged(frame.holding("$(cat{inside})")) == []
    expect flagged(frame.holding("$\{PW:?set{inside}}")) == []
    expect flagged(frame.holding("$\{PW:-marmot77{inside}}")) == [password]
    expect flagged(frame.holding("$(psql --password=marmot77 -c{inside})")) == ["marmot77"]
  }
}
