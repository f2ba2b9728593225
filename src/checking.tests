import ./sources { Portion }
import ./syntaxes { Syntax }

fn sources_of(texts: [Str]) -> List<Source> {
  List.filled_by(texts.size, at => Source { name: "f{at + 1}", text: copy texts[at].bytes })
}

// Checks files named f1, f2 and so on, and describes each place.
fn places(texts: [Str]) -> List<Text> {
  check(sources_of(texts)).places.map(place => described(place))
}

fn described(place: Place) -> Text {
  "{place.file}:{place.line_number}:{place.column} {place.excerpt.utf8_lossy()}"
}

test "a value is found where it's only repeated, even in an earlier file" {
  expect places(["\nrun -phunter2 or hunter2", "password: hunter2"]) == [
    "f1:2:7 run -p******** or ********",
    "f1:2:18 run -p******** or ********",
    "f2:1:11 password: ********",
  ]
}

test "an everyday word is listed only where it's a password, but it's always hidden" {
  expect places(["image: postgres\nconnect(user=\"postgres\", password=\"postgres\")"])
    == [`f1:2:36 connect(user="********", password="********")`]
}

test "a value's repeats are listed from six bytes up" {
  expect places(["password: tr0ub\nuse tr0ub"]) == ["f1:1:11 password: ********"]
  expect places(["password: tr0ub4\nuse tr0ub4"]).size == 2
}

test "an excerpt hides the other values on its line, suspected or only doubtful" {
  expect places([`a(password="hunter2", token="swordfish", user="robert")`])
    == [`f1:1:13 a(password="********", token="********", user="robert")`]
}

test "an excerpt hides what may be the rest of a value" {
  expect places(["PASSWORD=correct horse battery"]) == ["f1:1:10 PASSWORD=********"]
}

test "an excerpt hides a value that's only doubtful with the command after it" {
  lead = each("", "run ")
  text = "#!/bin/sh\n{lead}mode=abcd|k9xq2mzv7lp4w8rt ; use hunter2\npassword: hunter2"
  expect places([text])[0].cut(' ').1 == "{lead}mode=******** ; use ********"
}

test "an excerpt hides what follows a variable, however short that is" {
  text = "#!/bin/sh\nPASSWORD={each("$PW", "$PWD1")}{each(";", "")} use hunter2\npassword: hunter2"
  expect places([text])[0].cut(' ').1 == "PASSWORD=********"
}

test "an excerpt doesn't hide an ordinary value before a command" {
  expect places(["#!/bin/sh\nMODE=debug;run --password=hunter2"])
    == ["f1:2:27 MODE=debug;run --password=********"]
}

test "an excerpt hides the syntax that may be part of a value, and what's after it" {
  (name, line, excerpt) = each(
    ("a.yml", "- \{password: marmot77,x9, user: bob}", "- \{password: ********"),
    ("a.yml", "password: &pw marmot77", "password: ********"),
    ("a.sh", "PASSWORD=$'marmot77' x9", "PASSWORD=********"),
    ("a.sh", `HOST=${PASSWORD:-sesame} a`, `HOST=${PASSWORD:-******** a`),
    ("a.sql", "f(N'Password=marmot77',N'swordfish') a", "f(N'Password=******** a"),
    ("a.xml", "<arg>--password=marmot77</arg>x9", "<arg>--password=********"),
  )
  sources = [Source { name, text: copy line.bytes }]
  expect check(sources).places.map(place => place.excerpt.utf8_lossy()) == [excerpt]
}

test "an excerpt hides what follows a URL's password if the user is named like a credential" {
  expect places(["run https://token:hunter2@host/a now"])
    == ["f1:1:19 run https://token:******** now"]
}

test "a value inside another is listed there too" {
  outcome = check(sources_of(["password: hunter2\nsecret: hunter2000"]))
  expect outcome.places.map(place => (place.line_number, place.value.utf8_lossy()))
    == [(1, "hunter2"), (2, "hunter2"), (2, "hunter2000")]
}

test "a value that overlaps a likelier one is still listed, and hidden where it's repeated" {
  setting =
    each("user=bob1;password=swordfish", "password=swordfish;x=ghp_q7Zk2LmX9vRt4Bw8NcY3pHs6Jd")
  found = places(["secret = \"{setting}\"", `Use swordfish and api_key = "k9xq2mzv7lp4w8rt"`])
  expect found.filter(place => place.starts_with("f2:")) == [
    `f2:1:5 Use ******** and api_key = "********"`,
    `f2:1:30 Use ******** and api_key = "********"`,
  ]
}

const body: List<Text> = [
  "MIIBq7Zk2LmX9vRt4Bw8NcY3pHs6JdE5gUa1FoK0iVx7+/Zk",
  "Hs6JdE5gUa1FoK0iVx7q7Zk2LmX9vRt4Bw8NcY3p/+Rt4Bw8",
]

test "a private key is one value however it's written, and none of it is shown" {
  file = "-----BEGIN PRIVATE KEY-----\n{body.join("\n")}\n-----END PRIVATE KEY-----\n"
  in_json = "\"private_key\": \"{file.replace("\n", `\n`)}\""
  expect places([file, in_json]) == ["f1:2:1 ********", `f2:1:46 "private_key": "********…`]
  expect check(sources_of([file, in_json])).suspects.values.size == 1
}

test "the quoted lines of a certificate aren't suspected" {
  expect places(["\"-----BEGIN CERTIFICATE-----\",\n\"{body[0]}\",\n\"{body[1]}\""]).is_empty()
}

test "a header in code doesn't cover up the secrets below it" {
  text = "header = \"-----BEGIN PRIVATE KEY-----\"\nsecret = \"{body[0]}\"\napi_key = \"{body[1]}\""
  expect places([text]) == [`f1:2:11 secret = "********"`, `f1:3:12 api_key = "********"`]
}

fn flagged(text: Str, declared: Str) -> List<Text> {
  check(sources_of([text]), [copy declared.bytes]).places.map(place => place.value.utf8_lossy())
}

test "a declared placeholder isn't flagged, however it looks or is used" {
  token = "ghp_q7Zk2LmX9vRt4Bw8NcY3pHs6Jd"
  text = each(
    "password = \"{token}\"",
    "SECRET={token} ./run",
    "api_key: Bearer {token}",
    "See {token}.",
    "secret: https://bob:{token}@host",
  )
  expect flagged(text, "other") == [token]
  expect flagged(text, token).is_empty()
}

test "a part of a placeholder isn't flagged, even if that's suspected elsewhere" {
  expect flagged("db: mysql://bob:hunter2@db", "mysql://bob:hunter2@db").is_empty()
  expect flagged("password: hunter2\npassword: hunter2-demo", "hunter2-demo") == ["hunter2"]
}

test "a value that only contains a placeholder is flagged" {
  expect flagged("password: hunter2000", "hunter2") == ["hunter2000"]
}

test "a value that contains a placeholder is flagged, even if the placeholder would score more" {
  token = "ghp_q7Zk2LmX9vRt4Bw8NcY3pHs6Jd"
  expect flagged("password = \"{token}:marmot77\"", token) == ["{token}:marmot77"]
}

test "declaring the password in a setting that scores by itself leaves the setting flagged" {
  setting = "Server=db;Password=q7Zk2LmX9vRt;Port=1"
  expect flagged("secret: {setting}", "q7Zk2LmX9vRt") == [setting]
  expect flagged("connection: {setting}", "q7Zk2LmX9vRt").is_empty()
}

test "a URL's query isn't part of its password, and its port isn't a password" {
  expect flagged("MAIL=smtp://bob:marmot77@mail:587?from=bot@acme.io", "") == ["marmot77"]
  expect flagged("curl http://auth:8080/login?password=hunter22", "") == ["hunter22"]
  expect flagged("AUTH_URL=http://auth:8080/login", "") == []
}

const key = "q7Zk2LmX9vRt4Bw8NcY3"
const other_key = "Vx7pHs6JdE5gUa1FoK0iNc3YwB8tR4vm"

test "only names and equals signs may lead up to a placeholder" {
  value = each("A+B={key}", "A/B={key}", "NAME=={key}", "=NAME={key}", "NAME{key}", "A={key}=B2")
  expect flagged("f(\"{value}\")", key) == [value]
  expect flagged("f(\"A={key}=B2\")", "{key}=B2").is_empty()
}

test "a name is part of the value where that's given as a password" {
  line = each(
    "token: VALUE",
    `- "PASSWORD=VALUE"`,
    "git clone https://app:VALUE@host",
    `send("Bearer VALUE")`,
  )
  expect flagged(line.replace("VALUE", "Tulip42={key}"), key) == ["Tulip42={key}"]
  expect flagged("key = \"Tulip42={key}\"", key).is_empty()
}

test "any of the names before a placeholder may be a key, unless that's declared too" {
  value = "{other_key}={each("", "B=")}{key}"
  text = "f(\"{each("", "A=")}{value}\")"
  expect flagged(text, key) == [value]
  expect check(sources_of([text]), [copy key.bytes, copy other_key.bytes]).places.is_empty()
}

test "an empty placeholder doesn't clear a key that ends in padding" {
  expect flagged("f(\"{key}x9z=\")", "") == ["{key}x9z="]
}

test "a password is listed where it's repeated, even if it looks like a setting there" {
  value = "Tulip42={key}"
  expect flagged("password: {value}\nf(\"{value}\")", key) == [value, value]
}

test "a key that happens to end like a name doesn't make a URL's host a password" {
  password = "{key}Pw=="
  user = each("app", "token-bot", "x-access-token")
  expect flagged("run https://{user}:{password}@github.com/a/b", password) == []
}

test "a key that ends like a name doesn't name the word after it, however long the key is" {
  password = "{key.repeat(each(1, 9))}Pw"
  expect flagged("docker run -e PASSWORD={password} app2", password) == []
}

test "a key that ends like a name and an operator doesn't name the word after it" {
  password = "{key}Pw{each("=", "==")}"
  expect flagged("docker run -e PASSWORD={password} app2", password) == []
}

test "a key doesn't name the line below, even if it happens to have words in it" {
  password = "k72hLITCAypex9Qz7Kd2WqPass="
  expect flagged("secret: {password}\n  app2", password) == []
}

test "a placeholder after a label may have spaces, or be followed by punctuation" {
  label = each("**Password:** ", "*Password:* ", "**Password: ** ", "**Password=** ")
  expect flagged(label + each("open sesame", "`open sesame`."), "open sesame").is_empty()
  expect flagged(label + each("swordfish", "swordfish; ask Bob"), "swordfish").is_empty()
  expect flagged(label + "\"open #sesame\" (demo only)", "open #sesame").is_empty()
}

test "the word after a label is flagged if there's more to it than the placeholder" {
  word = each(
    "swordfish!",
    "swordfish,x",
    "my-swordfish",
    "open swordfish",
    "`swordfish`/`sesame`",
    "'swordfish''s'",
    "`swordfish'",
    "`swordfish sesame`",
  )
  expect not flagged("**Password:** {word}", "swordfish").is_empty()
}

test "asterisks that close no label are part of the password" {
  line = each(
    "password: ** swordfish",
    `password = "** swordfish"`,
    `*password = "* swordfish"`,
    "*password:** swordfish",
    "***password:*** swordfish",
    "**password:**swordfish",
  )
  expect flagged(line, "swordfish") is [value] and value.starts_with("*")
}

test "a second label's password is still flagged" {
  expect flagged("**Password:** marmot77, **Secret:** hunter22", "marmot77") == ["hunter22"]
}

fn flagged_lines(text: Str) -> List<Int> {
  outcome = check(sources_of([text]))
  outcome.places.filter(place => place.exemption is none).map(place => place.line_number)
}

test "an exemption covers its own line, and not the same value above or below it" {
  text = "use hunter2\npassword: hunter2 # stray:allow a demo\npassword: hunter2"
  expect flagged_lines(text) == [1, 3]
  expect flagged_lines("# stray:allow a demo\npassword: hunter2") == [2]
  expect flagged_lines("password: # stray:allow a demo\npassword: hunter2") == [2]
}

test "an exemption doesn't become part of its line's password, and so let off the repeats" {
  line = each(
    "password = swordfish -- stray:allow for the demo",
    "password = swordfish % stray:allow demo",
    "requirepass swordfish # stray:allow demo",
  )
  expect flagged_lines("{line}\nLog in with swordfish.") == [2]
}

test "a link in an exemption's reason isn't taken for the private key below it" {
  comment = "# stray:allow see https://example.org/acme/widgets/blob/main/docs/testing/keys"
  expect flagged_lines("-----BEGIN PRIVATE KEY----- {comment}\n{body.join("\n")}") == [2]
}

test "an exemption without a reason covers nothing, and is a mistake by itself" {
  expect flagged_lines("password: hunter2 # stray:allow") == [1]
  outcome = check(sources_of(["\na = 1 # stray:allow"]))
  expect outcome.missing_reasons == [Location { file: "f1", line_number: 2 }]
  expect not outcome.is_clean()
}

test "a dash, a space that can't be seen, or the code after the comment exempts nothing" {
  text = each(
    "password: hunter2 # stray:allow —",
    "password: hunter2 # stray:allow \u{a0}",
    `<# stray:allow #> $password = "hunter2"`,
  )
  expect flagged_lines(text) == [1]
}

// Returns lines 11 and on of a file. Those that begin with `+` are added, and lose that mark.
fn portion_of(path: Str, lines: [Str]) -> Source {
  portion = Portion {
    path,
    syntax: :settings,
    is_whole: false,
    lines_above: 10,
    is_old: lines.map(line => not line.starts_with("+")),
  }

  text = lines.map(line => line.trim_prefix("+")).join("\n")
  Source { name: "c:{path}", text: text.bytes, portion }
}

test "an added line is read among the old ones, and has its number in the file" {
  sources = [portion_of("a", ["password:", "+  hunter2"])]
  expect check(sources).places.map(described) == ["c:a:12:3 ********"]
}

test "an old line is no place, but its value is suspected" {
  sources = [portion_of("a", ["password: hunter2 # stray:allow", "+use hunter2 # stray:allow"])]
  outcome = check(sources)
  expect outcome.places.map(described) == ["c:a:12:5 use ******** # stray:allow"]
  expect outcome.missing_reasons == [Location { file: "c:a", line_number: 12 }]
}

test "a value keeps the reasons from the old line where it scored most" {
  lines = each(["token: hunter2", "secret: hunter2"], ["secret: hunter2", "token: hunter2"])
  sources = [portion_of("a", lines)]
  expect check(sources).old_reasons.get("hunter2") == [Reason.secret_name, :mixed]
}

test "a word isn't alone in its file if there's more that isn't seen" {
  expect check([portion_of("db_password.txt", ["+hunter2"])]).places.is_empty()
}

test "an entry exempts its own line, in place of any comment there" {
  comment = each("", " # stray:allow", " # stray:allow a demo")
  sources = [portion_of("a", ["+use hunter2", "+password: hunter2{comment}", "+use hunter2"])]
  entries = Map.of_pairs([(Location { file: "c:a", line_number: 12 }, copy "rotated".bytes)])
  outcome = check(sources, [], entries)
  expect outcome.places.map(place => (place.exemption else []).utf8_lossy()) == ["", "rotated", ""]
  expect outcome.missing_reasons.is_empty()
}

test "an entry doesn't exempt a file on disk that's named like the commit's" {
  sources = [Source { name: "c:a", text: "password: hunter2".bytes }]
  entries = Map.of_pairs([(Location { file: "c:a", line_number: 1 }, copy "rotated".bytes)])
  expect not check(sources, [], entries).is_clean()
}

// These are what the checker looks for, so jumbles of them reach its corners.
const fragments: List<Text> = [
  "password",
  "token",
  "value",
  "=",
  ":",
  ":-",
  " ",
  "\n",
  "\"",
  "'",
  "\\",
  `\n`,
  "(",
  ")",
  ",",
  ";",
  "|",
  "<",
  ">",
  "</",
  "#",
  "*",
  "é",
  "$\{",
  "$(",
  "\{",
  "}",
  "[",
  "]",
  "- ",
  "&a ",
  "N'",
  "r#\"",
  "\"#",
  "<a>",
  "</a>",
  "<![CDATA[",
  "]]>",
  "://",
  "@",
  "Bearer ",
  "ghp_",
  "hunter2",
  "stray:allow",
  "-----",
  "-----BEGIN PRIVATE KEY-----",
  "-----END",
  body[0],
]

test "any jumble is checked, and each place is where its value is" (
  picks: List<u8>,
  syntax: Syntax,
) {
  text = picks.map(pick => fragments[Int(pick) % fragments.size]).join("")
  name = match syntax {
    :code => "a.py"
    :settings => "a"
    :shell => "a.sh"
    :yaml => "a.yml"
    :json => "a.json"
  }

  sources = [Source { name, text: text.bytes }]
  for place in check(sources).places {
    expect text.bytes.lines()[place.line_number - 1][place.column - 1..].starts_with(place.value)
  }
}
