import ./syntaxes { Syntax }

// Returns the candidates on the last line of the text that have a credential's name.
fn named(syntax: Syntax, text: Str) -> List<Text> {
  (first, second) = text.cut('\n')
  line = Line { text: second else first, previous: if second is none { "" } else { first }, syntax }
  find(line).chosen
    .filter(candidate => names.meaning(candidate.name).is_credential)
    .map(candidate => candidate.value.of(line.text).utf8_lossy())
}

fn all_on(line: Line) -> List<Candidate> {
  found = find(line)
  found.chosen + found.overruled
}

test "a setting's value runs to the end of its line, without a comment" {
  text = each(
    "password: open sesame",
    "  - password = open sesame # note",
    "; password = open sesame",
    "password: |\n  open sesame",
    "- name: PASSWORD\n  value: open sesame",
  )
  expect named(:settings, text) == ["open sesame"]
}

test "punctuation stays in a setting's value" {
  expect named(:settings, "export PASSWORD=a#b;c(d),e=f") == ["a#b;c(d),e=f"]
}

test "a setting inside quotes ends before the quote that closes it" {
  expect named(:settings, each(`- "password: hunter2"`, `"""PASSWORD=hunter2"""`)) == ["hunter2"]
  expect named(:settings, `- "PASSWORD=hunter2 ./run"`) == ["hunter2"]
  expect named(:settings, `- "PASSWORD=hunter2'x" # the '90s`) == ["hunter2'x"]
  expect named(:settings, `- "PASSWORD=hunter2\"x,"`) == [`hunter2\"x,`]
  expect named(:settings, `- 'PASSWORD=hunter2''x'`) == ["hunter2''x"]
}

test "quotes inside a value don't end it" {
  expect named(:settings, `PASSWORD=hunter2"x"y`) == [`hunter2"x"y`]
}

test "a sign doesn't end a value if it's escaped or quoted, or would leave under four bytes" {
  value = each(
    `hunter\;2`,
    `1'hunter;2'`,
    "$;x9",
    "$!;x9",
    "a$b;x9",
    "hun;ter2;x",
    "hun|ter2",
    "abc && run",
  )
  expect named(:shell, "PASSWORD={value}") == [value]
  expect named(:shell, "PASSWORD=$'hunter;2'") == ["hunter;2"]
  expect named(:shell, `run "--password=hunter|2"`) == ["hunter|2"]
  expect named(:shell, "password: hunter;2") == ["hunter;2"]
  expect named(:settings, "PASSWORD=abc; run") == ["abc;"]
  expect named(:shell, each("PASSWORD=abcd;run", "password = abcd | run")) == ["abcd"]
}

test "a sign doesn't cut a template or a placeholder in two" {
  value = each(`{{ key | quote }}`, "<%= key %>", "%(key)s", "db-$(hostname)", "<key>", "[a|b]")
  expect named(:shell, "PASSWORD={value};run") == [value]
  expect named(:shell, "SECRET=<id>/<key>;run") == ["<id>/<key>"]
}

test "the command after a value may have a value too" {
  expect named(:shell, "run --password=hunter2|SECRET=sesame cat") == ["hunter2", "sesame"]
}

test "a reference runs to its matching bracket" {
  value = each("$(cat (a b) c)", `$(cat "a b")`, `${A:?b c}-$(d e)`, "$(cat a)-b")
  line = each("PASSWORD=VALUE ./run", "run --password=VALUE -v", `export "PASSWORD=VALUE"`)
  expect named(each(:settings, :shell), line.replace("VALUE", value)) == [value]
}

test "a sign doesn't end a reference's default" {
  expect named(:shell, each(`A=${PW:-hunter|2}`, `A=${PW:=hunter|2}`)) == ["hunter|2"]
}

test "without that bracket, it's read like any other value" {
  expect named(:settings, each("PASSWORD=$(hunter2 (a) b", `- "PASSWORD=$(hunter2" # :)`))
    == ["$(hunter2"]
}

test "values in commands, markup and connection strings" {
  text = each(
    "PASSWORD=hunter2 ./run",
    "run --password hunter2 -v",
    "docker run -e PASSWORD=hunter2 db",
    "<password>hunter2</password>",
    "db: Server=db;Password=hunter2;Port=1",
    "url=https://host/?user=a&password=hunter2&x=1",
    `db: {user: a, password: hunter2}`,
    `echo ${PASSWORD:-hunter2}`,
  )
  expect named(:settings, text) == ["hunter2"]
}

test "an @ only ends a value that's the password in a URL" {
  expect named(:settings, "run https://token:hunter2@host/a") == ["hunter2"]
  expect named(:settings, "run token:hunter2@host/a") == ["hunter2@host/a"]
  expect named(:settings, "url: sqlserver://db:1433;password=hunter@22") == ["hunter@22"]
  expect named(:settings, "url: sqlserver://auth:1433;password=hunter@22").has("hunter@22")
  expect named(:settings, `run https://${PW:-hunter@22}`).has("hunter@22")
}

test "an element's text is a value, whatever is in it" {
  expect named(:settings, "<db><password>open (se;same</password></db>") == ["open (se;same"]
}

test "a file that's only one word is named by the file" {
  line = Line { text: "swordfish", syntax: :settings, whole_of: "secrets/db_password.txt" }
  expect all_on(line).map(candidate => candidate.name) == ["db_password".bytes]
}

test "a directive in small letters gives a value" {
  expect named(:settings, each("requirepass sesame", "  password sesame")) == ["sesame"]
  expect named(:settings, each("Password reset", "password field.", "password is set")).is_empty()
}

test "a comment or a space after a value doesn't change it" {
  text = each("requirepass sesame ", "requirepass sesame # old", "password: sesame\t// old")
  expect named(:settings, text) == ["sesame"]
}

test "code has values in its strings and its comments" {
  text = each(`password = "hunter2"`, `# password: hunter2`, `open("db?password=hunter2")`)
  expect named(:code, text) == ["hunter2"]
  expect named(:code, `open("Host=db;Password=sesame")`) == ["sesame"]
}

test "a variable, a call or a sentence isn't a value" {
  text = each(
    "password = given",
    "password = read(f2)",
    "password = args.p1",
    "f(password=given)",
    "// password: the one to use",
  )
  expect named(:code, text).is_empty()
}

test "a type or a variable in code isn't a value, even with a digit" {
  text = each("secret int32", "  PrivateKey: p256Key,", "secret = sha256", "x := T\{secret: k2}")
  expect named(:code, text).is_empty()
}

test "a setting in a string of many lines is a value" {
  expect named(:code, each("  PASSWORD=hunter2", "  password: hunter2")) == ["hunter2"]
}

test "the setting after an empty one isn't its value" {
  expect named(:settings, each(" password:\n user: robert", "password:\n  file: abcd")).is_empty()
}

test "a comment on the line above doesn't hide the name" {
  expect named(:settings, "password: | # note\n  open sesame") == ["open sesame"]
  expect named(:code, "password = ( # note\n  'open sesame')") == ["open sesame"]
}

test "a string is a candidate even without a name" {
  line = Line { text: `f(1, "abc")`, syntax: :code }
  expect all_on(line).map(candidate => candidate.value) == [Span { start: 6, end: 9 }]
}

test "every candidate lies inside its extent, and that inside the line" (
  text: Text,
  syntax: Syntax,
) {
  for candidate in all_on(Line { text: text.bytes, previous: "password:", syntax }) {
    expect candidate.extent.covers(candidate.value) and candidate.extent.end <= text.size
  }
}
