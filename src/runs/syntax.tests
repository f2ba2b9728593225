// These run the program on values whose syntax says just where they begin and end.
import server/scenarios { CommandResult, run_command }
import ../main { with_files }

test "a default is scored by its setting's name" with scenarios {
  script = """
    PASSWORD=$\{1:-marmot77}
    PASSWORD=$\{1:-changeme}
    PASSWORD=$\{X:-$OTHER}
    HOST=$\{1:-badger55}

    """
  files: List<(Str, Str)> = [
    ("compose.yml", "environment:\n  POSTGRES_PASSWORD: $\{PG_ROOT:-otter991}\n"),
    ("deploy.sh", script),
    ("notes.md", "Log in with marmot77 today.\n"),
  ]
  expected = """
    Finding 1: score 70, in 1 place
      +55 its name says that it's a secret
      +15 it mixes letters and digits
      compose.yml:2:33: POSTGRES_PASSWORD: ********

    Finding 2: score 70, in 2 places
      +55 its name says that it's a secret
      +15 it mixes letters and digits
      deploy.sh:1:15: PASSWORD=********
      It also appears at:
      notes.md:1:13: Log in with ******** today.

    Checked 3 files, and found 2 suspected values.

    """
  with_files(files, () => {
    expect run_command("compose.yml deploy.sh notes.md")
      == CommandResult { exit_code: 1, stdout: expected }
  })
}

test "an element's text is found if it has attributes, or is in CDATA" with scenarios {
  markup = """
    <string name="api_key">q7Zk2LmX9vRt4Bw8NcY3</string>
    <password encrypted="false">marmot77</password>
    <password><![CDATA[marmot77]]></password>
    <entry key="password">marmot77</entry>
    <string name="title">otter991</string>

    """
  files: List<(Str, Str)> = [("app.xml", markup)]
  expected = """
    Finding 1: score 85, in 1 place
      +55 its name says that it's a secret
      +30 it looks random
      app.xml:1:24: <string name="api_key">********</string>

    Finding 2: score 70, in 3 places
      +55 its name says that it's a secret
      +15 it mixes letters and digits
      app.xml:2:29: <password encrypted="false">********</password>
      app.xml:3:20: <password><![CDATA[********]]></password>
      app.xml:4:23: <entry key="password">********</entry>

    Checked 1 file, and found 2 suspected values.

    """
  with_files(files, () => {
    expect run_command("app.xml") == CommandResult { exit_code: 1, stdout: expected }
  })
}

test "a string's prefix doesn't hide it, and isn't part of it" with scenarios {
  files: List<(Str, Str)> = [
    ("a.cpp", "auto password = L\"marmot77\";\n"),
    ("b.cpp", "auto password = u8\"marmot77\";\n"),
    ("c.rs", "let password = r#\"marmot77\"#;\n"),
    ("d.sql", "CREATE LOGIN bob WITH PASSWORD = N'marmot77';\n"),
    ("e.sh", "PASSWORD=$'marmot77'\n"),
  ]
  expected = """
    Finding 1: score 70, in 5 places
      +55 its name says that it's a secret
      +15 it mixes letters and digits
      a.cpp:1:19: auto password = L"********";
      b.cpp:1:20: auto password = u8"********";
      c.rs:1:19: let password = r#"********"#;
      d.sql:1:36: CREATE LOGIN bob WITH PASSWORD = N'********';
      e.sh:1:12: PASSWORD=********

    Checked 5 files, and found 1 suspected value.

    """
  with_files(files, () => {
    expect run_command("a.cpp b.cpp c.rs d.sql e.sh")
      == CommandResult { exit_code: 1, stdout: expected }
  })
}

test "YAML's braces and anchors aren't part of a password" with scenarios {
  settings = """
    users:
      - \{password: marmot77, user: bob}
      - \{ user: ann, password: swordfish }
    db:
      password: &pw otter991

    """
  files: List<(Str, Str)> = [("app.yml", settings), ("notes.md", "Use swordfish or otter991.\n")]
  expected = """
    Finding 1: score 70, in 1 place
      +55 its name says that it's a secret
      +15 it mixes letters and digits
      app.yml:2:16: - \{password: ********

    Finding 2: score 70, in 2 places
      +55 its name says that it's a secret
      +15 it mixes letters and digits
      app.yml:5:17: password: ********
      It also appears at:
      notes.md:1:18: Use ******** or ********.

    Finding 3: score 55, in 2 places
      +55 its name says that it's a secret
      app.yml:3:28: - \{ user: ann, password: ******** }
      It also appears at:
      notes.md:1:5: Use ******** or ********.

    Checked 2 files, and found 3 suspected values.

    """
  with_files(files, () => {
    expect run_command("app.yml notes.md") == CommandResult { exit_code: 1, stdout: expected }
  })
}

test "a password that's alone in its file may have a sign in it" with scenarios {
  files: List<(Str, Str)> = [
    ("db_password.txt", "Tr0ub4dor&3\n"),
    ("notes.md", "Log in with Tr0ub4dor&3 today.\n"),
  ]
  expected = """
    Finding 1: score 85, in 2 places
      +55 its name says that it's a secret
      +30 it mixes both cases, digits and symbols
      db_password.txt:1:1: ********
      It also appears at:
      notes.md:1:13: Log in with ******** today.

    Checked 2 files, and found 1 suspected value.

    """
  with_files(files, () => {
    expect run_command("db_password.txt notes.md")
      == CommandResult { exit_code: 1, stdout: expected }
  })
}
