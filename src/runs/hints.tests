// These run the program with --hints.
import server/scenarios { CommandResult, run_command, write_file }
import ../main { with_files }

fn hints_in(report: Str) -> List<Text> {
  report.lines().filter_map(line => copy try line.strip_prefix("  It looks like "))
}

test "a finding has one hint, however many places it has" with scenarios {
  expected = """
    Finding 1: score 165, in 2 places
      It looks like ghp_…9xQ2
      +80 it starts like a GitHub token
      +35 its name is often used for credentials
      +50 it's long and random, like a generated key
      app.py:1:10: token = "********"
      notes.md:1:12: Clone with ******** today.

    Checked 2 files, and found 1 suspected value.

    """
  files = [
    ("app.py", "token = \"[REDACTED]\"\n"),
    ("notes.md", "Clone with [REDACTED] today.\n"),
  ]
  with_files(files, () => {
    expect run_command("--hints") == CommandResult { exit_code: 1, stdout: expected }
  })
}

test "each finding has its own hint" with scenarios {
  code = """
    password = "Granite-marmot-swordfish-42"
    billing = "sk_live_4eC39HqLyjWDarjtT1zdp7dc"

    """
  expected = """
    Finding 1: score 130, in 1 place
      It looks like sk_l…p7dc
      +80 it starts like a Stripe key
      +50 it's long and random, like a generated key
      app.py:2:12: billing = "********"

    Finding 2: score 70, in 1 place
      It looks like Gran…h-42
      +55 its name says that it's a secret
      +15 it mixes letters and digits
      app.py:1:13: password = "********"

    Checked 1 file, and found 2 suspected values.

    """
  files = [("app.py", code)]
  with_files(files, () => {
    expect run_command("--hints") == CommandResult { exit_code: 1, stdout: expected }
  })
}

test "a value has a hint if it's in a patch, even on a removed line" with scenarios {
  log = """
    commit 3f2a1bc9d0e1f2a3b4c5d6e7f8091a2b3c4d5e6f
    Author: Dev <dev@example.com>
    Date:   Tue Jan 5 10:00:00 2027 +0000

        Drop Granite-marmot-swordfish-42 from the settings

    diff --git a/db.py b/db.py
    index 1111111..2222222 100644
    --- a/db.py
    +++ b/db.py
    @@ -1,2 +1,2 @@
     import os
    -password = "Granite-marmot-swordfish-42"
    +token = "[REDACTED]"

    """
  expected = """
    Finding 1: score 165, in 1 place
      It looks like ghp_…9xQ2
      +80 it starts like a GitHub token
      +35 its name is often used for credentials
      +50 it's long and random, like a generated key
      3f2a1bc9d0e1:db.py:2:10: token = "********"

    Finding 2: score 70, in 1 place
      It looks like Gran…h-42
      +55 its name says that it's a secret
      +15 it mixes letters and digits
      It's on a removed or unchanged line, and also appears at:
      3f2a1bc9d0e1:(message):1:6: Drop ******** from the settings

    Checked 0 files and 1 change, and found 2 suspected values.

    """
  with_files([], () => {
    expect run_command("--hints --patch -", input: log)
      == CommandResult { exit_code: 1, stdout: expected }
  })
}

test "two values at one place each have their own hint" with scenarios {
  patch = """
    diff --git a/a b/a
    --- a/a
    +++ b/a
    @@ -1 +1 @@
    -secret = "hunter2"
    +password = "hunter2000"

    """
  with_files([], () => {
    findings = run_command("--hints --patch -", input: patch).stdout
      .split_text("\n\n")
      .map(part => {
        (hints_in(part).join(","), part.contains("It's on a removed or unchanged line"))
      })

    expect findings.first_items(2).sorted() == [("h…0", false), ("h…2", true)]
  })
}

test "a hint counts characters" with scenarios {
  expected = """
    Finding 1: score 70, in 1 place
      It looks like Größ…wört
      +55 its name says that it's a secret
      +15 it mixes letters and digits
      app.py:1:13: password = "********"

    Checked 1 file, and found 1 suspected value.

    """
  files = [("app.py", "password = \"Größe-Granite-77-pässwört\"\n")]
  with_files(files, () => {
    expect run_command("--hints") == CommandResult { exit_code: 1, stdout: expected }
  })
}

test "a hint shows odd characters as an excerpt does" with scenarios {
  with_files([], () => {
    write_file("a", concat(["password = \"a\t\u{1b}b-Granite-77-\u{202e}c", [0xe4], "d\"\n"]))
    expect hints_in(run_command("--hints").stdout) == ["a \u{fffd}b…\u{fffd}c\u{fffd}d"]
  })
}

test "a hint only has four characters from each end of a value of 16 or more" with scenarios {
  code = """
    password = "Summer24!"
    password = "Größe-marmot-77"
    password = "Granite-otter-88"

    """
  expected = """
    Finding 1: score 85, in 1 place
      It looks like S…!
      +55 its name says that it's a secret
      +30 it mixes both cases, digits and symbols
      a.py:1:13: password = "********"

    Finding 2: score 70, in 1 place
      It looks like G…7
      +55 its name says that it's a secret
      +15 it mixes letters and digits
      a.py:2:13: password = "********"

    Finding 3: score 70, in 1 place
      It looks like Gran…r-88
      +55 its name says that it's a secret
      +15 it mixes letters and digits
      a.py:3:13: password = "********"

    Checked 1 file, and found 3 suspected values.

    """
  with_files([("a.py", code)], () => {
    expect run_command("--hints") == CommandResult { exit_code: 1, stdout: expected }
  })
}

test "a hint has one character from each end if four would spell another password" with scenarios {
  expected = """
    Finding 1: score 70, in 1 place
      It looks like P…4
      +55 its name says that it's a secret
      +15 it mixes letters and digits
      a.py:1:13: password = "********"

    Finding 2: score 70, in 1 place
      It looks like P…4
      +55 its name says that it's a secret
      +15 it mixes letters and digits
      a.py:2:13: password = "********"

    Checked 1 file, and found 2 suspected values.

    """
  files = [("a.py", "password = \"Pass-granite-marmot-1234\"\npassword = \"Pass1234\"\n")]
  with_files(files, () => {
    expect run_command("--hints") == CommandResult { exit_code: 1, stdout: expected }
  })
}

test "a hint doesn't give away a short password, or another finding's" with scenarios {
  (passwords, expected) = each(
    ("hunter22", "h…2"),
    ("Pass1234,Password-for-1234", "P…4,P…4"),
    ("k7q2,k7q2-Granite-marmot", "********…rmot,k…2"),
    ("k\tq2,Granite-marmot-k\tq2", "Gran…********,k…2"),
    ("k\tq2…w9z4,k\tq2-Granite-w9z4", "********,k…4"),
  )
  text = passwords.split(',').map(password => "password = \"{password}\"\n").join("")
  with_files([("a", text)], () => {
    expect hints_in(run_command("--hints").stdout).sorted().join(",") == expected
  })
}

test "a private key has no hint" with scenarios {
  key = """
    [REDACTED]

    """
  expected = """
    Finding 1: score 100, in 1 place
      +100 it's a line of a private key
      server.pem:2:1: ********

    Finding 2: score 70, in 1 place
      It looks like Gran…h-42
      +55 its name says that it's a secret
      +15 it mixes letters and digits
      app.py:1:13: password = "********"

    Checked 2 files, and found 2 suspected values.

    """
  files = [("app.py", "password = \"Granite-marmot-swordfish-42\"\n"), ("server.pem", key)]
  with_files(files, () => {
    expect run_command("--hints") == CommandResult { exit_code: 1, stdout: expected }
  })
}

test "a private key has no hint, even where a copy of its line gives the reasons" with scenarios {
  line = "[REDACTED][REDACTED][REDACTED]qP2z"
  mark = each("-", "+")
  patch = """
    diff --git a/a b/a
    --- a/a
    +++ b/a
    @@ {if mark == "-" { "-1,4 +0,0" } else { "-0,0 +1,4" }} @@
    {mark}-----BEGIN RSA PRIVATE KEY-----
    {mark}{line}
    {mark}-----END RSA PRIVATE KEY-----
    {mark}secret = "{line}"

    """
  with_files([("b", "{each("secret = ", "use ")}{line}\n\n")], () => {
    report = run_command("--hints b --patch -", input: patch).stdout
    expect report.starts_with("Finding 1: score 105, ") and hints_in(report).is_empty()
  })
}

test "a place that's listed as exempted has no hint" with scenarios {
  code = """
    token = "[REDACTED]"  # stray:allow revoked in May
    password = "Granite-marmot-swordfish-42"  # stray:allow a demo

    """
  expected = """
    Finding 1: score 70, in 2 places
      It looks like Gran…h-42
      +55 its name says that it's a secret
      +15 it mixes letters and digits
      app.py:2:13: exempt: a demo
      It also appears at:
      notes.md:1:13: Log in with ******** today.

    Exempted
      app.py:1:10: exempt: revoked in May

    Checked 2 files, and found 1 suspected value.

    """
  files = [("app.py", code), ("notes.md", "Log in with Granite-marmot-swordfish-42 today.\n")]
  with_files(files, () => {
    expect run_command("--hints") == CommandResult { exit_code: 1, stdout: expected }
  })
}

test "a placeholder has no hint" with scenarios {
  files = [("app.py", "password = \"Granite-marmot-swordfish-42\"\n")]
  with_files(files, () => {
    expect run_command("--hints --placeholder Granite-marmot-swordfish-42")
      == CommandResult { stdout: "Checked 1 file, and found 0 suspected values.\n" }
  })
}
