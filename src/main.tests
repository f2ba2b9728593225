// These tests run the real main on a simulated machine. Those in runs/ do too, each on one subject.
import server/scenarios { CommandResult, run_command, write_file }

pub fn with_files(files: [(Str, Str)], scene: fn()) {
  scenarios.run(main, autostart: false, () => {
    for (name, text) in files { write_file(name, text) }
    scene()
  })
}

test "a file with no password passes" with scenarios {
  with_files([("a.py", "user = \"robert\"\n")], () => {
    expect run_command("a.py")
      == CommandResult { stdout: "Checked 1 file, and found 0 suspected values.\n" }
  })
}

test "findings have reasons and places, and the likeliest comes first" with scenarios {
  files = [
    ("a.py", "password = \"swordfish\"\napi_key = \"k9xq2mzv7lp4w8rt\"\n"),
    ("b.md", "Log in with swordfish.\n"),
  ]
  expected = """
    Finding 1: score 85, in 1 place
      +55 its name says that it's a secret
      +30 it looks random
      a.py:2:12: api_key = "********"

    Finding 2: score 55, in 2 places
      +55 its name says that it's a secret
      a.py:1:13: password = "********"
      It also appears at:
      b.md:1:13: Log in with ********.

    Checked 2 files, and found 2 suspected values.

    """
  with_files(files, () => {
    expect run_command("a.py b.md") == CommandResult { exit_code: 1, stdout: expected }
  })
}

test "what counts against a value is shown with what counts for it" with scenarios {
  expected = """
    Finding 1: score 75, in 1 place
      +55 its name says that it's a secret
      +50 it's long and random, like a generated key
      -30 it's one piece of a key or a certificate
      a.py:2:11: secret = "********"

    Checked 1 file, and found 1 suspected value.

    """
  text = """
    header = "-----BEGIN CERTIFICATE-----"
    secret = "MIIBq7Zk2LmX9vRt4Bw8NcY3pHs6JdE5gUa1FoK0iVx7+/Zk"
    """
  with_files([("a.py", text)], () => {
    expect run_command("a.py") == CommandResult { exit_code: 1, stdout: expected }
  })
}

test "a value is hidden in a file's name, an error and the report's own words" with scenarios {
  with_files([("hunter2.env", "PASSWORD=hunter2\nSECRET=Finding\n")], () => {
    result = run_command("hunter2.env no-hunter2")
    expect result.stdout.contains("\n  ********.env:1:10: PASSWORD=********\n")
    expect not result.stdout.contains(each("hunter2", "Finding"))
    expect result.stderr == "stray: can't read no-********: no such file or folder\n"
  })
}

test "a file that can't be read makes the check incomplete" with scenarios {
  with_files([("a", "")], () => {
    result = run_command("a missing")
    expect result.exit_code == 2
    expect result.stdout.ends_with("The check is incomplete: 1 path couldn't be read.\n")
  })
}

test "a wrong command line isn't a pass" with scenarios {
  with_files([("a", "")], () => {
    result = run_command(each("a --unknown", "a --placeholder"))
    expect result.exit_code == 2 and result.stdout == "" and result.stderr != ""
  })
}

test "whichever call of the disk fails, the check is either whole or incomplete" with scenarios {
  with_files([("p/a", "user: robert"), ("p/deep/b", "password: hunter2"), ("p/c", "")], () => {
    whole = run_command("p")
    expect whole.exit_code == 1

    var incomplete_runs = 0
    for call in 0..40 {
      scenarios.main_host().edit_disk(disk => disk.failing_calls = [call])
      result = run_command("p")
      if result == whole { continue }
      incomplete_runs += 1
      expect result.exit_code == 2 and result.stderr.starts_with("stray: can't read p")
      expect result.stdout.ends_with("The check is incomplete: 1 path couldn't be read.\n")
    }

    // There are two folders and three files, and each is looked up and then read.
    expect incomplete_runs >= 10
  })
}

test "a checked file can't control the terminal" with scenarios {
  with_files([("a", "\u{1b}[2J\tpassword=\"hunter2\"")], () => {
    expect run_command("a").stdout.contains("a:1:16: \u{fffd}[2J password=\"********\"\n")
  })
}

test "a value isn't shown with its odd characters replaced either" with scenarios {
  password = "sword{each("\t", "\u{7}", "\u{202e}")}fish42"
  files = [
    ("p/a", "password = \"{password}\""),
    ("p/b", "use {password} # stray:allow {password} is the demo's"),
    ("p/{password}", "{password} or {password}"),
  ]
  with_files(files.map(((name, text)) => (name[..], text[..])), () => {
    result = run_command("p")
    expect result.stdout.contains(", in 5 places\n")
    expect not result.stdout.contains("fish")
  })
}

test "the current folder is checked by default, and what's skipped is listed" with scenarios {
  with_files([("src/a.yml", "password: hunter2"), ("b", ""), ("logo.png", "\0")], () => {
    expect run_command("").stdout.contains("\n  src/a.yml:1:11: password: ********\n")
    expect run_command("--exclude src/") == CommandResult {
      stdout: "Not checked\n  logo.png: a binary file\n\nChecked 1 file, and found 0 suspected values.\n",
    }
  })
}

test "having nothing to check isn't a pass" with scenarios {
  with_files([("src/a.yml", "password: hunter2")], () => {
    result = run_command("src --exclude *.yml")
    expect result.exit_code == 2 and result.stderr == "stray: there are no text files to check\n"
  })
}

test "a private key is found and hidden if JSON escapes its signs" with scenarios {
  short = """
    \{"private_key": "[REDACTED]\\n"}

    """
  long = """
    \{"pem": "[REDACTED]\\n"}

    """
  with_plus = """
    \{"private_key": "[REDACTED]\\n"}

    """
  expected = """
    Finding 1: score 100, in 1 place
      +100 it's a line of a private key
      a.json:1:47: \{"private_key": "********"}

    Finding 2: score 100, in 1 place
      +100 it's a line of a private key
      b.json:1:39: \{"pem": "-----BEGIN PRIVATE KEY-----\\n********\\n********…

    Finding 3: score 100, in 1 place
      +100 it's a line of a private key
      c.json:1:47: \{"private_key": "********"}

    Checked 3 files, and found 3 suspected values.

    """
  with_files([("a.json", short), ("b.json", long), ("c.json", with_plus)], () => {
    expect run_command("") == CommandResult { exit_code: 1, stdout: expected }
  })
}

test "a token after Bearer goes on through the signs inside it" with scenarios {
  script = """
    curl -H "Authorization: Bearer [REDACTED]" https://h/
    curl -H "Authorization: Bearer [REDACTED]" https://h/
    curl -H "Authorization: Bearer [REDACTED]" https://h/
    curl -H "Authorization: Bearer [REDACTED]" https://h/

    """
  expected = """
    Finding 1: score 100, in 1 place
      It looks like 00D5…r0Ns
      +50 it follows Bearer or Basic, as in an Authorization header
      +20 a word near it has to do with credentials
      +30 it looks random
      a.sh:1:32: curl -H "Authorization: Bearer ********" https://h/

    Finding 2: score 100, in 1 place
      It looks like 00D5…a0Lg
      +50 it follows Bearer or Basic, as in an Authorization header
      +20 a word near it has to do with credentials
      +30 it looks random
      a.sh:2:32: curl -H "Authorization: Bearer ********" https://h/

    Finding 3: score 100, in 1 place
      It looks like 12|K…t8Ub
      +50 it follows Bearer or Basic, as in an Authorization header
      +20 a word near it has to do with credentials
      +30 it looks random
      a.sh:3:32: curl -H "Authorization: Bearer ********" https://h/

    Finding 4: score 100, in 1 place
      It looks like Zq3R…a0Lg
      +50 it follows Bearer or Basic, as in an Authorization header
      +20 a word near it has to do with credentials
      +30 it looks random
      a.sh:4:32: curl -H "Authorization: Bearer ********" https://h/

    Checked 1 file, and found 4 suspected values.

    """
  with_files([("a.sh", script)], () => {
    expect run_command("--hints") == CommandResult { exit_code: 1, stdout: expected }
  })
}

test "declaring a token's start doesn't clear it, and a webhook's secret is all of its base64"
    with scenarios {
  script = """
    curl -H "Authorization: Bearer [REDACTED]" https://h/
    curl -H "Authorization: Bearer test1234" https://h/

    """
  notes = """
    Sign it with [REDACTED] today.

    """
  expected = """
    Finding 1: score 130, in 1 place
      It looks like whse…wZe=
      +80 it starts like a Stripe key
      +50 it's long and random, like a generated key
      notes.md:1:14: Sign it with ******** today.

    Finding 2: score 100, in 1 place
      It looks like test…c8Hd
      +50 it follows Bearer or Basic, as in an Authorization header
      +20 a word near it has to do with credentials
      +30 it looks random
      a.sh:1:32: curl -H "Authorization: Bearer ********" https://h/

    Checked 2 files, and found 2 suspected values.

    """
  with_files([("a.sh", script), ("notes.md", notes)], () => {
    expect run_command("--hints --placeholder test1234")
      == CommandResult { exit_code: 1, stdout: expected }
  })
}

test "an excerpt hides the other half of a pair" with scenarios {
  keys = """
    Access key ID,Secret access key
    [REDACTED],[REDACTED]

    """
  clone = """
    git clone https://[REDACTED]:x-oauth-basic@github.com/a/b

    """
  load = """
    ./load --token=Otter88y7 [REDACTED]ab3 7d40f8c2a61b5e939f3c1a7b

    """
  expected = """
    Finding 1: score 110, in 1 place
      +80 it starts like an AWS access key
      +30 it looks random
      a.csv:2:1: ********,********

    Finding 2: score 60, in 1 place
      +60 it's the password in a URL
      a.sh:1:60: git clone https://********:********@github.com/a/b

    Finding 3: score 50, in 1 place
      +35 its name is often used for credentials
      +15 it mixes letters and digits
      b.sh:1:16: ./load --token=******** [REDACTED]ab3 ********

    Checked 3 files, and found 3 suspected values.

    """
  with_files([("a.csv", keys), ("a.sh", clone), ("b.sh", load)], () => {
    expect run_command("") == CommandResult { exit_code: 1, stdout: expected }
  })
}

test "a value in a notebook ends with its line" with scenarios {
  notebook = """
    \{"cells": [\{"cell_type": "code", "source": [
      "%%writefile .env\\n",
      "DB_PASSWORD=Marmot77x9\\n",
      "CACHE_PASSWORD=$PW\\n",
      "MAIL_PASSWORD=<password>\\n",
      "DEMO_PASSWORD=Tulip42x7\\n",
      "DB_USER=bob"
    ]}]}

    """
  script = """
    ./load -pMarmot77x9 --token=Otter88y7

    """
  expected = """
    Finding 1: score 70, in 2 places
      +55 its name says that it's a secret
      +15 it mixes letters and digits
      a.ipynb:3:16: "DB_PASSWORD=********",
      It also appears at:
      a.sh:1:10: ./load -p******** --token=********

    Finding 2: score 50, in 1 place
      +35 its name is often used for credentials
      +15 it mixes letters and digits
      a.sh:1:29: ./load -p******** --token=********

    Checked 2 files, and found 2 suspected values.

    """
  with_files([("a.ipynb", notebook), ("a.sh", script)], () => {
    expect run_command("--placeholder Tulip42x7")
      == CommandResult { exit_code: 1, stdout: expected }
  })
}

test "a name may come straight after an escaped line break" with scenarios {
  code = """
    f.write("[default]\\napi_key=Marmot77x9\\n")
    f.write("[default]\\ntoken=[REDACTED]\\n")

    """
  expected = """
    Finding 1: score 70, in 1 place
      +55 its name says that it's a secret
      +15 it mixes letters and digits
      a.py:1:29: f.write("[default]\\napi_key=********")

    Finding 2: score 65, in 1 place
      +35 its name is often used for credentials
      +30 it looks random
      a.py:2:27: f.write("[default]\\ntoken=********")

    Checked 1 file, and found 2 suspected values.

    """
  with_files([("a.py", code)], () => {
    expect run_command("") == CommandResult { exit_code: 1, stdout: expected }
  })
}

test "a folder's report leaves out history and what's excluded, and hides a value in a file's name"
    with scenarios {
  files = [
    (".git/config", "password = Heron55z3\n"),
    ("app.py", "password = \"Marmot77x9\"\n"),
    ("docs/Marmot77x9.txt", "Log in with Marmot77x9 today.\n"),
    ("logo.png", "\0PNG password=Otter88y7\n"),
    ("run.log", "password=Tulip42x7\n"),
    ("vendor/lib.py", "password = \"Badger66w2\"\n"),
  ]
  expected = """
    Finding 1: score 70, in 2 places
      +55 its name says that it's a secret
      +15 it mixes letters and digits
      app.py:1:13: password = "********"
      It also appears at:
      docs/********.txt:1:13: Log in with ******** today.

    Not checked
      logo.png: a binary file

    Checked 2 files, and found 1 suspected value.

    """
  with_files(files, () => {
    expect run_command("--exclude vendor/ --exclude *.log")
      == CommandResult { exit_code: 1, stdout: expected }
  })
}

test "a missing path makes the check incomplete, and the others are still checked" with scenarios {
  expected = """
    Checked 1 file, and found 0 suspected values.
    The check is incomplete: 1 path couldn't be read.

    """
  with_files([("app.py", "user = \"robert\"\n")], () => {
    expect run_command("app.py gone.py") == CommandResult {
      exit_code: 2,
      stdout: expected,
      stderr: "stray: can't read gone.py: no such file or folder\n",
    }
  })
}

test "an everyday password is hidden beside another finding, but isn't listed there"
    with scenarios {
  files = [
    ("a.env", "DB_PASSWORD=postgres\n"),
    ("b.sh", "psql -U postgres --password=Marmot77x9\n"),
  ]
  expected = """
    Finding 1: score 70, in 1 place
      +55 its name says that it's a secret
      +15 it mixes letters and digits
      b.sh:1:29: psql -U ******** --password=********

    Finding 2: score 55, in 1 place
      +55 its name says that it's a secret
      a.env:1:13: DB_PASSWORD=********

    Checked 2 files, and found 2 suspected values.

    """
  with_files(files, () => {
    expect run_command("") == CommandResult { exit_code: 1, stdout: expected }
  })
}

test "a public name, a checksum, a path and a sentence pass, but a random key doesn't"
    with scenarios {
  code = """
    client_id = "Vx7pHs6JdE5gUa1FoK0iNc3YwB8tR4vm"
    sha256 = "Qa5Rt8UbZq3[REDACTED]3"
    password = "/run/secrets/db"
    password = "Enter the password"
    key = "k9xq2mzv7lp4w8rt"

    """
  expected = """
    Finding 1: score 50, in 1 place
      +20 its name hints at a credential
      +30 it looks random
      a.py:5:8: key = "********"

    Checked 1 file, and found 1 suspected value.

    """
  with_files([("a.py", code)], () => {
    expect run_command("") == CommandResult { exit_code: 1, stdout: expected }
  })
}

test "a URL's port isn't a password, but one in its query or with a slash is" with scenarios {
  script = """
    curl http://auth:8080/login
    curl https://db/a?password=Marmot77x9
    git clone https://api_key:Otter88/y7@host/a

    """
  expected = """
    Finding 1: score 70, in 1 place
      +55 its name says that it's a secret
      +15 it mixes letters and digits
      a.sh:2:28: curl https://db/a?password=********

    Finding 2: score 70, in 1 place
      +55 its name says that it's a secret
      +15 it mixes letters and digits
      a.sh:3:27: git clone https://api_key:********

    Checked 1 file, and found 2 suspected values.

    """
  with_files([("a.sh", script)], () => {
    expect run_command("") == CommandResult { exit_code: 1, stdout: expected }
  })
}

test "an escape's letter may be a name's own, and a doubled escape or a CR LF ends a value"
    with scenarios {
  files = [
    ("a.py", "open(\"C:\\token=Marmot77x9\")\n"),
    ("b.ipynb", "\"f.write(\\\"[default]\\\\napi_key=Otter88y7\\\")\"\n"),
    ("c.json", "\"PASSWORD=Tulip42x7\\r\\nUSER=bob\"\n"),
    ("notes.md", "Use Tulip42x7 today.\n"),
  ]
  expected = """
    Finding 1: score 70, in 1 place
      +55 its name says that it's a secret
      +15 it mixes letters and digits
      b.ipynb:1:32: "f.write(\\"[default]\\\\napi_key=********\\")"

    Finding 2: score 70, in 2 places
      +55 its name says that it's a secret
      +15 it mixes letters and digits
      c.json:1:11: "PASSWORD=********"
      It also appears at:
      notes.md:1:5: Use ******** today.

    Finding 3: score 50, in 1 place
      +35 its name is often used for credentials
      +15 it mixes letters and digits
      a.py:1:16: open("C:\\token=********")

    Checked 4 files, and found 3 suspected values.

    """
  with_files(files, () => {
    expect run_command("a.py b.ipynb c.json notes.md")
      == CommandResult { exit_code: 1, stdout: expected }
  })
}
