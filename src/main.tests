// These tests run the real main on a simulated machine. Those in runs/ do too, each on one subject.
import server/scenarios { CommandResult, run_command, write_file }

pub fn with_files(files: [(Str, Str)], scene: fn()) {
  scenarios.run(main, autostart: false, () => {
    for (name, text) in files { write_file(name, text) }
    scene()
  })
}

test "a file with no password passes" with scenarios {
  with_files([("a.py", "user = \"robert\"\n")], () => {
    expect run_command("a.py")
      == CommandResult { stdout: "Checked 1 file, and found 0 suspected values.\n" }
  })
}

test "findings have reasons and places, and the likeliest comes first" with scenarios {
  files = [
    ("a.py", "password = \"swordfish\"\napi_key = \"k9xq2mzv7lp4w8rt\"\n"),
    ("b.md", "Log in with swordfish.\n"),
  ]
  expected = """
    Finding 1: score 85, in 1 place
      +55 its name says that it's a secret
      +30 it looks random
      a.py:2:12: api_key = "********"

    Finding 2: score 55, in 2 places
      +55 its name says that it's a secret
      a.py:1:13: password = "********"
      It also appears at:
      b.md:1:13: Log in with ********.

    Checked 2 files, and found 2 suspected values.

    """
  with_files(files, () => {
    expect run_command("a.py b.md") == CommandResult { exit_code: 1, stdout: expected }
  })
}

test "what counts against a value is shown with what counts for it" with scenarios {
  expected = """
    Finding 1: score 75, in 1 place
      +55 its name says that it's a secret
      +50 it's long and random, like a generated key
      -30 it's one piece of a key or a certificate
      a.py:2:11: secret = "********"

    Checked 1 file, and found 1 suspected value.

    """
  text = """
    header = "-----BEGIN CERTIFICATE-----"
    secret = "MIIBq7Zk2LmX9vRt4Bw8NcY3pHs6JdE5gUa1FoK0iVx7+/Zk"
    """
  with_files([("a.py", text)], () => {
    expect run_command("a.py") == CommandResult { exit_code: 1, stdout: expected }
  })
}

test "a public name, a checksum, a path and a sentence pass, but a random key doesn't"
    with scenarios {
  code = """
    client_id = "Vx7pHs6JdE5gUa1FoK0iNc3YwB8tR4vm"
    sha256 = "Qa5Rt8UbZq3Kx7Lm2Vp9Tz4Wn6Yc8Hd3"
    password = "/run/secrets/db"
    password = "Enter the password"
    key = "k9xq2mzv7lp4w8rt"

    """
  expected = """
    Finding 1: score 50, in 1 place
      +20 its name hints at a credential
      +30 it looks random
      a.py:5:8: key = "********"

    Checked 1 file, and found 1 suspected value.

    """
  with_files([("a.py", code)], () => {
    expect run_command("") == CommandResult { exit_code: 1, stdout: expected }
  })
}

test "the current folder is checked by default, and what's skipped is listed" with scenarios {
  with_files([("src/a.yml", "password: hunter2"), ("b", ""), ("logo.png", "\0")], () => {
    expect run_command("").stdout.contains("\n  src/a.yml:1:11: password: ********\n")
    expect run_command("--exclude src/") == CommandResult {
      stdout: "Not checked\n  logo.png: a binary file\n\nChecked 1 file, and found 0 suspected values.\n",
    }
  })
}

test "a folder's report leaves out history and what's excluded, and hides a value in a file's name"
    with scenarios {
  files = [
    (".git/config", "password = Heron55z3\n"),
    ("app.py", "password = \"Marmot77x9\"\n"),
    ("docs/Marmot77x9.txt", "Log in with Marmot77x9 today.\n"),
    ("logo.png", "\0PNG password=Otter88y7\n"),
    ("run.log", "password=Tulip42x7\n"),
    ("vendor/lib.py", "password = \"Badger66w2\"\n"),
  ]
  expected = """
    Finding 1: score 70, in 2 places
      +55 its name says that it's a secret
      +15 it mixes letters and digits
      app.py:1:13: password = "********"
      It also appears at:
      docs/********.txt:1:13: Log in with ******** today.

    Not checked
      logo.png: a binary file

    Checked 2 files, and found 1 suspected value.

    """
  with_files(files, () => {
    expect run_command("--exclude vendor/ --exclude *.log")
      == CommandResult { exit_code: 1, stdout: expected }
  })
}

test "having nothing to check isn't a pass" with scenarios {
  with_files([("src/a.yml", "password: hunter2")], () => {
    result = run_command("src --exclude *.yml")
    expect result.exit_code == 2 and result.stderr == "stray: there are no text files to check\n"
  })
}

test "a file that can't be read makes the check incomplete" with scenarios {
  with_files([("a", "")], () => {
    result = run_command("a missing")
    expect result.exit_code == 2
    expect result.stdout.ends_with("The check is incomplete: 1 path couldn't be read.\n")
  })
}

test "a missing path makes the check incomplete, and the others are still checked" with scenarios {
  expected = """
    Checked 1 file, and found 0 suspected values.
    The check is incomplete: 1 path couldn't be read.

    """
  with_files([("app.py", "user = \"robert\"\n")], () => {
    expect run_command("app.py gone.py") == CommandResult {
      exit_code: 2,
      stdout: expected,
      stderr: "stray: can't read gone.py: no such file or folder\n",
    }
  })
}

test "whichever call of the disk fails, the check is either whole or incomplete" with scenarios {
  with_files([("p/a", "user: robert"), ("p/deep/b", "password: hunter2"), ("p/c", "")], () => {
    whole = run_command("p")
    expect whole.exit_code == 1

    var incomplete_runs = 0
    for call in 0..40 {
      scenarios.main_host().edit_disk(disk => disk.failing_calls = [call])
      result = run_command("p")
      if result == whole { continue }
      incomplete_runs += 1
      expect result.exit_code == 2 and result.stderr.starts_with("stray: can't read p")
      expect result.stdout.ends_with("The check is incomplete: 1 path couldn't be read.\n")
    }

    // There are two folders and three files, and each is looked up and then read.
    expect incomplete_runs >= 10
  })
}

test "a wrong command line isn't a pass" with scenarios {
  with_files([("a", "")], () => {
    result = run_command(each("a --unknown", "a --placeholder"))
    expect result.exit_code == 2 and result.stdout == "" and result.stderr != ""
  })
}
