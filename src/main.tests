// These tests run the real main on a simulated machine.
import server/scenarios { CommandResult, run_command, write_file }

fn with_files(files: [(Str, Str)], scene: fn()) {
  scenarios.run(main, autostart: false, () => {
    for (name, text) in files { write_file(name, text) }
    scene()
  })
}

test "a clean file" with scenarios {
  with_files([("a.py", "user = \"robert\"\n")], () => {
    expect run_command("a.py")
      == CommandResult { stdout: "Checked 1 file, and found 0 suspected values.\n" }
  })
}

test "findings have reasons and places, and the likeliest comes first" with scenarios {
  files = [
    ("a.py", "password = \"swordfish\"\napi_key = \"k9xq2mzv7lp4w8rt\"\n"),
    ("b.md", "Log in with swordfish.\n"),
  ]
  expected = """
    Finding 1: score 85, in 1 place
      +55 its name says that it's a secret
      +30 it looks random
      a.py:2:12: api_key = "********"

    Finding 2: score 55, in 2 places
      +55 its name says that it's a secret
      a.py:1:13: password = "********"
      It also appears at:
      b.md:1:13: Log in with ********.

    Checked 2 files, and found 2 suspected values.

    """
  with_files(files, () => {
    expect run_command("a.py b.md") == CommandResult { exit_code: 1, stdout: expected }
  })
}

test "a value is hidden in a file's name, an error and the report's own words" with scenarios {
  with_files([("hunter2.env", "PASSWORD=hunter2\nSECRET=Finding\n")], () => {
    result = run_command("hunter2.env no-hunter2")
    expect result.stdout.contains("\n  ********.env:1:10: PASSWORD=********\n")
    expect not result.stdout.contains(each("hunter2", "Finding"))
    expect result.stderr == "stray: can't read no-********: no such file or folder\n"
  })
}

test "a file that can't be read makes the check incomplete" with scenarios {
  with_files([("a", "")], () => {
    result = run_command("a missing")
    expect result.exit_code == 2
    expect result.stdout.ends_with("The check is incomplete: 1 path couldn't be read.\n")
  })
}

test "a checked file can't control the terminal" with scenarios {
  with_files([("a", "\u{1b}[2J\tpassword=\"hunter2\"")], () => {
    expect run_command("a").stdout.contains("a:1:16: \u{fffd}[2J password=\"********\"\n")
  })
}

test "placeholders are declared by an option or in a file" with scenarios {
  with_files(
    [("a", "password: hunter2\nsecret: swordfish"), ("list", "# ours\nswordfish\n")],
    () => {
      expect run_command("a --placeholder hunter2").exit_code == 1
      expect run_command("a --placeholder hunter2 --placeholders list").exit_code == 0
      expect run_command("a --placeholders hunter2") == CommandResult {
        exit_code: 2,
        stderr: "stray: can't read the file of placeholders: no such file or folder\n",
      }
    },
  )
}

test "exempt places are listed with their reasons, which can't give the value away" with scenarios {
  expected = """
    Exempted
      a:1:11: exempt: ******** is the demo's
      a:1:33: exempt: ******** is the demo's

    Checked 1 file, and found 0 suspected values.

    """
  with_files([("a", "password: hunter2 # stray:allow hunter2 is the demo's")], () => {
    expect run_command("a") == CommandResult { stdout: expected }
  })
}

test "an exempt place stays under its value, and a missing reason is pointed out" with scenarios {
  expected = """
    Finding 1: score 55, in 2 places
      +55 its name says that it's a secret
      a:1:11: exempt: a demo
      It also appears at:
      a:2:5: use ******** # stray:allow

    Exemptions that don't count, because no reason follows stray:allow
      a:2

    Checked 1 file, and found 1 suspected value and 1 exemption without a reason.

    """
  with_files(
    [("a", "password: swordfish # stray:allow a demo\nuse swordfish # stray:allow")],
    () => {
      expect run_command("a") == CommandResult { exit_code: 1, stdout: expected }
    },
  )
}

test "the current folder is checked by default, and what's skipped is listed" with scenarios {
  with_files([("src/a.yml", "password: hunter2"), ("b", ""), ("logo.png", "\0")], () => {
    expect run_command("").stdout.contains("\n  src/a.yml:1:11: password: ********\n")
    expect run_command("--exclude src/") == CommandResult {
      stdout: "Not checked\n  logo.png: a binary file\n\nChecked 1 file, and found 0 suspected values.\n",
    }
  })
}

test "having nothing to check isn't a pass" with scenarios {
  with_files([("src/a.yml", "password: hunter2")], () => {
    result = run_command("src --exclude *.yml")
    expect result.exit_code == 2 and result.stderr == "stray: there are no text files to check\n"
  })
}

test "an exemption ends at any kind of line break" with scenarios {
  text = "secret: swordfish # stray:allow a demo{each("\n", "\r\n", "\r")}password: hunter2"
  with_files([("a", text)], () => {
    expect run_command("a").stdout.contains("\n  a:2:11: password: ********\n")
  })
}
