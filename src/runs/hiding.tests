// These run the program to see what its report keeps back.
import server/scenarios { CommandResult, run_command }
import ../main { with_files }

test "a value is hidden in a file's name, an error and the report's own words" with scenarios {
  with_files([("hunter2.env", "PASSWORD=hunter2\nSECRET=Finding\n")], () => {
    result = run_command("hunter2.env no-hunter2")
    expect result.stdout.contains("\n  ********.env:1:10: PASSWORD=********\n")
    expect not result.stdout.contains(each("hunter2", "Finding"))
    expect result.stderr == "stray: can't read no-********: no such file or folder\n"
  })
}

test "an everyday password is hidden beside another finding, but isn't listed there"
    with scenarios {
  files = [
    ("a.env", "DB_PASSWORD=postgres\n"),
    ("b.sh", "psql -U postgres --password=Marmot77x9\n"),
  ]
  expected = """
    Finding 1: score 70, in 1 place
      +55 its name says that it's a secret
      +15 it mixes letters and digits
      b.sh:1:29: psql -U ******** --password=********

    Finding 2: score 55, in 1 place
      +55 its name says that it's a secret
      a.env:1:13: DB_PASSWORD=********

    Checked 2 files, and found 2 suspected values.

    """
  with_files(files, () => {
    expect run_command("") == CommandResult { exit_code: 1, stdout: expected }
  })
}

test "an excerpt hides the other half of a pair" with scenarios {
  keys = """
    Access key ID,Secret access key
    [REDACTED],[REDACTED]

    """
  clone = """
    git clone https://[REDACTED]:x-oauth-basic@github.com/a/b

    """
  load = """
    ./load --token=Otter88y7 [REDACTED]ab3 7d40f8c2a61b5e939f3c1a7b

    """
  expected = """
    Finding 1: score 110, in 1 place
      +80 it starts like an AWS access key
      +30 it looks random
      a.csv:2:1: ********,********

    Finding 2: score 60, in 1 place
      +60 it's the password in a URL
      a.sh:1:60: git clone https://********:********@github.com/a/b

    Finding 3: score 50, in 1 place
      +35 its name is often used for credentials
      +15 it mixes letters and digits
      b.sh:1:16: ./load --token=******** [REDACTED]ab3 ********

    Checked 3 files, and found 3 suspected values.

    """
  with_files([("a.csv", keys), ("a.sh", clone), ("b.sh", load)], () => {
    expect run_command("") == CommandResult { exit_code: 1, stdout: expected }
  })
}

test "a checked file can't control the terminal" with scenarios {
  with_files([("a", "\u{1b}[2J\tpassword=\"hunter2\"")], () => {
    expect run_command("a").stdout.contains("a:1:16: \u{fffd}[2J password=\"********\"\n")
  })
}

test "a value isn't shown with its odd characters replaced either" with scenarios {
  password = "sword{each("\t", "\u{7}", "\u{202e}")}fish42"
  files = [
    ("p/a", "password = \"{password}\""),
    ("p/b", "use {password} # stray:allow {password} is the demo's"),
    ("p/{password}", "{password} or {password}"),
  ]
  with_files(files.map(((name, text)) => (name[..], text[..])), () => {
    result = run_command("p")
    expect result.stdout.contains(", in 5 places\n")
    expect not result.stdout.contains("fish")
  })
}
