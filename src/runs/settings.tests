// These run the program on settings, whose values have no quotes of their own.
import server/scenarios { CommandResult, run_command }
import ../main { with_files }

test "a setting inside quotes is listed with its repeats, and hidden in them" with scenarios {
  files = [
    ("compose.yml", "environment:\n  - \"POSTGRES_PASSWORD=marmot77\"\n"),
    ("notes.md", "Use marmot77 and api_key = \"k9xq2mzv7lp4w8rt\"\n"),
  ]
  expected = """
    Finding 1: score 85, in 1 place
      +55 its name says that it's a secret
      +30 it looks random
      notes.md:1:29: Use ******** and api_key = "********"

    Finding 2: score 70, in 2 places
      +55 its name says that it's a secret
      +15 it mixes letters and digits
      compose.yml:2:24: - "POSTGRES_PASSWORD=********"
      It also appears at:
      notes.md:1:5: Use ******** and api_key = "********"

    Checked 2 files, and found 2 suspected values.

    """
  with_files(files, () => {
    expect run_command("compose.yml notes.md") == CommandResult { exit_code: 1, stdout: expected }
  })
}

test "a setting that's followed by a command is the same value as elsewhere" with scenarios {
  files = [
    ("app.py", "password = \"marmot77\"\n"),
    ("deploy.sh", "export PGPASSWORD=marmot77; psql\n"),
  ]
  expected = """
    Finding 1: score 70, in 2 places
      +55 its name says that it's a secret
      +15 it mixes letters and digits
      app.py:1:13: password = "********"
      deploy.sh:1:19: export PGPASSWORD=********

    Checked 2 files, and found 1 suspected value.

    """
  with_files(files, () => {
    expect run_command("app.py deploy.sh") == CommandResult { exit_code: 1, stdout: expected }
  })
}

test "a script is known by its first line" with scenarios {
  files = [
    ("run", "#!/usr/bin/env bash\nPASSWORD=marmot77;psql\n"),
    ("notes.md", "Log in with marmot77 today.\n"),
  ]
  expected = """
    Finding 1: score 70, in 2 places
      +55 its name says that it's a secret
      +15 it mixes letters and digits
      run:2:10: PASSWORD=********
      It also appears at:
      notes.md:1:13: Log in with ******** today.

    Checked 2 files, and found 1 suspected value.

    """
  with_files(files, () => {
    expect run_command("run notes.md") == CommandResult { exit_code: 1, stdout: expected }
  })
}

test "a password may have a semicolon in a .env file, or in quotes" with scenarios {
  files = [(".env", "PASSWORD=marmot77;x9\n"), ("deploy.sh", "PASSWORD=\"marmot77;x9\"; psql\n")]
  expected = """
    Finding 1: score 70, in 2 places
      +55 its name says that it's a secret
      +15 it mixes letters and digits
      .env:1:10: PASSWORD=********
      deploy.sh:1:11: PASSWORD="********"; psql

    Checked 2 files, and found 1 suspected value.

    """
  with_files(files, () => {
    expect run_command(".env deploy.sh --placeholder marmot77")
      == CommandResult { exit_code: 1, stdout: expected }
  })
}

test "a sign in a password's first four bytes doesn't end it" with scenarios {
  expected = """
    Finding 1: score 70, in 1 place
      +55 its name says that it's a secret
      +15 it mixes letters and digits
      setup.sh:2:10: PASSWORD=********

    Checked 1 file, and found 1 suspected value.

    """
  with_files([("setup.sh", "cat > .env <<EOF\nPASSWORD=ab&marmot7\nEOF\n")], () => {
    expect run_command("setup.sh") == CommandResult { exit_code: 1, stdout: expected }
  })
}

test "a short variable may be followed by a command" with scenarios {
  script = """
    PASSWORD=$1; shift
    export PASSWORD=$PW; psql
    PASSWORD=ab;cd77x9

    """
  expected = """
    Finding 1: score 70, in 1 place
      +55 its name says that it's a secret
      +15 it mixes letters and digits
      a.sh:3:10: PASSWORD=********

    Checked 1 file, and found 1 suspected value.

    """
  with_files([("a.sh", script)], () => {
    expect run_command("") == CommandResult { exit_code: 1, stdout: expected }
  })
}

test "a reference with a space in it isn't flagged, but its default is" with scenarios {
  script = [
    "SECRET_KEY=$(openssl rand -hex 32)",
    "PASSWORD=$(cat file | head -1); psql",
    `PASSWORD=${PW:?set it first}`,
    "PASSWORD=$DB_PASSWORD; psql",
    "PASSWORD=<your-password>",
    `PASSWORD=${PW:-marmot77}`,
  ].join("\n") + "\n"
  expected = """
    Finding 1: score 70, in 1 place
      +55 its name says that it's a secret
      +15 it mixes letters and digits
      deploy.sh:6:16: PASSWORD=********

    Checked 2 files, and found 1 suspected value.

    """
  with_files([("deploy.sh", script), ("Makefile", "PASSWORD=$(shell cat file)\nall:\n")], () => {
    expect run_command("deploy.sh Makefile") == CommandResult { exit_code: 1, stdout: expected }
  })
}

test "a password after a bold label is listed with its repeats, and hidden in them" with scenarios {
  files = [
    ("README.md", "# Demo\n**Password:** swordfish\n"),
    ("notes.md", "Use swordfish and api_key = \"k9xq2mzv7lp4w8rt\"\n"),
  ]
  with_files(files, () => {
    report = run_command("README.md notes.md").stdout
    expect not report.contains("swordfish")
    expect report.contains("\n  README.md:2:15: ") and report.contains("\n  notes.md:1:5: ")
  })
}

test "a value may follow ENV, be below its name or be in a long string, but isn't a variable"
    with scenarios {
  files = [
    ("Dockerfile", "ENV DB_PASSWORD Marmot77x9\n"),
    ("app.yml", "password:\n  Otter88y7\n"),
    ("app.py", "env = '''\nAPI_KEY=Tulip42x7\n'''\npassword = other_value2\n"),
  ]
  expected = """
    Finding 1: score 70, in 1 place
      +55 its name says that it's a secret
      +15 it mixes letters and digits
      Dockerfile:1:17: ENV DB_PASSWORD ********

    Finding 2: score 70, in 1 place
      +55 its name says that it's a secret
      +15 it mixes letters and digits
      app.yml:2:3: ********

    Finding 3: score 70, in 1 place
      +55 its name says that it's a secret
      +15 it mixes letters and digits
      app.py:2:9: API_KEY=********

    Checked 3 files, and found 3 suspected values.

    """
  with_files(files, () => {
    expect run_command("Dockerfile app.yml app.py")
      == CommandResult { exit_code: 1, stdout: expected }
  })
}
