// These run the program on strings that have escapes in them.
import server/scenarios { CommandResult, run_command }
import ../main { with_files }

test "a value in a notebook ends with its line" with scenarios {
  notebook = """
    \{"cells": [\{"cell_type": "code", "source": [
      "%%writefile .env\\n",
      "DB_PASSWORD=Marmot77x9\\n",
      "CACHE_PASSWORD=$PW\\n",
      "MAIL_PASSWORD=<password>\\n",
      "DEMO_PASSWORD=Tulip42x7\\n",
      "DB_USER=bob"
    ]}]}

    """
  script = """
    ./load -pMarmot77x9 --token=Otter88y7

    """
  expected = """
    Finding 1: score 70, in 2 places
      +55 its name says that it's a secret
      +15 it mixes letters and digits
      a.ipynb:3:16: "DB_PASSWORD=********",
      It also appears at:
      a.sh:1:10: ./load -p******** --token=********

    Finding 2: score 50, in 1 place
      +35 its name is often used for credentials
      +15 it mixes letters and digits
      a.sh:1:29: ./load -p******** --token=********

    Checked 2 files, and found 2 suspected values.

    """
  with_files([("a.ipynb", notebook), ("a.sh", script)], () => {
    expect run_command("--placeholder Tulip42x7")
      == CommandResult { exit_code: 1, stdout: expected }
  })
}

test "a name may come straight after an escaped line break" with scenarios {
  code = """
    f.write("[default]\\napi_key=Marmot77x9\\n")
    f.write("[default]\\ntoken=9f3c1a7be04d82f65c19ab3e7d40f8c2a61b5e93\\n")

    """
  expected = """
    Finding 1: score 70, in 1 place
      +55 its name says that it's a secret
      +15 it mixes letters and digits
      a.py:1:29: f.write("[default]\\napi_key=********")

    Finding 2: score 65, in 1 place
      +35 its name is often used for credentials
      +30 it looks random
      a.py:2:27: f.write("[default]\\ntoken=********")

    Checked 1 file, and found 2 suspected values.

    """
  with_files([("a.py", code)], () => {
    expect run_command("") == CommandResult { exit_code: 1, stdout: expected }
  })
}

test "an escape's letter may be a name's own, and a doubled escape or a CR LF ends a value"
    with scenarios {
  files = [
    ("a.py", "open(\"C:\\token=Marmot77x9\")\n"),
    ("b.ipynb", "\"f.write(\\\"[default]\\\\napi_key=Otter88y7\\\")\"\n"),
    ("c.json", "\"PASSWORD=Tulip42x7\\r\\nUSER=bob\"\n"),
    ("notes.md", "Use Tulip42x7 today.\n"),
  ]
  expected = """
    Finding 1: score 70, in 1 place
      +55 its name says that it's a secret
      +15 it mixes letters and digits
      b.ipynb:1:32: "f.write(\\"[default]\\\\napi_key=********\\")"

    Finding 2: score 70, in 2 places
      +55 its name says that it's a secret
      +15 it mixes letters and digits
      c.json:1:11: "PASSWORD=********"
      It also appears at:
      notes.md:1:5: Use ******** today.

    Finding 3: score 50, in 1 place
      +35 its name is often used for credentials
      +15 it mixes letters and digits
      a.py:1:16: open("C:\\token=********")

    Checked 4 files, and found 3 suspected values.

    """
  with_files(files, () => {
    expect run_command("a.py b.ipynb c.json notes.md")
      == CommandResult { exit_code: 1, stdout: expected }
  })
}

test "a private key is found and hidden if JSON escapes its signs" with scenarios {
  short = """
    \{"private_key": "[REDACTED]\\n"}

    """
  long = """
    \{"pem": "[REDACTED]\\n"}

    """
  with_plus = """
    \{"private_key": "[REDACTED]\\n"}

    """
  expected = """
    Finding 1: score 100, in 1 place
      +100 it's a line of a private key
      a.json:1:47: \{"private_key": "********"}

    Finding 2: score 100, in 1 place
      +100 it's a line of a private key
      b.json:1:39: \{"pem": "-----BEGIN PRIVATE KEY-----\\n********\\n********…

    Finding 3: score 100, in 1 place
      +100 it's a line of a private key
      c.json:1:47: \{"private_key": "********"}

    Checked 3 files, and found 3 suspected values.

    """
  with_files([("a.json", short), ("b.json", long), ("c.json", with_plus)], () => {
    expect run_command("") == CommandResult { exit_code: 1, stdout: expected }
  })
}
