// These run the program on tokens, and on passwords in URLs.
import server/scenarios { CommandResult, run_command }
import ../main { with_files }

test "a token after Bearer goes on through the signs inside it" with scenarios {
  script = """
    curl -H "Authorization: Bearer [REDACTED]" https://h/
    curl -H "Authorization: Bearer [REDACTED]" https://h/
    curl -H "Authorization: Bearer [REDACTED]" https://h/
    curl -H "Authorization: Bearer [REDACTED]" https://h/

    """
  expected = """
    Finding 1: score 100, in 1 place
      It looks like 00D5…r0Ns
      +50 it follows Bearer or Basic, as in an Authorization header
      +20 a word near it has to do with credentials
      +30 it looks random
      a.sh:1:32: curl -H "Authorization: Bearer ********" https://h/

    Finding 2: score 100, in 1 place
      It looks like 00D5…a0Lg
      +50 it follows Bearer or Basic, as in an Authorization header
      +20 a word near it has to do with credentials
      +30 it looks random
      a.sh:2:32: curl -H "Authorization: Bearer ********" https://h/

    Finding 3: score 100, in 1 place
      It looks like 12|K…t8Ub
      +50 it follows Bearer or Basic, as in an Authorization header
      +20 a word near it has to do with credentials
      +30 it looks random
      a.sh:3:32: curl -H "Authorization: Bearer ********" https://h/

    Finding 4: score 100, in 1 place
      It looks like Zq3R…a0Lg
      +50 it follows Bearer or Basic, as in an Authorization header
      +20 a word near it has to do with credentials
      +30 it looks random
      a.sh:4:32: curl -H "Authorization: Bearer ********" https://h/

    Checked 1 file, and found 4 suspected values.

    """
  with_files([("a.sh", script)], () => {
    expect run_command("--hints") == CommandResult { exit_code: 1, stdout: expected }
  })
}

test "declaring a token's start doesn't clear it, and a webhook's secret is all of its base64"
    with scenarios {
  script = """
    curl -H "Authorization: Bearer [REDACTED]" https://h/
    curl -H "Authorization: Bearer test1234" https://h/

    """
  notes = """
    Sign it with [REDACTED] today.

    """
  expected = """
    Finding 1: score 130, in 1 place
      It looks like whse…wZe=
      +80 it starts like a Stripe key
      +50 it's long and random, like a generated key
      notes.md:1:14: Sign it with ******** today.

    Finding 2: score 100, in 1 place
      It looks like test…c8Hd
      +50 it follows Bearer or Basic, as in an Authorization header
      +20 a word near it has to do with credentials
      +30 it looks random
      a.sh:1:32: curl -H "Authorization: Bearer ********" https://h/

    Checked 2 files, and found 2 suspected values.

    """
  with_files([("a.sh", script), ("notes.md", notes)], () => {
    expect run_command("--hints --placeholder test1234")
      == CommandResult { exit_code: 1, stdout: expected }
  })
}

test "a URL's port isn't a password, but one in its query or with a slash is" with scenarios {
  script = """
    curl http://auth:8080/login
    curl https://db/a?password=Marmot77x9
    git clone https://api_key:Otter88/y7@host/a

    """
  expected = """
    Finding 1: score 70, in 1 place
      +55 its name says that it's a secret
      +15 it mixes letters and digits
      a.sh:2:28: curl https://db/a?password=********

    Finding 2: score 70, in 1 place
      +55 its name says that it's a secret
      +15 it mixes letters and digits
      a.sh:3:27: git clone https://api_key:********

    Checked 1 file, and found 2 suspected values.

    """
  with_files([("a.sh", script)], () => {
    expect run_command("") == CommandResult { exit_code: 1, stdout: expected }
  })
}
