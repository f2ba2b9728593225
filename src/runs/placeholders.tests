// These run the program with declared placeholders.
import server/scenarios { CommandResult, run_command }
import ../main { with_files }

const demo_key = "q7Zk2LmX9vRt4Bw8NcY3"
const long_key = "Vx7pHs6JdE5gUa1FoK0iNc3YwB8tR4vm"
const demo_token = "[REDACTED]"

test "placeholders are declared by an option or in a file" with scenarios {
  with_files(
    [("a", "password: hunter2\nsecret: swordfish"), ("list", "# ours\nswordfish\n")],
    () => {
      expect run_command("a --placeholder hunter2").exit_code == 1
      expect run_command("a --placeholder hunter2 --placeholders list").exit_code == 0
      expect run_command("a --placeholders hunter2") == CommandResult {
        exit_code: 2,
        stderr: "stray: can't read the file of placeholders: no such file or folder\n",
      }
    },
  )
}

test "a setting inside quotes may be a placeholder or a reference" with scenarios {
  compose = """
    environment:
      - 'POSTGRES_PASSWORD=[REDACTED]'
      - "DB_PASSWORD=[REDACTED]"  # the demo
      - "ADMIN_PASSWORD=$DB_PASSWORD"

    """
  task = "\{\"env\": [\n  \"POSTGRES_PASSWORD=[REDACTED]\",\n  \"MODE=dev\"\n]}\n"
  with_files([("compose.yml", compose), ("task.json", task)], () => {
    expect run_command("compose.yml task.json --placeholder [REDACTED]")
      == CommandResult { stdout: "Checked 2 files, and found 0 suspected values.\n" }
  })
}

test "a placeholder may be followed by a command" with scenarios {
  script = """
    PASSWORD=[REDACTED]&&psql
    mysqldump --password=[REDACTED]|gzip
    mysqldump \\
      --password=[REDACTED]>out.sql

    """
  files = [
    ("deploy.sh", script[..]),
    ("ci.yml", "script:\n  - export PGPASSWORD=[REDACTED]; psql\n"),
    ("Makefile", "load:\n\tPGPASSWORD=[REDACTED]; psql\n"),
  ]
  with_files(files, () => {
    expect run_command("deploy.sh ci.yml Makefile --placeholder [REDACTED]")
      == CommandResult { stdout: "Checked 3 files, and found 0 suspected values.\n" }
  })
}

test "a placeholder may follow a setting's name inside quotes" with scenarios {
  compose = "environment:\n  - \"API_KEY={demo_key}\"\n  - 'DB_PASSWORD={demo_key}'\n"
  task = "\{\"env\": [\"DB_PASSWORD={demo_key}\", \"API_KEY={demo_key}\"]}\n"
  with_files([("compose.yml", compose), ("task.json", task)], () => {
    expect run_command("compose.yml task.json --placeholder {demo_key}")
      == CommandResult { stdout: "Checked 2 files, and found 0 suspected values.\n" }
  })
}

test "the name before a placeholder needn't be a credential's" with scenarios {
  compose = """
    environment:
      - "GITHUB_TOKEN={demo_token}"
      - "GH={demo_token}"
      - "SALT={long_key}"

    """
  with_files([("compose.yml", compose), ("demo.txt", "{demo_token}\n{long_key}\n")], () => {
    expect run_command("compose.yml --placeholders demo.txt")
      == CommandResult { stdout: "Checked 1 file, and found 0 suspected values.\n" }
  })
}

test "a placeholder may follow an option, or several names" with scenarios {
  script = """
    docker run -e "API_KEY={long_key}" app
    kubectl create secret generic db --from-literal=password={long_key}
    OPTS=--token={long_key}

    """
  files: List<(Str, Str)> = [
    ("deploy.sh", script),
    ("app.service", "[Service]\nEnvironment=API_KEY={long_key}\n"),
    ("run.py", "import tool\nrun([\"tool\", \"--api-key={long_key}\"])\n"),
    ("README.md", "# Demo\nSet `API_KEY={long_key}` first.\n"),
  ]
  with_files(files, () => {
    expect run_command("deploy.sh app.service run.py README.md --placeholder {long_key}")
      == CommandResult { stdout: "Checked 4 files, and found 0 suspected values.\n" }
  })
}

test "a key after a setting's name is reported by itself, with its repeats" with scenarios {
  files: List<(Str, Str)> = [
    ("compose.yml", "environment:\n  - \"API_KEY={demo_key}\"\n"),
    ("notes.md", "Log in with {demo_key} today.\n"),
  ]
  expected = """
    Finding 1: score 85, in 2 places
      +55 its name says that it's a secret
      +30 it looks random
      compose.yml:2:14: - "********"
      It also appears at:
      notes.md:1:13: Log in with ******** today.

    Checked 2 files, and found 1 suspected value.

    """
  with_files(files, () => {
    expect run_command("compose.yml notes.md") == CommandResult { exit_code: 1, stdout: expected }
  })
}

test "a placeholder may be a URL's password, whatever the user is called" with scenarios {
  files = [
    ("deploy.sh", "git clone https://x-access-token:[REDACTED]@github.com/a/b\ncd b\n"),
    ("ci.yml", "script:\n  - git push https://gitlab-ci-token:[REDACTED]@gitlab.com/a/b.git\n"),
  ]
  with_files(files, () => {
    expect run_command("deploy.sh ci.yml --placeholder [REDACTED]")
      == CommandResult { stdout: "Checked 2 files, and found 0 suspected values.\n" }
  })
}

test "a placeholder may follow a bold label" with scenarios {
  readme = "# Demo\n**Password:** [REDACTED]\n\n- **Password:** `[REDACTED]` (demo only)\n"
  with_files([("README.md", readme)], () => {
    expect run_command("README.md --placeholder [REDACTED]")
      == CommandResult { stdout: "Checked 1 file, and found 0 suspected values.\n" }
  })
}

test "a placeholder is cleared, whatever syntax is around it" with scenarios {
  settings = """
    users:
      - \{password: [REDACTED], user: bob}
    db:
      password: &pw [REDACTED]
    cache:
      password: &other "[REDACTED]"

    """
  files: List<(Str, Str)> = [
    ("app.xml", "<password encrypted=\"false\"><![CDATA[[REDACTED]]]></password>\n"),
    ("app.yml", settings),
    ("deploy.sh", "PASSWORD=$'[REDACTED]'\nPASSWORD=\"$\{1:-[REDACTED]}\"\n"),
    ("login.sql", "CREATE LOGIN bob WITH PASSWORD = N'[REDACTED]';\n"),
  ]
  with_files(files, () => {
    expect run_command("app.xml app.yml deploy.sh login.sql --placeholder [REDACTED]")
      == CommandResult { stdout: "Checked 4 files, and found 0 suspected values.\n" }
  })
}

test "the password in the setting after a placeholder is still flagged" with scenarios {
  compose = "environment:\n  - \"API_KEY={demo_key}\"\n  - \"POSTGRES_PASSWORD=[REDACTED]\"\n"
  expected = """
    Finding 1: score 70, in 1 place
      +55 its name says that it's a secret
      +15 it mixes letters and digits
      compose.yml:3:24: - "POSTGRES_PASSWORD=********"

    Checked 1 file, and found 1 suspected value.

    """
  with_files([("compose.yml", compose)], () => {
    expect run_command("compose.yml --placeholder {demo_key}")
      == CommandResult { exit_code: 1, stdout: expected }
  })
}

test "a password that contains a placeholder is flagged, even after an equals sign" with scenarios {
  code = "password = \"Tulip42={long_key}\"\nconnect()\nsecret = \"{demo_token}:[REDACTED]\"\n"
  expected = """
    Finding 1: score 105, in 1 place
      +55 its name says that it's a secret
      +50 it's long and random, like a generated key
      app.py:1:13: password = "********"

    Finding 2: score 85, in 1 place
      +55 its name says that it's a secret
      +30 it looks random
      app.py:3:11: secret = "********"

    Checked 1 file, and found 2 suspected values.

    """
  with_files([("app.py", code)], () => {
    expect run_command("app.py --placeholder {long_key} --placeholder {demo_token}")
      == CommandResult { exit_code: 1, stdout: expected }
  })
}

test "a setting is flagged if it goes on after a placeholder, or is named like a key"
    with scenarios {
  compose = "environment:\n  - \"API_KEY={demo_key}x9\"\n  - \"{long_key}={demo_key}\"\n"
  expected = """
    Finding 1: score 85, in 1 place
      +55 its name says that it's a secret
      +30 it looks random
      compose.yml:2:14: - "********"

    Finding 2: score 50, in 1 place
      +50 it's long and random, like a generated key
      compose.yml:3:6: - "********"

    Checked 1 file, and found 2 suspected values.

    """
  with_files([("compose.yml", compose)], () => {
    expect run_command("compose.yml --placeholder {demo_key}")
      == CommandResult { exit_code: 1, stdout: expected }
  })
}

test "declaring a value doesn't clear a longer default, or one with a comma in YAML"
    with scenarios {
  files: List<(Str, Str)> = [
    ("app.yml", "db:\n  password: [REDACTED], x9\n"),
    ("deploy.sh", "PASSWORD=$\{1:-marmot77x9}\n"),
  ]
  expected = """
    Finding 1: score 70, in 1 place
      +55 its name says that it's a secret
      +15 it mixes letters and digits
      deploy.sh:1:15: PASSWORD=********

    Finding 2: score 55, in 1 place
      +55 its name says that it's a secret
      app.yml:2:13: password: ********

    Checked 2 files, and found 2 suspected values.

    """
  with_files(files, () => {
    expect run_command("app.yml deploy.sh --placeholder [REDACTED]")
      == CommandResult { exit_code: 1, stdout: expected }
  })
}
