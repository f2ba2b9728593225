// These run the program on what git prints.
import server/scenarios { CommandResult, run_command }
import ../main { with_files }

fn new_file(path: Str, line: Str) -> Text {
  "diff --git a/{path} b/{path}\n--- /dev/null\n+++ b/{path}\n@@ -0,0 +1 @@\n+{line}\n"
}

test "a change that only deletes a password passes" with scenarios {
  patch = """
    diff --git a/a.py b/a.py
    index 8f014fe..f9a5fca 100644
    --- a/a.py
    +++ b/a.py
    @@ -1,3 +1,3 @@
     api_key = "otter991"
     x = 1  # stray:allow
    -password = "marmot77"
    +password = ask()
    diff --git a/logo.png b/logo.png
    deleted file mode 100644
    index 541b5f1..0000000
    Binary files a/logo.png and /dev/null differ

    """
  expected = """
    Checked 0 files and 1 change, and found 0 suspected values.

    """
  with_files([], () => {
    expect run_command("--patch -", input: patch) == CommandResult { stdout: expected }
  })
}

test "a removed value is flagged where an added line repeats it" with scenarios {
  patch = """
    diff --git a/a.sql b/a.sql
    index 660fcc1..07dfc47 100644
    --- a/a.sql
    +++ b/a.sql
    @@ -1,4 +1,3 @@
    --- password = 'marmot77'
     SELECT 1;
     SELECT 2;
     SELECT 3;
    @@ -8,3 +7,5 @@ SELECT 6;
     SELECT 7;
     SELECT 8;
     SELECT 9;
    +++ b/other.sql
    +CALL login('bob', 'marmot77');

    """
  expected = """
    Finding 1: score 70, in 1 place
      +55 its name says that it's a secret
      +15 it mixes letters and digits
      It's on a removed or unchanged line, and also appears at:
      (patch):a.sql:11:20: CALL login('bob', '********');

    Checked 0 files and 1 change, and found 1 suspected value.

    """
  with_files([], () => {
    expect run_command("--patch -", input: patch)
      == CommandResult { exit_code: 1, stdout: expected }
  })
}

test "a place that scores gives the reasons, even if a removed line scores more" with scenarios {
  patch = new_file("a", "token: hunter2").replace("-0,0 +1 @@", "-1 +1 @@\n-secret: hunter2")
  expected = """
    Finding 1: score 50, in 2 places
      +35 its name is often used for credentials
      +15 it mixes letters and digits
      (patch):a:1:8: token: ********
      It also appears at:
      b:1:5: use ********

    Checked 1 file and 1 change, and found 1 suspected value.

    """
  with_files([("b", "use hunter2")], () => {
    expect run_command("--patch - b", input: patch)
      == CommandResult { exit_code: 1, stdout: expected }
  })
}

test "a removed value is hidden, even if it's too short to be flagged" with scenarios {
  patch = new_file("tr0ub", "f(tr0ub, secret='hunter2')")
    .replace("-0,0 +1 @@", "-1 +1 @@\n-password: tr0ub")
  with_files([], () => {
    report = run_command("--patch -", input: patch).stdout
    expect report.contains("\n  (patch):********:1:18: f(********, secret='********')\n")
    expect report.ends_with("found 1 suspected value.\n")
  })
}

test "a deleted password is found in the commit that added it, with its repeats" with scenarios {
  patch = """
    commit ab6a6ebb44ad915225eddcc7b3e2f979cd71d1f7
    Author: Dev <dev@example.com>
    Date:   Sun May 3 10:00:00 2026 +0000

        Read it from the environment
       \u{20}
        Stop using marmot77 now.

    diff --git a/app/db.py b/app/db.py
    index ed9f09c..3fb986b 100644
    --- a/app/db.py
    +++ b/app/db.py
    @@ -1,2 +1,2 @@
     import os
    -password = "marmot77"
    +password = os.environ["DB_PASSWORD"]

    commit e368a8a738ce812cbaf8487f2ee8fe8f9830bb15
    Author: Dev <dev@example.com>
    Date:   Sat May 2 10:00:00 2026 +0000

        Connect

    diff --git a/app/db.py b/app/db.py
    new file mode 100644
    index 0000000..ed9f09c
    --- /dev/null
    +++ b/app/db.py
    @@ -0,0 +1,2 @@
    +import os
    +password = "marmot77"

    """
  expected = """
    Finding 1: score 70, in 3 places
      +55 its name says that it's a secret
      +15 it mixes letters and digits
      e368a8a738ce:app/db.py:2:13: password = "********"
      It also appears at:
      notes.md:1:13: Log in with ********.
      ab6a6ebb44ad:(message):3:12: Stop using ******** now.

    Checked 2 files and 2 changes, and found 1 suspected value.

    """
  with_files(
    [
      ("app/db.py", "import os\npassword = os.environ[\"DB_PASSWORD\"]\n"),
      ("notes.md", "Log in with marmot77.\n"),
    ],
    () => {
      expect run_command("--patch - .", input: patch)
        == CommandResult { exit_code: 1, stdout: expected }
    },
  )
}

test "a new file in a log is read as it is on disk, under its unquoted name" with scenarios {
  patch = """
    commit aa2a5c1f5c3bccd778445480bc04f8f07f9e2117
    Author: Dev <dev@example.com>
    Date:   Sat May 2 10:00:00 2026 +0000

        First

    diff --git "a/caf\\303\\251.yml" "b/caf\\303\\251.yml"
    new file mode 100644
    index 0000000..c2d3f57
    --- /dev/null
    +++ "b/caf\\303\\251.yml"
    @@ -0,0 +1,2 @@
    +db:
    +  x: \{password: badger55, user: bob}
    diff --git a/db_password.txt b/db_password.txt
    new file mode 100644
    index 0000000..fab8d06
    --- /dev/null
    +++ b/db_password.txt
    @@ -0,0 +1 @@
    +Tr0ub4dor&3
    \\ No newline at end of file
    diff --git a/logo.png b/logo.png
    new file mode 100644
    index 0000000..541b5f1
    Binary files /dev/null and b/logo.png differ
    diff --git a/my run b/my run
    new file mode 100644
    index 0000000..17c27f7
    --- /dev/null
    +++ b/my run\t
    @@ -0,0 +1,2 @@
    +#!/bin/sh
    +PGPASSWORD=heron123;psql

    """
  expected = """
    Finding 1: score 85, in 1 place
      +55 its name says that it's a secret
      +30 it mixes both cases, digits and symbols
      aa2a5c1f5c3b:db_password.txt:1:1: ********

    Finding 2: score 70, in 1 place
      +55 its name says that it's a secret
      +15 it mixes letters and digits
      aa2a5c1f5c3b:café.yml:2:17: x: \{password: ******** user: bob}

    Finding 3: score 70, in 1 place
      +55 its name says that it's a secret
      +15 it mixes letters and digits
      aa2a5c1f5c3b:my run:2:12: PGPASSWORD=********

    Not checked
      aa2a5c1f5c3b:logo.png: a binary file

    Checked 0 files and 3 changes, and found 3 suspected values.

    """
  with_files([("log.txt", patch[..]), (".env", "PASSWORD=otter991\n")], () => {
    expect run_command("--patch log.txt") == CommandResult { exit_code: 1, stdout: expected }
  })
}

test "a merge is only a place for what's new to every parent" with scenarios {
  patch = """
    commit 95376ce13e7b28c3268b1e0ee9709204e3df23e7
    Merge: 2e89815 387ccfd
    Author: Dev <dev@example.com>
    Date:   Tue May 5 10:00:00 2026 +0000

        Merge

    diff --cc a.py
    index 7d4290a,6bfe87c..b2bf063
    --- a/a.py
    +++ b/a.py
    @@@ -1,1 -1,1 +1,2 @@@
    - x = 1
    + password = "otter991"
    ++secret = "badger55"

    commit 2e8981506292489acb8f843a7b14315e048ae453
    Author: Dev <dev@example.com>
    Date:   Mon May 4 10:00:00 2026 +0000

        Main

    diff --git a/a.py b/a.py
    index 3aea0c5..7d4290a 100644
    --- a/a.py
    +++ b/a.py
    @@ -1 +1 @@
    -x = 0
    +x = 1

    commit 387ccfd465cde139053d774006dfaba2882724fb
    Author: Dev <dev@example.com>
    Date:   Sun May 3 10:00:00 2026 +0000

        Side

    diff --git a/a.py b/a.py
    index 3aea0c5..6bfe87c 100644
    --- a/a.py
    +++ b/a.py
    @@ -1 +1 @@
    -x = 0
    +password = "otter991"

    commit cf642a4442c7efaa007aab673a06d96a9081fdfc
    Author: Dev <dev@example.com>
    Date:   Sat May 2 10:00:00 2026 +0000

        First

    diff --git a/a.py b/a.py
    new file mode 100644
    index 0000000..3aea0c5
    --- /dev/null
    +++ b/a.py
    @@ -0,0 +1 @@
    +x = 0

    """
  expected = """
    Finding 1: score 70, in 1 place
      +55 its name says that it's a secret
      +15 it mixes letters and digits
      95376ce13e7b:a.py:2:11: secret = "********"

    Finding 2: score 70, in 1 place
      +55 its name says that it's a secret
      +15 it mixes letters and digits
      387ccfd465cd:a.py:1:13: password = "********"

    Checked 0 files and 4 changes, and found 2 suspected values.

    """
  with_files([], () => {
    expect run_command("--patch -", input: patch)
      == CommandResult { exit_code: 1, stdout: expected }
  })
}

test "a patch with no text to check passes, and leaves the current folder out" with scenarios {
  with_files([("a", "password: hunter2")], () => {
    expect run_command("--patch - --exclude b", input: new_file("b", "password: hunter2"))
      == CommandResult { stdout: "Checked 0 files and 0 changes, and found 0 suspected values.\n" }
  })
}

test "a folder of history is checked if it's in a patch" with scenarios {
  with_files([], () => {
    expect run_command("--patch -", input: new_file(".svn/a", "password: hunter2")).exit_code == 1
  })
}

test "a line that git wouldn't print is named by its number, and what's above it is checked"
    with scenarios {
  patch = """
    diff --git a/a.py b/a.py
    new file mode 100644
    index 0000000..5e5364e
    --- /dev/null
    +++ b/a.py
    @@ -0,0 +1,4 @@
    +x = 1
    +password = "marmot77"
    oops marmot77

    """
  expected = """
    Finding 1: score 70, in 1 place
      +55 its name says that it's a secret
      +15 it mixes letters and digits
      (patch):a.py:2:13: password = "********"

    Checked 0 files and 1 change, and found 1 suspected value.
    The check is incomplete: 1 path couldn't be read.

    """
  with_files([], () => {
    expect run_command("--patch -", input: patch) == CommandResult {
      exit_code: 2,
      stdout: expected,
      stderr: "stray: can't read standard input: git wouldn't print line 9 there\n",
    }
  })
}

test "a patch that's missing, empty or cut makes the check incomplete" with scenarios {
  (option, changes, why) = each(
    ("no-hunter2", "0 changes", "no-********: no such file or folder"),
    ("-", "0 changes", "standard input: it has no file's diff"),
    ("cut", "1 change", "cut: it's cut short at line 5"),
  )
  cut = new_file("b", "user: robert").replace("+1 @@", "+1,2 @@")
  with_files([("a", "password: hunter2"), ("cut", cut[..])], () => {
    result = run_command("a --patch {option}")
    expect result.exit_code == 2 and result.stderr == "stray: can't read {why}\n"
    expect result.stdout.ends_with(
      "Checked 1 file and {changes}, and found 1 suspected value.\n"
        + "The check is incomplete: 1 path couldn't be read.\n"
    )
  })
}

test "whichever call of the disk fails, a patch is either whole or doesn't pass" with scenarios {
  with_files([("p", new_file("a", "user: robert")[..])], () => {
    whole = run_command("--patch p")
    expect whole.exit_code == 0

    var incomplete_runs = 0
    for call in 0..10 {
      scenarios.main_host().edit_disk(disk => disk.failing_calls = [call])
      result = run_command("--patch p")
      if result == whole { continue }
      incomplete_runs += 1
      expect result.exit_code == 2 and result.stderr.starts_with("stray: can't read p: ")
    }

    expect incomplete_runs >= 2
  })
}

test "there's only one patch, and one file of exemptions" with scenarios {
  with_files([("p", new_file("a", "")[..]), ("e", "")], () => {
    result = run_command("--patch p --exemptions e {each("--patch p", "--exemptions e")}")
    expect result.exit_code == 2 and result.stdout == "" and result.stderr.contains("twice")
  })
}
