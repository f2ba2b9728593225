// These run the program on lines that a comment or an entry exempts.
import server/scenarios { CommandResult, run_command }
import ../main { with_files }

test "exempt places are listed with their reasons, which can't give the value away" with scenarios {
  expected = """
    Exempted
      a:1:11: exempt: ******** is the demo's
      a:1:33: exempt: ******** is the demo's

    Checked 1 file, and found 0 suspected values.

    """
  with_files([("a", "password: hunter2 # stray:allow hunter2 is the demo's")], () => {
    expect run_command("a") == CommandResult { stdout: expected }
  })
}

test "an exempt place stays under its value, and a missing reason is pointed out" with scenarios {
  expected = """
    Finding 1: score 55, in 2 places
      +55 its name says that it's a secret
      a:1:11: exempt: a demo
      It also appears at:
      a:2:5: use ******** # stray:allow

    Exemptions that don't count, because no reason follows stray:allow
      a:2

    Checked 1 file, and found 1 suspected value and 1 exemption without a reason.

    """
  with_files(
    [("a", "password: swordfish # stray:allow a demo\nuse swordfish # stray:allow")],
    () => {
      expect run_command("a") == CommandResult { exit_code: 1, stdout: expected }
    },
  )
}

test "an exemption ends at any kind of line break" with scenarios {
  text = "secret: swordfish # stray:allow a demo{each("\n", "\r\n", "\r")}password: hunter2"
  with_files([("a", text)], () => {
    expect run_command("a").stdout.contains("\n  a:2:11: password: ********\n")
  })
}

test "another tool's comment isn't a reason" with scenarios {
  code = """
    password = "marmot77"  # stray:allow # noqa
    password = "otter991"  # stray:allow #1234 demo
    password = "badger55"  # stray:allow demo only  # noqa: S105

    """
  files: List<(Str, Str)> = [("app.py", code)]
  expected = """
    Finding 1: score 70, in 1 place
      +55 its name says that it's a secret
      +15 it mixes letters and digits
      app.py:1:13: password = "********"  # stray:allow # noqa

    Exemptions that don't count, because no reason follows stray:allow
      app.py:1

    Exempted
      app.py:2:13: exempt: #1234 demo
      app.py:3:13: exempt: demo only

    Checked 1 file, and found 1 suspected value and 1 exemption without a reason.

    """
  with_files(files, () => {
    expect run_command("app.py") == CommandResult { exit_code: 1, stdout: expected }
  })
}

test "an entry exempts its line in one commit, beside comments, placeholders and --exclude"
    with scenarios {
  patch = """
    commit eb8f4f3f5851bf08d1e4bdd8d14c9c6bc7402627
    Author: Dev <dev@example.com>
    Date:   Sun May 3 10:00:00 2026 +0000

        Second

    diff --git a/a.py b/a.py
    index fae0ab4..d9223ff 100644
    --- a/a.py
    +++ b/a.py
    @@ -1,3 +1,3 @@
    -password = "marmot77"  # stray:allow
    +password = "marmot77"
     secret = "heron123"
     api_key = "badger55"  # stray:allow a demo

    commit c275b8bdb684ba7ff7be4e449909f6ce709212c9
    Author: Dev <dev@example.com>
    Date:   Sat May 2 10:00:00 2026 +0000

        First

    diff --git a/a.py b/a.py
    new file mode 100644
    index 0000000..fae0ab4
    --- /dev/null
    +++ b/a.py
    @@ -0,0 +1,3 @@
    +password = "marmot77"  # stray:allow
    +secret = "heron123"
    +api_key = "badger55"  # stray:allow a demo
    diff --git a/vendor/x/b.py b/vendor/x/b.py
    new file mode 100644
    index 0000000..6bfe87c
    --- /dev/null
    +++ b/vendor/x/b.py
    @@ -0,0 +1 @@
    +password = "otter991"

    """
  expected = """
    Finding 1: score 70, in 2 places
      +55 its name says that it's a secret
      +15 it mixes letters and digits
      eb8f4f3f5851:a.py:1:13: password = "********"
      c275b8bdb684:a.py:1:13: exempt: ******** was changed in May

    Exempted
      c275b8bdb684:a.py:3:12: exempt: a demo

    Checked 0 files and 2 changes, and found 1 suspected value.

    """
  with_files(
    [
      (
        "old.txt",
        "# Old commits\n\nc275b8bdb684:a.py:1: marmot77 was changed in May\n0123456789ab:gone.py:4: not in this range\n",
      ),
    ],
    () => {
      expect run_command(
        "--patch - --exemptions old.txt --placeholder heron123 --exclude vendor/",
        input: patch,
      ) == CommandResult { exit_code: 1, stdout: expected }
    },
  )
}

test "an entry without a reason is named by its number, and there's no report" with scenarios {
  patch = """
    commit 84d76817fd43d5c446bc1e425a3d656f698c623e
    Author: Dev <dev@example.com>
    Date:   Sat May 2 10:00:00 2026 +0000

        First

    diff --git a/a.py b/a.py
    new file mode 100644
    index 0000000..5aa50fc
    --- /dev/null
    +++ b/a.py
    @@ -0,0 +1 @@
    +password = "marmot77"

    """
  with_files([("old.txt", "# Old commits\n84d76817fd43:a.py:1: --\n")], () => {
    expect run_command("--patch - --exemptions old.txt", input: patch) == CommandResult {
      exit_code: 2,
      stderr: "stray: line 2 of the exemptions isn't like COMMIT:FILE:LINE: REASON\n",
    }
  })
}

test "there's no report if the exemptions can't be read" with scenarios {
  with_files([("a", "password: hunter2")], () => {
    expect run_command("a --exemptions hunter2") == CommandResult {
      exit_code: 2,
      stderr: "stray: can't read the file of exemptions: no such file or folder\n",
    }
  })
}
