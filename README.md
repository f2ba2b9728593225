# stray

Run stray before you publish a project, to find any passwords and tokens that you've left in it. It
tells you where each one is and why it's suspected, and keeps the value itself out of the report. It
changes no files and has no access to the network.

## Checking a project
Run `stet build`, which writes the program to tmp/main. Copy that to a folder on your PATH, under
the name `stray`. Then give it the files and folders to check, or none for the current folder.

    $ mkdir demo
    $ echo 'password = "swordfish42"' > demo/settings.py
    $ echo 'Log in with swordfish42.' > demo/notes.md
    $ stray demo
    Finding 1: score 70, in 2 places
      +55 its name says that it's a secret
      +15 it mixes letters and digits
      demo/settings.py:1:13: password = "********"
      It also appears at:
      demo/notes.md:1:13: Log in with ********.

    Checked 2 files, and found 1 suspected value.

A finding is one value, with the places where it appears, so that you can replace it everywhere. A
value earns points for its name, its shape and how random it looks, and is suspected at 50.

The exit code is 0 if there's nothing to mend, 1 if there is, and 2 if the check is incomplete or
the command line is wrong. The scoring is only a good guess, so read the
[known limits](#known-limits) before you trust a clean report.

If you need to know which credential to revoke, add `--hints`. A finding then shows up to four
characters from each end of its value, as in `ghp_…9xQ2`. That may help someone to guess a password,
so take care who sees such a report.

## When it's a false alarm
If a value isn't a real credential, declare it as a placeholder, and it's never flagged. To declare
many, put one on each line of a file, and pass that to `--placeholders`.

    $ stray demo --placeholder swordfish42
    Checked 2 files, and found 0 suspected values.

To exempt just one line, end it with a comment that says `stray:allow` and gives a reason. The same
value is still flagged on other lines.

    password = "swordfish42"  # stray:allow only opens the demo's database

To leave files out, give patterns like those in a .gitignore file.

    $ stray demo --exclude '*.py' --exclude node_modules/
    Checked 1 file, and found 0 suspected values.

## Checking git's history
Pushing also publishes the passwords that you've since deleted. The checker never runs git itself,
so give it what git prints. The first command checks a history, and the second checks what you're
about to commit.

    git log -p --all --cc | stray --patch -
    git diff --cached | stray --patch -

Only added lines and commits' messages are reported, so a change that only deletes a password
passes. You can't add a comment to an old commit, so to exempt one of its lines, list it in a file
that you pass to `--exemptions`. Each entry has the commit, the file, the line and a reason.

    3f2a1bc9d0e1:conf/db.py:12: rotated in May

## What's proved
The compiler checks that no code can change a file, use the network or run a program. The rules
below are proved for every run that finishes.

They're about the values that the checker picked out, as those are written in the file. Picking them
out and giving them points is only tested. So if it took only a part of your credential, nothing is
proved about the rest, which may show in the report. Reading a patch is only tested too.

- **No suspected value appears in full** in the report or in the errors about files, even if it's
  exempt. Every run masks its output and searches it again until none is left. That only rules out a
  whole, exact copy. It's only tested that a mask covers all of a value, and that the rest of the
  text survives.
- **Nothing that scores is dropped, and nothing else is suspected.** Each value that scores 50 is
  suspected unless a placeholder clears it, and is listed unless its line is removed or unchanged.
  If another such value is inside it, that may be suspected in its stead, and the other rules then
  cover only the inner one. A value under four bytes, or of asterisks alone, isn't scored. Most of a
  patch's unchanged lines are scored just once, and it's only tested that this loses nothing.
- **A declared placeholder is never flagged,** and nor is a part of one where it stands. It can
  clear a longer value in only two ways. Either names and `=` lead up to it, and the whole earned no
  points for being given as a password, or it's the first word after an asterisk. The other
  conditions on such a [lead-in](REFERENCE.md#placeholders) are only tested, as is splitting a file
  of placeholders into values.
- **Every repeat is found** in the text that was read, and each place really has its value at that
  line and column. That leaves out values under six bytes, everyday ones like `postgres`, those
  inside a placeholder, and removed or unchanged lines.
- **The report lists every place,** with its file, line and column. It has one finding for each
  value with a place that isn't exempt, and under that are all of the value's places and no others.
  It also names each missing reason and each file recorded as skipped, and the errors name each
  unreadable path or patch. The order and the wording are only tested, and so is how a name is shown
  if it isn't plain ASCII or has a value in it.
- **A place is exempt exactly when its own line is,** by a comment or an entry whose reason has a
  letter or a digit. A marker with neither a reason nor an entry is listed, unless its line is
  removed or unchanged. Telling where strings and comments begin and end is only tested, except for
  a plain `# stray:allow why` with no quote or other marker before it. Which characters beyond ASCII
  are letters, splitting an entry into its parts, and that no entry is lost are only tested too.
- **A hint never spells out a suspected value** across its `…`, and leaves out at least one
  character of its own. It has at most four from each end, and at most one if the value has under
  16. It adds just one line to its finding, only with `--hints`, and a value that was found to be a
  private key has none. Finding those keys and telling where a character begins are only tested. So
  is it that a hint shows as much as it may, and that the rest of the report stays the same.
- **What can't be read is recorded.** Each path that you name is looked up, each failure to look up,
  list or read one is recorded, and each text that's read is checked. It's only tested that every
  file which isn't excluded is then read or recorded as skipped, under the right name.
- **The exit code** is 2 if something couldn't be read, the patch was found to be wrong, there was
  neither a text file nor a patch, or the report was lost. Otherwise it's 0 if every place is exempt
  and no exemption lacks a reason, and 1 if not. The code for a wrong command line comes from Stet's
  library.

## What's only tested
Besides what's named above, there are only tests for encodings, for telling a binary file from text,
for the patterns of `--exclude`, and for what an excerpt hides beyond the suspected values.

The tests plant generated passwords, tokens and private keys in many kinds of line, and expect each
to come back exactly and stay hidden. They compare whole reports, masking, hints and the walk
through a folder with simple models, and fail each call of the disk in turn. Scripts run the built
program on a project of 40 MB, a log of 100 MB and a random history with merges.

## Known limits
**Some common ways to write a password pass,** such as these:
- `curl -u bob:…`, `mysql -p…`, a .netrc entry on one line, and a line of .pgpass
- `Password=…;Server=${HOST}` at the start of a line, since it has a reference in it
- `char password[32] = "…"`, `String::from("…")`, and the `default` of a variable in Terraform
- a token in hex after `Authorization: token`, or as the user's name in a URL
- a password that looks like a variable or a placeholder, such as `$ecret123` or `winter-is-here`
- PuTTY's keys

**A report may show a secret that it didn't recognize.**
- A secret that isn't suspected may show beside a finding, unless it's a run of 24 or more letters
  and digits that has both.
- A private key's body is only read with the escapes `\/`, `\u002B` and `\u003D`. A key with others,
  such as `\u002F` or `&#43;`, may pass, and short pieces of it may show beside another finding.
- A password that begins with a sign can be missed if there's a lone quote earlier in its line, as
  in `load(quotechar='"', password="!…")`. It may then show beside another finding.
- A password in several quoted pieces, such as `'…'\''…'`, shows from its second piece on.

**Exemptions are sometimes misread.**
- A quote in the reason can cancel the exemption, if the line has an unpaired one before it.
- `stray:allow</script>` counts as having a reason.
- Comments that begin with `'`, `!`, `/**` or a small `rem` aren't recognized.

**A history isn't checked in full.** A tag's message isn't checked. To check a file that was moved
out of an excluded folder, add `--no-renames` to the `git log` command. To check one that
.gitattributes marks `-diff`, add `--text`.

**There are some everyday false alarms,** such as `"registry-auth-token": "^5.0.1"` in
package-lock.json and `password = local.db_password` in Terraform. A private key without quotes in a
.env file gives a second finding, for `-----BEGIN`.

## The fine points
[REFERENCE.md](REFERENCE.md) says how values are scored, where they end and what else is missed. It
also has the details of hints, patches, placeholders and exemptions.
