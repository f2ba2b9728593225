# stray

Checks your files for passwords and tokens before you publish them. It says where each one is and
why it's suspected, and keeps the value itself out of the report. It only reads the paths that you
give it and the current folder, and has no access to the network.

Build it with `stet build`, which writes tmp/main, and put that on your PATH as `stray`.

    $ mkdir demo
    $ echo 'password = "[REDACTED]"' > demo/settings.py
    $ echo 'Log in with [REDACTED].' > demo/notes.md
    $ stray demo
    Finding 1: score 70, in 2 places
      +55 its name says that it's a secret
      +15 it mixes letters and digits
      demo/settings.py:1:13: password = "********"
      It also appears at:
      demo/notes.md:1:13: Log in with ********.

    Checked 2 files, and found 1 suspected value.

Name any files and folders, or none for the current folder. The exit code is 0 if all is well, 1 if
there's something to mend, and 2 if the check is incomplete or the command line is wrong.

An excerpt also masks each run of 24 or more ASCII letters, digits, `+` and `/` that has both a
letter and a digit, such as the secret key after an AWS key's ID. A URL's `//` and an escape such as
`\n` aren't part of a run. That makes no finding, and **a shorter secret beside a finding may still
show.**

## Telling which credential to revoke
A provider's console lists tokens by their first and last few characters. `--hints` shows those on
one more line of each finding, and changes nothing else, so excerpts keep their masks.

    $ stray demo --hints
    Finding 1: score 70, in 2 places
      It looks like s…2
      +55 its name says that it's a secret
      +15 it mixes letters and digits
      demo/settings.py:1:13: password = "********"
      It also appears at:
      demo/notes.md:1:13: Log in with ********.

    Checked 2 files, and found 1 suspected value.

A value of 16 characters or more shows four from each end, as in `ghp_…9xQ2`, and a shorter one
shows one. That may still help someone to guess a password, so take care who sees such a report. A
tab is shown as a space, and a control character or a byte that isn't UTF-8 as `�`. A private key
has no hint, and nor do the places under `Exempted`.

No hint shows a whole value:
- A long value only shows one from each end too if its ends would spell another suspected value, as
  `Pass…1234` would if `Pass1234` is a password.
- If even those two would be a whole value, the hint is only `…`.
- Another suspected value that's inside a hint is masked, as in `********…rmot`.

## Checking git's history
Pushing publishes a password that you've since deleted. To check for that, give `--patch` what git
prints, in a file or as `-` for standard input. The checker never runs git itself.

    git log -p --all --cc | stray --patch -
    git diff --cached | stray --patch -

Paths that you name are checked too, and come first in the report. The current folder is only
checked if you name it.

- **An added line** is checked as a line of its file, and its place reads
  `3f2a1bc9d0e1:conf/db.py:12:13:`, or begins with `(patch)` if there's no commit. In a merge, a
  line is only added if it's new to every parent. A commit's message is checked as a file named
  `(message)`. A binary file that's added or changed is listed as not checked.
- **Removed and unchanged lines** are scored, but are never places, so a change that only deletes a
  password passes. That value is still hidden, and flagged wherever an added line, a message or a
  named file repeats it.
- **The rest of a changed file isn't seen.** A line is only read among the others in its hunk. So a
  private key's header or a script's `#!` that the diff doesn't show has no effect, and a file
  that's only renamed isn't checked under its new name.
- **The check is incomplete** if the patch can't be read, has no file's diff, is cut inside a hunk,
  or has a line that git wouldn't print there by default. Colors and other prefixes than `a/` and
  `b/` count as that. What came before is still checked. A cut outside a hunk may not show, so in a
  script, use `set -o pipefail`.

## When it's a false alarm
- **Declare a placeholder.** That value is then never flagged, anywhere. For a list, pass
  `--placeholders FILE`, with one on each line.

      stray demo --placeholder [REDACTED]

  A longer value that contains it is still flagged, unless it has one of two lead-ins:
  - **Only one or more names, each followed by `=`,** as in `- "API_KEY=[REDACTED]"` or
    `--from-literal=password=[REDACTED]`. A name is made of ASCII letters, digits, `_`, `-` and
    `.`. That doesn't count if the whole value is given to a name like `password` or `token`, or if
    one of the names would be flagged alone in quotes, since the rest may then be a password.
  - **The one or two asterisks that close a label, and a space,** as in `**Password:** [REDACTED]`.
    The placeholder has to be the next word, bare or in quotes or backticks. A remark may follow it.
    Any words count as a remark unless they score by themselves, so declaring `open` clears
    `**Password:** open sesame`.

- **Exempt a line,** by a comment on it that gives a reason. The same value on another line is still
  flagged. The report lists each exempt place with its reason. That ends at a `#` or `//` with a
  blank on each side, so `# stray:allow # noqa` has none. But `#1234 demo` is a reason, and so
  `# stray:allow #noqa` is exempt.

      password = "[REDACTED]"  # stray:allow only opens the demo's database

- **Exempt a line of an old commit,** which can't be edited, by an entry in the file that you pass
  to `--exemptions`. It takes the place of any comment there, and its reason needs a letter or a
  digit. Blank lines, lines that begin with `#` and entries for lines that aren't in the patch are
  passed over. Any other line gives exit code 2, and no report.

      3f2a1bc9d0e1:conf/db.py:12: rotated in May

- **Leave files out,** by patterns like those in a .gitignore file. Your own .gitignore isn't used,
  since an archive or an image may include what git ignores. In a patch, they match from the
  project's top.

      stray demo --exclude '*.py' --exclude node_modules/

## How values are scored
Quoted strings and assignments are scored, and so is anything with a credential's shape. A value is
suspected at 50 points.

| Sign | Points |
|-|-:|
| A line of a private key | 100 |
| A known prefix, such as `ghp_`, `AKIA` or `sk_live_` | 80 |
| The password in a URL, or what follows `Bearer` or `Basic` | 60, 50 |
| A name like `password` or `api_key`, like `token`, or like `key` | 55, 35, 20 |
| Such a word nearby | 20 |
| Long and random, random or complex, or a mix of letters and digits | 50, 30, 15 |
| An obvious placeholder, such as `changeme`, or a reference, such as `${DB_PASSWORD}` | -100 |
| A checksum, a path or a URL | -60 |
| A sentence, a public name such as `client_id`, or a piece of a certificate | -30 |

The scoring is a good guess, so a clean report isn't a guarantee. It misses a plain password with
nothing to mark it, a value under four bytes, and a copy that's encoded or split up. It doesn't look
in binary files or through links inside a folder. Those are listed in the report as not checked, and
don't change the exit code. That includes a text file that's taken for binary, such as one in UTF-16
with no byte-order mark, or in a patch, any that git calls binary.

A password under six bytes, or an everyday one such as `postgres`, is listed only where it scores.
Its repeats are hidden, but not listed.

Where a value has two names, the one that gives more decides, even if the other says that it's
harmless. So a long random value is flagged in `<string name="client_id">` or `CHECKSUM=${1:-…}`,
although it passes as `client_id = …`.

A name straight after `\n`, `\r` or `\t`, as in `"[default]\napi_key=…"`, is read with that letter
or without it, whichever gives more.

A private key is reported, declared and exempted by its first line of base64, or for OpenSSH its
second. Keys that share that line, as DH keys may, are one finding, and declaring one clears them
all. In a key's body, JSON's `\/`, `\u002B` and `\u003D` count as `/`, `+` and `=`, and the value is
the line as it's written. A key with other escapes, such as `\u002F` or `&#43;`, is only found if 40
characters in a row have none. So such a key may pass, and short pieces of it may show beside
another finding.

It only knows the syntax that's described here, so it also misses some passwords that have a name:
- in quotes that never close, or that end in a backslash
- wrapped in `[…]` or `{…}`, or with a word such as `a` or `the` between spaces
- alone in a file such as db_password.txt, if it has a space, or a `=` that isn't base64's padding
- in an element that spans lines, or that's named only by the one around it

For the same reason, it may take syntax for a password or a part of one. That happens with YAML's
tags and aliases, as in `password: *shared`, and in a mapping whose braces span lines.

It holds all the text in memory. On four cores, 150 MB of source in 10,000 files takes about four
seconds. A patch of 100 MB takes two to four.

## Where a value ends
A value in quotes of its own ends at its closing quote, which isn't a doubled one as in `'it''s'`.
A prefix makes no difference in `N'…'`, `L"…"`, `u8"…"`, `r#"…"#`, `$'…'` or Python's `b'…'`. A
value without quotes ends like this:

- **A setting that begins its line** runs to the end of the line, without a comment. Straight after
  `=`, it ends at a space if it has four bytes by then or is a variable such as `$PW`, as in
  `PASSWORD=[REDACTED] ./run`.
- **After a label such as `**Password:**` or `__Password:__`,** the value begins after the closing
  marks. A remark in brackets, or after `,` or `;`, isn't part of a value that's one word or one
  string.
- **In a setting that's inside quotes,** such as `- "PASSWORD=[REDACTED]"`, the closing quote and
  what follows it aren't part of the value.
- **A value that begins with `$(` or `${`** doesn't end before the matching bracket, if that's on
  its line. It's then judged as it would be in double quotes.
- **A default** runs to its closing brace, without any quotes of its own. That's where a setting's
  value is `${X:-[REDACTED]}` or `${X:=[REDACTED]}`, bare, quoted or nested. It's scored by the
  setting's name or a variable's, whichever gives more.
- **An element's text** is a value if the element opens and closes on one line, without any CDATA
  wrapper. It's scored by the element's name or its `name` or `key` attribute, whichever gives more.
- **In a file whose name ends in `.yml` or `.yaml`,** an anchor such as `&pw` isn't part of the
  value that follows it. In a mapping in braces on one line, a value ends at `,` or `}`, and is
  scored as it would be on a line of its own. Outside braces, `password: [REDACTED], x9` is one
  value.
- **In a file whose name ends in `.json` or `.ipynb`,** a `\n` or `\r` in a string ends a value, as
  in `"PASSWORD=[REDACTED]\n"`. `\\n` is a backslash and a letter, and ends no setting.
- **A word that's alone in a file** such as db_password.txt is the value, whatever signs it has
  besides `=`. It's scored by the file's name.
- **The password in a URL** ends at its `@`, whatever the user is called. So in
  `https://x-access-token:[REDACTED]@github.com/a/b`, it's `[REDACTED]`.
- **A token after `Bearer`** is made of letters, digits and `-_.~+/=`. It also goes on through each
  `!`, `%`, `|` or `:` that has a letter or a digit on both sides, as in `12|[REDACTED]`.
- **A `whsec_` token** takes in `+`, `/` and any closing `=`.
- **In a shell script,** a value after `=` that's outside all quotes also ends at the first `;`,
  `&`, `|`, `)` or `>` that has no backslash before it. That's a file whose name ends in `.sh`,
  `.bash` or `.zsh`, or whose first line begins with `#!` and names `sh`, `bash` or `zsh`.
- **In other files,** such a value also ends at a `;` that has a space or a tab after it. So
  `PASSWORD=sword;fish42` in a .env file is one value.

Those last two rules don't apply if they'd leave fewer than four bytes, unless those are a `$` with
a name or a digit, as in `PASSWORD=$1; shift`. Where one of them ends a value, the excerpt hides
what follows too, since it may belong to the password.

Elsewhere, as in a sentence, where a value ends is a guess. There, and in the middle of a command,
it's taken to end at a space, a quote, a backslash or punctuation such as `,`, `;` or `&` at the
latest. The excerpt hides the rest of the word too.

Without quotes, a `=`, `:` or `>` that begins a password may be taken for part of the operator, and
a `,` or `;` that ends the line is left out. A password that begins with `\` is missed.

After `=`, a password with spaces is only sure to be taken whole in quotes of its own, as in
`PASSWORD="open sesame"`. So `- "PASSWORD=open sesame"` gives `open`, since the rest may be a
command, and the password's later words may show where it's repeated.

## What's proved
The proofs are about runs that finish. Two gaps apply to all of them:
- **Picking values out of a line is only tested,** and so are the points that each earns. A "value"
  below is what the checker picked out, as it's written there, with any escapes. If that's only a
  part of your credential, nothing is proved about the rest, which may show in the report.
- **Reading a patch is only tested.** That's which commit, file and number a line has, whether it's
  added, and whether the patch is cut or has a wrong line.

These are the rules:

- **Nothing that scores is dropped.** Each value that scores 50 is suspected and has a place, unless
  it's a declared placeholder, a part of one, or one with a lead-in. If another such value is inside
  it, the inner one may be suspected in its stead, and the rules below then cover only that one. On
  a removed or unchanged line, a value is suspected in the same way, but has no place. A value under
  four bytes, or of asterisks alone, isn't scored. Most unchanged lines are scored once, and not
  both before and after the change. That this loses nothing is only tested.
- **A lead-in lets off only two kinds of value.** One ends with `=` and a placeholder, has only
  names and `=` before that, and earned no points for a name like `password` or `token`, as a URL's
  password, for following `Bearer` or `Basic`, or as a private key. The other comes after an
  asterisk, and begins with a placeholder, or a quote and one. If it goes on, that's with a blank, a
  quote, `,` or `;`. The other conditions above, and that a value which meets them all is cleared,
  are only tested.
- **Nothing else is suspected.** Each suspected value scored 50 somewhere, outside any placeholder.
- **No suspected value appears in full** in the report or in the errors about files, even if it's
  exempt. Every run masks its output and searches it again until none is left, and nothing else is
  printed once the files are being read. The proof only rules out a whole, exact copy. It's only
  tested that a mask covers all of a value, even one that has a tab or is at the cut end of an
  excerpt, and that the rest of the text survives.
- **A hint never spells out a value.** It's made of its value's start and end, which don't spell
  another suspected value across the `…`. It has at most four characters from each end, and at most
  one if the value has under 16. It leaves out at least one, but that may be easy to guess. Telling
  where a character begins is only tested. So is it that a hint has no fewer than it may, and how
  they're shown.
- **A hint adds just one line to its finding,** straight under the heading, and only with `--hints`.
  Every finding then has one, unless its value was found to be a private key. Finding those keys is
  only tested, and so is it that the rest of the report stays the same.
- **A declared placeholder is never flagged,** and nor is a part of one where it stands. Each
  `--placeholder` counts, and so does each value read from a `--placeholders` file. Splitting that
  file into values is only tested.
- **Every repeat is found.** Once a value is suspected, each place where it appears in the text that
  was read is collected, unless it's inside a declared placeholder, under six bytes, an everyday
  word like `postgres`, or on a removed or unchanged line. Each place really has its value at that
  line and column, and none is on such a line.
- **The report has a line for every place,** which begins with its file, line and column. It has one
  finding for each value with a place that isn't exempt, and no others. Under a finding's heading
  are all of that value's places, and no other value's. It also has a line that names each missing
  reason and each file recorded as skipped, and the errors have one for each unreadable path or
  patch. That's what is printed, after masking. The lines' order, the rest of their wording, and how
  a name is shown if it isn't plain ASCII or has a value in it, are only tested.
- **A place is exempt exactly when its own line is,** by a comment or by an entry.
  - A comment counts if the line's first marker has a letter or a digit after it, before the comment
    closes. A marker has to begin a comment, outside any string. If it gives no reason and there's
    no entry, the line is listed as lacking one, unless it's removed or unchanged.
  - Telling where strings and comments begin and end is only tested, and so is which characters
    beyond ASCII are letters. One form is proved without that, where no quote or other `stray:allow`
    comes before it: `# stray:allow why` counts, and `# stray:allow # noqa` and
    `# stray:allow // noqa` lack a reason. That leaves out a comment after a password in quotes.
  - An entry counts if the line is in a patch, and the entry names its commit, file and number. Each
    entry comes from a line of the `--exemptions` file, and has a letter or a digit in its reason.
    Splitting that line into its parts, and that no entry is lost, are only tested.
- **What can't be read is recorded.** Each path that you name is looked up, every failure to look
  up, list or read a path is recorded, and each text that's read is checked. No other path is called
  unreadable, except one that's missing or is neither a file nor a folder. It's only tested that
  every file you name, or that's in a folder and isn't excluded, is then read or recorded as
  skipped, and that it's given the right name.
- **The exit code** is 2 if a path couldn't be read, the patch couldn't be read or was found to be
  wrong, there was neither a text file nor a patch, or the report was lost. It's also 2 if the
  placeholders or the exemptions couldn't be read. Otherwise it's 0 if every place is exempt and no
  exemption lacks a reason, and 1 if not. The code for a wrong command line comes from Stet's
  library.

The compiler also checks that no code can change a file, use the network or run a program.

## What's only tested
Besides what's named above: where a value ends, encodings, telling a binary file from text, the
patterns of `--exclude`, and what an excerpt hides beyond the suspected values themselves. That
includes long runs and the rest of a private key's body.

Generated passwords are planted in many kinds of line, and have to come back exactly. Exempting such
a line has to leave the repeats flagged. Generated keys are planted too. Declaring one has to clear
its line, and leave a password that contains it or is beside it flagged. A default, an element's
text, a string with a prefix and a value in YAML each have to score what a plain setting does. Whole
reports, with hints and without, masking, the characters of a hint and the walk through a folder are
each compared with a model, on generated input. One test fails each call of the disk in turn, and
the built program is run on a project of 40 MB.

Generated private keys are written in each of JSON's ways, and no excerpt may have a character of
their bodies. Generated tokens with signs in them have to be masked whole, and stay flagged
whichever start of them is declared. The long runs that an excerpt hides are compared with those
that a generated line was built from. A name after an escape has to score as much as it does after a
space.

A generated file has to have the same places in a patch as on disk, and the report on a generated
log with entries is compared with a model. The built program is run on what git prints for a random
history with merges, and on a log of 100 MB.
