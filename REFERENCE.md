# The fine points

[README.md](README.md) says how to use stray, where it falls short, and what's proved. This page has
the details, for when you want to know why a line was or wasn't flagged.

## How values are scored
Quoted strings and assignments are scored, and so is anything with a credential's shape. A value is
suspected at 50 points.

| Sign | Points |
|-|-:|
| A line of a private key | 100 |
| A known prefix, such as `ghp_`, `AKIA` or `sk_live_` | 80 |
| The password in a URL, or what follows `Bearer` or `Basic` | 60, 50 |
| A name like `password` or `api_key`, like `token`, or like `key` | 55, 35, 20 |
| Such a word nearby | 20 |
| Long and random, random or complex, or a mix of letters and digits | 50, 30, 15 |
| An obvious placeholder, such as `changeme`, or a reference, such as `${DB_PASSWORD}` | -100 |
| A checksum, a path or a URL | -60 |
| A sentence, a public name such as `client_id`, or a piece of a certificate | -30 |

A password under six bytes, or an everyday one such as `postgres`, is listed only where it scores.
Its repeats are hidden, but not listed.

Where a value has two names, the one that gives more decides, even if the other says that it's
harmless. So a long random value is flagged in `<string name="client_id">` or `CHECKSUM=${1:-…}`,
although it passes as `client_id = …`.

A name straight after `\n`, `\r` or `\t`, as in `"[default]\napi_key=…"`, is read with that letter
or without it, whichever gives more.

A private key is reported, declared and exempted by its first line of base64, or for OpenSSH its
second. Keys that share that line, as DH keys may, are one finding, and declaring one clears them
all. In a key's body, JSON's `\/`, `\u002B` and `\u003D` count as `/`, `+` and `=`, and the value is
the line as it's written. A key with other escapes, such as `\u002F` or `&#43;`, is only found if 40
characters in a row have none.

## What isn't found
The scoring misses a plain password with nothing to mark it, a value under four bytes, and a copy
that's encoded or split up.

The checker doesn't look in binary files, or through links inside a folder. The report lists those
as not checked, and they don't change the exit code. That includes a text file that's taken for
binary, such as one in UTF-16 with no byte-order mark, or in a patch, any that git calls binary.

It only knows the syntax that's described below, so it also misses some passwords that have a name:
- in quotes that never close, or that end in a backslash
- wrapped in `[…]` or `{…}`, or with a word such as `a` or `the` between spaces
- alone in a file such as db_password.txt, if it has a space, or a `=` that isn't base64's padding
- in an element that spans lines, or that's named only by the one around it

For the same reason, it may take syntax for a password or a part of one. That happens with YAML's
tags and aliases, as in `password: *shared`, and in a mapping whose braces span lines.

## Where a value ends
A value in quotes of its own ends at its closing quote, which isn't a doubled one as in `'it''s'`.
A prefix makes no difference in `N'…'`, `L"…"`, `u8"…"`, `r#"…"#`, `$'…'` or Python's `b'…'`. A
value without quotes ends like this:

- **A setting that begins its line** runs to the end of the line, without a comment. Straight after
  `=`, it ends at a space if it has four bytes by then or is a variable such as `$PW`, as in
  `PASSWORD=[REDACTED] ./run`.
- **After a label such as `**Password:**` or `__Password:__`,** the value begins after the closing
  marks. A remark in brackets, or after `,` or `;`, isn't part of a value that's one word or one
  string.
- **In a setting that's inside quotes,** such as `- "PASSWORD=[REDACTED]"`, the closing quote and
  what follows it aren't part of the value.
- **A value that begins with `$(` or `${`** doesn't end before the matching bracket, if that's on
  its line. It's then judged as it would be in double quotes.
- **A default** runs to its closing brace, without any quotes of its own. That's where a setting's
  value is `${X:-[REDACTED]}` or `${X:=[REDACTED]}`, bare, quoted or nested. It's scored by the
  setting's name or a variable's, whichever gives more.
- **An element's text** is a value if the element opens and closes on one line, without any CDATA
  wrapper. It's scored by the element's name or its `name` or `key` attribute, whichever gives more.
- **In a file whose name ends in `.yml` or `.yaml`,** an anchor such as `&pw` isn't part of the
  value that follows it. In a mapping in braces on one line, a value ends at `,` or `}`, and is
  scored as it would be on a line of its own. Outside braces, `password: [REDACTED], x9` is one
  value.
- **In a file whose name ends in `.json` or `.ipynb`,** a `\n` or `\r` in a string ends a value, as
  in `"PASSWORD=[REDACTED]\n"`. `\\n` is a backslash and a letter, and ends no setting.
- **A word that's alone in a file** such as db_password.txt is the value, whatever signs it has
  besides `=`. It's scored by the file's name.
- **The password in a URL** ends at its `@`, whatever the user is called. So in
  `https://x-access-token:[REDACTED]@github.com/a/b`, it's `[REDACTED]`.
- **A token after `Bearer`** is made of letters, digits and `-_.~+/=`. It also goes on through each
  `!`, `%`, `|` or `:` that has a letter or a digit on both sides, as in `12|[REDACTED]`.
- **A `whsec_` token** takes in `+`, `/` and any closing `=`.
- **In a shell script,** a value after `=` that's outside all quotes also ends at the first `;`,
  `&`, `|`, `)` or `>` that has no backslash before it. That's a file whose name ends in `.sh`,
  `.bash` or `.zsh`, or whose first line begins with `#!` and names `sh`, `bash` or `zsh`.
- **In other files,** such a value also ends at a `;` that has a space or a tab after it. So
  `PASSWORD=sword;fish42` in a .env file is one value.

Those last two rules don't apply if they'd leave fewer than four bytes, unless those are a `$` with
a name or a digit, as in `PASSWORD=$1; shift`. Where one of them ends a value, the excerpt hides
what follows too, since it may belong to the password.

Elsewhere, as in a sentence, where a value ends is a guess. There, and in the middle of a command,
it's taken to end at a space, a quote, a backslash or punctuation such as `,`, `;` or `&` at the
latest. The excerpt hides the rest of the word too.

Without quotes, a `=`, `:` or `>` that begins a password may be taken for part of the operator, and
a `,` or `;` that ends the line is left out. A password that begins with `\` is missed.

After `=`, a password with spaces is only sure to be taken whole in quotes of its own, as in
`PASSWORD="open sesame"`. So `- "PASSWORD=open sesame"` gives `open`, since the rest may be a
command, and the password's later words may show where it's repeated.

## What an excerpt hides
Besides the suspected values, an excerpt masks each run of 24 or more ASCII letters, digits, `+` and
`/` that has both a letter and a digit, such as the secret key after an AWS key's ID. A URL's `//`
and an escape such as `\n` aren't part of a run. Such a run makes no finding.

## Hints
A value of 16 characters or more shows four from each end, as in `ghp_…9xQ2`, and a shorter one
shows one. A tab is shown as a space, and a control character or a byte that isn't UTF-8 as `�`. A
private key has no hint, and nor do the places under `Exempted`. Excerpts keep their masks.

No hint shows a whole value:
- A long value only shows one from each end too if its ends would spell another suspected value, as
  `Pass…1234` would if `Pass1234` is a password.
- If even those two would be a whole value, the hint is only `…`.
- Another suspected value that's inside a hint is masked, as in `********…rmot`.

## Patches
`--patch` takes a file, or `-` for standard input. Paths that you name are checked too, and come
first in the report. The current folder is only checked if you name it.

- **An added line** is checked as a line of its file, and its place reads
  `3f2a1bc9d0e1:conf/db.py:12:13:`, or begins with `(patch)` if there's no commit. In a merge, a
  line is only added if it's new to every parent. A commit's message is checked as a file named
  `(message)`. A binary file that's added or changed is listed as not checked.
- **Removed and unchanged lines** are scored, but are never places, so a change that only deletes a
  password passes. That value is still hidden. Unless it's a short or everyday one, it's also
  flagged wherever an added line, a message or a named file repeats it.
- **The rest of a changed file isn't seen.** A line is only read among the others in its hunk. So a
  private key's header or a script's `#!` that the diff doesn't show has no effect, and a file
  that's only renamed isn't checked under its new name.
- **The check is incomplete** if the patch can't be read, has no file's diff, is cut inside a hunk,
  or has a line that git wouldn't print there by default. Colors and other prefixes than `a/` and
  `b/` count as that. What came before is still checked. A cut outside a hunk may not show, so in a
  script, use `set -o pipefail`.

## Placeholders
A longer value that contains a placeholder is still flagged, unless it has one of two lead-ins:
- **Only one or more names, each followed by `=`,** as in `- "API_KEY=[REDACTED]"` or
  `--from-literal=password=[REDACTED]`. A name is made of ASCII letters, digits, `_`, `-` and
  `.`. That doesn't count if the whole value is given to a name like `password` or `token`, or if
  one of the names would be flagged alone in quotes, since the rest may then be a password.
- **The one or two asterisks that close a label, and a space,** as in `**Password:** [REDACTED]`.
  The placeholder has to be the next word, bare or in quotes or backticks. A remark may follow it.
  Any words count as a remark unless they score by themselves, so declaring `open` clears
  `**Password:** open sesame`.

## Exemptions
A comment may begin with `#`, `//`, `/*`, `--`, `<!--`, `;`, `%`, `(*` or `REM`. The report lists
each exempt place with its reason. That ends at a `#` or `//` with a blank on each side, so
`# stray:allow # noqa` has none. But `#1234 demo` is a reason, and so `# stray:allow #noqa` is
exempt.

An entry of `--exemptions` takes the place of any comment on its line, and its reason needs a letter
or a digit. Blank lines, lines that begin with `#` and entries for lines that aren't in the patch
are passed over. Any other line gives exit code 2, and no report.

## Leaving files out
Your own .gitignore isn't used, since an archive or an image may include what git ignores. In a
patch, the patterns of `--exclude` match from the project's top.

## Speed
The checker holds all the text in memory. On four cores, 150 MB of source in 10,000 files takes
about four seconds. A patch of 100 MB takes two to four.
