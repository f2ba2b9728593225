# Notes

## Open questions about the spec
- **Whether a comment without a blank on each side ends a reason.** It doesn't, so that `#1234 demo`
  is one. That leaves `# stray:allow #noqa` exempt (rule 3). The other choice is to end a reason at
  any `#` that no digit follows.
- **Whether a name that says a value is harmless should outweigh a plain one.** The name that gives
  more decides, so a long random value is flagged in `<string name="client_id">` or
  `CHECKSUM=${1:-…}`, although it passes as `client_id = …`. The other choice is to pass over a
  plain name where there's another.

## Rules that must always hold
1. No suspected value appears in full in anything that the checker prints: not in a line shown for
   another finding, a file's name, an exemption's reason or an error.
2. A placeholder that I declared is never flagged.
3. An exemption covers only the line that it's on, and only if it gives a reason of its own.
4. A value is reported once, with every place where it appears, so I can replace it everywhere.
5. I'm never told that all is well when a file couldn't be read.
6. Checking changes none of my files, and sends nothing anywhere.
7. Where README.md says that a value ends, the suspected value is the password itself. A declared
   placeholder isn't flagged there, but a longer value that begins with it is.
8. A value that scores 50 is reported, or else one inside it is, unless I declared it or it's a
   placeholder with one of the lead-ins that README.md lists.
9. On the lines that README.md gives for a placeholder, declaring the value that was reported clears
   the line, however long or random that value is.
10. Declaring a placeholder never clears a different password, whether it's beside the placeholder
    or contains it. There are two exceptions. The words after a label's placeholder are a remark, so
    declaring `open` clears `**Password:** open sesame`. And private keys that share the line which
    they're known by are one value, so declaring one clears the others.

## Other rules
- "Any output" is meant literally. If a password is `admin`, that word is hidden in file names and
  in the report's own wording too, although a reader may guess it from the gap.
- A placeholder is declared only by an option, and never by a comment in a checked file.
- A format without comments, such as JSON, can't have exemptions.
- A marker with no reason is a mistake even on a line with no finding, and the exit code is 1.
- The marker has to begin a comment, outside any string. Its reason ends where the comment does.
  The `//` of a URL doesn't begin one, and a longer word such as `stray:allow-file` isn't a marker.
- A dash, an emoji or a character that can't be seen isn't a reason. In text that isn't UTF-8, a
  byte from 0xc0 up counts as a letter.
- A line's first marker decides. So a later one with no reason isn't listed, and a later one with a
  reason doesn't mend the first.
- An exempt value is still suspected, so it's hidden, and its repeats on other lines are flagged.
  An exemption's comment is never part of the value before it, even with no space between them.
- A placeholder has to match exactly. What's inside one isn't flagged. An empty one clears nothing.
- `Tulip42=` and a placeholder is still flagged as a URL's password, after `Bearer` or `Basic`, or
  as a line of a private key, since there it's a different password (rule 10).
- A name before a placeholder may be like a generated key if it's declared too.
- Asterisks only close a label if some opened it, so `password: ** abcd` is a different password
  from `abcd`. After a label, a `,` or `;` may follow a placeholder before the next space, and if
  it's in quotes, so may `.`, `:`, `!`, `?` or `)`. The placeholder may have spaces in it.
- A placeholder with a lead-in is still listed as a repeat if all of it is suspected elsewhere
  (rule 4).
- In a file of placeholders, blank lines and those that begin with `#` are left out.
- A value inside quotes never takes in the closing quote, even after `:`. A doubled quote, as in
  `'PASSWORD=it''s'`, doesn't close them.
- That quote is only the latest that the value can end. In the middle of a line,
  `"Password=marmot77;x9"` gives `marmot77`, since it may be a connection string.
- A sign such as `;` or `>` doesn't end a value if it's in quotes, in a template such as
  `{{ key | quote }}`, or in the brackets of a value that begins with some, as in `<id>/<key>`.
  Spaces may come between the `=` and a value that such a sign ends.
- A reference's brackets are matched by counting, even those in quotes. If the reference begins in
  quotes, the matching bracket has to be in quotes too.
- A default that has a reference in it, or is a sentence with a digit, isn't taken whole. Its first
  word is still scored by its variable's name, so `${PW:-abc1 $(date)}` gives `abc1`.
- Elements are read in every kind of file. Case and namespaces don't matter, so `x:Key` is a `key`
  attribute. Blanks or quotes around the text aren't part of it, but entities such as `&amp;` are.
- If a setting goes on after a string with a prefix, as in `PASSWORD=$'abcd'x9`, declaring the
  string doesn't clear it.
- In YAML, `password: &abcd` is a password unless the next line is indented under it. An anchor
  that's named like a credential counts as a name too. A line that's commented out is read like any
  other. In braces, a `,` or `}` doesn't end a value inside `${…}`, `$(…)` or `{{…}}`.
- A word with signs that's alone in a file is read like any other line if it scores under 50 as a
  whole, as `{"password":"abcd"}` does, or if the file is source code. Its quotes are part of it.
- A URL's password ends at the last `@` before its path or its parameters. Those begin at `?name=`
  or `;name=` after a host or a port, so `//bob:1234?a=b@host` has no password. If the user's name
  is like a credential's, the excerpt may hide the host and the path too. A password with a `/` in
  it is only found after such a name, and gets no points for being in a URL.
- Where suspected values overlap, each is reported, unless another inside it scores as much. The
  inner one then stands for it.
- An excerpt also hides values that had 30 points in their favor, even if they aren't suspected.
- A value in a file's name is hidden, but isn't listed as a place.
- Columns count bytes of UTF-8. LF, CR LF and CR each end a line.
- UTF-16 is read if it has a byte-order mark. A file with a NUL in its first 8,000 bytes is binary.
- Skipping a link doesn't change the exit code. Having no file to check gives 2.
- `--exclude` patterns start from each folder that's named, and never leave out a file that's named.
- A name that can't be looked up counts as unreadable, unless it's excluded both as a file and as a
  folder. So `--exclude cache` passes over it, but `--exclude cache/` doesn't.
- Folders named .git, .hg and .svn are left out.
