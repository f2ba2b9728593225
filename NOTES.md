# Notes

There are no open questions about the spec.

## Rules that must always hold
The known limits in README.md say where the program falls short of these.

1. **Values stay hidden.** No suspected value appears in full in anything that the checker prints:
   not in a line shown for another finding, a file's name, an exemption's reason or an error. That
   includes a value that's exempt, or only on a removed line.
2. **Excerpts hide more.** None shows any part of the body of a private key that was found, or of a
   run of 24 or more ASCII letters, digits, `+` and `/` that has both a letter and a digit in the
   whole line.
3. **A hint gives little away.** It never spells out a suspected value, its own or another, with a
   `…` inside it. It shows at most one character from each end of a value that has under 16, and a
   private key has none. Its line is all that `--hints` changes in the report or the exit code.
4. **What scores is reported.** A value that scores 50 is reported, or else one inside it is, unless
   I declared it or it's a placeholder with one of the lead-ins that REFERENCE.md lists. It's
   reported once, with every place where it appears, so I can replace it everywhere.
5. **A value is the password itself,** wherever REFERENCE.md says that a value ends.
6. **A placeholder clears itself, and nothing else.** One that I declared is never flagged. On the
   lines that REFERENCE.md describes, declaring the value that was reported clears the line, however
   long or random that value is. It never clears a different password or token, whether that's
   beside the placeholder, begins with it or contains it. There are two exceptions. The words after
   a label's placeholder are a remark, so declaring `open` clears `**Password:** open sesame`. And
   private keys that share the line which they're known by are one value.
7. **An exemption covers only its own line,** and only if it gives a reason of its own. An entry of
   `--exemptions` covers only its own line of its own commit.
8. **A patch is read like its files.** A new file has the same findings, lines and columns as on
   disk. A removed or unchanged line is never a place, so a change that only deletes a password
   passes. The value is still suspected, and is flagged where an added line, a message or a file has
   it.
9. **I'm never told that all is well** when a file or a patch couldn't be read.
10. **Checking changes none of my files,** and sends nothing anywhere.

## Other rules
### What the report shows
- "Any output" is meant literally. If a password is `admin`, that word is hidden in file names and
  in the report's own wording too, although a reader may guess it from the gap. A file's name isn't
  listed as a place.
- Where suspected values overlap, each is reported, unless another inside it scores as much. The
  inner one then stands for it.
- An excerpt also hides values that had 30 points in their favor, even if they aren't suspected.
  That leaves out a string with a plain name or none, if it has a setting such as `\ntoken=…` whose
  name counts for more without the escape's letter. The values in it are still hidden.
- The escapes that aren't part of a long run are JSON's, including `\/` and `\u00e9`, and those like
  `\x1b`. After any other backslash, and after `\\`, a run begins at once. Runs aren't hidden in a
  file's name or an exemption's reason.
- Columns count bytes of UTF-8. LF, CR LF and CR each end a line.
- A hint counts code points, so an accent that's written separately is a character of its own. Bytes
  that aren't UTF-8 count as one character for each `�` that an excerpt would show.
- A value has no hint if it's the line that a private key is known by, anywhere in what was read,
  even if its finding gives other reasons. Any other value has one, even an age key or a later line
  of a key that scores by its name.

### Placeholders
- A placeholder is declared only by an option, and has to match exactly. An empty one clears
  nothing. In a file of them, blank lines and those that begin with `#` are left out.
- Names and `=` aren't a lead-in in a URL's password, after `Bearer` or `Basic`, or in a line of a
  private key. Elsewhere, a name may be like a generated key if it's declared too.
- Asterisks only close a label if some opened it, so `password: ** abcd` is a different password
  from `abcd`. After a label, a `,` or `;` may follow a placeholder before the next space, and if
  it's in quotes, so may `.`, `:`, `!`, `?` or `)`. The placeholder may have spaces in it.
- A placeholder with a lead-in is listed as a repeat if all of it is suspected elsewhere.
- If a setting goes on after a string with a prefix, as in `PASSWORD=$'abcd'x9`, declaring the
  string doesn't clear it.

### Exemptions
- The marker has to begin a comment, outside any string, so a format without comments, such as JSON,
  needs `--exemptions`. The `//` of a URL doesn't begin one, and a longer word such as
  `stray:allow-file` isn't a marker. The comment is never part of the value before it, even with no
  space between them.
- A line's first marker decides, and its reason ends where the comment does. If it has no reason,
  that's a mistake even on a line with no finding.
- A dash, an emoji or a character that can't be seen isn't a reason. In text that isn't UTF-8, a
  byte from 0xc0 up counts as a letter.
- An entry's commit is exactly 12 hex digits in small letters. Its file's name ends at the first
  `:`, number and `:` that a blank follows, and its reason is all the rest of the line. If two
  entries name one line, the first gives the reason.
- `--exemptions` without `--patch` exempts nothing, but a wrong line in it still gives 2.

### Values and their names
- A value inside quotes ends at the closing quote at the latest, even after `:`. A doubled quote, as
  in `'PASSWORD=it''s'`, doesn't close them. In the middle of a line, `"Password=marmot77;x9"` gives
  `marmot77`, since it may be a connection string.
- A sign such as `;` or `>` doesn't end a value if it's in quotes, in a template such as
  `{{ key | quote }}`, or in the brackets of a value that begins with some, as in `<id>/<key>`.
  Spaces may come between the `=` and a value that such a sign ends.
- A reference's brackets are matched by counting, even those in quotes. If the reference begins in
  quotes, the matching bracket has to be in quotes too.
- A default that has a reference in it, or is a sentence with a digit, isn't taken whole. Its first
  word is scored by its variable's name, so `${PW:-abc1 $(date)}` gives `abc1`.
- Elements are read in every kind of file. Case and namespaces don't matter, so `x:Key` is a `key`
  attribute. Blanks or quotes around the text aren't part of it, but entities such as `&amp;` are.
- In YAML, `password: &abcd` is a password unless the next line is indented under it. An anchor
  that's named like a credential counts as a name too. A line that's commented out is read like any
  other. In braces, a `,` or `}` doesn't end a value inside `${…}`, `$(…)` or `{{…}}`.
- A word with signs that's alone in a file is read like any other line if it scores under 50 as a
  whole, as `{"password":"abcd"}` does, or if the file is source code. Its quotes are part of it.
- A URL's password ends at the last `@` before its path or its parameters. Those begin at `?name=`
  or `;name=` after a host or a port, so `//bob:1234?a=b@host` has no password. If the user's name
  is like a credential's, the excerpt may hide the host and the path too. A password with a `/` in
  it is only found after such a name, and gets no points for being in a URL.
- A `:` inside a token after `Bearer` gives no name a value, so `Bearer token:abc123` is one value.
- A `whsec_` token ends after its first `=` signs, even if a letter follows them.

### Escapes
- In JSON, a `\n` or `\r` in a string ends a value as the end of a line would. So a `,`, `;` or `\`
  before it is left out, and a bracket or a URL's `@` after it closes nothing. An element's value is
  its first line that isn't blank, but a value below its name, as in `"password: |\n  abcd"`, is
  missed. An excerpt hides a setting's later lines.
- A value whose name is straight after `\n`, `\r`, `\t` or `\\n` scores at least what it would with
  a space before the name. In any file, such a value ends at its string's next `\n` or `\r`, unless
  it has quotes of its own. Where a value has no name, the word just before it is read in that way
  too, but no other word near it is.
- In a key or a certificate, an escaped sign counts as one character, with any number of backslashes
  and in either case. A copy of a key's line that's escaped differently is a different value.

### Files
- UTF-16 is read if it has a byte-order mark. A file with a NUL in its first 8,000 bytes is binary.
- `--exclude` patterns start from each folder that's named, and never leave out a file that's named.
- A name that can't be looked up counts as unreadable, unless it's excluded both as a file and as a
  folder. So `--exclude cache` passes over it, but `--exclude cache/` doesn't.
- Folders named .git, .hg and .svn are left out, but not from a patch, since it's published.

### Patches
- Each hunk is read as the file was before it, in each parent, and as it is after. So an unchanged
  line's value is suspected if it scores either way, under the file's old name or its new one.
- A changed file counts as a word that's alone if its only hunk begins at line 1.
- A lone CR ends a line in a patch too, so later lines have higher numbers than git gives them. Only
  the CRs that the file's diff shows are counted.
- A renamed file is excluded by its new name, and a deleted one by its old name. A message is never
  excluded. An excluded file's lines aren't scored, but its diff still has to be whole.
- A file that's really named `(message)` is called `./(message)`, so that an entry can't cover both.
- A link's target and a submodule's `Subproject commit` line are checked as text.
- A commit's author, its notes, and the text after a hunk's `@@` aren't checked. With `--all`, the
  notes are checked as files of their own commits.
- A patch also counts as cut if it ends in a commit's header, or just before a file's first hunk, or
  if its last line has no line break. That line is still checked.
- A merge's hunk may count removed lines that git doesn't show. That's accepted, unless the patch
  ends with that hunk, where it looks the same as a cut.
