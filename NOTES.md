# Notes

## Open questions about the spec
- **Should other escapes count in a key's body?** Only `\/`, `\u002B` and `\u003D` were asked for,
  and findings were to stay the same on other input. So a short key that writes `/` as `\u002F`, or
  `+` as `&#43;`, can still pass. If another finding is on its line, pieces of it under 24
  characters can show, although no excerpt was to show any of a key's body. Reading those escapes
  would mend both.

## Rules that must always hold
1. No suspected value appears in full in anything that the checker prints: not in a line shown for
   another finding, a file's name, an exemption's reason or an error. That includes a value that's
   only on a removed line. Nor does a hint spell one out, its own or another, with a `…` inside it.
2. A placeholder that I declared is never flagged.
3. An exemption covers only the line that it's on, and only if it gives a reason of its own. An
   entry of `--exemptions` covers only its own line of its own commit.
4. A value is reported once, with every place where it appears, so I can replace it everywhere.
5. I'm never told that all is well when a file or a patch couldn't be read.
6. Checking changes none of my files, and sends nothing anywhere.
7. Where README.md says that a value ends, the suspected value is the password itself. A declared
   placeholder isn't flagged there, but a longer value that begins with it is.
8. A value that scores 50 is reported, or else one inside it is, unless I declared it or it's a
   placeholder with one of the lead-ins that README.md lists.
9. On the lines that README.md gives for a placeholder, declaring the value that was reported clears
   the line, however long or random that value is.
10. Declaring a placeholder never clears a different password, whether it's beside the placeholder
    or contains it. There are two exceptions. The words after a label's placeholder are a remark, so
    declaring `open` clears `**Password:** open sesame`. And private keys that share the line which
    they're known by are one value, so declaring one clears the others.
11. A new file whose text is in a patch has the same findings, lines and columns as on disk.
12. A removed or unchanged line is never a place, so a change that only deletes a password passes.
    The value is still suspected, and is flagged where an added line, a message or a file has it.
13. `--hints` only adds a line under a finding's heading, and none for a private key. The rest of
    the report and the exit code are the same as without it.
14. No excerpt shows any part of the body of a private key that was found, or of a run of 24 or more
    ASCII letters, digits, `+` and `/` that has both a letter and a digit in the whole line.
15. Declaring the start of a token never clears the whole token, where README.md says that it ends.
16. A hint shows at most one character from each end of a value that has under 16.

## Other rules
- "Any output" is meant literally. If a password is `admin`, that word is hidden in file names and
  in the report's own wording too, although a reader may guess it from the gap.
- A placeholder is declared only by an option, and never by a comment in a checked file.
- A format without comments, such as JSON, can only have exemptions by `--exemptions`.
- A marker with no reason is a mistake even on a line with no finding, and the exit code is 1.
- The marker has to begin a comment, outside any string. Its reason ends where the comment does.
  The `//` of a URL doesn't begin one, and a longer word such as `stray:allow-file` isn't a marker.
- A dash, an emoji or a character that can't be seen isn't a reason. In text that isn't UTF-8, a
  byte from 0xc0 up counts as a letter.
- A line's first marker decides. So a later one with no reason isn't listed, and a later one with a
  reason doesn't mend the first.
- An exempt value is still suspected, so it's hidden, and its repeats on other lines are flagged.
  An exemption's comment is never part of the value before it, even with no space between them.
- A placeholder has to match exactly. What's inside one isn't flagged. An empty one clears nothing.
- `Tulip42=` and a placeholder is still flagged as a URL's password, after `Bearer` or `Basic`, or
  as a line of a private key, since there it's a different password (rule 10).
- A name before a placeholder may be like a generated key if it's declared too.
- Asterisks only close a label if some opened it, so `password: ** abcd` is a different password
  from `abcd`. After a label, a `,` or `;` may follow a placeholder before the next space, and if
  it's in quotes, so may `.`, `:`, `!`, `?` or `)`. The placeholder may have spaces in it.
- A placeholder with a lead-in is still listed as a repeat if all of it is suspected elsewhere
  (rule 4).
- In a file of placeholders, blank lines and those that begin with `#` are left out.
- A value inside quotes never takes in the closing quote, even after `:`. A doubled quote, as in
  `'PASSWORD=it''s'`, doesn't close them.
- That quote is only the latest that the value can end. In the middle of a line,
  `"Password=marmot77;x9"` gives `marmot77`, since it may be a connection string.
- A sign such as `;` or `>` doesn't end a value if it's in quotes, in a template such as
  `{{ key | quote }}`, or in the brackets of a value that begins with some, as in `<id>/<key>`.
  Spaces may come between the `=` and a value that such a sign ends.
- A reference's brackets are matched by counting, even those in quotes. If the reference begins in
  quotes, the matching bracket has to be in quotes too.
- In JSON, a `\n` or `\r` in a string ends a value as the end of a line would. So a `,`, `;` or `\`
  before it is left out, and a bracket or a URL's `@` after it closes nothing. An element's value is
  its first line that isn't blank, but a value below its name, as in `"password: |\n  abcd"`, is
  missed. An excerpt still hides a setting's later lines.
- A value whose name is straight after `\n`, `\r` or `\t` scores at least what it would with a space
  before the name. That includes `\\n`, as in a notebook's code. In any file, such a value ends at
  its string's next `\n` or `\r`, unless it has quotes of its own. Where a value has no name, the
  word just before it is read in that way too. Any other word that's near it keeps the escape's
  letter.
- A default that has a reference in it, or is a sentence with a digit, isn't taken whole. Its first
  word is still scored by its variable's name, so `${PW:-abc1 $(date)}` gives `abc1`.
- Elements are read in every kind of file. Case and namespaces don't matter, so `x:Key` is a `key`
  attribute. Blanks or quotes around the text aren't part of it, but entities such as `&amp;` are.
- If a setting goes on after a string with a prefix, as in `PASSWORD=$'abcd'x9`, declaring the
  string doesn't clear it.
- In YAML, `password: &abcd` is a password unless the next line is indented under it. An anchor
  that's named like a credential counts as a name too. A line that's commented out is read like any
  other. In braces, a `,` or `}` doesn't end a value inside `${…}`, `$(…)` or `{{…}}`.
- A word with signs that's alone in a file is read like any other line if it scores under 50 as a
  whole, as `{"password":"abcd"}` does, or if the file is source code. Its quotes are part of it.
- A URL's password ends at the last `@` before its path or its parameters. Those begin at `?name=`
  or `;name=` after a host or a port, so `//bob:1234?a=b@host` has no password. If the user's name
  is like a credential's, the excerpt may hide the host and the path too. A password with a `/` in
  it is only found after such a name, and gets no points for being in a URL.
- A `:` inside a token after `Bearer` gives no name a value, so `Bearer token:abc123` is one value.
- A `whsec_` token ends after its first `=` signs, even if a letter follows them.
- Where suspected values overlap, each is reported, unless another inside it scores as much. The
  inner one then stands for it.
- An excerpt also hides values that had 30 points in their favor, even if they aren't suspected.
  That leaves out a string with a plain name or none, if it has a setting such as `\ntoken=…` whose
  name counts for more without the escape's letter. The values in it are still hidden.
- The escapes that aren't part of a long run are JSON's, including `\/` and `\u00e9`, and those like
  `\x1b`. After any other backslash, and after `\\`, a run begins at once. Runs aren't hidden in a
  file's name or an exemption's reason.
- In a key or a certificate, an escaped sign counts as one character, with any number of backslashes
  and in either case. A copy of a key's line that's escaped differently is a different value.
- A value in a file's name is hidden, but isn't listed as a place.
- Columns count bytes of UTF-8. LF, CR LF and CR each end a line.
- UTF-16 is read if it has a byte-order mark. A file with a NUL in its first 8,000 bytes is binary.
- Skipping a link doesn't change the exit code. Having no file to check gives 2, unless there's a
  `--patch`.
- `--exclude` patterns start from each folder that's named, and never leave out a file that's named.
- A name that can't be looked up counts as unreadable, unless it's excluded both as a file and as a
  folder. So `--exclude cache` passes over it, but `--exclude cache/` doesn't.
- Folders named .git, .hg and .svn are left out, but not from a patch, since it's published.
- Each hunk is read as the file was before it, in each parent, and as it is after. So an unchanged
  line's value is suspected if it scores either way, under the file's old name or its new one.
- A changed file counts as a word that's alone if its only hunk begins at line 1. Its `#!` counts
  only if the diff shows line 1.
- A lone CR ends a line in a patch too, so later lines have higher numbers than git gives them. Only
  the CRs that the file's diff shows are counted.
- A renamed file is excluded by its new name, and a deleted one by its old name. A message is never
  excluded. An excluded file's lines aren't scored, but its diff still has to be whole.
- A file that's really named `(message)` is called `./(message)`, so that an entry can't cover both.
- A link's target and a submodule's `Subproject commit` line are checked as text in a patch.
- A commit's author, its notes, and the text after a hunk's `@@` aren't checked. With `--all`, the
  notes are checked as files of their own commits.
- A patch also counts as cut if it ends in a commit's header, or just before a file's first hunk, or
  if its last line has no line break. That line is still checked.
- A merge's hunk may count removed lines that git doesn't show. That's accepted, unless the patch
  ends with that hunk, where it looks the same as a cut.
- An entry's commit is exactly 12 hex digits in small letters. Its file's name ends at the first
  `:`, number and `:` that a blank follows, and its reason is all the rest of the line. If two
  entries name one line, the first gives the reason.
- `--exemptions` without `--patch` exempts nothing, but a wrong line in it still gives 2.
- A short or everyday password on a removed line is hidden where it's repeated, but isn't flagged
  there.
- A hint counts code points, so an accent that's written separately is a character of its own. Bytes
  that aren't UTF-8 count as one character for each `�` that an excerpt would show.
- A value has no hint if it's the line that a private key is known by, anywhere in what was read,
  even if its finding gives other reasons. Any other value has one, even an age key or a later line
  of a key that scores by its name.
