# Reviews

## 2027-01-07, at 045a4a7
I tried about 100 ways to write a password, in some 30 languages and formats, with `--hints`; keys
made by ssh-keygen and openssl, in files, JSON, YAML and Java; odd exemptions and placeholders; and
the checker's own report as its input. I ran it on 500 random git histories with merges, and on one
with stashes, notes, links, a submodule and a conflict. Every password in their files was found.
760,000 files of random syntax gave no panic, and about 20 kinds of line of 1 to 8 MB each took
under a second. All the credentials below are made up.

### Bugs, worst first
1. **A token with a sign in it is cut at that sign, and the report prints the rest.** In a.sh, with
   two tokens in Salesforce's form:

       curl -H "Authorization: Bearer [REDACTED]" https://h/
       curl -H "Authorization: Bearer [REDACTED]" https://h/

   There should be two findings, with both tokens masked. SPEC.md keeps values out of the report,
   and README.md says that where a value's end is a guess, "the excerpt hides the rest of the word
   too". `stray --hints` gave one finding in 2 places, with the hint `00D5…Abcd`. It hid only the
   part that the tokens share, and printed the secret part of each:

       a.sh:1:32: curl -H "Authorization: Bearer ********![REDACTED]Yc8Hd3Bf5Gu1Jr0Ns" https://h/

   - A token with `%2B` in it is printed from the `%` on.
   - `Sign it with [REDACTED] today.` is printed from the
     `+` on. Even as `webhook_secret = "whsec_…"`, where its quotes end it, its hint is `whse…Yc6H`,
     which isn't the end that a console lists. It should be `whse…wZe=`.
   - With `Bearer [REDACTED]` in that command, `--placeholder test1234` gives no
     finding and exit code 0. Rule 10 says that a password which contains a placeholder is flagged.
   - `Bearer [REDACTED]`, in Laravel's form, gives no finding and
     exit code 0 there, although README.md gives 50 points to what follows `Bearer`.

2. **A quote in an exemption's reason can silently cancel the exemption.** In a.py and a.rs:

       password = "Marmot77'x9"  # stray:allow only opens the demo's database
       const PASSWORD: &'static str = "Marmot77x9"; // stray:allow it's only a demo

   Each marker begins a comment, outside any string, and gives a reason. So each line should be
   under `Exempted`, with exit code 0. Each was flagged, with exit code 1 and no word about its
   marker. The second passes without `it's`. The same happens with `"` or a backtick.

3. **A private key without quotes gives a second finding, with a hint.** In .env, beside a ca.pem
   that has `-----BEGIN CERTIFICATE-----`:

       PRIVATE_KEY=[REDACTED]

   That's one credential, so there should be one finding, and no hint. `stray --hints` also reported
   `-----BEGIN` as a password that "looks like ----…EGIN", and listed the header of every certificate
   and key in the project as a repeat. That follows README.md's rule that a value ends at a space,
   but nobody would want it.

4. **A closing tag counts as a reason.** In a.html:

       <script>password = "Marmot77x9" // stray:allow</script>

   The comment ends at `</script>` with no reason, so by SPEC.md the line should be flagged. It was
   listed as `exempt: </script>`, with exit code 0.

### Gaps for the owner to decide
- **Hints give short passwords away,** which is the open question in NOTES.md. `swordfish` shows as
  `swor…fish`. `hunter22` shows as `h…2`, but `hunter22!` beside it as `hunt…r22!`. An escape counts
  as it's written, so YAML's `'Tom''s123'` shows as `Tom'…s123`, which is all eight characters of the
  password, and `Pa55%40w0rd` in a URL as `Pa55…w0rd`.
- **Some common ways to write a password pass with exit code 0.** README.md calls the scoring a
  guess, but doesn't name these. With `Marmot77x9Qz` as the password:
  - `char password[32] = "…";`, `std::string password{"…"};`, `let password = String::from("…");`
  - `public string Password { get; set; } = "…";`, `Dim password As String = "…"`
  - `create user bob with password '…';`, although it's found in capitals
  - `machine h login bob password …` in .netrc, a line of .pgpass, `mysql -p…`, `curl -u bob:…`
  - `default = "…"` under Terraform's `variable "db_password" {`
- **So does a random token of 40 characters** in `curl -H "Authorization: token …"`, or after
  `bearer` in small letters there.
- **So do passwords that resemble a reference or a placeholder,** as in `password = "$ecret123"`,
  `"%dragon12"`, `"DRAGON_SLAYER"` or `"winter-is-here"`.
- **A tag's message isn't checked** by README.md's `git log -p --all --cc`, although pushing the tag
  publishes it. Nor is a token that's only in a file's name. The report mentions neither.
- **A file in UTF-16 is checked on disk, but not in a patch,** where it's listed as binary. So a
  history with a password in such a script can pass. On disk, a line of ASCII that's been appended
  to one is missed, and the file counts as checked.
