# Reviews

## 2027-01-07, at 045a4a7
I tried about 100 ways to write a password, in some 30 languages and formats, with `--hints`; keys
made by ssh-keygen and openssl, in files, JSON, YAML and Java; odd exemptions and placeholders; and
the checker's own report as its input. I ran it on 500 random git histories with merges, and on one
with stashes, notes, links, a submodule and a conflict. Every password in their files was found.
760,000 files of random syntax gave no panic, and about 20 kinds of line of 1 to 8 MB each took
under a second. All the credentials below are made up.

### Bugs, worst first
1. **A token with a sign in it is cut at that sign, and the report prints the rest.** In a.sh, with
   two tokens in Salesforce's form:

       curl -H "Authorization: Bearer [REDACTED]" https://h/
       curl -H "Authorization: Bearer [REDACTED]" https://h/

   There should be two findings, with both tokens masked. SPEC.md keeps values out of the report,
   and README.md says that where a value's end is a guess, "the excerpt hides the rest of the word
   too". `stray --hints` gave one finding in 2 places, with the hint `00D5…Abcd`. It hid only the
   part that the tokens share, and printed the secret part of each:

       a.sh:1:32: curl -H "Authorization: Bearer ********![REDACTED]Yc8Hd3Bf5Gu1Jr0Ns" https://h/

   - A token with `%2B` in it is printed from the `%` on.
   - `Sign it with [REDACTED] today.` is printed from the
     `+` on. Even as `webhook_secret = "whsec_…"`, where its quotes end it, its hint is `whse…Yc6H`,
     which isn't the end that a console lists. It should be `whse…wZe=`.
   - With `Bearer [REDACTED]` in that command, `--placeholder test1234` gives no
     finding and exit code 0. Rule 10 says that a password which contains a placeholder is flagged.
   - `Bearer [REDACTED]`, in Laravel's form, gives no finding and
     exit code 0 there, although README.md gives 50 points to what follows `Bearer`.

2. **A quote in an exemption's reason can silently cancel the exemption.** In a.py and a.rs:

       password = "Marmot77'x9"  # stray:allow only opens the demo's database
       const PASSWORD: &'static str = "[REDACTED]"; // stray:allow it's only a demo

   Each marker begins a comment, outside any string, and gives a reason. So each line should be
   under `Exempted`, with exit code 0. Each was flagged, with exit code 1 and no word about its
   marker. The second passes without `it's`. The same happens with `"` or a backtick.

3. **A private key without quotes gives a second finding, with a hint.** In .env, beside a ca.pem
   that has `-----BEGIN CERTIFICATE-----`:

       PRIVATE_KEY=[REDACTED]

   That's one credential, so there should be one finding, and no hint. `stray --hints` also reported
   `-----BEGIN` as a password that "looks like ----…EGIN", and listed the header of every certificate
   and key in the project as a repeat. That follows README.md's rule that a value ends at a space,
   but nobody would want it.

4. **A closing tag counts as a reason.** In a.html:

       <script>password = "[REDACTED]" // stray:allow</script>

   The comment ends at `</script>` with no reason, so by SPEC.md the line should be flagged. It was
   listed as `exempt: </script>`, with exit code 0.

### Gaps for the owner to decide
- **Hints give short passwords away,** which is the open question in NOTES.md. `swordfish` shows as
  `swor…fish`. `hunter22` shows as `h…2`, but `hunter22!` beside it as `hunt…r22!`. An escape counts
  as it's written, so YAML's `'Tom''s123'` shows as `Tom'…s123`, which is all eight characters of the
  password, and `Pa55%40w0rd` in a URL as `Pa55…w0rd`.
- **Some common ways to write a password pass with exit code 0.** README.md calls the scoring a
  guess, but doesn't name these. With `Marmot77x9Qz` as the password:
  - `char password[32] = "…";`, `std::string password{"…"};`, `let password = String::from("…");`
  - `public string Password { get; set; } = "…";`, `Dim password As String = "…"`
  - `create user bob with password '…';`, although it's found in capitals
  - `machine h login bob password …` in .netrc, a line of .pgpass, `mysql -p…`, `curl -u bob:…`
  - `default = "…"` under Terraform's `variable "db_password" {`
- **So does a random token of 40 characters** in `curl -H "Authorization: token …"`, or after
  `bearer` in small letters there.
- **So do passwords that resemble a reference or a placeholder,** as in `password = "$ecret123"`,
  `"%dragon12"`, `"DRAGON_SLAYER"` or `"winter-is-here"`.
- **A tag's message isn't checked** by README.md's `git log -p --all --cc`, although pushing the tag
  publishes it. Nor is a token that's only in a file's name. The report mentions neither.
- **A file in UTF-16 is checked on disk, but not in a patch,** where it's listed as binary. So a
  history with a password in such a script can pass. On disk, a line of ASCII that's been appended
  to one is missed, and the file counts as checked.

## 2027-01-07, at 3bc2dad
The code is the same as in the review above, so this one looked elsewhere: at one document inside
another (notebooks, settings and keys in strings, patch files), at what an excerpt shows beside a
finding, and at credentials that come in pairs. All the credentials below are made up.

These held:
- folders that overlap, links, pipes, odd file names, a path that's too long and a full disk
- PGP keys, replaced keys, empty commit messages, SHA-256 repositories and ten options of `git log`
- 100,000 findings, 60,000 files, a log of 200,000 commits and 34 MB of JSON Web Tokens, each in
  under five seconds. 20,000 placeholders on 100,000 lines took 18 seconds.

### Bugs, worst first
1. **A private key in JSON that writes `/` as `\/`, as PHP does, is missed or printed.** In a.json:

       {"private_key": "[REDACTED]\n"}

   It should be flagged, as it is with a plain `/`, since it has a key's header and a secret's name.
   There was no finding, and the exit code was 0. That happened to 52 of 200 Ed25519 keys from
   openssl.

   A longer key is found, but under a name such as `pem` or `key`, its excerpt shows the secret:

       {"pem": "[REDACTED]\n"}

   SPEC.md keeps values out of the report, so all of the body should be masked. The mask covered
   only the start that all P-256 keys share, and the whole secret number followed it:

       a.json:1:39: {"pem": "-----BEGIN PRIVATE KEY-----\n********\/Kx7Lm2Vp9Tz4Wn6\n[REDACTED][REDACTED]…

   Of 500 such keys from openssl, 163 showed at least 10 of that number's 43 characters, and the
   worst showed 41.

2. **The report prints a token that stands beside a finding.** In a.sh, in GitHub's form:

       git clone https://[REDACTED]:x-oauth-basic@github.com/a/b

   The token is the user's name, and `x-oauth-basic` is a fixed word. The report flagged and masked
   that word, and printed the token. `--placeholder x-oauth-basic` then gives exit code 0. The same
   happens with the file of keys that AWS's console hands out:

       Access key ID,Secret access key
       [REDACTED],[REDACTED]

   The only finding was the ID, and its excerpt had the whole secret key:

       a.csv:2:1: ********,[REDACTED]

   So did the one for `curl --user ID:SECRET`. In quotes, that secret is flagged and masked. These
   secrets aren't "suspected", so rule 1 holds to the letter. But SPEC.md's report is meant to keep
   the values out, and here it copies the secret half into a CI log. Each should at least be masked.

3. **In a Jupyter notebook, a setting's value takes in the `\n` that ends its line.** In a.ipynb:

       {"cells": [{"cell_type": "code", "source": [
         "%%writefile .env\n",
         "DB_PASSWORD=[REDACTED]\n",
         "DB_USER=bob"
       ]}]}

   Beside it, a.sh has `./load -pMarmot77x9 --token=Otter88y7`. The password is `[REDACTED]`, as it
   is when the same string is in a .py file, so it should have two places and be masked in both. It
   had one place, with the hint `Marm…x9\n`, and the token's finding printed it in full:

       a.sh:1:29: ./load -pMarmot77x9 --token=********

   `--placeholder [REDACTED]` doesn't clear the notebook's line, against rule 2. And
   `"DB_PASSWORD=$PW\n",` and `"DB_PASSWORD=<password>\n",` are flagged, although SPEC.md discounts
   references and placeholders.

4. **A name straight after `\n` in a string isn't recognized.** In a.py, and likewise in JSON:

       f.write("[default]\napi_key=[REDACTED]\n")
       f.write("[default]\ntoken=[REDACTED]\n")

   By README.md's table, these score 70 and 65, and they do with a space after the `\n`. As written,
   each gave no finding and exit code 0. `\npassword=` and `\nAPI_KEY=` are found.

5. **A lone quote earlier in the line hides a password that begins with a sign.** In a.py:

       load(quotechar='"', password="![REDACTED]")

   It's a quoted string with a secret's name, so it should be flagged, as it is without the `!` or
   without `quotechar`. There was no finding, and the exit code was 0. With `token="Otter88y7"` after
   it, that finding's excerpt printed the password. The same happens with `"Émile77x9"`, and after
   JavaScript's `/"/g`.

6. **An exemption is silently ignored in some languages' comments.** In a.vb, a.f90 and a.java:

       password = "[REDACTED]" ' stray:allow only a demo
       password = "[REDACTED]" ! stray:allow only a demo
       String password = "[REDACTED]"; /** stray:allow only a demo */

   README.md says that a comment which gives a reason exempts its line, and doesn't limit the kinds
   of comment. Each was flagged, with no word about its marker. So was one after `rem` in small
   letters.

### Gaps for the owner to decide
- **A file that's moved out of an excluded folder is never checked in a history.** Commit a password
  in fixtures/a.py, then `git mv` it to a.py. README.md's `git log` command with
  `--exclude fixtures/` gives exit code 0, and doesn't mention the file.
- **A text file that .gitattributes marks `-diff` passes in a history too.** It's listed as binary,
  with exit code 0. Adding `--text` to README.md's command finds its password.
- **A setting that begins its line takes in the settings after it,** as README.md says. So with
  `client_secret=[REDACTED]&client_id=abc`, the secret's repeats aren't found. If a later setting
  has a reference, as in `Password=[REDACTED];Server=${HOST}`, the line passes with exit code 0.
- **A password in several quoted pieces is printed from its second piece on.** A shell's
  `PASSWORD='Marmot77'\''x9Qz'` shows as `'********'\''x9Qz'`, and `'Ma'\''rmot77x9Qz'` passes.
- **More forms that pass with exit code 0:**
  - PuTTY's .ppk keys, `---- BEGIN SSH2 ENCRYPTED PRIVATE KEY ----`, OpenVPN's static keys, and an
    RSA key as a JWK
  - `https://TOKEN@github.com/a/b` with a token in hex, `postgres://bob:Marm'ot77x9@db/app`, and
    Go's `bob:[REDACTED]@tcp(db:3306)/app`
  - a `ghp_` token straight after `%3D` in a URL, or after a terminal's color code in a log
  - `os.getenv("DB_PASSWORD", "[REDACTED]")` with each argument on a line of its own
  - `password: swordfish` after Markdown's `* ` or `> `, or indented after `+` in a .patch file
    that's checked as a file. It's found after `- `.
- **Some everyday files give false alarms.** In package-lock.json, `"registry-auth-token": "^5.0.1"`
  is flagged, with every other `^5.0.1` as a repeat. So are Terraform's
  `password = local.db_password`, and a notebook's `password = getpass()`.
