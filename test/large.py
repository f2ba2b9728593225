#!/usr/bin/env python3
"""Runs the built program, $PROGRAM, on a large project, very long lines and a long history."""
import os
import random
import re
import string
import subprocess

random.seed(1)


def new_token():
    return "ghp_" + "".join(random.choices(string.ascii_letters + string.digits, k=36))


def write(path, text):
    os.makedirs(os.path.dirname(path), exist_ok=True)
    with open(path, "w") as file:
        file.write(text)


def check(folder, exit_code, *options):
    command = [os.environ["PROGRAM"], folder, *options]
    result = subprocess.run(command, capture_output=True, text=True, timeout=120)
    assert (result.returncode, result.stderr) == (exit_code, ""), result.stderr
    return result.stdout


def hints_added(hinted, report):
    hint_line = re.compile(r"(?m)^(Finding .*\n)  It looks like (.*)\n")
    assert hint_line.sub(r"\1", hinted) == report
    return sorted(hint for _, hint in hint_line.findall(hinted))


def hints_of(values):
    return sorted(f"{value[:4]}…{value[-4:]}" for value in values)


# 2,000 files and 40 MB. Each has ten tokens, and a minified file repeats them all on one line.
tokens = [new_token() for _ in range(20_000)]
filler = 'total = add(total, "an ordinary line of code", 12)\n' * 400
for number in range(2_000):
    lines = [f'token = "{token}"\n' for token in tokens[number * 10 : number * 10 + 10]]
    write(f"project/{number % 50}/{number}.py", filler + "".join(lines))
write("project/bundle.js", "".join(f'f("{token}");' for token in tokens))

report = check("project", 1)
assert report.endswith("Checked 2,001 files, and found 20,000 suspected values.\n")
assert report.count(", in 2 places\n") == len(tokens)
assert not re.search(r"ghp_|[A-Za-z0-9]{12}", report), "part of a token was shown"
assert hints_added(check("project", 1, "--hints"), report) == hints_of(tokens)

# A megabyte of each of these would take minutes if the line were searched again at every one.
for number, piece in enumerate(["a=", '"', "\\", "a: ", "://a:b", "sk-", '"# stray:allow" ']):
    write(f"lines/{number}.txt", piece * (1_000_000 // len(piece)))
assert check("lines", 0) == "Checked 7 files, and found 0 suspected values.\n"

# In a script, each sign ends one value and lets another begin, all in the same word.
for number, piece in enumerate(["a=abcd|", "a=ab|pw=null|", "pw=null>", "{{", "a=$a|pw=$1|"]):
    write(f"scripts/{number}.sh", "run -" + piece * (1_000_000 // len(piece)))
    write(f"scripts/{number}.bash", "mode=" + piece * (1_000_000 // len(piece)))
assert check("scripts", 0) == "Checked 10 files, and found 0 suspected values.\n"

# References may nest or follow each other without end, and may never close.
write("references/nested.sh", "run " + "pw=$( " * 150_000 + ")" * 150_000)
for number, piece in enumerate(["pw=$( ", "pw=${a}", "pw=${a}|", "'pw=$(a)' "]):
    write(f"references/{number}.sh", "run -x " + piece * (1_000_000 // len(piece)))
assert check("references", 0) == "Checked 5 files, and found 0 suspected values.\n"

# A placeholder may follow any number of names, and one word may hold any number of URLs.
key = tokens[0]
write("declared/names.yml", '- "' + "a=" * 500_000 + key + '"')
pieces = [f'"API_KEY={key}" ', f"://pw:{key}@h/", "://pw:a/b@h/", "://a:b=c@h/", "://pw:1/", "://a:b;c=d"]
for number, piece in enumerate(pieces):
    write(f"declared/{number}.txt", "run " + piece * (1_000_000 // len(piece)))
write("declared/labels.md", f"**Password:** `{key}` (demo only)\n" * 20_000)
report = check("declared", 0, "--placeholder", key)
assert report == "Checked 8 files, and found 0 suspected values.\n"

# Defaults, elements, prefixed strings and YAML's collections may repeat, nest or never close.
pieces = ["a=${b:-c} ", "pw=${a:-", "<a>", '<a key="b">c</a>', "<a><![CDATA[", "N'", "L\"a\" ", 'r#"', "#\""]
for number, piece in enumerate(pieces):
    write(f"syntax/{number}.txt", "run " + piece * (1_000_000 // len(piece)) + "]]></a>")
for number, piece in enumerate(["{a: ", "[", "{a: &b c}, ", "{a: '", "{a: {{", "&a "]):
    write(f"syntax/{number}.yml", "- [" + piece * (1_000_000 // len(piece)))
write("syntax/default.sh", "PASSWORD=" + "${a:-" * 150_000 + "marmot77" + "}" * 150_000)
write("syntax/quoted.sh", 'PASSWORD="' + '${a:-"' * 100_000 + "marmot77" + '"}' * 100_000 + '"')
write("syntax/indented.sh", " " * 500_000 + "run " + "a=${b:-c} " * 50_000)
write("syntax/mapping.yml", "{a: " * 200_000 + "{password: marmot77}" + "}" * 200_000)
write("syntax/element.xml", "<password" + ' name="a"' * 100_000 + ">marmot77</password>")
write("syntax/db_password.txt", "marmot77&" * 100_000)
report = check("syntax", 1)
assert report.count("Finding ") == 2 and "marmot77" not in report
raised = "".join(finding.split("It also appears at:")[0] for finding in report.split("\n\n"))
names = re.findall(r"syntax/(\S+?):", raised)
assert sorted(names) == ["db_password.txt", "default.sh", "element.xml", "mapping.yml", "quoted.sh"]
assert hints_added(check("syntax", 1, "--hints"), report) == ["marm…t77&", "m…7"]

# Escapes, and the signs in a token, may repeat without end too.
pieces = ["\\n", "\\\\", "\\npw=ab", "\\ntoken=$(", "\\n://a:b", "<a>\\n</a>", "'\\nkey='"]
for number, piece in enumerate(pieces):
    text = '"\\npw=$A\\n' + piece * (1_000_000 // len(piece)) + '"'
    write(f"escapes/{number}.json", text)
    write(f"escapes/{number}.sh", text)
assert check("escapes", 0) == "Checked 14 files, and found 0 suspected values.\n"

body = "Kx7Lm2Vp9Tz4Wn6Yc8Hd\\/3Bf5Gu1Jr0NsQa5Rt8UbZq\\u002Fx7\\n"
write("signs/key.json", '"-----BEGIN PRIVATE KEY-----\\n' + body * 20_000 + '"')
write("signs/bearer.txt", "use Bearer " + "Kx7:Lm2!" * 125_000 + "Vp9")
write("signs/webhook.txt", "use whsec_" + "Kx7Lm2Vp9Tz4Wn6Yc8Hd/" * 50_000 + "=")
report = check("signs", 1)
assert report.count("Finding ") == 3 and not re.search("Kx7|Lm2|x7", report)


def check_patch(text, exit_code, *options):
    write("patches/log", text)
    return check("--patch", exit_code, "patches/log", *options)


# 100 MB of history. Each of 20,000 commits adds a token and removes the last one, in many hunks.
context = ' total = add(total, "an ordinary line of code", 12)\n' * 3
body = f"{context}-a = 1\n+a = 2\n{context}"
hunks = "".join(f"@@ -{at},7 +{at},7 @@\n{body}" for at in range(10, 150, 10))
log = "\n".join(
    f"commit {number:012x}{'0' * 28}\nAuthor: Dev\nDate:   today\n\n    Rotate it\n\n"
    "diff --git a/a.py b/a.py\n--- a/a.py\n+++ b/a.py\n"
    f'@@ -1 +1 @@\n-token = "{tokens[number - 1]}"\n+token = "{token}"\n{hunks}'
    for number, token in enumerate(tokens)
)
write("patches/old", "".join(f"{number:012x}:a.py:1: rotated\n" for number in range(5, 20_000)))
report = check_patch(log, 1, "--exemptions", "patches/old")
assert report.endswith("Checked 0 files and 20,000 changes, and found 5 suspected values.\n")
assert report.count(": exempt: rotated\n") == 19_995 and "ghp_" not in report
hinted = check_patch(log, 1, "--exemptions", "patches/old", "--hints")
assert hints_added(hinted, report) == hints_of(tokens[:5])

# One hunk may go back and forth between added and unchanged lines without end.
hunk = "@@ -1,500000 +1,1000000 @@\n" + " a\n+b\n" * 500_000
report = check_patch("diff --git a/a b/a\n--- a/a\n+++ b/a\n" + hunk, 0)
assert report == "Checked 0 files and 1 change, and found 0 suspected values.\n"
