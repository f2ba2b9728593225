#!/usr/bin/env python3
"""Runs the built program, $PROGRAM, on what git itself prints for a random history."""
import os
import random
import re
import shutil
import string
import subprocess
import sys

if not shutil.which("git"):
    with open(os.environ["SKIP_FILE"], "w") as file:
        file.write("git isn't installed")
    sys.exit()

random.seed(int(os.environ.get("SEED", 1)))
os.environ.update(GIT_CONFIG_GLOBAL=os.devnull, GIT_CONFIG_SYSTEM=os.devnull)
NAMES = ["a.py", "conf/b.yml", "my notes", "café", 'a "b" \\c', "a:1:b"]
ORDINARY = ["", "x", "-- a/x", "++ b/x", "@@ -1 +1 @@", "commit", "\\ x", "    y"]


def git(*arguments, text=None):
    command = ["git", "-c", "user.name=Dev", "-c", "user.email=dev@example.com", *arguments]
    return subprocess.run(command, input=text, stdout=subprocess.PIPE, check=True).stdout


def stray(*arguments, patch=None):
    command = [os.environ["PROGRAM"], *arguments]
    result = subprocess.run(command, input=patch, capture_output=True, timeout=120)
    assert result.stderr == b"", result.stderr
    return result.returncode, result.stdout.decode()


def new_line():
    if random.random() < 0.8:
        return random.choice(ORDINARY + [f"n = {random.randrange(10**6)}"] * 16)
    return "use ghp_" + "".join(random.choices(string.ascii_letters + string.digits, k=36))


def edited(lines):
    lines = list(lines)
    for _ in range(random.randrange(4)):
        at = random.randrange(len(lines) + 1)
        lines[at : at + random.randrange(3)] = [new_line() for _ in range(random.randrange(3))]
    return lines


# Each tree maps a name to its lines. A merge takes each file from one parent, and edits it.
trees, stream = [], ""
for number in range(300):
    parents = random.sample(range(number)[-5:], min(number, random.choice([1, 1, 2, 2, 3])))
    tree = {}
    for name in NAMES:
        versions = [trees[parent][name] for parent in parents if name in trees[parent]]
        if random.random() < 0.95:
            tree[name] = edited(random.choice(versions or [[new_line() for _ in range(25)]]))
    trees.append(tree)

    message = random.choice(["", "Change it", "Change it\n\ndiff --git a/x b/x\n"])
    stream += f"commit refs/heads/v{number}\nmark :{number + 1}\n"
    stream += f"committer Dev <dev@example.com> {10**9 + number} +0000\n"
    stream += f"data {len(message)}\n{message}\n"
    for at, parent in enumerate(parents):
        stream += f"{'merge' if at else 'from'} :{parent + 1}\n"
    stream += "deleteall\n"
    for name, lines in tree.items():
        text = random.choice(["\n"] * 19 + ["\r\n"]).join(lines + random.choice([[""], [""], []]))
        mode = random.choice(["644"] * 9 + ["755"])
        stream += f"M {mode} inline {name}\ndata {len(text)}\n{text}\n"

git("init", "-q", "-b", "v0", "repo")
os.chdir("repo")
git("fast-import", "--quiet", text=stream.encode())
branches = [f"v{number}" for number in range(len(trees))]
hashes = [line[:12] for line in git("rev-parse", *branches).decode().split()]
git("notes", "add", "-m", "Reviewed", "v7")
log = git("log", "-p", "--all", "--cc")
assert b"\n@@@ " in log and b"\n@@@@ " in log

code, report = stray("--patch", "-", patch=log)
assert code == 1 and "ghp_" not in report
places = re.findall(r"^  ([0-9a-f]{12}):(.*):(\d+):5: use \*+$", report, re.MULTILINE)

# Each place has a token, and the line where each token first came in is a place.
tree_of = dict(zip(hashes, trees))
for commit, name, number in places:
    assert tree_of[commit][name][int(number) - 1].startswith("use ")
first_places = {}
for commit, tree in tree_of.items():
    for name, lines in tree.items():
        for index, line in enumerate(lines):
            if line.startswith("use "):
                first_places.setdefault(line, (commit, name, str(index + 1)))
assert set(first_places.values()) <= set(places)
assert report.endswith(f"and found {len(first_places):,} suspected values.\n")

# An entry for every place makes it pass, and leaving one out flags just that one.
entries = [f"{commit}:{name}:{number}: rotated\n" for commit, name, number in places]
for kept, expected_code in [(entries, 0), (entries[1:], 1)]:
    with open("../old", "w") as file:
        file.write("".join(kept))
    code, report = stray("--patch", "-", "--exemptions", "../old", patch=log)
    assert (code, report.count(": use ")) == (expected_code, expected_code)

# What's staged is checked too, here from a named pipe.
git("reset", "-q", "--hard")
with open("db_password.txt", "w") as file:
    file.write("Tr0ub4dor&3")
git("add", ".")
os.mkfifo("../pipe")
writer = subprocess.Popen("exec timeout 120 sh -c 'git diff --cached > ../pipe'", shell=True)
code, report = stray("--patch", "../pipe")
writer.wait()
assert code == 1 and "\n  (patch):db_password.txt:1:1: ********\n" in report
