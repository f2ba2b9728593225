import ./checking { Location, Place }
import ./decoding

fn parsed(lines: [Str], patterns: Str = "") -> Patch {
  parse(lines.map(line => "{line}\n").join(""), glob.parse_gitignore(patterns))
}

fn Patch.places(self) -> List<Text> {
  checking.check(@sources).places.map(place => "{place.file}:{place.line_number}:{place.column}")
}

fn change(old_path: Str, path: Str, hunk: [Str]) -> List<Text> {
  head: List<Text> = [
    "diff --git a/{old_path} b/{path}",
    "index 3aea0c5..7d4290a 100644",
    "--- a/{old_path}",
    "+++ b/{path}",
  ]
  head + hunk.map(line => "{line}")
}

const leak: List<Text> = ["@@ -1,2 +1,2 @@", "-a: 1", "+password: hunter2", " b: 2"]

test "each diff with a hunk is a change" {
  patch = parsed(change("a", "a", leak) + ["* Unmerged path b"] + change("c", "d/e", leak))
  expect patch.places() == ["(patch):a:1:11", "(patch):d/e:1:11"]
  expect patch.change_count == 2 and patch.fault is none
}

test "a diff may have no hunk" {
  patch = parsed(
    each<List<Text>>(
      ["diff --git a/a b/a", "old mode 100644", "new mode 100755"],
      ["diff --git a/a b/b c", "similarity index 100%", "rename from a", "rename to b c"],
      ["diff --git a/a b/a", "new file mode 100644", "index 0000000..e69de29"],
      ["diff --git a/a b/a", "deleted file mode 100644", "Binary files a/a and /dev/null differ"],
    )
  )
  expect patch == Patch {}
}

test "a binary file is listed by its new name, unless it's excluded" {
  lines: List<Text> = [
    "diff --git a/a b/b and c",
    "rename from a",
    "rename to b and c",
    "Binary files a/a and b/b and c differ",
  ]
  expect parsed(lines, "a") == Patch { binary_names: ["(patch):b and c"] }
  expect parsed(lines, "b*") == Patch {}
}

test "a binary file is listed even if git was told to show it as text" {
  patch = parsed(change("a", "a", ["@@ -0,0 +1 @@", "+\0 password: hunter2"]))
  expect patch == Patch { binary_names: ["(patch):a"], change_count: 1 }
}

test "a file's old lines are read under its old name" {
  hunk: List<Text> = ["@@ -1 +1,2 @@", " hunter2", "+use hunter2"]
  expect parsed(change("db_password", "notes", hunk)).places() == ["(patch):notes:2:5"]
  expect parsed(change("notes", "db_password", hunk)).places() == []
}

test "a pattern matches from the project's top, and matches folders" {
  lines = change("old", "a/b/c.yml", leak)
  expect parsed(lines, each("a/", "b", "/a/b", "*.yml", "a/**")) == Patch {}
  expect parsed(lines, each("/b", "c.yml/", "old", "b/c.yml")).change_count == 1
}

test "a deleted file is excluded by its old name" {
  lines: List<Text> = ["diff --git a/a b/a", "--- a/a", "+++ /dev/null", "@@ -1 +0,0 @@", "-a"]
  expect parsed(lines, "a") == Patch {}
  expect parsed(lines).change_count == 1
}

test "a patch needs a diff" {
  expect parsed(each<List<Text>>([], ["* Unmerged path a"])).fault == :no_diff
}

test "a cut is noticed at any byte of a hunk, even in a file that's excluded" {
  text = change("a", "a", leak).join("\n") + "\n"
  size = each((text.find_bytes("--- ") else panic("it has one")) + 1..text.size)
  expect parse(text.bytes[..size], glob.parse_gitignore(each("", "a"))).fault is not none
}

test "what comes before a cut is kept" {
  patch = parsed(change("a", "a", leak[..3]))
  expect patch.fault == :cut(7) and patch.places() == ["(patch):a:1:11"]
}

test "a stray line is noticed wherever it is, and nothing after it is read" {
  var lines = change("a", "a", leak) + change("b", "b", leak)
  at = each(0..=lines.size)
  lines.insert(at, each("fatal: bad object", "@@ @@", `\ oops`))
  patch = parsed(lines)
  expect patch.fault == :stray_line(at + 1)
  expect patch.places().size == [7, 15].count(end => at >= end)
}

test "a line more than a hunk counts is a stray one" {
  expect parsed(change("a", "a", leak + [each("+c", "-c", " c")])).fault == :stray_line(9)
}

fn commit(digit: Str, message: [Str]) -> List<Text> {
  head: List<Text> = [
    "commit {digit.repeat(40)}",
    "Author: Dev <dev@example.com>",
    "Date:   Sat May 2",
  ]
  if message.is_empty() { head } else { head + [""] + message.map(line => "    {line}") }
}

test "a commit's message and its diffs are named by it, in the log's order" {
  patch = parsed(
    commit("1", ["Fix", "", "diff --git hunter2"])
      + [""]
      + change("a", "a", leak)
      + [""]
      + commit("2", [])
      + [""]
      + commit("3", [])
      + [""]
      + change("a", "a", leak)
  )
  expect patch.places()
    == ["111111111111:(message):3:12", "111111111111:a:1:11", "333333333333:a:1:11"]
  expect patch.change_count == 2 and patch.fault is none
}

test "a file isn't taken for the message" {
  patch = parsed(commit("1", ["use hunter2"]) + [""] + change("(message)", "(message)", leak))
  expect patch.places() == ["111111111111:(message):1:5", "111111111111:./(message):1:11"]
}

test "a hash may be longer, or be followed by its refs" {
  var lines = commit("1", []) + [""] + change("a", "a", leak)
  lines[0].add(each("2".repeat(24), " (HEAD -> main, tag: v1)"))
  expect parsed(lines).places() == ["111111111111:a:1:11"]
}

test "a hash that's short, isn't hex or is followed by other text is a stray line" {
  var lines = commit("1", []) + [""] + change("a", "a", leak)
  lines[0] = each("commit 1111111", "commit {"g".repeat(40)}", lines[0] + "\r", lines[0] + " oops")
  expect parsed(lines).fault == :stray_line(1)
}

test "notes aren't part of a message" {
  notes: List<Text> = ["", each("Notes:", "Notes (ci):"), "    use hunter2", ""]
  patch = parsed(commit("1", each([], ["Fix"])) + notes + change("a", "a", leak))
  expect patch.places() == ["111111111111:a:1:11"] and patch.fault is none
}

test "a log with no diffs has a fault, but its messages are checked, whatever is excluded" {
  patch = parsed(commit("1", ["password: hunter2"]), "*")
  expect patch.places() == ["111111111111:(message):1:11"] and patch.fault == :no_diff
}

test "a stray line is noticed anywhere in a log" {
  var lines = commit("1", ["Fix"]) + [""] + change("a", "a", leak) + [""] + commit("2", ["First"])
  at = each(0..=lines.size)
  lines.insert(at, each("fatal: bad object", "commit it", "Notes on it"))
  expect parsed(lines).fault == :stray_line(at + 1)
}

test "a hunk that's cut doesn't run on into the next commit" {
  lines = commit("1", []) + [""] + change("a", "a", leak[..3]) + [""] + commit("2", [])
  expect parsed(lines).fault == :stray_line(12)
}

// Git printed this, for a merge in which one parent had a line above the 6.
const merge = """
  diff --cc bin
  index fbdb77c,28eacf2..17706ff
  Binary files differ
  diff --cc f
  index 7ecfac0,ca4e7f2..f768f24
  --- a/f
  +++ b/f
  @@@ -5,8 -5,7 +5,7 @@@
    6
    7
    8
  - main
   -side
  ++use hunter2
    10
    11
    12
  diff --cc mode
  index 28ce6a8,28ce6a8..28ce6a8
  mode 100644,100644..100755
  --- a/mode
  +++ b/mode
  diff --cc password
  index b680253,975fbec..0000000
  deleted file mode 100644,100644
  --- a/password
  +++ /dev/null
  @@@ -1,1 -1,1 +1,0 @@@
  - z
   -hunter2
  """

test "a merge's old lines are read as each parent had them" {
  patch = parsed(merge.lines())
  expect patch.places() == ["(patch):f:8:5"] and patch.binary_names == ["(patch):bin"]
  expect patch.change_count == 2 and patch.fault is none
}

test "a merge is cut if only its removed lines are missing" {
  expect parsed(merge.lines()[..29]).fault == :cut(29)
}

test "a hunk has as many parents as its diff" {
  expect parsed(change("a", "a", ["@@@ -1,0 -1,0 +1,1 @@@", "++a"])).fault == :stray_line(5)
  other = each("@@ -1,0 +1,1 @@", "@@@@ -1,0 -1,0 -1,0 +1,1 @@@@")
  expect parsed(merge.lines() + [other]).fault == :stray_line(31)
}

// A jumble of these has every kind of line break and encoding, and looks like a patch in places.
const file_pieces: List<List<u8>> = [[0xff, 0xfe], [0xfe, 0xff], [0xe9], [0]]
  + [
    "\n",
    "\n",
    "\n",
    "\r",
    "\r\n",
    "\u{feff}",
    " ",
    "\t",
    "  ",
    "#!/bin/sh",
    "password",
    "password: ",
    "PASSWORD=",
    "hunter2",
    "Tr0ub4dor&3",
    "\"",
    ";psql",
    "\{",
    ", a: b}",
    " # stray:allow",
    " why",
    "-----BEGIN PRIVATE KEY-----",
    "MIIBq7Zk2LmX9vRt4Bw8NcY3pHs6JdE5gUa1FoK0iVx7+/Zk",
    "++ b/a",
    "@@ -1 +1 @@",
    "diff --git a/a b/a",
    `\ No newline at end of file`,
  ].map(piece => copy piece.bytes)

fn as_new_file(path: Str, bytes: [u8]) -> List<u8> {
  head = "diff --git a/{path} b/{path}\nnew file mode 100644\n"
  if bytes.is_empty() { return copy head.bytes }
  lines = (bytes.strip_suffix("\n") else bytes).split('\n').list()
  var text = concat([head, "--- /dev/null\n+++ b/{path}\n@@ -0,0 +1,{lines.size} @@\n"])
  for line in lines { text.extend(concat(["+", line, "\n"])) }
  if not bytes.ends_with("\n") { text.extend("\\ No newline at end of file\n") }
  text
}

fn expect_same_as_on_disk(path: Str, bytes: [u8]) {
  patch = parse(as_new_file(path, bytes), glob.parse_gitignore(""))
  expect patch.fault is none
  if decoding.is_binary(bytes.first_items(decoding.head_size)) {
    expect patch.sources.is_empty() and patch.binary_names == ["(patch):{path}"]
    return
  }

  file = "(patch):{path}"
  sources = [Source { name: path, text: decoding.decode(bytes) }]
  on_disk = checking.check(sources)
  in_patch = checking.check(patch.sources)
  expect in_patch.places == on_disk.places.map(place => Place { ..place, file })
  expect in_patch.missing_reasons == on_disk.missing_reasons.map(at => Location { ..at, file })
}

const paths: List<Text> = ["a.py", "a.yml", "run", "db_password.txt", "a.sh/secret"]

test "a new file has the same places as on disk" (picks: List<u8>) {
  bytes = picks.flat_map(pick => file_pieces[Int(pick) % file_pieces.size])
  for path in paths { expect_same_as_on_disk(path, bytes) }
}

test "a new file in UTF-16 has the same places as on disk, if git was told to show it" {
  text = each("hunter2", "a\r\npassword: hunter2\r\n")
  bytes = [0xff, 0xfe] + text.bytes.flat_map(byte => [byte, 0])
  expect_same_as_on_disk("db_password.txt", bytes)
  expect parse(as_new_file("secret", bytes), glob.parse_gitignore("")).places().size == 1
}

type Damage = drop(u8) | repeat(u8) | swap(u8, u8) | shorten(u8, u8)

test "a damaged log is read without a crash, and a fault names one of its lines" (
  damages: List<Damage>,
) {
  var lines = commit("1", ["Fix"])
    + [""]
    + merge.lines().map(line => "{line}")
    + [""]
    + commit("2", [])
    + [""]
    + change("a", "b", leak)
  for damage in damages.first_items(5) {
    match damage {
      :drop(at) => _ = lines.remove(Int(at) % lines.size)
      :repeat(at) => lines.insert(Int(at) % lines.size, lines[Int(at) % lines.size])
      :swap(one, other) => lines.swap(Int(one) % lines.size, Int(other) % lines.size)
      :shorten(at, size) => lines[Int(at) % lines.size].truncate(Int(size))
    }
  }

  patch = parsed(lines)
  _ = patch.places()
  if patch.fault is some(:cut(number) | :stray_line(number)) { expect 1 <= number <= lines.size }
}
