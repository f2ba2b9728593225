fn hunk_of(header: Str, lines: [Str]) -> Hunk {
  var hunk = begin(header) else panic("it's a header")
  for line in lines { expect hunk.add(line) }
  hunk
}

// An added run is shown after a `+`.
fn Side.shown(self) -> List<Text> {
  @runs.map(run => "{if run.is_added { "+" } else { "" }}{run.text.utf8_lossy()}")
}

test "a hunk gives its file's lines before and after" {
  hunk = hunk_of("@@ -8,3 +7,4 @@ def a(): @@ b", [" a", "--- b", "+++ c", "+", " d"])
  expect hunk.parents[0].start == 8 and hunk.parents[0].shown() == ["a\n-- b\nd\n"]
  expect hunk.after.start == 7 and hunk.after.shown() == ["a\n", "+++ c\n\n", "d\n"]
  expect hunk.is_complete(ends_patch: true)
}

test "either side may lack its last line break" {
  expect hunk_of("@@ -1 +1 @@", ["-a", no_line_break, "+a"]).parents[0].shown() == ["a"]
  expect hunk_of("@@ -1 +1 @@", ["-a", no_line_break, "+a"]).after.shown() == ["+a\n"]
  expect hunk_of("@@ -1 +1 @@", ["-a", "+a", no_line_break]).after.shown() == ["+a"]
}

test "a hunk takes no more lines than its header counts, and only those with a mark" {
  var hunk = hunk_of("@@ -1,2 +1 @@", ["+a"])
  expect not hunk.add(each("+b", " b", "", "b", `\ b`, "@@ -1 +1 @@"))
  expect not hunk.is_complete(ends_patch: each(true, false))
}

test "only a line can lack its line break" {
  var hunk = hunk_of("@@ -1 +1 @@", each([], ["-a", no_line_break]))
  expect not hunk.add(no_line_break)
}

test "only the last line on its side can lack its line break" {
  var hunk = hunk_of("@@ -1,2 +1,2 @@", [each("-a", "+a", " a")])
  expect not hunk.add(no_line_break)
}

test "a header has to be as git prints it" {
  header = each(
    "@@ -1 +1",
    "@@ -1 +1 @@\r",
    "@@ +1 -1 @@",
    "@@ -1 @@",
    "@@ -1 -1 +1 @@",
    "@@@ -1 +1 @@@",
    "@@@ -1 -1 +1 @@",
    "@@ -1, +1 @@",
    "@@ -1 +0,1 @@",
    "@@ -1 +-1 @@",
    "@@ -1 +9223372036854775807 @@",
  )
  expect begin(header) is none
}

test "in a merge, a line is only added if it's new to every parent" {
  hunk = hunk_of("@@@ -1,4 -5,4 +9,4 @@@", ["  a", "- b", " -c", "--d", "+ e", " +f", "++g"])
  expect hunk.parents.map(side => side.shown()) == [["a\nb\nd\nf\n"], ["a\nc\nd\ne\n"]]
  expect hunk.after.start == 9 and hunk.after.shown() == ["a\ne\nf\n", "+g\n"]
  expect hunk.is_complete(ends_patch: true)
}

test "a merge may have more than two parents" {
  hunk = hunk_of("@@@@ -1,0 -1,0 -1,1 +1,2 @@@@", ["++ a", "+++b"])
  expect hunk.after.shown() == ["a\n", "+b\n"]
}

test "a line isn't both added and removed" {
  var hunk = hunk_of("@@@ -1,1 -1,1 +1,1 @@@", [])
  expect not hunk.add(each("+-a", "-+a", "+", "+a"))
}

test "a merge may count an old line that it doesn't show, but not a new one" {
  hunk = hunk_of("@@@ -4,2 -4,1 +4,2 @@@", ["  a", "++b"])
  expect hunk.is_complete(ends_patch: false) and not hunk.is_complete(ends_patch: true)
  expect not hunk_of("@@@ -4,1 -4,1 +4,2 @@@", ["  a"]).is_complete(ends_patch: false)
}
