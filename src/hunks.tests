fn hunk_of(header: Str, lines: [Str]) -> Hunk {
  var hunk = begin(header) else panic("it's a header")
  for line in lines { expect hunk.add(line) }
  hunk
}

// An added run is shown after a `+`.
fn Side.shown(self) -> List<Text> {
  @runs.map(run => "{if run.is_added { "+" } else { "" }}{run.text.utf8_lossy()}")
}

test "a hunk gives its file's lines before and after" {
  hunk = hunk_of("@@ -8,3 +7,4 @@ def a(): @@ b", [" a", "--- b", "+++ c", "+", " d"])
  expect hunk.before.start == 8 and hunk.before.shown() == ["a\n-- b\nd\n"]
  expect hunk.after.start == 7 and hunk.after.shown() == ["a\n", "+++ c\n\n", "d\n"]
  expect hunk.is_complete()
}

test "either side may lack its last line break" {
  expect hunk_of("@@ -1 +1 @@", ["-a", no_line_break, "+a"]).before.shown() == ["a"]
  expect hunk_of("@@ -1 +1 @@", ["-a", no_line_break, "+a"]).after.shown() == ["+a\n"]
  expect hunk_of("@@ -1 +1 @@", ["-a", "+a", no_line_break]).after.shown() == ["+a"]
}

test "a hunk takes no more lines than its header counts, and only those with a mark" {
  var hunk = hunk_of("@@ -1,2 +1 @@", ["+a"])
  expect not hunk.add(each("+b", " b", "", "b", `\ b`, "@@ -1 +1 @@"))
  expect not hunk.is_complete()
}

test "only a line can lack its line break" {
  var hunk = hunk_of("@@ -1 +1 @@", each([], ["-a", no_line_break]))
  expect not hunk.add(no_line_break)
}

test "a header has to be as git prints it" {
  header = each(
    "@@ -1 +1",
    "@@ -1 +1 @@\r",
    "@@ +1 -1 @@",
    "@@ -1 @@",
    "@@ -1 -1 +1 @@",
    "@@ -1, +1 @@",
    "@@ -1 +0,1 @@",
    "@@ -1 +-1 @@",
    "@@ -1 +9223372036854775807 @@",
  )
  expect begin(header) is none
}
