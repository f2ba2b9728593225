// Reads what `git log -p` or `git diff` prints, up to the first line that git wouldn't print there.
import glob
import system
import ./git_names
import ./hunks { Hunk, Run, Side }
import ./sources { Source }
import ./versions { Version }

pub type Fault =
  | unreadable(system.FsError)
  | no_diff
  | cut(line_number: Int)
  | stray_line(line_number: Int)

pub data Patch {
  sources: List<Source> = [],
  binary_names: List<Text> = [],
  change_count: Int = 0,
  fault: Fault? = none,
}

// A place names its commit by this many of its first digits.
pub const short_hash_size = 12

pub fn is_hex(digits: [u8]) -> Bool { digits.all(byte => byte is '0'..='9' | 'a'..='f') }

const message_path = "(message)"

// These may come between a diff's first line and its hunks.
const detail_starts: List<Text> = [
  "index ",
  "mode ",
  "old mode ",
  "new mode ",
  "new file mode ",
  "deleted file mode ",
  "similarity index ",
  "dissimilarity index ",
  "rename from ",
  "rename to ",
  "copy from ",
  "copy to ",
]

// A method that returns false has stopped at a line that doesn't belong, or at an early end.
type Parser {
  lines: List<[u8]>,
  excluded: read glob.Gitignore,
  at: Size = 0,
  commit: Text = "(patch)",
  has_diff: Bool = false,
  patch: Patch = Patch {},
}

// Returns the rest of the next line, if it begins like this.
fn Parser.peek(self, start: Str) -> [u8]? { (try @lines.get(@at)).strip_prefix(start) }

fn Parser.skip(edit self, start: Str) -> Bool {
  if @peek(start) is none { return false }
  @at += 1
  true
}

fn Parser.skip_empty_line(edit self) {
  if @lines.get(@at) is some([]) { @at += 1 }
}

// Reads a line such as `+++ b/a.py`. The path is empty if the file isn't there on that side.
fn Parser.read_path(edit self, start: Str, prefix: Str) -> Text? {
  name = try @peek(start)
  path = if name == "/dev/null".bytes { "" } else { try git_names.path_in(name, prefix) }
  @at += 1
  path
}

// A hunk that's incomplete is still kept.
fn Parser.read_hunks(edit self, edit found: List<Hunk>, is_merge: Bool) -> Bool {
  while @lines.get(@at) is some(header) and hunks.begin(header) is some(begun) {
    var hunk = begun
    if (hunk.parents.size > 1) != is_merge { return false }
    if found.first() is some(first) and first.parents.size != hunk.parents.size { return false }
    @at += 1
    while @lines.get(@at) is some(line) and hunk.add(line) { @at += 1 }
    is_complete = hunk.is_complete(ends_patch: @at == @lines.size)
    found.push(hunk)
    if not is_complete { return false }
  }

  // A merge names a file's two sides even if only its mode has changed.
  is_merge or not found.is_empty()
}

fn Parser.add_binary(edit self, path: Str) {
  if not @excluded.ignores(path, false) { @patch.binary_names.push("{@commit}:{path}") }
}

fn Parser.add_change(edit self, old_path: Str, path: Str, found: [Hunk]) {
  if found.is_empty() or @excluded.ignores(path, false) { return }
  @patch.change_count += 1

  // A file mustn't be named like the message, or one entry would exempt a line of each.
  shown = if path == message_path { "./{path}" } else { "{path}" }
  after = Version { path: shown, sides: found.map(hunk => hunk.after) }
  var new_sources = List<Source>()
  if after.is_binary() { @add_binary(path) } else { new_sources = after.sources(@commit) }
  for parent in 0..found[0].parents.size {
    before = Version { path: old_path, sides: found.map(hunk => hunk.parents[parent]) }
    var old_sources = before.sources(@commit)
    for at, edit source in old_sources {
      if new_sources.get(at) is some(other) { source.share_ends_with(other) }
    }

    @patch.sources.append(old_sources)
  }

  @patch.sources.append(new_sources)
}

fn Parser.read_text_change(edit self, is_merge: Bool) -> Bool {
  old_path = @read_path("--- ", "a/") else return false
  new_path = @read_path("+++ ", "b/") else return false
  var found = List<Hunk>()
  is_complete = @read_hunks(edit found, is_merge)
  @add_change(old_path, if new_path.is_empty() { old_path } else { new_path }, found)
  is_complete
}

// Reads one file's diff. `path` is none if its first line has two different names.
fn Parser.read_diff(edit self, take path: Text?, is_merge: Bool) -> Bool {
  @has_diff = true
  @at += 1
  first = @at
  var is_deleted = false
  while detail_starts.any(start => @peek(start) is not none) {
    if @peek("deleted file mode ") is not none { is_deleted = true }
    if (@peek("rename to ") else @peek("copy to ")) is some(name) { path = git_names.path_in(name) }
    @at += 1
  }

  if @peek("--- ") is not none { return @read_text_change(is_merge) }
  known = path else return false
  if @peek("Binary files ") is some(names) and names.ends_with("differ") {
    if not is_deleted { @add_binary(known) }
    @at += 1
  }

  @at > first
}

fn Parser.read_diffs(edit self) -> Bool {
  loop {
    // A file's conflict has to be resolved before any of it can be committed.
    if @skip("* Unmerged path ") { continue }
    if @peek("diff --git ") is some(names) {
      if not @read_diff(git_names.path_in_pair(names), is_merge: false) { return false }
    } else {
      name = @peek("diff --cc ") else return true
      if not @read_diff(git_names.path_in(name), is_merge: true) { return false }
    }
  }
}

// Returns a message or a note without git's indent, and passes the empty line after it.
fn Parser.read_indented(edit self) -> List<u8> {
  var text = List<u8>()
  while @peek("    ") is some(line) {
    text.extend(line)
    text.push('\n')
    @at += 1
  }

  if not text.is_empty() { @skip_empty_line() }
  text
}

// Reads a line such as `commit 3f2a…`, which may go on with `(HEAD -> main)`.
fn Parser.read_hash(edit self) -> Text? {
  (hash, refs) = (try @peek("commit ")).cut(' ')
  if hash.size is not 40 | 64 or not is_hex(hash) { return none }
  if refs is not none | some(['(', .., ')']) { return none }
  short = hash[..short_hash_size].utf8_lossy()
  @at += 1
  short
}

fn Parser.read_commit(edit self) -> Bool {
  @commit = @read_hash() else return false
  _ = @skip("Merge: ")
  if not @skip("Author: ") or not @skip("Date: ") { return false }
  @skip_empty_line()

  side = Side { start: 1, lines_left: 0, runs: [Run { text: @read_indented(), is_added: true }] }
  @patch.sources.append(Version { path: message_path, sides: [side] }.sources(@commit))

  // Notes aren't part of the commit. They're in files of their own commits.
  while @peek("Notes") is some([':'] | [' ', '(', .., ')', ':']) {
    @at += 1
    _ = @read_indented()
  }

  if not @read_diffs() { return false }
  @skip_empty_line()
  true
}

fn Parser.read_all(edit self) -> Bool {
  if not @read_diffs() { return false }
  while @at < @lines.size {
    if not @read_commit() { return false }
  }

  true
}

// All that comes before a fault is kept. `excluded` says which files' diffs to leave out.
pub fn parse(text: [u8], excluded: glob.Gitignore) -> Patch {
  // A CR is part of a file's line, so this can't use `lines`.
  var lines = text.split('\n').list()
  is_ended = text.is_empty() or text.ends_with("\n")
  if is_ended { _ = lines.pop() }

  var parser = Parser { lines, excluded }
  is_complete = parser.read_all()
  line_count = parser.lines.size
  fault: Fault? = if parser.at < line_count {
    :stray_line(parser.at + 1)
  } else if not is_complete or not is_ended {
    :cut(line_count)
  } else if not parser.has_diff {
    :no_diff
  } else {
    none
  }

  Patch { ..take parser.patch, fault }
}
