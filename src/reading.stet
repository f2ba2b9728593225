// Reads the files to check, and keeps a record of each one that it can't or doesn't read.
import file_details
import glob
import io
import system
import ./checking { Source }
import ./decoding

pub table SkipReason | wording: Str {
  binary             | "a binary file"
  link               | "a symbolic link"
  special            | "not a regular file"
}

pub data Skipped { name: Text, reason: SkipReason }
pub data Unreadable { name: Text, reason: system.FsError }

pub data Files {
  sources: List<Source> = [],
  skipped: List<Skipped> = [],
  unreadable: List<Unreadable> = [],
}

const history_folders: List<Text> = [".git/", ".hg/", ".svn/"]

pub type Reader { excluded: glob.Gitignore, seen: Set<Text> = Set(), files: Files = Files {} }

// `patterns` say what to leave out of each folder, as the lines of a .gitignore file would.
pub fn Reader.new(patterns: List<Text>) -> Reader {
  Reader { excluded: glob.parse_gitignore((history_folders + patterns).join("\n")) }
}

// Adds a file, or all that's below a folder. `name` is what the report calls it.
pub fn Reader.add(edit self, path: Path, name: Str) {
  stat = io.stat(path) catch e { return @add_unreadable(name, e.reason) }
  match stat?.kind {
    none => @add_unreadable(name, :missing)
    some(:folder) => @add_folder(path, without_dot("{name.trim_end_chars("/")}/"), "")
    some(:file) => @add_file(path, without_dot(name))
    else => @add_unreadable(name, :not_file)
  }
}

// A file is only read once under each name, so `.//a` mustn't become `/a`.
fn without_dot(name: Str) -> Text {
  if name.strip_prefix("./") is some(rest) { rest.trim_start_chars("/") } else { name }
}

pub fn Reader.finish(take self) -> Files { take @files }

fn Reader.add_unreadable(edit self, name: Str, reason: system.FsError) {
  @files.unreadable.push(Unreadable { name, reason })
}

// `below` is the way from the folder that the user named to this one, and `top` is what the report
// calls the former. Each is empty or ends in a slash. This looks up the entries one at a time,
// since `io.walk` gives up on a whole folder when one lookup fails.
fn Reader.add_folder(edit self, folder: Path, top: Str, below: Str) {
  entries = io.list_names(folder) catch e {
    return @add_unreadable(
      if top.is_empty() and below.is_empty() { "." } else { top + below },
      e.reason,
    )
  }

  for entry in entries {
    path: Path = "{folder}/{entry}"
    relative = below + entry
    name = top + relative
    if @excluded.ignores(relative, true) and @excluded.ignores(relative, false) { continue }
    details = file_details.metadata(path, follow: false) catch e {
      @add_unreadable(name, e.reason)
      continue
    }

    if @excluded.ignores(relative, details?.kind is some(:folder)) { continue }
    match details?.kind {
      none => @add_unreadable(name, :missing)
      some(:folder) => @add_folder(path, top, relative + "/")
      some(:file) => @add_file(path, name)
      some(:link) => @files.skipped.push(Skipped { name, reason: :link })
      else => @files.skipped.push(Skipped { name, reason: :special })
    }
  }
}

fn Reader.add_file(edit self, path: Path, name: Str) {
  if @seen.has(name) { return }
  @seen.add(name)
  match read_text(path) catch e { return @add_unreadable(name, e.reason) } {
    some(text) => @files.sources.push(Source { name, text })
    none => @files.skipped.push(Skipped { name, reason: :binary })
  }
}

// Returns none for a binary file, of which it reads only the start.
fn read_text(path: Path) -> List<u8>? {
  file = io.open(path)
  head = file.read_exact(0, min(file.size(), decoding.head_size)) else fail file.error(:changed)
  if decoding.is_binary(head) { none } else { decoding.decode(file.read_all()) }
}
