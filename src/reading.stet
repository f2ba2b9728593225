// Reads the files to check, and keeps a record of each one that it can't or doesn't read.
import file_details
import glob
import io
import system
import ./decoding
import ./patches { Fault, Patch }
import ./sources { Source }

pub table SkipReason | wording: Str {
  binary             | "a binary file"
  link               | "a symbolic link"
  special            | "not a regular file"
}

pub data Skipped { name: Text, reason: SkipReason }
pub data Unreadable { path: ProofOnly<Path>, name: Text, reason: system.FsError }

pub data PatchRecord { name: Text, change_count: Int, fault: Fault? }

pub data Files {
  sources: List<Source> = [],
  skipped: List<Skipped> = [],
  unreadable: List<Unreadable> = [],
  patch: PatchRecord? = none,
}

// A patch with a fault counts as a path that couldn't be read.
pub fn Files.unread_count(self) -> Int {
  @unreadable.size + if @patch is some(patch) and patch.fault is not none { 1 } else { 0 }
}

// That's usually a wrong path or pattern. But a patch may well change no text.
pub fn Files.has_nothing_to_check(self) -> Bool { @sources.is_empty() and @patch is none }

spec fn is_recorded(files: Files, path: Path) -> Bool {
  any file in files.unreadable { file.path == path }
}

// True if each path that couldn't be looked up, listed or read so far is recorded as unreadable,
// and each text that was read is among the sources.
pub spec fn accounts_for_calls(files: Files) -> Bool {
  (every io.stat(path) failed _ { is_recorded(files, path) })
    and (every io.stat(path) returned found {
      found?.kind is some(:file | :folder) or is_recorded(files, path)
    })
    and (every io.list_names(path) failed _ { is_recorded(files, path) })
    and (every file_details.metadata(path, _) failed _ { is_recorded(files, path) })
    and (every file_details.metadata(path, _) returned found {
      found is not none or is_recorded(files, path)
    })
    and (every read_text(path) failed _ { is_recorded(files, path) })
    and (every read_text(_) returned found {
      if found is some(text) {
        any source in files.sources { source.text == text }
      }
    })
}

spec fn keeps_records(before: Files, after: Files) -> Bool {
  (every file in before.unreadable { is_recorded(after, file.path) })
    and every source in before.sources { after.sources.has(source) }
}

// True if a call on this path failed, found nothing, or found neither a file nor a folder.
pub spec fn could_not_read(path: Path) -> Bool {
  io.stat(path) failed _
    or (any io.stat(asked) returned found {
      asked == path and found?.kind is not some(:file | :folder)
    })
    or io.list_names(path) failed _
    or file_details.metadata(path, _) failed _
    or file_details.metadata(path, _) returned none
    or read_text(path) failed _
}

spec fn records_only_failures(before: Files, after: Files) -> Bool {
  every file in after.unreadable { is_recorded(before, file.path) or could_not_read(file.path) }
}

const history_folders: List<Text> = [".git/", ".hg/", ".svn/"]

pub type Reader {
  excluded: glob.Gitignore,
  seen: Set<Text> = Set(),
  pub readonly files: Files = Files {},
}

// `patterns` say what to leave out of each folder, as the lines of a .gitignore file would.
pub fn Reader.new(patterns: List<Text>) -> Reader {
  Reader { excluded: glob.parse_gitignore((history_folders + patterns).join("\n")) }
}

// Adds a file, or all that's below a folder. `name` is what the report calls it.
pub fn Reader.add(edit self, path: Path, name: Str) {
  claim io.stat(path) called
  claim accounts_for_calls(@files) and keeps_records(old @files, @files)
  claim records_only_failures(old @files, @files)

  stat = io.stat(path) catch e { return @add_unreadable(path, name, e.reason) }
  match stat?.kind {
    none => @add_unreadable(path, name, :missing)
    some(:folder) => @add_folder(path, without_dot("{name.trim_end_chars("/")}/"), "")
    some(:file) => @add_file(path, without_dot(name))
    else => @add_unreadable(path, name, :not_file)
  }
}

// A file is only read once under each name, so `.//a` mustn't become `/a`.
fn without_dot(name: Str) -> Text {
  if name.strip_prefix("./") is some(rest) { rest.trim_start_chars("/") } else { name }
}

pub fn Reader.finish(take self) -> Files { take @files }

fn Reader.add_unreadable(edit self, path: Path, name: Str, reason: system.FsError) {
  @files.unreadable.push(Unreadable { path: proof_only(path), name, reason })
}

// `below` is the way from the folder that the user named to this one, and `top` is what the report
// calls the former. Each is empty or ends in a slash. This looks up the entries one at a time,
// since `io.walk` gives up on a whole folder when one lookup fails.
fn Reader.add_folder(edit self, folder: Path, top: Str, below: Str) {
  claim accounts_for_calls(@files) and keeps_records(old @files, @files)
  claim records_only_failures(old @files, @files)

  entries = io.list_names(folder) catch e {
    return @add_unreadable(
      folder,
      if top.is_empty() and below.is_empty() { "." } else { top + below },
      e.reason,
    )
  }

  for entry in entries {
    path: Path = "{folder}/{entry}"
    relative = below + entry
    name = top + relative
    if @excluded.ignores(relative, true) and @excluded.ignores(relative, false) { continue }
    details = file_details.metadata(path, follow: false) catch e {
      @add_unreadable(path, name, e.reason)
      continue
    }

    if details is some(found) and @excluded.ignores(relative, found.kind is :folder) { continue }
    match details?.kind {
      none => @add_unreadable(path, name, :missing)
      some(:folder) => @add_folder(path, top, relative + "/")
      some(:file) => @add_file(path, name)
      some(:link) => @files.skipped.push(Skipped { name, reason: :link })
      else => @files.skipped.push(Skipped { name, reason: :special })
    }
  }
}

fn Reader.add_file(edit self, path: Path, name: Str) {
  claim accounts_for_calls(@files) and keeps_records(old @files, @files)
  claim records_only_failures(old @files, @files)

  if @seen.has(name) { return }
  @seen.add(name)
  match read_text(path) catch e { return @add_unreadable(path, name, e.reason) } {
    some(text) => @files.sources.push(Source { name, text })
    none => @files.skipped.push(Skipped { name, reason: :binary })
  }
}

// Returns none for a binary file, of which it reads only the start.
fn read_text(path: Path) -> List<u8>? {
  claim if succeeds {
    if result is some(text) {
      any io.File.read_all(_) returned bytes { text == decoding.decode(bytes) }
    } else {
      decoding.is_binary returned true
    }
  }

  file = io.open(path)
  head = file.read_exact(0, min(file.size(), decoding.head_size)) else fail file.error(:changed)
  if decoding.is_binary(head) { none } else { decoding.decode(file.read_all()) }
}

// Reads standard input if there's no path. Unlike on a disk, a folder such as .svn isn't left out,
// since all that's in a patch gets published.
pub fn read_patch(path: Path?, patterns: List<Text>) -> Patch {
  claim if result.fault is none {
    read_into returned _ and any patches.parse(_, _) returned parsed { parsed.fault is none }
  }

  excluded = glob.parse_gitignore(patterns.join("\n"))
  var text = List<u8>()
  read_into(edit text, path) catch e {
    return Patch { ..patches.parse(text, excluded), fault: :unreadable(e.reason) }
  }

  patches.parse(text, excluded)
}

// If this fails, `text` has all that came before.
fn read_into(edit text: List<u8>, path: Path?) {
  claim fails == (io.reader_or_stdin failed _ or io.Reader.next failed _)

  var input = io.reader_or_stdin(path)
  while input.next() is some(chunk) { text.extend(chunk) }
}

// `name` is what an error calls the patch.
pub fn Reader.add_patch(edit self, take patch: Patch, name: Str) {
  Patch { sources, binary_names, change_count, fault } = take patch
  @files.sources.append(sources)
  @files.skipped.append(binary_names.map(each => Skipped { name: each, reason: :binary }))
  @files.patch = PatchRecord { name, change_count, fault }
}
