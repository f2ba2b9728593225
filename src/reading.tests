import file_details
import io
import system { FakeDisk }

fn project() -> FakeDisk {
  var disk = FakeDisk.new()
  for name in [
    "p/.env", "p/.git/config", "p/src/a.py", "p/src/a.lock", "p/vendor/b.py", "outside",
  ] {
    disk.files[name] = "text".bytes
  }

  disk
}

with Fs, Disk, FileInfo, FileControl = project()

fn names_of(reader: Reader) -> List<Text> { reader.files.sources.map(source => source.name) }

test "a folder's files are read once each, with hidden ones but without history" {
  var reader = Reader.new([])
  reader.add("p", "p/")
  reader.add("p/src", "./p/src")
  expect names_of(reader) == ["p/.env", "p/src/a.lock", "p/src/a.py", "p/vendor/b.py"]
}

test "patterns leave out files and folders, but not a file that's named" {
  var reader = Reader.new(["vendor/", "*.lock", ".env"])
  reader.add("p", "p")
  reader.add("p/.env", "p/.env")
  expect names_of(reader) == ["p/src/a.py", "p/.env"]
}

test "binary files and links are recorded as skipped" {
  Fs.files["p/logo.png"] = [1, 0, 2]
  file_details.make_symlink("../outside", "p/out")
  var reader = Reader.new([])
  reader.add("p", "p")
  expect reader.files.skipped
    == [Skipped { name: "p/logo.png", reason: :binary }, Skipped { name: "p/out", reason: :link }]
}

test "what can't be read is recorded, and the rest is still read" {
  Fs.denied = [each("p/src", "p/src/a.py")]
  var reader = Reader.new([])
  reader.add("p", "p")
  expect reader.files.unreadable.size == 1 and reader.files.unreadable[0].reason == :denied
  expect names_of(reader).has("p/vendor/b.py")
}

test "a file that fails after it's found is recorded" {
  Disk.read_at.answer_next(:failed(:denied))
  var reader = Reader.new([])
  reader.add("outside", "outside")
  expect reader.files.sources.is_empty()
  expect reader.files.unreadable.map(file => (file.name, file.reason)) == [("outside", :denied)]
}

test "a file that shrinks while it's read is recorded" {
  Disk.read_at.answer_next(:ok(0))
  var reader = Reader.new([])
  reader.add("outside", "outside")
  expect reader.files.sources.is_empty() and reader.files.skipped.is_empty()
  expect reader.files.unreadable.map(file => (file.name, file.reason)) == [("outside", :changed)]
}

test "a file that's gone after its folder was listed is recorded" {
  FileInfo.stat.answer_next(:failed(:missing))
  var reader = Reader.new([])
  reader.add_folder("p/src", "p/src/", "")
  expect names_of(reader) == ["p/src/a.py"]
  expect reader.files.unreadable.map(file => (file.name, file.reason))
    == [("p/src/a.lock", :missing)]
}

test "two files aren't taken for one because of how their paths are spelled" {
  Fs.files["/tmp/a"] = "one".bytes
  Fs.files["tmp/a"] = "another".bytes
  var reader = Reader.new([])
  reader.add("/tmp/a", "/tmp/a")
  if each(true, false) {
    reader.add(".//tmp/a", ".//tmp/a")
  } else {
    reader.add(".//tmp", ".//tmp")
  }

  expect names_of(reader) == ["/tmp/a", "tmp/a"]
}

test "what can't be looked up is only passed over if it would be excluded as a file too" {
  Fs.denied = ["p/.env"]
  (pattern, expected) = each((".env/", 1), (".env", 0))
  var reader = Reader.new([pattern])
  reader.add("p", "p")
  expect reader.files.unreadable.size == expected
}

// The rest of this file compares the reader with a model, on generated trees.

// `is_history` says whether the reader should leave the folder out without being told to.
table Folder | path: Str     | is_history: Bool {
  top        | "t/"          | false
  source     | "t/src/"      | false
  deep       | "t/src/a/b/"  | false
  hidden     | "t/.config/"  | false
  github     | "t/.github/"  | false
  git        | "t/.git/"     | true
  nested_svn | "t/src/.svn/" | true
}

type Content = text | empty | binary | link | denied
data Entry { folder: Folder, content: Content, is_excluded: Bool }
type Entries = List<Entry> where it.size <= 12

fn path_of(name: Str) -> Path {
  Path.inside(".", name) else panic("it's a plain relative path")
}

test "each file of a tree is read, skipped or unreadable, unless it's excluded" (entries: Entries) {
  Fs.files["t/first"] = []
  var read: List<Text> = ["t/first"], skipped = List<Text>(), unreadable = List<Text>()
  for index, entry in entries {
    name = "{entry.folder.path}{index}{if entry.is_excluded { ".lock" } else { ".txt" }}"
    match entry.content {
      :text | :denied => Fs.files[name] = "text".bytes
      :empty => Fs.files[name] = []
      :binary => Fs.files[name] = [1, 0, 2]
      :link => {
        io.make_folders(path_of(entry.folder.path.trim_suffix("/")))
        file_details.make_symlink("first", path_of(name))
      }
    }

    if entry.content is :denied { Fs.denied.push(name) }
    if entry.is_excluded or entry.folder.is_history { continue }
    match entry.content {
      :text | :empty => read.push(name)
      :binary | :link => skipped.push(name)
      :denied => unreadable.push(name)
    }
  }

  var reader = Reader.new(["*.lock"])
  reader.add("t", "t")
  expect names_of(reader).sorted() == read.sorted()
  expect reader.files.skipped.map(file => file.name).sorted() == skipped.sorted()
  expect reader.files.unreadable.map(file => file.name).sorted() == unreadable.sorted()
}
