import file_details
import system { FakeDisk }

fn project() -> FakeDisk {
  var disk = FakeDisk.new()
  for name in [
    "p/.env", "p/.git/config", "p/src/a.py", "p/src/a.lock", "p/vendor/b.py", "outside",
  ] {
    disk.files[name] = "text".bytes
  }

  disk
}

with Fs, Disk, FileInfo, FileControl = project()

fn names_of(reader: Reader) -> List<Text> { reader.files.sources.map(source => source.name) }

test "a folder's files are read once each, with hidden ones but without history" {
  var reader = Reader.new([])
  reader.add("p", "p/")
  reader.add("p/src", "./p/src")
  expect names_of(reader) == ["p/.env", "p/src/a.lock", "p/src/a.py", "p/vendor/b.py"]
}

test "patterns leave out files and folders, but not a file that's named" {
  var reader = Reader.new(["vendor/", "*.lock", ".env"])
  reader.add("p", "p")
  reader.add("p/.env", "p/.env")
  expect names_of(reader) == ["p/src/a.py", "p/.env"]
}

test "binary files and links are recorded as skipped" {
  Fs.files["p/logo.png"] = [1, 0, 2]
  file_details.make_symlink("../outside", "p/out")
  var reader = Reader.new([])
  reader.add("p", "p")
  expect reader.files.skipped
    == [Skipped { name: "p/logo.png", reason: :binary }, Skipped { name: "p/out", reason: :link }]
}

test "what can't be read is recorded, and the rest is still read" {
  Fs.denied = [each("p/src", "p/src/a.py")]
  var reader = Reader.new([])
  reader.add("p", "p")
  expect reader.files.unreadable.size == 1 and reader.files.unreadable[0].reason == :denied
  expect names_of(reader).has("p/vendor/b.py")
}

test "two files aren't taken for one because of how their paths are spelled" {
  Fs.files["/tmp/a"] = "one".bytes
  Fs.files["tmp/a"] = "another".bytes
  var reader = Reader.new([])
  reader.add("/tmp/a", "/tmp/a")
  if each(true, false) {
    reader.add(".//tmp/a", ".//tmp/a")
  } else {
    reader.add(".//tmp", ".//tmp")
  }

  expect names_of(reader) == ["/tmp/a", "tmp/a"]
}

test "what can't be looked up is only passed over if it would be excluded as a file too" {
  Fs.denied = ["p/.env"]
  (pattern, expected) = each((".env/", 1), (".env", 0))
  var reader = Reader.new([pattern])
  reader.add("p", "p")
  expect reader.files.unreadable.size == expected
}
