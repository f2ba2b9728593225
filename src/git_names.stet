// Reads the names of files as git prints them in a patch.
import system

table escaped_byte(letter: u8) -> u8? {
  'a'  => 7
  'b'  => 8
  't'  => '\t'
  'n'  => '\n'
  'v'  => 11
  'f'  => 12
  'r'  => '\r'
  '"'  => '"'
  '\\' => '\\'
  else => none
}

// A name with unusual bytes is in quotes, with C's escapes.
fn unquoted(name: [u8]) -> List<u8>? {
  opened = name.strip_prefix("\"") else return copy name
  var rest = try opened.strip_suffix("\""), bytes = List<u8>()
  while rest.find('\\') is some(at) {
    bytes.extend(rest[..at])
    if escaped_byte(try rest.get(at + 1)) is some(byte) {
      bytes.push(byte)
      rest = rest[at + 2..]
    } else {
      bytes.push(try u8.of(try (try rest.slice(at + 1, at + 4)).parse_digits(8)))
      rest = rest[at + 4..]
    }
  }

  bytes.extend(rest)
  bytes
}

// Returns the path in a name that begins with `prefix`, such as `b/`.
pub fn path_in(name: [u8], prefix: Str = "") -> Text? {
  // After `---` or `+++`, a tab follows a name that has a space.
  bytes = try unquoted(name.strip_suffix("\t") else name)
  system.decode_file_name(try bytes.strip_prefix(prefix))
}

// Returns the path in `a/x b/x`. It may have spaces, so this only works if it's the same twice.
pub fn path_in_pair(names: [u8]) -> Text? {
  middle = names.size / 2
  if names.get(middle) is not some(' ') { return none }
  path = try path_in(names[..middle], "a/")
  if path_in(names[middle + 1..], "b/") == path { path } else { none }
}

expect path_in("b/my run\t", "b/") == "my run"

expect path_in(`"b/caf\303\251 \"\\n\a\b\t\n\v\f\r"`, "b/")
  == "café \"\\n\u{7}\u{8}\t\n\u{b}\u{c}\r"

expect path_in(`"\351"`) == system.decode_file_name([0xe9])
expect path_in("a/x", "b/") is none
expect path_in_pair("a/x b/y b/x b/y") == "x b/y"
expect path_in_pair(`"a/\303\251" "b/\303\251"`) == "é"
expect path_in_pair("a/x b/y") is none

test "a name that git wouldn't print is refused" {
  expect path_in(each(`"`, `"a`, `"a\"`, `"\q"`, `"\30"`, `"\400"`)) is none
}
