// Reads exemptions, which are comments such as `# stray:allow only used by the tests`.
import ./quotes
import ./spans

pub const marker = "stray:allow"

pub type Mark = unmarked | no_reason | exempt(reason: List<u8>)

const comment_openers: List<Text> = ["#", "//", "/*", "--", ";", "%", "(*", "REM"]
const comment_closers: List<Text> = ["*/", "-->", "#}", "%>", "*)", "?>"]

// Bytes beyond ASCII count, so that a reason can be in any language.
fn is_part_of_word(byte: u8) -> Bool { byte.is_letter() or byte.is_digit() or byte >= 0x80 }

// Returns where the line's marker ends. It has to begin a comment, and not be inside a string.
fn find_marker(line: [u8]) -> Int? {
  claim if result is some(end) {
    end <= line.size and appears_at(line, marker, end - marker.size)
  }

  if not line.contains(marker) { return none }
  strings = spans.merged(quotes.strings_in(line))
  var from = 0
  while line[from..].find_bytes(marker) is some(offset) {
    start = from + offset
    from = start + marker.size
    if begins_comment(line, start)
        and ends_word(line, from)
        and not spans.is_inside(strings, start) {
      return from
    }
  }

  none
}

// The slashes of a URL don't open a comment.
fn begins_comment(line: [u8], start: Size) -> Bool {
  comment_openers.any(opener => line[..start].trim_end().ends_with(opener))
    and not line[..start].ends_with("://")
}

// Returns false for some other word, such as `stray:allowed` or `stray:allow-file`.
fn ends_word(line: [u8], end: Size) -> Bool {
  next = line.get(end) else return true
  if next == '-' {
    line[end..].starts_with("--")
  } else {
    not is_part_of_word(next) and next != '_'
  }
}

// Returns the rest of the comment, so that code after it isn't taken for a reason.
fn reason_in(rest: [u8]) -> [u8] {
  var reason = rest
  for closer in comment_closers { reason = reason.cut_bytes(closer).0 }
  reason.trim_start_chars(ascii_set(":- \t")).trim_end()
}

pub fn mark_on(line: [u8]) -> Mark {
  claim if not line.contains(marker) { result is :unmarked }
  claim if result is :exempt(reason) {
    reason.any(byte => byte is 'a'..='z' | 'A'..='Z' | '0'..='9' | 0x80..=0xff)
  }

  end = find_marker(line) else return :unmarked
  reason = reason_in(line[end..])
  if reason.any(byte => is_part_of_word(byte)) { :exempt(reason) } else { :no_reason }
}

pub fn is_exempt(line: [u8]) -> Bool { mark_on(line) is :exempt(_) }

pub fn reason_on(line: [u8]) -> List<u8>? {
  claim (result is not none) == is_exempt(line)

  if mark_on(line) is :exempt(reason) { reason } else { none }
}
