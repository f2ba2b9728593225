// Reads exemptions, which are comments such as `# stray:allow only used by the tests`.
import unicode
import ./quotes
import ./spans

pub const marker = "stray:allow"

pub type Mark = unmarked | no_reason | exempt(reason: List<u8>)

const comment_openers: List<Text> = ["#", "//", "/*", "--", ";", "%", "(*", "REM"]
const opener_bytes = ascii_set("#/*-;%(<!\{")

// A `#` or `//` between blanks begins another comment, such as a linter's, and so closes this one.
const comment_closers: List<Text> = [
  "*/", "-->", "--}", "#}", "#>", "%}", "%>", "*)", "?>",
  " # ", " #\t", "\t# ", "\t#\t", " // ", " //\t", "\t// ", "\t//\t",
]

// A reason can be in any language, and in any encoding. Most older ones have letters from 0xc0 up.
fn is_foreign_letter_at(text: [u8], at: Size) -> Bool {
  (character, _) = text.decode_char(at) else return text.get(at) is some(0xc0..=0xff)
  (unicode.is_letter(character) or unicode.is_digit(character))
    and not unicode.is_default_ignorable(character)
}

fn is_word_at(text: [u8], at: Size) -> Bool {
  byte = text.get(at) else return false
  byte.is_letter() or byte.is_digit() or (byte >= 0x80 and is_foreign_letter_at(text, at))
}

// True if the marker is at this position as a word of its own, begins a comment and is in no
// string.
spec fn is_marker_at(line: [u8], start: Int) -> Bool {
  appears_at(line, marker, start)
    and begins_comment(line, start)
    and ends_word(line, start + marker.size)
    and not spans.any_has(quotes.strings_in(line), start)
}

spec fn is_first_marker(line: [u8], start: Int) -> Bool {
  is_marker_at(line, start) and every earlier in 0..start { not is_marker_at(line, earlier) }
}

spec fn is_in_comment(rest: [u8], at: Int) -> Bool {
  every closer in comment_closers {
    every start in 0..=at { not appears_at(rest, closer, start) }
  }
}

// True if a letter or a digit comes before anything that closes a comment.
spec fn gives_reason(rest: [u8]) -> Bool {
  any at, byte in rest {
    is_in_comment(rest, at)
      and (byte is 'a'..='z' | 'A'..='Z' | '0'..='9'
        or (byte >= 0x80 and is_foreign_letter_at(rest, at)))
  }
}

// Returns where the line's first marker begins.
fn find_marker(line: [u8]) -> Int? {
  claim if result is some(start) { is_first_marker(line, start) }
  claim if result is none {
    every start in 0..line.size { not is_marker_at(line, start) }
  }

  if not line.contains(marker) { return none }
  strings = spans.merged(quotes.strings_in(line))
  var from = 0
  while line[from..].find_bytes(marker) is some(offset) {
    invariant every earlier in 0..from { not is_marker_at(line, earlier) }

    start = from + offset
    if begins_comment(line, start)
        and ends_word(line, start + marker.size)
        and not spans.is_inside(strings, start) {
      return start
    }

    from = start + 1
  }

  none
}

// Returns where the comment with the line's first marker begins.
pub fn comment_start(line: [u8]) -> Size? {
  front = line[..try find_marker(line)].trim_end()

  // An opener such as `--` may be the end of a longer one, such as `<!--`.
  before_signs = front.trim_end_chars(opener_bytes)
  if before_signs.last() is none | some(' ' | '\t') { return before_signs.size }
  opener = comment_openers.first_where(each => front.ends_with(each))
    else panic("a marker begins a comment")
  front.size - opener.size
}

// The slashes of a URL don't open a comment.
fn begins_comment(line: [u8], start: Size) -> Bool {
  require start <= line.size

  comment_openers.any(opener => line[..start].trim_end().ends_with(opener))
    and not line[..start].ends_with("://")
}

// Returns false for some other word, such as `stray:allowed` or `stray:allow-file`.
fn ends_word(line: [u8], end: Size) -> Bool {
  next = line.get(end) else return true
  if next == '-' {
    line[end..].starts_with("--")
  } else {
    not is_word_at(line, end) and next != '_'
  }
}

// Returns the rest of the comment, so that code after it isn't taken for a reason.
fn comment_in(rest: [u8]) -> [u8] {
  claim result.size <= rest.size and result == rest[..result.size]
  claim every at in 0..rest.size { (at < result.size) == is_in_comment(rest, at) }

  var end = rest.size
  for closer in comment_closers {
    if rest.find_bytes(closer) is some(start) { end = min(end, start) }
  }

  rest[..end]
}

// Returns where the first letter or digit is, if that's before `end`.
fn first_word(text: [u8], end: Size) -> Size? {
  claim if result is some(at) { at < end and is_word_at(text, at) }
  claim if result is none {
    every at in 0..end { not is_word_at(text, at) }
  }

  for at in 0..end {
    if is_word_at(text, at) { return at }
  }

  none
}

// Returns whether the text has a letter or a digit, in any script.
pub fn is_reason(text: [u8]) -> Bool {
  claim result == any at, byte in text {
    byte is 'a'..='z' | 'A'..='Z' | '0'..='9' or (byte >= 0x80 and is_foreign_letter_at(text, at))
  }

  first_word(text, text.size) is not none
}

fn reason_in(rest: [u8]) -> [u8]? {
  claim (result is not none) == gives_reason(rest)
  claim if result is some(reason) {
    reason.any(byte => byte is 'a'..='z' | 'A'..='Z' | '0'..='9' | 0x80..=0xff)
  }

  comment = comment_in(rest)
  word = try first_word(rest, comment.size)
  reason = comment.trim_start_chars(ascii_set(":- \t")).trim_end()
  prove reason[word - comment.skip(0, ascii_set(":- \t"))] == comment[word]
  reason
}

pub fn mark_on(line: [u8]) -> Mark {
  claim if not line.contains(marker) { result is :unmarked }
  claim if result is :exempt(reason) {
    reason.any(byte => byte is 'a'..='z' | 'A'..='Z' | '0'..='9' | 0x80..=0xff)
  }

  claim (result is :unmarked) == every start in 0..line.size { not is_marker_at(line, start) }
  claim every start in 0..line.size {
    if is_first_marker(line, start) {
      if gives_reason(line[start + marker.size..]) {
        result is :exempt(_)
      } else {
        result is :no_reason
      }
    }
  }

  start = find_marker(line) else return :unmarked
  if reason_in(line[start + marker.size..]) is some(reason) { :exempt(reason) } else { :no_reason }
}

pub fn is_exempt(line: [u8]) -> Bool { mark_on(line) is :exempt(_) }

pub fn reason_on(line: [u8]) -> List<u8>? {
  claim (result is not none) == is_exempt(line)

  if mark_on(line) is :exempt(reason) { reason } else { none }
}

// True if the line's first `stray:allow` follows `# `, and there's no quote before it.
spec fn has_plain_marker(line: [u8], start: Int) -> Bool {
  appears_at(line, "# stray:allow", start - 2)
    and (every earlier in 0..start { not appears_at(line, "stray:allow", earlier) })
    and every byte in line[..start] { byte is not '"' | '\'' | '`' }
}

// This spells out the usual way to write an exemption, so that a slip in a helper can't hide.
pub proof fn plain_exemption_counts(line: [u8], start: Size) {
  require has_plain_marker(line, start), mark_on(line) returns _

  claim if appears_at(line, "stray:allow ", start)
      and line.get(start + 12) is some('a'..='z' | 'A'..='Z') {
    mark_on(line) is :exempt(_)
  }

  claim if line[start..] == "stray:allow".bytes { mark_on(line) is :no_reason }
  claim if appears_at(line, "stray:allow # ", start) or appears_at(line, "stray:allow // ", start) {
    mark_on(line) is :no_reason
  }
}
