// Finds the quoted strings in a line, without knowing its language.
import ./spans { Span }
import ./string_openers

// The last is for a string inside another, as in "{\"key\": \"value\"}".
const delimiters: List<Text> = ["\"", "'", "`", "\\\""]

// Backticks are left out of these, since they may hold a command.
pub const literal_delimiters: List<Text> = ["\"", "'", "\\\""]

pub fn follows_quote(line: [u8], at: Int) -> Bool { line.get(at - 1) is some('"' | '\'' | '`') }

// Returns the span between each pair of quotes. Each kind of quote is paired by itself, so strings
// inside strings are found too, and an odd quote of one kind doesn't upset the others.
pub fn strings_in(line: [u8]) -> List<Span> {
  claim every span in result { follows_quote(line, span.start) }

  var found = List<Span>()
  for delimiter in delimiters {
    var open: Size? = none
    positions = positions_of(delimiter, line)
    for index, at in positions {
      invariant if open is some(start) { follows_quote(line, start) }

      after = at + delimiter.size
      if open is some(start) {
        if not is_misread(line, start, at, after) { found.push(Span { start, end: at }) }
        open = if is_misread(line, start, at, after) { after } else { none }
      } else if not is_apostrophe(line, at, positions.get(index + 1)) {
        open = after
      }
    }
  }

  found
}

// Returns where the delimiter appears, other than after a backslash that escapes it.
fn positions_of(delimiter: [u8], line: [u8]) -> List<Int> {
  claim every at in result { appears_at(line, delimiter, at) }

  line.find_all_bytes(delimiter).filter(at => {
    var start = at
    while start > 0 and line[start - 1] == '\\' { start -= 1 }
    (at - start) % 2 == 0
  })
}

// A quote after a word is an apostrophe, unless that's a prefix as in b'…' or rb'…'. SQL's N'…'
// is told from French by the next quote, which has to end a word.
fn is_apostrophe(line: [u8], at: Size, next_quote: Int?) -> Bool {
  var start = at
  while start > 0 and line[start - 1].is_letter() { start -= 1 }
  if line[at] != '\'' { return false }
  if string_openers.is_sql(line[start..at + 1]) and next_quote is some(next) {
    return line.get(next + 1) is some(byte)
      and (byte.is_letter() or byte.is_digit() or byte >= 0x80)
  }

  not string_openers.may_be_python(line[start..at])
}

// A quote that stands between an operator and a word, as in `key = "abc`, opens a string. If it
// seems to close one, the quote before it was stray, or ended a string from an earlier line.
fn is_misread(line: [u8], start: Size, at: Size, after: Size) -> Bool {
  line.get(after) is some(next)
    and (next.is_letter() or next.is_digit())
    and line[start..at].trim_end().last() is some('=' | ':' | '(' | ',' | '>')
}

// Returns whether the quote only stands for itself, as in YAML's 'it''s'. A triple one doesn't.
pub fn is_doubled(line: [u8], at: Size) -> Bool {
  line.get(at + 1) == line[at] and line.get(at + 2) != line[at]
}

// Returns what `strings_in` found, with each string extended over the doubled quotes in it. Its
// later pieces are kept too, since one may be a value, as in "{""key"": ""value""}".
pub fn joined(line: [u8], strings: [Span]) -> List<Span> {
  var whole = copy strings, first = 0
  for index, piece in strings {
    before = whole[first]
    if before.size() > 0 and piece.start == before.end + 2 and is_doubled(line, before.end) {
      whole[first] = Span { start: before.start, end: piece.end }
    } else {
      first = index
    }
  }

  whole
}

// Returns the span without the blanks at its ends, or the quotes if it's one string, which may be
// a shell's `$'…'`. A reference may have quotes of its own.
pub fn unwrapped(line: [u8], span: Span) -> Span {
  text = span.trimmed(line)
  string = text.of(line).strip_prefix("$") else text.of(line)
  for quote in literal_delimiters {
    inside = string.strip_prefix(quote)?.strip_suffix(quote) else continue
    if inside.starts_with("$\{") or not inside.contains(quote) {
      end = text.end - quote.size
      return Span { start: end - inside.size, end }
    }
  }

  text
}

fn texts(line: Str) -> List<Text> { strings_in(line).map(span => span.of(line).utf8_lossy()) }

expect texts(`f("a", 'b', "")`) == ["a", "", "b"]
expect texts(`"a\"b" "c\\" "d"`) == [`a\"b`, `c\\`, "d"]
expect texts(`"{\"k\": \"v\"}"`) == [`{\"k\": \"v\"}`, "k", "v"]
expect texts(`"it's 'here'"`) == ["it's 'here'", "here"]
expect texts(`don't use b'x' or "y`) == ["x"]
expect texts(`split(/"/); key = "abc"`) == ["abc"]
expect texts(`f(N'a1', N'b')`) == ["a1", "b"]
expect texts(`N'oubliez pas l'eau`) == []
