// Finds the strings whose quotes have a prefix, as in `N'abc'` and `r#"abc"#`.
import ./delimited { Delimited }
import ./endings { Layout }
import ./lines { Line }
import ./spans { Span }
import ./string_openers

const prefix_bytes = ascii_set_where(c => c.is_letter() or c.is_digit() or c == '$')
const not_before_prefix = ascii_set("\"'`\\_.")
const after_string = ascii_set(" \t,;)]}&|<>")

pub fn find(line: Line, layout: Layout) -> List<Delimited> {
  var found = List<Delimited>()
  for (whole, value) in paired(line.text, layout.whole_strings) + raw(line.text) {
    // In `KEY=$'abc'def`, the password goes on, so the guess at all of it has to stand.
    goes_on = line.text.get(whole.end) is some(next)
      and not after_string.has(next)
      and layout.next_break(whole.end) != whole.end
      and layout.before_closing_quote(Span { ..whole, end: whole.end + 1 }) != whole
    start = if goes_on { value.start } else { whole.start }
    found.push(Delimited { start, value, names: [line.name_at(whole.start) else []] })
  }

  found
}

// Returns where the word before a quote begins, if it stands by itself.
fn prefix_start(line: [u8], end: Size) -> Size? {
  front = line[..end].trim_end_chars(prefix_bytes)
  is_joined = front.last() is some(byte) and not_before_prefix.has(byte)
  if front.size == end or is_joined { none } else { front.size }
}

// Returns each string with its prefix and its quotes, and without them.
fn paired(line: [u8], strings: [Span]) -> List<(Span, Span)> {
  strings.filter_map(value => {
    // The quote may be a triple one, or be doubled because it's inside another string.
    quote = line[value.start - 1]
    last_bytes = line[..value.start].last_items(3)
    quote_count = last_bytes.size - 1 - (last_bytes.find_last_where(byte => byte != quote) else -1)
    first_quote = value.start - quote_count
    start = try prefix_start(line, first_quote)
    if not string_openers.is_known(line[start..first_quote + 1]) { return none }
    (Span { start, end: min(value.end + quote_count, line.size) }, value)
  })
}

// Rust's raw string only ends at a quote with as many `#` after it as came before the first.
fn raw(line: [u8]) -> List<(Span, Span)> {
  var found = List<(Span, Span)>(), end = 0
  for at in line.find_all_bytes("#\"") {
    if at < end { continue }
    quote = at + 1
    first_mark = line[..quote].trim_end_chars("#").size
    start = prefix_start(line, first_mark) else continue
    if not string_openers.is_raw(line[start..first_mark]) { continue }
    closer = concat(["\"", line[first_mark..quote]])
    size = line[quote + 1..].find_bytes(closer) else break
    value = Span { start: quote + 1, end: quote + 1 + size }
    end = value.end + closer.size
    found.push((Span { start, end }, value))
  }

  found
}
