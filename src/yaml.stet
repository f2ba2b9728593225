// Finds the values on a line of YAML that follow an anchor, or are in a mapping in braces.
import ./byte_sets { blanks }
import ./delimited { Delimited }
import ./endings { Layout }
import ./lines { Line }
import ./settings
import ./spans { Span }

const item_marks = ascii_set(" \t-#")  // A line that's commented out is read like any other.
const collection_marks = ascii_set(",[]\{}")
const anchor_enders = ascii_set(" \t,[]\{}")

// A key begins at `key_start`, and its value at `start`, or else an anchor does.
data Entry { key_start: Size, start: Size, value: Span }

pub fn values_in(line: Line, layout: Layout) -> List<Delimited> {
  if line.syntax is not :yaml { return [] }
  start = block_value_start(line.text)
  var entries = flow_entries(line.text, start, layout)
  if anchored_value(line, start, layout) is some(value) {
    entries.push(Entry { key_start: 0, start, value })
  }

  entries.filter_map(entry => {
    // An anchor may be named like a credential too.
    names = [entry.start, entry.value.start].filter_map(at => line.name_at(at))
    if names.is_empty() { return none }
    Delimited { start: entry.start, value: entry.value, names, context_start: entry.key_start }
  })
}

// Returns the line without its value's anchor, which may be between a name and the line below.
pub fn without_anchor(line: [u8]) -> List<u8> {
  start = block_value_start(line)
  concat([line[..start], line[after_anchor(line, start)..]])
}

// Returns where the line's value begins, after any dashes and its key.
fn block_value_start(line: [u8]) -> Size {
  first = line.skip(0, item_marks)
  if line.get(after_tag(line, after_anchor(line, first))) is some('{' | '[') { return first }
  colon = if closing_quote(line, first) is some(quote) {
    colon_at(line, quote + 1)
  } else {
    colon_before_blank(line, Span { start: first, end: line.size })
  }

  if colon is some(at) { line.skip(at + 1, blanks) } else { first }
}

fn colon_at(line: [u8], start: Size) -> Size? {
  at = line.skip(start, blanks)
  if line.get(at) is some(':') { at } else { none }
}

fn colon_before_blank(line: [u8], span: Span) -> Size? {
  for at in span.start..span.end {
    if line[at..] is [':'] | [':', ' ' | '\t', ..] { return at }
  }

  none
}

// Passes over an anchor and the blanks after it, if there's one at the position.
fn after_anchor(line: [u8], at: Size) -> Size {
  if line.get(at) is not some('&') { return at }
  end = at + line[at..].find_in_or_end(anchor_enders)
  if end > at + 1 and line.get(end) is none | some(' ' | '\t') {
    line.skip(end, blanks)
  } else {
    at
  }
}

fn after_tag(line: [u8], at: Size) -> Size {
  if line.get(at) is not some('!') { return at }
  end = at + line[at..].find_in_or_end(anchor_enders)
  if line.get(end) is some(' ' | '\t') { line.skip(end, blanks) } else { at }
}

// If a string begins at the position and ends on this line, returns where its closing quote is.
fn closing_quote(line: [u8], start: Size) -> Size? {
  quote = try line.get(start)
  if quote is not '"' | '\'' { return none }
  var at = start + 1
  while at < line.size {
    is_escape = if quote == '"' { line[at] == '\\' } else { line[at..].starts_with("''") }
    if not is_escape and line[at] == quote { return at }
    at += if is_escape { 2 } else { 1 }
  }

  none
}

// If a mapping or a list begins at the position, returns where its bracket is.
fn collection_opener(line: [u8], start: Size) -> Size? {
  at = after_tag(line, start)
  if line.get(at) is some('{' | '[') and not line[at..].starts_with("\{\{") { at } else { none }
}

// Returns the value after an anchor that isn't in braces. It's empty if it's on the lines below.
fn anchored_value(line: Line, anchor: Size, layout: Layout) -> Span? {
  start = after_anchor(line.text, anchor)
  if start == anchor { return none }
  if line.text.get(start) is none | some('#') {
    // If no value follows, what looks like an anchor may be a password.
    indentation = line.next.skip(0, blanks)
    is_below = indentation > line.text.skip(0, item_marks)
      and line.next.get(indentation) is not none | some('#')
    return if is_below { Span { start, end: start } } else { none }
  }

  if closing_quote(line.text, start) is some(end) { return Span { start: start + 1, end } }
  layout.before_closing_quote(settings.rest_of_line(line.text, start, layout))
}

// A collection that hasn't closed yet, and its own entries so far.
data Collection { closer: u8, entries: List<Entry> = [] }

// Returns the entries of each mapping that closes, in the collections that begin at the position.
// A string with no anchor is left out, since it's found by its quotes.
fn flow_entries(line: [u8], from: Size, layout: Layout) -> List<Entry> {
  var found = List<Entry>(), open = List<Collection>(), at = from
  loop {
    is_in_mapping = open.last()?.closer is some('}')
    key_start = line.skip(at, blanks)
    after_key = if is_in_mapping { flow_value_start(line, key_start) } else { none }
    start = after_key else key_start
    value_start = after_anchor(line, start)
    opener = collection_opener(line, value_start)
    if open.is_empty() and opener is none { return found }

    var value = Span { start: value_start, end: value_start }
    quote = closing_quote(line, value_start)
    if quote is some(end) {
      value = Span { start: value_start + 1, end }
      at = end + 1
    } else if opener is none {
      at = plain_end(line, value_start, if is_in_mapping { '}' } else { ']' }, layout)
      value = Span { start: value_start, end: at }.trimmed(line)
    }

    if after_key is not none and (quote is none or value_start > start) {
      open[open.size - 1].entries.push(Entry { key_start, start, value })
    }

    if opener is some(bracket) {
      open.push(Collection { closer: if line[bracket] == '{' { '}' } else { ']' } })
      at = bracket + 1
      continue
    }

    at = line.skip(at, blanks)
    while line.get(at) is some(byte) and open.last()?.closer == byte {
      found.append((open.pop() else panic("it has a last one")).entries)
      at = line.skip(at + 1, blanks)
    }

    if line.get(at) is not some(',') { return found }
    at += 1
  }
}

// Returns where the value begins, if a key and a colon are at the position in a mapping.
fn flow_value_start(line: [u8], start: Size) -> Size? {
  if closing_quote(line, start) is some(quote) {
    return line.skip((try colon_at(line, quote + 1)) + 1, blanks)
  }

  key = Span { start, end: start + line[start..].find_in_or_end(collection_marks) }
  colon = colon_before_blank(line, key) else (start + try key.of(line).find(':'))
  line.skip(colon + 1, blanks)
}

// A value without quotes ends at a comma or its collection's closer, outside any template.
fn plain_end(line: [u8], start: Size, closer: u8, layout: Layout) -> Size {
  var at = start
  while line.get(at) is some(byte) and byte != ',' and byte != closer {
    at = layout.template_end(at) else (at + 1)
  }

  at
}
