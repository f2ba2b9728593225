// Finds the text of each element that opens and closes on one line.
import ./byte_sets { blanks }
import ./delimited { Delimited }
import ./quotes
import ./spans { Span }

const name_enders = ascii_set(" \t=/>\"'")
const bare_value_enders = ascii_set(" \t>")
const cdata_opener = "<![CDATA["
const cdata_closer = "]]>"

// `labels` are the values of its `name` and `key` attributes.
data Tag { name: [u8], labels: List<List<u8>>, size: Size }

pub fn find(line: [u8]) -> List<Delimited> {
  if not line.contains("</") { return [] }
  var found = List<Delimited>(), cdata_end = 0
  for at in line.find_all_bytes("<") {
    rest = line[at + 1..].cut('<').0
    tag = opening_tag(rest) else continue
    text = Span { start: at + 1 + tag.size, end: at + 1 + rest.size }
    var value = quotes.unwrapped(line, text), end = text.end

    // An element may be inside CDATA, but more CDATA can't.
    if value.size() == 0 and line[end..].starts_with(cdata_opener) and end >= cdata_end {
      start = end + cdata_opener.size
      (inside, after) = line[start..].cut_bytes(cdata_closer)
      cdata_end = start + inside.size
      if after is none { continue }
      value = Span { start, end: cdata_end }.trimmed(line)
      end = line.skip(cdata_end + cdata_closer.size, blanks)
    }

    if not begins_with_closing_tag(line[end..], tag.name) { continue }
    names = tag.labels + [copy without_namespace(tag.name)]
    found.push(Delimited { start: text.start, value, names })
  }

  found
}

// Reads the tag that follows a `<`.
fn opening_tag(text: [u8]) -> Tag? {
  from text

  name = text.cut_in(name_enders).0
  if name.is_empty() { return none }
  var labels = Map<List<u8>, List<u8>>(), rest = text[name.size..].trim_start()
  while not rest.starts_with(">") {
    attribute = rest.cut_in(name_enders).0
    if attribute.is_empty() { return none }
    rest = rest[attribute.size..].trim_start()
    given = rest.strip_prefix("=") else continue
    (value, after) = try attribute_value(given.trim_start())
    rest = after.trim_start()

    kind = without_namespace(attribute).lower_ascii()
    if kind == "name".bytes or kind == "key".bytes { labels[kind] = value }
  }

  Tag { name, labels: labels.values(), size: text.size - rest.size + 1 }
}

// Returns the value that the text begins with, and what follows it.
fn attribute_value(text: [u8]) -> ([u8], [u8])? {
  from text

  for quote in quotes.literal_delimiters {
    (value, after) = (text.strip_prefix(quote) else continue).cut_bytes(quote)
    return (value, try after)
  }

  end = text.find_in_or_end(bare_value_enders)
  (text[..end], text[end..])
}

fn without_namespace(name: [u8]) -> [u8] { name.cut_last(':').1 else name }

fn begins_with_closing_tag(text: [u8], name: [u8]) -> Bool {
  rest = text.strip_prefix("</") else return false
  rest.starts_with_no_case_ascii(name) and rest[name.size..].trim_start().starts_with(">")
}
