// Turns a file's bytes into text whose lines all end in LF. Other bytes that aren't UTF-8 are kept.

// A file is judged by this much of its start, as git does.
pub const head_size = 8000

const utf8_mark: List<u8> = [0xef, 0xbb, 0xbf]

// Some Windows tools write UTF-16, which begins with a mark of its byte order.
fn without_encoding(bytes: [u8]) -> List<u8> {
  if bytes.le16(0) is not some(0xfeff | 0xfffe) {
    return copy bytes.strip_prefix(utf8_mark) else bytes
  }

  is_little_endian = bytes[0] == 0xff
  units = bytes[2..].chunks(2)
    .filter_map(pair => if is_little_endian { pair.le16(0) } else { pair.be16(0) })
  Text.from_utf16(units).into_bytes()
}

pub fn is_binary(head: [u8]) -> Bool { without_encoding(head).has(0) }

pub fn decode(bytes: [u8]) -> List<u8> {
  claim not result.has('\r')

  with_line_feeds(without_encoding(bytes))
}

// A lone CR ends a line too, or one exemption could cover what an editor shows as many lines.
pub fn with_line_feeds(take text: List<u8>) -> List<u8> {
  claim not result.has('\r')

  if text.has('\r') { text.replace("\r\n", "\n").replace("\r", "\n") } else { text }
}

expect decode("\u{feff}a\r\nb\rc\n") == "a\nb\nc\n".bytes
expect decode([0xff, 0xfe, 'a', 0, 0xe9, 0]) == "aé".bytes
expect decode([0xfe, 0xff, 0, 'a', 0, 0xe9]) == "aé".bytes
expect decode(['a', 0xe9]) == ['a', 0xe9]
expect is_binary(['a', 0]) and not is_binary([0xff, 0xfe, 'a', 0]) and not is_binary([])
