// Recognizes the escapes that strings have in most languages, such as `\n`.
import ./randomness

// Returns the size of the escape that begins the text. Before anything else, as in `C:\Users`, a
// backslash only stands for itself.
pub fn size_at_start(text: [u8]) -> Size? {
  ['\\', kind, ..] = text else return none
  digit_count = text[2..].first_items(4).skip(0, randomness.hex_digits)
  match kind {
    'n' | 'r' | 't' | 'b' | 'f' | '/' | '\\' => 2
    'x' if digit_count >= 2 => 4
    'u' if digit_count >= 4 => 6
    else => none
  }
}
