// A line of a file, with as much of its surroundings as it takes to read it.
import ./bindings
import ./byte_sets { blanks }
import ./syntaxes { Syntax }

pub data Line {
  text: [u8],
  previous: [u8] = [],
  next: [u8] = [],
  syntax: Syntax,
  whole_of: Str? = none,  // This is the file's name, if the file has no other line.
}

// How many bytes before a value are searched for its name.
pub const name_reach = 120

pub fn Line.name_at(self, at: Size) -> List<u8>? { copy try bindings.name_before(@lead(at)) }

// Returns the text before a position, which goes back into the line above if there's room.
fn Line.lead(self, at: Size) -> List<u8> {
  if at >= name_reach {
    // What's left of a word that's cut, such as a long key, mustn't seem to begin the line.
    start = at - name_reach
    is_cut = start > 0 and not blanks.has(@text[start - 1])
    return concat([if is_cut { "…" } else { "" }, @text[start..at]])
  }

  concat([
    without_comment(@previous.last_items(4 * name_reach)).last_items(name_reach - at),
    "\n",
    @text[..at],
  ])
}

pub fn without_comment(text: [u8]) -> [u8] {
  for at, byte in text {
    if not blanks.has(byte) { continue }
    if text[at + 1..] is ['#' | ';', ..] | ['/', '/' | '*', ..] | ['<', '!', '-', '-', ..] {
      return text[..at]
    }
  }

  text
}
