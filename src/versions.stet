// Turns what a patch shows of one version of a file into sources, decoded as they'd be from a disk.
import ./decoding
import ./hunks { Side }
import ./sources { Portion, Source }
import ./syntaxes

// `sides` has one for each hunk.
pub data Version { path: Text, sides: List<Side> = [] }

// Git can be told to show any file as text.
pub fn Version.is_binary(self) -> Bool {
  @sides.first() is some(side)
    and side.start == 1
    and side.runs.first() is some(run)
    and decoding.is_binary(run.text.first_items(decoding.head_size))
}

// Returns the side's text, and whether each of its lines is removed or unchanged.
fn decoded(side: Side) -> (List<u8>, List<Bool>) {
  var text = List<u8>(), is_old = List<Bool>()
  for at, run in side.runs {
    // Only the start of a file can have a byte-order mark.
    is_top = side.start == 1 and at == 0
    plain = if is_top { decoding.decode(run.text) } else { decoding.with_line_feeds(run.text) }
    for line in plain.lines() {
      text.extend(line)
      text.push('\n')
      is_old.push(not run.is_added)
    }
  }

  (text, is_old)
}

// Each hunk is a source of its own, since its first line doesn't follow the last one's.
pub fn Version.sources(self, commit: Str) -> List<Source> {
  var sources = List<Source>(), syntax = syntaxes.syntax_of(@path)
  var lone_crs = 0  // These end a line here, but not for git.
  for side in @sides {
    if side.runs.is_empty() { continue }
    (text, is_old) = decoded(side)
    if side.start == 1 { syntax = syntaxes.syntax_of(@path, text) }
    lines_above = side.start - 1 + lone_crs
    lone_crs += is_old.size - side.runs.sum(run => run.text.count(byte => byte == '\n'))
    is_whole = side.start == 1 and @sides.size == 1
    portion = Portion { path: @path, syntax, is_whole, lines_above, is_old }
    sources.push(Source { name: "{commit}:{@path}", text, portion })
  }

  sources
}
