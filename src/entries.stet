// Reads a file of exemptions for old commits, whose entries are like `3f2a1bc9d0e1:a.py:12: why`.
import system
import ./checking { Entries, Location }
import ./exemptions
import ./patches

pub data WrongLine { line_number: Int }

data Entry { location: Location, reason: List<u8> }

// A file's name may have colons, so it only ends at a number and a colon that a blank follows.
// That way, a column that's copied from the report can't be taken for a reason.
fn entry_on(line: [u8]) -> Entry? {
  claim if result is some(entry) { exemptions.is_reason(entry.reason) }

  (commit, some(_)) = line.cut(':') else return none
  if commit.size != patches.short_hash_size or not patches.is_hex(commit) { return none }
  for end, byte in line {
    if byte != ':' or line.get(end + 1) is not some(' ' | '\t') { continue }
    (file, some(digits)) = line[..end].cut_last(':') else continue
    line_number = digits.parse_digits(10) else continue
    reason = line[end + 1..].trim()
    if file.size <= commit.size + 1 or not exemptions.is_reason(reason) { return none }
    return Entry { location: Location { file: system.decode_file_name(file), line_number }, reason }
  }

  none
}

fn is_passed_over(line: [u8]) -> Bool { line.is_empty() or line.starts_with("#") }

pub fn parse(text: [u8]) -> Entries {
  claim fails == any line in text.lines() {
    not is_passed_over(line.trim()) and entry_on(line.trim()) is none
  }

  // Only what an entry names is exempt, and only for that entry's reason.
  claim if succeeds {
    every location, reason in result {
      exemptions.is_reason(reason) and any line in text.lines() {
        entry_on(line.trim()) is some(entry)
          and entry.location == location
          and entry.reason == reason
      }
    }
  }

  var found: Entries = Map()
  for index, line in text.lines() {
    if is_passed_over(line.trim()) { continue }
    entry = entry_on(line.trim()) else fail WrongLine { line_number: index + 1 }
    if not found.has(entry.location) { found[entry.location] = entry.reason }
  }

  found
}
