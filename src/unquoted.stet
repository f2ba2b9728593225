// Guesses at the values that have a name but no quotes. It goes along the line, and wherever a name
// is given something, `Scan.read_value` decides which kind of value that is.
import ./bindings
import ./byte_sets { blanks }
import ./candidates { Candidate, Candidates }
import ./defaults
import ./endings { Layout, word_enders }
import ./lines { Line, name_reach, without_comment }
import ./names
import ./randomness
import ./settings
import ./spans { Span }

const not_first_in_value = ascii_set(" \t\"'`\\=:>")

// A position where a value may begin, and the name that it's given to.
data Start { at: Size, name: List<u8>, is_in_string: Bool }

// Values may begin inside each other, so these two remember how far the earlier ones reached.
type References { end: Size = 0, end_with_default: Size = 0 }
type Words { word_end: Size = 0, value_end: Size = 0, credential_end: Size = 0 }

type Scan {
  line: read Line,
  layout: read Layout,
  references: References = References {},
  words: Words = Words {},
  found: Candidates = Candidates {},
}

pub fn find(line: Line, layout: Layout) -> Candidates {
  comment = comment_start(line.text, layout.quoted)
  var scan = Scan { line, layout }
  for at in 0..line.text.size {
    if may_start_value(line.text, at) and scan.start_at(at, comment) is some(start) {
      scan.read_value(start)
    }
  }

  take scan.found
}

// Returns where a comment begins in a line of code, or else the line's size.
fn comment_start(line: [u8], strings: [Span]) -> Int {
  if line.trim_start().starts_with("* ") { return 0 }
  openers = ["# ", "//", "/*", "-- "].flat_map(opener => line.find_all_bytes(opener))
  openers.filter(at => not spans.is_inside(strings, at)).min() else line.size
}

// Returns whether a value without quotes could begin here, after an operator or a space.
fn may_start_value(line: [u8], at: Size) -> Bool {
  if at == 0 or not_first_in_value.has(line[at]) { return false }
  if line[at - 1] == ':' { return line[at] != '-' and not line[at..].starts_with("//") }
  line[at - 1] is ' ' | '\t' | '=' | '>' or line[..at].ends_with(":-")
}

// Returns none inside a credential, in plain code, or if nothing names what's at the position.
fn Scan.start_at(self, at: Size, comment: Int) -> Start? {
  if at < @words.credential_end or @layout.follows_colon_in_token(at) { return none }

  // What's inside a reference is read as it would be in quotes.
  is_in_string = at < @references.end or spans.is_inside(@layout.quoted, at)
  is_bare_code = @line.syntax is :code and at < comment and not is_in_string
  if is_bare_code and not settings.is_embedded(@line.text, at, @layout) { return none }
  Start { at, name: try @line.name_at(at), is_in_string }
}

// The first kind that fits wins: an element's text, a setting, and then those of `read_midline`.
fn Scan.read_value(edit self, start: Start) {
  if element_text(@line.text, start.at) is some(text) {
    @found.chosen.push(Candidate { value: text, extent: text, name: start.name })
  } else if settings.begins_at(@line, start.at, @layout) {
    @read_setting(start)
  } else {
    @read_midline(start)
  }
}

// Returns the text up to a closing tag, if the next tag is one and this follows an opening tag.
fn element_text(line: [u8], start: Size) -> Span? {
  if not line[..start].ends_with(">") or line[..start].ends_with("=>") { return none }
  end = start + line[start..].find_or_end('<')
  if line[end..].starts_with("</") { Span { start, end } } else { none }
}

fn Scan.read_setting(edit self, start: Start) {
  (setting, longer) = settings.read_value(@line.text, start.at, start.name, @layout)
  is_word_too = settings.may_gain_as_word(@line.text, setting, start.at, @layout)
  @found.chosen.push(setting)
  if longer is some(candidate) { @found.overruled.push(candidate) }
  if is_word_too { @read_midline(start) }
}

// In the middle of a line, a value is a reference, a URL's password or else a plain word.
fn Scan.read_midline(edit self, start: Start) {
  at = start.at

  // Inside another value, as in `url=/?token=abc`, only a credential's name starts a new one.
  is_credential = names.meaning(start.name).is_credential
  if not is_credential and (at < @words.value_end or @line.text[at - 1] != '=') { return }
  if @layout.reference_end(at) is not none { return @read_reference(start) }

  (word, is_new) = @words.word_from(at, @layout)
  if @layout.begins_with_port(word) { return }
  if @layout.host_start(word, is_credential) is some(host) {
    @words.note_value(host, is_credential)
    @read_url_password(start, word, host)
  } else {
    value = @layout.before_command(word)
    @words.note_value(value.end, is_credential)
    @read_word(start, value, word, is_new)
  }
}

fn Scan.read_reference(edit self, start: Start) {
  reference = @references.next_at(@line.text, start.at, @layout) else return
  value = @layout.before_command(reference)
  @found.chosen.push(Candidate { value, extent: @extent_of(reference), name: start.name })
}

// Returns the reference at the position, unless it was weighed with one around it. If that's only
// a command, a reference inside it that has a default still counts.
fn References.next_at(edit self, line: [u8], at: Size, layout: Layout) -> Span? {
  has_default = defaults.begins_at(line, at, layout)
  if at < if has_default { @end_with_default } else { @end } { return none }
  reference = layout.before_closing_quote(layout.word_from(at, word_enders))
  @end = max(@end, reference.end)
  if has_default { @end_with_default = reference.end }
  reference
}

// Returns the rest of the word at the position, and whether this is its first value. A word such as
// `a=abcd|b=efgh` has many, but it's only searched and weighed once.
fn Words.word_from(edit self, at: Size, layout: Layout) -> (Span, Bool) {
  is_new = at >= @word_end
  if is_new { @word_end = layout.plain_word_from(at).end }
  (Span { start: at, end: @word_end }, is_new)
}

fn Words.note_value(edit self, end: Size, is_credential: Bool) {
  @value_end = max(@value_end, end)
  if is_credential { @credential_end = end }
}

// A URL's password ends at its `@`, which overrules the word that runs on into the host.
fn Scan.read_url_password(edit self, start: Start, word: Span, host: Size) {
  with_host = Span { start: word.start, end: min(word.end, host + name_reach) }
  if not is_literal(@line, with_host, start.is_in_string) { return }
  longer = Candidate { value: with_host, extent: @extent_of(word), name: start.name }

  // If it has no `/`, it's found by its shape.
  password = Span { start: word.start, end: host - 1 }
  if password.of(@line.text).has('/') {
    @found.chosen.push(Candidate { ..longer, value: password })
  }

  @found.overruled.push(longer)
}

// A value that ends before a command overrules the whole word.
fn Scan.read_word(edit self, start: Start, value: Span, word: Span, is_new: Bool) {
  extent = @extent_of(word)
  if is_literal(@line, value, start.is_in_string) {
    @found.chosen.push(Candidate { value, extent, name: start.name })
  }

  if value != word and is_new and is_literal(@line, word, start.is_in_string) {
    @found.overruled.push(Candidate { value: word, extent, name: start.name })
  }
}

// The symbol that seemed to end a word may be part of it, so this goes on to the next space.
fn Scan.extent_of(self, word: Span) -> Span {
  more = @line.text[word.end..].first_items(name_reach).find_in_or_end(blanks)
  @layout.extent_within(Span { start: word.start, end: word.end + more })
}

// Outside a setting, a word without quotes is more often a variable or part of a sentence.
fn is_literal(line: Line, span: Span, is_in_string: Bool) -> Bool {
  value = span.of(line.text)
  if value.any(byte => byte is '(' | '[' | '{') or value.starts_with("0x") { return false }
  if line.syntax is :code and value.has('.') and not randomness.is_random(value) { return false }

  // This is how a URL's query, a connection string, a command line or a default gives a value.
  is_parameter = line.text[..span.start] is [.., '='] | [.., ':', '-']
    and (line.syntax is :shell or line.text.get(span.end) is not some(',' | ')'))
    and (line.syntax is not :code or is_in_string)
  is_parameter or is_directive(line, span) or randomness.has_letter_and_digit(value)
}

// Returns whether the line is only a name and this value. The name is in small letters, as in a
// .netrc file, or comes after a Dockerfile's `ENV`.
fn is_directive(line: Line, value: Span) -> Bool {
  if line.syntax is :code or value.start > name_reach { return false }
  front = line.text[..value.start].trim()
  is_name = if front.strip_prefix("ENV ") is some(name) {
    name.all(byte => bindings.name_bytes.has(byte))
  } else {
    front.all(byte => byte is 'a'..='z' | '_' | '-')
  }

  is_name
    and not value.of(line.text).ends_with(".")
    and without_comment(line.text[value.end..]).trim().is_empty()
}
