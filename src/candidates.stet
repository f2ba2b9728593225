// Pulls the values that are worth scoring out of a line: its quoted strings, its assignments, and
// anything that has a credential's shape.
import ./bindings
import ./names
import ./quotes
import ./randomness
import ./reasons { Reason }
import ./shapes
import ./spans { Span }

// In code, `key = abc` names a variable. In a file of settings, it gives a value.
pub type Syntax = code | settings

pub data Line { text: [u8], previous: [u8] = [], syntax: Syntax }

pub data Candidate {
  value: Span,
  extent: Span,  // The value may really reach this far, so a report hides all of it.
  name: List<u8> = [],
  shape: Reason? = none,
}

const code_extensions = names.vocabulary("""
  c cc cjs clj cpp cs cxx dart erl ex exs go groovy h hpp hs java js jsx kt kts lua m mjs ml mm php
  pl pm py pyi r rb rs s scala stet svelte swift ts tsx vb vue zig
  """)

// How many bytes before a value are searched for its name.
const name_reach = 120

const blanks = ascii_set(" \t")
const word_enders = ascii_set(" \t\"'`\\,;&<)}]")

pub fn syntax_of(file_name: Str) -> Syntax {
  is_code =
    file_name.cut_last('.').1 is some(last) and code_extensions.has(last.lower_ascii().bytes)
  if is_code { :code } else { :settings }
}

pub fn find(line: Line) -> List<Candidate> {
  var found = line.unquoted_values()
  for span in quotes.strings_in(line.text) {
    found.push(Candidate { value: span, extent: span, name: line.name_at(span.start) else [] })
  }

  for edit candidate in found { candidate.value = line.without_scheme(candidate.value) }

  for shape in shapes.find(line.text) {
    name = line.name_at(shape.span.start) else []
    found.push(Candidate { value: shape.span, extent: shape.span, name, shape: shape.reason })
  }

  found
}

// In `Bearer abc`, the value is `abc`.
fn Line.without_scheme(self, span: Span) -> Span {
  value = span.of(@text)
  scheme =
    ["bearer ", "basic ", "token "].first_where(each => value.starts_with_no_case_ascii(each))
  Span { start: span.start + (scheme?.size else 0), end: span.end }
}

// Returns the text before a position, which goes back into the line above if there's room.
fn Line.lead(self, at: Size) -> List<u8> {
  if at >= name_reach { return copy @text[at - name_reach..at] }
  concat([@previous.last_items(name_reach - at), "\n", @text[..at]])
}

fn Line.name_at(self, at: Size) -> List<u8>? { copy try bindings.name_before(@lead(at)) }

// Returns whether a value without quotes could begin here, after an operator or a space.
fn Line.may_start_value(self, at: Size) -> Bool {
  if @text[at] is ' ' | '\t' | '"' | '\'' | '`' | '\\' | '=' | ':' | '>' { return false }
  if at == 0 { return false }
  if @text[at] == '-' and @text[at - 1] == ':' { return false }  // This is the `:-` of a fallback.
  @text[at - 1] is ' ' | '\t' | '=' | ':' | '>' or @text[..at].ends_with(":-")
}

fn Line.unquoted_values(self) -> List<Candidate> {
  var found = List<Candidate>(), last_end = 0, is_last_a_credential = false
  for at in 0..@text.size {
    if not @may_start_value(at) or (at < last_end and is_last_a_credential) { continue }
    name = @name_at(at) else continue

    // Inside another value, as in `url=/?token=abc`, only a credential's name starts a new one.
    is_credential = names.meaning(name).is_credential
    if at < last_end and not is_credential { continue }

    is_setting = @is_setting(at)
    extent = if is_setting { @rest_of_setting(at) } else { @run_from(at, blanks) }
    value = if is_setting { @setting_value(extent) } else { @run_from(at, word_enders) }
    last_end = extent.end
    is_last_a_credential = is_credential and not is_setting
    if is_setting or @is_literal(value) { found.push(Candidate { value, extent, name }) }
  }

  found
}

fn Line.run_from(self, start: Size, enders: AsciiSet) -> Span {
  Span { start, end: start + @text[start..].find_in_or_end(enders) }
}

// Returns whether all that's before the position is one name and `=` or `:`, or just indentation.
fn Line.is_setting(self, at: Size) -> Bool {
  if @syntax is :code or at > name_reach { return false }
  before = @text[..at].trim().trim_start_chars(ascii_set("-#; \t"))
  if before.is_empty() { return @text[..at].trim().is_empty() }

  (name, operator) = before.cut_in(ascii_set("=:"))
  operator is some([] | ['='])
    and not name.has('(')
    and (name.words().count() == 1 or name.starts_with("export ") or name.starts_with("ENV "))
}

// Returns the rest of the line, without a comment or a closing comma.
fn Line.rest_of_setting(self, start: Size) -> Span {
  var rest = @text[start..]
  if rest.starts_with("#") and blanks.has(@text[start - 1]) { rest = rest[..0] }
  for opener in [" #", "\t#", " ;", " //"] { rest = rest.cut_bytes(opener).0 }
  Span { start, end: start + rest.trim_end_chars(ascii_set(" \t,;\\")).size }
}

// In a shell's `KEY=abc ./run`, the value ends at the space. It's only a guess that this is one.
fn Line.setting_value(self, rest: Span) -> Span {
  word = @run_from(rest.start, blanks)
  is_one_word = @text[rest.start - 1] == '=' and 4 <= word.size() < rest.size()
  if is_one_word { word } else { rest }
}

// Outside a setting, a word without quotes is more often a variable or part of a sentence.
fn Line.is_literal(self, span: Span) -> Bool {
  value = span.of(@text)
  if value.any(byte => byte is '(' | '[' | '{') or value.starts_with("0x") { return false }
  if @syntax is :code and value.has('.') and not randomness.is_random(value) { return false }

  // This is how a URL's query, a connection string or a command line gives a value.
  is_parameter = @text[span.start - 1] == '='
    and @text.get(span.end) is not some(',' | ')')
    and (@syntax is :settings
      or @lead(span.start).trim_end_chars(name_and_equals).last() is some('?' | '&' | ';'))
  is_parameter or randomness.has_letter_and_digit(value)
}

const name_and_equals = ascii_set_where(c => c.is_letter() or c is '_' | '=')
