// Recognizes a value that's only a declared placeholder with the text that leads up to it, as in
// `API_KEY=…`. Any other value that contains a placeholder may be a different password.
import ./bindings
import ./candidates { Line }
import ./placeholders
import ./reasons { Reason }
import ./scoring { Suspect }

// Returns whether the suspect is cleared by a placeholder that it leads in to.
pub fn is_cleared(suspect: Suspect, line: [u8], declared: [List<u8>]) -> Bool {
  claim if result {
    not suspect.reasons.any(says_it_is_a_password)
      and any placeholder in declared { is_after_names(placeholder, suspect.span.of(line)) }
  }

  value = suspect.span.of(line)
  not suspect.reasons.any(says_it_is_a_password)
    and declared.any(placeholder => is_setting_of(placeholder, value, declared))
}

// Where a value has one of these reasons, what looks like a name in it is part of the password.
fn says_it_is_a_password(reason: Reason) -> Bool {
  reason is :secret_name | :credential_name | :url_password | :authorization | :private_key
}

// True if the value ends with `=` and the placeholder, and has only names and `=` before that.
spec fn is_after_names(placeholder: [u8], value: [u8]) -> Bool {
  start = value.size - placeholder.size
  0 < start < value.size
    and value[start..] == placeholder
    and value[start - 1] == '='
    and every byte in value[..start] {
      byte is 'a'..='z' | 'A'..='Z' | '0'..='9' | '_' | '-' | '.' | '='
    }
}

// Returns whether the value is one or more names, each followed by `=`, and then the placeholder.
fn is_setting_of(placeholder: [u8], value: [u8], declared: [List<u8>]) -> Bool {
  claim if result { is_after_names(placeholder, value) }

  if placeholder.is_empty() { return false }
  lead = value.strip_suffix(placeholder) else return false
  names = lead.strip_suffix("=") else return false
  names.all(byte => bindings.name_bytes.has(byte) or byte == '=')
    and names.split('=').all(name => not name.is_empty() and not is_flagged_alone(name, declared))
}

fn is_flagged_alone(name: [u8], declared: [List<u8>]) -> Bool {
  text = concat(["\"", name, "\""])
  scored = scoring.assess(Line { text, syntax: :settings }).suspects
  scored.any(suspect => not placeholders.covers(declared, text, suspect.span))
}
