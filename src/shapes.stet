// Finds credentials that give themselves away by their form, wherever they are in a line.
import codec
import ./byte_sets { base64_digits }
import ./escapes
import ./randomness
import ./reasons { Reason }
import ./spans { Span }

pub data Shape { span: Span, reason: Reason }

// `min_size` is the least that follows the prefix, and `marks` are the symbols that may be in it.
// Base64 has `+` and `/` too, and may end with `=`.
data TokenPrefix { text: Text, kind: Text, min_size: Size, marks: Text, is_base64: Bool }

fn token_prefixes(
  kind: Str,
  texts: Str,
  min_size: Size,
  marks: Str = "",
  is_base64: Bool = false,
) -> List<TokenPrefix> {
  texts.words().map(text => TokenPrefix { text, kind, min_size, marks, is_base64 })
}

const known_prefixes: List<TokenPrefix> = [
  token_prefixes("an AWS access key", "AKIA ASIA", 16),
  token_prefixes("a GitHub token", "ghp_ gho_ ghu_ ghs_ ghr_ github_pat_", 20, "_"),
  token_prefixes("a GitLab token", "glpat- gldt- glrt-", 20, "-_."),
  token_prefixes("a Slack token", "xoxb- xoxp- xoxa- xoxr- xoxs- xapp-", 20, "-"),
  token_prefixes("a Slack webhook", "hooks.slack.com/services/", 30, "/"),
  token_prefixes("a Stripe key", "sk_live_ sk_test_ rk_live_ rk_test_", 16),
  token_prefixes("a Stripe key", "whsec_", 16, is_base64: true),
  token_prefixes("a Google credential", "AIza GOCSPX- ya29.", 24, "-_."),
  token_prefixes("an OpenAI or Anthropic key", "sk-", 20, "-_"),
  token_prefixes("a Hugging Face token", "hf_", 30),
  token_prefixes("an npm token", "npm_", 30),
  token_prefixes("a PyPI token", "pypi-", 40, "-_"),
  token_prefixes("a SendGrid key", "SG.", 40, "-_."),
  token_prefixes("a Shopify token", "shpat_ shpss_", 30),
  token_prefixes("a DigitalOcean token", "dop_v1_", 40),
  token_prefixes("a Vault token", "hvs.", 24, "-_"),
  token_prefixes("an age key", "AGE-SECRET-KEY-", 40),
  token_prefixes("a JSON Web Token", "eyJhbGci eyJ0eXAi eyJraWQi", 20, "-_."),
].flat_map(group => group)

const first_bytes = ascii_set_where(c => known_prefixes.any(prefix => prefix.text.bytes[0] == c))
const alphanumeric = ascii_set_where(c => c.is_letter() or c.is_digit())
const not_alphanumeric = ascii_set_where(c => not alphanumeric.has(c))
const token_bytes = ascii_set_where(c => alphanumeric.has(c) or "-_.~+/=".has(c))
const inner_signs = ascii_set("!%|:")
const authority_enders = ascii_set(" \t\"'`/<>")
pub const host_bytes = ascii_set_where(c => alphanumeric.has(c) or "-_.".has(c))

// No URL goes on past one of the `breaks`.
pub fn find(line: [u8], breaks: [Size] = []) -> List<Shape> {
  prefixed_tokens(line) + url_passwords(line, breaks) + authorizations(line)
}

fn prefixed_tokens(line: [u8]) -> List<Shape> {
  var found = List<Shape>(), next = 0
  for start, byte in line {
    if start < next or not first_bytes.has(byte) or not is_word_start(line, start) { continue }
    prefix = known_prefixes.first_where(each => line[start..].starts_with(each.text)) else continue

    rest = line[start + prefix.text.size..]
    size = rest.find_where(each => not alphanumeric.has(each) and not prefix.marks.has(each))
    next = start + prefix.text.size + rest[..size else rest.size].trim_end_chars(".").size

    // Another token may begin after a `/` or a `+`, so the search still goes on from `next`.
    end = if prefix.is_base64 { line.skip(line.skip(next, base64_digits), "=") } else { next }
    body = line[start + prefix.text.size..end]
    if body.size >= prefix.min_size and is_generated(body) {
      found.push(Shape { span: Span { start, end }, reason: :known_prefix(prefix.kind) })
    }
  }

  found
}

// The letter of an escape such as `\n` isn't part of the word after it.
fn is_word_start(line: [u8], at: Size) -> Bool {
  at == 0 or not alphanumeric.has(line[at - 1]) or escapes.may_end_before(line, at)
}

// This tells a token from a name with the same prefix, such as `sk-learn-tutorial-part-2`.
fn is_generated(body: [u8]) -> Bool {
  randomness.is_random(body)
    or body.split_in(not_alphanumeric)
      .any(run => run.size >= 16 and randomness.has_letter_and_digit(run))
}

// Finds the password in `scheme://user:password@host`.
fn url_passwords(line: [u8], breaks: [Size]) -> List<Shape> {
  line.find_all_bytes("://").filter_map(at => {
    start = at + 3
    rest = line[start..escapes.next_break(breaks, start) else line.size]
    authority = without_parameters(rest.cut_in(authority_enders).0)
    end = try authority.find_last('@')
    colon = try authority[..end].find(':')
    Shape { span: Span { start: start + colon + 1, end: start + end }, reason: :url_password }
  })
}

// A password may have a `?` or a `;` in it, so these only begin a URL's parameters if a host comes
// before them and a name and `=` after, as in `host:587?from=a@b`.
fn without_parameters(authority: [u8]) -> [u8] {
  for at, byte in authority {
    if byte is not '?' | ';' { continue }
    name_end = authority.skip(at + 1, host_bytes)
    if name_end > at + 1
        and authority.get(name_end) is some('=')
        and ends_with_host(authority[..at]) {
      return authority[..at]
    }
  }

  authority
}

// Without an `@` before it, only its port tells a host from a user.
fn ends_with_host(text: [u8]) -> Bool {
  front = text.trim_end_chars(host_bytes)
  if front.strip_suffix(":") is some(host) and is_port(text[front.size..]) {
    return host.trim_end_chars(host_bytes) is [] | [.., '@']
  }

  front.ends_with("@") and front.size < text.size
}

pub fn is_port(text: [u8]) -> Bool { text.parse_digits(10) is some(number) and number < 1 << 16 }

// Finds what follows `Bearer` or `Basic`, as in an Authorization header.
fn authorizations(line: [u8]) -> List<Shape> {
  var found = List<Shape>()
  for scheme in ["Bearer ", "Basic "] {
    for at in line.find_all_bytes(scheme) {
      start = at + scheme.size
      end = if scheme == "Basic " { line.skip(start, token_bytes) } else { bearer_end(line, start) }
      token = line[start..end].trim_end_chars(".")
      is_login = codec.from_base64(token) is some(login) and login.is_ascii() and login.has(':')
      is_token = randomness.has_letter_and_digit(token) or randomness.is_random(token)
      if token.size >= 8 and if scheme == "Basic " { is_login } else { is_token } {
        found.push(Shape { span: Span { start, end: start + token.size }, reason: :authorization })
      }
    }
  }

  found
}

// Such a token may have a sign between two letters or digits, as in `12|abc`.
fn bearer_end(line: [u8], start: Size) -> Size {
  var end = line.skip(start, token_bytes)
  while line[end - 1..] is [before, sign, after, ..]
      and inner_signs.has(sign)
      and alphanumeric.has(before)
      and alphanumeric.has(after) {
    end = line.skip(end + 1, token_bytes)
  }

  end
}
