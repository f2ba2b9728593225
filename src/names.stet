// Works out what a name, such as `dbPassword` or `SHA256_SUM`, says about its value.

// A `secret` is a credential, whatever it looks like: `password`. A `credential` often is, but the
// word has other uses: `token`. A `hint` may be: `key`. What's `public` may be random, but it's
// meant to be seen: `client_id`. A name with a higher `rank` does more to get its value suspected.
pub table Meaning | is_credential: Bool | rank: Int {
  secret          | true                | 5
  credential      | true                | 4
  hint            | false               | 3
  checksum        | false               | 0
  public          | false               | 1
  plain           | false               | 2
}

// Makes a set of the words in a text, for looking up the results of `words`.
pub fn vocabulary(text: Str) -> Set<List<u8>> { Set.of(text.words().map(word => copy word.bytes)) }

// These count even at the end of a longer word, as in PGPASSWORD.
const secret_endings: List<Text> = [
  "password", "passwd", "passphrase", "passcode", "secret", "apikey", "accesskey", "secretkey",
  "privatekey", "authtoken", "accesstoken",
]

const secret_words = vocabulary("pass pwd pw psk dbpass requirepass identified")
const credential_words = vocabulary("token credential credentials creds auth authorization bearer")
const hint_words = vocabulary("key keys passwords secrets tokens login authenticate webhook")

// These make `key` or `token` a secret, as in `api_key`.
const qualifiers = vocabulary(
  "api access secret private signing encryption master account app auth refresh client license"
)

const checksum_words = vocabulary(
  "sha md crc sum checksum shasum digest hash hashed integrity etag commit rev revision fingerprint"
)

const public_words = vocabulary("id uuid guid nonce cert certificate boundary alphabet charset")

// A name that ends in one of these is about a credential, and doesn't hold one.
const descriptions = vocabulary(
  "name file filename path dir url uri endpoint type kind field label prompt message error header"
    + " length size format pattern regex policy method mode env var ref hint prefix algorithm"
)

// These say nothing at the end of a name, as in `SECRET_KEY_BASE` or `token_b64`.
const fillers = vocabulary("value str string b base hex prod production dev staging test old new")

// Splits a name at its punctuation, its digits and its capitals, into words in lower case.
pub fn words(name: [u8]) -> List<List<u8>> {
  var found = List<List<u8>>(), start = 0
  for at in 0..=name.size {
    is_letter = at < name.size and name[at].is_letter()
    if is_letter and not starts_word(name, at) { continue }
    if start < at { found.push(name[start..at].lower_ascii()) }
    start = if is_letter { at } else { at + 1 }
  }

  found
}

// A capital starts a word in `apiKey` and in `APIKey`, but not in `APIKEY`.
fn starts_word(name: [u8], at: Int) -> Bool {
  name[at] is 'A'..='Z'
    and (name.get(at - 1) is some('a'..='z') or name.get(at + 1) is some('a'..='z'))
}

fn is_secret_word(word: [u8]) -> Bool {
  secret_words.has(word) or secret_endings.any(ending => word.ends_with(ending))
}

fn is_credential_word(word: [u8]) -> Bool { is_secret_word(word) or credential_words.has(word) }

// This is the word by itself, so `secret` is one and `supersecret` isn't.
pub fn is_credential_noun(word: [u8]) -> Bool {
  secret_words.has(word)
    or credential_words.has(word)
    or secret_endings.any(ending => word == ending.bytes)
}

// Returns whether any word in the text has to do with credentials.
pub fn mentions_credential(text: [u8]) -> Bool {
  words(text).any(word => is_credential_word(word) or hint_words.has(word))
}

// The last word counts most, since `password_file` is a file and `file_password` is a password.
pub fn meaning(name: [u8]) -> Meaning {
  var parts = words(name)
  while parts.size > 1 and fillers.has(parts[parts.size - 1]) { parts.truncate(parts.size - 1) }
  last = parts.pop() else return :plain
  is_qualified = parts.last() is some(previous) and qualifiers.has(previous)

  if is_secret_word(last) { return :secret }
  if is_qualified and (last == "key".bytes or last == "token".bytes) { return :secret }
  if credential_words.has(last) { return :credential }
  if checksum_words.has(last) { return :checksum }
  if public_words.has(last) or parts.any(word => word.starts_with("pub")) { return :public }
  if descriptions.has(last) { return :plain }
  if parts.any(word => is_secret_word(word)) { return :credential }
  if mentions_credential(name) { return :hint }
  if parts.any(word => checksum_words.has(word)) { :checksum } else { :plain }
}
