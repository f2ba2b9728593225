// The reasons to suspect a value or to trust it, and how much each one weighs.

// A value is suspected when its reasons add up to this.
pub const threshold = 50

pub type Reason =
  | private_key
  | known_prefix(kind: Text)
  | url_password
  | authorization
  | secret_name
  | credential_name
  | hinting_name
  | nearby_name
  | long_and_random
  | random
  | complex
  | mixed
  | placeholder
  | reference
  | checksum
  | public_name
  | in_block
  | location
  | sentence

pub table weigh(reason: Reason) -> (Int, Text) {
  :private_key        => (100, "it's a line of a private key")
  :known_prefix(kind) => (80, "it starts like {kind}")
  :url_password       => (60, "it's the password in a URL")
  :authorization      => (50, "it follows Bearer or Basic, as in an Authorization header")
  :secret_name        => (55, "its name says that it's a secret")
  :credential_name    => (35, "its name is often used for credentials")
  :hinting_name       => (20, "its name hints at a credential")
  :nearby_name        => (20, "a word near it has to do with credentials")
  :long_and_random    => (50, "it's long and random, like a generated key")
  :random             => (30, "it looks random")
  :complex            => (30, "it mixes both cases, digits and symbols")
  :mixed              => (15, "it mixes letters and digits")
  :placeholder        => (-100, "it looks like a placeholder")
  :reference          => (-100, "it refers to a variable")
  :checksum           => (-60, "it looks like a checksum")
  :public_name        => (-30, "its name says that it's public")
  :in_block           => (-30, "it's one piece of a key or a certificate")
  :location           => (-60, "it looks like a path or a URL")
  :sentence           => (-30, "it reads like a sentence")
}

pub fn points(reason: Reason) -> Int { weigh(reason).0 }

pub fn score(reasons: [Reason]) -> Int { reasons.sum(reason => points(reason)) }
