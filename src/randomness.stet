// Tells values that a machine drew at random from those that a person wrote.
//
// Entropy alone can't, since `AbstractProxyFactoryBean` has as much as many keys do. So a random
// value also can't be made of words that could be pronounced, or of runs such as `abc` and `123`.
import ./names

// Less than this is too little to judge.
const min_random_size = 12

const lower = ascii_set_where(c => c is 'a'..='z')
const upper = ascii_set_where(c => c is 'A'..='Z')
const key_bytes = ascii_set_where(c => c.is_letter() or c.is_digit() or "+/=_-".has(c))
pub const hex_digits = ascii_set("0123456789abcdefABCDEF")

// Returns the Shannon entropy of the value's bytes, in bits for each.
fn entropy(value: [u8]) -> F64 {
  var counts = [0; 256], bits = 0.0
  for byte in value { counts[byte] += 1 }

  for count in counts {
    if count == 0 { continue }
    share = F64(count) / F64(value.size)
    bits -= share * share.log2()
  }

  bits
}

// Returns whether the value uses its alphabet about as evenly as a random one of its size would.
fn is_varied(value: [u8]) -> Bool {
  alphabet_size = if value.all(byte => hex_digits.has(byte) or byte == '-') { 16 } else { 48 }
  entropy(value) >= 0.7 * F64(min(value.size, alphabet_size)).log2()
}

// These make up over 90% of the pairs of letters in English words, but 37% of random ones.
const common_pairs = names.vocabulary("""
  ab ac ad ag ai ak al am an ap ar as at au av aw ay ba be bi bl bo br bs bu by ca cc ce ch ci
  ck cl cm co cr cs ct cu da dd de di dl do dr ds du ea ec ed ee ef eg el em en eo ep eq er es
  et ev ew ex ey fa fe ff fi fl fo fr fs fu ge gh gi gl gn gr gs gu ha he hi ho ia ib ic id ie
  if ig il im in io ip ir is it iv ix iz ke ki ks la ld le li ll lo ls lt lu ly ma mb md me mi
  mm mo mp ms mu na nc nd ne nf ng ni nk nl nn no np ns nt nu nv ob oc od of og oi ok ol om on
  oo op or os ot ou ov ow pa pe pi pl po pp pr ps pt pu py qu ra rc rd re rf rg ri rk rl rm rn
  ro rp rr rs rt ru ry sa sc se sh si sl so sp ss st su sy ta tc td te tf th ti tl tm to tp tr
  ts tt tu ty ua ub uc ue uf ui ul um un up ur us ut va ve vi wa we wi wn wo wr xe xp xt yp ys
  yt ze
  """)

fn is_pronounceable(letters: [u8]) -> Bool {
  if letters.size < 3 { return false }
  word = letters.lower_ascii()
  var odd_pairs = 0
  for at in 1..word.size {
    if not common_pairs.has(word[at - 1..at + 1]) { odd_pairs += 1 }
  }

  odd_pairs * 5 <= word.size
}

// Counts the bytes that are in words such as `proxy`, `Proxy` and `PROXY`.
fn bytes_in_words(value: [u8]) -> Int {
  var total = 0, start = 0
  while start < value.size {
    if not value[start].is_letter() {
      start += 1
      continue
    }

    var end = value.skip(start + 1, lower)
    if end == start + 1 and upper.has(value[start]) {
      end = value.skip(start, upper)
      if value.get(end) is some('a'..='z') { end -= 1 }  // That capital starts the next word.
    }

    if is_pronounceable(value[start..end]) { total += end - start }
    start = end
  }

  total
}

// Counts the bytes that come straight after the one before them in ASCII.
fn bytes_in_sequence(value: [u8]) -> Int {
  var total = 0
  for at in 1..value.size {
    if Int(value[at]) == Int(value[at - 1]) + 1 { total += 1 }
  }

  total
}

pub fn is_random(value: [u8]) -> Bool {
  letters_and_digits = value.count(byte => byte.is_letter() or byte.is_digit())
  value.size >= min_random_size
    and value.all(byte => byte is '!'..='~')
    and value.count(byte => byte.is_letter()) * 6 >= value.size
    and (has_letter_and_digit(value)
      or has_both_cases(value)
      or value.all(byte => byte.is_letter()))
    and letters_and_digits * 3 >= value.size * 2
    and bytes_in_words(value) * 2 < letters_and_digits
    and bytes_in_sequence(value) * 3 < value.size
    and is_varied(value)
}

// Returns whether a random value is so like a generated key that it needs no name to be suspected.
// One that's longer is more often data, such as a picture, and one with mostly one case is more
// often an identifier.
pub fn is_like_a_key(value: [u8]) -> Bool {
  24 <= value.size <= 128
    and value.all(byte => key_bytes.has(byte))
    and has_letter_and_digit(value)
    and value.count(byte => lower.has(byte)) * 6 >= value.size
    and value.count(byte => upper.has(byte)) * 6 >= value.size
}

pub fn has_letter_and_digit(value: [u8]) -> Bool {
  value.any(byte => byte.is_letter()) and value.any(byte => byte.is_digit())
}

pub fn has_both_cases(value: [u8]) -> Bool {
  value.find_in(lower) is not none and value.find_in(upper) is not none
}
