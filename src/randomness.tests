import random

table Alphabet | characters: Str {
  hex          | "0123456789abcdef"
  base36       | "0123456789abcdefghijklmnopqrstuvwxyz"
  base64       | "0123456789abcdefghijklmnopqrstuvwxyzABCDEFGHIJKLMNOPQRSTUVWXYZ+/"
}

// Returns how many of 1,000 random values are taken for random.
fn recognized(alphabet: Alphabet, size: Size) -> Int {
  characters = alphabet.characters.bytes
  var rng = random.new(1), total = 0
  for _ in 0..1000 {
    if is_random(List.filled_by(size, _ => characters[rng.below(characters.size)])) { total += 1 }
  }

  total
}

test "nearly all random keys are recognized" {
  expect recognized(each(Alphabet.all), each(32, 64)) >= 950
}

test "most short random keys are recognized" { expect recognized(each(Alphabet.all), 16) >= 800 }

test "what people write isn't random" {
  value = each(
    "AbstractSingletonProxyFactoryBean",
    "correct-horse-battery-staple",
    "HTTPServerErrorHandler2",
    "application/x-www-form-urlencoded",
    "/usr/local/share/fonts/dejavu",
    "2027-01-06T09:05:02Z",
    "abcdefghijklmnopqrstuvwxyz0123456789",
    "a1a1a1a1a1a1a1a1a1a1",
    "k9Xq 2mZv 7Lp4 w8Rt",
    "12345938475610293847",
    "k9Xq2mZv",
    "your_api_key_here",
    "__objclass__",
    "",
  )
  expect not is_random(value)
}

test "an identifier with few small letters isn't like a key" {
  expect is_like_a_key("q7Zk2LmX9vRt4Bw8NcY3pHs6Jd")
    and not is_like_a_key("OpAMD64VGF2P8AFFINEQB128")
}
