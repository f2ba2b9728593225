fn values_in(line: Str) -> List<Text> { find(line).map(shape => shape.span.of(line).utf8_lossy()) }

test "every known prefix is found in a sentence" {
  prefix = known_prefixes[each(0..known_prefixes.size)]
  token = "{prefix.text}q7Zk2LmX9vRt4Bw8NcY3pHs6JdE5gUa1FoK0iVx7"
  expect find("Use {token}.")
    == [Shape { span: Span { start: 4, end: 4 + token.size }, reason: :known_prefix(prefix.kind) }]
}

test "a prefix isn't enough by itself" {
  line = each(
    "tokens start with ghp_",
    "sk-learn-tutorial-part-2-of-7",
    "task-q7Zk2LmX9vRt4Bw8NcY3pHs6Jd",
    "npm_config_registry",
    "ghp_q7Zk2LmX",
  )
  expect values_in(line).is_empty()
}

test "a password in a URL" {
  expect values_in("postgres://bob:[REDACTED]@b") == ["p@ss:1"]
  expect values_in("redis://:sesame@cache") == ["sesame"]
  expect values_in(each("http://host:8080/a@b", "ssh://git@host:22")).is_empty()
}

test "the token in an Authorization header" {
  expect values_in(`-H "Authorization: Bearer abc123def"`) == ["abc123def"]
  expect values_in("Basic Ym9iOnNlc2FtZQ==") == ["Ym9iOnNlc2FtZQ=="]
  expect values_in(each("Bearer authentication", "Basic ISO9660x images", "Bearer $TOKEN"))
    .is_empty()
}

test "a sign ends any token, except inside a word after Bearer" {
  expect values_in("Basic Ym9iOnNlc2FtZTEy{each("!", "%", "|", ":")}x9") == ["Ym9iOnNlc2FtZTEy"]
  expect values_in("Bearer abc123def{each("!!x9", "|-x9", ":", "&x9", "%é")}") == ["abc123def"]
  expect values_in("Bearer abc123def-!x9") == ["abc123def-"]
  token = "{each("sk_live_", "ghp_")}q7Zk2LmX9vRt4Bw8NcY3pHs6Jd"
  expect values_in("{token}{each("+", "/", "=", "!")}x9") == [token]
}

test "a webhook's prefix doesn't cover up a token after it" {
  token = "ghp_q7Zk2LmX9vRt4Bw8NcY3pHs6Jd"
  expect values_in("whsec_{each("", "Kx7Lm2Vp9Tz4Wn6Yc8Hd")}/{token}").has(token)
}
