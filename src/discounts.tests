test "references to variables" {
  value = each(
    "$DB_PASS2",
    "$dbPass",
    `${DB_PASS}`,
    `${{ secrets.KEY }}`,
    "%DB_PASS%",
    `{{ db.pass }}`,
    `{pass}`,
    "$(cat key)",
    "process.env.KEY",
    "os.environ['KEY']",
    "<%= ENV['KEY'] %>",
    "DB_PASS",
    `pre-${KEY}`,
  )
  expect is_reference(value)
}

test "a password with a dollar sign or braces isn't a reference" {
  expect not is_reference(
    each("$uperS3cret", "pa$$word", `k9${X}q2mZv7Lp4w8Rt`, `a9${Xq2}mZv7Lp`, "50%off%")
  )
}

test "placeholders" {
  value = each(
    "changeme",
    "CHANGE-ME",
    "<db password>",
    "your_api_key_here",
    "xxxxxxxx",
    "00000000",
    "abc...",
    "AKIAIOSFODNN7EXAMPLE",
    "test-api-key",
    "Password",
    "db_password",
    "null",
  )
  expect is_placeholder("db_password", value)
}

test "weak or real passwords aren't placeholders" {
  value =
    each("password1", "123456", "admin", "supersecret", "exchange", "example-k9Xq2mZv7Lp4w8Rt")
  expect not is_placeholder("password", value)
}

test "checksums" {
  expect is_labeled_digest(each("sha512-k9Xq2mZv", "SHA256:k9Xq2mZv"))
  expect has_digest_shape(
    each("d41d8cd98f00b204e9800998ecf8427e", "3f2504e0-4f89-41d3-9a0c-0305e82c3301")
  )
  expect not has_digest_shape(each("d41d8cd98f00b204e980", "z41d8cd98f00b204e9800998ecf8427e"))
}

test "locations and sentences" {
  expect is_location(each("https://host/token", "/run/secrets/db", "./key.pem"))
  expect not is_location(each("/k9Xq2mZv7Lp4w8Rt", "/un7Mh2E7B", "/j)%^7o[bx"))
  expect is_sentence("Must be 8 characters") and not is_sentence("correct horse battery staple")
}

test "a password isn't a placeholder just for a word from its name, or a placeholder's word" {
  expect not is_placeholder("MYSQL_ROOT_PASSWORD", each("root", "mysql", "Change#2024now"))
}
