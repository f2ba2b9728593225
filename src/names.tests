test "a name is split in any style" {
  name = each("db_api_key", "DB-API-KEY", "dbApiKey", "dbAPIKey", "$db.api.key2")
  expect words(name).map(word => word.utf8_lossy()) == ["db", "api", "key"]
}

test "names that hold a secret" {
  name = each(
    "password",
    "PGPASSWORD",
    "db.pass",
    "--password",
    "clientSecret",
    "API_KEY",
    "apikey",
    "SECRET_KEY_BASE",
    "aws_secret_access_key",
    "refresh_token",
    "password2",
    "HMAC_SHA256_SECRET",
  )
  expect meaning(name) == :secret
}

test "names that often hold one" {
  expect meaning(each("token", "GITHUB_TOKEN", "Authorization", "PASSWORD_ADMIN")) == :credential
}

test "names that only hint at one" {
  expect meaning(each("key", "sortKey", "token_stream", "api_keys")) == :hint
}

test "names of checksums and of public values" {
  expect meaning(each("sha256", "MD5SUM", "password_hash", "integrity", "sha256_linux"))
    == :checksum
  expect meaning(each("client_id", "publicKey", "AWS_ACCESS_KEY_ID")) == :public
}

test "names that describe a credential, or only resemble one" {
  name = each("password_file", "tokenUrl", "bypass", "passenger", "monkey", "author", "", "42")
  expect meaning(name) == :plain
}
