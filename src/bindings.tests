fn name(lead: Str) -> Text? { name_before(lead).map(found => found.utf8_lossy()) }

test "assignments in many languages" {
  lead = each(
    `key=`,
    `  key: `,
    `key := "`,
    `{"key": "`,
    `{"key*": "`,
    `'key' => '`,
    `config["key"] = "`,
    `if key == "`,
    `char key[] = "`,
    `key: Optional[str] = b"`,
    `const key: &'static str = "`,
    `var key string = "`,
    `key := []byte("`,
    `key = """`,
    `<key>`,
    `<add name="key" value="`,
    `{\"key\": \"`,
  )
  expect name(lead) == "key"
}

test "a fallback belongs to the variable that it stands in for" {
  lead =
    each(`os.getenv("KEY", "`, `env("KEY") or '`, `env["KEY"] || "`, `${KEY:-`, `define('KEY', '`)
  expect name(lead) == "KEY"
}

test "a name on the line above" {
  expect name(each("key =\n  \"", "key: |\n  ", "- name: key\n  value: ")) == "key"
  expect name(each("x = key\n\"", "x = key\nvalue = \"")) is none
}

test "a name and a space" {
  expect name(each(`#define key "`, "x\n  key ", "ENV key ")) == "key"
  expect name("run --key ") == "--key"
  expect name("CREATE USER bob IDENTIFIED BY '") == "IDENTIFIED"
  expect name(`log("wrong key '`) is none
}

test "a call that sets something" {
  expect name(`db.setKey("`) == "db.setKey"
  expect name(each(`get_key("`, `only("key", "`, `["key", "`, `key["`, `f(key, b"`, "", `"`))
    is none
}

test "a sentence or a docstring isn't given a name" {
  expect name(each("# the key or '", "# wrap the key string '", "def f(key):\n  '''")) is none
}

test "a name may have its equals signs straight after it" {
  front = each("", "if a:\n  ", "# note: ")
  name_given =
    each("pw", "DB_PASSWORD", "Oauth2ClientPassword", "S3_X509_KMS_PWD", "app.db2.smtpPwd")
  expect name("{front}{name_given}{each("= ", "== \"", "=\"")}") == name_given
}
