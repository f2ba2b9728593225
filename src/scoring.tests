import ./assessing { Suspect }
import ./lines { Line }

fn suspects_in(text: Str) -> List<Suspect> {
  assessing.without_wrappers(assessing.assess(Line { text, syntax: :settings }).suspects)
}

fn values_in(text: Str) -> List<Text> {
  suspects_in(text).map(suspect => suspect.span.of(text).utf8_lossy())
}

fn reasons_in(text: Str) -> List<Reason> { suspects_in(text).flat_map(suspect => suspect.reasons) }

test "a secret's name is enough" {
  expect reasons_in(`password = "swordfish"`) == [:secret_name]
  expect values_in("API_KEY=swordfish") == ["swordfish"]
}

test "a weaker name needs more from the value" {
  expect reasons_in(`token = "swordfish"`).is_empty()
  expect reasons_in(`token = "swordfish42"`) == [:credential_name, :mixed]
  expect reasons_in(`key = "swordfish42"`).is_empty()
  expect reasons_in(`key = "k9xq2mzv7lp4w8rt"`) == [:hinting_name, :random]
}

test "a name nearby counts too" {
  expect reasons_in(`login("bob", "Tr0ub4dor&3")`) == [:nearby_name, :complex]
  expect reasons_in(`greet("bob", "Tr0ub4dor&3")`).is_empty()
}

test "a long random value needs no name" {
  expect reasons_in(`f("q7Zk2LmX9vRt4Bw8NcY3pHs6Jd")`) == [:long_and_random]
  expect reasons_in(`f("q7Zk2LmX9vRt")`).is_empty()
}

test "of two values that overlap, the likelier is kept" {
  expect values_in("secret: Server=db;Password=q7Zk2LmX9vRt;Port=1") == ["q7Zk2LmX9vRt"]
}

test "if the likelier of two values is around the other, both are kept" {
  expect values_in(`secret = "user=bob1;password=swordfish"`)
    == ["swordfish", "user=bob1;password=swordfish"]
}

test "a password in quotes may begin with a sign, or have a doubled quote" {
  expect values_in(`SECRET_KEY = "=x39jl4kd8w2mq7z"`) == ["=x39jl4kd8w2mq7z"]
  expect values_in("password: 'it''s-marmot77'") == ["it''s-marmot77"]
}

test "an empty, tiny or starred value isn't suspected" {
  expect values_in(each(`password = ""`, "password: no", `password = "********"`)).is_empty()
}

test "placeholders, references and checksums are discounted" {
  text = each(
    `password = "changeme"`,
    `password: ${DB_PASSWORD}`,
    `password = os.environ["DB_PASSWORD"]`,
    `"integrity": "sha512-q7Zk2LmX9vRt4Bw8NcY3pHs6Jd=="`,
    `checksum = "q7Zk2LmX9vRt4Bw8NcY3pHs6Jd"`,
    `sign(key, "d41d8cd98f00b204e9800998ecf8427e")`,
    `client_id = "q7Zk2LmX9vRt4Bw8NcY3pHs6Jd"`,
    `"password": "Enter your password"`,
    "secret: /run/secrets/db",
    "example.com/a v1.0.0 h1:q7Zk2LmX9vRt4Bw8NcY3pHs6Jd=",
    `user_pass = "%s:%s"`,
  )
  expect values_in(text).is_empty()
}

test "a key that has a checksum's shape is suspected by its name" {
  expect reasons_in(`api_key = "d41d8cd98f00b204e9800998ecf8427e"`) == [:secret_name, :random]
}

test "the fallback in a reference is suspected" {
  text = each(`password: ${DB_PASSWORD:-hunter2}`, `password = getenv("DB_PASSWORD", "hunter2")`)
  expect values_in(text) == ["hunter2"]
}

test "a default is suspected even if it has no digit" {
  text = each(`POSTGRES_PASSWORD: ${POSTGRES_PASSWORD:-swordfish}`, "PASSWORD ?= swordfish")
  expect values_in(text) == ["swordfish"]
}

test "of a value's names, one that hints at a credential is given before a word nearby" {
  text = each(`HOST=${KEY:-k9xq2mzv7lp4w8rt}`, `<key name="a">k9xq2mzv7lp4w8rt</key>`)
  expect reasons_in(text) == [:hinting_name, :random]
}

test "a known prefix counts whatever the name, unless it's a placeholder" {
  expect reasons_in(`checksum = "ghp_q7Zk2LmX9vRt4Bw8NcY3pHs6Jd"`)
    == [:known_prefix("a GitHub token"), :long_and_random]
  expect values_in(each("ghp_xxxxxxxxxxxxxxxxxxxxxxx1", "AKIAIOSFODNN7EXAMPLE")).is_empty()
}

test "only the credential in a URL or a header is suspected" {
  expect values_in(each("SECRET=mysql://bob:hunter22@db", `api_token: "Bearer hunter22"`))
    == ["hunter22"]
  expect values_in(each(`mysql://bob:${PASS}@db`, "mysql://user:password@db")).is_empty()
}
