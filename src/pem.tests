const first = "MIIBq7Zk2LmX9vRt4Bw8NcY3pHs6JdE5gUa1FoK0iVx7+/Zk"
const second = "Hs6JdE5gUa1FoK0iVx7q7Zk2LmX9vRt4Bw8NcY3p/+Rt4Bw8"

fn parts(lines: [Text]) -> List<(Int, Role, Text)> {
  var found = List<(Int, Role, Text)>()
  for index, on_line in find(lines.map(line => line.bytes)) {
    for part in on_line {
      found.push((index, part.role, part.span.of(lines[index]).utf8_lossy()))
    }
  }

  found
}

fn key(label: Str, body: List<Text>) -> List<Text> {
  var lines: List<Text> = ["-----BEGIN {label}-----"]
  lines + body + ["-----END {label}-----", "after {first}"]
}

test "a key on several lines" {
  expect parts(key("RSA PRIVATE KEY", [first, second, "Ab=="]))
    == [(1, :key, first), (2, :rest_of_key, second), (3, :rest_of_key, "Ab==")]
}

test "a key in one string" {
  line = key("PRIVATE KEY", [first, second, "Ab=="])[..5].join(`\n`)
  expect parts([line])
    == [(0, :key, first), (0, :rest_of_key, second), (0, :rest_of_key, `\nAb==\n`)]
}

test "an encrypted key has headers first" {
  expect parts(key("RSA PRIVATE KEY", ["Proc-Type: 4,ENCRYPTED", "DEK-Info: DES,AB", "", first]))
    == [(4, :key, first)]
}

test "an exported PGP key has comments first, and one may be its fingerprint" {
  comments: List<Text> = ["Comment: Bob", "Comment: RSA", "Comment: Signing", "", first]
  expect parts(key("PGP PRIVATE KEY BLOCK", comments)) == [(5, :key, first)]
  with_fingerprint: List<Text> = ["Comment: 3F2504E04F8941D39A0C0305E82C33013F2504E0", "", first]
  expect parts(key("PGP PRIVATE KEY BLOCK", with_fingerprint)) == [(3, :key, first)]
}

test "an OpenSSH key is known by its second line" {
  expect parts(key("OPENSSH PRIVATE KEY", [openssh_start + first, second]))[1] == (2, :key, second)
}

test "a certificate is public" {
  expect parts(key("CERTIFICATE", [first])) == [(1, :public, first)]
}

test "a header with no body isn't a key" {
  expect parts([`if s.starts_with("-----BEGIN PRIVATE KEY-----"):`, "a", "b", "c", "d", first])
    .is_empty()
}
