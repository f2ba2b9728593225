const first = "MIIBq7Zk2LmX9vRt4Bw8NcY3pHs6JdE5gUa1FoK0iVx7+/Zk"
const second = "Hs6JdE5gUa1FoK0iVx7q7Zk2LmX9vRt4Bw8NcY3p/+Rt4Bw8"

fn parts(lines: [Text]) -> List<(Int, Role, Text)> {
  var found = List<(Int, Role, Text)>()
  for index, on_line in find(lines.map(line => line.bytes)) {
    for part in on_line {
      found.push((index, part.role, part.span.of(lines[index]).utf8_lossy()))
    }
  }

  found
}

fn key(label: Str, body: List<Text>) -> List<Text> {
  var lines: List<Text> = ["-----BEGIN {label}-----"]
  lines + body + ["-----END {label}-----", "after {first}"]
}

test "a key on several lines" {
  expect parts(key("RSA PRIVATE KEY", [first, second, "Ab=="]))
    == [(1, :key, first), (2, :rest_of_key, second), (3, :rest_of_key, "Ab==")]
}

test "a key in one string" {
  line = key("PRIVATE KEY", [first, second, "Ab=="])[..5].join(`\n`)
  expect parts([line])
    == [(0, :key, first), (0, :rest_of_key, second), (0, :rest_of_key, `\nAb==\n`)]
}

test "an encrypted key has headers first" {
  expect parts(key("RSA PRIVATE KEY", ["Proc-Type: 4,ENCRYPTED", "DEK-Info: DES,AB", "", first]))
    == [(4, :key, first)]
}

test "an exported PGP key has comments first, and one may be its fingerprint" {
  comments: List<Text> = ["Comment: Bob", "Comment: RSA", "Comment: Signing", "", first]
  expect parts(key("PGP PRIVATE KEY BLOCK", comments)) == [(5, :key, first)]
  with_fingerprint: List<Text> = ["Comment: 3F2504E04F8941D39A0C0305E82C33013F2504E0", "", first]
  expect parts(key("PGP PRIVATE KEY BLOCK", with_fingerprint)) == [(3, :key, first)]
}

test "an OpenSSH key is known by its second line" {
  expect parts(key("OPENSSH PRIVATE KEY", [openssh_start + first, second]))[1] == (2, :key, second)
}

test "a certificate is public" {
  expect parts(key("CERTIFICATE", [first])) == [(1, :public, first)]
}

test "a header with no body isn't a key" {
  expect parts([`if s.starts_with("-----BEGIN PRIVATE KEY-----"):`, "a", "b", "c", "d", first])
    .is_empty()
}

table Header  | text: Str {
  version     | "Version: GnuPG v2"
  comment     | "Comment: Bob <bob@example.org>"
  fingerprint | "Comment: Fingerprint: 3F2504E04F8941D39A0C0305E82C33013F2504E0"
  link        | "Comment: https://example.org/acme/widgets/blob/main/docs/testing/keys"
  charset     | "Charset: UTF-8"
  procedure   | "Proc-Type: 4,ENCRYPTED"
  cipher      | "DEK-Info: AES-256-CBC,3F2504E04F8941D39A0C0305E82C3301"
}

// This is what comes between two lines of a key.
table Break    | text: Str {
  plain        | "\n"
  indented     | "\n    "
  commented    | "\n# "
  in_strings   | "\\n\" +\n  \""
  escaped      | `\n`
  with_return  | `\r\n`
  twice_quoted | `\\n`
}

test "a key is known by its first line, whatever its headers and however it's written" (
  headers: List<Header>,
  line_break: Break,
) {
  var inside = headers.map(header => "{header.text}")
  inside.append(["", first, second])
  text = key("PGP PRIVATE KEY BLOCK", inside).join(line_break.text)
  found = parts(text.lines().map(line => "{line}"))
  expect found.filter(part => part.1 is :key).map(part => part.2) == [first]
}
