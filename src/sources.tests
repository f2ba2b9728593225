import ./checking
import ./reasons

// Each of these scores by the line above or below it, by its file, or by a header further up.
const neighbors: List<Text> = [
  "",
  "password:",
  "  marmot77",
  "secret: &otter991",
  "heron123",
  "PASSWORD=badger55;psql",
  "-----BEGIN PRIVATE KEY-----",
  "MIIBq7Zk2LmX9vRt4Bw8NcY3pHs6JdE5gUa1FoK0iVx7+/Zk",
  "Hs6JdE5gUa1FoK0iVx7q7Zk2LmX9vRt4Bw8NcY3p/+Rt4Bw8",
]

type FewPicks = List<u8> where it.size <= 3

fn version_of(picks: [u8], path: Str) -> Source {
  text = picks.map(pick => neighbors[Int(pick) % neighbors.size] + "\n").join("")
  portion = Portion {
    path,
    syntax: syntaxes.syntax_of(path),
    is_old: List.filled(picks.size, true),
  }

  Source { name: path, text: text.bytes, portion }
}

fn old_scores(sources: [Source]) -> Map<List<u8>, Int> {
  Map.of_pairs(checking.check(sources).old_reasons.map((value, why) => (value, reasons.score(why))))
}

test "sharing a hunk's unchanged lines changes no value's score" (
  above: FewPicks,
  removed: FewPicks,
  added: FewPicks,
  below: FewPicks,
) {
  for (old_path, path) in [
    ("a.yml", "a.yml"),
    ("secret", "secret"),
    ("a.sh", "a"),
    ("secret", "a"),
  ] {
    before = version_of(above + removed + below, old_path)
    after = version_of(above + added + below, path)
    var shared = copy before
    shared.share_ends_with(after)
    expect old_scores([shared, copy after]) == old_scores([before, after])
  }
}

test "all but the lines next to a change are shared" {
  var before = version_of([4, 4, 4, 1, 4, 4, 4], "a")
  before.share_ends_with(version_of([4, 4, 4, 2, 2, 4, 4, 4], "a"))
  expect [0, 1, 2, 3, 4, 5, 6].filter(index => before.is_shared(index, 7)) == [0, 1, 5, 6]
}
