fn map_of(letters: Str) -> Map<Text, Text> {
  Map.of(letters.words().list(), word => (Text(word[..1]), Text(word[1..])))
}

test "each tab's additions, changes and removals are kept, and the saved one wins a clash" {
  seen = map_of("a0 b0 c0 d0 e0 f0 g0")
  mine = map_of("a1 c0 d0 e1 f1 h1 j1")
  newest = map_of("a0 b0 c2 e2 g2 i2 j2")
  expect by_key(seen, mine, newest) == map_of("a1 c2 e2 g2 h1 i2 j2")
}

expect whole(0, 1, 0) == 1 and whole(0, 1, 2) == 2
