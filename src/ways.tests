import ./sketch { Sketch, chain }

fn ways_in(drawn: Sketch, suspect: Int, limit: WayLimit = 9) -> List<Way> {
  built = drawn.heap()
  find(built.holds, built.roots(), [suspect], limit)[0]
}

test "garbage has no way, and a root is its own" {
  drawn = Sketch.of(3, [(0, 1)], weak: [(1, 2)])
  expect ways_in(drawn, 2) == []
  expect ways_in(drawn, 1) == [[1]]
}

test "a pointer back from what the suspect owns isn't a way" {
  expect ways_in(Sketch.of(5, chain(0, 4) + [(4, 3), (4, 2), (3, 3)]), 3) == [[1, 2, 3]]
}

test "a holder is found even if its own shortest way is through the suspect" {
  drawn = Sketch.of(7, [(0, 1), (1, 2), (2, 6), (6, 2), (6, 2), (1, 3)] + chain(3, 6))
  expect ways_in(drawn, 2) == [[1, 2], [1, 3, 4, 5, 6, 2]]
}

test "the ways that join nearest to the suspect come first" {
  drawn = Sketch.of(7, chain(0, 4) + [(0, 5), (5, 2), (2, 6), (6, 4)])
  expect ways_in(drawn, 4) == [[1, 2, 3, 4], [1, 2, 6, 4], [5, 2, 3, 4]]
  expect ways_in(drawn, 4, limit: 2) == [[1, 2, 3, 4], [1, 2, 6, 4]]
  expect ways_in(drawn, 4, limit: 1) == [[1, 2, 3, 4]]
  expect ways_in(drawn, 4, limit: Int.max_value()).size == 3
}

test "every way is real, and none is given twice" (seed: u64) {
  drawn = Sketch.random(seed)
  roots = drawn.heap().roots()
  for suspect in 0..drawn.sizes.size {
    found = ways_in(drawn, suspect)
    expect found.is_empty() != drawn.kept_by(0)[suspect]
    expect Set.of(found).size == found.size
    for way in found {
      expect roots.has(way[0]) and way.last() == suspect and Set.of(way).size == way.size
      expect way.size >= found[0].size
      for step in 1..way.size { expect drawn.holds(way[step - 1], way[step]) }
    }
  }
}

test "if there's one way, cutting it anywhere frees the suspect" (seed: u64) {
  drawn = Sketch.random(seed)
  for suspect in drawn.random_suspects(seed) {
    [only] = ways_in(drawn, suspect) else continue
    for node in only { expect not drawn.kept_by(0, released: [node])[suspect] }
  }
}
