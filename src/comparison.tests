import ./sketch { Sketch }

fn outcome_of(drawn: Sketch, roots: [Int], suspects: [Int]) -> Outcome {
  built = drawn.heap()
  Outcome.of(built, built.holds.reversed(), roots, suspects)
}

fn weight(drawn: Sketch, is_kept: [Bool]) -> Int {
  var total = 0
  for node, kept in is_kept {
    if kept { total += drawn.sizes[node] }
  }

  total
}

test "an outcome agrees with the slow collector" (seed: u64) {
  drawn = Sketch.random(seed)
  (roots, suspects) = (drawn.heap().roots(), drawn.random_suspects(seed))
  live_bytes = weight(drawn, drawn.kept_by(0))
  fates = suspects.map(suspect => Fate {
    survives: drawn.kept_by(0)[suspect],
    retained_bytes: live_bytes - weight(drawn, drawn.kept_by(0, released: [suspect])),
    is_reached_by: roots.map(root => drawn.kept_by(root)[suspect]),
  })

  expect outcome_of(drawn, roots, suspects)
    == Outcome { total_bytes: drawn.sizes.sum(), live_bytes, fates }
}

fn is_alike(changed: Sketch) -> Bool {
  original = Sketch.of(5, [(0, 1), (0, 2), (1, 3), (3, 4)])
  Comparison.if_alike(outcome_of(original, [1, 2], [3]), outcome_of(changed, [1, 2], [3]))
    is not none
}

test "a lost way, an invented way, a moved subtree and an extra byte are all noticed" {
  expect is_alike(Sketch.of(5, [(0, 1), (0, 2), (1, 3), (3, 4), (4, 3)]))
  expect not is_alike(Sketch.of(5, [(0, 1), (0, 2), (3, 4)], weak: [(1, 3)]))
  expect not is_alike(Sketch.of(5, [(0, 1), (0, 2), (1, 3), (3, 4), (2, 3)]))
  expect not is_alike(Sketch.of(5, [(0, 1), (0, 2), (1, 3), (1, 4)]))
  expect not is_alike(Sketch.of(6, [(0, 1), (0, 2), (1, 3), (3, 4)]))
}
