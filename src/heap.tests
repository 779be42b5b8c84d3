import ./sketch { Sketch }

test "the roots are the entry, what it holds, and the synthetic nodes below synthetic roots" {
  var drawn = Sketch.of(8, [(0, 1), (0, 2), (1, 3), (1, 4), (2, 5)], weak: [(0, 6)])
  for node in [1, 3, 5, 7] { drawn.kinds[node] = :synthetic }
  expect drawn.heap().roots() == [0, 1, 2, 3]
}

test "a weak edge or a cycle keeps nothing alive" {
  drawn = Sketch.of(5, [(0, 1), (1, 2), (3, 4), (4, 3)], weak: [(1, 3)]).heap()
  expect drawn.survivors() == [true, true, true, false, false]
  expect drawn.bytes_of(drawn.survivors()) == 30
  expect drawn.bytes_of(drawn.survivors(released: 2)) == 10
}

test "collecting agrees with the slow collector" (seed: u64) {
  drawn = Sketch.random(seed)
  expect drawn.heap().survivors() == drawn.kept_by(0)
  for released in drawn.random_suspects(seed) {
    expect drawn.heap().survivors(released) == drawn.kept_by(0, [released])
  }
}
