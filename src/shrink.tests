import ./sketch { Sketch, chain }

fn expect_ways_can_be_followed(shrunk: Shrunk) {
  written = Sketch.from_heap(reader.read(Chunks(shrunk.snapshot)).heap)
  for number, to_suspect in shrunk.ways {
    for way in to_suspect {
      expect shrunk.roots.has(way[0]) and way.last() == shrunk.suspects[number]
      for step in 1..way.size { expect written.holds(way[step - 1], way[step]) }
    }
  }
}

test "any heap passes the comparison, and its ways can be followed in the small one" (seed: u64) {
  drawn = Sketch.random(seed)
  expect_ways_can_be_followed(shrink(drawn.heap(), drawn.random_suspects(seed), each(1, 4)))
}

test "every choice of ten edges among four nodes passes the comparison" {
  set_time_limit(120s)
  pairs = [(0, 1), (0, 2), (0, 3), (1, 2), (1, 3), (2, 1), (2, 3), (3, 1), (3, 2), (3, 0)]
  for choice in 0..1 << pairs.size {
    var edges = List<(Int, Int)>()
    for bit, pair in pairs {
      if ((choice >> bit) & 1) == 1 { edges.push(pair) }
    }

    drawn = Sketch.of(4, edges)
    expect shrink(drawn.heap(), [3], 1).comparison.small.fates[0].survives == drawn.kept_by(0)[3]
  }
}

test "the size of the result doesn't grow with a chain or a subtree" {
  count = each(100, 10_000)
  shrunk = shrink(Sketch.of(count + 1, chain(0, count)).heap(), [count / 2], 4)
  expect shrunk.small.heap.node_count() == 11
}

// As in an LRU cache. The ways from its two ends run in opposite directions between the suspects.
test "a list that's linked both ways is collapsed between two suspects" {
  count = each(100, 1000)
  edges = chain(0, count) + chain(1, count).map(((from, to)) => (to, from)) + [(0, count)]
  shrunk = shrink(Sketch.of(count + 1, edges).heap(), [count / 4, 3 * count / 4], 4)
  expect shrunk.small.heap.node_count() < 40
}

// The suspects are 2,000 cells apart, so showing a stretch between them would exceed these limits.
test "the result is small, however the ways through a long structure cross" (seed: u64) {
  drawn = Sketch.random_row(seed, 8000)
  quarter = drawn.sizes.size / 4
  suspects = [1, 2, 3].map(part => part * quarter + Int((seed >> (8 * part)) % 3))
  shrunk = shrink(drawn.heap(), suspects, 4)
  expect shrunk.small.heap.node_count() < 1000
  expect shrunk.ways.all(to_suspect => to_suspect.all(way => way.size < 500))
  expect_ways_can_be_followed(shrunk)
}

// The proofs cover releasing any landmark. This shows that the ways have no other single objects.
test "each step of a way is a landmark or a chain" (seed: u64) {
  drawn = Sketch.random(seed)
  shrunk = shrink(drawn.heap(), drawn.random_suspects(seed), each(1, 4, 99))
  for way in shrunk.ways.flat_map(to_suspect => to_suspect) {
    for place in way {
      expect match shrunk.small.places.roles[place] {
        :single(_, node) => shrunk.landmarks.has(node)
        :stand_in(replaces) => replaces == :chain
      }
    }
  }
}

test "a slip in the saved bytes is noticed, even if the totals and the suspects don't show it" {
  // Root 1 holds suspect 2, has a weak edge to it, and owns 3. Root 4 owns 5.
  drawn = Sketch.of(6, [(0, 1), (1, 2), (1, 3), (0, 4), (4, 5)], weak: [(1, 2)])
  shrunk = shrink(drawn.heap(), [2], 1)
  expect read_back(shrunk.snapshot, shrunk.small.heap) is not none

  slipped = each(
    shrunk.snapshot.replace(",5,30,", ",5,31,").replace(",6,50,", ",6,49,"),  // a byte moves
    shrunk.snapshot.replace(",2,0,28\n", ",2,0,35\n"),  // an edge leads to another stand-in
    shrunk.snapshot.replace(",2,0,28\n", ",3,0,28\n"),  // an edge has another kind
    shrunk.snapshot.replace(",6,0,7\n", ",6,0,14\n"),  // a weak edge leads elsewhere
    shrunk.snapshot.replace("[9,1,1,", "[3,1,1,"),  // a node has another kind
    shrunk.snapshot.replace("]}\n", ""),  // the end is missing
  )
  expect slipped != shrunk.snapshot and read_back(slipped, shrunk.small.heap) is none
}
