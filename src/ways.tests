import random
import ./sketch { Link, Sketch, chain }

fn ways_in(drawn: Sketch, suspect: Int, limit: WayLimit = 9) -> List<Way> {
  built = drawn.heap()
  find(built, built.roots(), [suspect], limit)[0]
}

test "garbage has no way, and a root is its own" {
  drawn = Sketch.of(3, [(0, 1)], weak: [(1, 2)])
  expect ways_in(drawn, 2) == []
  expect ways_in(drawn, 1) == [[1]]
}

test "a pointer back from what the suspect owns isn't a way" {
  expect ways_in(Sketch.of(5, chain(0, 4) + [(4, 3), (4, 2), (3, 3)]), 3) == [[1, 2, 3]]
}

test "a holder is found even if its own shortest way is through the suspect" {
  drawn = Sketch.of(7, [(0, 1), (1, 2), (2, 6), (6, 2), (6, 2), (1, 3)] + chain(3, 6))
  expect ways_in(drawn, 2) == [[1, 2], [1, 3, 4, 5, 6, 2]]
}

test "the ways that join nearest to the suspect come first" {
  drawn = Sketch.of(7, chain(0, 4) + [(0, 5), (5, 2), (2, 6), (6, 4)])
  expect ways_in(drawn, 4) == [[1, 2, 3, 4], [1, 2, 6, 4], [5, 2, 3, 4]]
  expect ways_in(drawn, 4, limit: 2) == [[1, 2, 3, 4], [1, 2, 6, 4]]
  expect ways_in(drawn, 4, limit: 1) == [[1, 2, 3, 4]]
  expect ways_in(drawn, 4, limit: Int.max_value()).size == 3
}

test "every way is real, and none is given twice" (seed: u64) {
  drawn = Sketch.random(seed)
  roots = drawn.heap().roots()
  for suspect in 0..drawn.sizes.size {
    found = ways_in(drawn, suspect)
    expect found.is_empty() != drawn.kept_by(0)[suspect]
    expect Set.of(found).size == found.size
    for way in found {
      expect roots.has(way[0]) and way.last() == suspect and Set.of(way).size == way.size
      expect way.size >= found[0].size
      for step in 1..way.size { expect drawn.holds(way[step - 1], way[step]) }
    }
  }
}

test "a store that repeats a step is still a way for another holder" {
  // Node 2 holds the suspect 3 directly, and through the store 4, which node 6 holds too.
  var drawn = Sketch.of(7, chain(0, 3) + [(2, 4), (4, 3), (1, 5), (5, 6), (6, 4)])
  drawn.kinds[4] = :array
  expect ways_in(drawn, 3) == [[1, 2, 3], [1, 5, 6, 4, 3]]
}

// Adds backing stores beside some links. A few have another holder, or hold more than their owner.
fn with_stores(seed: u64) -> Sketch {
  var drawn = Sketch.random(seed), rng = random.new(~seed)
  for link in copy drawn.links {
    if rng.below(3) > 0 { continue }
    store = drawn.kinds.size
    drawn.kinds.push(:array)
    drawn.sizes.push(8)
    drawn.links.extend([Link { from: link.from, to: store }, Link { from: store, to: link.to }])
    if rng.below(3) == 0 { drawn.links.push(Link { from: rng.below(store), to: store }) }
    if rng.below(3) == 0 { drawn.links.push(Link { from: store, to: rng.below(store) }) }
  }

  drawn
}

fn Sketch.is_repeat(self, owner: Int, store: Int, held: Int) -> Bool {
  @kinds[store] == :array and @holds(owner, store) and @holds(store, held) and @holds(owner, held)
}

// The ways are found without regard to kinds if no node is a backing store.
test "just the ways that repeat a step through a store are left out, and they aren't counted" (
  seed: u64,
) {
  drawn = with_stores(seed)
  plain = Sketch {
    ..drawn,
    kinds: drawn.kinds.map(kind => if kind == :array { :object } else { kind }),
  }

  for suspect in drawn.random_suspects(seed) {
    expected = ways_in(plain, suspect, Int.max_value()).filter(way => {
      not any step in 2..way.size { drawn.is_repeat(way[step - 2], way[step - 1], way[step]) }
    })

    for limit in [1, 2, 4, 999] {
      expect ways_in(drawn, suspect, limit) == expected.first_items(limit)
    }
  }
}

test "if there's one way, cutting it anywhere frees the suspect" (seed: u64) {
  drawn = each(Sketch.random(seed), with_stores(seed))
  for suspect in drawn.random_suspects(seed) {
    [only] = ways_in(drawn, suspect) else continue
    for node in only[1..] { expect not drawn.kept_by(0, released: [node])[suspect] }

    // But a store that repeats the first step isn't shown, and another root may reach it too.
    repeats = drawn.links.filter(link => {
      only.get(1) is some(second)
        and link.to != second
        and drawn.is_repeat(link.from, link.to, second)
    })

    expect not drawn.kept_by(0, released: repeats.map(link => link.to) + [only[0]])[suspect]
  }
}
