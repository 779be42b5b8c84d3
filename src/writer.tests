import ./plan { Plan }
import ./reader
import ./scanner { Chunks }
import ./sketch { Sketch, chain }

fn small_of(drawn: Sketch, suspects: [Int]) -> Small {
  built = drawn.heap()
  Small.of(built, Plan.of(built, built.roots(), suspects, 2).places)
}

test "what's written is JSON, and reads back as the same heap" (seed: u64) {
  drawn = Sketch.random(seed)
  small = small_of(drawn, drawn.random_suspects(seed))
  text = write(small, Kept {})
  expect json.parse(text) succeeds

  var expected = small.heap
  expected.weak_edges.sort_by(edge => edge.from)
  expect Sketch.from_heap(reader.read(Chunks(text)).heap) == Sketch.from_heap(expected)
}

test "each node is named for its role" {
  // Suspect 12 is at the end of a chain. It owns 13, shares 14 with root 1, and 15 is garbage.
  drawn = Sketch.of(16, chain(0, 13) + [(12, 14), (1, 14)])
  expect json.parse(write(small_of(drawn, [12]), Kept {})).at("strings").decode<List<Text>>() == [
    "(erased)",
    "entry",
    "suspect 1 (object)",
    "root (object)",
    "object",
    "chain of 4 objects",
    "1 object private to @2",
    "1 object shared",
    "1 object of garbage",
  ]
}
