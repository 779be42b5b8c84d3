import random
import ./plan { Plan }
import ./sketch { Link, Sketch, chain }
import ./ways { WayLimit }

data Case { original: Sketch, small: Sketch, place_of: List<Int>, landmarks: List<Int> }

fn Case.of(original: Sketch, suspects: [Int], limit: WayLimit = 2) -> Case {
  built = original.heap()
  planned = Plan.of(built, built.roots(), suspects, limit)
  made = Small.of(built, planned.places)
  Case {
    original,
    small: Sketch.from_heap(made.heap),
    place_of: made.places.of_node.map(place => Int(place)),
    landmarks: planned.landmarks,
  }
}

fn random_case(seed: u64) -> Case {
  drawn = Sketch.random(seed)
  Case.of(drawn, drawn.random_suspects(seed), limit: 1 + Int(seed % 4))
}

fn Case.some_landmarks(self, seed: u64) -> List<Int> {
  var rng = random.new(seed), chosen = List<Int>()
  for _ in 0..rng.below(4) { chosen.push(@landmarks[rng.below(@landmarks.size)]) }
  chosen
}

test "a chain and a private subtree become one node each" {
  // Suspect 12 is at the end of a chain, and owns 13 and 14. Node 2 has a weak edge to it.
  case = Case.of(Sketch.of(15, chain(0, 14), weak: [(2, 12), (2, 13)]), [12])
  expect case.place_of == [0, 2, 3, 4, 5, 9, 9, 9, 9, 6, 7, 8, 1, 10, 10]
  expect case.small.sizes[9] == 50 + 60 + 70 + 80 and case.small.sizes[10] == 130 + 140
  expect case.small.links.filter(link => link.from == 9)
    == [Link { from: 9, to: 6, kind: :internal }]
  expect case.small.links.filter(link => link.kind == :weak)
    == [Link { from: 3, to: 1, kind: :weak }]
}

test "every node, root or not, reaches the same landmarks, whichever are released" (seed: u64) {
  case = random_case(seed)
  released = case.some_landmarks(seed)
  for start, place in case.place_of {
    before = case.original.kept_by(start, released)
    after = case.small.kept_by(place, released.map(node => case.place_of[node]))
    for node in case.landmarks { expect before[node] == after[case.place_of[node]] }
  }
}

test "releasing any landmarks frees a stand-in exactly if it frees all that it replaces" (
  seed: u64,
) {
  case = random_case(seed)
  released = case.some_landmarks(seed +% each(u64(1), 2, 3))
  after = case.small.kept_by(0, released.map(node => case.place_of[node]))
  expect case.original.kept_by(0, released) == case.place_of.map(place => after[place])
}

test "every byte is counted once, and every root has a node to itself" (seed: u64) {
  case = random_case(seed)
  var left = case.small.sizes.map(size => Int(size))
  for node, size in case.original.sizes { left[case.place_of[node]] -= size }
  expect left.all(bytes => bytes == 0)
  for root in case.original.heap().roots() {
    expect case.place_of.count(place => place == case.place_of[root]) == 1
  }
}
