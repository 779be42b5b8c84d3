// The whole job, from a heap and its suspects to a small snapshot that has been checked.
import ./comparison { Comparison, Outcome }
import ./heap { Heap, entry }
import ./kept { Kept }
import ./merging { collects_alike, places_in, survives, surviving_bytes }
import ./names { Names }
import ./plan { Plan }
import ./reach { has_edge, leads_to }
import ./reader
import ./scanner { Chunks }
import ./small { Small, bytes_in }
import ./ways { Way, WayLimit }
import ./writer

// The roots, the suspects and the ways are given by their places in the small heap.
pub data Shrunk {
  snapshot: Text,
  small: Small,
  kept: Kept,
  roots: List<Int>,
  suspects: List<Int>,
  way_limit: WayLimit,  // the one that was used
  ways: List<List<Way>>,
  comparison: Comparison,
  landmarks: List<Int>,  // the entry, the suspects and what's shown of their ways, in the original
}

pub fn shrink(
  original: Heap,
  suspects: [Int],
  way_limit: WayLimit?,
  public_names: Names? = none,
) -> Shrunk {
  spec small = result.small.heap
  spec place_of = result.small.places.of_node
  claim place_of.size == original.node_count() and place_of[entry] == entry

  // Every root and every suspect has a node to itself.
  claim every node in original.roots() + suspects { result.small.places.is_shown(node) }
  claim result.roots == places_in(place_of, original.roots())
  claim result.suspects == places_in(place_of, suspects)

  // Any node, and so any root, reaches a suspect in the small heap exactly if it did before.
  claim every node, place in place_of {
    every suspect in suspects {
      leads_to(small.holds, [], place, place_of[suspect])
        == leads_to(original.holds, [], node, suspect)
    }
  }

  // Each node weighs exactly what it replaces.
  claim small.sizes.size == small.node_count() and small.sizes.sum() == original.sizes.sum()
  claim every place, size in small.sizes {
    size == bytes_in(place, original.sizes, place_of, place_of.size)
  }

  // Releasing any of the landmarks frees a node exactly if it frees whatever stands for that node.
  claim every suspect in suspects { result.landmarks.has(suspect) }
  claim every released: List<Int> {
    if released.all(node => result.landmarks.has(node)) {
      every node, place in place_of {
        survives(small.holds, places_in(place_of, released), place)
          == survives(original.holds, released, node)
      }
    }
  }

  // So it frees the same number of bytes.
  claim every released: List<Int> {
    if released.all(node => result.landmarks.has(node)) {
      surviving_bytes(small, places_in(place_of, released)) == surviving_bytes(original, released)
    }
  }

  // A limit that's given is obeyed. The default is small, unless even one way is too many.
  claim if way_limit is some(given) {
    result.way_limit == given
  } else {
    result.way_limit == Plan.by_default(original, original.roots(), suspects).way_limit
      and (result.way_limit == 1 or result.small.places.stand_in_count() <= 10_000)
  }

  claim if public_names is none { result.kept.objects.is_empty() }
  claim result.snapshot == writer.write(result.small, result.kept)

  // The bytes to share read back as that very heap. This holds because each call checks it.
  claim reader.read(Chunks(result.snapshot)) returns saved
    and has_same_sizes_and_edges(saved.heap, small)

  roots = original.roots()
  Plan { way_limit: used, ways: found, landmarks, places: placed } = if way_limit is some(given) {
    Plan.of(original, roots, suspects, given)
  } else {
    Plan.by_default(original, roots, suspects)
  }

  made = Small.of(original, placed)
  proof collects_alike(original, landmarks, made.places.of_node, made.heap)
  kept = if public_names is some(found_names) {
    Kept.of(original, found_names, made.places)
  } else {
    Kept {}
  }

  snapshot = writer.write(made, kept)

  // What's compared is read back from the very bytes that will be shared.
  reread = read_back(snapshot, made.heap) else panic("the small snapshot isn't what was built")
  small_roots = places_of(made, roots)
  small_suspects = places_of(made, suspects)
  compared = Comparison.if_alike(
    Outcome.of(original, original.holds.reversed(), roots, suspects),
    Outcome.of(reread, reread.holds.reversed(), small_roots, small_suspects),
  ) else panic("the small snapshot doesn't treat the suspects as the original does")

  small_ways = found.map(to_suspect => to_suspect.map(way => steps_of(made, way)))
  Shrunk {
    snapshot,
    small: made,
    kept,
    roots: small_roots,
    suspects: small_suspects,
    way_limit: used,
    ways: small_ways,
    comparison: compared,
    landmarks,
  }
}

pub proof fn names_alter_nothing_else(
  original: Heap,
  suspects: [Int],
  way_limit: WayLimit?,
  public_names: Names,
) {
  claim if shrink(original, suspects, way_limit) returns plain
      and shrink(original, suspects, way_limit, public_names) returns named {
    identical(named.small, plain.small)
      and named.roots == plain.roots
      and named.suspects == plain.suspects
      and named.ways == plain.ways
      and named.comparison.original == plain.comparison.original
  }
}

// Returns none unless `snapshot` has each node and each edge of `built`, and no others.
fn read_back(snapshot: Str, built: Heap) -> Heap? {
  saved = (reader.read(Chunks(snapshot)) catch _ { return none }).heap
  if is_same_heap(saved, built) { saved } else { none }
}

// A snapshot lists the weak edges by their sources, so their order may differ.
fn is_same_heap(saved: Heap, built: Heap) -> Bool {
  claim if result { has_same_sizes_and_edges(saved, built) }

  saved.sizes == built.sizes
    and saved.node_count() == built.node_count()
    and (every node in 0..built.node_count() {
      saved.holds.successors(node) == built.holds.successors(node)
    })
    and saved.kinds == built.kinds
    and saved.edge_kinds == built.edge_kinds
    and saved.weak_edges == built.weak_edges.sorted_by(edge => edge.from)
}

spec fn has_same_sizes_and_edges(saved: Heap, built: Heap) -> Bool {
  saved.sizes == built.sizes
    and saved.holds.node_count == built.holds.node_count
    and every from in 0..built.holds.node_count {
      every to in 0..built.holds.node_count {
        has_edge(saved.holds, from, to) == has_edge(built.holds, from, to)
      }
    }
}

fn places_of(made: Small, nodes: [Int]) -> List<Int> {
  claim result == places_in(made.places.of_node, nodes)

  nodes.map(node => Int(made.places.of_node[node]))
}

// A way may stay in a stand-in or come back to it, but between two single objects it's given once.
fn steps_of(made: Small, way: Way) -> Way {
  var steps: Way = [], after_single = 0
  for place in places_of(made, way) {
    if steps[after_single..].find(place) is some(at) { steps.truncate(after_single + at) }
    steps.push(place)
    if made.places.roles[place] is :single(_, _) { after_single = steps.size }
  }

  steps
}
