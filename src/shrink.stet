// The whole job, from a heap and its suspects to a small snapshot that has been checked.
import ./comparison { Comparison, Outcome }
import ./heap { Heap }
import ./outline { Outline }
import ./places { Places }
import ./reader
import ./scanner { Chunks }
import ./small { Small }
import ./ways { Way, WayLimit }
import ./writer

// The roots, the suspects and the ways are given by their places in the small heap.
pub data Shrunk {
  snapshot: Text,
  small: Small,
  roots: List<Int>,
  suspects: List<Int>,
  ways: List<List<Way>>,
  comparison: Comparison,
}

pub fn shrink(original: Heap, suspects: [Int], way_limit: WayLimit) -> Shrunk {
  roots = original.roots()
  found = ways.find(original.holds, roots, suspects, way_limit)
  chosen = Outline.of(suspects, found.flat_map(to_suspect => to_suspect))
  made = Small.of(original, Places.of(original, roots, suspects, chosen))
  snapshot = writer.write(made)

  // What's compared is read back from the very bytes that will be shared.
  reread =
    (reader.read(Chunks(snapshot)) catch e { panic("the small snapshot is damaged: {e}") }).heap
  small_roots = places_of(made, roots)
  small_suspects = places_of(made, suspects)
  compared = Comparison.if_alike(
    Outcome.of(original, original.holds.reversed(), roots, suspects),
    Outcome.of(reread, reread.holds.reversed(), small_roots, small_suspects),
  ) else panic("the small snapshot doesn't treat the suspects as the original does")

  small_ways = found.map(to_suspect => to_suspect.map(way => places_of(made, way)))
  Shrunk {
    snapshot,
    small: made,
    roots: small_roots,
    suspects: small_suspects,
    ways: small_ways,
    comparison: compared,
  }
}

// A run of nodes that share a place gives it just once.
fn places_of(made: Small, nodes: [Int]) -> List<Int> {
  var found = nodes.map(node => Int(made.places.of_node[node]))
  found.dedup()
  found
}
