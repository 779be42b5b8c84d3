import ./sketch { Sketch, chain }
import ./words { Words }
import ./shrink

// Node n is named `node_names[n]`, and the edges are named in the order of their sources.
fn kept_of(drawn: Sketch, suspect: Int, node_names: Str, edge_names: Str) -> Kept {
  var public_words = Words()
  public_words.add_those_in("{node_names} {edge_names}")
  texts = "{node_names} {edge_names}".words().list()
  positions = List.filled_by(texts.size, position => u32(position))
  (original, count) = (drawn.heap(), drawn.kinds.size)
  codes = texts.map(text => public_words.code_of(text))
  found = Names.of(public_words, codes, original, positions[..count], positions[count..])
  shrink.shrink(original, [suspect], 4, found).kept
}

test "a stand-in has no name, and nor has an edge to one or from one" {
  // Nodes 5 to 8 are a chain, and suspect 12 owns 13.
  drawn = Sketch.of(14, chain(0, 13))
  kept = kept_of(drawn, 12, "A B C D E F G H I J K L M N", "b c d e f g h i j k l m n")
  expect kept.words_used().join(" ") == "B C D E J K L M b c d e k l m"
}

test "the entry is named only as a suspect, and an object's edge to itself isn't kept" {
  var drawn = Sketch.of(2, [(0, 1), (1, 1)])
  drawn.kinds[0] = :object
  expect kept_of(drawn, 1, "Entry Root", "down self").words_used() == ["Root", "down"]
  expect kept_of(drawn, 0, "Entry Root", "down self").words_used() == ["Entry", "Root", "down"]
}

test "the fields between two objects are each given once, in byte order" {
  var drawn = Sketch.of(2, List.filled(6, (0, 1)))
  drawn.links[0].kind = :context
  drawn.links[1].kind = :context
  kept = kept_of(drawn, 1, "- -", "a Z b a #b a")
  expect kept.field_names(0, 1, :context) == "Z, a" and kept.field_names(0, 1, :element) is none
  expect kept.field_names(0, 1, :property) == "#b, a, b"
  expect kept.field_names(0, 1) == "#b, Z, a, b" and kept.field_names(1, 0) is none
  expect kept.words_used() == ["Z", "a", "b"]
}
