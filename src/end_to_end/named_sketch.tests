// Draws an original whose nodes and links have names that a test can make public or ask for.
import random
import ../heap { EdgeKind, Kind }
import ../sketch { Link, Sketch }
import ./samples { snapshot_of_rows }

// Some of these are made of public words, and the others come close. Every kind of node and edge
// uses them, and so they're also the contents of strings and the targets of indexes.
const spellings: List<Text> = [
  "Pool", "head", "Z", "$a_1", "object", "#head", "#Z", "<symbol head>", "<symbol Pool>", "Ann",
  "#Ann", "pool", "Pool head", "head, Z", "4711", "", "é", "prototype", "__proto__", "Prototype",
  "#prototype", "__proto__s",
]

pub data NamedSketch { drawn: Sketch, names: List<Text>, link_names: List<Text> }

// A heap whose node n weighs 2^n bytes, with several links between some of its nodes.
pub fn NamedSketch.random(seed: u64) -> NamedSketch {
  var drawn = Sketch.random(seed), rng = random.new(seed)
  drawn.sizes = List.filled_by(drawn.sizes.size, node => Size(1 << node))
  for edit kind in drawn.kinds {
    if rng.below(2) == 0 { kind = [Kind.object, :closure, :native][rng.below(3)] }
  }

  for link in copy drawn.links {
    for _ in 0..rng.below(4) {
      drawn.links.push(Link { ..link, kind: EdgeKind.all[rng.below(EdgeKind.all.size)] })
    }
  }

  drawn.links.sort_by(link => link.from)
  NamedSketch {
    names: drawn.kinds.map(_ => spellings[rng.below(spellings.size)]),
    link_names: drawn.links.map(_ => spellings[rng.below(spellings.size)]),
    drawn,
  }
}

// Node n has the id n ^ id_mask.
pub fn NamedSketch.snapshot(self, id_mask: Int = 0) -> Text {
  position = Map.of(spellings, text => (text, spellings.find(text) else 0))
  var nodes = List<Int>(), edges = List<Int>()
  for node, kind in @drawn.kinds {
    count = @drawn.links.count(link => link.from == node)
    id = node ^ id_mask
    nodes.extend([Int(kind), position[@names[node]], id, @drawn.sizes[node], count, 0, 0])
  }

  for at, link in @drawn.links {
    edges.extend([Int(link.kind), position[@link_names[at]], 7 * link.to])
  }

  snapshot_of_rows(nodes, edges, spellings)
}

pub fn NamedSketch.is_prototype(self, node: Int) -> Bool {
  for at, link in @drawn.links {
    if link.to == node and link.kind == :property and @link_names[at] is "prototype" | "__proto__" {
      return true
    }
  }

  false
}
