// Puts a snapshot together from its rows and from what its strings mean. It never sees a string.
import bitset { BitSet }
import ./classes
import ./heap { EdgeKind, EngineRoot, Heap, WeakEdge }
import ./meanings { Meanings, Table }
import ./names { Names }
import ./rows { Edges, Nodes }
import ./scanner { Number }
import ./words { Words }

// All that gets past the reading. The ids are V8's stand-in for addresses, so they're kept apart
// from the heap, to find suspects by. There are names only if there were public words to look for.
pub data Snapshot {
  heap: Heap,
  ids: List<Number>,
  class_ids: Map<Text, Number>,  // the id that each class stands for, of those that were wanted
  names: Names?,
}

pub fn Snapshot.of(
  take nodes: Nodes,
  take edges: Edges,
  meant: Meanings,
  take public_words: Words?,
) -> Snapshot {
  weaken_weak_maps(edit edges, meant.weak_map_tables, nodes)
  class_ids = ids_of_classes(nodes, edges, meant)
  found = Heap {
    kinds: nodes.kinds,
    sizes: nodes.sizes,
    holds: edges.holds,
    edge_kinds: edges.kinds,
    weak_edges: edges.weak,
    engine_roots: in_node_order(meant.engine_roots),
  }

  public_names = if take public_words is some(known) {
    Names.of(known, meant.codes, found, nodes.names, edges.names)
  } else {
    none
  }

  Snapshot { heap: found, ids: nodes.ids, class_ids, names: public_names }
}

// A table doesn't keep a value whose key is gone, so its edges to its values count as weak.
fn weaken_weak_maps(edit edges: Edges, tables: Map<Int, Table>, nodes: Nodes) {
  if tables.is_empty() { return }
  pair_names = BitSet.of(tables.keys().map(name => Size(name)))
  var kinds = List<EdgeKind>()
  edges.holds = edges.holds.filter_edges((from, edge) => {
    name = Int(edges.names[edge.index])
    kind = edges.kinds[edge.index]
    is_weak = kind == :internal
      and pair_names.has(name)
      and tables.get(name) is some(named)
      and is_table(nodes, from, named)
    if is_weak {
      edges.weak.push(WeakEdge { from: u32(from), to: u32(edge.target) })
    } else {
      edges.names[kinds.size] = u32(name)  // The names move up in step with the edges that stay.
      kinds.push(kind)
    }

    not is_weak
  })

  edges.names.truncate(kinds.size)
  edges.kinds = kinds
}

// Whether a node that has one of a pair's edges is the table, and not the key.
fn is_table(nodes: Nodes, node: Int, named: Table) -> Bool {
  match named {
    :with_id(id) => nodes.ids[node] == id
    :unnamed => nodes.kinds[node] == :array  // A key is never a backing store.
  }
}

inline fn ids_of_classes(nodes: Nodes, edges: Edges, meant: Meanings) -> Map<Text, Number> {
  is_prototype = classes.prototypes(
    nodes.ids.size, meant.prototype_names, edges.kinds, edges.names, edges.holds.targets,
  )
  classes.lowest_ids(meant.class_by_name, nodes.kinds, nodes.names, nodes.ids, is_prototype)
}

// They're found in the order of their names, which the heap mustn't remember.
fn in_node_order(engine_roots: Map<Int, EngineRoot>) -> Map<Int, EngineRoot> {
  Map.of(engine_roots.entry_list().sorted_by(root => root.key), root => (root.key, root.value))
}
