// Reads a V8 heap snapshot. It leaves the strings to `meanings`, which keeps none.
import bitset { BitSet }
import ./classes
import ./damage { Damage }
import ./heap { EdgeKind, EngineRoot, Heap, WeakEdge }
import ./layout { Layout }
import ./meanings { Sought, Table, read_strings }
import ./names { Names }
import ./rows { Edges, Nodes, read_edges, read_nodes }
import ./scanner { Number, Scanner }
import ./words { Words }

// The ids are V8's stand-in for addresses. They're kept apart from the heap, to find suspects by.
// There are names only if there were public words to look for.
pub data Snapshot {
  heap: Heap,
  ids: List<Number>,
  class_ids: Map<Text, Number>,  // the id that each class stands for, of those that were wanted
  names: Names?,
}

// The members that we need, in the order that V8 writes them.
type Member = snapshot | nodes | edges | strings

pub fn read<S: Iterator of List<u8>>(
  take source: S,
  take public: Words? = none,
  wanted_classes: Set<Text> = Set(),
) -> Snapshot {
  var input = scanner.over(source)
  input.pass('{', "a JSON object")
  find_member(edit input, :snapshot)
  var header = List<u8>()
  input.any_value(piece => header.extend(piece))
  described = Layout.parse(header)

  find_next_member(edit input, :nodes)
  nodes = read_nodes(edit input, described)
  find_next_member(edit input, :edges)
  var edges = read_edges(edit input, described, nodes.edge_counts)
  find_next_member(edit input, :strings)
  sought = Sought {
    synthetic_by_name: nodes.synthetic_by_name,
    public_words: public,
    classes: wanted_classes,
  }

  meanings = read_strings(edit input, sought)
  if max(nodes.last_name, edges.last_name) >= meanings.string_count { fail Damage.name }

  if has_more_members(edit input) and skip_to_member(edit input) is not none {
    fail Damage.out_of_order
  }

  input.finish()

  weaken_weak_maps(edit edges, meanings.weak_map_tables, nodes)
  is_prototype = classes.prototypes(
    nodes.ids.size, meanings.prototype_names, edges.kinds, edges.names, edges.holds.targets,
  )
  class_ids =
    classes.lowest_ids(meanings.classes, nodes.kinds, nodes.names, nodes.ids, is_prototype)
  found = Heap {
    kinds: nodes.kinds,
    sizes: nodes.sizes,
    holds: edges.holds,
    edge_kinds: edges.kinds,
    weak_edges: edges.weak,
    engine_roots: in_node_order(meanings.engine_roots),
  }

  known = take public else return Snapshot { heap: found, ids: nodes.ids, class_ids, names: none }
  public_names = Names.of(known, meanings.codes, found, nodes.names, edges.names)
  Snapshot { heap: found, ids: nodes.ids, class_ids, names: public_names }
}

// They're found in the order of their names, which the heap mustn't remember.
fn in_node_order(engine_roots: Map<Int, EngineRoot>) -> Map<Int, EngineRoot> {
  Map.of(engine_roots.entry_list().sorted_by(root => root.key), root => (root.key, root.value))
}

// Passes over members such as allocation traces, up to the value of one that we need.
fn skip_to_member<S: Iterator of List<u8>>(edit input: Scanner<S>) -> Member? {
  var name = List<u8>()
  loop {
    input.string(edit name)
    input.pass(':', "a colon")
    if Member.all.first_where(member => member.name.bytes == name) is some(member) { return member }
    input.any_value(_ => {})
    if not has_more_members(edit input) { return none }
  }
}

// Passes the comma after a member, or else the end of the snapshot.
fn has_more_members<S: Iterator of List<u8>>(edit input: Scanner<S>) -> Bool {
  if input.accept(',') { return true }
  input.pass('}', "the rest of the snapshot")
  false
}

fn find_member<S: Iterator of List<u8>>(edit input: Scanner<S>, member: Member) {
  if skip_to_member(edit input) != member { fail Damage.out_of_order }
}

fn find_next_member<S: Iterator of List<u8>>(edit input: Scanner<S>, member: Member) {
  if not has_more_members(edit input) { fail Damage.out_of_order }
  find_member(edit input, member)
}

// Whether a node that has one of a pair's edges is the table, and not the key.
fn is_table(nodes: Nodes, node: Int, named: Table) -> Bool {
  match named {
    :with_id(id) => nodes.ids[node] == id
    :unnamed => nodes.kinds[node] == :array  // A key is never a backing store.
  }
}

// A table doesn't keep a value whose key is gone, so its edges to its values count as weak.
fn weaken_weak_maps(edit edges: Edges, tables: Map<Int, Table>, nodes: Nodes) {
  if tables.is_empty() { return }
  pair_names = BitSet.of(tables.keys().map(name => Size(name)))
  var kinds = List<EdgeKind>()
  edges.holds = edges.holds.filter_edges((from, edge) => {
    name = Int(edges.names[edge.index])
    kind = edges.kinds[edge.index]
    is_weak = kind == :internal
      and pair_names.has(name)
      and tables.get(name) is some(named)
      and is_table(nodes, from, named)
    if is_weak {
      edges.weak.push(WeakEdge { from: u32(from), to: u32(edge.target) })
    } else {
      edges.names[kinds.size] = u32(name)  // The names move up in step with the edges that stay.
      kinds.push(kind)
    }

    not is_weak
  })

  edges.names.truncate(kinds.size)
  edges.kinds = kinds
}
