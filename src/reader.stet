// Reads a V8 heap snapshot. This is the only module that sees its strings, and it keeps none.
import bitset { BitSet }
import json
import ./classes
import ./damage { Damage }
import ./heap { EdgeKind, EngineRoot, Heap, WeakEdge }
import ./layout { Layout }
import ./names { Names }
import ./rows { Edges, Nodes, read_edges, read_nodes }
import ./scanner { Number, Scanner }
import ./words { Code, Words }

// The ids are V8's stand-in for addresses. They're kept apart from the heap, to find suspects by.
// There are names only if there were public words to look for.
pub data Snapshot {
  heap: Heap,
  ids: List<Number>,
  class_ids: Map<Text, Number>,  // the id that each class stands for, of those that were wanted
  names: Names?,
}

// The members that we need, in the order that V8 writes them.
type Member = snapshot | nodes | edges | strings

// What the name of a WeakMap pair's edges says about the map's table.
type Table = with_id(Int) | unnamed

// What the strings say about the heap's structure, and which are public names or wanted classes.
type Meanings {
  engine_roots: Map<Int, EngineRoot> = Map(),
  weak_map_tables: Map<Int, Table> = Map(),  // by the name of a pair's edges
  codes: List<Code> = [],                    // one for each string, if there are public words
  classes: Map<Int, Text> = Map(),           // by the string that spells each
  prototype_names: BitSet = BitSet(),        // the strings that name an edge to a prototype
}

pub fn read<S: Iterator of List<u8>>(
  take source: S,
  take public: Words? = none,
  wanted_classes: Set<Text> = Set(),
) -> Snapshot {
  var input = scanner.over(source)
  input.pass('{', "a JSON object")
  find_member(edit input, :snapshot)
  var header = List<u8>()
  input.any_value(piece => header.extend(piece))
  described = Layout.parse(header)

  find_next_member(edit input, :nodes)
  nodes = read_nodes(edit input, described)
  find_next_member(edit input, :edges)
  var edges = read_edges(edit input, described, nodes.edge_counts)
  find_next_member(edit input, :strings)
  last_name = max(nodes.last_name, edges.last_name)
  meanings = read_strings(edit input, nodes.synthetic_by_name, last_name, public, wanted_classes)

  if has_more_members(edit input) and skip_to_member(edit input) is not none {
    fail Damage.out_of_order
  }

  input.finish()

  weaken_weak_maps(edit edges, meanings.weak_map_tables, nodes)
  is_prototype = classes.prototypes(
    nodes.ids.size, meanings.prototype_names, edges.kinds, edges.names, edges.holds.targets,
  )
  class_ids =
    classes.lowest_ids(meanings.classes, nodes.kinds, nodes.names, nodes.ids, is_prototype)
  found = Heap {
    kinds: nodes.kinds,
    sizes: nodes.sizes,
    holds: edges.holds,
    edge_kinds: edges.kinds,
    weak_edges: edges.weak,
    engine_roots: in_node_order(meanings.engine_roots),
  }

  known = take public else return Snapshot { heap: found, ids: nodes.ids, class_ids, names: none }
  public_names = Names.of(known, meanings.codes, found, nodes.names, edges.names)
  Snapshot { heap: found, ids: nodes.ids, class_ids, names: public_names }
}

// They're found in the order of their names, which the heap mustn't remember.
fn in_node_order(engine_roots: Map<Int, EngineRoot>) -> Map<Int, EngineRoot> {
  Map.of(engine_roots.entry_list().sorted_by(root => root.key), root => (root.key, root.value))
}

// Passes over members such as allocation traces, up to the value of one that we need.
fn skip_to_member<S: Iterator of List<u8>>(edit input: Scanner<S>) -> Member? {
  var name = List<u8>()
  loop {
    input.string(edit name)
    input.pass(':', "a colon")
    if Member.all.first_where(member => member.name.bytes == name) is some(member) { return member }
    input.any_value(_ => {})
    if not has_more_members(edit input) { return none }
  }
}

// Passes the comma after a member, or else the end of the snapshot.
fn has_more_members<S: Iterator of List<u8>>(edit input: Scanner<S>) -> Bool {
  if input.accept(',') { return true }
  input.pass('}', "the rest of the snapshot")
  false
}

fn find_member<S: Iterator of List<u8>>(edit input: Scanner<S>, member: Member) {
  if skip_to_member(edit input) != member { fail Damage.out_of_order }
}

fn find_next_member<S: Iterator of List<u8>>(edit input: Scanner<S>, member: Member) {
  if not has_more_members(edit input) { fail Damage.out_of_order }
  find_member(edit input, member)
}

fn read_strings<S: Iterator of List<u8>>(
  edit input: Scanner<S>,
  synthetic_by_name: Map<Int, List<Int>>,
  last_name: Int,
  public: Words?,
  wanted_classes: Set<Text>,
) -> Meanings {
  var meanings = Meanings {}, text = List<u8>(), index = 0
  input.list(item => {
    item.string(edit text)
    if weak_map_table(text) is some(found) { meanings.weak_map_tables[index] = found }
    if synthetic_by_name.get(index) is some(named)
        and EngineRoot.all.first_where(root => root.v8_name.bytes == text) is some(root) {
      for node in named { meanings.engine_roots[node] = root }
    }

    if public is not none or not wanted_classes.is_empty() {
      with_decoded(text, name => {
        if public is some(known) { meanings.codes.push(known.code_of(name)) }
        if wanted_classes.has(name) { meanings.classes[index] = name }
        if classes.names_a_prototype(name) { meanings.prototype_names.add(index) }
      })
    }

    index += 1
  })

  if last_name >= index { fail Damage.name }
  meanings
}

// `written` is a string that the scanner has checked, escapes and all.
fn with_decoded(written: [u8], use_text: fn(Str)) {
  text = written.utf8() else panic("the scanner checked the encoding")
  if not text.has('\\') { return use_text(text) }
  use_text(json.unquote("\"{text}\"") else panic("the scanner checked the escapes"))
}

// V8 gives a WeakMap's value an edge from its key and one from the map's table. Both have a name
// that ends with the table's id. But the name quotes the key and the value, and if that makes it
// too long, V8 writes one of its two formats without filling it in.
fn weak_map_table(name: [u8]) -> Table? {
  if name == "%d / %s" or name.ends_with(" pair in WeakMap (table @%u)") { return :unnamed }
  (before, id) = (try name.strip_suffix(")")).cut_last('@')
  if not before.ends_with(" pair in WeakMap (table ") { return none }
  :with_id(try (try id).parse_digits(10))
}

// Whether a node that has one of a pair's edges is the table, and not the key.
fn is_table(nodes: Nodes, node: Int, named: Table) -> Bool {
  match named {
    :with_id(id) => nodes.ids[node] == id
    :unnamed => nodes.kinds[node] == :array  // A key is never a backing store.
  }
}

// A table doesn't keep a value whose key is gone, so its edges to its values count as weak.
fn weaken_weak_maps(edit edges: Edges, tables: Map<Int, Table>, nodes: Nodes) {
  if tables.is_empty() { return }
  pair_names = BitSet.of(tables.keys().map(name => Size(name)))
  var kinds = List<EdgeKind>()
  edges.holds = edges.holds.filter_edges((from, edge) => {
    name = Int(edges.names[edge.index])
    kind = edges.kinds[edge.index]
    is_weak = kind == :internal
      and pair_names.has(name)
      and tables.get(name) is some(named)
      and is_table(nodes, from, named)
    if is_weak {
      edges.weak.push(WeakEdge { from: u32(from), to: u32(edge.target) })
    } else {
      edges.names[kinds.size] = u32(name)  // The names move up in step with the edges that stay.
      kinds.push(kind)
    }

    not is_weak
  })

  edges.names.truncate(kinds.size)
  edges.kinds = kinds
}
