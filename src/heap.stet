// A heap with no contents: what kind each node is, what it weighs and what it refers to. Everything
// that's shared is worked out from a Heap, so never give it a field for a name, a value or an id.
import graph { Graph }

// The node that a collection starts from.
pub const entry = 0

// `v8_name` is the format's word for the kind, and `noun` is ours.
pub table Kind | v8_name: Str          | noun: Str {
  hidden       | "hidden"              | "engine object"
  array        | "array"               | "backing store"
  string       | "string"              | "string"
  object       | "object"              | "object"
  code         | "code"                | "compiled code"
  closure      | "closure"             | "closure"
  regexp       | "regexp"              | "regular expression"
  number       | "number"              | "boxed number"
  native       | "native"              | "native object"
  synthetic    | "synthetic"           | "synthetic node"
  joined       | "concatenated string" | "joined string"
  sliced       | "sliced string"       | "sliced string"
  symbol       | "symbol"              | "symbol"
  bigint       | "bigint"              | "big integer"
  shape        | "object shape"        | "object shape"
}

// The cases have the format's names. Every kind but `weak` keeps its target alive.
pub type EdgeKind = context | element | property | internal | hidden | shortcut | weak

// The roots of V8's own that say something about a leak.
pub table EngineRoot | v8_name: Str          | noun: Str {
  collector          | "(GC roots)"          | "collector"
  stack              | "(Stack roots)"       | "call stack"
  handle_scope       | "(Handle scope)"      | "local handles"
  global_handles     | "(Global handles)"    | "persistent handles"
  eternal_handles    | "(Eternal handles)"   | "eternal handles"
  traced_handles     | "(Traced handles)"    | "traced handles"
  microtasks         | "(Micro tasks)"       | "microtask queue"
  compilation_cache  | "(Compilation cache)" | "compilation cache"
  debugger           | "(Debugger)"          | "debugger"
}

pub data WeakEdge { from: u32, to: u32 }

pub data Heap {
  kinds: List<Kind>,
  sizes: List<Size>,
  holds: Graph,                // the edges that keep their targets alive
  edge_kinds: List<EdgeKind>,  // one for each of `holds.targets`
  weak_edges: List<WeakEdge>,
  engine_roots: Map<Int, EngineRoot> = Map(),
} where holds.node_count > entry

pub fn Heap.node_count(self) -> Size { @holds.node_count }

// The entry, whatever it holds, and the synthetic nodes that synthetic roots hold, in order.
pub fn Heap.roots(self) -> List<Int> {
  var is_root = List.filled(@node_count(), false)
  roots = @holds.mark_reached(edit is_root, [entry], (from, to) => {
    from == entry or (@kinds[from] == :synthetic and @kinds[to] == :synthetic)
  })

  roots.map(root => Int(root)).sorted()
}

// Says which nodes survive a collection once every reference to `released` is gone.
pub fn Heap.survivors(self, released: Int? = none) -> List<Bool> {
  if released == entry { return List.filled(@node_count(), false) }
  @holds.reached_along([entry], (_, to) => released != to)
}

// The total size of the nodes that are marked.
pub fn Heap.bytes_of(self, is_marked: [Bool]) -> Int {
  var total = 0
  for node, size in @sizes { total += size * Int(is_marked[node]) }
  total
}
