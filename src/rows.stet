// Reads a snapshot's nodes and edges, which are rows of numbers. A name here is only a position
// among the snapshot's strings, which come later.
import graph { Graph }
import ./damage { Damage }
import ./heap { EdgeKind, Kind, WeakEdge }
import ./layout { Layout }
import ./scanner { Number, Scanner, max_number }

pub data Nodes {
  kinds: List<Kind> = [],
  sizes: List<Size> = [],
  ids: List<Number> = [],
  names: List<u32> = [],
  edge_counts: List<u32> = [],
  synthetic_by_name: Map<Int, List<Int>> = Map(),
  last_name: Int = 0,
  total_size: Int = 0,
  total_edges: Int = 0,
}

pub data Edges {
  holds: Graph = Graph(),
  kinds: List<EdgeKind> = [],
  names: List<u32> = [],
  weak: List<WeakEdge> = [],
  last_name: Int = 0,
}

// Reads a list of numbers as rows, and says whether there were exactly `count` of them.
fn read_rows<S: Iterator of List<u8>, E>(
  edit input: Scanner<S>,
  width: Size,
  count: Size,
  add_row: fn([Number]) fails E,
) -> Bool {
  var rows = 0
  left_over = input.numbers(numbers => {
    whole_rows = numbers.size / width
    for row in 0..whole_rows { add_row(numbers[row * width..(row + 1) * width]) }
    numbers.remove_range(0, whole_rows * width)
    rows += whole_rows
  })

  rows == count and left_over.is_empty()
}

pub fn read_nodes<S: Iterator of List<u8>>(edit input: Scanner<S>, described: Layout) -> Nodes {
  var nodes = Nodes {}
  is_complete = read_rows(
    edit input,
    described.nodes.width,
    described.node_count,
    row => nodes.add_row(described, row),
  )
  if not is_complete { fail Damage.node_count }
  if nodes.total_edges != described.edge_count { fail Damage.edge_count }
  nodes
}

inline fn Nodes.add_row(edit self, described: Layout, row: [Number]) {
  // What goes into the heap comes from these three columns, and so not from a name or an id.
  claim if succeeds {
    @kinds == old @kinds + [described.kinds[row[described.nodes.kind]]]
      and @sizes == old @sizes + [row[described.nodes.size]]
      and @edge_counts == old @edge_counts + [u32(row[described.nodes.edge_count])]
  }

  columns = described.nodes
  kind = described.kinds.get(row[columns.kind]) else fail Damage.node_kind
  @total_size += row[columns.size]
  if @total_size > max_number { fail Damage.too_heavy }
  @total_edges += row[columns.edge_count]
  if @total_edges > described.edge_count { fail Damage.edge_count }

  name = row[columns.name]
  if kind == :synthetic { @synthetic_by_name.get_or_insert(name, []).push(@ids.size) }

  @last_name = max(@last_name, name)
  @kinds.push(kind)
  @sizes.push(row[columns.size])
  @ids.push(row[columns.id])
  @names.push(u32.of(name) else fail Damage.name)
  @edge_counts.push(u32(row[columns.edge_count]))
}

// The edges come in the order of their sources, and `edge_counts` says how many each has.
pub fn read_edges<S: Iterator of List<u8>>(
  edit input: Scanner<S>,
  described: Layout,
  edge_counts: [u32],
) -> Edges {
  var edges = Edges {}, remaining = edge_counts[0]
  is_complete = read_rows(edit input, described.edges.width, described.edge_count, row => {
    while remaining == 0 {
      edges.holds.end_node()
      remaining = edge_counts.get(edges.holds.node_count) else fail Damage.edge_count
    }

    remaining -= 1
    edges.add_row(described, row)
  })

  if not is_complete { fail Damage.edge_count }
  while edges.holds.node_count < described.node_count { edges.holds.end_node() }
  edges
}

// Adds an edge from the node that `holds` is building.
inline fn Edges.add_row(edit self, described: Layout, row: [Number]) {
  // Its kind and its target come from their own columns, and so not from its name or its index.
  spec to = row[described.edges.target] / described.nodes.width
  claim if succeeds {
    to < described.node_count and match described.edge_kinds[row[described.edges.kind]] {
      none => false
      some(:weak) => @weak == old @weak + [WeakEdge { from: u32(@holds.node_count), to: u32(to) }]
        and @holds.targets == old @holds.targets
        and @kinds == old @kinds
      some(kind) => @holds.targets == old @holds.targets + [u32(to)]
        and @kinds == old @kinds + [kind]
        and @weak == old @weak
    }
  }

  columns = described.edges
  some(some(kind)) = described.edge_kinds.get(row[columns.kind]) else fail Damage.edge_kind

  // A target is written as the position of its row's first number.
  target = row[columns.target] / described.nodes.width
  is_aligned = target * described.nodes.width == row[columns.target]
  if not is_aligned or target >= described.node_count { fail Damage.edge_target }

  // These two kinds have an index in place of a name.
  name =
    u32.of(if kind is :element | :hidden { 0 } else { row[columns.name] }) else fail Damage.name
  @last_name = max(@last_name, Int(name))
  if kind == :weak {
    return @weak.push(WeakEdge { from: u32(@holds.node_count), to: u32(target) })
  }

  @holds.add(target)
  @kinds.push(kind)
  @names.push(name)
}
