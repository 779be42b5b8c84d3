// Builds the small heap, which has a node for each place.
import graph { Graph }
import ./heap { EdgeKind, Heap, Kind, WeakEdge }
import ./places { Places }

pub data Small {
  heap: Heap,
  places: Places,
  counts: List<Size>,  // how many of the original's nodes each place has
}

pub fn Small.of(original: Heap, take placed: Places) -> Small {
  claim result.places == old placed

  // Each node weighs exactly what the nodes in its place weighed, and the total is unchanged.
  claim result.heap.sizes.size == result.places.roles.size
  claim every place in 0..result.heap.sizes.size {
    result.heap.sizes[place]
      == bytes_in(place, original.sizes, result.places.of_node, original.sizes.size)
  }

  claim result.heap.sizes.sum() == original.sizes.sum()

  edges = edges_between(original, placed)
  small = Heap {
    kinds: kinds_of(original, placed),
    sizes: weigh(original.sizes, placed.of_node, placed.roles.size),
    holds: Graph.of(edges, (edit graph, from) => for edge in from { graph.add(Int(edge.to)) }),
    edge_kinds: edges.flat_map(from => from.map(edge => edge.kind)),
    weak_edges: weak_edges_to_suspects(original, placed),
  }

  Small { heap: small, counts: count_nodes(placed), places: placed }
}

// The bytes of those among the first `node_count` nodes that are in `place`.
spec fn bytes_in(place: Int, sizes: [Size], place_of: [u32], node_count: Int) -> Int {
  if not (0 < node_count <= sizes.size and node_count <= place_of.size) { return 0 }
  last = node_count - 1
  bytes_in(place, sizes, place_of, last) + if place_of[last] == place { sizes[last] } else { 0 }
}

fn weigh(sizes: [Size], place_of: [u32], place_count: Size) -> List<Size> {
  require place_of.size == sizes.size
  claim result.size == place_count
  claim every place in 0..place_count {
    result[place] == bytes_in(place, sizes, place_of, sizes.size)
  }

  claim result.sum() == sizes.sum()

  var weights = List.filled(place_count, Size(0))
  for node, size in sizes { weights[place_of[node]] += size }

  weights
}

fn count_nodes(placed: Places) -> List<Size> {
  var counts = List.filled(placed.roles.size, Size(0))
  for place in placed.of_node { counts[place] += 1 }
  counts
}

// Viewers list an object under its name, so that's the kind that a stand-in gets.
fn kinds_of(original: Heap, placed: Places) -> List<Kind> {
  placed.roles.map(role => match role {
    :single(_, node) => original.kinds[node]
    :stand_in(_) => :object
  })
}

data Edge { to: u32, kind: EdgeKind }

// For each place, an edge to every other place that one of its nodes holds. A node that's shown
// keeps the kinds of its edges.
fn edges_between(original: Heap, placed: Places) -> List<List<Edge>> {
  is_single = placed.roles.map(role => role is :single(_, _))
  var edges = List.filled(placed.roles.size, Set<Edge>())
  for node, from in placed.of_node {
    first = original.holds.first_edge(node)
    for position, target in original.holds.successors(node) {
      to = placed.of_node[target]
      if to == from { continue }
      kind = if is_single[from] { original.edge_kinds[first + position] } else { :internal }
      edges[from].add(Edge { to, kind })
    }
  }

  edges.map(from => from.keys())
}

// Other weak edges explain nothing, since they keep nothing alive.
fn weak_edges_to_suspects(original: Heap, placed: Places) -> List<WeakEdge> {
  var edges = Set<WeakEdge>()
  for edge in original.weak_edges {
    to = placed.of_node[edge.to]
    if placed.roles[to] is :single(:suspect(_), _) {
      edges.add(WeakEdge { from: placed.of_node[edge.from], to })
    }
  }

  edges.keys()
}
