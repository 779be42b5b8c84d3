// Builds the small heap, which has a node for each place.
import graph { Graph }
import ./heap { EdgeKind, Heap, Kind, WeakEdge }
import ./places { Places }
import ./reach { has_edge }

pub data Small {
  heap: Heap,
  places: Places,
  counts: List<Size>,  // how many of the original's nodes each place has
}

pub fn Small.of(original: Heap, take placed: Places) -> Small {
  claim result.places == old placed and original.sizes.size == result.places.of_node.size

  // Each node weighs exactly what the nodes in its place weighed, and the total is unchanged.
  claim result.heap.sizes.size == result.places.roles.size
  claim every place in 0..result.heap.sizes.size {
    result.heap.sizes[place]
      == bytes_in(place, original.sizes, result.places.of_node, original.sizes.size)
  }

  claim result.heap.sizes.sum() == original.sizes.sum()

  // Each says how many nodes it replaces.
  claim result.counts.size == result.places.roles.size
  claim every place, count in result.counts {
    count == result.places.of_node.count(each => each == place)
  }

  // One place holds another exactly if one of its nodes held one of the other's.
  claim result.heap.holds.node_count == result.places.roles.size
  claim has_merged_edges(original.holds, result.places.of_node, result.heap.holds)

  edges = edges_between(original, placed)
  small = Heap {
    kinds: kinds_of(original, placed),
    sizes: weigh(original.sizes, placed.of_node, placed.roles.size),
    holds: graph_of(edges),
    edge_kinds: edges.flat_map(from => from.map(edge => edge.kind)),
    weak_edges: weak_edges_to_suspects(original, placed),
  }

  Small { heap: small, counts: count_nodes(placed), places: placed }
}

// Whether `small` joins just the places that the edges of `original` run between.
pub spec fn has_merged_edges(original: Graph, place_of: [u32], small: Graph) -> Bool {
  place_of.size == original.node_count
    and (every place in place_of { place < small.node_count })
    and every from in 0..small.node_count {
      every to in 0..small.node_count {
        has_edge(small, from, to) == (from != to and is_held_across(original, place_of, from, to))
      }
    }
}

// Whether a node in the place `from` has an edge to one in the place `to`.
pub spec fn is_held_across(holds: Graph, place_of: [u32], from: Int, to: Int) -> Bool {
  any node in 0..place_of.size {
    any target in 0..place_of.size {
      has_edge(holds, node, target) and place_of[node] == from and place_of[target] == to
    }
  }
}

// The bytes of those among the first `node_count` nodes that are in `place`.
pub spec fn bytes_in(place: Int, sizes: [Size], place_of: [u32], node_count: Int) -> Int {
  if not (0 < node_count <= sizes.size and node_count <= place_of.size) { return 0 }
  last = node_count - 1
  bytes_in(place, sizes, place_of, last) + if place_of[last] == place { sizes[last] } else { 0 }
}

fn weigh(sizes: [Size], place_of: [u32], place_count: Size) -> List<Size> {
  require place_of.size == sizes.size
  claim result.size == place_count
  claim every place in place_of { place < place_count }
  claim every place in 0..place_count {
    result[place] == bytes_in(place, sizes, place_of, sizes.size)
  }

  claim result.sum() == sizes.sum()

  var weights = List.filled(place_count, Size(0))
  for node, size in sizes { weights[place_of[node]] += size }

  weights
}

fn count_nodes(placed: Places) -> List<Size> {
  var counts = List.filled(placed.roles.size, Size(0))
  for place in placed.of_node { counts[place] += 1 }
  counts
}

// Viewers list an object under its name, so that's the kind that a stand-in gets.
fn kinds_of(original: Heap, placed: Places) -> List<Kind> {
  placed.roles.map(role => match role {
    :single(_, node) => original.kinds[node]
    :stand_in(_) => :object
  })
}

data Edge { to: u32, kind: EdgeKind }

spec fn has_edge_to(edges: Set<Edge>, to: u32) -> Bool {
  any kind: EdgeKind { edges.has(Edge { to, kind }) }
}

// Whether `edges` has all that it should for the edges of the first `node_count` nodes.
spec fn covers(edges: [Set<Edge>], holds: Graph, place_of: [u32], node_count: Int) -> Bool {
  node_count <= place_of.size and every node in 0..node_count {
    every target in 0..place_of.size {
      if has_edge(holds, node, target) and place_of[target] != place_of[node] {
        place_of[node] < edges.size and has_edge_to(edges[place_of[node]], place_of[target])
      }
    }
  }
}

spec fn invents_nothing(edges: [Set<Edge>], holds: Graph, place_of: [u32]) -> Bool {
  every from in 0..edges.size {
    every edge: Edge {
      if edges[from].has(edge) {
        edge.to != from and is_held_across(holds, place_of, from, edge.to)
      }
    }
  }
}

// For each place, an edge to every other place that one of its nodes holds. A node that's shown
// keeps the kinds of its edges.
fn edges_between(original: Heap, placed: Places) -> List<List<Edge>> {
  require placed.of_node.size == original.node_count()
  claim result.size == placed.roles.size
  claim every from in 0..result.size {
    every edge in result[from] {
      edge.to != from and is_held_across(original.holds, placed.of_node, from, edge.to)
    }
  }

  claim every from in 0..result.size {
    every to: u32 {
      if to != from and is_held_across(original.holds, placed.of_node, from, to) {
        any edge in result[from] { edge.to == to }
      }
    }
  }

  is_single = placed.roles.map(role => role is :single(_, _))
  var edges = List.filled(placed.roles.size, Set<Edge>())
  for node, from in placed.of_node {
    invariant covers(edges, original.holds, placed.of_node, node)
    invariant invents_nothing(edges, original.holds, placed.of_node)

    first = original.holds.first_edge(node)
    targets = original.holds.successors(node)
    for position, target in targets {
      invariant covers(edges, original.holds, placed.of_node, node)
      invariant invents_nothing(edges, original.holds, placed.of_node)
      invariant every done in targets[..position] {
        done < placed.of_node.size
          and (placed.of_node[done] == from
            or (from < edges.size and has_edge_to(edges[from], placed.of_node[done])))
      }

      to = placed.of_node[target]
      if to == from { continue }
      kind = if is_single[from] { original.edge_kinds[first + position] } else { :internal }
      prove has_edge(original.holds, node, target)
      edges[from].add(Edge { to, kind })
    }
  }

  edges.map(from => from.keys())
}

fn graph_of(edges: [List<Edge>]) -> Graph {
  claim result.node_count == edges.size
  claim every from in 0..edges.size {
    every to in 0..edges.size {
      has_edge(result, from, to) == any edge in edges[from] { edge.to == to }
    }
  }

  targets = edges.map(from => from.map(edge => edge.to))
  built = Graph.of_u32_lists(targets)
  prove every from in 0..edges.size { built.successors(from) == targets[from] }

  built
}

// Other weak edges explain nothing, since they keep nothing alive.
fn weak_edges_to_suspects(original: Heap, placed: Places) -> List<WeakEdge> {
  var edges = Set<WeakEdge>()
  for edge in original.weak_edges {
    to = placed.of_node[edge.to]
    if placed.roles[to] is :single(:suspect(_), _) {
      edges.add(WeakEdge { from: placed.of_node[edge.from], to })
    }
  }

  edges.keys()
}
