// What it means for one node to reach another. This is only for claims, and none of it runs.
import graph { Graph }

pub spec fn has_edge(holds: Graph, from: Int, to: Int) -> Bool {
  opaque

  claim if result { 0 <= from < holds.node_count and 0 <= to < holds.node_count }

  0 <= to < holds.node_count and holds.has_edge(from, u32(to))
}

spec data Path { nodes: List<Int> }

spec fn is_path(holds: Graph, stops: [Int], nodes: [Int], from: Int, to: Int) -> Bool {
  nodes.size > 0
    and nodes[0] == from
    and nodes[nodes.size - 1] == to
    and (every step in 1..nodes.size { has_edge(holds, nodes[step - 1], nodes[step]) })
    and (every step in 1..nodes.size - 1 { not stops.has(nodes[step]) })
}

// Whether there's a path from `from` to `to` with none of `stops` between its ends.
pub spec fn leads_to(holds: Graph, stops: [Int], from: Int, to: Int) -> Bool {
  opaque

  any path: Path { is_path(holds, stops, path.nodes, from, to) }
}

proof fn by_path(holds: Graph, stops: [Int], path: Path, from: Int, to: Int) {
  require is_path(holds, stops, path.nodes, from, to)
  claim leads_to(holds, stops, from, to)
}

pub proof fn leads_to_itself(holds: Graph, stops: [Int], node: Int) {
  claim leads_to(holds, stops, node, node)

  by_path(holds, stops, Path { nodes: [node] }, node, node)
}

pub proof fn leads_by_edge(holds: Graph, stops: [Int], from: Int, to: Int) {
  require has_edge(holds, from, to)
  claim leads_to(holds, stops, from, to)

  by_path(holds, stops, Path { nodes: [from, to] }, from, to)
}

pub proof fn leads_through(holds: Graph, stops: [Int], from: Int, middle: Int, to: Int) {
  require leads_to(holds, stops, from, middle), leads_to(holds, stops, middle, to)
  require middle == from or middle == to or not stops.has(middle)
  claim leads_to(holds, stops, from, to)

  if middle == from or middle == to { return }
  prove every first: Path {
    every second: Path {
      if is_path(holds, stops, first.nodes, from, middle)
          and is_path(holds, stops, second.nodes, middle, to) {
        leads_to(holds, stops, from, to)
      }
    }
  } by {
    by_path(holds, stops, Path { nodes: first.nodes + second.nodes[1..] }, from, to)
  }
}

pub proof fn leads_with_fewer_stops(holds: Graph, stops: [Int], fewer: [Int], from: Int, to: Int) {
  require leads_to(holds, stops, from, to), every stop in fewer { stops.has(stop) }
  claim leads_to(holds, fewer, from, to)
}

// Induction along a path: what's true at its start, and is passed on by each edge that it could
// take, is true at its end.
pub proof fn along_path(holds: Graph, stops: [Int], from: Int, to: Int, is_true: fn(Int) -> Bool) {
  require leads_to(holds, stops, from, to), is_true(from)
  require every near in 0..holds.node_count {
    every far in 0..holds.node_count {
      if has_edge(holds, near, far) and is_true(near) and (near == from or not stops.has(near)) {
        is_true(far)
      }
    }
  }

  claim is_true(to)

  prove every path: Path {
    if is_path(holds, stops, path.nodes, from, to) { is_true(to) }
  } by {
    prove every step in 0..path.nodes.size { is_true(path.nodes[step]) }
  }
}
