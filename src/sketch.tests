// Heaps for tests, as plain lists, and a slow collector that shares nothing with the program.
import graph { Graph }
import random
import ./heap { EdgeKind, Heap, Kind, WeakEdge }

pub data Link { from: Int, to: Int, kind: EdgeKind = :property }
pub data Sketch { kinds: List<Kind>, sizes: List<Size>, links: List<Link> }

// Node 0 is the entry, and the others are objects. Node n weighs 10 * n bytes.
pub fn Sketch.of(node_count: Size, edges: [(Int, Int)], weak: [(Int, Int)] = []) -> Sketch {
  Sketch {
    kinds: List.filled_by(node_count, node => if node == 0 { Kind.synthetic } else { :object }),
    sizes: List.filled_by(node_count, node => Size(10 * node)),
    links: edges.map(((from, to)) => Link { from, to })
      + weak.map(((from, to)) => Link { from, to, kind: :weak }),
  }
}

// The edges that lead from `first` to `last` through each node between them.
pub fn chain(first: Int, last: Int) -> List<(Int, Int)> {
  List.filled_by(last - first, step => (first + step, first + step + 1))
}

// A heap of up to 40 nodes, with long chains, cycles, garbage, weak edges and several roots.
pub fn Sketch.random(seed: u64) -> Sketch {
  var rng = random.new(seed), links = List<Link>()
  count = 2 + rng.below(39)
  branching = rng.below(6)
  for to in 1..count {
    from = if rng.below(10) < branching { rng.below(to) } else { to - 1 }
    if rng.below(25) > 0 { links.push(Link { from, to }) }
  }

  for _ in 0..rng.below(1 + count * rng.below(4) / 2) {
    kind = EdgeKind.all[rng.below(EdgeKind.all.size)]
    links.push(Link { from: rng.below(count), to: rng.below(count), kind })
  }

  kinds = List.filled_by(count, node => {
    if node == 0 or rng.below(node) == 0 { :synthetic } else { Kind.all[rng.below(Kind.all.size)] }
  })

  Sketch { kinds, sizes: List.filled_by(count, _ => Size(rng.below(1000))), links }
}

// A row of cells that are all alike, with a root at each end. A cell has up to three nodes, which
// are linked at random to each other and to those of the cells on either side. So it may be a list
// that's linked both ways, a ladder or a braid.
pub fn Sketch.random_row(seed: u64, cell_count: Size) -> Sketch {
  var rng = random.new(seed)
  width = 1 + rng.below(3)
  last = width * cell_count
  var edges: List<(Int, Int)> = [(0, 1), (0, last)]
  for _ in 0..width * (2 + rng.below(3)) {
    from = 1 + rng.below(width)
    to = 1 + rng.below(3 * width) - width
    for shift in 0..last by width {
      if 1 <= to + shift <= last { edges.push((from + shift, to + shift)) }
    }
  }

  Sketch.of(Size(last + 1), edges)
}

// One to three different nodes.
pub fn Sketch.random_suspects(self, seed: u64) -> List<Int> {
  var rng = random.new(~seed), suspects = List<Int>()
  for _ in 0..=rng.below(3) { suspects.push_unique(rng.below(@sizes.size)) }
  suspects
}

pub fn Sketch.heap(self) -> Heap {
  strong = @links.filter(link => link.kind != :weak).sorted_by(link => link.from)
  Heap {
    kinds: @kinds,
    sizes: @sizes,
    holds: Graph.from_edges(@sizes.size, strong.map(link => (link.from, link.to)))
      else panic("a link leaves the sketch"),
    edge_kinds: strong.map(link => link.kind),
    weak_edges: @links
      .filter(link => link.kind == :weak)
      .map(link => WeakEdge { from: u32(link.from), to: u32(link.to) }),
  }
}

pub fn Sketch.holds(self, from: Int, to: Int) -> Bool {
  @links.any(link => link.from == from and link.to == to and link.kind != :weak)
}

// What `start` keeps alive without the nodes in `released`.
pub fn Sketch.kept_by(self, start: Int, released: [Int] = []) -> List<Bool> {
  var is_kept = List.filled(@sizes.size, false)
  is_kept[start] = not released.has(start)
  loop {
    before = copy is_kept
    for link in @links {
      if is_kept[link.from] and link.kind != :weak and not released.has(link.to) {
        is_kept[link.to] = true
      }
    }

    if is_kept == before { return is_kept }
  }
}

pub fn Sketch.from_heap(built: Heap) -> Sketch {
  var links = List<Link>()
  for from, targets in built.holds.to_lists() {
    for to in targets {
      links.push(Link { from, to, kind: built.edge_kinds[links.size] })
    }
  }

  for edge in built.weak_edges {
    links.push(Link { from: Int(edge.from), to: Int(edge.to), kind: :weak })
  }

  Sketch { kinds: built.kinds, sizes: built.sizes, links }
}
