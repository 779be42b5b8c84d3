// Groups the nodes that lead to each other without passing a landmark, by Tarjan's algorithm.
// lib/graph has this too, but doesn't prove it, and every merge that we make depends on it.
import graph { Graph }
import ./reach { has_edge, leads_by_edge, leads_through, leads_to, leads_to_itself }

// Each landmark is a component by itself, and its label is its position in the list of them.
pub data Components {
  count: Size,
  labels: List<u32>,  // for each node
  order: List<u32>,   // the nodes that aren't landmarks, by rising label
}

// Whether the nodes of each component lead to each other, `order` misses none, and no edge leads to
// a higher label unless it starts at a landmark.
pub spec fn Components.are_of(self, holds: Graph, landmarks: [Int]) -> Bool {
  @labels.size == holds.node_count
    and landmarks.size <= @count
    and (every node, label in @labels {
      label < @count
        and (label < landmarks.size) == landmarks.has(node)
        and (if label < landmarks.size { landmarks[label] == node } else { @order.has(u32(node)) })
    })
    and (every node in @order { node < @labels.size and @labels[node] >= landmarks.size })
    and (every later in 0..@order.size {
      every turn in 0..later { @labels[@order[turn]] <= @labels[@order[later]] }
    })
    and every from in 0..@labels.size {
      every to in 0..@labels.size {
        (if @labels[from] == @labels[to] { leads_to(holds, landmarks, from, to) })
          and (if has_edge(holds, from, to) and @labels[from] >= landmarks.size {
            @labels[to] <= @labels[from]
          })
      }
    }
}

pub fn Components.of(holds: Graph, landmarks: [Int]) -> Components {
  claim result.are_of(holds, landmarks)

  var search = Search(holds, landmarks)
  for start in 0..holds.node_count {
    invariant search.visits.is_empty()
    invariant every node in 0..start { search.marks[node] != unseen }

    if search.marks[start] != unseen { continue }
    search.enter(start)
    while not search.visits.is_empty() {
      invariant identical(search.holds, holds) and search.landmarks == landmarks

      search.step()
    }
  }

  Search { marks, order, count, .. } = take search
  var labels = marks
  for edit label in labels { label -= closed }
  Components { count, labels, order }
}

// A node's mark is its position in `open`, then `closed` plus its label. So marks only rise once
// they're set, and the least mark that a node's edges lead to is an open one if any is.
const closed: u32 = 1 << 30
const unseen: u32 = 0xffff_ffff

type Position = u32 where it < closed

// A node whose edges are being followed. `low` is the earliest open node that it has led to.
data Visit { position: Position, low: Position, next_edge: u32 }

type Search {
  holds: read Graph,
  landmarks: [Int],
  marks: List<u32>,
  count: Size,
  open: List<u32> = [],  // the nodes that have been seen, and have no component yet
  visits: List<Visit> = [],
  order: List<u32> = [],
}
  // The marks agree with `open`, `landmarks` and `order`.
  claim @marks.size == @holds.node_count and @landmarks.size <= @count and closed + @count <= unseen
  claim @open.size <= closed
    and every position, node in @open { node < @marks.size and @marks[node] == position }
  claim every node, mark in @marks {
    (if mark < closed { mark < @open.size and @open[mark] == node })
      and (mark < closed + @count or mark == unseen)
  }
  claim every node, mark in @marks {
    (closed <= mark < closed + @landmarks.size) == @landmarks.has(node)
      and (if closed <= mark < closed + @landmarks.size { @landmarks[mark - closed] == node })
  }
  claim every node, mark in @marks {
    if closed + @landmarks.size <= mark < unseen { @order.has(u32(node)) }
  }
  claim every node in @order {
    node < @marks.size and closed + @landmarks.size <= @marks[node] < unseen
  }
  claim every later in 0..@order.size {
    every turn in 0..later { @marks[@order[turn]] <= @marks[@order[later]] }
  }
  // A closed component's nodes lead to each other, and otherwise only to components closed earlier.
  claim every from in 0..@marks.size {
    every to in 0..@marks.size {
      if closed <= @marks[from] < unseen and @marks[from] == @marks[to] {
        leads_to(@holds, @landmarks, from, to)
      }
    }
  }
  claim every from in 0..@marks.size {
    every to in 0..@marks.size {
      if closed + @landmarks.size <= @marks[from] < unseen and has_edge(@holds, from, to) {
        closed <= @marks[to] <= @marks[from]
      }
    }
  }
  // Each open node leads to all the later ones.
  claim every later in 0..@open.size {
    every position in 0..=later { leads_to(@holds, @landmarks, @open[position], @open[later]) }
  }
  // The visits divide up the open nodes. Each has its own node, and then those of finished visits.
  claim if @visits.is_empty() { @open.is_empty() } else { @visits[0].position == 0 }
  claim every visit in @visits { visit.low <= visit.position < @open.size }
  claim every later in 0..@visits.size {
    every depth in 0..later { @visits[depth].position < @visits[later].position }
  }
  // A visit's node leads back to `low`, and the others that it has lead back to its node.
  claim every visit in @visits {
    leads_to(@holds, @landmarks, @open[visit.position], @open[visit.low])
  }
  claim every depth, visit in @visits {
    every position in visit.position..end_of(@visits, depth, @open.size) {
      leads_to(@holds, @landmarks, @open[position], @open[visit.position])
    }
  }
  // None of the edges that they've followed leads back any further than `low`.
  claim every depth, visit in @visits {
    every position in visit.position + 1..end_of(@visits, depth, @open.size) {
      every to in 0..@marks.size {
        if has_edge(@holds, @open[position], to) { visit.low <= @marks[to] < unseen }
      }
    }
  }
  claim every visit in @visits {
    @holds.first_edge(@open[visit.position]) <= visit.next_edge <= @holds.targets.size
      and every edge in @holds.first_edge(@open[visit.position])..visit.next_edge {
        @holds.targets[edge] < @marks.size and visit.low <= @marks[@holds.targets[edge]] < unseen
      }
  }
  // A node that has been seen stays so.
  claim every method {
    identical(@holds, old @holds)
      and @landmarks == old @landmarks
      and every node, mark in old @marks { mark == unseen or @marks[node] != unseen }
  }

// Where the open nodes that belong to a visit end.
spec fn end_of(visits: [Visit], depth: Int, open_count: Int) -> Int {
  if 0 <= depth + 1 < visits.size { visits[depth + 1].position } else { open_count }
}

fn Search.new(holds: Graph, landmarks: [Int]) -> Search {
  require landmarks.size <= holds.node_count
  claim identical(result.holds, holds)
    and result.landmarks == landmarks
    and result.visits.is_empty()

  var marks = List.filled(holds.node_count, unseen)
  for position, landmark in landmarks { marks[landmark] = closed + u32(position) }

  prove every node in 0..marks.size { leads_to(holds, landmarks, node, node) } by {
    leads_to_itself(holds, landmarks, node)
  }

  Search { holds, landmarks, marks, count: landmarks.size }
}

// The node of the latest visit.
spec fn Search.current(self) -> Int {
  if @visits.last() is some(visit) and @open.get(visit.position) is some(node) { node } else { -1 }
}

spec fn Search.has_followed_every_edge(self) -> Bool {
  @visits.last() is some(visit) and every to in 0..@marks.size {
    if has_edge(@holds, @current(), to) { visit.low <= @marks[to] < unseen }
  }
}

inline fn Search.step(edit self) {
  visit = @visits[@visits.size - 1]
  node = @open[visit.position]
  if visit.next_edge < @holds.first_edge(Int(node) + 1) {
    target = @holds.targets[visit.next_edge]

    // The edge to a new node is taken again once that node's visit is over.
    if @marks[target] == unseen { @enter(target) } else { @pass_edge() }
  } else if visit.low == visit.position {
    @close_component()
  } else {
    @return_to_parent()
  }
}

inline fn Search.enter(edit self, node: Size) {
  proved require node < @marks.size and @marks[node] == unseen
  proved require @visits.is_empty() or has_edge(@holds, @current(), node)
  claim @marks[node] != unseen

  proof leads_to_itself(@holds, @landmarks, node)

  // The open nodes all lead to the current one, and so to this.
  prove every earlier in @open { leads_to(@holds, @landmarks, earlier, node) } by {
    leads_by_edge(@holds, @landmarks, @current(), node)
    leads_through(@holds, @landmarks, earlier, @current(), node)
  }

  position = Position(@open.size)
  visit = Visit { position, low: position, next_edge: u32(@holds.first_edge(node)) }
  @marks[node] = position
  @open.push(u32(node))
  @visits.push(visit)
}

inline fn Search.pass_edge(edit self) {
  proved require @visits.last() is some(visit)
    and visit.next_edge < @holds.first_edge(@current() + 1)
    and @holds.targets.get(visit.next_edge) is some(target)
    and target < @marks.size
    and @marks[target] != unseen

  last = @visits.size - 1
  target = @holds.targets[@visits[last].next_edge]
  proof leads_by_edge(@holds, @landmarks, @current(), target)
  @visits[last].low = min(@visits[last].low, @marks[target])
  @visits[last].next_edge += 1
}

// The node leads to an earlier open one, so it and those after it are in its parent's component.
inline fn Search.return_to_parent(edit self) {
  proved require @has_followed_every_edge()
    and @visits.last() is some(visit)
    and visit.low < visit.position

  spec child = @visits[@visits.size - 1]
  spec parent = @open[@visits[@visits.size - 2].position]
  proof leads_through(@holds, @landmarks, parent, @current(), @open[child.low])
  proof leads_through(@holds, @landmarks, @current(), @open[child.low], parent)

  last = @visits.size - 1
  low = min(@visits[last - 1].low, @visits[last].low)
  @visits[last - 1].low = low
  @visits.truncate(last)
}

// The node leads to no earlier open one, so it and those after it are a whole component.
inline fn Search.close_component(edit self) {
  proved require @has_followed_every_edge()
    and @visits.last() is some(visit)
    and visit.low == visit.position

  first = Int(@visits[@visits.size - 1].position)
  prove every from in first..@open.size {
    every to in first..@open.size { leads_to(@holds, @landmarks, @open[from], @open[to]) }
  } by {
    leads_through(@holds, @landmarks, @open[from], @current(), @open[to])
  }

  mark = closed + u32(@count)
  @count += 1
  if mark == unseen { panic("a graph has too few nodes for this many components") }
  spec marks = @marks
  for position in first..@open.size {
    invariant every node, had in marks {
      @marks[node] == if first <= had < position { mark } else { had }
    }

    @marks[@open[position]] = mark
  }

  @order.extend(@open[first..])
  @open.truncate(first)
  @visits.truncate(@visits.size - 1)
}
