// Finds the ways to a suspect that are worth showing one object at a time.
import graph { Graph }
import parallel
import ./heap { Heap, Kind }

// A path of holding edges from a root to a suspect, which meets no node twice and no other root.
pub type Way = List<Int>

pub type WayLimit = Int where it >= 1

const unseen: u32 = 0xffff_ffff

// A breadth-first search that can be given more starts after it has run out.
type Search { parents: List<u32>, queue: List<u32> = [], done: Size = 0 }

fn Search.new(node_count: Size) -> Search { Search { parents: List.filled(node_count, unseen) } }

fn Search.start_at(edit self, node: Int, parent: Int) {
  @parents[node] = u32(parent)
  @queue.push(u32(node))
}

// Goes on until nothing new is in reach. It takes an edge to a new node only if `may_enter` agrees.
fn Search.run(edit self, holds: Graph, may_enter: fn(Int, Int) -> Bool) {
  while @done < @queue.size {
    from = Int(@queue[@done])
    @done += 1
    for to in holds.successors(from) {
      if @parents[to] == unseen and may_enter(from, Int(to)) { @start_at(Int(to), parent: from) }
    }
  }
}

// The path that the search took to `node`, from a start that is its own parent.
fn Search.path_to(self, node: Int) -> Way {
  var path: Way = [node], at = node
  while Int(@parents[at]) != at {
    at = Int(@parents[at])
    path.push(at)
  }

  path.reversed()
}

fn search_from(holds: Graph, roots: [Int]) -> Search {
  var search = Search(holds.node_count)
  for root in roots { search.start_at(root, parent: root) }
  search
}

// The last edge of a detour, which joins a way at `step`.
data Junction { from: Int, step: Int }

// Whether a detour steps from a node, through a backing store, to something that the node holds
// directly. A search takes the direct edge, so that can only be just before the junction or just
// after it. The direct edge is then the way's own, or one of the junctions that came `earlier`.
fn is_repeat(
  junction: Junction,
  earlier: Set<Junction>,
  way: Way,
  search: Search,
  kinds: [Kind],
) -> Bool {
  Junction { from, step } = junction
  if kinds[way[step]] == :array and earlier.has(Junction { from, step: step + 1 }) { return true }
  owner = Int(search.parents[from])
  kinds[from] == :array and (owner == way[step - 1] or earlier.has(Junction { from: owner, step }))
}

// Finds other ways, each of which joins `way` by an edge of its own. Those that join nearest to the
// suspect come first, since cutting `way` any further from it wouldn't free the suspect.
//
// The search is let into the way's nodes one at a time. So if it meets a later one, it has got
// there without passing that node or any after it, and the edge isn't just a pointer back.
fn detours(original: Heap, roots: [Int], way: Way, limit: Int) -> List<Way> {
  holds = original.holds
  var steps = Map<Int, Int>(), is_on_way = List.filled(holds.node_count, false)
  for step, node in way {
    steps[node] = step
    is_on_way[node] = true
  }

  var search = search_from(holds, roots), junctions = List<Junction>()
  for opened in 0..way.size - 1 {
    if opened > 0 { search.start_at(way[opened], parent: way[opened - 1]) }
    search.run(holds, (from, to) => {
      if not is_on_way[to] { return true }
      step = steps.get(to) else panic("each node of the way has a step")
      if from != way[step - 1] { junctions.push(Junction { from, step }) }
      false
    })
  }

  junctions.sort_by(junction => -junction.step)
  junctions.dedup()
  var found = List<Way>(), earlier = Set<Junction>()
  for junction in junctions {
    if found.size == limit { break }
    if not is_repeat(junction, earlier, way, search, original.kinds) {
      found.push(search.path_to(junction.from) + way[junction.step..])
    }

    earlier.add(junction)
  }

  found
}

// For each suspect, a shortest way and then its detours, up to `limit` in all. Garbage has none.
pub fn find(original: Heap, roots: [Int], suspects: [Int], limit: WayLimit) -> List<List<Way>> {
  var search = search_from(original.holds, roots)
  search.run(original.holds, (_, _) => true)
  parallel.map(suspects, suspect => {
    if search.parents[suspect] == unseen { return List<Way>() }
    shortest = search.path_to(suspect)
    if limit == 1 { [shortest] } else { [shortest] + detours(original, roots, shortest, limit - 1) }
  })
}
