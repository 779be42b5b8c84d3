// Works out how each node is tied to the landmarks: which of them hold it, and which of them it
// holds, by paths that pass no other landmark.
//
// Nodes with the same signature can be merged. An edge between two other nodes can only gain
// holders and lose held landmarks, so a path through merged nodes never leads from a landmark, or
// to one, unless a real path does.
import bitset { BitSet }
import graph { Components, Graph }
import parallel

// Millions of nodes share a few hundred sets of landmarks, so each set is kept once and numbered.
pub type SetId = u32

const no_landmarks: SetId = 0

data Union { left: SetId, right: SetId, both: SetId }

const recent_bits = 12

type Sets {
  members: List<BitSet> = [BitSet()],
  ids: Map<List<u64>, SetId> = Map(),
  recent: List<Union> = List.filled(1 << recent_bits, Union { left: 0, right: 0, both: 0 }),
}

fn Sets.id_of(edit self, take set: BitSet) -> SetId {
  if @ids.get(set.key()) is some(id) { return id }
  id = u32(@members.size)
  @ids[copy set.key()] = id
  @members.push(set)
  id
}

inline fn Sets.union(edit self, left: SetId, right: SetId) -> SetId {
  if left == right or right == no_landmarks { return left }
  if left == no_landmarks { return right }
  slot = ((left *% 0x9e37_79b1) ^ (right *% 0x85eb_ca6b)) >> (32 - recent_bits)
  if @recent[slot].left != left or @recent[slot].right != right {
    @recent[slot] = Union { left, right, both: @work_out_union(left, right) }
  }

  @recent[slot].both
}

fn Sets.work_out_union(edit self, left: SetId, right: SetId) -> SetId {
  var both = @members[left]
  both.add_all(@members[right])
  @id_of(both)
}

// A set of landmarks for each component. A landmark is known by its position in the list of them.
type Spread { sets: Sets, by_component: List<SetId> }

type Direction = along_edges | against_edges

// Passes each landmark on along `edges` until it meets another. Components are taken in an order in
// which each has been given everything before it passes anything on, so one pass is enough.
fn spread(
  edges: Graph,
  direction: Direction,
  components: Components,
  landmarks: [Int],
  is_landmark: [Bool],
) -> Spread {
  var sets = Sets {}, by_component = List.filled(components.count, no_landmarks)
  for position, landmark in landmarks {
    only = sets.id_of(BitSet.of([position]))
    pass_on(edit sets, edit by_component, only, edges.successors(landmark), components.labels)
  }

  last = components.order.size - 1
  for turn in 0..=last {
    node = components.order[if direction == :along_edges { last - turn } else { turn }]
    if is_landmark[node] { continue }
    set = by_component[components.labels[node]]
    if set == no_landmarks { continue }
    pass_on(edit sets, edit by_component, set, edges.successors(node), components.labels)
  }

  Spread { sets, by_component }
}

inline fn pass_on(
  edit sets: Sets,
  edit by_component: [SetId],
  set: SetId,
  targets: [u32],
  component_of: [u32],
) {
  for target in targets {
    edit had = by_component[component_of[target]]
    had = sets.union(had, set)
  }
}

pub data Signature { holders: SetId, held: SetId }

pub type Signatures { component_of: List<u32>, holders: Spread, held: Spread }

// `held_by` is `holds` with its edges reversed.
pub fn Signatures.of(holds: Graph, held_by: Graph, landmarks: [Int]) -> Signatures {
  var is_landmark = List.filled(holds.node_count, false)
  for landmark in landmarks { is_landmark[landmark] = true }

  // With no edges into it, each landmark is a component by itself.
  components =
    holds.filter_edges((_, edge) => not is_landmark[edge.target]).strongly_connected_components()
  var spreads = parallel.map(Direction.all, direction => {
    edges = if direction == :along_edges { holds } else { held_by }
    spread(edges, direction, components, landmarks, is_landmark)
  })

  holders = spreads.remove(0)
  Signatures { component_of: components.labels, holders, held: spreads.remove(0) }
}

// This means nothing for a landmark.
pub fn Signatures.at(self, node: Int) -> Signature {
  component = @component_of[node]
  Signature { holders: @holders.by_component[component], held: @held.by_component[component] }
}

// The positions of the landmarks that hold the nodes with this signature.
pub fn Signatures.holders_of(self, signature: Signature) -> List<Size> {
  @holders.sets.members[signature.holders].list()
}
