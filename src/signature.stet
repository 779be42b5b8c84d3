// Works out how each node is tied to the landmarks: which of them hold it, and which of them it
// holds, by paths that pass no other landmark.
//
// Nodes with the same signature can be merged. An edge between two other nodes can only gain
// holders and lose held landmarks, so a path through merged nodes never leads from a landmark, or
// to one, unless a real path does.
import bitset { BitSet }
import graph { Graph }
import parallel
import ./components { Components }

// Millions of nodes share a few hundred sets of landmarks, so each set is kept once and numbered.
pub type SetId = u32

const no_landmarks: SetId = 0

data Union { left: SetId, right: SetId, both: SetId }

const recent_bits = 12

type Sets {
  members: List<BitSet> = [BitSet()],
  ids: Map<List<u64>, SetId> = Map(),
  recent: List<Union> = List.filled(1 << recent_bits, Union { left: 0, right: 0, both: 0 }),
}

fn Sets.id_of(edit self, take set: BitSet) -> SetId {
  if @ids.get(set.key()) is some(id) { return id }
  id = u32(@members.size)
  @ids[copy set.key()] = id
  @members.push(set)
  id
}

inline fn Sets.union(edit self, left: SetId, right: SetId) -> SetId {
  if left == right or right == no_landmarks { return left }
  if left == no_landmarks { return right }
  slot = ((left *% 0x9e37_79b1) ^ (right *% 0x85eb_ca6b)) >> (32 - recent_bits)
  if @recent[slot].left != left or @recent[slot].right != right {
    @recent[slot] = Union { left, right, both: @work_out_union(left, right) }
  }

  @recent[slot].both
}

fn Sets.work_out_union(edit self, left: SetId, right: SetId) -> SetId {
  var both = @members[left]
  both.add_all(@members[right])
  @id_of(both)
}

// A set of landmarks for each component. A landmark is known by its position in the list of them,
// and its own component's set has just that.
type Spread { sets: Sets, by_component: List<SetId> }

fn Spread.new(component_count: Size, landmark_count: Size) -> Spread {
  var sets = Sets {}, by_component = List.filled(component_count, no_landmarks)
  for position in 0..landmark_count { by_component[position] = sets.id_of(BitSet.of([position])) }
  Spread { sets, by_component }
}

inline fn Spread.pass(edit self, from: u32, to: u32) {
  @by_component[to] = @sets.union(@by_component[to], @by_component[from])
}

// Passes each landmark along the edges until it meets another. Components are taken in an order in
// which each has been given everything before it passes anything on, so one pass is enough.
fn spread_holders(holds: Graph, landmarks: [Int], parts: Components) -> Spread {
  var spread = Spread(parts.count, landmarks.size)
  for landmark in landmarks { spread.pass_on(holds, landmarks, parts, landmark) }
  for node in reverse parts.order { spread.pass_on(holds, landmarks, parts, Int(node)) }
  spread
}

inline fn Spread.pass_on(edit self, holds: Graph, landmarks: [Int], parts: Components, node: Int) {
  from = parts.labels[node]
  for target in holds.successors(node) {
    to = parts.labels[target]
    if to >= landmarks.size { @pass(from, to) }
  }
}

// The same, against the edges.
fn spread_held(holds: Graph, landmarks: [Int], parts: Components) -> Spread {
  var spread = Spread(parts.count, landmarks.size)
  for node in parts.order {
    to = parts.labels[node]
    for target in holds.successors(node) { spread.pass(parts.labels[target], to) }
  }

  spread
}

type Tie = holders | held

pub data Signature { holders: SetId, held: SetId }

pub type Signatures { component_of: List<u32>, holders: Spread, held: Spread }

pub fn Signatures.of(holds: Graph, landmarks: [Int]) -> Signatures {
  parts = Components.of(holds, landmarks)
  var spreads = parallel.map(Tie.all, tie => match tie {
    :holders => spread_holders(holds, landmarks, parts)
    :held => spread_held(holds, landmarks, parts)
  })

  holders = spreads.remove(0)
  Signatures { component_of: parts.labels, holders, held: spreads.remove(0) }
}

// This means nothing for a landmark.
pub fn Signatures.at(self, node: Int) -> Signature {
  component = @component_of[node]
  Signature { holders: @holders.by_component[component], held: @held.by_component[component] }
}

// The positions of the landmarks that hold the nodes with this signature.
pub fn Signatures.holders_of(self, signature: Signature) -> List<Size> {
  @holders.sets.members[signature.holders].list()
}
