// Works out how each node is tied to the landmarks: which of them hold it, and which of them it
// holds, by paths that pass no other landmark.
//
// Nodes with the same signature can be merged. An edge between two other nodes can only gain
// holders and lose held landmarks, so a path through merged nodes never leads from a landmark, or
// to one, unless a real path does.
part proofs/signature

import bitset { BitSet }
import graph { Graph }
import parallel
import ./components { Components }
import ./reach { along_path, has_edge, leads_by_edge, leads_through, leads_to, leads_to_itself }

// Millions of nodes share a few hundred sets of landmarks, so each set is kept once and numbered.
pub type SetId = u32

const no_landmarks: SetId = 0

data Union { left: SetId, right: SetId, both: SetId }

const recent_bits = 12

type Sets {
  members: List<BitSet> = [BitSet()],
  ids: Map<List<u64>, SetId> = Map(),
  recent: List<Union> = List.filled(1 << recent_bits, Union { left: 0, right: 0, both: 0 }),
}
  claim @members.size > no_landmarks
    and every position: Int { not @members[no_landmarks].has(position) }
  claim every key, id in @ids { id < @members.size and @members[id].key() == key }
  claim every union in @recent { is_union(@members, union) }
  // A number never comes to mean another set.
  claim every method {
    old @members.size <= @members.size and every id in 0..old @members.size {
      every position: Int {
        @members[id].has(position) == (old @members)[id].has(position)
      }
    }
  }

fn Sets.id_of(edit self, take set: BitSet) -> SetId {
  claim result < @members.size
    and every position: Int { @members[result].has(position) == set.has(position) }

  if @ids.get(set.key()) is some(id) { return id }
  id = u32(@members.size)
  @ids[copy set.key()] = id
  @members.push(set)
  id
}

inline fn Sets.union(edit self, left: SetId, right: SetId) -> SetId {
  proved require left < @members.size and right < @members.size
  claim is_union(@members, Union { left, right, both: result })

  if left == right or right == no_landmarks { return left }
  if left == no_landmarks { return right }
  slot = ((left *% 0x9e37_79b1) ^ (right *% 0x85eb_ca6b)) >> (32 - recent_bits)
  if @recent[slot].left != left or @recent[slot].right != right {
    @recent[slot] = Union { left, right, both: @work_out_union(left, right) }
  }

  @recent[slot].both
}

fn Sets.work_out_union(edit self, left: SetId, right: SetId) -> SetId {
  proved require left < @members.size and right < @members.size
  claim is_union(@members, Union { left, right, both: result })

  var both = @members[left]
  both.add_all(@members[right])
  @id_of(both)
}

// A set of landmarks for each component. A landmark is known by its position in the list of them,
// and its own component's set has just that.
type Spread { sets: Sets, by_component: List<SetId> }
  claim every id in @by_component { id < @sets.members.size }

fn Spread.new(component_count: Size, landmark_count: Size) -> Spread {
  claim result.by_component.size == component_count
  claim every component in 0..component_count {
    every position: u32 {
      result.has(component, position) == (component == position < landmark_count)
    }
  }

  var sets = Sets {}, by_component = List.filled(component_count, no_landmarks)
  for landmark in 0..landmark_count { by_component[landmark] = sets.id_of(BitSet.of([landmark])) }

  Spread { sets, by_component }
}

// Adds the landmarks of the component `from` to those of `to`.
inline fn Spread.pass(edit self, from: u32, to: u32) {
  claim @by_component.size == old @by_component.size
  claim every component in 0..@by_component.size {
    every position: u32 {
      @has(component, position)
        == ((old self).has(component, position)
          or (component == to and (old self).has(from, position)))
    }
  }

  @by_component[to] = @sets.union(@by_component[to], @by_component[from])
}

type Tie = holders | held

// Passes each landmark along the edges until it meets another. Components are taken in an order in
// which each has been given everything before it passes anything on, so one pass is enough.
fn spread_holders(holds: Graph, landmarks: [Int], parts: Components) -> Spread {
  proved require parts.are_of(holds, landmarks)
  claim result.is_finished(holds, landmarks, parts, :holders)

  var spread = Spread(parts.count, landmarks.size)
  for turn, landmark in landmarks {
    invariant every done in 0..turn {
      spread.is_settled(holds, landmarks, parts, :holders, landmarks[done])
    }

    spread.pass_on(holds, landmarks, parts, landmark)
  }

  for turn, node in reverse parts.order {
    invariant every landmark in landmarks {
      spread.is_settled(holds, landmarks, parts, :holders, landmark)
    }

    invariant every done in turn..parts.order.size {
      spread.is_settled(holds, landmarks, parts, :holders, parts.order[done])
    }

    spread.pass_on(holds, landmarks, parts, Int(node))
  }

  spread
}

// Gives the node's holders to all that it holds. That unsettles no node whose turn has passed.
inline fn Spread.pass_on(edit self, holds: Graph, landmarks: [Int], parts: Components, node: Int) {
  proved require parts.are_of(holds, landmarks) and @is_sound(holds, landmarks, parts, :holders)
  claim @is_sound(holds, landmarks, parts, :holders)
    and @is_settled(holds, landmarks, parts, :holders, node)
  claim every other, label in parts.labels {
    if (old self).is_settled(holds, landmarks, parts, :holders, other)
        and (label < landmarks.size or label >= parts.labels[node] >= landmarks.size) {
      @is_settled(holds, landmarks, parts, :holders, other)
    }
  }

  from = parts.labels[node]
  targets = holds.successors(node)
  for at, target in targets {
    invariant every done in targets[..at] {
      done < parts.labels.size
        and (parts.labels[done] < landmarks.size or @includes(parts.labels[done], from))
    }

    to = parts.labels[target]
    if to < landmarks.size { continue }
    proof crosses_edge(self, holds, landmarks, parts, :holders, node, target)
    @pass(from, to)
  }
}

// The same, against the edges.
fn spread_held(holds: Graph, landmarks: [Int], parts: Components) -> Spread {
  proved require parts.are_of(holds, landmarks)
  claim result.is_finished(holds, landmarks, parts, :held)

  var spread = Spread(parts.count, landmarks.size)
  for turn, node in parts.order {
    invariant every done in 0..turn {
      spread.is_settled(holds, landmarks, parts, :held, parts.order[done])
    }

    spread.gather(holds, landmarks, parts, Int(node))
  }

  spread
}

// Gives the node all that its targets hold. That unsettles no node whose turn has passed.
inline fn Spread.gather(edit self, holds: Graph, landmarks: [Int], parts: Components, node: Int) {
  proved require parts.are_of(holds, landmarks) and @is_sound(holds, landmarks, parts, :held)
  proved require not landmarks.has(node)
  claim @is_sound(holds, landmarks, parts, :held)
    and @is_settled(holds, landmarks, parts, :held, node)
  claim every other, label in parts.labels {
    if (old self).is_settled(holds, landmarks, parts, :held, other)
        and label <= parts.labels[node] {
      @is_settled(holds, landmarks, parts, :held, other)
    }
  }

  to = parts.labels[node]
  targets = holds.successors(node)
  for at, target in targets {
    invariant @is_sound(holds, landmarks, parts, :held)

    invariant every done in targets[..at] {
      done < parts.labels.size and @includes(to, parts.labels[done])
    }

    from = parts.labels[target]
    proof crosses_edge(self, holds, landmarks, parts, :held, target, node)
    @pass(from, to)
  }
}

pub data Signature { holders: SetId, held: SetId }

pub type Signatures { component_of: List<u32>, holders: Spread, held: Spread }

// Whether the same landmarks hold both nodes, and both hold the same landmarks.
pub spec fn are_alike(holds: Graph, landmarks: [Int], first: Int, second: Int) -> Bool {
  not landmarks.has(first) and not landmarks.has(second) and every landmark in 0..holds.node_count {
    if landmarks.has(landmark) {
      leads_to(holds, landmarks, landmark, first) == leads_to(holds, landmarks, landmark, second)
        and leads_to(holds, landmarks, first, landmark)
          == leads_to(holds, landmarks, second, landmark)
    }
  }
}

pub spec fn Signatures.signature_of(self, node: Int) -> Signature? {
  component = try @component_of.get(node)
  Signature {
    holders: try @holders.by_component.get(component),
    held: try @held.by_component.get(component),
  }
}

pub fn Signatures.of(holds: Graph, landmarks: [Int]) -> Signatures {
  // Nodes that have the same signature really are alike.
  claim every first in 0..holds.node_count {
    every second in 0..holds.node_count {
      if result.signature_of(first) == result.signature_of(second)
          and not landmarks.has(first)
          and not landmarks.has(second) {
        are_alike(holds, landmarks, first, second)
      }
    }
  }

  parts = Components.of(holds, landmarks)
  var spreads = parallel.map(Tie.all, tie => spread_of(holds, landmarks, parts, tie))
  holders = spreads.remove(0)
  held = spreads.remove(0)
  proof tells_apart(holders, holds, landmarks, parts, :holders)
  proof tells_apart(held, holds, landmarks, parts, :held)
  Signatures { component_of: parts.labels, holders, held }
}

fn spread_of(holds: Graph, landmarks: [Int], parts: Components, tie: Tie) -> Spread {
  proved require parts.are_of(holds, landmarks)
  claim result.is_finished(holds, landmarks, parts, tie)

  match tie {
    :holders => spread_holders(holds, landmarks, parts)
    :held => spread_held(holds, landmarks, parts)
  }
}

// This means nothing for a landmark.
pub fn Signatures.at(self, node: Int) -> Signature {
  claim result == @signature_of(node)

  component = @component_of[node]
  Signature { holders: @holders.by_component[component], held: @held.by_component[component] }
}

// The positions of the landmarks that hold the nodes with this signature.
pub fn Signatures.holders_of(self, signature: Signature) -> List<Size> {
  @holders.sets.members[signature.holders].list()
}
