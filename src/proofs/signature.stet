// Why a finished spread gives each node exactly the landmarks that it's tied to.
part of signature

spec fn is_union(members: [BitSet], union: Union) -> Bool {
  union.left < members.size
    and union.right < members.size
    and union.both < members.size
    and every position: Int {
      members[union.both].has(position)
        == (members[union.left].has(position) or members[union.right].has(position))
    }
}

spec fn Spread.has(self, component: Int, position: u32) -> Bool {
  0 <= component < @by_component.size and @sets.members[@by_component[component]].has(Int(position))
}

spec fn Spread.includes(self, component: Int, other: Int) -> Bool {
  every position: u32 {
    if @has(other, position) { @has(component, position) }
  }
}

// Whether a landmark is one of a node's holders, or is held by it.
spec fn is_tied(holds: Graph, landmarks: [Int], tie: Tie, node: Int, landmark: Int) -> Bool {
  match tie {
    :holders => leads_to(holds, landmarks, landmark, node)
    :held => leads_to(holds, landmarks, node, landmark)
  }
}

// Whether each landmark has its own position, and each node has only landmarks that it's tied to.
spec fn Spread.is_sound(self, holds: Graph, landmarks: [Int], parts: Components, tie: Tie) -> Bool {
  @by_component.size == parts.count
    and (every component in 0..landmarks.size {
      every position: u32 { @has(component, position) == (component == position) }
    })
    and every node, label in parts.labels {
      every position: u32 {
        if @has(label, position) {
          position < landmarks.size and is_tied(holds, landmarks, tie, node, landmarks[position])
        }
      }
    }
}

// Whether every edge from `node` has passed on all that it should.
spec fn Spread.is_settled(
  self,
  holds: Graph,
  landmarks: [Int],
  parts: Components,
  tie: Tie,
  node: Int,
) -> Bool {
  0 <= node < parts.labels.size and every target, label in parts.labels {
    if has_edge(holds, node, target) {
      match tie {
        :holders => label < landmarks.size or @includes(label, parts.labels[node])
        :held => parts.labels[node] < landmarks.size or @includes(parts.labels[node], label)
      }
    }
  }
}

spec fn Spread.is_finished(
  self,
  holds: Graph,
  landmarks: [Int],
  parts: Components,
  tie: Tie,
) -> Bool {
  @is_sound(holds, landmarks, parts, tie)
    and every node in 0..holds.node_count { @is_settled(holds, landmarks, parts, tie, node) }
}

// The landmarks that `giver` is tied to are tied to the whole component of its neighbor `taker`.
proof fn crosses_edge(
  spread: Spread,
  holds: Graph,
  landmarks: [Int],
  parts: Components,
  tie: Tie,
  giver: Int,
  taker: Int,
) {
  require parts.are_of(holds, landmarks), spread.is_sound(holds, landmarks, parts, tie)
  require if tie == :holders {
    has_edge(holds, giver, taker)
  } else {
    has_edge(holds, taker, giver)
  }

  require not landmarks.has(taker)
  claim every node, label in parts.labels {
    every position: u32 {
      if label == parts.labels[taker] and spread.has(parts.labels[giver], position) {
        position < landmarks.size and is_tied(holds, landmarks, tie, node, landmarks[position])
      }
    }
  } by {
    landmark = landmarks[position]

    // The path is the giver's, then the edge, and then one inside the taker's component.
    if tie == :holders {
      leads_by_edge(holds, landmarks, giver, taker)
      leads_through(holds, landmarks, landmark, giver, taker)
      leads_through(holds, landmarks, landmark, taker, node)
    } else {
      leads_by_edge(holds, landmarks, taker, giver)
      leads_through(holds, landmarks, taker, giver, landmark)
      leads_through(holds, landmarks, node, taker, landmark)
    }
  }
}

// Once the spread has finished, a node's set has every landmark that it's tied to.
proof fn misses_nothing(
  spread: Spread,
  holds: Graph,
  landmarks: [Int],
  parts: Components,
  tie: Tie,
  node: Int,
  landmark: Int,
) {
  require parts.are_of(holds, landmarks), spread.is_finished(holds, landmarks, parts, tie)
  require 0 <= node < holds.node_count, not landmarks.has(node)
  require 0 <= landmark < holds.node_count, landmarks.has(landmark)
  require is_tied(holds, landmarks, tie, node, landmark)
  claim spread.has(parts.labels[node], parts.labels[landmark])

  position = parts.labels[landmark]
  if tie == :holders {
    along_path(
      holds,
      landmarks,
      landmark,
      node,
      at => parts.labels.get(at) is some(label)
        and (label < landmarks.size or spread.has(label, position)),
    )
  } else if not spread.has(parts.labels[node], position) {
    along_path(
      holds,
      landmarks,
      node,
      landmark,
      at => parts.labels.get(at) is some(label) and not spread.has(label, position),
    )
  }
}

// So two nodes with the same set are tied to the same landmarks.
proof fn tells_apart(spread: Spread, holds: Graph, landmarks: [Int], parts: Components, tie: Tie) {
  require parts.are_of(holds, landmarks), spread.is_finished(holds, landmarks, parts, tie)
  claim every first, first_label in parts.labels {
    every second, second_label in parts.labels {
      every landmark in 0..holds.node_count {
        if spread.by_component[first_label] == spread.by_component[second_label]
            and not landmarks.has(first)
            and landmarks.has(landmark)
            and is_tied(holds, landmarks, tie, first, landmark) {
          is_tied(holds, landmarks, tie, second, landmark)
        }
      }
    }
  } by {
    misses_nothing(spread, holds, landmarks, parts, tie, first, landmark)
  }
}
