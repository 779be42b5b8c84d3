// Why merging nodes that are alike changes nothing that a collection does. None of this runs.
//
// A path in the original becomes one in the small heap by taking each node's place. A path in the
// small heap may enter a stand-in at one node and leave it at another, but those two are alike, so
// the original has a path too. `collects_alike`, at the end, puts the lemmas together.
import graph { Graph }
import ./heap { Heap, entry }
import ./reach {
  along_path, has_edge, leads_by_edge, leads_through, leads_to, leads_to_itself,
  leads_with_fewer_stops,
}
import ./signature { are_alike }
import ./small { bytes_in, has_merged_edges, is_held_across }

// Whether `small` is `original` with some nodes merged, all of which are alike.
pub spec fn is_fair_merge(
  original: Graph,
  landmarks: [Int],
  place_of: [u32],
  small: Graph,
) -> Bool {
  has_merged_edges(original, place_of, small)
    and (every landmark in landmarks { 0 <= landmark < place_of.size })
    and every node, place in place_of {
      every other, other_place in place_of {
        if other_place == place and other != node { are_alike(original, landmarks, node, other) }
      }
    }
}

// The same landmarks, by their nodes and by their places.
spec fn are_places_of(landmarks: [Int], place_of: [u32], nodes: [Int], places: [Int]) -> Bool {
  (every node in nodes { landmarks.has(node) })
    and every node, place in place_of { places.has(Int(place)) == nodes.has(node) }
}

proof fn no_way_is_lost(
  original: Graph,
  landmarks: [Int],
  place_of: [u32],
  small: Graph,
  stops: [Int],
  small_stops: [Int],
  from: Int,
  to: Int,
) {
  require is_fair_merge(original, landmarks, place_of, small),
    are_places_of(landmarks, place_of, stops, small_stops)
  require 0 <= from < place_of.size, 0 <= to < place_of.size, leads_to(original, stops, from, to)
  claim leads_to(small, small_stops, place_of[from], place_of[to])

  start = Int(place_of[from])
  leads_to_itself(small, small_stops, start)
  prove every near, near_place in place_of {
    every far, far_place in place_of {
      if has_edge(original, near, far)
          and leads_to(small, small_stops, start, near_place)
          and (near == from or not stops.has(near)) {
        leads_to(small, small_stops, start, far_place)
      }
    }
  } by {
    if near_place != far_place {
      leads_by_edge(small, small_stops, near_place, far_place)
      leads_through(small, small_stops, start, near_place, far_place)
    }
  }

  along_path(
    original,
    stops,
    from,
    to,
    at => place_of.get(at) is some(place) and leads_to(small, small_stops, start, place),
  )
}

// Whether `start` leads to `node` by way of a last landmark, which may be `start` itself.
spec fn has_holder(holds: Graph, landmarks: [Int], stops: [Int], start: Int, node: Int) -> Bool {
  any holder in landmarks {
    leads_to(holds, stops, start, holder)
      and (holder == start or not stops.has(holder))
      and leads_to(holds, landmarks, holder, node)
  }
}

proof fn holder_leads_on(holds: Graph, landmarks: [Int], stops: [Int], start: Int, node: Int) {
  require has_holder(holds, landmarks, stops, start, node),
    every stop in stops { landmarks.has(stop) }
  claim leads_to(holds, stops, start, node)

  prove every holder in landmarks {
    if leads_to(holds, stops, start, holder)
        and (holder == start or not stops.has(holder))
        and leads_to(holds, landmarks, holder, node) {
      leads_to(holds, stops, start, node)
    }
  } by {
    // A path that passes no landmark passes none that was released.
    leads_with_fewer_stops(holds, landmarks, stops, holder, node)
    leads_through(holds, stops, start, holder, node)
  }
}

// A landmark that leads to a node leads to each that's alike, through the same last landmark.
proof fn leads_to_alike(
  holds: Graph,
  landmarks: [Int],
  stops: [Int],
  start: Int,
  node: Int,
  other: Int,
) {
  require every landmark in landmarks { 0 <= landmark < holds.node_count }
  require landmarks.has(start), every stop in stops { landmarks.has(stop) }
  require leads_to(holds, stops, start, node), are_alike(holds, landmarks, node, other)
  claim leads_to(holds, stops, start, other)

  leads_to_itself(holds, stops, start)
  leads_to_itself(holds, landmarks, start)
  prove every near in 0..holds.node_count {
    every far in 0..holds.node_count {
      if has_edge(holds, near, far)
          and has_holder(holds, landmarks, stops, start, near)
          and (near == start or not stops.has(near)) {
        has_holder(holds, landmarks, stops, start, far)
      }
    }
  } by {
    leads_by_edge(holds, landmarks, near, far)
    prove every holder in landmarks {
      if leads_to(holds, landmarks, holder, near) and not landmarks.has(near) {
        leads_to(holds, landmarks, holder, far)
      }
    } by {
      leads_through(holds, landmarks, holder, near, far)
    }
  }

  along_path(holds, stops, start, node, at => has_holder(holds, landmarks, stops, start, at))
  holder_leads_on(holds, landmarks, stops, start, other)
}

proof fn no_way_from_a_landmark_is_invented(
  original: Graph,
  landmarks: [Int],
  place_of: [u32],
  small: Graph,
  stops: [Int],
  small_stops: [Int],
  from: Int,
  to: Int,
) {
  require is_fair_merge(original, landmarks, place_of, small),
    are_places_of(landmarks, place_of, stops, small_stops)
  require landmarks.has(from),
    0 <= to < place_of.size,
    leads_to(small, small_stops, place_of[from], place_of[to])
  claim leads_to(original, stops, from, to)

  leads_to_itself(original, stops, from)
  prove every near in 0..place_of.size {
    every far, far_place in place_of {
      every other, other_place in place_of {
        if has_edge(original, near, far)
            and other_place == far_place
            and leads_to(original, stops, from, near)
            and (near == from or not stops.has(near)) {
          leads_to(original, stops, from, other)
        }
      }
    }
  } by {
    leads_by_edge(original, stops, near, far)
    leads_through(original, stops, from, near, far)
    if other != far { leads_to_alike(original, landmarks, stops, from, far, other) }
  }

  along_path(
    small,
    small_stops,
    place_of[from],
    place_of[to],
    at => leads_to_all_in(original, place_of, stops, from, at),
  )
}

spec fn leads_to_all_in(
  holds: Graph,
  place_of: [u32],
  stops: [Int],
  from: Int,
  place: Int,
) -> Bool {
  every node, its_place in place_of {
    if its_place == place { leads_to(holds, stops, from, node) }
  }
}

// Whether `node` leads to `goal` by way of a first landmark, which may be `goal` itself.
spec fn holds_a_way_to(holds: Graph, landmarks: [Int], node: Int, goal: Int) -> Bool {
  any held in landmarks {
    leads_to(holds, landmarks, node, held) and leads_to(holds, [], held, goal)
  }
}

proof fn held_leads_on(holds: Graph, landmarks: [Int], node: Int, goal: Int) {
  require holds_a_way_to(holds, landmarks, node, goal)
  claim leads_to(holds, [], node, goal)

  prove every held in landmarks {
    if leads_to(holds, landmarks, node, held) and leads_to(holds, [], held, goal) {
      leads_to(holds, [], node, goal)
    }
  } by {
    leads_through(holds, [], node, held, goal)
  }
}

// If a node leads to a landmark, so does each that's alike, through the same first landmark.
proof fn alike_leads_to(holds: Graph, landmarks: [Int], node: Int, other: Int, goal: Int) {
  require every landmark in landmarks { 0 <= landmark < holds.node_count }
  require landmarks.has(goal),
    leads_to(holds, [], node, goal),
    are_alike(holds, landmarks, node, other)
  claim leads_to(holds, [], other, goal)

  leads_to_itself(holds, [], goal)
  leads_to_itself(holds, landmarks, goal)
  prove every near in 0..holds.node_count {
    every far in 0..holds.node_count {
      if has_edge(holds, near, far) and holds_a_way_to(holds, landmarks, far, goal) {
        holds_a_way_to(holds, landmarks, near, goal)
      }
    }
  } by {
    leads_by_edge(holds, landmarks, near, far)
    prove every held in landmarks {
      if leads_to(holds, landmarks, far, held) and not landmarks.has(far) {
        leads_to(holds, landmarks, near, held)
      }
    } by {
      leads_through(holds, landmarks, near, far, held)
    }
  }

  if not holds_a_way_to(holds, landmarks, node, goal) {
    along_path(holds, [], node, goal, at => not holds_a_way_to(holds, landmarks, at, goal))
  }

  held_leads_on(holds, landmarks, other, goal)
}

proof fn no_way_to_a_landmark_is_invented(
  original: Graph,
  landmarks: [Int],
  place_of: [u32],
  small: Graph,
  from: Int,
  to: Int,
) {
  require is_fair_merge(original, landmarks, place_of, small)
  require 0 <= from < place_of.size,
    landmarks.has(to),
    leads_to(small, [], place_of[from], place_of[to])
  claim leads_to(original, [], from, to)

  if leads_to(original, [], from, to) { return }
  leads_to_itself(original, [], to)
  prove every node, place in place_of {
    if leads_to(original, [], node, to) { all_in_lead_to(original, place_of, place, to) }
  } by {
    prove every other, other_place in place_of {
      if other_place == place and other != node { leads_to(original, [], other, to) }
    } by {
      alike_leads_to(original, landmarks, node, other, to)
    }
  }

  prove every near in 0..place_of.size {
    every far in 0..place_of.size {
      if has_edge(original, near, far) and leads_to(original, [], far, to) {
        leads_to(original, [], near, to)
      }
    }
  } by {
    leads_by_edge(original, [], near, far)
    leads_through(original, [], near, far, to)
  }

  along_path(
    small,
    [],
    place_of[from],
    place_of[to],
    at => not all_in_lead_to(original, place_of, at, to),
  )
}

spec fn all_in_lead_to(holds: Graph, place_of: [u32], place: Int, to: Int) -> Bool {
  every node, its_place in place_of {
    if its_place == place { leads_to(holds, [], node, to) }
  }
}

// The places of those that are nodes.
pub spec fn places_in(place_of: [u32], nodes: [Int]) -> [Int] {
  nodes.map(node => if 0 <= node < place_of.size { Int(place_of[node]) } else { -1 })
}

// Whether a node survives a collection once every reference to the `released` nodes is gone.
pub spec fn survives(holds: Graph, released: [Int], node: Int) -> Bool {
  not released.has(entry) and not released.has(node) and leads_to(holds, released, entry, node)
}

proof fn survives_alike(
  original: Graph,
  landmarks: [Int],
  place_of: [u32],
  small: Graph,
  released: [Int],
) {
  require is_fair_merge(original, landmarks, place_of, small)
  require landmarks.has(entry),
    place_of[entry] == entry,
    every node in released { landmarks.has(node) }
  claim every node, place in place_of {
    survives(original, released, node) == survives(small, places_in(place_of, released), place)
  }

  places = places_in(place_of, released)

  prove every node, place in place_of {
    leads_to(original, released, entry, node) == leads_to(small, places, entry, place)
  } by {
    if leads_to(original, released, entry, node) {
      no_way_is_lost(original, landmarks, place_of, small, released, places, entry, node)
    }

    if leads_to(small, places, entry, place) {
      no_way_from_a_landmark_is_invented(
        original, landmarks, place_of, small, released, places, entry, node,
      )
    }
  }
}

// What's left after that collection.
pub spec fn surviving_bytes(collected: Heap, released: [Int]) -> Int {
  range_list(0, collected.sizes.size).sum(node => if survives(collected.holds, released, node) {
    collected.sizes.get(node) else 0
  } else {
    0
  })
}

// The bytes of the first `node_count` nodes, added up by place, in the first `place_count` places.
spec fn bytes_by_place(
  sizes: [Size],
  place_of: [u32],
  is_counted: fn(Int) -> Bool,
  node_count: Int,
  place_count: Int,
) -> Int {
  if place_count <= 0 { return 0 }
  last = place_count - 1
  bytes_by_place(sizes, place_of, is_counted, node_count, last)
    + if is_counted(last) { bytes_in(last, sizes, place_of, node_count) } else { 0 }
}

proof fn adds_one_node(
  sizes: [Size],
  place_of: [u32],
  is_counted: fn(Int) -> Bool,
  node: Int,
  place_count: Int,
) {
  require 0 <= node < sizes.size == place_of.size
  claim bytes_by_place(sizes, place_of, is_counted, node + 1, place_count)
    == bytes_by_place(sizes, place_of, is_counted, node, place_count)
      + if place_of[node] < place_count and is_counted(place_of[node]) { sizes[node] } else { 0 }

  if place_count > 0 {
    adds_one_node(sizes, place_of, is_counted, node, place_count - 1)
  }
}

// Adding up the survivors by node or by place gives the same total.
proof fn weighs_alike(
  original: Heap,
  place_of: [u32],
  small: Heap,
  released: [Int],
  places: [Int],
) {
  require original.sizes.size == place_of.size
  require every place, size in small.sizes {
    size == bytes_in(place, original.sizes, place_of, place_of.size)
  }

  require every node, place in place_of {
    place < small.sizes.size
      and survives(original.holds, released, node) == survives(small.holds, places, place)
  }

  claim surviving_bytes(small, places) == surviving_bytes(original, released)

  prove every count in 0..=small.sizes.size {
    bytes_by_place(
      original.sizes,
      place_of,
      place => survives(small.holds, places, place),
      0,
      count,
    ) == 0
  }

  prove every count in 0..=small.sizes.size {
    bytes_by_place(
      original.sizes,
      place_of,
      place => survives(small.holds, places, place),
      place_of.size,
      count,
    )
      == range_list(0, count).sum(node => if survives(small.holds, places, node) {
        small.sizes.get(node) else 0
      } else {
        0
      })
  }

  prove every count in 0..=place_of.size {
    bytes_by_place(
      original.sizes,
      place_of,
      place => survives(small.holds, places, place),
      count,
      small.sizes.size,
    )
      == range_list(0, count).sum(node => if survives(original.holds, released, node) {
        original.sizes.get(node) else 0
      } else {
        0
      })
  } by {
    if count > 0 {
      adds_one_node(
        original.sizes,
        place_of,
        place => survives(small.holds, places, place),
        count - 1,
        small.sizes.size,
      )
    }
  }
}

// After a fair merge, each node reaches the same landmarks, and releasing any frees the same
// things.
pub proof fn collects_alike(original: Heap, landmarks: [Int], place_of: [u32], small: Heap) {
  require is_fair_merge(original.holds, landmarks, place_of, small.holds)
  require landmarks.has(entry), place_of[entry] == entry
  require original.sizes.size == place_of.size, small.sizes.size == small.holds.node_count
  require every place, size in small.sizes {
    size == bytes_in(place, original.sizes, place_of, place_of.size)
  }

  claim every from, place in place_of {
    every to in landmarks {
      leads_to(original.holds, [], from, to) == leads_to(small.holds, [], place, place_of[to])
    }
  } by {
    if leads_to(original.holds, [], from, to) {
      no_way_is_lost(original.holds, landmarks, place_of, small.holds, [], [], from, to)
    }

    if leads_to(small.holds, [], place, place_of[to]) {
      no_way_to_a_landmark_is_invented(original.holds, landmarks, place_of, small.holds, from, to)
    }
  }

  claim every released: List<Int> {
    if released.all(node => landmarks.has(node)) {
      surviving_bytes(small, places_in(place_of, released)) == surviving_bytes(original, released)
        and every node, place in place_of {
          survives(small.holds, places_in(place_of, released), place)
            == survives(original.holds, released, node)
        }
    }
  } by {
    survives_alike(original.holds, landmarks, place_of, small.holds, released)
    weighs_alike(original, place_of, small, released, places_in(place_of, released))
  }
}
