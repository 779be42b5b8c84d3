// Gives each node of the original exactly one place in the small snapshot.
import graph { Count }
import ./heap { EngineRoot, Heap, entry }
import ./outline { Outline }
import ./signature { Signature, Signatures, are_alike }

// Why one node is shown by itself.
pub type Reason = entry | suspect(number: Int) | root(EngineRoot?) | on_way

// What a stand-in replaces. A private subtree is held by way of one landmark alone.
pub type Replaces = chain | private_subtree(owner: Int) | shared | garbage

pub type Role = single(Reason, node: Int) | stand_in(Replaces)

// A place is a position in `roles`. The landmarks come first, in the outline's order.
pub data Places { roles: List<Role>, of_node: List<u32> }

// Whether the node is shown by itself, in a place that no other node has.
pub spec fn Places.is_shown(self, node: Int) -> Bool {
  @of_node.get(node) is some(place)
    and @roles.get(place) is some(:single(_, shown))
    and shown == node
    and every other, other_place in @of_node { other == node or other_place != place }
}

pub fn Places.stand_in_count(self) -> Int { @roles.count(role => role is :stand_in(_)) }

const unplaced: u32 = 0xffff_ffff

// Viewers keep a size in 32 bits, so a heavier stand-in is split.
const max_stand_in_bytes = 0xffff_ffff

// A stand-in that can take more nodes.
data Open { place: u32, bytes: Int }

type Placer {
  original: read Heap,
  signatures: Signatures,
  places: Places,
  open: Map<Signature, Open> = Map(),
}
  // A node that's shown by itself is the only one in its place.
  claim @places.of_node.size == @original.node_count() and @places.roles.size <= unplaced
  claim every node, place in @places.of_node {
    place == unplaced
      or (place < @places.roles.size
        and if @places.roles[place] is :single(_, shown) { shown == node })
  }
  // All the nodes of a stand-in have one signature.
  claim every node, place in @places.of_node {
    every other, other_place in @places.of_node {
      if other_place == place and place != unplaced {
        @signatures.signature_of(other) == @signatures.signature_of(node)
      }
    }
  }
  claim every ties, stand_in in @open {
    @places.roles.get(stand_in.place) is some(:stand_in(_))
      and every node, place in @places.of_node {
        if place == stand_in.place { @signatures.signature_of(node) == ties }
      }
  }
  claim every ties, stand_in in @open {
    every other_ties, other in @open { other_ties == ties or other.place != stand_in.place }
  }
  // A node is never moved, and a place keeps its role.
  claim every method { @has_added_to(old @signatures, old @places) }

fn Placer.show(edit self, node: Int, reason: Reason) {
  claim 0 <= node < @places.of_node.size
  claim if (old @places.of_node)[node] == unplaced {
    @places.of_node[node] == old @places.roles.size
      and @places.roles == old @places.roles + [:single(reason, node)]
  } else {
    @places.roles == old @places.roles
  }

  if @places.of_node[node] != unplaced { return }
  @places.of_node[node] = u32(Count(@places.roles.size))
  @places.roles.push(:single(reason, node))
}

// This leaves alone a node that has a place, so no chain can swallow a root or a landmark.
inline fn Placer.merge(edit self, node: Int, is_chain: Bool) {
  claim 0 <= node < @places.of_node.size and @places.of_node[node] != unplaced

  if @places.of_node[node] != unplaced { return }
  ties = @signatures.at(node)
  size = @original.sizes[node]
  if edit @open.get(ties) is some(stand_in) and stand_in.bytes + size <= max_stand_in_bytes {
    stand_in.bytes += size
    @places.of_node[node] = stand_in.place
    return
  }

  place = u32(Count(@places.roles.size))
  @places.roles.push(
    :stand_in(if is_chain { :chain } else { held_by(@signatures.holders_of(ties)) })
  )
  @places.of_node[node] = place
  @open[ties] = Open { place, bytes: size }
}

fn held_by(holders: [Size]) -> Replaces {
  match holders {
    [] => :garbage
    [owner] => :private_subtree(owner)
    else => :shared
  }
}

fn reason_to_show(original: Heap, roots: Set<Int>, suspects: [Int], node: Int) -> Reason {
  if suspects.find(node) is some(position) { return :suspect(position + 1) }
  if node == entry { return :entry }
  if roots.has(node) { :root(original.engine_roots.get(node)) } else { :on_way }
}

pub fn Places.of(original: Heap, roots: [Int], suspects: [Int], chosen: Outline) -> Places {
  claim result.of_node.size == original.node_count()
  claim every node in chosen.landmarks + roots { result.is_shown(node) }
  claim if chosen.landmarks.first() == entry { result.of_node[entry] == entry }

  // Only nodes that are alike share a place.
  claim every node, place in result.of_node {
    every other, other_place in result.of_node {
      if other_place == place and other != node {
        are_alike(original.holds, chosen.landmarks, node, other)
      }
    }
  }

  var placer = Placer {
    original,
    signatures: Signatures.of(original.holds, chosen.landmarks),
    places: Places { roles: [], of_node: List.filled(original.node_count(), unplaced) },
  }

  spec signatures = placer.signatures
  root_set = Set.of(roots)
  singles = chosen.landmarks + roots
  for done, node in singles {
    invariant every role in placer.places.roles { role is :single(_, _) }
    invariant every at in 0..done {
      placer.places.of_node.get(singles[at]) is some(place) and place != unplaced
    }

    invariant if done == 0 {
      placer.places.roles.is_empty()
    } else {
      placer.places.of_node[singles[0]] == 0
    }

    placer.show(node, reason_to_show(original, root_set, suspects, node))
  }

  spec shown = placer.places
  for chain in chosen.chains {
    invariant placer.has_added_to(signatures, shown)

    for node in chain { placer.merge(node, is_chain: true) }

    placer.open.clear()  // Nothing else may join this chain's stand-ins.
  }

  for node in 0..original.node_count() {
    invariant placer.has_added_to(signatures, shown)
    invariant every done in 0..node { placer.places.of_node[done] != unplaced }

    placer.merge(node, is_chain: false)
  }

  placer.places
}

// Whether all that was placed `before` is still as it was.
spec fn Placer.has_added_to(self, signatures: Signatures, before: Places) -> Bool {
  identical(@signatures, signatures)
    and @places.of_node.size == before.of_node.size
    and before.roles.is_prefix_of(@places.roles)
    and every node, place in before.of_node { place == unplaced or @places.of_node[node] == place }
}
