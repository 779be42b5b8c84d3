// Gives each node of the original exactly one place in the small snapshot.
import ./heap { EngineRoot, Heap, entry }
import ./outline { Outline }
import ./signature { Signature, Signatures }

// Why one node is shown by itself.
pub type Reason = entry | suspect(number: Int) | root(EngineRoot?) | on_way

// What a stand-in replaces. A private subtree is held by way of one landmark alone.
pub type Replaces = chain | private_subtree(owner: Int) | shared | garbage

pub type Role = single(Reason, node: Int) | stand_in(Replaces)

// A place is a position in `roles`. The landmarks come first, in the outline's order.
pub data Places { roles: List<Role>, of_node: List<u32> }

const unplaced: u32 = 0xffff_ffff

// Viewers keep a size in 32 bits, so a heavier stand-in is split.
const max_stand_in_bytes = 0xffff_ffff

// A stand-in that can take more nodes.
data Open { place: u32, bytes: Int }

type Placer {
  original: read Heap,
  signatures: Signatures,
  places: Places,
  open: Map<Signature, Open> = Map(),
}

fn Placer.show(edit self, node: Int, reason: Reason) {
  if @places.of_node[node] != unplaced { return }
  @places.of_node[node] = u32(@places.roles.size)
  @places.roles.push(:single(reason, node))
}

fn Placer.merge(edit self, node: Int, is_chain: Bool) {
  ties = @signatures.at(node)
  size = @original.sizes[node]
  if edit @open.get(ties) is some(stand_in) and stand_in.bytes + size <= max_stand_in_bytes {
    stand_in.bytes += size
    @places.of_node[node] = stand_in.place
    return
  }

  place = u32(@places.roles.size)
  @places.roles.push(
    :stand_in(if is_chain { :chain } else { held_by(@signatures.holders_of(ties)) })
  )
  @places.of_node[node] = place
  @open[ties] = Open { place, bytes: size }
}

fn held_by(holders: [Size]) -> Replaces {
  match holders {
    [] => :garbage
    [owner] => :private_subtree(owner)
    else => :shared
  }
}

fn reason_to_show(original: Heap, roots: Set<Int>, suspects: [Int], node: Int) -> Reason {
  if suspects.find(node) is some(position) { return :suspect(position + 1) }
  if node == entry { return :entry }
  if roots.has(node) { :root(original.engine_roots.get(node)) } else { :on_way }
}

pub fn Places.of(original: Heap, roots: [Int], suspects: [Int], chosen: Outline) -> Places {
  var placer = Placer {
    original,
    signatures: Signatures.of(original.holds, chosen.landmarks),
    places: Places { roles: [], of_node: List.filled(original.node_count(), unplaced) },
  }

  root_set = Set.of(roots)
  for node in chosen.landmarks + roots {
    placer.show(node, reason_to_show(original, root_set, suspects, node))
  }

  for chain in chosen.chains {
    for node in chain { placer.merge(node, is_chain: true) }
    placer.open.clear()  // Nothing else may join this chain's stand-ins.
  }

  for node in 0..original.node_count() {
    if placer.places.of_node[node] == unplaced { placer.merge(node, is_chain: false) }
  }

  placer.places
}
