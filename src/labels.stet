// What the small snapshot's nodes are called. Every word here is our own, or a public one.
import ./kept { Kept }
import ./small { Small }

// A node's id in the small snapshot, which has nothing to do with the one in the original.
pub fn id_of(place: Int) -> Int { place + 1 }

pub fn name_of(small: Small, kept: Kept, place: Int) -> Text {
  kind = small.heap.kinds[place].noun
  noun: Text = if kept.objects.get(place) is some(name) { "{kind} {name.word}" } else { kind }
  objects = small.counts[place].with_noun("object", "objects")
  match small.places.roles[place] {
    :single(:entry, _) => "entry"
    :single(:suspect(number), _) => "suspect {number} ({noun})"
    :single(:root(engine_root), _) => "root ({engine_root?.noun else noun})"
    :single(:on_way, _) => noun
    :stand_in(:chain) => "chain of {objects}"
    :stand_in(:private_subtree(owner)) => "{objects} private to @{id_of(owner)}"
    :stand_in(:shared) => "{objects} shared"
    :stand_in(:garbage) => "{objects} of garbage"
  }
}
