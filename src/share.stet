// Makes all that the user sends on: the small snapshot and the comparison.
import ./heap { Heap }
import ./report
import ./shrink { Shrunk }
import ./snapshot { Snapshot }
import ./suspects { Suspect }
import ./ways { WayLimit }

pub data Shared { snapshot: Text, comparison: Text, way_limit: WayLimit }

fn nodes_of(private: Snapshot, named: [Suspect]) -> List<Int> {
  suspects.find(private.ids, suspects.ids_of(named, private.class_ids))
}

fn is_by_class(named: [Suspect]) -> List<Bool> { named.map(suspect => suspect is :class(_)) }

// The comparison is sent on, so a class is taken from the public names, and not as it was typed.
fn classes_shown(shrunk: Shrunk, by_class: [Bool]) -> List<Text?> {
  List.filled_by(shrunk.suspects.size, position => {
    if by_class[position] { shrunk.kept.objects.get(shrunk.suspects[position])?.word } else { none }
  })
}

pub fn share(private: Snapshot, named: [Suspect], way_limit: WayLimit?) -> Shared uses nothing {
  spec made = shrink.shrink(private.heap, nodes_of(private, named), way_limit, private.names)
  claim if succeeds {
    result.snapshot == made.snapshot
      and result.comparison
        == report.write(made, classes_shown(made, is_by_class(named)), private.names is not none)
  }

  shrunk = shrink.shrink(private.heap, nodes_of(private, named), way_limit, private.names)
  classes = classes_shown(shrunk, is_by_class(named))
  comparison = report.write(shrunk, classes, lists_words: private.names is not none)
  Shared { comparison, snapshot: shrunk.snapshot, way_limit: shrunk.way_limit }
}

// All that may be revealed, apart from public names. The fields are listed so that a new one isn't
// let in unnoticed.
spec fn have_same_shape(first: Heap, second: Heap) -> Bool {
  first.kinds == second.kinds
    and first.sizes == second.sizes
    and identical(first.holds, second.holds)
    and first.edge_kinds == second.edge_kinds
    and first.weak_edges == second.weak_edges
    and identical(first.engine_roots, second.engine_roots)
}

// Two snapshots of the same shape, with the same public names and the same nodes as suspects, give
// the very same output, whatever their ids, their suspects' classes and whatever else the reader
// kept. Only a public name can show which suspects were given by class.
pub proof fn only_the_shape_and_public_names_are_shared(
  first: Snapshot,
  first_named: [Suspect],
  second: Snapshot,
  second_named: [Suspect],
  way_limit: WayLimit?,
) {
  require have_same_shape(first.heap, second.heap) and identical(first.names, second.names)
  claim if share(first, first_named, way_limit) returns one
      and share(second, second_named, way_limit) returns other
      and nodes_of(first, first_named) == nodes_of(second, second_named) {
    one.snapshot == other.snapshot
      and if first.names is none or is_by_class(first_named) == is_by_class(second_named) {
        one.comparison == other.comparison
      }
  }
}

// Leaving out --ways gives just what giving the number that was used does.
pub proof fn the_default_is_one_of_the_limits(private: Snapshot, named: [Suspect]) {
  claim if share(private, named, none) returns by_default
      and share(private, named, by_default.way_limit) returns given {
    by_default == given
  }
}
