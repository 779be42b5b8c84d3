// Settles the ways to show, and so each node's place.
import ./heap { Heap }
import ./outline { Outline }
import ./places { Places }
import ./ways { Way, WayLimit }

// These two only apply if the user doesn't give --ways.
pub const usual_way_limit: WayLimit = 4
pub const max_stand_ins = 10_000

pub data Plan {
  way_limit: WayLimit,
  ways: List<List<Way>>,  // to each suspect
  landmarks: List<Int>,
  places: Places,
}

pub fn Plan.of(original: Heap, roots: [Int], suspects: [Int], way_limit: WayLimit) -> Plan {
  found = ways.find(original, roots, suspects, way_limit)
  chosen = Outline.of(suspects, found.flat_map(to_suspect => to_suspect))
  placed = Places.of(original, roots, suspects, chosen)
  Plan { way_limit, ways: found, landmarks: chosen.landmarks, places: placed }
}

// It counts down, since one more way can give fewer stand-ins, by showing what one replaced.
pub fn Plan.by_default(original: Heap, roots: [Int], suspects: [Int]) -> Plan {
  claim identical(result, Plan.of(original, roots, suspects, result.way_limit))
  claim result.way_limit <= 4
  claim result.way_limit == 1 or result.places.stand_in_count() <= 10_000
  claim every more: WayLimit {
    if result.way_limit < more <= 4 {
      Plan.of(original, roots, suspects, more).places.stand_in_count() > 10_000
    }
  }

  for way_limit in reverse 2..=usual_way_limit {
    tried = Plan.of(original, roots, suspects, way_limit)
    if tried.places.stand_in_count() <= max_stand_ins { return tried }
  }

  Plan.of(original, roots, suspects, 1)
}
