// Collects both snapshots, by plain searches that know nothing of how the small one was made.
import graph { Graph }
import parallel
import ./heap { Heap }

pub data Fate {
  survives: Bool,
  retained_bytes: Int,        // what releasing the suspect would free
  is_reached_by: List<Bool>,  // for each root
}

// What collecting a heap shows. It has to be the same for both snapshots.
pub data Outcome { total_bytes: Int, live_bytes: Int, fates: List<Fate> }

// `holders` is the heap's graph with its edges reversed.
pub fn Outcome.of(collected: Heap, holders: Graph, roots: [Int], suspects: [Int]) -> Outcome {
  is_live = collected.survivors()
  live_bytes = collected.bytes_of(is_live)
  fates = parallel.map(suspects, suspect => {
    // allow(slow-guard): the list that it checks has one item.
    reaches_suspect = holders.reached([suspect])
    Fate {
      survives: is_live[suspect],
      retained_bytes: live_bytes - collected.bytes_of(collected.survivors(released: suspect)),
      is_reached_by: roots.map(root => reaches_suspect[root]),
    }
  })

  Outcome { total_bytes: collected.sizes.sum(), live_bytes, fates }
}

pub type Comparison { pub readonly original: Outcome, pub readonly small: Outcome }
  claim @original == @small

// Returns none if the two differ in any way.
pub fn Comparison.if_alike(take original: Outcome, take small: Outcome) -> Comparison? {
  claim (result is not none) == (old original == old small)

  if original == small { Comparison { original, small } } else { none }
}
