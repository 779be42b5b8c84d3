// Decides which nodes of the ways are interesting, and which are just links in a chain.
import ./heap { entry }
import ./ways { Way }

pub data Outline {
  landmarks: List<Int>,     // the nodes that are shown singly, starting with the entry
  chains: List<List<Int>>,  // the stretches of the ways that are collapsed, which may overlap
}

// A stretch with no forks is shown for this many nodes at each end. That's enough to tell a map
// from a list of listeners: the suspect's holders are then a context, a closure and a backing
// store.
const shown_at_each_end = 3

// A way can cross earlier ones at every step, as when they run in opposite directions along a list
// that's linked both ways. So only this many of its first and its last new forks count.
const forks_at_each_end = 3

// The nodes where ways begin, end, part or meet. There are only a few for each way.
fn forks(all_ways: [Way]) -> Set<Int> {
  var found = Set<Int>(), next = Map<Int, Int>(), previous = Map<Int, Int>()
  for way in all_ways {
    found.extend([way[0], way[way.size - 1]])
    var new_forks = List<Int>()
    for step in 1..way.size {
      (from, to) = (way[step - 1], way[step])
      if next.get_or_insert(from, to) != to { new_forks.push(from) }
      if previous.get_or_insert(to, from) != from { new_forks.push(to) }
    }

    new_forks.dedup()
    new_forks.retain(node => not found.has(node))
    found.extend(new_forks.first_items(forks_at_each_end))
    found.extend(new_forks.last_items(forks_at_each_end))
  }

  found
}

pub fn Outline.of(suspects: [Int], all_ways: [Way]) -> Outline {
  claim result.landmarks.first() == entry
  claim every suspect in suspects { result.landmarks.has(suspect) }

  at_forks = forks(all_ways)
  var landmarks = Set.of([entry] + suspects), chains = Set<List<Int>>()
  for way in all_ways {
    invariant landmarks.keys().first() == entry
      and every suspect in suspects { landmarks.has(suspect) }

    landmarks.extend(way.filter(node => at_forks.has(node)))
    for stretch in way.split_where(node => at_forks.has(node)) {
      invariant landmarks.keys().first() == entry
        and every suspect in suspects { landmarks.has(suspect) }

      // A stand-in for a single node would hide it, and save nothing.
      if stretch.size <= 2 * shown_at_each_end + 1 {
        landmarks.extend(stretch)
      } else {
        landmarks.extend(stretch.first_items(shown_at_each_end))
        landmarks.extend(stretch.last_items(shown_at_each_end))
        chains.add(copy stretch[shown_at_each_end..stretch.size - shown_at_each_end])
      }
    }
  }

  Outline { landmarks: landmarks.keys(), chains: chains.keys() }
}

fn nodes(first: Int, last: Int) -> Way { List.filled_by(last - first + 1, step => first + step) }

test "a short way is shown whole, and so is a suspect with no way" {
  outline = Outline.of([9, 50], [nodes(1, 9)])
  expect outline.landmarks.sorted() == nodes(0, 9) + [50] and outline.chains == []
}

test "the middle of a long way is a chain, however many ways share it" {
  outline = Outline.of([20, 30], [nodes(1, 20), nodes(1, 19) + [30]])
  expect outline.landmarks.sorted() == nodes(0, 4) + nodes(16, 20) + [30]
  expect outline.chains == [nodes(5, 15)]
}

test "a chain stops short of the node where two ways meet" {
  outline = Outline.of([40], [nodes(1, 40), [99] + nodes(20, 40)])
  expect outline.chains == [nodes(5, 16), nodes(24, 36)]
}

test "of the forks that a way makes, only the first and the last few count" {
  outline = Outline.of([1, 99], [nodes(1, 99), nodes(1, 99).reversed()])
  expect outline.landmarks.sorted() == nodes(0, 7) + nodes(93, 99)
  expect outline.chains == [nodes(8, 92), nodes(8, 92).reversed()]
}
