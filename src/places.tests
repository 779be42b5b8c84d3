import ./plan { Plan }
import ./sketch { Sketch, chain }

fn planned_places(drawn: Sketch, suspects: [Int]) -> Places {
  built = drawn.heap()
  Plan.of(built, built.roots(), suspects, 4).places
}

fn Places.role_of(self, node: Int) -> Role { @roles[@of_node[node]] }

test "what's off the ways is private, shared or garbage" {
  // Root 1 holds suspects 2 and 3. Suspect 2 owns 4 and 5, and both have 6. Root 8 holds nothing.
  drawn = Sketch.of(9, [(0, 1), (1, 2), (1, 3), (2, 4), (4, 5), (2, 6), (3, 6), (0, 8)])
  found = planned_places(drawn, [3, 2])
  expect found.role_of(0) == :single(:entry, 0) and found.of_node[0] == 0
  expect found.role_of(1) == :single(:root(none), 1) and found.role_of(8) == :single(:root(none), 8)
  expect found.role_of(2) == :single(:suspect(2), 2)
  expect found.role_of(4) == :stand_in(:private_subtree(Int(found.of_node[2])))
  expect found.of_node[5] == found.of_node[4]
  expect found.role_of(6) == :stand_in(:shared)
  expect found.role_of(7) == :stand_in(:garbage)
}

test "a long chain takes one place" {
  found = planned_places(Sketch.of(1001, chain(0, 1000)), [1000])
  expect found.roles.size == 10
  expect found.role_of(4) == :single(:on_way, 4) and found.role_of(5) == :stand_in(:chain)
  expect found.of_node[996] == found.of_node[5]
}

test "a stand-in is split before it passes 4 GiB" {
  var drawn = Sketch.of(5, chain(0, 4))
  drawn.sizes = [0, 8, (1 << 32) - 2, 1, 1]
  expect planned_places(drawn, [1]).of_node == [0, 1, 2, 2, 3]
}

test "an outline can't merge a root or a suspect into a chain" {
  built = Sketch.of(6, chain(0, 5)).heap()
  found = Places.of(built, [0, 1], [5], Outline { landmarks: [0, 5], chains: [[1, 2, 3, 4, 5]] })
  expect found.of_node == [0, 2, 3, 3, 3, 1]
}
