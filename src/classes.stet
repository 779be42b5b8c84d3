// Finds the object that a class name stands for.
import bitset { BitSet }
import ./heap { EdgeKind, Kind }
import ./scanner { Number }

pub fn names_a_prototype(property: Str) -> Bool { property is "prototype" | "__proto__" }

// Says which nodes are prototypes, given each edge's kind, name and target. V8 names a subclass's
// prototype for the class that it extends, so only the edges to it tell it from an instance.
pub fn prototypes(
  node_count: Size,
  prototype_names: BitSet,
  kinds: [EdgeKind],
  names: [u32],
  targets: [u32],
) -> List<Bool> {
  require names.size == kinds.size and targets.size == kinds.size
  claim result.size == node_count
  claim every node, is_prototype in result {
    is_prototype == any edge in 0..kinds.size {
      targets[edge] == node and kinds[edge] == :property and prototype_names.has(names[edge])
    }
  }

  var found = List.filled(node_count, false)
  if prototype_names.is_empty() { return found }
  for edge, kind in kinds {
    if kind == :property and prototype_names.has(names[edge]) { found[targets[edge]] = true }
  }

  found
}

// Returns the lowest id among each class's objects that aren't prototypes, and leaves out a class
// that has none. A node's name is a position among the snapshot's strings, and several of those may
// spell the same class.
pub fn lowest_ids(
  class_by_name: Map<Int, Text>,
  kinds: [Kind],
  names: [u32],
  ids: [Number],
  is_prototype: [Bool],
) -> Map<Text, Number> {
  // Each id is that of an object of its class, which isn't a prototype.
  claim every class, id in result {
    any node in 0..kinds.size {
      class_of(node, class_by_name, kinds, names) == class
        and is_prototype.get(node) == false
        and ids.get(node) == id
    }
  }

  // No such object is overlooked, or has a lower id.
  claim every node in 0..kinds.size {
    if class_of(node, class_by_name, kinds, names) is some(class)
        and is_prototype.get(node) != true {
      result.get(class) is some(id) and ids.get(node) is some(own_id) and id <= own_id
    }
  }

  var lowest = Map<Text, Number>()
  if class_by_name.is_empty() { return lowest }
  for node, kind in kinds {
    if kind != :object or is_prototype[node] { continue }
    if class_by_name.get(Int(names[node])) is some(class) {
      edit id = lowest.get_or_insert(class, ids[node])
      id = min(id, ids[node])
    }
  }

  lowest
}

spec fn class_of(node: Int, class_by_name: Map<Int, Text>, kinds: [Kind], names: [u32]) -> Text? {
  if kinds.get(node) != :object { return none }
  class_by_name.get(Int(try names.get(node)))
}

test "a class stands for its object with the lowest id, whichever string names it" {
  class_by_name: Map<Int, Text> = Map.of_pairs([(1, "Job"), (2, "Job"), (3, "Pool")])
  kinds: List<Kind> = [:object, :object, :object, :object]
  expect lowest_ids(class_by_name, kinds, [0, 1, 2, 1], [1, 101, 99, 103], [false; 4]).entry_list()
    == [MapEntry { key: "Job", value: 99 }]
}

test "no other kind of node has a class" {
  kind = each(Kind.all)
  found = lowest_ids(Map.of_pairs([(0, "Job")]), [kind, :object], [0, 0], [3, 5], [false; 2])
  expect found.get("Job") == if kind == :object { 3 } else { 5 }
}
