// Finds the suspects, which the user names by their ids in the original.
import ./scanner { Number }

// An id as a viewer shows it, such as @1234. The @ can be left out.
pub data Id { number: Int }

Id is Shown {
  fn text(self) -> Text { "@{@number}" }
}

pub Id is FromText {
  misfit = "must be an object's id, such as @1234"

  fn read(text: Str) -> Id? { Id { number: try text.trim_prefix("@").parse_digits(10) } }
}

pub type BadSuspect = missing(Int) | ambiguous(Int) | repeated(Int)

BadSuspect is Shown {
  fn text(self) -> LogLine {
    match self {
      :missing(id) => "the snapshot has no object @{id}"
      :ambiguous(id) => "the snapshot has more than one object @{id}"
      :repeated(id) => "@{id} is named twice"
    }
  }
}

// Returns each suspect's node, given the id of every node.
pub fn find(ids: [Number], suspects: [Id]) -> List<Int> {
  // Each is the one node that has the suspect's id.
  claim if succeeds {
    result.size == suspects.size and every position, suspect in suspects {
      0 <= result[position] < ids.size
        and every node, id in ids { (id == suspect.number) == (node == result[position]) }
    }
  }

  var nodes = List<Int>()
  for suspect in suspects {
    node = ids.find_where(id => id == suspect.number) else fail BadSuspect.missing(suspect.number)
    if ids[node + 1..].any(id => id == suspect.number) { fail BadSuspect.ambiguous(suspect.number) }
    if nodes.has(node) { fail BadSuspect.repeated(suspect.number) }
    nodes.push(node)
  }

  nodes
}

test "a suspect has to be exactly one object" {
  expect find([1, 3, 5, 5], [Id { number: 3 }, Id { number: 1 }]) == [1, 0]
  expect find([1, 3, 5, 5], [Id { number: 2 }]) fails :missing(2)
  expect find([1, 3, 5, 5], [Id { number: 5 }]) fails :ambiguous(5)
  expect find([1, 3, 5, 5], [Id { number: 3 }, Id { number: 3 }]) fails :repeated(3)
}
