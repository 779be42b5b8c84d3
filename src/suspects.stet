// Finds the suspects, which the user names by their ids or their classes in the original.
import ./scanner { Number }
import ./words { is_word }

pub data Id { number: Int }

// An id is given as a viewer shows it, such as @1234. The @ can be left out.
pub type Suspect = id(Id) | class(Text)

Suspect is Shown {
  fn text(self) -> Text {
    match self {
      :id(id) => "@{id.number}"
      :class(name) => name
    }
  }
}

pub Suspect is FromText {
  misfit = "must be an object's id or a class name, such as @1234 or Statement"

  fn read(text: Str) -> Suspect? {
    if is_word(text) { return :class(text) }
    :id(Id { number: try text.trim_prefix("@").parse_digits(10) })
  }
}

pub type BadSuspect = missing(Int) | missing_class(Text) | ambiguous(Int) | repeated(Int)

BadSuspect is Shown {
  fn text(self) -> LogLine {
    match self {
      :missing(id) => "the snapshot has no object @{id}"
      :missing_class(name) => "the snapshot has no object of class {name}"
      :ambiguous(id) => "the snapshot has more than one object @{id}"
      :repeated(id) => "@{id} is named twice"
    }
  }
}

pub fn classes(named: [Suspect]) -> Set<Text> {
  Set.of(named.filter_map(suspect => if suspect is :class(name) { name } else { none }))
}

// Returns each suspect's id, given the one that each class stands for.
pub fn ids_of(named: [Suspect], class_ids: Map<Text, Number>) -> List<Id> {
  // The order is kept, and nothing is refused but a class that has no object.
  claim fails == named.any(suspect => suspect is :class(name) and not class_ids.has(name))
  claim if succeeds {
    result.size == named.size and every position, suspect in named {
      match suspect {
        :id(id) => result[position] == id
        :class(name) => class_ids.get(name) == result[position].number
      }
    }
  }

  named.map(suspect => match suspect {
    :id(id) => id
    :class(name) => Id { number: class_ids.get(name) else fail BadSuspect.missing_class(name) }
  })
}

// Returns each suspect's node, given the id of every node.
pub fn find(ids: [Number], suspects: [Id]) -> List<Int> {
  // Each is the one node that has the suspect's id.
  claim if succeeds {
    result.size == suspects.size and every position, suspect in suspects {
      0 <= result[position] < ids.size
        and every node, id in ids { (id == suspect.number) == (node == result[position]) }
    }
  }

  var nodes = List<Int>()
  for suspect in suspects {
    node = ids.find_where(id => id == suspect.number) else fail BadSuspect.missing(suspect.number)
    if ids[node + 1..].any(id => id == suspect.number) { fail BadSuspect.ambiguous(suspect.number) }
    if nodes.has(node) { fail BadSuspect.repeated(suspect.number) }
    nodes.push(node)
  }

  nodes
}

test "a suspect is an id or a class name" {
  expect Suspect.read(each("@12", "12")) == :id(Id { number: 12 })
  name = each("Statement", "$Job_2", "_", "$", "x9")
  expect Suspect.read(name) == :class(name)
}

test "nothing else is a suspect" {
  text = each("", "@", "9lives", "@Statement", "#job", "Pool Client", "a.b", "Café", "Pool\n")
  expect Suspect.read(text) is none
}

test "a suspect has to be exactly one object" {
  expect find([1, 3, 5, 5], [Id { number: 3 }, Id { number: 1 }]) == [1, 0]
  expect find([1, 3, 5, 5], [Id { number: 2 }]) fails :missing(2)
  expect find([1, 3, 5, 5], [Id { number: 5 }]) fails :ambiguous(5)
  expect find([1, 3, 5, 5], [Id { number: 3 }, Id { number: 3 }]) fails :repeated(3)
}
