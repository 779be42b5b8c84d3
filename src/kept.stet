// The public names that the small snapshot keeps: those of the objects that are shown singly, and
// of the fields between them.
import ./heap { EdgeKind, Heap }
import ./names { Names }
import ./places { Places }
import ./words { Name }

pub data Field { name: Name, kind: EdgeKind }

pub data Kept {
  objects: Map<Int, Name> = Map(),               // by place
  fields: Map<(Int, Int), List<Field>> = Map(),  // by the places that they lead from and to
}

pub fn Kept.of(original: Heap, public_names: Names, placed: Places) -> Kept {
  // An object's name is a public word, and belongs to the one node that its place shows.
  claim every place, name in result.objects {
    public_names.words.all.has(name.word)
      and placed.roles.get(place) is some(:single(_, node))
      and public_names.of_node(node) == name
  }

  claim are_true_fields(result.fields, original, public_names, placed)

  var kept = Kept {}
  for from, role in placed.roles {
    invariant are_true_fields(kept.fields, original, public_names, placed)

    :single(reason, node) = role else continue

    // The entry's label has no kind for a word to follow.
    if reason != :entry and public_names.of_node(node) is some(name) { kept.objects[from] = name }

    first = original.holds.first_edge(node)
    for position, target in original.holds.successors(node) {
      invariant are_true_fields(kept.fields, original, public_names, placed)

      to = Int(placed.of_node[target])
      if to == from or placed.roles[to] is :stand_in(_) { continue }
      name = public_names.of_edge(first + position) else continue
      kind = original.edge_kinds[first + position]
      kept.fields.get_or_insert((from, to), []).push(Field { name, kind })
    }
  }

  kept
}

spec fn are_true_fields(
  fields: Map<(Int, Int), List<Field>>,
  original: Heap,
  public_names: Names,
  placed: Places,
) -> Bool {
  every ends, between in fields {
    every field in between {
      is_true_field(field, ends.0, ends.1, original, public_names, placed)
    }
  }
}

// Whether the field has the kind and the public name of an edge between the two nodes that these
// places show singly.
spec fn is_true_field(
  field: Field,
  from: Int,
  to: Int,
  original: Heap,
  public_names: Names,
  placed: Places,
) -> Bool {
  public_names.words.all.has(field.name.word)
    and placed.roles.get(from) is some(:single(_, node))
    and placed.roles.get(to) is some(:single(_, _))
    and 0 <= node < original.holds.node_count
    and any position, target in original.holds.successors(node) {
      edge = original.holds.first_edge(node) + position
      placed.of_node.get(target) is some(place)
        and place == to
        and original.edge_kinds.get(edge) == field.kind
        and public_names.of_edge(edge) returns _
        and public_names.of_edge(edge) == field.name
    }
}

// The names of the fields from one place to another, of one kind or else of all.
pub fn Kept.field_names(self, from: Int, to: Int, kind: EdgeKind? = none) -> Text? {
  fields = (try @fields.get((from, to))).filter(field => kind is none or kind == field.kind)
  if fields.is_empty() { return none }
  in_order(fields.map(field => field.name.text())).join(", ")
}

pub fn Kept.words_used(self) -> List<Text> {
  of_fields = @fields.values().flat_map(fields => fields.map(field => field.name))
  in_order((@objects.values() + of_fields).map(name => name.word))
}

// Each text once, in byte order.
fn in_order(texts: [Text]) -> List<Text> { Set.of(texts).keys().sorted() }
