// The public names that the small snapshot keeps: those of the objects that are shown singly, and
// of the fields between them.
import ./heap { EdgeKind, Heap }
import ./names { Names }
import ./places { Places }
import ./words { Name }

pub data Field { name: Name, kind: EdgeKind }

pub data Kept {
  objects: Map<Int, Name> = Map(),               // by place
  fields: Map<(Int, Int), List<Field>> = Map(),  // by the places that they lead from and to
}

pub fn Kept.of(original: Heap, public: Names, placed: Places) -> Kept {
  var kept = Kept {}
  for from, role in placed.roles {
    :single(reason, node) = role else continue

    // The entry's label has no kind for a word to follow.
    if reason != :entry and public.of_node(node) is some(name) { kept.objects[from] = name }

    first = original.holds.first_edge(node)
    for position, target in original.holds.successors(node) {
      to = Int(placed.of_node[target])
      if to == from or placed.roles[to] is :stand_in(_) { continue }
      name = public.of_edge(first + position) else continue
      kind = original.edge_kinds[first + position]
      kept.fields.get_or_insert((from, to), []).push(Field { name, kind })
    }
  }

  kept
}

// The names of the fields from one place to another, of one kind or else of all.
pub fn Kept.field_names(self, from: Int, to: Int, kind: EdgeKind? = none) -> Text? {
  fields = (try @fields.get((from, to))).filter(field => kind is none or kind == field.kind)
  if fields.is_empty() { return none }
  in_order(fields.map(field => field.name.text())).join(", ")
}

pub fn Kept.words_used(self) -> List<Text> {
  of_fields = @fields.values().flat_map(fields => fields.map(field => field.name))
  in_order((@objects.values() + of_fields).map(name => name.word))
}

// Each text once, in byte order.
fn in_order(texts: [Text]) -> List<Text> { Set.of(texts).keys().sorted() }
