// Reads a V8 heap snapshot, a member at a time. Only `meanings` sees its strings, and keeps none.
import ./damage { Damage }
import ./layout { Layout }
import ./meanings { Sought, read_strings }
import ./rows { read_edges, read_nodes }
import ./scanner { Scanner }
import ./snapshot { Snapshot }
import ./words { Words }

// The members that we need, in the order that V8 writes them.
type Member = snapshot | nodes | edges | strings

pub fn read<S: Iterator of List<u8>>(
  take source: S,
  take public_words: Words? = none,
  wanted_classes: Set<Text> = Set(),
) -> Snapshot {
  var input = scanner.over(source)
  input.pass('{', "a JSON object")
  find_member(edit input, :snapshot)
  var header = List<u8>()
  input.any_value(piece => header.extend(piece))
  described = Layout.parse(header)

  find_next_member(edit input, :nodes)
  nodes = read_nodes(edit input, described)
  find_next_member(edit input, :edges)
  edges = read_edges(edit input, described, nodes.edge_counts)

  find_next_member(edit input, :strings)
  sought = Sought {
    synthetic_by_name: nodes.synthetic_by_name,
    public_words,
    classes: wanted_classes,
  }

  meant = read_strings(edit input, sought)
  if max(nodes.last_name, edges.last_name) >= meant.string_count { fail Damage.name }

  if has_more_members(edit input) and skip_to_member(edit input) is not none {
    fail Damage.out_of_order
  }

  input.finish()
  Snapshot.of(nodes, edges, meant, public_words)
}

// Passes over members such as allocation traces, up to the value of one that we need.
fn skip_to_member<S: Iterator of List<u8>>(edit input: Scanner<S>) -> Member? {
  var name = List<u8>()
  loop {
    input.string(edit name)
    input.pass(':', "a colon")
    if Member.all.first_where(member => member.name.bytes == name) is some(member) { return member }
    input.any_value(_ => {})
    if not has_more_members(edit input) { return none }
  }
}

// Passes the comma after a member, or else the end of the snapshot.
fn has_more_members<S: Iterator of List<u8>>(edit input: Scanner<S>) -> Bool {
  if input.accept(',') { return true }
  input.pass('}', "the rest of the snapshot")
  false
}

fn find_member<S: Iterator of List<u8>>(edit input: Scanner<S>, member: Member) {
  if skip_to_member(edit input) != member { fail Damage.out_of_order }
}

fn find_next_member<S: Iterator of List<u8>>(edit input: Scanner<S>, member: Member) {
  if not has_more_members(edit input) { fail Damage.out_of_order }
  find_member(edit input, member)
}
