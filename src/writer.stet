// Writes the small heap as a V8 heap snapshot, laid out as V8 does it.
import json
import ./heap { EdgeKind, Kind, WeakEdge }
import ./kept { Kept }
import ./labels
import ./small { Small }

const node_fields: List<Text> = [
  "type", "name", "id", "self_size", "edge_count", "trace_node_id", "detachedness",
]

// The text that every small snapshot begins with. V8's own begin differently, since V8 breaks no
// lines here.
pub fn opening() -> Text {
  kinds = json.encode(Kind.all.map(kind => "{kind.v8_name}"))
  edge_kinds = json.encode(EdgeKind.all.map(kind => "{kind.name}"))
  """
    \{"snapshot":\{"meta":\{"node_fields":{json.encode(node_fields)},
    "node_types":[{kinds},"string","number","number","number","number","number"],
    "edge_fields":["type","name_or_index","to_node"],
    "edge_types":[{edge_kinds},"string_or_number","node"],
    "trace_function_info_fields":["function_id","name","script_name","script_id","line","column"],
    "trace_node_fields":["id","function_info_index","count","size","children"],
    "sample_fields":["timestamp_us","last_assigned_id"],
    "location_fields":["object_index","script_id","line","column"]},
    """
}

fn header(node_count: Size, edge_count: Size) -> Text {
  """
    {opening()}
    "node_count":{node_count},"edge_count":{edge_count},"trace_function_count":0}
    """
}

// The position of the string that an edge gets in place of a private name.
const erased = 0

// An edge of these kinds has an index in place of a name. The original's could be a customer's
// number, so it gets its position among its node's edges.
fn edge_row(kind: EdgeKind, position: Int, to: u32, name: Int = erased) -> Text {
  name_or_index = if kind is :element | :hidden { position } else { name }
  "{Int(kind)},{name_or_index},{Int(to) * node_fields.size}"
}

// A node's row has these numbers, in the order of `node_fields`.
fn node_row(kind: Kind, name: Int, id: Int, size: Size, edge_count: Int) -> Text {
  claim gives_size(result, size)

  "{Int(kind)},{name},{id},{size},{edge_count},0,0"
}

// Whether the row has a number for each field, and the one for `self_size` is `size`.
spec fn gives_size(row: [u8], size: Int) -> Bool {
  numbers = row.parts(',')
  numbers.size == node_fields.size and every column, field in node_fields {
    if field == "self_size" { numbers[column] == signed_decimal(size) }
  }
}

data Tables { nodes: List<Text>, edges: List<Text>, strings: List<Text> }

fn Tables.of(small: Small, kept: Kept) -> Tables {
  // There's a row for each node, with its exact weight.
  claim result.nodes.size == small.heap.node_count()
  claim every place, row in result.nodes {
    small.heap.sizes.get(place) is some(size) and gives_size(row, size)
  }

  built = small.heap
  weak_edges = built.weak_edges.group_by(edge => Int(edge.from))
  var strings = Map<Text, Int>(), nodes = List<Text>(), edges = List<Text>()
  strings["(erased)"] = erased
  for place in 0..built.node_count() {
    edges_before = edges.size
    first = built.holds.first_edge(place)
    for position, to in built.holds.successors(place) {
      kind = built.edge_kinds[first + position]
      name = if kept.field_names(place, to, kind) is some(text) {
        strings.get_or_insert(text, strings.size)
      } else {
        erased
      }

      edges.push(edge_row(kind, position, to, name))
    }

    if weak_edges.get(place) is some(weak) {
      for edge in weak {
        edges.push(edge_row(:weak, edges.size - edges_before, edge.to))
      }
    }

    name = strings.get_or_insert(labels.name_of(small, kept, place), strings.size)
    id = labels.id_of(place)
    nodes.push(
      node_row(built.kinds[place], name, id, built.sizes[place], edges.size - edges_before)
    )
  }

  Tables { nodes, edges, strings: strings.keys() }
}

pub fn write(small: Small, kept: Kept) -> Text {
  // The list of nodes is those rows, and nothing else.
  claim result.contains("\n\"nodes\":[{Tables.of(small, kept).nodes.join("\n,")}],\n")

  Tables { nodes, edges, strings } = Tables.of(small, kept)
  """
    {header(nodes.size, edges.size)},
    "nodes":[{nodes.join("\n,")}],
    "edges":[{edges.join("\n,")}],
    "trace_function_infos":[],
    "trace_tree":[],
    "samples":[],
    "locations":[],
    "strings":[{strings.map(text => json.quote(text)).join(",\n")}]}

    """
}
