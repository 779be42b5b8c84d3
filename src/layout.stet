// A snapshot's header, which says how its nodes and edges are laid out as rows of numbers. The
// columns and the codes differ between versions of V8.
import json
import ./heap { EdgeKind, Kind }

pub data NodeColumns { width: Size, kind: Size, name: Size, id: Size, size: Size, edge_count: Size }
pub data EdgeColumns { width: Size, kind: Size, name: Size, target: Size }

pub data Layout {
  node_count: Size,
  edge_count: Size,
  nodes: NodeColumns,
  edges: EdgeColumns,
  kinds: List<Kind>,
  edge_kinds: List<EdgeKind?>,  // none for a kind that we don't know
}

// The most nodes, and the most edges, that a Graph holds.
const max_count = 1 << 30

pub table HeaderProblem | message: LogLine {
  incomplete            | "its header doesn't describe its nodes and edges"
  too_large             | "it has more than 2^30 nodes or edges"
  empty                 | "it has no nodes"
}

HeaderProblem is Shown {
  fn text(self) -> LogLine { @message }
}

fn texts_in(list: json.Node) -> List<Text> { list.list(f: item => item.text()) }

fn column(fields: [Text], name: Str) -> Size {
  fields.find_where(field => field == name) else fail HeaderProblem.incomplete
}

fn read(header: [u8]) -> Layout {
  doc = json.parse(header)
  meta = doc.at("meta")
  node_count = doc.at("node_count").int(min: 0)
  edge_count = doc.at("edge_count").int(min: 0)
  if node_count > max_count or edge_count > max_count { fail HeaderProblem.too_large }
  if node_count == 0 { fail HeaderProblem.empty }

  node_fields = texts_in(meta.at("node_fields"))
  nodes = NodeColumns {
    width: node_fields.size,
    kind: column(node_fields, "type"),
    name: column(node_fields, "name"),
    id: column(node_fields, "id"),
    size: column(node_fields, "self_size"),
    edge_count: column(node_fields, "edge_count"),
  }

  edge_fields = texts_in(meta.at("edge_fields"))
  edges = EdgeColumns {
    width: edge_fields.size,
    kind: column(edge_fields, "type"),
    name: column(edge_fields, "name_or_index"),
    target: column(edge_fields, "to_node"),
  }

  kinds = texts_in(meta.at("node_types").item(nodes.kind))
    .map(name => Kind.all.first_where(kind => kind.v8_name == name) else Kind.hidden)
  edge_kinds =
    texts_in(meta.at("edge_types").item(edges.kind)).map(name => EdgeKind.from_name(name))
  Layout { node_count, edge_count, nodes, edges, kinds, edge_kinds }
}

pub fn Layout.parse(header: [u8]) -> Layout {
  read(header) catch json.Error(_) { fail HeaderProblem.incomplete }
}

const sample = `{"meta":{"node_fields":["id","type","name","edge_count","self_size","extra"],`
  + `"node_types":["number",["object","from the future"]],`
  + `"edge_fields":["type","name_or_index","to_node"],"edge_types":[["weak","odd"]]},`
  + `"node_count":2,"edge_count":0}`

test "columns and codes come from the header" {
  layout = Layout.parse(sample)
  expect layout.nodes == NodeColumns { width: 6, kind: 1, name: 2, id: 0, size: 4, edge_count: 3 }
  expect layout.kinds == [:object, :hidden]
  expect layout.edge_kinds == [:weak, none]
}

test "a header that can't be used is refused" {
  expect Layout.parse(each("7", "\{}", sample.replace("self_size", "size"))) fails :incomplete
  expect Layout.parse(sample.replace(":2,", ":0,")) fails :empty
  expect Layout.parse(sample.replace(":0}", ":1073741825}")) fails :too_large
}
