// Writes the snapshots that tests spell out, from a list of their nodes.
import json
import ../disguise { Strings }
import ../heap { EdgeKind, Kind }
import ../writer

// `to` is the id of the node that the edge leads to.
pub type Edge =
  | context(name: Text, to: Int)
  | element(index: Int, to: Int)
  | property(name: Text, to: Int)
  | internal(name: Text, to: Int)
  | shortcut(name: Text, to: Int)
  | weak(name: Text, to: Int)

pub data Node { id: Int, kind: Kind, name: Text, bytes: Size, edges: List<Edge> }

pub fn Node.new(id: Int, kind: Kind, name: Str, bytes: Size, edges: [Edge] = []) -> Node {
  Node { id, kind, name, bytes, edges }
}

// The first node is the entry.
pub fn snapshot_of(nodes: [Node]) -> Text {
  var strings = Strings {}, node_rows = List<Int>(), edge_rows = List<Int>()
  for node in nodes {
    name = strings.position_of(node.name)
    node_rows.extend([Int(node.kind), name, node.id, node.bytes, node.edges.size, 0, 0])
    for edge in node.edges {
      (kind, name_or_index, id) = match edge {
        :context(text, to) => (EdgeKind.context, strings.position_of(text), to)
        :element(index, to) => (EdgeKind.element, index, to)
        :property(text, to) => (EdgeKind.property, strings.position_of(text), to)
        :internal(text, to) => (EdgeKind.internal, strings.position_of(text), to)
        :shortcut(text, to) => (EdgeKind.shortcut, strings.position_of(text), to)
        :weak(text, to) => (EdgeKind.weak, strings.position_of(text), to)
      }

      target = nodes.find_where(other => other.id == id) else panic("no node has the id {id}")
      edge_rows.extend([Int(kind), name_or_index, 7 * target])
    }
  }

  snapshot_of_rows(node_rows, edge_rows, strings.positions.keys())
}

// A snapshot in V8's layout, which has seven numbers for each node and three for each edge.
pub fn snapshot_of_rows(nodes: [Int], edges: [Int], strings: [Text]) -> Text {
  """
    {writer.opening()}"node_count":{nodes.size / 7},"edge_count":{edges.size / 3}},
    "nodes":{json.encode(nodes)},"edges":{json.encode(edges)},"strings":{json.encode(strings)}}
    """
}
