// Why a snapshot is refused, though it's valid JSON and has a header that can be used.

pub table Damage | message: LogLine {
  out_of_order   | "it doesn't have snapshot, nodes, edges and strings, once each and in that order"
  node_count     | "it doesn't have as many nodes as its header says"
  edge_count     | "its header, its nodes and its edges disagree on the number of edges"
  node_kind      | "a node has a type that the header doesn't list"
  edge_kind      | "an edge has a type that isn't known"
  edge_target    | "an edge doesn't lead to a node"
  name           | "a name isn't among its strings"
  too_heavy      | "its sizes add up to 2^53 bytes or more"
}

Damage is Shown {
  fn text(self) -> LogLine { @message }
}
