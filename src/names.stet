// The public names of a heap's objects and fields. It's all that the reader keeps of their names,
// so it knows nothing of any other name, or of what a string says.
import ./heap { Heap }
import ./words { Code, Name, Words, form_of, not_public }

pub type Names {
  pub readonly words: Words,
  of_nodes: List<Code>,
  of_edges: List<Code>,  // one for each of the heap's `holds.targets`
}

// `codes` has one for each of a snapshot's strings. The names are given as positions among those.
pub fn Names.of(
  take public: Words,
  codes: [Code],
  named: Heap,
  take node_names: List<u32>,
  take edge_names: List<u32>,
) -> Names {
  for node, edit name in node_names {
    // Any other kind's name is its contents, or may quote them.
    is_object = named.kinds[node] is :object | :closure | :native
    name = if is_object and form_of(codes[name]) == :plain { codes[name] } else { not_public }
  }

  for edge, edit name in edge_names {
    name = if named.edge_kinds[edge] is :property | :context { codes[name] } else { not_public }
  }

  Names { words: public, of_nodes: node_names, of_edges: edge_names }
}

pub fn Names.of_node(self, node: Int) -> Name? { @words.name_with(@of_nodes[node]) }

pub fn Names.of_edge(self, edge: Int) -> Name? { @words.name_with(@of_edges[edge]) }
