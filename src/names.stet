// The public names of a heap's objects and fields. It's all that the reader keeps of their names,
// so it knows nothing of any other name, or of what a string says.
import ./heap { Heap }
import ./words { Code, Name, Words, form_of, not_public }

pub type Names {
  pub readonly words: Words,
  pub readonly of_nodes: List<Code>,
  pub readonly of_edges: List<Code>,  // one for each of the heap's `holds.targets`
}

// `codes` has one for each of a snapshot's strings. The names are given as positions among those.
pub fn Names.of(
  take public_words: Words,
  codes: [Code],
  named: Heap,
  node_names: [u32],
  edge_names: [u32],
) -> Names {
  // A name is its own node's or edge's, and no other kinds than these have one.
  claim result.of_nodes.size == node_names.size and every node, code in result.of_nodes {
    code == not_public
      or (codes.get(node_names[node]) == code
        and named.kinds.get(node) is some(:object | :closure | :native))
  }

  claim result.of_edges.size == edge_names.size and every edge, code in result.of_edges {
    code == not_public
      or (codes.get(edge_names[edge]) == code
        and named.edge_kinds.get(edge) is some(:property | :context))
  }

  of_nodes = List.filled_by(node_names.size, node => {
    // Any other kind's name is its contents, or may quote them.
    is_object = named.kinds[node] is :object | :closure | :native
    code = codes[node_names[node]]
    if is_object and form_of(code) == :plain { code } else { not_public }
  })

  of_edges = List.filled_by(edge_names.size, edge => {
    is_field = named.edge_kinds[edge] is :property | :context
    if is_field { codes[edge_names[edge]] } else { not_public }
  })

  Names { words: public_words, of_nodes, of_edges }
}

pub fn Names.of_node(self, node: Int) -> Name? {
  claim if result is some(name) { @words.all.has(name.word) }

  @words.name_with(@of_nodes[node])
}

pub fn Names.of_edge(self, edge: Int) -> Name? {
  claim if result is some(name) { @words.all.has(name.word) }

  @words.name_with(@of_edges[edge])
}
