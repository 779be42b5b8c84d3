import ./sketch { Sketch, chain }

test "a landmark breaks a cycle" {
  holds = Sketch.of(6, chain(0, 5) + [(2, 1), (5, 3)]).heap().holds
  expect Components.of(holds, [0]).labels == [0, 2, 2, 1, 1, 1]
  expect Components.of(holds, [0, 4]).labels == [0, 3, 3, 2, 1, 4]
}

test "the components are those that lib/graph finds" (seed: u64) {
  drawn = Sketch.random(seed)
  (holds, landmarks) = (drawn.heap().holds, drawn.random_suspects(seed))
  found = Components.of(holds, landmarks)
  expected =
    holds.filter_edges((_, edge) => not landmarks.has(edge.target)).strongly_connected_components()
  expect found.count == expected.count
  for node, label in found.labels {
    expect found.labels.map(other => other == label)
      == expected.labels.map(other => other == expected.labels[node])
  }
}
