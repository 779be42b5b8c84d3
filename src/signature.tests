import ./sketch { Sketch }

// Whether there's a path from `from` to `to` with no landmark between them.
fn has_path(drawn: Sketch, landmarks: [Int], from: Int, to: Int) -> Bool {
  drawn.kept_by(from, released: landmarks.filter(node => node != from and node != to))[to]
}

test "signatures agree with a search between each node and each landmark" (seed: u64) {
  drawn = Sketch.random(seed)
  landmarks = Set.of(drawn.random_suspects(seed) + drawn.random_suspects(seed +% 1)).keys()
  holds = drawn.heap().holds
  found = Signatures.of(holds, landmarks)
  for node in 0..drawn.sizes.size {
    if landmarks.has(node) { continue }
    signature = found.at(node)
    expect found.holders_of(signature).map(position => landmarks[position])
      == landmarks.filter(landmark => has_path(drawn, landmarks, landmark, node))
    expect found.held.sets.members[signature.held].list().map(position => landmarks[position])
      == landmarks.filter(landmark => has_path(drawn, landmarks, node, landmark))
  }
}

test "equal sets have one number, even with more unions than are remembered" {
  var sets = Sets {}
  singles = List.filled_by(100, member => sets.id_of(BitSet.of([member])))
  for left in 0..100 {
    for right in 0..100 {
      expect sets.union(singles[left], singles[right]) == sets.id_of(BitSet.of([left, right]))
    }
  }
}
