// Writes a sketch as a private snapshot. Two secrets give the same heap with different contents.
import json
import random { Rng }
import ./heap { EdgeKind, EngineRoot, Kind }
import ./sketch { Link, Sketch }

// The two things that a snapshot's strings are meant to say about its heap.
pub data Intended {
  engine_roots: Map<Int, EngineRoot> = Map(),
  table_links: List<Link> = [],  // weak links that V8 would write as a WeakMap table's edges
}

pub fn Intended.random(drawn: Sketch, seed: u64) -> Intended {
  var rng = random.new(seed), intended = Intended {}
  for node, kind in drawn.kinds {
    if kind == :synthetic and rng.below(2) == 0 { intended.engine_roots[node] = any_root(edit rng) }
  }

  for link in drawn.links {
    if link.kind == :weak and rng.below(2) == 0 { intended.table_links.push(link) }
  }

  intended
}

// With a secret of 0, node n has the id 7000 + n.
pub fn private_id(node: Int, secret: u64) -> Int {
  7000 + Int(secret % (1 << 46)) * 64 + (node ^ Int(secret % 64))
}

fn any_root(edit rng: Rng) -> EngineRoot { EngineRoot.all[rng.below(EngineRoot.all.size)] }

fn payee(edit rng: Rng) -> Text { "payee {rng.below(1 << 40)}" }

// V8 puts the key's and the value's own text in this name.
fn pair_name(key: Str, table_id: Int) -> Text {
  "1 / part of key ({key} @9) -> value ({key} @11) pair in WeakMap (table @{table_id})"
}

// What V8 writes in place of such a name if it's too long, on the table's edge and on the key's.
fn lost_pair_name(edit rng: Rng) -> Text {
  if rng.below(2) == 0 { return "%d / %s" }
  "{rng.below(1000)} / part of key (%s @%u) -> value (%s @%u) pair in WeakMap (table @%u)"
}

// A string that means nothing wherever it's used by the node with this id, though it may come
// close.
fn decoy(edit rng: Rng, id: Int) -> Text {
  (name, root) = (payee(edit rng), any_root(edit rng))
  other_id = id ^ (1 + rng.below(3))
  choices: List<Text> = [
    name,
    "",
    "{root.v8_name} {name}",
    "{name} {root.v8_name}",
    root.v8_name.lower_ascii(),
    root.noun,
    pair_name(name, other_id),
    pair_name(pair_name(name, id), other_id),
    "{pair_name(name, id)} {name}",
    "{pair_name(name, id)})",
    pair_name(name, id).trim_suffix(")"),
    pair_name(name, id).replace("(table @", "(table @-"),
    pair_name(name, id).replace("(table @", "(table @{"9".repeat(20)}"),
    "{name} (table @{id})",
    pair_name(lost_pair_name(edit rng), other_id),
    "{name} %d / %s",
    "suspect 1 ({name})",
    "{name}\"],\"nodes\":[é\n\\",
  ]

  choices[rng.below(choices.size)]
}

fn node_name(edit rng: Rng, kind: Kind, id: Int) -> Text {
  // Only a synthetic node can be one of the engine's roots.
  if kind != :synthetic and rng.below(3) == 0 { return any_root(edit rng).v8_name }
  if rng.below(4) == 0 { pair_name(payee(edit rng), id) } else { decoy(edit rng, id) }
}

fn edge_name(edit rng: Rng, link: Link, from_kind: Kind, id: Int) -> Text {
  // Only an internal edge can be a table's, and a table is a backing store.
  if (link.kind != :internal or from_kind != :array) and rng.below(4) == 0 {
    return lost_pair_name(edit rng)
  }

  if link.kind != :internal and rng.below(2) == 0 { return pair_name(payee(edit rng), id) }
  if rng.below(4) == 0 { any_root(edit rng).v8_name } else { decoy(edit rng, id) }
}

// V8 keeps each string once, so one that means something in one place may be used in another.
pub data Strings { positions: Map<Text, Int> = Map() }

pub fn Strings.position_of(edit self, text: Str) -> Int {
  @positions.get_or_insert(text, @positions.size)
}

// A snapshot of `drawn` whose ids, names, indexes and other contents all come from `secret`.
pub fn private_snapshot(drawn: Sketch, secret: u64, intended: Intended = Intended {}) -> Text {
  var rng = random.new(secret), strings = Strings {}, nodes = List<Int>(), edges = List<Int>()
  for _ in 0..rng.below(3) {
    _ = strings.position_of(pair_name("unused", private_id(rng.below(drawn.kinds.size), secret)))
  }

  for node, kind in drawn.kinds {
    id = private_id(node, secret)
    links = drawn.links.filter(link => link.from == node)
    name: Text = if intended.engine_roots.get(node) is some(root) {
      root.v8_name
    } else {
      node_name(edit rng, kind, id)
    }

    nodes.extend([Int(kind), strings.position_of(name), id, drawn.sizes[node]])
    nodes.extend([links.size, rng.below(1 << 30), rng.below(3)])
    for link in links {
      if intended.table_links.has(link) {
        is_lost = kind == :array and rng.below(2) == 0
        pair = if is_lost { lost_pair_name(edit rng) } else { pair_name(decoy(edit rng, id), id) }
        edges.extend([Int(EdgeKind.internal), strings.position_of(pair), 7 * link.to])
        continue
      }

      // An index may be as large as a customer's number, or happen to be a string's position.
      position = strings.position_of(edge_name(edit rng, link, kind, id))
      is_large = link.kind is :element | :hidden and rng.below(2) == 0
      edges.extend([
        Int(link.kind),
        if is_large { rng.below(1 << 40) } else { position },
        7 * link.to,
      ])
    }
  }

  """
    \{"snapshot":\{"title":"{payee(edit rng)}","meta":\{
    "node_fields":["type","name","id","self_size","edge_count","trace_node_id","detachedness"],
    "node_types":[["hidden","array","string","object","code","closure","regexp","number","native",
    "synthetic","concatenated string","sliced string","symbol","bigint","object shape"]],
    "edge_fields":["type","name_or_index","to_node"],
    "edge_types":[["context","element","property","internal","hidden","shortcut","weak"]]},
    "node_count":{drawn.kinds.size},"edge_count":{drawn.links.size}},
    "nodes":{json.encode(nodes)},"edges":{json.encode(edges)},
    "locations":[0,{rng.below(1 << 30)},1,1],"strings":{json.encode(strings.positions.keys())}}
    """
}
