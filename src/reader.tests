import json
import ./disguise { Intended, private_id, private_snapshot }
import ./heap { EngineRoot, WeakEdge }
import ./scanner { Chunks, Malformed }
import ./sketch { Sketch }

// A global object has a WeakMap's table and a key, and the pair's value is the last node.
const sample = """
  \{"snapshot":\{"meta":\{"node_fields":["type","name","id","self_size","edge_count"],
  "node_types":[["synthetic","object","array"],"string"],
  "edge_fields":["type","name_or_index","to_node"],
  "edge_types":[["element","property","internal","weak"],"string_or_number"]},
  "node_count":6,"edge_count":7},
  "nodes":[0,0,1,0,2
  ,0,1,3,0,0
  ,1,2,5,32,2
  ,2,0,7,64,2
  ,1,2,9,24,1
  ,1,2,11,16,0],
  "edges":[0,777,5
  ,0,778,10
  ,1,2,15
  ,1,2,20
  ,3,2,20
  ,2,3,25
  ,2,3,25],
  "trace_tree":[1,[2,[]]],
  "strings":["","(Stack roots)","Ann \\"Lee\\"",
  "1 / part of key (A @9) -> value (B @11) pair in WeakMap (table @7)"],
  "extra":null}
  """

fn parse(text: [u8], chunk_size: Size = 4096) -> Snapshot { read(Chunks(text, chunk_size)) }

test "reads a snapshot wherever its chunks are cut" {
  Snapshot { heap: found, ids, .. } = parse(sample, each(1, 2, 7, 50, 4096))
  expect ids == [1, 3, 5, 7, 9, 11]
  expect found.kinds == [:synthetic, :synthetic, :object, :array, :object, :object]
  expect found.sizes == [0, 0, 32, 64, 24, 16]
  expect found.holds.to_lists() == [[1, 2], [], [3, 4], [], [5], []]
  expect found.edge_kinds == [:element, :element, :property, :property, :internal]
  expect found.weak_edges == [WeakEdge { from: 3, to: 4 }, WeakEdge { from: 3, to: 5 }]
  expect found.engine_roots == Map.of_pairs([(1, EngineRoot.stack)])
}

test "the strings may be the last member" {
  expect parse(sample.replace(",\n\"extra\":null", "")).ids.size == 6
}

test "a WeakMap's value goes when its key does" {
  expect not parse(sample).heap.survivors(released: 4)[5]
  expect parse(sample.replace("WeakMap", "Map")).heap.survivors(released: 4)[5]
}

// Node 22 wrote these two for values that were strings of about 1,000 characters.
test "a WeakMap's value goes when its key does, even if their names were too long for V8" {
  name = each("3 / part of key (%s @%u) -> value (%s @%u) pair in WeakMap (table @%u)", "%d / %s")
  whole = "1 / part of key (A @9) -> value (B @11) pair in WeakMap (table @7)"
  found = parse(sample.replace(whole, name)).heap
  expect found.survivors()[5] and not found.survivors(released: 4)[5]
}

// The public names of the nodes and then of the edges, with a dash for each that has none.
fn public_names(text: Str, public_text: Str) -> Text {
  var known = Words()
  known.add_those_in(public_text)
  found = read(Chunks(text), known)
  names = found.names else panic("there were public words")
  of_nodes = List.filled_by(found.heap.node_count(), node => names.of_node(node)?.text() else "-")
  of_edges =
    List.filled_by(found.heap.edge_kinds.size, edge => names.of_edge(edge)?.text() else "-")
  "{of_nodes.join(" ")} / {of_edges.join(" ")}"
}

// The sample's three objects and its two properties all have this string for their name.
fn names_given(written: Str) -> Text {
  public_names(sample.replace(`Ann \"Lee\"`, written), "Ann Lee")
}

test names_given {
  "Ann"                    => "- - Ann - Ann Ann / - - Ann Ann -"
  `\u0041n\u006E`          => "- - Ann - Ann Ann / - - Ann Ann -"
  "#Ann"                   => "- - - - - - / - - #Ann #Ann -"
  `\u003csymbol Lee\u003e` => "- - - - - - / - - <symbol Lee> <symbol Lee> -"
  "Ann Lee"                => "- - - - - - / - - - - -"
  `A\nn`                   => "- - - - - - / - - - - -"
  `\\u0041nn`              => "- - - - - - / - - - - -"
  `Ann\ud800`              => "- - - - - - / - - - - -"
}

test "an edge keeps its own name when the edges before it turn out to be weak" {
  text = sample.replace(",2,3,25]", ",1,2,25]").replace(`Ann \"Lee\"`, "Ann")
  expect public_names(text, "Ann").ends_with("/ - - Ann Ann Ann")
}

// The id that the class Ann stands for, if the sample's three objects have this name.
fn id_of_ann(written: Str) -> Int? {
  text = sample.replace(`Ann \"Lee\"`, written)
  read(Chunks(text, 7), wanted_classes: Set.of(["Lee", "Ann"])).class_ids.get("Ann")
}

test id_of_ann {
  "Ann"           => 5
  `\u0041n\u006E` => 5
  "ann"           => none
  "Anna"          => none
  "#Ann"          => none
  "Ann Lee"       => none
  `\\u0041nn`     => none
  `Ann\ud800`     => none
}

// Sketches have few weak and internal edges, which are the ones that a string can affect.
fn with_many_pairs(take drawn: Sketch) -> Sketch {
  var changed = drawn
  for at, edit link in changed.links {
    if at % 3 == 0 { link.kind = :weak } else if at % 3 == 1 { link.kind = :internal }
  }

  changed
}

test "strings name the engine's roots and a table's edges, and change nothing else" (
  seed: u64,
  secret: u64,
) {
  drawn = if each(false, true) { with_many_pairs(Sketch.random(seed)) } else { Sketch.random(seed) }
  intended = Intended.random(drawn, seed)
  var found = parse(private_snapshot(drawn, secret, intended)), expected = drawn.heap()
  expect found.heap.engine_roots.entry_list() == intended.engine_roots.entry_list()
  expect found.ids == List.filled_by(drawn.kinds.size, node => private_id(node, secret))

  found.heap.weak_edges.sort_by(edge => (edge.from, edge.to))
  expected.weak_edges.sort_by(edge => (edge.from, edge.to))
  expect Sketch.from_heap(found.heap) == Sketch.from_heap(expected)
}

fn damage_after(original: Str, replacement: Str) -> Damage? {
  _ = parse(sample.replace(original, replacement)) catch Damage(damage) { return damage }
  none
}

test damage_after {
  `"nodes"`, `"edges"`                 => :out_of_order
  `"extra"`, `"nodes"`                 => :out_of_order
  `"extra":null`, `"a":1,"edges":[]`   => :out_of_order
  "11,16,0],", "11,16,0]}"             => :out_of_order
  ",2,3,25]", ",2,4294967296,25]"      => :name
  `"strings"`, `"other"`               => :out_of_order
  `"node_count":6`, `"node_count":7`   => :node_count
  "11,16,0]", "11,16,0,1]"             => :node_count
  `"edge_count":7`, `"edge_count":8`   => :edge_count
  "11,16,0]", "11,16,5000000000]"      => :edge_count
  ",2,3,25]", "]"                      => :edge_count
  ",2,3,25]", ",2,3,25,2,3,25]"        => :edge_count
  ",1,2,11", ",3,2,11"                 => :node_kind
  ",2,3,25]", ",4,3,25]"               => :edge_kind
  `"weak"`, `"soft"`                   => :edge_kind
  ",2,3,25]", ",2,3,24]"               => :edge_target
  ",2,3,25]", ",2,3,30]"               => :edge_target
  ",2,3,25]", ",2,4,25]"               => :name
  ",1,2,11", ",1,4294967296,11"        => :name
  ",1,2,11", ",1,4,11"                 => :name
  "11,16,0]", "11,9007199254740991,0]" => :too_heavy
}

test "a snapshot that's cut short anywhere is refused" {
  for length in 0..sample.size { expect parse(sample.bytes[..length]) fails Malformed { .. } }
}

test "a snapshot that isn't JSON is refused, even where it's skipped" {
  (original, replacement) = each(
    ("Ann", "A\u{0}n"),
    ("Ann", `A\qn`),
    (",32,", ",032,"),
    (`"node_count":6`, `"node_count":06`),
    ("[1,[2,[]]]", "[05,[2,[]]]"),
    ("[1,[2,[]]]", "[1 [2,[]]]"),
    ("[1,[2,[]]]", "[1,\u{0}[2,[]]]"),
    ("null", "nul"),
    ("extra", `ex\ xtra`),
  )
  expect parse(sample.replace(original, replacement)) fails Malformed { .. }
}

test "no damaged byte makes the reader panic, or accept what isn't JSON" (position: u16, byte: u8) {
  var damaged = copy sample.bytes
  damaged[Int(position) % damaged.size] = byte
  found = parse(damaged) catch _ { return }
  expect found.heap.survivors().size == found.ids.size
  expect json.parse(damaged) succeeds
}
