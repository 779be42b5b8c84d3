// Reads a snapshot's strings. This is the only module that sees them, and it keeps none: each is
// looked up and then overwritten by the next.
import bitset { BitSet }
import json
import ./classes
import ./heap { EngineRoot }
import ./scanner { Scanner }
import ./words { Code, Words }

// What to look for among the strings, besides the names of WeakMaps' pairs.
pub data Sought {
  synthetic_by_name: read Map<Int, List<Int>>,  // the nodes that could be V8's own roots
  public_words: read Words?,
  classes: read Set<Text>,  // the ones that the user typed
}

// What the name of a WeakMap pair's edges says about the map's table.
pub type Table = with_id(Int) | unnamed

// All that's kept of the strings, so never give it a field that could hold one. A string is known
// by its position, and the only texts here are copies of the classes that were sought.
pub data Meanings {
  string_count: Size = 0,
  engine_roots: Map<Int, EngineRoot> = Map(),  // by node
  weak_map_tables: Map<Int, Table> = Map(),    // by the name of a pair's edges
  codes: List<Code> = [],                      // one for each string, if there are public words
  class_by_name: Map<Int, Text> = Map(),       // by the string that spells each
  prototype_names: BitSet = BitSet(),          // the strings that name an edge to a prototype
}

pub fn read_strings<S: Iterator of List<u8>>(edit input: Scanner<S>, sought: Sought) -> Meanings {
  var found = Meanings {}, written = List<u8>()
  input.list(item => {
    item.string(edit written)
    found.add(written, sought)
  })

  found
}

// `written` still has its escapes. V8's own names have none, so it's only decoded for the user's.
// This and its helpers are inline, since they run for each of many millions of strings.
inline fn Meanings.add(edit self, written: [u8], sought: Sought) {
  position = @string_count
  @string_count += 1
  @note_weak_map_pair(position, written)
  @note_engine_root(position, written, sought.synthetic_by_name)

  if sought.public_words is none and sought.classes.is_empty() { return }
  with_decoded(written, text => {
    if sought.public_words is some(public_words) { @codes.push(public_words.code_of(text)) }
    if not sought.classes.is_empty() { @note_class(position, text, sought.classes) }
  })
}

inline fn Meanings.note_weak_map_pair(edit self, position: Size, name: [u8]) {
  if weak_map_table(name) is some(named) { @weak_map_tables[position] = named }
}

inline fn Meanings.note_engine_root(
  edit self,
  position: Size,
  name: [u8],
  synthetic_by_name: Map<Int, List<Int>>,
) {
  nodes = synthetic_by_name.get(position) else return
  root = EngineRoot.all.first_where(known => known.v8_name.bytes == name) else return
  for node in nodes { @engine_roots[node] = root }
}

// A class passes over prototypes, so the names that mark those are needed too.
inline fn Meanings.note_class(edit self, position: Size, name: Str, wanted: Set<Text>) {
  if wanted.position(name) is some(at) { @class_by_name[position] = wanted.key_at(at) }
  if classes.names_a_prototype(name) { @prototype_names.add(position) }
}

// `written` is a string that the scanner has checked, escapes and all.
inline fn with_decoded(written: [u8], use_text: fn(Str)) {
  text = written.utf8() else panic("the scanner checked the encoding")
  if not text.has('\\') { return use_text(text) }
  use_text(json.unquote("\"{text}\"") else panic("the scanner checked the escapes"))
}

// V8 gives a WeakMap's value an edge from its key and one from the map's table. Both have a name
// that ends with the table's id. But the name quotes the key and the value, and if that makes it
// too long, V8 writes one of its two formats without filling it in.
inline fn weak_map_table(name: [u8]) -> Table? {
  if name == "%d / %s" or name.ends_with(" pair in WeakMap (table @%u)") { return :unnamed }
  (before, id) = (try name.strip_suffix(")")).cut_last('@')
  if not before.ends_with(" pair in WeakMap (table ") { return none }
  :with_id(try (try id).parse_digits(10))
}
