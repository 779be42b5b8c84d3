// Which names --public shows, in the comparison and in the small snapshot.
import json
import random
import server/scenarios { CommandResult, read_file, run_command, write_file }
import ../heap { EdgeKind }
import ../main { with_tool }
import ./named_sketch { NamedSketch }
import ./printed { Printed, place_on, single_spaced }
import ./samples { Node, snapshot_of }
import ./saved { Saved }

test "public names are shown on the ways, and the words used come last" with scenarios {
  original = snapshot_of([
    Node(1001, :synthetic, "", 0, [:shortcut("1", 1003)]),
    Node(1003, :object, "global", 32, [:property("tenants", 1005)]),
    Node(1005, :object, "Object", 56, [:property("AnnLee", 1007)]),
    Node(1007, :object, "Pool", 120, [:property("listeners", 1009)]),
    Node(1009, :object, "Array", 16, [:element(733, 1011)]),
    Node(1011, :closure, "onDrain", 64, [:internal("context", 1013)]),
    Node(1013, :object, "system / Context", 40, [:context("client", 1015)]),
    Node(1015, :object, "Client", 48, [:property("pool", 1007), :property("results", 1017)]),
    Node(1017, :object, "Array", 24, [:element(0, 1019)]),
    Node(1019, :object, "RoyaltyStatement", 72, [:property("payee", 1021)]),
    Node(1021, :string, "Ann Lee, GB29NWBK", 2000),
  ])
  expected = """
    Collecting either snapshot treats the suspects alike. Each @id is the small snapshot's.

                             original     small
    Nodes                          11        11
    Bytes                       2,472     2,472
    Bytes that survive          2,472     2,472
    Suspect 1 (@2)           survives  survives
      bytes that it retains     2,072     2,072
      roots that reach it           2         2
    Suspect 2 (@3)           survives  survives
      bytes that it retains     2,248     2,248
      roots that reach it           2         2

    Suspects that each root reaches
      original  small  roots
      1, 2      1, 2   @1 @4

    Way 1 to suspect 1
      @4   root (object global)          32 B
      @5   object                        56 B
      @6   object Pool                  120 B
      @7   object Array                  16 B  via listeners
      @3   suspect 2 (closure onDrain)   64 B
      @8   object                        40 B
      @9   object Client                 48 B  via client
      @10  object Array                  24 B  via results
      @2   suspect 1 (object)            72 B

    Way 1 to suspect 2
      @4  root (object global)          32 B
      @5  object                        56 B
      @6  object Pool                  120 B
      @7  object Array                  16 B  via listeners
      @3  suspect 2 (closure onDrain)   64 B

    Public words used (9): Array Client Pool client global listeners onDrain pool results

    """
  with_tool(() => {
    write_file("in", original)
    source = """
      class Pool \{ constructor() \{ this.listeners = []; } }
      class Client \{
        constructor(pool) \{ this.pool = pool; this.results = [];
          pool.listeners.push(function onDrain() \{ return client; }); const client = this; }
      }
      """
    write_file("pool.js", source)
    write_file("mine.txt", "global\nArray\n")
    expect run_command("in @1019 @1011 -o out --public pool.js --public mine.txt")
      == CommandResult { stdout: expected }
  })
}

test "only a whole public word names anything, and only an object or a field" with scenarios {
  original = snapshot_of([
    Node(1001, :synthetic, "", 0, [:shortcut("1", 1003)]),
    Node(1003, :object, "Global", 32, [:property("4711", 1005), :weak("head", 1015)]),
    Node(1005, :object, "Pooled", 40, [:property("get head", 1007)]),
    Node(1007, :regexp, "Pool", 48, [:internal("head", 1009)]),
    Node(1009, :code, "Pool", 56, [:shortcut("head", 1011)]),
    Node(1011, :object, "lives", 64, [:property("9lives", 1013)]),
    Node(1013, :object, "Pool Client", 72, [:property("Head", 1015)]),
    Node(1015, :string, "Pool", 80),
  ])
  expected = """
    Collecting either snapshot treats the suspects alike. Each @id is the small snapshot's.

                             original     small
    Nodes                           8         8
    Bytes                         392       392
    Bytes that survive            392       392
    Suspect 1 (@2)           survives  survives
      bytes that it retains        80        80
      roots that reach it           2         2

    Suspects that each root reaches
      original  small  roots
      1         1      @1 @3

    Way 1 to suspect 1
      @3  root (object)       32 B
      @4  object              40 B
      @5  regular expression  48 B
      @6  compiled code       56 B
      @7  object              64 B
      @8  object              72 B
      @2  suspect 1 (string)  80 B

    Public words used (0):

    """
  with_tool(() => {
    write_file("in", original)
    write_file("words.txt", "global Pool Client head 4711 9lives\n")
    expect run_command("in @1015 -o out --public words.txt") == CommandResult { stdout: expected }
  })
}

test "fields may be private or symbols, and several may lead to one object" with scenarios {
  original = snapshot_of([
    Node(1001, :synthetic, "", 0, [:shortcut("1", 1003)]),
    Node(1003, :object, "Window", 32, [
      :property("<symbol kQueue>", 1005),
      :property("<symbol iban>", 1005),
    ]),
    Node(1005, :object, "$Queue_2", 40, [
      :property("tail", 1007),
      :property("Ann", 1007),
      :property("head", 1007),
      :context("head", 1007),
      :context("Z", 1007),
    ]),
    Node(1007, :native, "Socket", 1048, [:property("#job", 1009), :property("#cents", 1009)]),
    Node(1009, :closure, "run", 56, [:property("job", 1011)]),
    Node(1011, :string, "run", 64),
  ])
  expected = """
    Collecting either snapshot treats the suspects alike. Each @id is the small snapshot's.

                             original     small
    Nodes                           6         6
    Bytes                       1,240     1,240
    Bytes that survive          1,240     1,240
    Suspect 1 (@2)           survives  survives
      bytes that it retains        64        64
      roots that reach it           2         2

    Suspects that each root reaches
      original  small  roots
      1         1      @1 @3

    Way 1 to suspect 1
      @3  root (object)            32 B
      @4  object $Queue_2          40 B  via <symbol kQueue>
      @5  native object Socket  1,048 B  via Z, head, tail
      @6  closure run              56 B  via #job
      @2  suspect 1 (string)       64 B  via job

    Public words used (8): $Queue_2 Socket Z head job kQueue run tail

    """
  with_tool(() => {
    write_file("a.js", "class $Queue_2\{#job;head;tail}/*Z*/")
    write_file("b.txt", "Socket,run;kQueue\r\nunused\r\n")
    write_file("empty.txt", "")
    expect run_command(
      "- @1011 -o out --public a.js --public b.txt --public empty.txt",
      input: original,
    ) == CommandResult { stdout: expected }
  })
}

test "a stand-in is never named, and the words inside it aren't used" with scenarios {
  original = snapshot_of([
    Node(1001, :synthetic, "", 0, [:shortcut("1", 1003)]),
    Node(1003, :object, "global", 8, [:property("next", 1005)]),
    Node(1005, :object, "Cell", 16, [:property("next", 1007)]),
    Node(1007, :object, "Cell", 24, [:property("next", 1009)]),
    Node(1009, :object, "Cell", 32, [:property("into", 1011)]),
    Node(1011, :object, "Cell", 40, [:property("next", 1013)]),
    Node(1013, :object, "Cell", 48, [:property("inner", 1015)]),
    Node(1015, :object, "Hidden", 56, [:property("next", 1017)]),
    Node(1017, :object, "Cell", 64, [:property("out", 1019)]),
    Node(1019, :object, "Cell", 72, [:property("next", 1021)]),
    Node(1021, :object, "Cell", 80, [:property("next", 1023)]),
    Node(1023, :object, "Cell", 88, [:property("next", 1025)]),
    Node(1025, :object, "Job", 200, [:property("data", 1027)]),
    Node(1027, :object, "Buffer", 4096),
    Node(1029, :object, "Lost", 300),
  ])
  expected = """
    Collecting either snapshot treats the suspects alike. Each @id is the small snapshot's.

                             original     small
    Nodes                          15        12
    Bytes                       5,124     5,124
    Bytes that survive          4,824     4,824
    Suspect 1 (@2)           survives  survives
      bytes that it retains     4,296     4,296
      roots that reach it           2         2

    Suspects that each root reaches
      original  small  roots
      1         1      @1 @3

    Way 1 to suspect 1
      @3   root (object)             8 B
      @4   object Cell              16 B  via next
      @5   object Cell              24 B  via next
      @6   object Cell              32 B  via next
      @10  chain of 4 objects      208 B
      @7   object Cell              72 B
      @8   object Cell              80 B  via next
      @9   object Cell              88 B  via next
      @2   suspect 1 (object Job)  200 B  via next

    Public words used (3): Cell Job next

    """
  with_tool(() => {
    write_file("in", original)
    write_file("words.txt", "Cell Hidden Job Buffer Lost next into inner out data\n")
    expect run_command("in @1025 -o out --public words.txt") == CommandResult { stdout: expected }
  })
}

// Works out slowly what --public should add to `plain`, which a run without it saved. An object,
// closure or native object that's shown singly gets its name, if that's a public word. So does a
// property or context edge between two nodes that are shown singly, if its name is made of one.
data Model { original: NamedSketch, plain: Saved, public_words: List<Text> }

// The original's node, if the place shows one singly.
fn Model.single_at(self, place: Int) -> Int? {
  label = @plain.names[place]
  if label[0].is_digit() or label.starts_with("chain of ") { return none }
  @original.drawn.sizes.find(@plain.small.sizes[place])
}

fn Model.word_for(self, place: Int) -> Text? {
  node = try @single_at(place)
  is_object = @original.drawn.kinds[node] is :object | :closure | :native
  name = @original.names[node]
  if is_object and @plain.names[place] != "entry" and @public_words.has(name) { name } else { none }
}

fn Model.label(self, place: Int) -> Text {
  label = @plain.names[place]
  word = @word_for(place) else return label
  if label.strip_suffix(")") is some(start) { "{start} {word})" } else { "{label} {word}" }
}

// The names that are kept on the edges of these kinds, each with its word.
fn Model.fields(self, from: Int, to: Int, kinds: [EdgeKind]) -> List<(Text, Text)> {
  var found = List<(Text, Text)>()
  for at, link in @original.drawn.links {
    if link.kind is not :property | :context or not kinds.has(link.kind) { continue }
    if link.from != @single_at(from) or link.to != @single_at(to) { continue }
    name = @original.link_names[at]
    for word in @public_words {
      if name == word or name == "#{word}" or name == "<symbol {word}>" {
        found.push_unique((name, word))
      }
    }
  }

  found.sorted()
}

// The ways with their names, and with one space between columns.
fn Model.named_ways(self, plain_ways: Str) -> List<Text> {
  var lines = List<Text>(), previous: Int? = none
  for line in plain_ways.lines() {
    place = place_on(line) else {
      previous = none
      lines.push(line)
      continue
    }

    bytes = @plain.small.sizes[place].with_commas()
    var step = "@{place + 1} {@label(place)} {bytes} B"
    if previous is some(from) and @fields(from, place, EdgeKind.all) is [_, ..] {
      step.add(" via {@fields(from, place, EdgeKind.all).map(field => field.0).join(", ")}")
    }

    lines.push(step)
    previous = place
  }

  lines
}

test "just the public names are added, and the words used give the same output" (seed: u64)
    with scenarios {
  original = NamedSketch.random(seed)
  var rng = random.new(~seed)
  candidates: List<Text> = ["Pool", "head", "Z", "$a_1", "object", "entry", "erased", "unused"]
  public_words = candidates.filter(_ => rng.below(4) > 0)
  ids = original.drawn.random_suspects(seed).map(node => "@{node}").join(" ")
  with_tool(() => {
    write_file("in", original.snapshot())
    write_file("words", "4711 é {public_words.join(" ")}")
    plain_run = run_command("in {ids} -o plain")
    ran = run_command("in {ids} -o out --public words")
    model = Model { original, plain: Saved.parse(read_file("plain") else ""), public_words }

    var expected = copy model.plain, used = List<Text>()
    for place, edit name in expected.names {
      name = model.label(place)
      if model.word_for(place) is some(word) { used.push_unique(word) }
    }

    for at, link in expected.small.links {
      fields = model.fields(link.from, link.to, [link.kind])
      if not fields.is_empty() {
        expected.link_names[at] = fields.map(field => field.0).join(", ")
      }

      for (_, word) in fields { used.push_unique(word) }
    }

    saved = read_file("out") else ""
    expect Saved.parse(saved) == expected
    strings = json.parse(saved).at("strings").decode<List<Text>>()
    expect strings[1..].all(text => expected.names.has(text) or expected.link_names.has(text))

    (named, plain) = (Printed.parse(ran.stdout), Printed.parse(plain_run.stdout))
    last_line = (["Public words used ({used.size}):"] + used.sorted()).join(" ")
    expect named.totals == plain.totals and named.roots == plain.roots
    expect single_spaced(named.ways) == model.named_ways(plain.ways) + ["", last_line]

    write_file("words", used.sorted().join("\n"))
    expect run_command("in {ids} -o again --public words") == ran and read_file("again") == saved
  })
}
