// Naming a suspect by its class.
import random
import server/scenarios { CommandResult, read_file, run_command, write_file }
import ../main { earlier, failure, with_tool }
import ./named_sketch { NamedSketch }
import ./printed { Printed, single_spaced }
import ./samples { Node, snapshot_of }

// Three objects are Statements, and the second has the lowest id. A closure, a string and a native
// object have that name too, with lower ids. The only Client is a closure.
fn statements() -> Text {
  snapshot_of([
    Node(1001, :synthetic, "", 0, [:shortcut("1", 1003)]),
    Node(1003, :object, "global", 32, [
      :property("make", 1005),
      :property("handle", 1009),
      :property("all", 1011),
      :property("pool", 1051),
      :property("open", 1055),
    ]),
    Node(1005, :closure, "Statement", 64, [:internal("name", 1007)]),
    Node(1007, :string, "Statement", 24),
    Node(1009, :native, "Statement", 8),
    Node(1011, :object, "Statements", 16, [:element(0, 1031), :element(1, 1041)]),
    Node(1031, :object, "Statement", 72),
    Node(1021, :object, "Statement", 80, [:property("payee", 1023)]),
    Node(1041, :object, "Statement", 88),
    Node(1023, :string, "Ann Lee, GB29NWBK", 2000),
    Node(1051, :object, "Pool", 120, [:property("last", 1021), :property("socket", 1053)]),
    Node(1053, :native, "Socket", 40),
    Node(1055, :closure, "Client", 56),
  ])
}

// The Statements @1007 and @1011 are prototypes, and so is the only Base. Only a context edge
// called `prototype` leads to the Statement @1019.
fn subclasses() -> Text {
  snapshot_of([
    Node(1001, :synthetic, "", 0, [:shortcut("1", 1003)]),
    Node(1003, :object, "global", 32, [
      :property("Monthly", 1005),
      :property("weekly", 1009),
      :property("Sub", 1013),
      :property("last", 1023),
    ]),
    Node(1005, :closure, "Monthly", 64, [:property("prototype", 1007), :internal("context", 1017)]),
    Node(1007, :object, "Statement", 24),
    Node(1009, :object, "Weekly", 40, [:property("__proto__", 1011)]),
    Node(1011, :object, "Statement", 56),
    Node(1013, :closure, "Sub", 64, [:property("prototype", 1015)]),
    Node(1015, :object, "Base", 24),
    Node(1017, :object, "system / Context", 48, [:context("prototype", 1019)]),
    Node(1019, :object, "Statement", 104, [:internal("elements", 1021)]),
    Node(1021, :array, "(object elements)", 640000),
    Node(1023, :object, "Statement", 112),
  ])
}

test "a class stands for its object with the lowest id, and is named in its row" with scenarios {
  expected = """
    Collecting either snapshot treats the suspects alike. Each @id is the small snapshot's.

                               original     small
    Nodes                            13         7
    Bytes                         2,600     2,600
    Bytes that survive            2,600     2,600
    Suspect 1 (@2, Statement)  survives  survives
      bytes that it retains       2,080     2,080
      roots that reach it             2         2

    Suspects that each root reaches
      original  small  roots
      1         1      @1 @3

    Way 1 to suspect 1
      @3  root (object)                  32 B
      @4  object Pool                   120 B  via pool
      @2  suspect 1 (object Statement)   80 B  via last

    Public words used (4): Pool Statement last pool

    """
  with_tool(() => {
    write_file("in", statements())
    write_file("words", "Statement Pool pool last\n")
    expect run_command("in Statement -o out --public words") == CommandResult { stdout: expected }
  })
}

test "ids and classes can be mixed, and only a class is named in its row" with scenarios {
  expected = """
    Collecting either snapshot treats the suspects alike. Each @id is the small snapshot's.

                             original     small
    Nodes                          13         8
    Bytes                       2,600     2,600
    Bytes that survive          2,600     2,600
    Suspect 1 (@2)           survives  survives
      bytes that it retains        88        88
      roots that reach it           2         2
    Suspect 2 (@3, Pool)     survives  survives
      bytes that it retains     2,240     2,240
      roots that reach it           2         2
    Suspect 3 (@4)           survives  survives
      bytes that it retains        72        72
      roots that reach it           2         2

    Suspects that each root reaches
      original  small    roots
      1, 2, 3   1, 2, 3  @1 @5

    Way 1 to suspect 1
      @5  root (object)                 32 B
      @6  object                        16 B
      @2  suspect 1 (object Statement)  88 B

    Way 1 to suspect 2
      @5  root (object)             32 B
      @3  suspect 2 (object Pool)  120 B  via pool

    Way 1 to suspect 3
      @5  root (object)                 32 B
      @6  object                        16 B
      @4  suspect 3 (object Statement)  72 B

    Public words used (3): Pool Statement pool

    """
  with_tool(() => {
    write_file("words", "Statement Pool pool\n")
    expect run_command("- @1041 Pool 1031 -o out --public words", input: statements())
      == CommandResult { stdout: expected }
  })
}

test "a class may stand for an object that doesn't survive" with scenarios {
  original = snapshot_of([
    Node(1, :synthetic, "", 0, [:shortcut("1", 3)]),
    Node(3, :object, "global", 32, [:property("queue", 7)]),
    Node(101, :object, "$Job_2", 48),
    Node(99, :object, "$Job_2", 40),
    Node(7, :object, "Queue", 24, [:property("head", 101), :weak("old", 99)]),
  ])
  expected = """
    Collecting either snapshot treats the suspects alike. Each @id is the small snapshot's.

                              original      small
    Nodes                            5          5
    Bytes                          144        144
    Bytes that survive             104        104
    Suspect 1 (@2, $Job_2)   collected  collected
      bytes that it retains          0          0
      roots that reach it            0          0
    Suspect 2 (@3, Queue)     survives   survives
      bytes that it retains         72         72
      roots that reach it            2          2

    Suspects that each root reaches
      original  small  roots
      2         2      @1 @4

    Way 1 to suspect 2
      @4  root (object)             32 B
      @3  suspect 2 (object Queue)  24 B

    Public words used (2): $Job_2 Queue

    """
  with_tool(() => {
    write_file("in", original)
    write_file("words", "$Job_2 Queue head\n")
    expect run_command("in $Job_2 Queue -o out --public words")
      == CommandResult { stdout: expected }
  })
}

test "a class that isn't public gives just what its object's id does, and so isn't revealed"
    with scenarios {
  (source, option) = (each("in", "-"), each("", " --public words"))
  with_tool(() => {
    write_file("in", statements())
    write_file("words", "statement Statements pool last")
    by_id = run_command("in @1041 @1051 @1021 -o out{option}")
    by_class = run_command("{source} @1041 Pool Statement -o new{option}", input: statements())
    expect by_id.exit_code == 0 and by_class == by_id and read_file("new") == read_file("out")
  })
}

test "a class that can't be used is refused, and nothing is saved" with scenarios {
  with_tool(() => {
    write_file("in", statements())
    write_file("words", "Pool Client statement Statement")
    for (named, message) in [
      ("Pool Client", "the snapshot has no object of class Client"),
      ("Socket", "the snapshot has no object of class Socket"),
      ("statement", "the snapshot has no object of class statement"),
      ("State", "the snapshot has no object of class State"),
      ("@1021 Statement", "@1021 is named twice"),
      ("Statement Statement", "@1021 is named twice"),
    ] {
      expect run_command("in {named} -o out --public words") == failure(1, message)
    }

    expect run_command("- Statement -o out", input: statements().replace(",1023,", ",1021,"))
      == failure(1, "the snapshot has more than one object @1021")
    for named in ["@Statement", "9lives"] {
      expect run_command("in {named} -o out --public words") == failure(
        2,
        "SUSPECT must be an object's id or a class name, such as @1234 or Statement (see --help)",
      )
    }

    expect read_file("out") == earlier()
  })
}

test "a class doesn't stand for a prototype" with scenarios {
  expected = """
    Collecting either snapshot treats the suspects alike. Each @id is the small snapshot's.

                             original     small
    Nodes                          12         8
    Bytes                     640,568   640,568
    Bytes that survive        640,568   640,568
    Suspect 1 (@2)           survives  survives
      bytes that it retains   640,104   640,104
      roots that reach it           2         2

    Suspects that each root reaches
      original  small  roots
      1         1      @1 @3

    Way 1 to suspect 1
      @3  root (object)        32 B
      @4  closure              64 B
      @5  object               48 B
      @2  suspect 1 (object)  104 B

    """
  escaped = subclasses().replace("prototype", `pr\u006ftotype`).replace("__", `\u005f_`)
  input = each(subclasses(), escaped)
  with_tool(() => {
    expect run_command("- Statement -o out", input) == CommandResult { stdout: expected }
    expect run_command("- Base -o new", input)
      == failure(1, "the snapshot has no object of class Base")
    expect read_file("new") is none
  })
}

test "a prototype can be given by its id" with scenarios {
  expected = """
    Collecting either snapshot treats the suspects alike. Each @id is the small snapshot's.

                             original     small
    Nodes                          12         6
    Bytes                     640,568   640,568
    Bytes that survive        640,568   640,568
    Suspect 1 (@2)           survives  survives
      bytes that it retains        24        24
      roots that reach it           2         2

    Suspects that each root reaches
      original  small  roots
      1         1      @1 @3

    Way 1 to suspect 1
      @3  root (object)       32 B
      @4  closure             64 B
      @2  suspect 1 (object)  24 B

    """
  with_tool(() => {
    expect run_command("- @1007 -o out", input: subclasses()) == CommandResult { stdout: expected }
  })
}

test "a class gives what the lowest id of its instances does, but for a public name in its row" (
  seed: u64,
) with scenarios {
  original = NamedSketch.random(seed)
  var rng = random.new(~seed), classes: List<Text> = ["Pool", "head", "Z", "$a_1", "Ann", "pool"]
  id_mask = rng.below(64)
  public_words = classes.filter(_ => rng.below(3) > 0)
  rng.shuffle(edit classes)
  with_tool(() => {
    write_file("in", original.snapshot(id_mask))
    write_file("words", public_words.join(" "))
    var named = List<Text>(), ids = List<Text>()
    for class in classes {
      var members = List<Int>()
      for node, kind in original.drawn.kinds {
        if original.is_prototype(node) { continue }
        if kind == :object and original.names[node] == class { members.push(node ^ id_mask) }
      }

      if members.min() is some(id) {
        ids.push("@{id}")
        named.push(if rng.below(4) > 0 { class } else { "@{id}" })
      } else {
        ran = run_command("in {class} -o new --public words")
        expect ran.exit_code == 1 and ran.stderr.contains(class) and read_file("new") is none
      }
    }

    if ids.is_empty() { return }
    by_id = run_command("in {ids.join(" ")} -o out --public words")
    ran = run_command("in {named.join(" ")} -o new --public words")
    expect read_file("new") == read_file("out")

    (for_ids, for_classes) = (Printed.parse(by_id.stdout), Printed.parse(ran.stdout))
    var expected = single_spaced(for_ids.totals)
    for position, name in named {
      if not public_words.has(name) { continue }
      edit row = expected.first_where(line => line.starts_with("Suspect {position + 1} ("))
        else panic("no row")
      row = row.replace(")", ", {name})")
    }

    expect single_spaced(for_classes.totals) == expected
    expect for_classes.roots == for_ids.roots and for_classes.ways == for_ids.ways

    write_file("words", for_classes.ways.cut_last(':').1 else panic("no words used"))
    expect run_command("in {named.join(" ")} -o again --public words") == ran
  })
}
