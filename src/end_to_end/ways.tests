// Which ways are printed, and what their steps are called.
import server/scenarios { CommandResult, run_command, write_file }
import ../main { with_tool }
import ./samples { Node, snapshot_of }

fn expect_printed(original: Str, arguments: Str, expected: Str) {
  with_tool(() => {
    write_file("in", original)
    expect run_command("in {arguments} -o out") == CommandResult { stdout: expected }
  })
}

test "one of V8's own roots is named in our words" with scenarios {
  original = snapshot_of([
    Node(1, :synthetic, "", 0, [:element(0, 3)]),
    Node(3, :synthetic, "(Stack roots)", 0, [:element(0, 5)]),
    Node(5, :object, "(Stack roots)", 8),
  ])
  with_tool(() => {
    printed = run_command("- @5 -o out", input: original).stdout
    expect printed.contains("root (call stack)") and not printed.contains("Stack roots")
  })
}

// A Map and a listener both keep the ledger, and the statement is at `ledger.years[0][0][0]`.
test "a step through an array's own backing store isn't another way" with scenarios {
  original = snapshot_of([
    Node(1001, :synthetic, "", 0, [:shortcut("1", 1003)]),
    Node(1003, :object, "global", 32, [:property("cache", 1005), :property("bus", 1019)]),
    Node(1005, :object, "Map", 32, [:internal("table", 1007)]),
    Node(1007, :array, "", 152, [:internal("4", 1009)]),
    Node(1009, :object, "Ledger", 40, [:property("years", 1011)]),
    Node(1011, :object, "Array", 32, [:element(0, 1013), :internal("elements", 1027)]),
    Node(1013, :object, "Array", 32, [:element(0, 1015), :internal("elements", 1029)]),
    Node(1015, :object, "Array", 32, [:element(0, 1017), :internal("elements", 1031)]),
    Node(1017, :object, "Statement", 104),
    Node(1019, :object, "EventEmitter", 96, [:property("_events", 1021)]),
    Node(1021, :object, "Object", 24, [:property("paid", 1023)]),
    Node(1023, :closure, "onPaid", 56, [:internal("context", 1025)]),
    Node(1025, :object, "system / Context", 48, [:context("ledger", 1009)]),
    Node(1027, :array, "(object elements)", 24, [:internal("0", 1013)]),
    Node(1029, :array, "(object elements)", 24, [:internal("0", 1015)]),
    Node(1031, :array, "(object elements)", 24, [:internal("0", 1017)]),
  ])
  expected = """
    Collecting either snapshot treats the suspects alike. Each @id is the small snapshot's.

                               original     small
    Nodes                            16        16
    Bytes                           752       752
    Bytes that survive              752       752
    Suspect 1 (@2, Statement)  survives  survives
      bytes that it retains         104       104
      roots that reach it             2         2

    Suspects that each root reaches
      original  small  roots
      1         1      @1 @3

    Way 1 to suspect 1
      @3  root (object)                  32 B
      @5  object Map                     32 B  via cache
      @6  backing store                 152 B
      @4  object                         40 B
      @7  object Array                   32 B  via years
      @8  object Array                   32 B
      @9  object Array                   32 B
      @2  suspect 1 (object Statement)  104 B

    Way 2 to suspect 1
      @3   root (object)                  32 B
      @10  object EventEmitter            96 B  via bus
      @11  object                         24 B
      @12  closure                        56 B
      @13  object                         48 B
      @4   object                         40 B  via ledger
      @7   object Array                   32 B  via years
      @8   object Array                   32 B
      @9   object Array                   32 B
      @2   suspect 1 (object Statement)  104 B

    Public words used (8): Array EventEmitter Map Statement bus cache ledger years

    """
  with_tool(() => {
    write_file("words", "Map EventEmitter Array Statement cache bus years ledger\n")
    expect run_command("- Statement -o out --public words", input: original)
      == CommandResult { stdout: expected }
  })
}

// Two arrays hold the suspect. A pool has it in its table, and has a weak edge to it.
test "a backing store is a way if its owner's own edge is weak" with scenarios {
  original = snapshot_of([
    Node(1001, :synthetic, "", 0, [:shortcut("1", 1003)]),
    Node(1003, :object, "global", 32, [
      :property("a", 1005),
      :property("b", 1007),
      :property("c", 1009),
    ]),
    Node(1005, :object, "Array", 32, [:element(0, 1017), :internal("elements", 1011)]),
    Node(1007, :object, "Array", 40, [:element(0, 1017), :internal("elements", 1013)]),
    Node(1009, :object, "Pool", 48, [:weak("last", 1017), :internal("table", 1015)]),
    Node(1011, :array, "", 16, [:internal("0", 1017)]),
    Node(1013, :array, "", 24, [:internal("0", 1017)]),
    Node(1015, :array, "", 56, [:internal("0", 1017)]),
    Node(1017, :object, "Statement", 104),
  ])
  expected = """
    Collecting either snapshot treats the suspects alike. Each @id is the small snapshot's.

                             original     small
    Nodes                           9         9
    Bytes                         352       352
    Bytes that survive            352       352
    Suspect 1 (@2)           survives  survives
      bytes that it retains       104       104
      roots that reach it           2         2

    Suspects that each root reaches
      original  small  roots
      1         1      @1 @3

    Way 1 to suspect 1
      @3  root (object)        32 B
      @4  object               32 B
      @2  suspect 1 (object)  104 B

    Way 2 to suspect 1
      @3  root (object)        32 B
      @5  object               40 B
      @2  suspect 1 (object)  104 B

    Way 3 to suspect 1
      @3  root (object)        32 B
      @6  object               48 B
      @7  backing store        56 B
      @2  suspect 1 (object)  104 B

    """
  with_tool(() => {
    expect run_command("- @1017 -o out --ways 10", input: original)
      == CommandResult { stdout: expected }
  })
}

// Both roots hold the store. It repeats the first one's own step, and the second gets no way.
test "only one path to a backing store is tried" with scenarios {
  original = snapshot_of([
    Node(1001, :synthetic, "", 0, [:shortcut("1", 1003), :shortcut("2", 1005)]),
    Node(1003, :object, "global", 32, [:element(0, 1009), :internal("elements", 1007)]),
    Node(1005, :object, "global", 40, [:internal("elements", 1007)]),
    Node(1007, :array, "(object elements)", 24, [:internal("0", 1009)]),
    Node(1009, :object, "Statement", 104),
  ])
  expected = """
    Collecting either snapshot treats the suspects alike. Each @id is the small snapshot's.

                             original     small
    Nodes                           5         5
    Bytes                         200       200
    Bytes that survive            200       200
    Suspect 1 (@2)           survives  survives
      bytes that it retains       104       104
      roots that reach it           3         3

    Suspects that each root reaches
      original  small  roots
      1         1      @1 @3-@4

    Way 1 to suspect 1
      @3  root (object)        32 B
      @2  suspect 1 (object)  104 B

    """
  expect_printed(original, "Statement", expected)
}

test "the detour that rejoins nearest to the suspect comes first" with scenarios {
  original = snapshot_of([
    Node(1001, :synthetic, "", 0, [:shortcut("1", 1003)]),
    Node(1003, :object, "global", 32, [:property("far", 1011), :property("ledger", 1005)]),
    Node(1005, :object, "Ledger", 40, [:property("page", 1007), :property("near", 1013)]),
    Node(1007, :object, "Page", 48, [:property("statement", 1009)]),
    Node(1009, :object, "Statement", 104),
    Node(1011, :object, "Far", 56, [:property("ledger", 1005)]),
    Node(1013, :object, "Near", 64, [:property("next", 1015)]),
    Node(1015, :object, "Nearer", 72, [:property("statement", 1009)]),
  ])
  expected = """
    Collecting either snapshot treats the suspects alike. Each @id is the small snapshot's.

                             original     small
    Nodes                           8         8
    Bytes                         416       416
    Bytes that survive            416       416
    Suspect 1 (@2)           survives  survives
      bytes that it retains       104       104
      roots that reach it           2         2

    Suspects that each root reaches
      original  small  roots
      1         1      @1 @3

    Way 1 to suspect 1
      @3  root (object)        32 B
      @4  object               40 B
      @5  object               48 B
      @2  suspect 1 (object)  104 B

    Way 2 to suspect 1
      @3  root (object)        32 B
      @4  object               40 B
      @6  object               64 B
      @7  object               72 B
      @2  suspect 1 (object)  104 B

    """
  expect_printed(original, "Statement --ways 2", expected)
}

test "a stretch of eight objects is collapsed, and one of seven isn't" with scenarios {
  original = snapshot_of([
    Node(1001, :synthetic, "", 0, [:shortcut("1", 1003), :shortcut("2", 1005)]),
    Node(1003, :object, "global", 32, [:property("next", 1007)]),
    Node(1005, :object, "global", 40, [:property("next", 1023)]),
    Node(1007, :object, "Cell", 8, [:property("next", 1009)]),
    Node(1009, :object, "Cell", 16, [:property("next", 1011)]),
    Node(1011, :object, "Cell", 24, [:property("next", 1013)]),
    Node(1013, :object, "Cell", 32, [:property("next", 1015)]),
    Node(1015, :object, "Cell", 40, [:property("next", 1017)]),
    Node(1017, :object, "Cell", 48, [:property("next", 1019)]),
    Node(1019, :object, "Cell", 56, [:property("next", 1021)]),
    Node(1021, :object, "Job", 200),
    Node(1023, :object, "Cell", 8, [:property("next", 1025)]),
    Node(1025, :object, "Cell", 16, [:property("next", 1027)]),
    Node(1027, :object, "Cell", 24, [:property("next", 1029)]),
    Node(1029, :object, "Cell", 32, [:property("next", 1031)]),
    Node(1031, :object, "Cell", 40, [:property("next", 1033)]),
    Node(1033, :object, "Cell", 48, [:property("next", 1035)]),
    Node(1035, :object, "Cell", 56, [:property("next", 1037)]),
    Node(1037, :object, "Cell", 64, [:property("next", 1039)]),
    Node(1039, :object, "Task", 300),
  ])
  expected = """
    Collecting either snapshot treats the suspects alike. Each @id is the small snapshot's.

                             original     small
    Nodes                          20        19
    Bytes                       1,084     1,084
    Bytes that survive          1,084     1,084
    Suspect 1 (@2)           survives  survives
      bytes that it retains       200       200
      roots that reach it           2         2
    Suspect 2 (@3)           survives  survives
      bytes that it retains       300       300
      roots that reach it           2         2

    Suspects that each root reaches
      original  small  roots
      1, 2      1, 2   @1
      1         1      @4
      2         2      @12

    Way 1 to suspect 1
      @4   root (object)        32 B
      @5   object                8 B
      @6   object               16 B
      @7   object               24 B
      @8   object               32 B
      @9   object               40 B
      @10  object               48 B
      @11  object               56 B
      @2   suspect 1 (object)  200 B

    Way 1 to suspect 2
      @12  root (object)        40 B
      @13  object                8 B
      @14  object               16 B
      @15  object               24 B
      @19  chain of 2 objects   72 B
      @16  object               48 B
      @17  object               56 B
      @18  object               64 B
      @3   suspect 2 (object)  300 B

    """
  expect_printed(original, "Job Task", expected)
}

test "a synthetic node below a synthetic root is a root, whoever named it" with scenarios {
  original = snapshot_of([
    Node(1001, :synthetic, "", 0, [:element(1, 1003), :shortcut("2", 1011)]),
    Node(1003, :synthetic, "(GC roots)", 0, [
      :element(1, 1005),
      :element(2, 1007),
      :element(3, 1009),
    ]),
    Node(1005, :synthetic, "(Stack roots)", 0, [:element(1, 1013)]),
    Node(1007, :synthetic, "(Global handles)", 0, [:internal("1", 1015)]),
    Node(1009, :synthetic, "(Ann's roots)", 0, [:element(1, 1013)]),
    Node(1011, :object, "global", 32, [:weak("last", 1013)]),
    Node(1013, :object, "Statement", 104),
    Node(1015, :object, "Timer", 48, [:property("job", 1013)]),
  ])
  expected = """
    Collecting either snapshot treats the suspects alike. Each @id is the small snapshot's.

                             original     small
    Nodes                           8         8
    Bytes                         184       184
    Bytes that survive            184       184
    Suspect 1 (@2)           survives  survives
      bytes that it retains       104       104
      roots that reach it           5         5

    Suspects that each root reaches
      original  small  roots
      1         1      @1 @3-@5 @7
      none      none   @8

    Way 1 to suspect 1
      @3  root (call stack)     0 B
      @2  suspect 1 (object)  104 B

    Way 2 to suspect 1
      @4  root (synthetic node)    0 B
      @2  suspect 1 (object)     104 B

    Way 3 to suspect 1
      @5  root (persistent handles)    0 B
      @6  object                      48 B
      @2  suspect 1 (object)         104 B

    """
  expect_printed(original, "@1013", expected)
}

test "the way to a WeakMap's value is through its key" with scenarios {
  pair = "1 / part of key (Payee @1005) -> value (Statement @1011) pair in WeakMap (table @1009)"
  original = snapshot_of([
    Node(1001, :synthetic, "", 0, [:shortcut("1", 1003)]),
    Node(1003, :object, "global", 32, [:property("payee", 1005), :property("notes", 1007)]),
    Node(1005, :object, "Payee", 40, [:internal(pair, 1011)]),
    Node(1007, :object, "WeakMap", 24, [:internal("table", 1009)]),
    Node(1009, :array, "", 56, [:weak("3", 1005), :internal(pair, 1011)]),
    Node(1011, :object, "Statement", 104, [:property("text", 1013)]),
    Node(1013, :string, "Ann Lee", 4000),
  ])
  expected = """
    Collecting either snapshot treats the suspects alike. Each @id is the small snapshot's.

                             original     small
    Nodes                           7         7
    Bytes                       4,256     4,256
    Bytes that survive          4,256     4,256
    Suspect 1 (@2)           survives  survives
      bytes that it retains     4,144     4,144
      roots that reach it           2         2
    Suspect 2 (@3)           survives  survives
      bytes that it retains        80        80
      roots that reach it           2         2
    Suspect 3 (@4)           survives  survives
      bytes that it retains     4,104     4,104
      roots that reach it           2         2

    Suspects that each root reaches
      original  small    roots
      1, 2, 3   1, 2, 3  @1 @5

    Way 1 to suspect 1
      @5  root (object)       32 B
      @2  suspect 1 (object)  40 B

    Way 1 to suspect 2
      @5  root (object)       32 B
      @3  suspect 2 (object)  24 B

    Way 1 to suspect 3
      @5  root (object)        32 B
      @2  suspect 1 (object)   40 B
      @4  suspect 3 (object)  104 B

    """
  expect_printed(original, "Payee WeakMap Statement", expected)
}
