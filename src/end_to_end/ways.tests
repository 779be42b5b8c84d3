// Which ways are printed, and what their steps are called.
import server/scenarios { CommandResult, run_command, write_file }
import ../main { with_tool }
import ./samples { Node, snapshot_of }

test "one of V8's own roots is named in our words" with scenarios {
  original = snapshot_of([
    Node(1, :synthetic, "", 0, [:element(0, 3)]),
    Node(3, :synthetic, "(Stack roots)", 0, [:element(0, 5)]),
    Node(5, :object, "(Stack roots)", 8),
  ])
  with_tool(() => {
    printed = run_command("- @5 -o out", input: original).stdout
    expect printed.contains("root (call stack)") and not printed.contains("Stack roots")
  })
}

// A Map and a listener both keep the ledger, and the statement is at `ledger.years[0][0][0]`.
test "a step through an array's own backing store isn't another way" with scenarios {
  original = snapshot_of([
    Node(1001, :synthetic, "", 0, [:shortcut("1", 1003)]),
    Node(1003, :object, "global", 32, [:property("cache", 1005), :property("bus", 1019)]),
    Node(1005, :object, "Map", 32, [:internal("table", 1007)]),
    Node(1007, :array, "", 152, [:internal("4", 1009)]),
    Node(1009, :object, "Ledger", 40, [:property("years", 1011)]),
    Node(1011, :object, "Array", 32, [:element(0, 1013), :internal("elements", 1027)]),
    Node(1013, :object, "Array", 32, [:element(0, 1015), :internal("elements", 1029)]),
    Node(1015, :object, "Array", 32, [:element(0, 1017), :internal("elements", 1031)]),
    Node(1017, :object, "Statement", 104),
    Node(1019, :object, "EventEmitter", 96, [:property("_events", 1021)]),
    Node(1021, :object, "Object", 24, [:property("paid", 1023)]),
    Node(1023, :closure, "onPaid", 56, [:internal("context", 1025)]),
    Node(1025, :object, "system / Context", 48, [:context("ledger", 1009)]),
    Node(1027, :array, "(object elements)", 24, [:internal("0", 1013)]),
    Node(1029, :array, "(object elements)", 24, [:internal("0", 1015)]),
    Node(1031, :array, "(object elements)", 24, [:internal("0", 1017)]),
  ])
  expected = """
    Collecting either snapshot treats the suspects alike. Each @id is the small snapshot's.

                               original     small
    Nodes                            16        16
    Bytes                           752       752
    Bytes that survive              752       752
    Suspect 1 (@2, Statement)  survives  survives
      bytes that it retains         104       104
      roots that reach it             2         2

    Suspects that each root reaches
      original  small  roots
      1         1      @1 @3

    Way 1 to suspect 1
      @3  root (object)                  32 B
      @5  object Map                     32 B  via cache
      @6  backing store                 152 B
      @4  object                         40 B
      @7  object Array                   32 B  via years
      @8  object Array                   32 B
      @9  object Array                   32 B
      @2  suspect 1 (object Statement)  104 B

    Way 2 to suspect 1
      @3   root (object)                  32 B
      @10  object EventEmitter            96 B  via bus
      @11  object                         24 B
      @12  closure                        56 B
      @13  object                         48 B
      @4   object                         40 B  via ledger
      @7   object Array                   32 B  via years
      @8   object Array                   32 B
      @9   object Array                   32 B
      @2   suspect 1 (object Statement)  104 B

    Public words used (8): Array EventEmitter Map Statement bus cache ledger years

    """
  with_tool(() => {
    write_file("words", "Map EventEmitter Array Statement cache bus years ledger\n")
    expect run_command("- Statement -o out --public words", input: original)
      == CommandResult { stdout: expected }
  })
}

// Two arrays hold the suspect. A pool has it in its table, and has a weak edge to it.
test "a backing store is a way if its owner's own edge is weak" with scenarios {
  original = snapshot_of([
    Node(1001, :synthetic, "", 0, [:shortcut("1", 1003)]),
    Node(1003, :object, "global", 32, [
      :property("a", 1005),
      :property("b", 1007),
      :property("c", 1009),
    ]),
    Node(1005, :object, "Array", 32, [:element(0, 1017), :internal("elements", 1011)]),
    Node(1007, :object, "Array", 40, [:element(0, 1017), :internal("elements", 1013)]),
    Node(1009, :object, "Pool", 48, [:weak("last", 1017), :internal("table", 1015)]),
    Node(1011, :array, "", 16, [:internal("0", 1017)]),
    Node(1013, :array, "", 24, [:internal("0", 1017)]),
    Node(1015, :array, "", 56, [:internal("0", 1017)]),
    Node(1017, :object, "Statement", 104),
  ])
  expected = """
    Collecting either snapshot treats the suspects alike. Each @id is the small snapshot's.

                             original     small
    Nodes                           9         9
    Bytes                         352       352
    Bytes that survive            352       352
    Suspect 1 (@2)           survives  survives
      bytes that it retains       104       104
      roots that reach it           2         2

    Suspects that each root reaches
      original  small  roots
      1         1      @1 @3

    Way 1 to suspect 1
      @3  root (object)        32 B
      @4  object               32 B
      @2  suspect 1 (object)  104 B

    Way 2 to suspect 1
      @3  root (object)        32 B
      @5  object               40 B
      @2  suspect 1 (object)  104 B

    Way 3 to suspect 1
      @3  root (object)        32 B
      @6  object               48 B
      @7  backing store        56 B
      @2  suspect 1 (object)  104 B

    """
  with_tool(() => {
    expect run_command("- @1017 -o out --ways 10", input: original)
      == CommandResult { stdout: expected }
  })
}
