// These tests run the real main on a simulated machine. Those on one subject are in end_to_end/.
import server/scenarios { CommandResult, read_file, run_command, write_file }
import ./disguise { Intended, private_id, private_snapshot }
import ./end_to_end/printed { Printed }
import ./end_to_end/samples { Node, snapshot_of }
import ./end_to_end/saved { Saved }
import ./scanner { Chunks }
import ./sketch { Sketch, chain }

// Root 1 holds suspect 12 by a chain, and root 15 holds it directly. Suspect 12 owns 13 and 14.
// Root 16 has only a weak edge to suspect 17. With a secret of 0, node n has the id 7000 + n.
pub fn leak() -> Text {
  edges = chain(0, 14) + [(0, 15), (15, 12), (0, 16)]
  private_snapshot(Sketch.of(18, edges, weak: [(16, 17)]), 0)
}

// What an earlier run saved, for another suspect.
pub fn earlier() -> Text {
  share.share(reader.read(Chunks(leak())), [:id(suspects.Id { number: 7003 })], 1).snapshot
}

// The file `in` starts as `leak()`, and `out` as `earlier()`.
pub fn with_tool(scene: fn()) {
  (original, saved) = (leak(), earlier())
  scenarios.run(main, autostart: false, files: [("in", original), ("out", saved)], scene)
}

pub fn failure(exit_code: Int, message: Str) -> CommandResult {
  CommandResult { exit_code, stderr: "leakshare: {message}\n" }
}

test "prints the comparison, and the ways to each suspect" with scenarios {
  expected = """
    Collecting either snapshot treats the suspects alike. Each @id is the small snapshot's.

                              original      small
    Nodes                           18         14
    Bytes                        1,530      1,530
    Bytes that survive           1,360      1,360
    Suspect 1 (@2)            survives   survives
      bytes that it retains        390        390
      roots that reach it            3          3
    Suspect 2 (@3)           collected  collected
      bytes that it retains          0          0
      roots that reach it            0          0

    Suspects that each root reaches
      original  small  roots
      1         1      @1 @4-@5
      none      none   @12

    Way 1 to suspect 1
      @4  root (object)       150 B
      @2  suspect 1 (object)  120 B

    Way 2 to suspect 1
      @5   root (object)        10 B
      @6   object               20 B
      @7   object               30 B
      @8   object               40 B
      @13  chain of 4 objects  260 B
      @9   object               90 B
      @10  object              100 B
      @11  object              110 B
      @2   suspect 1 (object)  120 B

    """
  with_tool(() => expect run_command("in @7012 7017 -o out") == CommandResult { stdout: expected })
}

test "heaps that differ only in their contents give the very same output" (
  seed: u64,
  first_secret: u64,
  second_secret: u64,
) with scenarios {
  drawn = Sketch.random(seed)
  intended = Intended.random(drawn, seed)
  with_tool(() => {
    outputs = [first_secret, second_secret].map(secret => {
      ids = drawn.random_suspects(seed).map(node => "@{private_id(node, secret)}").join(" ")
      ran = run_command("- {ids} -o out", input: private_snapshot(drawn, secret, intended))
      (ran, read_file("out"))
    })

    expect outputs[0].0.exit_code == 0 and outputs[0] == outputs[1]
  })
}

// Node n weighs 2^n bytes here, so a size in the saved file spells out which nodes it replaces.
test "the saved file counts each object once, and collects as the original does" (seed: u64)
    with scenarios {
  var drawn = Sketch.random(seed)
  drawn.sizes = List.filled_by(drawn.sizes.size, node => Size(1 << node))
  suspects = drawn.random_suspects(seed)
  with_tool(() => {
    ids = suspects.map(node => "@{private_id(node, seed)}").join(" ")
    input = private_snapshot(drawn, seed, Intended.random(drawn, seed))
    ran = run_command("- {ids} -o out --ways {1 + seed % 4}", input)
    Saved { small, names, .. } = Saved.parse(read_file("out") else "")

    expect small.sizes.sum() == drawn.sizes.sum()
    place_of = drawn.sizes.map(bit => {
      expect small.sizes.count(size => (size & bit) != 0) == 1
      small.sizes.find_where(size => (size & bit) != 0) else panic("it was counted")
    })

    for place, name in names {
      count = place_of.count(each_place => each_place == place)
      is_stand_in = name[0].is_digit() or name.starts_with("chain of ")
      expect if is_stand_in {
        name.trim_prefix("chain of ").starts_with("{count} object")
      } else {
        count == 1
      }
    }

    roots = drawn.heap().roots()
    expect small.heap().roots() == roots.map(root => Int(place_of[root])).sorted()
    for position, suspect in suspects {
      expect names[place_of[suspect]].starts_with("suspect {position + 1} (")
      for root in roots {
        expect small.kept_by(place_of[root])[place_of[suspect]] == drawn.kept_by(root)[suspect]
      }
    }

    shown = Printed.parse(ran.stdout).single_places()
    for place in shown {
      released = [place, shown[Int(seed % 97) % shown.size]]
      is_kept = small.kept_by(0, released)
      nodes =
        released.map(each_place => place_of.find(Size(each_place)) else panic("an empty place"))
      expect drawn.kept_by(0, nodes.map(node => Int(node)))
        == place_of.map(its_place => is_kept[its_place])
    }
  })
}

test "the small snapshot can be shrunk in its turn" with scenarios {
  with_tool(() => {
    expect run_command("in 7012 -o out").exit_code == 0
    expect run_command("out @2 -o again").exit_code == 0
  })
}

test "a run that's refused says why, and changes no file" with scenarios {
  with_tool(() => {
    expect run_command("in @5 -o out") == failure(1, "the snapshot has no object @5")
    expect run_command("- @7012 -o out", input: leak().replace(",7013,", ",7012,"))
      == failure(1, "the snapshot has more than one object @7012")
    expect run_command("in 7012 @7012 -o out") == failure(1, "@7012 is named twice")
    expect run_command("- @1 -o out", input: "Ann Lee")
      == failure(1, "this isn't a usable heap snapshot: expected a JSON object at byte 0")
    expect run_command("- @1 -o out", input: leak().replace(`"node_count":18`, `"node_count":0`))
      == failure(1, "this isn't a usable heap snapshot: it has no nodes")
    expect run_command("- @1 -o out", input: leak().replace(`"weak"`, `"soft"`))
      == failure(1, "this isn't a usable heap snapshot: an edge has a type that isn't known")
    expect run_command("lost @1 -o out") == failure(2, `"lost": no such file or folder`)
    expect run_command("in @7012 -o ./in") == failure(2, "--out would replace the original")
    expect run_command("in @7012 -o lost/out") == failure(3, `"lost/out": no such file or folder`)
    for arguments in ["in -o out", "in @7012", "in @x -o out", "in @7012 -o out --ways 0"] {
      expect run_command(arguments).exit_code == 2
    }

    expect read_file("in") == leak() and read_file("out") == earlier()
  })
}

test "a snapshot that isn't valid JSON is refused, and nothing is saved" with scenarios {
  original = snapshot_of([
    Node(1001, :synthetic, "", 0, [:shortcut("1", 1003)]),
    Node(1003, :object, "global", 32, [:property("payee", 1005)]),
    Node(1005, :string, "Ann Lee", 40),
  ])
  with_tool(() => {
    for (good, bad) in [("Ann Lee", `Ann\qLee`), ("Ann Lee", "Ann\u{0}Lee"), ("[5,", "[05,")] {
      ran = run_command("- @1005 -o out", input: original.replace(good, bad))
      expect ran.exit_code == 1 and ran.stdout == "" and not ran.stderr.contains("Ann")
    }

    expect read_file("out") == earlier()
    expect run_command("- @1005 -o out", input: original).exit_code == 0
  })
}

test "a snapshot that lacks only its last brace is refused, and nothing is saved" with scenarios {
  original = snapshot_of([
    Node(1001, :synthetic, "", 0, [:shortcut("1", 1003)]),
    Node(1003, :object, "global", 32, [:property("last", 1005)]),
    Node(1005, :object, "Statement", 104),
  ])
  with_tool(() => {
    write_file("in", original.trim_suffix("}"))
    ran = run_command("in Statement -o new")
    expect ran.exit_code == 1 and ran.stdout == "" and ran.stderr.contains("isn't a usable")
    expect read_file("new") is none
  })
}

test "an id that two objects have is refused, and nothing is saved" with scenarios {
  original = snapshot_of([
    Node(1001, :synthetic, "", 0, [:shortcut("1", 1003)]),
    Node(1003, :object, "global", 32, [:property("last", 1005), :property("payee", 1007)]),
    Node(1005, :object, "Statement", 104),
    Node(1007, :object, "Payee", 40),
  ])
  with_tool(() => {
    write_file("in", original.replace(",1007,", ",1005,"))
    expect run_command("in @1005 -o new")
      == failure(1, "the snapshot has more than one object @1005")
    expect read_file("new") is none
  })
}
