// Which files can be given as --public.
import json
import random
import server/scenarios { CommandResult, read_file, run_command, write_file }
import ../main { earlier, failure, leak, with_tool }
import ./samples { Node, snapshot_of }

test "a --public file that can't be used is named, and nothing is saved" with scenarios {
  with_tool(() => {
    write_file("words", "global")
    write_file("monday.json", leak())
    for (arguments, message) in [
      ("-o out --public words --public monday.json", "--public monday.json is a heap snapshot"),
      ("-o out --public missing.js", `"missing.js": no such file or folder`),
      ("-o ./words --public words", "--public words is also --out"),
      ("-o out --public ./in", "--public ./in is the original"),
    ] {
      expect run_command("in @7012 {arguments}") == failure(2, message)
    }

    expect run_command("- @7012 -o words --public words", input: leak())
      == failure(2, "--public words is also --out")
    expect read_file("in") == leak() and read_file("out") == earlier()
    expect read_file("words") == "global"
  })
}

// The global object's field AnnLee holds a Payee.
fn payee() -> Text {
  snapshot_of([
    Node(1001, :synthetic, "", 0, [:shortcut("1", 1003)]),
    Node(1003, :object, "global", 32, [:property("AnnLee", 1005)]),
    Node(1005, :object, "Payee", 40),
  ])
}

test "other JSON, and code that reads snapshots, can be --public" with scenarios {
  expected = """
    Collecting either snapshot treats the suspects alike. Each @id is the small snapshot's.

                             original     small
    Nodes                           3         3
    Bytes                          72        72
    Bytes that survive             72        72
    Suspect 1 (@2, Payee)    survives  survives
      bytes that it retains        40        40
      roots that reach it           2         2

    Suspects that each root reaches
      original  small  roots
      1         1      @1 @3

    Way 1 to suspect 1
      @3  root (object global)      32 B
      @2  suspect 1 (object Payee)  40 B

    Public words used (2): Payee global

    """
  with_tool(() => {
    write_file("in", payee())
    write_file("package.json", `{ "name": "Payee", "scripts": {"snapshot": "print node_fields"} }`)
    write_file("parse.js", `global.fields = meta["node_fields"];`)
    expect run_command("in Payee -o out --public package.json --public parse.js")
      == CommandResult { stdout: expected }
  })
}

test "a copy of the original isn't taken as --public, though it's laid out differently"
    with scenarios {
  (header, rest) = payee().cut_text(",\n\"nodes\"")
  reformatted = each(
    payee().replace(`{"`, "\{\n \"").replace(`":`, `": `),
    " {payee()}",
    "\u{feff}\r\n \{\"nodes\"{(rest else "").trim().trim_suffix("}")}, {header[1..]}}",
  )
  expect json.parse(reformatted.trim_prefix("\u{feff}")) succeeds
  with_tool(() => {
    write_file("in", payee())
    write_file("copy.json", reformatted)
    expect run_command("in Payee -o new --public copy.json")
      == failure(2, "--public copy.json is a heap snapshot")
    expect read_file("new") is none
  })
}

// The same JSON, with its members in any order and any white space between its tokens.
fn laid_out_at_random(text: Str, edit rng: random.Rng) -> Text {
  gaps: List<Text> = ["", "", " ", "\n", "\r\n", "\t  "]
  (before, after) = (gaps[rng.below(gaps.size)], gaps[rng.below(gaps.size)])
  if not text.starts_with("\{") { return "{before}{text}{after}" }
  var members = List<Text>()
  for name, value in json.decode<Map<Text, json.Tree>>(text) {
    members.push("{before}{json.quote(name)}{after}:{laid_out_at_random(value.json(), edit rng)}")
  }

  rng.shuffle(edit members)
  "{before}\{{members.join(",")}}{after}"
}

// ASCII text as editors and shells save it: in UTF-8, or marked as UTF-8, UTF-16 or UTF-32.
fn encodings_of(text: Str) -> List<List<u8>> {
  units: List<u32> = [u32(0xfeff)] + text.bytes.map(byte => u32(byte))
  [
    copy text.bytes,
    concat(["\u{feff}", text]),
    units.flat_map(unit => copy u16(unit).le_bytes()[..]),
    units.flat_map(unit => copy u16(unit).be_bytes()[..]),
    units.flat_map(unit => copy unit.le_bytes()[..]),
    units.flat_map(unit => copy unit.be_bytes()[..]),
  ]
}

test "no snapshot is taken as --public, however it's laid out and encoded" (seed: u64)
    with scenarios {
  var rng = random.new(seed)
  reformatted = laid_out_at_random(payee().trim(), edit rng)
  with_tool(() => {
    for encoded in encodings_of(reformatted) {
      write_file("copy", encoded)
      expect run_command("- Payee -o new --public copy", input: payee())
        == failure(2, "--public copy is a heap snapshot")
    }

    expect read_file("new") is none
  })
}
