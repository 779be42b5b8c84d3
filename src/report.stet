// The comparison, as text that can be shared along with the small snapshot.
import unicode { format_table }
import ./comparison { Fate, Outcome }
import ./labels { id_of, name_of }
import ./shrink { Shrunk }
import ./ways { Way }

// `classes` has the class to show for each suspect, if any.
pub fn write(shrunk: Shrunk, classes: [Text?], lists_words: Bool) -> Text {
  var sections: List<Text> = [
    "Collecting either snapshot treats the suspects alike. Each @id is the small snapshot's.\n",
    totals(shrunk, classes),
    reachability(shrunk),
  ]

  for position, to_suspect in shrunk.ways {
    for number, way in to_suspect {
      sections.push("Way {number + 1} to suspect {position + 1}\n{steps(shrunk, way)}")
    }
  }

  if lists_words { sections.push(words_used(shrunk.kept.words_used())) }

  sections.join("\n")
}

fn words_used(used: [Text]) -> Text {
  "Public words used ({used.size}):{used.map(word => " {word}").join("")}\n"
}

fn row(title: Str, original: Int, small: Int) -> List<Text> {
  [title, original.with_commas(), small.with_commas()]
}

fn totals(shrunk: Shrunk, classes: [Text?]) -> Text {
  original = shrunk.comparison.original
  small = shrunk.comparison.small
  var rows: List<List<Text>> = [
    ["", "original", "small"],
    row("Nodes", shrunk.small.counts.sum(), shrunk.small.heap.node_count()),
    row("Bytes", original.total_bytes, small.total_bytes),
    row("Bytes that survive", original.live_bytes, small.live_bytes),
  ]

  for position, place in shrunk.suspects {
    before = original.fates[position]
    after = small.fates[position]
    class: Text = if classes[position] is some(name) { ", {name}" } else { "" }
    rows.push(["Suspect {position + 1} (@{id_of(place)}{class})", verdict(before), verdict(after)])
    rows.push(row("  bytes that it retains", before.retained_bytes, after.retained_bytes))
    rows.push(row("  roots that reach it", root_count(before), root_count(after)))
  }

  format_table(rows, [:left, :right, :right])
}

fn verdict(fate: Fate) -> Text {
  if fate.survives { "survives" } else { "collected" }
}

fn root_count(fate: Fate) -> Int { fate.is_reached_by.count(reaches => reaches) }

// Lists every root. Those that reach the same suspects share a row.
fn reachability(shrunk: Shrunk) -> Text {
  var roots_by_answer = Map<(Text, Text), List<Int>>()
  for root, place in shrunk.roots {
    answer = (reached(shrunk.comparison.original, root), reached(shrunk.comparison.small, root))
    roots_by_answer.get_or_insert(answer, []).push(id_of(place))
  }

  var rows: List<List<Text>> = [["original", "small", "roots"]]
  for (before, after), ids in roots_by_answer { rows.push([before, after, ranges(ids.sorted())]) }
  "Suspects that each root reaches\n{indented(format_table(rows, []))}"
}

fn reached(outcome: Outcome, root: Int) -> Text {
  var numbers = List<Text>()
  for position, fate in outcome.fates {
    if fate.is_reached_by[root] { numbers.push("{position + 1}") }
  }

  if numbers.is_empty() { "none" } else { numbers.join(", ") }
}

// Writes rising ids, with each run of them as a range.
fn ranges(ids: [Int]) -> Text {
  var parts = List<Text>(), start = 0
  for at, id in ids {
    if ids.get(at + 1) == id + 1 { continue }
    parts.push(if start == at { "@{id}" } else { "@{ids[start]}-@{id}" })
    start = at + 1
  }

  parts.join(" ")
}

expect ranges([1, 3, 4, 5, 7, 9, 10]) == "@1 @3-@5 @7 @9-@10"

fn steps(shrunk: Shrunk, way: Way) -> Text {
  var rows = List<List<Text>>()
  for step, place in way {
    bytes = shrunk.small.heap.sizes[place].with_commas()
    var cells: List<Text> = [
      "@{id_of(place)}",
      name_of(shrunk.small, shrunk.kept, place),
      "{bytes} B",
    ]
    if step > 0 and shrunk.kept.field_names(way[step - 1], place) is some(fields) {
      cells.push("via {fields}")
    }

    rows.push(cells)
  }

  indented(format_table(rows, [:left, :left, :right]))
}

fn indented(text: Str) -> Text { text.lines().map(line => "  {line}\n").join("") }
