// Reads a small snapshot as any JSON parser would, without our reader.
import json
import ../heap { EdgeKind, Kind }
import ../sketch { Link, Sketch }

// Its nodes are the places. A link that has an index in place of a name is named for that number.
pub data Saved { small: Sketch, names: List<Text>, link_names: List<Text> = [] }

pub fn Saved.parse(text: Str) -> Saved {
  file = json.parse(text)
  strings = file.at("strings").decode<List<Text>>()
  edges = file.at("edges").decode<List<Size>>()
  var saved = Saved { small: Sketch { kinds: [], sizes: [], links: [] }, names: [] }
  for row in file.at("nodes").decode<List<Size>>().chunks(7) {
    from = saved.names.size
    expect row[2] == from + 1
    saved.names.push(strings[row[1]])
    saved.small.kinds.push(Kind.all[row[0]])
    saved.small.sizes.push(row[3])
    for _ in 0..row[4] {
      at = 3 * saved.small.links.size
      saved.small.links.push(Link { from, to: edges[at + 2] / 7, kind: EdgeKind.all[edges[at]] })
      is_index = EdgeKind.all[edges[at]] is :element | :hidden
      saved.link_names.push(if is_index { "{edges[at + 1]}" } else { strings[edges[at + 1]] })
    }
  }

  saved
}
