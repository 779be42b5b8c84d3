// Reads the comparison that the command prints.

// Its three parts, which together are all of its text.
pub data Printed {
  totals: Text,  // the heading and the first table
  roots: Text,   // the table of what each root reaches
  ways: Text,    // the ways, and then any line of the public words used
}

pub fn Printed.parse(text: Str) -> Printed {
  roots_at = text.find_bytes("\nSuspects that each root") else panic("no second table")
  ways_at = text.find_bytes("\nWay ") else text.find_bytes("\nPublic ") else text.size
  Printed { totals: text[..roots_at], roots: text[roots_at..ways_at], ways: text[ways_at..] }
}

// The place that a line shows, if it's a step of a way.
pub fn place_on(line: Str) -> Int? {
  step = try line.strip_prefix("  @")
  (step.cut(' ').0.to_int() else panic("no id")) - 1
}

// The places of the objects that the ways show singly.
pub fn Printed.single_places(self) -> List<Int> {
  @ways.lines().filter(line => not line.contains("chain of")).filter_map(line => place_on(line))
}

// The lines with one space between columns, since a name makes its column wider.
pub fn single_spaced(text: Str) -> List<Text> {
  text.lines().map(line => line.words().list().join(" "))
}
