// Tells from a file's bytes whether it could be a copy of the original.

// This doesn't parse it, so it knows a snapshot that has been reformatted, sorted or cut short.
pub fn is_snapshot(text: [u8]) -> Bool {
  // After the byte order mark of UTF-16 or UTF-32, ASCII has zeros between its bytes.
  if text is [0xff, 0xfe, ..] | [0xfe, 0xff, ..] | [0, 0, 0xfe, 0xff, ..] {
    return is_object_with_node_fields(text.filter(byte => byte != 0)[2..])
  }

  unmarked = text.strip_prefix("\u{feff}") else text
  text.starts_with(`{"snapshot"`) or is_object_with_node_fields(unmarked)
}

fn is_object_with_node_fields(text: [u8]) -> Bool {
  text.trim_start().starts_with("\{") and text.contains(`"node_fields"`)
}

// By gzip, zstd, xz or bzip2.
pub fn is_compressed(start: [u8]) -> Bool {
  start is [0x1f, 0x8b, ..]
    | [0x28, 0xb5, 0x2f, 0xfd, ..]
    | [0xfd, '7', 'z', 'X', 'Z', ..]
    | ['B', 'Z', 'h', ..]
}

test is_snapshot {
  `{"snapshot"`                        => true
  `{"a": ["node_fields`                => false
  `{"a": ["node_fields"`               => true
  "\u{feff} \t\r\n\{\n\"node_fields\"" => true
  ` {"snapshot": "print node_fields"}` => false
  `[{"node_fields": []}]`              => false
  `meta["node_fields"] = {}`           => false
  "\u{feff}"                           => false
  ""                                   => false
}

test "a compressed file is known by how it begins" {
  expect is_compressed([0x1f, 0x8b, 8]) and is_compressed([0x28, 0xb5, 0x2f, 0xfd, 4])
  expect is_compressed([0xfd, '7', 'z', 'X', 'Z', 0]) and is_compressed("BZh91AY")
  expect not is_compressed(each("", "\u{1f}", "Collecting BZh"))
}
