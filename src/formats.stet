// Tells from a file's bytes whether it could be a copy of the original.

const byte_order_mark = "\u{feff}"

// This doesn't parse it, so it knows a snapshot that has been reformatted, sorted or cut short.
pub fn is_snapshot(text: [u8]) -> Bool {
  if text.starts_with(`{"snapshot"`) { return true }
  unmarked = text.strip_prefix(byte_order_mark) else text
  unmarked.trim_start().starts_with("\{") and text.contains(`"node_fields"`)
}

// By gzip, zstd, xz or bzip2.
pub fn is_compressed(start: [u8]) -> Bool {
  start is [0x1f, 0x8b, ..]
    | [0x28, 0xb5, 0x2f, 0xfd, ..]
    | [0xfd, '7', 'z', 'X', 'Z', ..]
    | ['B', 'Z', 'h', ..]
}

test "a compressed file is known by how it begins" {
  expect is_compressed([0x1f, 0x8b, 8]) and is_compressed([0x28, 0xb5, 0x2f, 0xfd, 4])
  expect is_compressed([0xfd, '7', 'z', 'X', 'Z', 0]) and is_compressed("BZh91AY")
  expect not is_compressed(each("", "\u{1f}", "Collecting BZh"))
}
