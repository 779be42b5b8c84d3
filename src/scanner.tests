import json

fn numbers_in(text: Str, chunk_size: Size) -> List<Int> {
  var input = over(Chunks(text, chunk_size)), numbers = List<Int>()
  left_over = input.numbers(some_numbers => {
    for number in some_numbers { numbers.push(number) }
    some_numbers.clear()
  })

  expect left_over == []

  input.finish()
  numbers
}

fn string_in(text: [u8], chunk_size: Size) -> List<u8> {
  var input = over(Chunks(text, chunk_size)), found = List<u8>()
  input.string(edit found)
  input.finish()
  found
}

fn value_in(text: Str, chunk_size: Size) -> List<u8> {
  var input = over(Chunks(text, chunk_size)), found = List<u8>()
  input.any_value(piece => found.extend(piece))
  found
}

type ChunkSize = Int where 1 <= it <= 100

test "numbers read back wherever the chunks are cut" (numbers: List<Number>, size: ChunkSize) {
  text = numbers.map(number => "{number}").join(each(",", "\n,", " , "))
  expect numbers_in("[{text}]\n", size) == numbers.map(number => Int(number))
}

test "a list has to hold whole numbers that a viewer can read" {
  size = each(1, 3, 100)
  expect numbers_in("[9007199254740991]", size) == [max_number]
  expect numbers_in("[9007199254740992]", size) fails Malformed { offset: 16, .. }
  expect numbers_in("[1,-2]", size) fails Malformed { offset: 3, .. }
  expect numbers_in(
    each("", "[", "[1", "[1,", "[1,]", "[,1]", "[1 2]", "[1.5]", "[1]x"),
    size,
  ) fails Malformed { .. }
}

test "a number in a list has no leading zero, on the fast path or off it" {
  (size, rest) = (each(1, 3, 100), ",1".repeat(10))
  expect numbers_in("[0,50,0\n{rest}]", size).first_items(3) == [0, 50, 0]
  expect numbers_in("[1,{each("05", "00", "007")}{each("", rest)}]", size) fails Malformed {
    offset: 4,
    ..,
  }
}

test "a string ends at the first quote that isn't escaped" {
  size = each(1..8)
  expect string_in(`"a\"é\\"`, size) == `a\"é\\`.bytes
  expect string_in(each(`"a`, `"a\`, `"a\"`, "a"), size) fails Malformed { .. }
}

test "a string may have any of JSON's escapes, even for half of a surrogate pair" {
  text = each(`\"\\\/\b\f\n\r\t`, `\u0000\u00e9\uABCDE`, `\ud800`, "\u{7f}😀")
  expect string_in("\"{text}\"", each(1..8)) == text.bytes
}

test "a string with a control character, a bad escape or bad UTF-8 is refused" {
  size = each(1, 3, 100)
  for byte in 0..32 {
    expect string_in(concat([`"a`, [u8(byte)], `b"`]), size) fails Malformed { offset: 2, .. }
  }

  for escape in [`\q`, `\U0041`, `\x41`, `\u`, `\u004`, `\u00g1`, `\u+041`, `\é`, "\\\n"] {
    expect string_in("\"{escape}\"", size) fails Malformed { .. }
  }

  not_utf8: List<List<u8>> = [[0xff], [0x80], [0xc3], [0xc0, 0x80], [0xed, 0xa0, 0x80]]
  for bytes in not_utf8 {
    expect string_in(concat([`"`, bytes, `"`]), size) fails Malformed { .. }
  }
}

test "any value is passed over whole" {
  size = each(1..8)
  value = each(`{"a":["]\"",[1,{}]]}`, `"}"`, "-1.5", "null")
  expect value_in("{value},1", size) == value.bytes
  expect value_in(each("[[1]", "[1}", ",", ""), size) fails Malformed { .. }
}

fn expect_json_parser_to_agree(text: Str, chunk_size: Size) {
  var input = over(Chunks(text, chunk_size)), found = List<u8>()
  is_accepted = {
    input.any_value(piece => found.extend(piece))
    input.finish()
    true
  } catch _ {
    false
  }

  options = json.Options { allow_duplicates: true }
  if is_accepted {
    expect json.parse_with(found, options).json() == json.parse_with(text, options).json()
  } else {
    expect json.parse_with(text, options) fails json.Error { .. }
  }
}

test "a value is accepted just if it's JSON, whichever byte is changed, added or left out" {
  valid = `{"a" : [0,-10.25e+3, 2E-05,true,false ,null,[ ],{}],"\u00e9\n":{"b":[[1]],"c":""}}`
  for at in 0..=valid.size {
    for put in ["", "\u{0}", "\u{c}"] + ` "\,:[]{}01-+.eEuax`.chars.map(char => "{char}") {
      for rest in [valid[at..], valid[min(at + 1, valid.size)..]] {
        expect_json_parser_to_agree("{valid[..at]}{put}{rest}", 1 + at % 7)
      }
    }
  }
}

test "a value may be nested deeper than any stack" {
  value = "[".repeat(100_000) + "]".repeat(100_000)
  expect value_in(value, 4096) == value.bytes
}

table Piece | text: Str {
  digit     | "7"
  zero      | "0"
  digits    | "1234567"
  comma     | ","
  item      | "20,"
  line      | "3\n,"
  newline   | "\n"
  space     | " "
}

// Chunks of one byte are too short for the fast path.
test "the fast path accepts just what the plain one does" (pieces: List<Piece>) {
  text = "[{pieces.map(piece => piece.text).join("")}{"1,".repeat(10)}1]"
  plain = numbers_in(text, 1) catch _ {
    expect numbers_in(text, 1000) fails Malformed { .. }
    return
  }

  expect numbers_in(text, 1000) == plain
}
