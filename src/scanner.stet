// Reads JSON a piece at a time, since a snapshot can be larger than the memory that's free.
must only panic explicitly

// Holds an offset and our own words, so that a message never quotes the private file.
pub data Malformed { offset: Int, expected: LogLine }

Malformed is Shown {
  fn text(self) -> LogLine { "expected {@expected} at byte {@offset}" }
}

// The largest integer that the JavaScript in a viewer reads exactly.
pub const max_number = (1 << 53) - 1
pub type Number = Int where 0 <= it <= max_number

const blank = ascii_set(" \t\r\n")
const string_stops = ascii_set_where(byte => byte < ' ' or byte is '"' | '\\')
const escape_letters = ascii_set(`"\/bfnrtu`)
const hex_digits = ascii_set("0123456789abcdefABCDEF")
const exponent_marks = ascii_set("eE")

// A source of chunks for bytes that are already in memory.
pub type Chunks { rest: [u8], chunk_size: Size }

pub fn Chunks.new(bytes: [u8], chunk_size: Size = 1 << 16) -> Chunks {
  Chunks { rest: bytes, chunk_size }
}

pub Chunks is Iterator {
  fn next(edit self) -> List<u8>? {
    if @rest.is_empty() { return none }
    chunk = @rest.first_items(@chunk_size)
    @rest = @rest[chunk.size..]
    copy chunk
  }
}

pub type Scanner<S> { source: S, chunk: List<u8> = [], at: Size = 0, chunk_offset: Size = 0 }
  where at <= chunk.size

pub fn over<S: Iterator of List<u8>>(take source: S) -> Scanner<S> { Scanner { source } }

fn Scanner.malformed(self, expected: LogLine) -> Malformed {
  Malformed { offset: @chunk_offset + @at, expected }
}

// Returns the next byte without passing it, or none at the end of the input.
fn Scanner.peek<S: Iterator of List<u8>>(edit self) -> u8? {
  claim if succeeds and result is not none { @at < @chunk.size }

  while @at == @chunk.size {
    next = try @source.next()
    @chunk_offset = Size.of(@chunk_offset + @at) else panic("no input has 2^56 bytes")
    @at = 0
    @chunk = next
  }

  @chunk[@at]
}

// Like `peek`, after any white space.
fn Scanner.peek_token<S: Iterator of List<u8>>(edit self) -> u8? {
  claim if succeeds and result is not none { @at < @chunk.size }

  loop {
    byte = try @peek()
    if not blank.has(byte) { return byte }
    @at += 1
  }
}

// Passes `mark` if it's next, and says whether it was.
pub fn Scanner.accept<S: Iterator of List<u8>>(edit self, mark: u8) -> Bool {
  if @peek_token() != mark { return false }
  @at += 1
  true
}

pub fn Scanner.pass<S: Iterator of List<u8>>(edit self, mark: u8, name: LogLine) {
  if not @accept(mark) { fail @malformed(name) }
}

pub fn Scanner.finish<S: Iterator of List<u8>>(edit self) {
  if @peek_token() is not none { fail @malformed("the end of the file") }
}

// Reads an item of a list. The input can't end with it, since its last digits might be missing.
fn Scanner.number<S: Iterator of List<u8>>(edit self) -> Number {
  if @peek_token() is not some('0'..='9') { fail @malformed("a whole number") }
  var number: Number = 0, is_first_digit = true
  loop {
    byte = @peek() else fail @malformed("the rest of a list")
    if not byte.is_digit() { return number }
    if number == 0 and not is_first_digit { fail @malformed("a number with no leading zero") }
    is_first_digit = false
    number = Number.of(number * 10 + Int(byte - '0')) else fail @malformed("a number below 2^53")
    @at += 1
  }
}

// Replaces `text` with the next string as it's written, escapes and all.
pub fn Scanner.string<S: Iterator of List<u8>>(edit self, edit text: List<u8>) {
  @pass('"', "a string")
  text.clear()
  while @peek() is not none {
    rest = @chunk[@at..]
    length = rest.find_in(string_stops) else rest.size
    text.extend(rest[..length])
    @at += length
    if @at == @chunk.size { continue }

    stop = @chunk[@at]
    if stop < ' ' { fail @malformed("a string with no control characters") }
    @at += 1
    if stop == '"' {
      if text.utf8() is none { fail @malformed("a string in UTF-8") }
      return
    }

    text.push(stop)
    if @escaped(escape_letters, edit text) == 'u' {
      for _ in 0..4 { _ = @escaped(hex_digits, edit text) }
    }
  }

  fail @malformed("the end of a string")
}

// Adds the next byte of an escape to `text`, and returns it.
fn Scanner.escaped<S: Iterator of List<u8>>(
  edit self,
  allowed: AsciiSet,
  edit text: List<u8>,
) -> u8 {
  byte = @peek() else fail @malformed("the end of a string")
  if not allowed.has(byte) { fail @malformed("a valid escape") }
  text.push(byte)
  @at += 1
  byte
}

// Reads a list, and calls `read_item` to read each item.
pub fn Scanner.list<S: Iterator of List<u8>, E>(edit self, read_item: fn(edit Scanner<S>) fails E) {
  @pass('[', "a list")
  if @accept(']') { return }
  loop {
    read_item(edit self)
    if not @accept(',') { return @pass(']', "a comma or the end of a list") }
  }
}

// Reads a list of numbers. It adds about a chunk of them at a time to the list that it passes to
// `take_some`, which removes those that it has used. Returns any that are left.
pub fn Scanner.numbers<S: Iterator of List<u8>, E>(
  edit self,
  take_some: fn(edit List<Number>) fails E,
) -> List<Number> {
  var pending = List<Number>()
  @list(item => {
    item.at = read_plain_numbers(item.chunk, item.at, edit pending)
    pending.push(item.number())
    take_some(edit pending)
  })

  pending
}

// Any number with this many digits is a Number, so the fast path's arithmetic never wraps.
const plain_digits = 15

// The fast path, for most of a snapshot's bytes. It reads numbers that are followed by a comma, or
// by a newline and a comma, and returns where the first item that it can't read begins. Taking
// eight digits at a time was slower, since the lengths in a snapshot are easy to predict.
fn read_plain_numbers(bytes: [u8], start: Size, edit numbers: List<Number>) -> Size {
  require start <= bytes.size
  claim result <= bytes.size

  var at = start
  while at + plain_digits + 2 <= bytes.size {
    var number = 0, length = 0
    while length < plain_digits and bytes[at + length].is_digit() {
      number = number *% 10 +% Int(bytes[at + length] - '0')
      length += 1
    }

    comma = at + length + Int(bytes[at + length] == '\n')
    has_leading_zero = bytes[at] == '0' and length > 1
    if length == 0 or has_leading_zero or bytes[comma] != ',' { break }
    numbers.push(Number.of(number) else panic("15 digits are below 2^53"))
    at = comma + 1
  }

  at
}

// Passes over a value of any kind, nested to any depth, and gives `add` its text without the white
// space.
pub fn Scanner.any_value<S: Iterator of List<u8>>(edit self, add: fn([u8])) {
  var closers = List<u8>(), text = List<u8>()
  loop {
    if closers.last() == '}' {
      @string(edit text)
      @pass(':', "a colon")
      add(concat(["\"", text, "\":"]))
    }

    match @peek_token() {
      some(opener) if opener is '[' | '{' => {
        closer: u8 = if opener == '[' { ']' } else { '}' }
        @at += 1
        add([opener])
        closers.push(closer)
        if @peek_token() != closer { continue }
      }
      some('"') => {
        @string(edit text)
        add(concat(["\"", text, "\""]))
      }
      else => {
        @unquoted_value(edit text)
        add(text)
      }
    }

    // A value has ended, and so may the lists and objects around it.
    loop {
      closer = closers.last() else return
      if @accept(',') { break }
      @pass(closer, "a comma or the matching bracket")
      add([closer])
      _ = closers.pop()
    }

    add(",")
  }
}

// Replaces `text` with the next value, which has to be a number, true, false or null.
fn Scanner.unquoted_value<S: Iterator of List<u8>>(edit self, edit text: List<u8>) {
  problem = @malformed("a value")
  text.clear()
  while @peek() is some(byte) and (byte.is_digit() or byte.is_letter() or byte is '-' | '+' | '.') {
    text.push(byte)
    @at += 1
  }

  if not (is_number(text) or text.utf8() is some("true" | "false" | "null")) { fail problem }
}

fn is_number(text: [u8]) -> Bool {
  (mantissa, exponent) = (text.strip_prefix("-") else text).cut_in(exponent_marks)
  (whole, fraction) = mantissa.cut('.')
  if not is_digits(whole) or (whole.size > 1 and whole[0] == '0') { return false }
  if fraction is some(digits) and not is_digits(digits) { return false }
  power = exponent else return true
  is_digits(power.strip_prefix("-") else power.strip_prefix("+") else power)
}

fn is_digits(text: [u8]) -> Bool { not text.is_empty() and text.all(byte => byte.is_digit()) }
