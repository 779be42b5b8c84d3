// The words that the owner has made public, and the names that can be made of them.

const word_bytes = ascii_set_where(byte => byte.is_letter() or byte.is_digit() or byte is '_' | '$')

pub type Words { pub readonly all: Set<Text> = Set() }

pub fn Words.new() -> Words { Words {} }

// Adds each whole run of a word's bytes, unless it begins with a digit.
pub fn Words.add_those_in(edit self, text: [u8]) {
  var at = 0
  while text[at..].find_in(word_bytes) is some(gap) {
    start = at + gap
    at = text.skip(start, word_bytes)
    if not text[start].is_digit() {
      @all.add(text[start..at].utf8() else panic("a word is ASCII"))
    }
  }
}

// Whether all of `text` is one word.
pub fn is_word(text: Str) -> Bool {
  not text.is_empty() and not text[0].is_digit() and text.skip(0, word_bytes) == text.size
}

// The ways that V8 writes a field's name around a word.
pub table Form | before: Str | after: Str {
  private      | "#"         | ""
  symbol       | "<symbol "  | ">"
  plain        | ""          | ""
}

pub data Name { word: Text, form: Form }

pub fn Name.text(self) -> Text { "{@form.before}{@word}{@form.after}" }

// A public name as a number, since a heap has many millions of names. It holds the word's position
// and the form, so a name that's shown is spelled from the public words and not from the snapshot.
pub type Code = u32

pub const not_public: Code = 0

pub fn Words.code_of(self, text: Str) -> Code {
  // A code spells out just the text that it was made from.
  claim if @name_with(result) is some(name) { name.text() == text }

  for form in Form.all {
    word = text.strip_prefix(form.before)?.strip_suffix(form.after) else continue
    if @all.position(word) is some(position) { return u32(1 + 3 * position + Int(form)) }
  }

  not_public
}

pub fn form_of(code: Code) -> Form? {
  if code == not_public { none } else { Form.all[(Int(code) - 1) % 3] }
}

pub fn Words.name_with(self, code: Code) -> Name? {
  claim if result is some(name) { @all.has(name.word) }

  form = try form_of(code)
  Name { word: @all.key_at((Int(code) - 1) / 3), form }
}
