// What the characters of an error look like, for the modules that turn it into words.

// Only this much of a word is used to sort an error.
pub const max_word_size = 100

pub const spaces = ascii_set_where(c => c <= ' ' or c == 0x7f)
pub const punctuation = ascii_set(".,:;=!?()[]\{}<>'\"`")
pub const digits = ascii_set("0123456789")
pub const hex_digits = ascii_set_where(c => c.to_digit(16) is not none)
pub const name_joints = ascii_set("_-.")
const name_parts = ascii_set_where(c => c.is_letter() or c.is_digit() or name_joints.has(c))

pub fn name_at(text: Str, at: Int) -> Str { text[at..text.skip(at, name_parts)] }

pub fn is_alphanumeric(byte: u8?) -> Bool { byte is some(c) and (c.is_letter() or c.is_digit()) }

pub fn is_hex(text: Str) -> Bool { text.skip(0, hex_digits) == text.size }

pub fn is_mark(text: Str) -> Bool { text.size == 1 and punctuation.has(text[0]) }

pub fn looks_like_data(text: Str) -> Bool {
  is_address(text) or text.bytes.any(c => c.is_digit()) or (text.size >= 8 and is_hex(text))
}

pub fn is_address(text: Str) -> Bool { text.bytes.any(c => c is '@' | '/' | '\\') }

// This makes no list, as split_in would, since a text may have a million pieces.
pub fn any_piece(text: Str, separators: AsciiSet, is_wanted: fn(Str) -> Bool) -> Bool {
  var rest = text
  while rest.find_in(separators) is some(end) {
    if is_wanted(rest[..end]) { return true }
    rest = rest[end + 1..]
  }

  is_wanted(rest)
}
