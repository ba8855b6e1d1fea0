// Finds the quotations in an error that hold data, and so are each one value.
import ./cause_names { names_a_cause }
import ./spelling { any_piece, punctuation, spaces }

const quotes = ascii_set("'\"`")
const json_padding = ascii_set(" \t\n\\")  // JSON inside a string has its quotes escaped.

// Returns the quotation that the text starts with, unless it seems to quote another error.
pub fn value_at_start(text: Str) -> Str? {
  if not quotes.has(text[0]) { return none }
  closing = 1 + (try text.bytes[1..].find(text[0]))
  if text[..closing].has('\n') { return none }
  if any_piece(text[1..closing], spaces, word => names_a_cause(word.trim_chars(punctuation))) {
    return none
  }

  text[..closing + 1]
}

// Looks for `{"key":` or `"key": "`. Go's `parsing "x": bad syntax` has neither.
pub fn has_json(text: Str) -> Bool {
  var last = "", second_last = ""
  for between_quotes in text.split('"') {
    piece = between_quotes.trim_chars(json_padding)
    if piece == ":" or (piece.starts_with(":") and second_last.ends_with("\{")) { return true }
    second_last = replace(edit last, piece)
  }

  false
}
