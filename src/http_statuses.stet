// Tells an HTTP status from other numbers by the text around it. That's read as it was written, and
// not as words, since a status's label may be in quotes, or in one word with it.

pub const size = 3

const digits = ascii_set("0123456789")
const spaces = ascii_set(" \t\r\n")

// A slash is left out, since "/status/404" is a path.
const gap = ascii_set_where(c => not continues_name(c) and c != '/')

fn continues_name(c: u8) -> Bool { c.is_letter() or c.is_digit() or c == '_' }

pub fn is_at(text: [u8], at: Int) -> Bool {
  if text[at] is not '1'..='5' or (at > 0 and not gap.has(text[at - 1])) { return false }
  if text.skip(at, digits) != at + size { return false }

  before = text[..at]
  after = text[at + size..]
  ends_number(after) and (ends_with_label(before) or (begins_number(before) and names_side(after)))
}

// The digits aren't just the start of "200ms", "200.5", "200,000" or "200-1234".
fn ends_number(after: [u8]) -> Bool {
  next = after.first() else return true
  more_digits = after.skip(1, digits) - 1
  match next {
    '.' | '-' => more_digits == 0
    ',' => more_digits != 3
    else => not continues_name(next)
  }
}

// Nor are they just the end of "req-200", "1,200" or "10.0.0.200".
fn begins_number(before: [u8]) -> Bool { before is not ([.., '-'] | [.., '0'..='9', '.' | ',']) }

// As in "HTTP Error 502", "http_status=404" or "{'status': '404'}".
fn ends_with_label(before: [u8]) -> Bool {
  label = without_ending(before, gap)
  ends_with_no_case(label, "status")
    or ends_with_no_case(label, "status_code")
    or (ends_with_no_case(label, " error")
      and ends_with_no_case(without_ending(label[..label.size - "error".size], spaces), "http"))
}

// As in "404 Client Error" or "503 Server Error".
fn names_side(after: [u8]) -> Bool {
  rest = after_word(after, "client") else after_word(after, "server") else return false
  after_word(rest, "error") is not none
}

// If the text starts with spaces and then this word, returns what follows.
fn after_word(text: [u8], word: Str) -> [u8]? {
  start = text.skip(0, spaces)
  if start == 0 or not text[start..].first_items(word.size).equals_no_case_ascii(word) {
    return none
  }

  rest = text[start + word.size..]
  if rest.first() is some(next) and continues_name(next) { none } else { rest }
}

fn ends_with_no_case(text: [u8], ending: Str) -> Bool {
  text.last_items(ending.size).equals_no_case_ascii(ending)
}

fn without_ending(text: [u8], set: AsciiSet) -> [u8] {
  last = text.find_last_where(c => not set.has(c)) else return text[..0]
  text[..last + 1]
}
