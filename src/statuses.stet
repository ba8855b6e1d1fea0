// Tells a status code from other numbers, since "HTTP 404" and "HTTP 503" are different causes.
// There are two ways, and words.stet tries them in this order:
// - `is_labeled_code` judges a whole word by the word before it. Its labels are exact, so it can
//   take any short code, as in "errno 2" or "SQLSTATE 42P01".
// - `is_http_status_at` searches what would otherwise be masked as a value. It reads the text as it
//   was written, since a label may be in quotes, in one word with its status, or after it. That's
//   looser, so it takes only a number from 100 to 599.
import ./spelling { digits, max_word_size, punctuation }
import ./words { Word }

// ## A word after a label

pub fn is_labeled_code(text: Str, earlier: [Word]) -> Bool {
  if not text.bytes.any(c => c.is_digit()) { return false }
  label =
    earlier.last_where(word => not word.text.bytes.all(c => punctuation.has(c))) else return false
  code_sizes(label.text) is some(sizes) and sizes.0 <= text.size <= sizes.1
}

pub fn is_label(word: Str) -> Bool { code_sizes(word) is not none }

// If the word is a label for a status code, returns the sizes of the shortest and longest code.
fn code_sizes(label: Str) -> (Int, Int)? {
  if label.size > max_word_size { return none }  // A long one isn't worth copying.
  match label.lower_ascii()[..] {
    "http" | "http/1.0" | "http/1.1" | "http/2" | "http/2.0" | "http/3" => (1, 3)
    "status" | "code" | "status_code" | "statuscode" | "errno" => (1, 3)
    "sqlstate" => (5, 5)
    else => none
  }
}

// ## An HTTP status inside a value

pub const http_status_size = 3

// What may come between the words of "HTTP Error" or of "404 Client Error".
const phrase_blanks = ascii_set(" \t\r\n")

// A slash is left out, since "/status/404" is a path.
const gap = ascii_set_where(c => not continues_name(c) and c != '/')

fn continues_name(c: u8) -> Bool { c.is_letter() or c.is_digit() or c == '_' }

pub fn is_http_status_at(text: [u8], at: Int) -> Bool {
  if text[at] is not '1'..='5' or (at > 0 and not gap.has(text[at - 1])) { return false }
  if text.skip(at, digits) != at + http_status_size { return false }

  before = text[..at]
  after = text[at + http_status_size..]
  ends_number(after) and (ends_with_label(before) or (begins_number(before) and names_side(after)))
}

// The digits aren't just the start of "200ms", "200.5", "200,000" or "200-1234".
fn ends_number(after: [u8]) -> Bool {
  next = after.first() else return true
  more_digits = after.skip(1, digits) - 1
  match next {
    '.' | '-' => more_digits == 0
    ',' => more_digits != 3
    else => not continues_name(next)
  }
}

// Nor are they just the end of "req-200", "1,200" or "10.0.0.200".
fn begins_number(before: [u8]) -> Bool { before is not ([.., '-'] | [.., '0'..='9', '.' | ',']) }

// As in "HTTP Error 502", "http_status=404" or "{'status': '404'}".
fn ends_with_label(before: [u8]) -> Bool {
  label = without_ending(before, gap)
  ends_with_no_case(label, "status")
    or ends_with_no_case(label, "status_code")
    or (ends_with_no_case(label, " error")
      and ends_with_no_case(
        without_ending(label[..label.size - "error".size], phrase_blanks),
        "http",
      ))
}

// As in "404 Client Error" or "503 Server Error".
fn names_side(after: [u8]) -> Bool {
  rest = after_word(after, "client") else after_word(after, "server") else return false
  after_word(rest, "error") is not none
}

// If the text starts with blanks and then this word, returns what follows.
fn after_word(text: [u8], word: Str) -> [u8]? {
  start = text.skip(0, phrase_blanks)
  if start == 0 or not text[start..].first_items(word.size).equals_no_case_ascii(word) {
    return none
  }

  rest = text[start + word.size..]
  if rest.first() is some(next) and continues_name(next) { none } else { rest }
}

fn ends_with_no_case(text: [u8], ending: Str) -> Bool {
  text.last_items(ending.size).equals_no_case_ascii(ending)
}

fn without_ending(text: [u8], set: AsciiSet) -> [u8] {
  last = text.find_last_where(c => not set.has(c)) else return text[..0]
  text[..last + 1]
}
