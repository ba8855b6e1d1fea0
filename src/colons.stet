// Decides which colons are inside a word, and which come between two.
import ./cause_names { names_a_cause }
import ./spelling { digits, is_alphanumeric, is_hex, is_mark, looks_like_data, name_at }
import ./statuses
import ./word_parts { end_of_hex_run, part_at }
import ./words { Word }

// Each part of a time or of a MAC address has this many digits.
const pair_size = 2

// Returns the word that starts here. Colons join a name to its ids, as in "db:5432" or
// "order:f91c22", unless that would hide a cause.
pub fn word_at(text: Str, start: Int, earlier: [Word]) -> Str {
  if anchor_before_colon(text[start..], earlier) is some(anchor) { return anchor }

  var part = part_at(text, start), end = start + part.size
  while text.get(end) == ':' {
    next = part_at(text, end + 1)
    if not is_id(next) or stands_alone(part) or stands_alone(next) { break }
    part = next
    end += 1 + next.size
  }

  text[start..end]
}

// Some anchors are known only by their place, as in "HTTP 503:db1" or an opening "OutOfStock:17".
fn anchor_before_colon(text: Str, earlier: [Word]) -> Str? {
  name = name_at(text, 0)
  if name.is_empty() or text.get(name.size) != ':' { return none }

  is_anchor = if earlier.is_empty() {
    (name.cut_last('.').1 else name).get(0) is some('A'..='Z')
      and not (looks_like_data(name) or is_hex(name))
  } else {
    name[0].is_digit()
      and statuses.is_labeled_code(name, earlier)
      and not is_time_or_mac(text, name)
  }

  if is_anchor { name } else { none }
}

// Whether the text, which begins with this name and a colon, is like "12:30" or "00:1a:2b".
fn is_time_or_mac(text: Str, name: Str) -> Bool {
  if name.size != pair_size { return false }
  has_minutes = text[name.size + 1..].skip(0, digits) == pair_size
  has_minutes or end_of_hex_run(text, 0) is not none
}

// Whether what follows a colon is an id. Fewer than six hex letters may be a word, such as "dead".
pub fn is_id(part: Str) -> Bool {
  (part.starts_with("::") or is_alphanumeric(part.get(0)))
    and not part.contains("://")
    and (looks_like_data(part) or part.has(':') or (part.size >= 6 and is_hex(part)))
}

fn stands_alone(part: Str) -> Bool {
  is_mark(part) or names_a_cause(part) or statuses.is_label(part)
}
