// Finds where a part of a word ends, which is usually at a space or a punctuation mark. colons.stet
// joins the parts into words.
import ./cause_names { names_a_cause }
import ./spelling { hex_digits, is_alphanumeric, name_at, punctuation, spaces }

const url_endings = ascii_set_where(c => spaces.has(c) or "'\"`()<>".has(c))

// Returns a punctuation mark, or as much of a word as comes before a colon. Those of a URL or a run
// of hex digits don't end it.
pub fn part_at(text: Str, start: Int) -> Str {
  var at = start
  while at < text.size and not spaces.has(text[at]) {
    if end_of_hex_run(text, at) is some(end) {
      at = end
      continue
    }

    if at == start and punctuation.has(text[at]) { return text[at..at + 1] }
    if text.bytes[at..].starts_with("://") { return text[start..end_of_url(text, at)] }
    if separates_words(text, at) { break }
    at += 1
  }

  text[start..at]
}

fn end_of_url(text: Str, from: Int) -> Int {
  from + (text[from..].find_in(url_endings) else text.size - from)
}

// Such a run has two or more colons, as in "::1" or "aa:bb:cc". "EBADF" is never part of one.
pub fn end_of_hex_run(text: Str, start: Int) -> Int? {
  if is_alphanumeric(text.get(start - 1)) { return none }

  // A run that begins in a row of colons does so at the first or the second. Trying each of the
  // others would read the rest of the row again, and the name after it.
  if text.bytes[..start + 1].ends_with(":::") { return none }

  first_colon = text.skip(start, hex_digits)
  if text.get(first_colon) != ':' or (first_colon == start and text.get(start + 1) != ':') {
    return none
  }

  var end = start
  while end == start or text.get(end) == ':' {
    group = text.skip(end, ":")
    after = text.skip(group, hex_digits)
    if after == group or is_alphanumeric(text.get(after)) or names_a_cause(name_at(text, group)) {
      break
    }

    end = after
  }

  // An address may end in "::", as "2001:db8::" does and "DB::Exception" doesn't.
  if end > start and text[end..].starts_with("::") and not is_alphanumeric(text.get(end + 2)) {
    end += 2
  }

  if text[start..end].count(":") >= 2 { end } else { none }
}

// Punctuation doesn't split "can't", "db.internal" or "1,000".
fn separates_words(text: Str, at: Int) -> Bool {
  match text[at] {
    '.' | '\'' => not is_alphanumeric(text.get(at + 1))
    ',' => text.get(at + 1) is not some('0'..='9')
    else => punctuation.has(text[at])
  }
}
