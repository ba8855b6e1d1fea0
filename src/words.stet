// Splits an error's text into words, and judges how likely each is to vary within one cause. Every
// write waits for this, so it mustn't read far ahead again for each byte or each word.
import ./cause_names { names_a_cause }
import ./spelling {
  any_piece, digits, hex_digits, is_alphanumeric, is_hex, is_mark, looks_like_data, max_word_size,
  name_at, punctuation, spaces,
}
import ./stack_frames { Remainder }
import ./statuses

// Only this many of an error's words are used to sort it.
const max_words = 100

pub type Kind =
  | anchor  // It names the cause or gives the error its shape, so it's never masked.
  | plain   // It's probably part of the wording, but may be a name.
  | value   // It looks like data, such as an id, a time or an address.

pub data Word { text: Text, kind: Kind, follows_space: Bool }

pub fn Word.is_wording(self) -> Bool {
  @kind is not :value and not @text.bytes.all(c => punctuation.has(c))
}

const quotes = ascii_set("'\"`")
const json_padding = ascii_set(" \t\n\\")  // JSON inside a string has its quotes escaped.
const url_endings = ascii_set_where(c => spaces.has(c) or "'\"`()<>".has(c))

pub fn of_error(error: [u8]) -> List<Word> {
  Remainder { text, exceptions } = stack_frames.other_lines(error.utf8_lossy())

  // Elsewhere quotes surround data, but in JSON they surround the wording too.
  quotes_hold_values = not has_json(text)
  var words = List<Word>(), at = text.skip(0, spaces)
  while at < text.size and words.size < max_words {
    rest = text[at..]
    (word, kind): (Str, Kind) = if exceptions.has(at) and python_name(rest) is some(name) {
      (name, :anchor)
    } else if quotes_hold_values and quoted_value(rest) is some(quotation) {
      (quotation, :value)
    } else {
      unquoted = word_at(text, at, words)
      (unquoted, kind_of(unquoted, words, follows_colon: text.get(at - 1) == ':'))
    }

    end = at + word.size
    if kind is :value {
      add_value(edit words, text, at, end)
    } else {
      add_word(edit words, text, at, end, kind)
    }

    at = text.skip(end, spaces)
  }

  words
}

// A status mustn't be masked with a value, such as "'404'" or "http_status:404", so it's cut out.
fn add_value(edit words: List<Word>, text: Str, start: Int, end: Int) {
  var from = start
  for at in start..end {
    if not statuses.is_http_status_at(text, at) { continue }
    add_word(edit words, text, from, at, :value)
    from = at + statuses.http_status_size
    add_word(edit words, text, at, from, :anchor)
  }

  add_word(edit words, text, from, end, :value)
}

fn add_word(edit words: List<Word>, text: Str, start: Int, end: Int, kind: Kind) {
  if start == end or words.size == max_words { return }
  words.push(Word {
    text: printable(text[start..end].first_bytes(max_word_size)),
    kind,
    follows_space: start == 0 or spaces.has(text[start - 1]),
  })
}

// Looks for `{"key":` or `"key": "`. Go's `parsing "x": bad syntax` has neither.
fn has_json(text: Str) -> Bool {
  var last = "", second_last = ""
  for between_quotes in text.split('"') {
    piece = between_quotes.trim_chars(json_padding)
    if piece == ":" or (piece.starts_with(":") and second_last.ends_with("\{")) { return true }
    second_last = replace(edit last, piece)
  }

  false
}

// Returns the name that the line starts with, as in "shop.v2.Gone: order 17" or
// "run.<locals>.Stop".
fn python_name(text: Str) -> Str? {
  (name, _) = text.cut('\n').0.cut(':')
  is_name = name.get(0) is some(first)
    and (first.is_letter() or first is '_' | '<' | 0x80..=0xff)
    and name.find_in(spaces) is none
  if is_name { name } else { none }
}

// Returns the quotation that the text starts with, unless it seems to quote another error.
fn quoted_value(text: Str) -> Str? {
  if not quotes.has(text[0]) { return none }
  closing = 1 + (try text.bytes[1..].find(text[0]))
  if text[..closing].has('\n') { return none }
  if any_piece(text[1..closing], spaces, word => names_a_cause(word.trim_chars(punctuation))) {
    return none
  }

  text[..closing + 1]
}

// Colons join a name to its ids, as in "db:5432" or "order:f91c22", unless that would hide a cause.
fn word_at(text: Str, start: Int, earlier: [Word]) -> Str {
  if anchor_before_colon(text[start..], earlier) is some(anchor) { return anchor }

  var part = part_at(text, start), end = start + part.size
  while text.get(end) == ':' {
    next = part_at(text, end + 1)
    if not is_id(next) or stands_alone(part) or stands_alone(next) { break }
    part = next
    end += 1 + next.size
  }

  text[start..end]
}

// Some anchors are known only by their place, as in "HTTP 503:db1" or an opening "OutOfStock:17".
fn anchor_before_colon(text: Str, earlier: [Word]) -> Str? {
  name = name_at(text, 0)
  if name.is_empty() or text.get(name.size) != ':' { return none }

  is_anchor = if earlier.is_empty() {
    (name.cut_last('.').1 else name).get(0) is some('A'..='Z')
      and not (looks_like_data(name) or is_hex(name))
  } else {
    is_time_or_mac =
      name.size == 2 and (text.skip(3, digits) == 5 or end_of_hex_run(text, 0) is not none)
    name[0].is_digit() and statuses.is_labeled_code(name, earlier) and not is_time_or_mac
  }

  if is_anchor { name } else { none }
}

// Whether what follows a colon is an id. Fewer than six hex letters may be a word, such as "dead".
fn is_id(part: Str) -> Bool {
  (part.starts_with("::") or is_alphanumeric(part.get(0)))
    and not part.contains("://")
    and (looks_like_data(part) or part.has(':') or (part.size >= 6 and is_hex(part)))
}

fn stands_alone(part: Str) -> Bool {
  is_mark(part) or names_a_cause(part) or statuses.is_label(part)
}

// Returns a punctuation mark, or as much of a word as comes before a colon. Those of a URL or a run
// of hex digits don't end it.
fn part_at(text: Str, start: Int) -> Str {
  var at = start
  while at < text.size and not spaces.has(text[at]) {
    if end_of_hex_run(text, at) is some(end) {
      at = end
      continue
    }

    if at == start and punctuation.has(text[at]) { return text[at..at + 1] }
    if text.bytes[at..].starts_with("://") { return text[start..end_of_url(text, at)] }
    if separates_words(text, at) { break }
    at += 1
  }

  text[start..at]
}

fn end_of_url(text: Str, from: Int) -> Int {
  from + (text[from..].find_in(url_endings) else text.size - from)
}

// Such a run has two or more colons, as in "::1" or "aa:bb:cc". "EBADF" is never part of one.
fn end_of_hex_run(text: Str, start: Int) -> Int? {
  if is_alphanumeric(text.get(start - 1)) { return none }

  // A run that begins in a row of colons does so at the first or the second. Trying each of the
  // others would read the rest of the row again, and the name after it.
  if text.bytes[..start + 1].ends_with(":::") { return none }

  first_colon = text.skip(start, hex_digits)
  if text.get(first_colon) != ':' or (first_colon == start and text.get(start + 1) != ':') {
    return none
  }

  var end = start
  while end == start or text.get(end) == ':' {
    group = text.skip(end, ":")
    after = text.skip(group, hex_digits)
    if after == group or is_alphanumeric(text.get(after)) or names_a_cause(name_at(text, group)) {
      break
    }

    end = after
  }

  // An address may end in "::", as "2001:db8::" does and "DB::Exception" doesn't.
  if end > start and text[end..].starts_with("::") and not is_alphanumeric(text.get(end + 2)) {
    end += 2
  }

  if text[start..end].count(":") >= 2 { end } else { none }
}

// Punctuation doesn't split "can't", "db.internal" or "1,000".
fn separates_words(text: Str, at: Int) -> Bool {
  match text[at] {
    '.' | '\'' => not is_alphanumeric(text.get(at + 1))
    ',' => text.get(at + 1) is not some('0'..='9')
    else => punctuation.has(text[at])
  }
}

fn kind_of(text: Str, earlier: [Word], follows_colon: Bool) -> Kind {
  if is_mark(text) { return :anchor }
  if text.has(':') { return :value }
  if statuses.is_labeled_code(text, earlier) or names_a_cause(text) { return :anchor }
  if looks_like_data(text) or (follows_colon and is_id(text)) { return :value }

  // The first word usually says what failed.
  if earlier.is_empty() { :anchor } else { :plain }
}

// Words end up in listings, where a control character could end a line or drive a terminal.
fn printable(text: Str) -> Text {
  var safe = ""
  for c in text.chars {
    safe.push_char(if c.is_unsafe_to_print() { '?' } else { c })
  }

  safe
}
