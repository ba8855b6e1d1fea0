// Splits an error's text into words, and judges how likely each is to vary within one cause. Every
// write waits for this, so it mustn't read far ahead again for each byte or each word.
import ./http_statuses
import ./stack_frames { Remainder }

// Only this much of an error is used to sort it.
const max_words = 100
const max_word_size = 100

pub type Kind =
  | anchor  // It names the cause or gives the error its shape, so it's never masked.
  | plain   // It's probably part of the wording, but may be a name.
  | value   // It looks like data, such as an id, a time or an address.

pub data Word { text: Text, kind: Kind, follows_space: Bool }

pub fn Word.is_wording(self) -> Bool {
  @kind is not :value and not @text.bytes.all(c => punctuation.has(c))
}

const spaces = ascii_set_where(c => c <= ' ' or c == 0x7f)
const punctuation = ascii_set(".,:;=!?()[]\{}<>'\"`")
const quotes = ascii_set("'\"`")
const digits = ascii_set("0123456789")
const hex_digits = ascii_set_where(c => c.to_digit(16) is not none)
const name_joints = ascii_set("_-.")
const name_parts = ascii_set_where(c => c.is_letter() or c.is_digit() or name_joints.has(c))
const json_padding = ascii_set(" \t\n\\")  // JSON inside a string has its quotes escaped.
const url_endings = ascii_set_where(c => spaces.has(c) or "'\"`()<>".has(c))

// Two errors that differ in one of these have different causes, however alike they are otherwise.
const cause_words: Set<Text> = Set.of(
  """
    aborted already broken can't canceled cancelled cannot closed conflict corrupt deadlock declined
    denied duplicate empty exceeded exhausted expired forbidden full insufficient invalid locked
    malformed mismatch missing nil no not null overflow refused rejected required reset revoked timed
    timeout unauthorized unavailable undefined unexpected unknown unreachable unsupported
    """.words()
    .map(word => Text(word))
)

pub fn of_error(error: [u8]) -> List<Word> {
  Remainder { text, exceptions } = stack_frames.other_lines(error.utf8_lossy())

  // Elsewhere quotes surround data, but in JSON they surround the wording too.
  quotes_hold_values = not has_json(text)
  var words = List<Word>(), at = text.skip(0, spaces)
  while at < text.size and words.size < max_words {
    rest = text[at..]
    (word, kind): (Str, Kind) = if exceptions.has(at) and python_name(rest) is some(name) {
      (name, :anchor)
    } else if quotes_hold_values and quoted_value(rest) is some(quotation) {
      (quotation, :value)
    } else {
      unquoted = word_at(text, at, words)
      (unquoted, kind_of(unquoted, words, follows_colon: text.get(at - 1) == ':'))
    }

    end = at + word.size
    if kind is :value {
      add_value(edit words, text, at, end)
    } else {
      add_word(edit words, text, at, end, kind)
    }

    at = text.skip(end, spaces)
  }

  words
}

// A status mustn't be masked with a value, such as "'404'" or "http_status:404", so it's cut out.
fn add_value(edit words: List<Word>, text: Str, start: Int, end: Int) {
  var from = start
  for at in start..end {
    if not http_statuses.is_at(text, at) { continue }
    add_word(edit words, text, from, at, :value)
    from = at + http_statuses.size
    add_word(edit words, text, at, from, :anchor)
  }

  add_word(edit words, text, from, end, :value)
}

fn add_word(edit words: List<Word>, text: Str, start: Int, end: Int, kind: Kind) {
  if start == end or words.size == max_words { return }
  words.push(Word {
    text: printable(text[start..end].first_bytes(max_word_size)),
    kind,
    follows_space: start == 0 or spaces.has(text[start - 1]),
  })
}

// Looks for `{"key":` or `"key": "`. Go's `parsing "x": bad syntax` has neither.
fn has_json(text: Str) -> Bool {
  var last = "", second_last = ""
  for between_quotes in text.split('"') {
    piece = between_quotes.trim_chars(json_padding)
    if piece == ":" or (piece.starts_with(":") and second_last.ends_with("\{")) { return true }
    second_last = replace(edit last, piece)
  }

  false
}

// Returns the name that the line starts with, as in "shop.v2.Gone: order 17" or
// "run.<locals>.Stop".
fn python_name(text: Str) -> Str? {
  (name, _) = text.cut('\n').0.cut(':')
  is_name = name.get(0) is some(first)
    and (first.is_letter() or first is '_' | '<' | 0x80..=0xff)
    and name.find_in(spaces) is none
  if is_name { name } else { none }
}

// Returns the quotation that the text starts with, unless it seems to quote another error.
fn quoted_value(text: Str) -> Str? {
  if not quotes.has(text[0]) { return none }
  closing = 1 + (try text.bytes[1..].find(text[0]))
  if text[..closing].has('\n') { return none }
  if any_piece(text[1..closing], spaces, word => names_a_cause(word.trim_chars(punctuation))) {
    return none
  }

  text[..closing + 1]
}

// Colons join a name to its ids, as in "db:5432" or "order:f91c22", unless that would hide a cause.
fn word_at(text: Str, start: Int, earlier: [Word]) -> Str {
  if anchor_before_colon(text[start..], earlier) is some(anchor) { return anchor }

  var part = part_at(text, start), end = start + part.size
  while text.get(end) == ':' {
    next = part_at(text, end + 1)
    if not is_id(next) or stands_alone(part) or stands_alone(next) { break }
    part = next
    end += 1 + next.size
  }

  text[start..end]
}

// Some anchors are known only by their place, as in "HTTP 503:db1" or an opening "OutOfStock:17".
fn anchor_before_colon(text: Str, earlier: [Word]) -> Str? {
  name = name_at(text, 0)
  if name.is_empty() or text.get(name.size) != ':' { return none }

  is_anchor = if earlier.is_empty() {
    (name.cut_last('.').1 else name).get(0) is some('A'..='Z')
      and not (looks_like_data(name) or is_hex(name))
  } else {
    is_time_or_mac =
      name.size == 2 and (text.skip(3, digits) == 5 or end_of_hex_run(text, 0) is not none)
    name[0].is_digit() and is_status_code(name, earlier) and not is_time_or_mac
  }

  if is_anchor { name } else { none }
}

// Whether what follows a colon is an id. Fewer than six hex letters may be a word, such as "dead".
fn is_id(part: Str) -> Bool {
  (part.starts_with("::") or is_alphanumeric(part.get(0)))
    and not part.contains("://")
    and (looks_like_data(part) or part.has(':') or (part.size >= 6 and is_hex(part)))
}

fn stands_alone(part: Str) -> Bool {
  is_mark(part) or names_a_cause(part) or status_code_sizes(part) is not none
}

// Returns a punctuation mark, or as much of a word as comes before a colon. Those of a URL or a run
// of hex digits don't end it.
fn part_at(text: Str, start: Int) -> Str {
  var at = start
  while at < text.size and not spaces.has(text[at]) {
    if end_of_hex_run(text, at) is some(end) {
      at = end
      continue
    }

    if at == start and punctuation.has(text[at]) { return text[at..at + 1] }
    if text.bytes[at..].starts_with("://") { return text[start..end_of_url(text, at)] }
    if separates_words(text, at) { break }
    at += 1
  }

  text[start..at]
}

fn end_of_url(text: Str, from: Int) -> Int {
  from + (text[from..].find_in(url_endings) else text.size - from)
}

// Such a run has two or more colons, as in "::1" or "aa:bb:cc". "EBADF" is never part of one.
fn end_of_hex_run(text: Str, start: Int) -> Int? {
  if is_alphanumeric(text.get(start - 1)) { return none }

  // A run that begins in a row of colons does so at the first or the second. Trying each of the
  // others would read the rest of the row again, and the name after it.
  if text.bytes[..start + 1].ends_with(":::") { return none }

  first_colon = text.skip(start, hex_digits)
  if text.get(first_colon) != ':' or (first_colon == start and text.get(start + 1) != ':') {
    return none
  }

  var end = start
  while end == start or text.get(end) == ':' {
    group = text.skip(end, ":")
    after = text.skip(group, hex_digits)
    if after == group or is_alphanumeric(text.get(after)) or names_a_cause(name_at(text, group)) {
      break
    }

    end = after
  }

  // An address may end in "::", as "2001:db8::" does and "DB::Exception" doesn't.
  if end > start and text[end..].starts_with("::") and not is_alphanumeric(text.get(end + 2)) {
    end += 2
  }

  if text[start..end].count(":") >= 2 { end } else { none }
}

// Punctuation doesn't split "can't", "db.internal" or "1,000".
fn separates_words(text: Str, at: Int) -> Bool {
  match text[at] {
    '.' | '\'' => not is_alphanumeric(text.get(at + 1))
    ',' => text.get(at + 1) is not some('0'..='9')
    else => punctuation.has(text[at])
  }
}

fn name_at(text: Str, at: Int) -> Str { text[at..text.skip(at, name_parts)] }

fn is_alphanumeric(byte: u8?) -> Bool { byte is some(c) and (c.is_letter() or c.is_digit()) }

fn is_hex(text: Str) -> Bool { text.skip(0, hex_digits) == text.size }

fn is_mark(text: Str) -> Bool { text.size == 1 and punctuation.has(text[0]) }

fn kind_of(text: Str, earlier: [Word], follows_colon: Bool) -> Kind {
  if is_mark(text) { return :anchor }
  if text.has(':') { return :value }
  if is_status_code(text, earlier) or names_a_cause(text) { return :anchor }
  if looks_like_data(text) or (follows_colon and is_id(text)) { return :value }

  // The first word usually says what failed.
  if earlier.is_empty() { :anchor } else { :plain }
}

fn looks_like_data(text: Str) -> Bool {
  is_address(text) or text.bytes.any(c => c.is_digit()) or (text.size >= 8 and is_hex(text))
}

fn is_address(text: Str) -> Bool { text.bytes.any(c => c is '@' | '/' | '\\') }

// "HTTP 404" and "HTTP 503" are different causes, although both end in a number.
fn is_status_code(text: Str, earlier: [Word]) -> Bool {
  if not text.bytes.any(c => c.is_digit()) { return false }
  label =
    earlier.last_where(word => not word.text.bytes.all(c => punctuation.has(c))) else return false
  status_code_sizes(label.text) is some(sizes) and sizes.0 <= text.size <= sizes.1
}

// If the word is a label for a status code, returns the sizes of the shortest and longest code.
fn status_code_sizes(label: Str) -> (Int, Int)? {
  if label.size > max_word_size { return none }  // A long one isn't worth copying.
  match label.lower_ascii()[..] {
    "http" | "http/1.0" | "http/1.1" | "http/2" | "http/2.0" | "http/3" => (1, 3)
    "status" | "code" | "status_code" | "statuscode" | "errno" => (1, 3)
    "sqlstate" => (5, 5)
    else => none
  }
}

fn names_a_cause(text: Str) -> Bool {
  if is_exception_name(text) { return true }
  if looks_like_data(text) { return false }

  is_capitals = text.bytes.all(c => c is 'A'..='Z' | '_')
  is_constant = is_capitals and text.size >= 5 and (text.starts_with("E") or text.has('_'))

  // A Norwegian host's name doesn't say no.
  is_constant or any_piece(text.trim_suffix(".no"), name_joints, has_cause_word)
}

// Such a name isn't data even if it has a digit, as "psycopg2.errors.DiskFull" does.
fn is_exception_name(text: Str) -> Bool {
  (module, class) = text.cut_last('.')
  is_in_module_of_errors = (module.ends_with(".errors") or module.ends_with(".exceptions"))
    and class?.get(0) is some('A'..='Z')
  not is_address(text)
    and (text.ends_with("Error") or text.ends_with("Exception") or is_in_module_of_errors)
}

// Looks at each part of a name such as "cardDeclined" or "SSLTimeout".
fn has_cause_word(name: Str) -> Bool {
  var start = 0
  for at in 1..=name.size {
    if at == name.size or begins_part(name, at) {
      if at - start <= max_word_size and cause_words.has(name[start..at].lower_ascii()) {
        return true
      }

      start = at
    }
  }

  false
}

fn begins_part(name: Str, at: Int) -> Bool {
  name[at] is 'A'..='Z' and (name[at - 1] is 'a'..='z' or name.get(at + 1) is some('a'..='z'))
}

// This makes no list, as split_in would, since a text may have a million pieces.
fn any_piece(text: Str, separators: AsciiSet, is_wanted: fn(Str) -> Bool) -> Bool {
  var rest = text
  while rest.find_in(separators) is some(end) {
    if is_wanted(rest[..end]) { return true }
    rest = rest[end + 1..]
  }

  is_wanted(rest)
}

// Words end up in listings, where a control character could end a line or drive a terminal.
fn printable(text: Str) -> Text {
  var safe = ""
  for c in text.chars {
    safe.push_char(if c.is_unsafe_to_print() { '?' } else { c })
  }

  safe
}
