// Splits an error's text into words, and judges how likely each is to vary within one cause. Every
// write waits for this, so neither it nor the modules that it calls may read far ahead again for
// each byte or each word.
import ./cause_names { names_a_cause }
import ./colons
import ./quotations
import ./spelling { is_mark, looks_like_data, max_word_size, punctuation, spaces }
import ./stack_frames { Remainder }
import ./statuses

// Only this many of an error's words are used to sort it.
const max_words = 100

pub type Kind =
  | anchor  // It names the cause or gives the error its shape, so it's never masked.
  | plain   // It's probably part of the wording, but may be a name.
  | value   // It looks like data, such as an id, a time or an address.

pub data Word { text: Text, kind: Kind, follows_space: Bool }

pub fn Word.is_wording(self) -> Bool {
  @kind is not :value and not @text.bytes.all(c => punctuation.has(c))
}

pub fn of_error(error: [u8]) -> List<Word> {
  Remainder { text, exceptions } = stack_frames.wording_and_exceptions(error.utf8_lossy())

  // Elsewhere quotes surround data, but in JSON they surround the wording too.
  quotes_hold_values = not quotations.has_json(text)
  var words = List<Word>(), at = text.skip(0, spaces)
  while at < text.size and words.size < max_words {
    rest = text[at..]
    (word, kind): (Str, Kind) = if exceptions.has(at) and python_name(rest) is some(name) {
      (name, :anchor)
    } else if quotes_hold_values and quotations.value_at_start(rest) is some(quotation) {
      (quotation, :value)
    } else {
      unquoted = colons.word_at(text, at, words)
      (unquoted, kind_of(unquoted, words, follows_colon: text.get(at - 1) == ':'))
    }

    end = at + word.size
    if kind is :value {
      add_value(edit words, text, at, end)
    } else {
      add_word(edit words, text, at, end, kind)
    }

    at = text.skip(end, spaces)
  }

  words
}

// Returns the name that the line starts with, as in "shop.v2.Gone: order 17" or
// "run.<locals>.Stop".
fn python_name(text: Str) -> Str? {
  (name, _) = text.cut('\n').0.cut(':')
  is_name = name.get(0) is some(first)
    and (first.is_letter() or first is '_' | '<' | 0x80..=0xff)
    and name.find_in(spaces) is none
  if is_name { name } else { none }
}

fn kind_of(text: Str, earlier: [Word], follows_colon: Bool) -> Kind {
  if is_mark(text) { return :anchor }
  if text.has(':') { return :value }
  if statuses.is_labeled_code(text, earlier) or names_a_cause(text) { return :anchor }
  if looks_like_data(text) or (follows_colon and colons.is_id(text)) { return :value }

  // The first word usually says what failed.
  if earlier.is_empty() { :anchor } else { :plain }
}

// A status mustn't be masked with a value, such as "'404'" or "http_status:404", so it's cut out.
fn add_value(edit words: List<Word>, text: Str, start: Int, end: Int) {
  var from = start
  for at in start..end {
    if not statuses.is_http_status_at(text, at) { continue }
    add_word(edit words, text, from, at, :value)
    from = at + statuses.http_status_size
    add_word(edit words, text, at, from, :anchor)
  }

  add_word(edit words, text, from, end, :value)
}

fn add_word(edit words: List<Word>, text: Str, start: Int, end: Int, kind: Kind) {
  if start == end or words.size == max_words { return }
  words.push(Word {
    text: printable(text[start..end].first_bytes(max_word_size)),
    kind,
    follows_space: start == 0 or spaces.has(text[start - 1]),
  })
}

// Words end up in listings, where a control character could end a line or drive a terminal.
fn printable(text: Str) -> Text {
  var safe = ""
  for c in text.chars {
    safe.push_char(if c.is_unsafe_to_print() { '?' } else { c })
  }

  safe
}
