// Knows the words and names that say why something failed, such as "refused" or "KeyError".
import ./spelling { any_piece, is_address, looks_like_data, max_word_size, name_joints }

// Two errors that differ in one of these have different causes, however alike they are otherwise.
pub const cause_words: Set<Text> = Set.of(
  """
    aborted already broken can't canceled cancelled cannot closed conflict corrupt deadlock declined
    denied duplicate empty exceeded exhausted expired forbidden full insufficient invalid locked
    malformed mismatch missing nil no not null overflow refused rejected required reset revoked timed
    timeout unauthorized unavailable undefined unexpected unknown unreachable unsupported
    """.words()
    .map(word => Text(word))
)

pub fn names_a_cause(text: Str) -> Bool {
  if is_exception_name(text) { return true }
  if looks_like_data(text) { return false }

  is_capitals = text.bytes.all(c => c is 'A'..='Z' | '_')
  is_constant = is_capitals and text.size >= 5 and (text.starts_with("E") or text.has('_'))

  // A Norwegian host's name doesn't say no.
  is_constant or any_piece(text.trim_suffix(".no"), name_joints, has_cause_word)
}

// Such a name isn't data even if it has a digit, as "psycopg2.errors.DiskFull" does.
fn is_exception_name(text: Str) -> Bool {
  (module, class) = text.cut_last('.')
  is_in_module_of_errors = (module.ends_with(".errors") or module.ends_with(".exceptions"))
    and class?.get(0) is some('A'..='Z')
  not is_address(text)
    and (text.ends_with("Error") or text.ends_with("Exception") or is_in_module_of_errors)
}

// Looks at each part of a name such as "cardDeclined" or "SSLTimeout".
fn has_cause_word(name: Str) -> Bool {
  var start = 0
  for at in 1..=name.size {
    if at == name.size or begins_part(name, at) {
      if at - start <= max_word_size and cause_words.has(name[start..at].lower_ascii()) {
        return true
      }

      start = at
    }
  }

  false
}

fn begins_part(name: Str, at: Int) -> Bool {
  name[at] is 'A'..='Z' and (name[at - 1] is 'a'..='z' or name.get(at + 1) is some('a'..='z'))
}
