// An error template is an error's words, with a mask in place of each that has been seen to vary.
import server/store
import ./words { Word }

// Values may vary freely, but only this many of the other words, and no more than a third of them.
// The limit is on the template as a whole, so a run of small steps can't turn it into all masks.
const max_masked_words = 4

type Slot = exactly(Word) | any_value(follows_space: Bool) | any_word(follows_space: Bool)

fn Slot.fits(self, word: Word) -> Bool {
  match self {
    :exactly(own) => own.text == word.text and own.kind == word.kind
    :any_value(_) => word.kind is :value
    :any_word(_) => word.kind is not :anchor
  }
}

// Returns the narrowest slot that fits the word as well, or none if that would mask an anchor.
fn Slot.widened(self, word: Word) -> Slot? {
  claim if result is some(wider) {
    wider.fits(word) and every other: Word {
      if @fits(other) { wider.fits(other) }
    }
  }

  if @fits(word) { return self }
  if word.kind is :anchor { return none }
  match self {
    :exactly(own) => match (own.kind, word.kind) {
      (:anchor, _) => none
      (:value, :value) => :any_value(own.follows_space)
      else => :any_word(own.follows_space)
    }
    :any_value(follows_space) | :any_word(follows_space) => :any_word(follows_space)
  }
}

pub type Template { slots: List<Slot> }
pub Template is store.Row

pub fn Template.new(error: [Word]) -> Template {
  claim result.fits(error)

  Template { slots: error.map(word => Slot.exactly(word)) }
}

pub spec fn Template.fits(self, error: [Word]) -> Bool {
  @slots.size == error.size and every i in 0..error.size { @slots[i].fits(error[i]) }
}

// Returns the template that also fits this error, or none if the error has another cause.
pub fn Template.widened(self, error: [Word]) -> Template? {
  // A template learns the new error without forgetting any earlier one.
  claim if result is some(wider) { wider.fits(error) }
  claim if result is some(wider) {
    every earlier: List<Word> {
      if @fits(earlier) { wider.fits(earlier) }
    }
  }

  if not @can_learn(error) { return none }
  var slots = List<Slot>()
  for i, word in error { slots.push(try @slots[i].widened(word)) }
  Template { slots }
}

// Each error is tried against every template of its queue, so this copies nothing.
fn Template.can_learn(self, error: [Word]) -> Bool {
  claim if result { error.size == @slots.size }

  if error.size != @slots.size { return false }
  var new_masks = 0
  for i, word in error {
    if @slots[i].fits(word) { continue }
    mask = @slots[i].widened(word) else return false
    if mask is :any_word(_) { new_masks += 1 }
    if new_masks > max_masked_words { return false }
  }

  allowance = min(error.count(word => word.is_wording()) / 3, max_masked_words)
  new_masks == 0 or @masked_words() + new_masks <= allowance
}

// Errors that differ in an anchor never share a template.
pub proof fn anchors_keep_errors_apart(template: Template, a: [Word], b: [Word], at: Int) {
  require template.fits(a) and template.fits(b) and 0 <= at < a.size
  claim if a[at].kind is :anchor { a[at].text == b[at].text }
}

fn Template.masked_words(self) -> Size { @slots.count(slot => slot is :any_word(_)) }

// How vague the template is. Of two that fit an error, the lower describes it better.
pub fn Template.vagueness(self) -> (Size, Size) {
  (@masked_words(), @slots.count(slot => slot is :any_value(_)))
}

// A little more than the bytes of memory that it was measured to take.
pub fn Template.footprint(self) -> Int {
  @slots.sum(slot => 64 + if slot is :exactly(word) { word.text.size } else { 0 })
}

pub fn Template.text(self) -> Text {
  var text = ""
  for slot in @slots {
    (word, follows_space) = match slot {
      :exactly(own) => (own.text[..], own.follows_space)
      :any_value(follows_space) | :any_word(follows_space) => ("<*>", follows_space)
    }

    if follows_space and not text.is_empty() { text.push(' ') }
    text.add(word)
  }

  if text.is_empty() { "(no error text)" } else { text }
}
