// Goes through a queue's messages and their errors, lowest id first. It takes small steps, so that
// it fits in a full server's memory, and other clients can be served in between.
import ./state { State, max_messages_per_change }
import ./values { ErrorText, MessageId, Queue }

// A step stops once its letters add up to this. An error can't be read without its body.
pub const max_walked_bytes = 1 << 20

// It looks at no more than this many messages, counting those of other queues.
const max_ids_per_step = 1_000

// It covers the messages that had been deposited when it began.
pub type Walk { pub readonly queue: Queue, last: MessageId, reached: MessageId = MessageId(0) }

// A message, and what's kept of its latest error.
pub data Visit { id: MessageId, error: ErrorText }

pub fn Walk.new(state: State, queue: Queue) -> Walk {
  Walk { queue, last: state.last_message_id() }
}

// Returns the queue's next few messages, or none at the end. The list may be empty before then.
pub fn Walk.step(edit self, state: State) -> List<Visit>? {
  claim @queue == old @queue
  claim if result is some(visits) {
    every visit in visits {
      state.messages.row(visit.id)?.queue == @queue and visit.error == state.kept_error(visit.id)
    }
  }

  ids = state.messages.all().after(@reached).through(@last).limit(max_ids_per_step).keys()
  if ids.is_empty() { return none }

  var visits = List<Visit>(), bytes = 0
  for id in ids {
    if visits.size >= max_messages_per_change or bytes >= max_walked_bytes { break }
    @reached = id
    if state.messages.get(id)?.queue != @queue { continue }
    error = state.latest_error(id)
    letter_size = state.letters.read(id, letter => letter.body.size + letter.error.size)
      else panic("every message has a letter")
    bytes += letter_size + error.size
    visits.push(Visit { id, error })
  }

  visits
}
