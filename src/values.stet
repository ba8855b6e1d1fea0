// Names, ids and payloads. Each one's limits are part of its type, so they're checked once, where
// it's read from a request or from the disk.

pub const max_body_size = 1 << 20
pub const max_sent_error_size = 1 << 20
pub const max_error_size = 64 << 10  // The most that's stored.
const kept_at_each_end = 30_000

// Ids count from 1, and are never reused.
pub type MessageId = distinct Int
pub type GroupId = distinct Int
pub type ReplayId = distinct Int
pub type DiscardId = distinct Int
pub type RuleId = distinct Int

// Names one handing out of one message, and is written as in "17.2".
pub data Receipt { message: MessageId, attempt: Int }

// A service deposits and consumes messages. An engineer may also inspect, replay and discard them.
pub type Role = service | engineer

// Where a message failed, and where consumers will collect it.
pub type Queue = Text where is_name(it)

// A service's own name for a message.
pub type MessageKey = Text where is_name(it)

pub type Body = List<u8> where it.size <= max_body_size

// This is taken as bytes, so that a message is never turned away for its error's encoding.
pub type SentError = List<u8> where it.size <= max_sent_error_size

// What's stored of an error.
pub type ErrorText = List<u8> where it.size <= max_error_size

// A long stack trace has its cause at one end or the other, so both are kept.
pub fn shortened(error: SentError) -> ErrorText {
  claim is_kept_of(result, error)

  if error.size <= max_error_size { return error }
  concat([
    error.first_items(kept_at_each_end),
    "\n[{error.size - 2 * kept_at_each_end} bytes left out]\n",
    error.last_items(kept_at_each_end),
  ])
}

pub spec fn is_kept_of(kept: [u8], sent: [u8]) -> Bool {
  if sent.size <= 65_536 {
    kept == sent
  } else {
    kept
      == sent[..30_000]
        + "\n[{sent.size - 60_000} bytes left out]\n".bytes
        + sent[sent.size - 30_000..]
  }
}

// Why an engineer discarded something.
pub type Reason = Text where is_reason(it)

fn is_reason(text: Str) -> Bool {
  1 <= text.size <= 1_000 and not text.char_list().any(c => c.is_unsafe_to_print())
}

// What FIND or a rule looks for in an error. Like an error, it needn't be UTF-8.
pub type SoughtText = List<u8> where 1 <= it.size <= 200 and not it.utf8_lossy().has_controls()

fn is_name(text: Str) -> Bool {
  1 <= text.size <= 200 and text.bytes.all(c => c is '!'..='~')
}
