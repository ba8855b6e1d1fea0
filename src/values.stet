// Names, ids and payloads. Each one's limits are part of its type, so they're checked once, where
// it's read from a request or from the disk.

pub const max_body_size = 1 << 20
pub const max_error_size = 64 << 10

// Ids count from 1, and are never reused.
pub type MessageId = distinct Int
pub type GroupId = distinct Int
pub type ReplayId = distinct Int
pub type DiscardId = distinct Int

// Names one handing out of one message, and is written as in "17.2".
pub data Receipt { message: MessageId, attempt: Int }

// A service deposits and consumes messages. An engineer may also inspect, replay and discard them.
pub type Role = service | engineer

// Where a message failed, and where consumers will collect it.
pub type Queue = Text where is_name(it)

// A service's own name for a message.
pub type MessageKey = Text where is_name(it)

pub type Body = List<u8> where it.size <= max_body_size

// This is kept as bytes, so that a message is never turned away for its error's encoding.
pub type ErrorText = List<u8> where it.size <= max_error_size

// Why an engineer discarded something.
pub type Reason = Text where is_reason(it)

fn is_reason(text: Str) -> Bool {
  1 <= text.size <= 1_000 and not text.char_list().any(c => c.is_unsafe_to_print())
}

fn is_name(text: Str) -> Bool {
  1 <= text.size <= 200 and text.bytes.all(c => c is '!'..='~')
}
