// Parses a request, which is a line and any payloads that it announces. README.md lists the
// commands.
import ./filing { Deposit }
import ./rejection { Rejection }
import ./values {
  Body, ErrorText, MessageId, MessageKey, Queue, Role, max_body_size, max_error_size,
}

pub const max_line_size = 4_096

pub type PayloadSize = Int where 0 <= it <= max_body_size

pub type Request = command(Command) | query(Query)

pub type Command = | deposit(Deposit)

pub type Query = | show(MessageId)

// Parses a connection's first line, and returns the role and the token.
pub fn parse_sign_in(line: [u8]) -> (Role, Text)? {
  ["AUTH", role, token] = (try line.utf8()).words().list() else return none
  (try Role.from_name(role), token)
}

pub fn parse<E>(line: [u8], read_payload: fn(PayloadSize) -> List<u8> fails E) -> Request {
  text = line.utf8() else fail Rejection.unknown
  words = text.words().list()
  command = words.first() else fail Rejection.unknown
  arguments = words[1..]
  match command {
    "DEPOSIT" => :command(parse_deposit(arguments, read_payload))
    "SHOW" => :query(:show(MessageId(only_number(arguments))))
    else => fail Rejection.unknown
  }
}

fn parse_deposit<E>(
  arguments: [Str],
  read_payload: fn(PayloadSize) -> List<u8> fails E,
) -> Command {
  [queue_name, key_name, error_word, body_word] = arguments else fail Rejection.framing
  queue = Queue.of(queue_name) else fail Rejection.framing
  key = MessageKey.of(key_name) else fail Rejection.framing
  error_size = payload_size(error_word, max_error_size)
  body_size = payload_size(body_word, max_body_size)
  error: ErrorText = read_payload(error_size)
  body: Body = read_payload(body_size)
  :deposit(Deposit { queue, key, error, body })
}

fn payload_size(word: Str, limit: PayloadSize) -> PayloadSize {
  size = word.parse_digits(10) else fail Rejection.framing
  if size > limit { fail Rejection.framing }
  size
}

fn number(word: Str) -> Int { word.parse_digits(10) else fail Rejection.arguments }

fn only_number(arguments: [Str]) -> Int {
  [word] = arguments else fail Rejection.arguments
  number(word)
}
