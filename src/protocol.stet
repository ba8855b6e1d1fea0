// Parses the first line of a request. README.md lists the commands.
import ./rejection { Rejection }
import ./values { MessageId, MessageKey, Queue, Role, max_body_size, max_error_size }

pub const max_line_size = 4_096

pub type BodySize = Int where 0 <= it <= max_body_size
pub type ErrorSize = Int where 0 <= it <= max_error_size

// A size in a request is that of a payload, which follows the line.
pub type Request =
  | deposit(queue: Queue, key: MessageKey, error_size: ErrorSize, body_size: BodySize)
  | query(Query)

pub type Query = | show(MessageId)

// Parses a connection's first line, and returns the role and the token.
pub fn parse_sign_in(line: [u8]) -> (Role, Text)? {
  ["AUTH", role, token] = (try line.utf8()).words().list() else return none
  (try Role.from_name(role), token)
}

pub fn parse(line: [u8]) -> Request {
  text = line.utf8() else fail Rejection.unknown
  words = text.words().list()
  command = words.first() else fail Rejection.unknown
  arguments = words[1..]
  match command {
    "DEPOSIT" => parse_deposit(arguments) else fail Rejection.framing
    "SHOW" => :query(:show(MessageId(only_number(arguments))))
    else => fail Rejection.unknown
  }
}

fn parse_deposit(arguments: [Str]) -> Request? {
  [queue, key, error_size, body_size] = arguments else return none
  :deposit(
    try Queue.of(queue),
    try MessageKey.of(key),
    try ErrorSize.of(try error_size.parse_digits(10)),
    try BodySize.of(try body_size.parse_digits(10)),
  )
}

fn number(word: Str) -> Int { word.parse_digits(10) else fail Rejection.arguments }

fn only_number(arguments: [Str]) -> Int {
  [word] = arguments else fail Rejection.arguments
  number(word)
}
