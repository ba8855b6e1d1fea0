// Parses a request, which is a line and any payloads that it announces. README.md lists the
// commands.
import ./filing { Deposit }
import ./pace { BatchSize, FailureLimit, Plan }
import ./rejection { Rejection }
import ./values {
  Body, DiscardId, GroupId, MessageId, MessageKey, Queue, Reason, Receipt, ReplayId, Role, RuleId,
  SentError, SoughtText, max_body_size, max_sent_error_size,
}

pub const max_line_size = 4_096

pub type PayloadSize = Int where 0 <= it <= max(max_body_size, max_sent_error_size)
type LeaseSeconds = Int where 1 <= it <= 24 * 60 * 60

// A command is one change to the store, and a query is one read. The others take many steps.
pub type Request =
  | command(Command)
  | query(Query)
  | discard_group(group: GroupId, reason: Reason)
  | find(queue: Queue, text: SoughtText)
  | resort(Queue)

pub type Command =
  | deposit(Deposit)
  | collect(queue: Queue, count: BatchSize)
  | extend(Receipt)
  | confirm(Receipt)
  | report_failure(receipt: Receipt, error: SentError)
  | replay(group: GroupId, plan: Plan, lease: Duration)
  | pause(ReplayId)
  | resume(replay: ReplayId, accept: List<GroupId>)
  | cancel(ReplayId)
  | discard_message(message: MessageId, reason: Reason)
  | rule(queue: Queue, text: SoughtText)
  | unrule(RuleId)

pub type Query =
  | queues(after: Queue?)
  | groups(queue: Queue, skip: Int)
  | messages(group: GroupId, after: MessageId)
  | show(MessageId)
  | status(ReplayId)
  | replays(before: ReplayId?)
  | discards(before: DiscardId?)
  | discarded(discard: DiscardId, after: MessageId)
  | rules(Queue)

// Parses a connection's first line, and returns the role and the token.
pub fn parse_sign_in(line: [u8]) -> (Role, Text)? {
  ["AUTH", role, token] = (try line.utf8()).words().list() else return none
  (try Role.from_name(role), token)
}

// Each command has one arm, which reads the rest of the line as that command needs.
pub fn parse<E>(line: [u8], read_payload: fn(PayloadSize) -> List<u8> fails E) -> Request {
  (name, rest) = cut_word(line)
  command = name.utf8() else fail Rejection.unknown
  match command {
    "DEPOSIT" => :command(parse_deposit(words_of(rest), read_payload))
    "COLLECT" => :command(parse_collect(words_of(rest)))
    // An EXTEND that isn't UTF-8 is malformed like any other, and doesn't close the connection.
    "EXTEND" => :command(:extend(parse_receipt(rest.utf8_lossy()) else fail Rejection.arguments))
    "CONFIRM" => :command(:confirm(parse_receipt(one_word(rest)) else fail Rejection.arguments))
    "FAIL" => :command(parse_failure(words_of(rest), read_payload))
    "QUEUES" => :query(:queues(optional_word(rest).map(word => parse_queue(word))))
    "GROUPS" => {
      (queue, skip) = word_and_position(rest)
      :query(:groups(parse_queue(queue), skip))
    }
    "MESSAGES" => {
      (group, after) = word_and_position(rest)
      :query(:messages(GroupId(number(group)), MessageId(after)))
    }
    "SHOW" => :query(:show(MessageId(number(one_word(rest)))))
    "FIND" => {
      (queue, text) = queue_and_text(rest)
      :find(queue, text)
    }
    "RULE" => {
      (queue, text) = queue_and_text(rest)
      :command(:rule(queue, text))
    }
    "UNRULE" => :command(:unrule(RuleId(number(one_word(rest)))))
    "RULES" => :query(:rules(parse_queue(one_word(rest))))
    "RESORT" => :resort(parse_queue(one_word(rest)))
    "REPLAY" => :command(parse_replay(words_of(rest)))
    "STATUS" => :query(:status(ReplayId(number(one_word(rest)))))
    "REPLAYS" => :query(:replays(optional_word(rest).map(word => ReplayId(number(word)))))
    "PAUSE" => :command(:pause(ReplayId(number(one_word(rest)))))
    "CANCEL" => :command(:cancel(ReplayId(number(one_word(rest)))))
    "RESUME" => :command(parse_resume(words_of(rest)))
    "DISCARD" => parse_discard(words_of(rest))
    "DISCARDS" => :query(:discards(optional_word(rest).map(word => DiscardId(number(word)))))
    "DISCARDED" => {
      (discard, after) = word_and_position(rest)
      :query(:discarded(DiscardId(number(discard)), MessageId(after)))
    }
    else => fail Rejection.unknown
  }
}

// ## The rest of a line

// Returns the first word and what follows it, with no white space around either.
fn cut_word(line: [u8]) -> ([u8], [u8]) {
  trimmed = line.trim()
  size = trimmed.words().first()?.size else 0
  (trimmed[..size], trimmed[size..].trim_start())
}

// A line that isn't UTF-8 is taken for no command at all.
fn words_of(arguments: [u8]) -> List<Str> {
  (arguments.utf8() else fail Rejection.unknown).words().list()
}

fn optional_word(arguments: [u8]) -> Str? {
  match words_of(arguments)[..] {
    [] => none
    [word] => word
    else => fail Rejection.arguments
  }
}

fn one_word(arguments: [u8]) -> Str { optional_word(arguments) else fail Rejection.arguments }

// A listing begins at position 0, unless a second word gives another.
fn word_and_position(arguments: [u8]) -> (Str, Int) {
  match words_of(arguments)[..] {
    [word] => (word, 0)
    [word, position] => (word, number(position))
    else => fail Rejection.arguments
  }
}

// The text is the rest of the line, byte for byte, so it isn't split into words.
fn queue_and_text(arguments: [u8]) -> (Queue, SoughtText) {
  (queue, text) = cut_word(arguments)
  (parse_queue(queue.utf8_lossy()), SoughtText.of(text) else fail Rejection.arguments)
}

// ## Commands with several arguments

fn parse_deposit<E>(
  arguments: [Str],
  read_payload: fn(PayloadSize) -> List<u8> fails E,
) -> Command {
  [queue_name, key_name, error_word, body_word] = arguments else fail Rejection.framing
  queue = Queue.of(queue_name) else fail Rejection.framing
  key = MessageKey.of(key_name) else fail Rejection.framing
  error_size = payload_size(error_word, max_sent_error_size)
  body_size = payload_size(body_word, max_body_size)
  error: SentError = read_payload(error_size)
  body: Body = read_payload(body_size)
  :deposit(Deposit { queue, key, error, body })
}

fn parse_collect(arguments: [Str]) -> Command {
  [queue, count] = arguments else fail Rejection.arguments
  :collect(parse_queue(queue), parse_batch_size(count))
}

fn parse_failure<E>(
  arguments: [Str],
  read_payload: fn(PayloadSize) -> List<u8> fails E,
) -> Command {
  [receipt_word, error_word] = arguments else fail Rejection.framing
  receipt = parse_receipt(receipt_word) else fail Rejection.framing
  :report_failure(receipt, read_payload(payload_size(error_word, max_sent_error_size)))
}

fn parse_replay(arguments: [Str]) -> Command {
  [group, ..] = arguments else fail Rejection.arguments
  var sample: BatchSize = 5, max_batch: BatchSize = 1_000, failure_limit: FailureLimit = 10
  var lease = 5m
  for option in arguments[1..] {
    match option.cut('=') {
      ("sample", some(value)) => sample = parse_batch_size(value)
      ("max_batch", some(value)) => max_batch = parse_batch_size(value)
      ("failure_limit", some(value)) =>
        failure_limit = FailureLimit.of(number(value)) else fail Rejection.arguments
      ("lease", some(value)) =>
        lease = Duration.from_seconds(LeaseSeconds.of(number(value)) else fail Rejection.arguments)
      else => fail Rejection.arguments
    }
  }

  if sample > max_batch { fail Rejection.arguments }
  :replay(GroupId(number(group)), Plan { sample, max_batch, failure_limit }, lease)
}

fn parse_resume(arguments: [Str]) -> Command {
  [replay, ..] = arguments else fail Rejection.arguments
  :resume(ReplayId(number(replay)), arguments[1..].map(option => parse_accepted(option)))
}

fn parse_discard(arguments: [Str]) -> Request {
  match arguments {
    ["MESSAGE", message, ..] =>
      :command(:discard_message(MessageId(number(message)), parse_reason(arguments[2..])))
    ["GROUP", group, ..] => :discard_group(GroupId(number(group)), parse_reason(arguments[2..]))
    else => fail Rejection.arguments
  }
}

// ## Single arguments

fn payload_size(word: Str, limit: PayloadSize) -> PayloadSize {
  size = word.parse_digits(10) else fail Rejection.framing
  if size > limit { fail Rejection.framing }
  size
}

fn parse_accepted(option: Str) -> GroupId {
  GroupId(number(option.strip_prefix("accept=") else fail Rejection.arguments))
}

fn parse_batch_size(word: Str) -> BatchSize {
  BatchSize.of(number(word)) else fail Rejection.arguments
}

fn parse_reason(words: [Str]) -> Reason { Reason.of(words.join(" ")) else fail Rejection.arguments }

fn parse_receipt(word: Str) -> Receipt? {
  (message, attempt) = word.cut('.')
  Receipt {
    message: MessageId(try message.parse_digits(10)),
    attempt: try attempt?.parse_digits(10),
  }
}

fn number(word: Str) -> Int { word.parse_digits(10) else fail Rejection.arguments }

fn parse_queue(word: Str) -> Queue { Queue.of(word) else fail Rejection.arguments }
