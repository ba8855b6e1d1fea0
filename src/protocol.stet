// Parses a request, which is a line and any payloads that it announces. README.md lists the
// commands.
import ./filing { Deposit }
import ./pace { BatchSize, FailureLimit, Plan }
import ./rejection { Rejection }
import ./values {
  Body, DiscardId, GroupId, MessageId, MessageKey, Queue, Reason, Receipt, ReplayId, Role, RuleId,
  SentError, SoughtText, max_body_size, max_sent_error_size,
}

pub const max_line_size = 4_096

pub type PayloadSize = Int where 0 <= it <= max(max_body_size, max_sent_error_size)
type LeaseSeconds = Int where 1 <= it <= 24 * 60 * 60

// A command is one change to the store, and a query is one read. The others take many steps.
pub type Request =
  | command(Command)
  | query(Query)
  | discard_group(group: GroupId, reason: Reason)
  | find(queue: Queue, text: SoughtText)
  | resort(Queue)

pub type Command =
  | deposit(Deposit)
  | collect(queue: Queue, count: BatchSize)
  | extend(Receipt)
  | confirm(Receipt)
  | report_failure(receipt: Receipt, error: SentError)
  | replay(group: GroupId, plan: Plan, lease: Duration)
  | pause(ReplayId)
  | resume(replay: ReplayId, accept: List<GroupId>)
  | cancel(ReplayId)
  | discard_message(message: MessageId, reason: Reason)
  | rule(queue: Queue, text: SoughtText)
  | unrule(RuleId)

pub type Query =
  | queues(after: Queue?)
  | groups(queue: Queue, skip: Int)
  | messages(group: GroupId, after: MessageId)
  | show(MessageId)
  | status(ReplayId)
  | replays(before: ReplayId?)
  | discards(before: DiscardId?)
  | discarded(discard: DiscardId, after: MessageId)
  | rules(Queue)

// Parses a connection's first line, and returns the role and the token.
pub fn parse_sign_in(line: [u8]) -> (Role, Text)? {
  ["AUTH", role, token] = (try line.utf8()).words().list() else return none
  (try Role.from_name(role), token)
}

pub fn parse<E>(line: [u8], read_payload: fn(PayloadSize) -> List<u8> fails E) -> Request {
  (name, rest) = cut_word(line)
  if name == "FIND" or name == "RULE" {
    (queue, sought) = parse_queue_and_text(rest)
    return if name == "FIND" { :find(queue, sought) } else { :command(:rule(queue, sought)) }
  }

  // A receipt that isn't UTF-8 is malformed like any other, and doesn't close the connection.
  if name == "EXTEND" {
    return :command(:extend(parse_receipt(rest.utf8_lossy()) else fail Rejection.arguments))
  }

  text = line.utf8() else fail Rejection.unknown
  words = text.words().list()
  match words[..] {
    ["DEPOSIT", ..] => :command(parse_deposit(words[1..], read_payload))
    ["COLLECT", queue, count] => :command(:collect(parse_queue(queue), parse_batch_size(count)))
    ["CONFIRM", receipt] => :command(:confirm(parse_receipt(receipt) else fail Rejection.arguments))
    ["FAIL", ..] => :command(parse_failure(words[1..], read_payload))
    ["REPLAY", group, ..] => :command(parse_replay(GroupId(number(group)), words[2..]))
    ["PAUSE", replay] => :command(:pause(ReplayId(number(replay))))
    ["RESUME", replay, ..] =>
      :command(:resume(ReplayId(number(replay)), words[2..].map(word => parse_accepted(word))))
    ["CANCEL", replay] => :command(:cancel(ReplayId(number(replay))))
    ["DISCARD", "MESSAGE", message, ..] =>
      :command(:discard_message(MessageId(number(message)), parse_reason(words[3..])))
    ["DISCARD", "GROUP", group, ..] =>
      :discard_group(GroupId(number(group)), parse_reason(words[3..]))
    ["UNRULE", rule] => :command(:unrule(RuleId(number(rule))))
    ["RESORT", queue] => :resort(parse_queue(queue))
    ["RULES", queue] => :query(:rules(parse_queue(queue)))
    ["STATUS", replay] => :query(:status(ReplayId(number(replay))))
    ["REPLAYS"] => :query(:replays(none))
    ["REPLAYS", before] => :query(:replays(ReplayId(number(before))))
    ["QUEUES"] => :query(:queues(none))
    ["QUEUES", after] => :query(:queues(parse_queue(after)))
    ["GROUPS", queue] => :query(:groups(parse_queue(queue), 0))
    ["GROUPS", queue, skip] => :query(:groups(parse_queue(queue), number(skip)))
    ["MESSAGES", group] => :query(:messages(GroupId(number(group)), MessageId(0)))
    ["MESSAGES", group, after] =>
      :query(:messages(GroupId(number(group)), MessageId(number(after))))
    ["SHOW", message] => :query(:show(MessageId(number(message))))
    ["DISCARDS"] => :query(:discards(none))
    ["DISCARDS", before] => :query(:discards(DiscardId(number(before))))
    ["DISCARDED", discard] => :query(:discarded(DiscardId(number(discard)), MessageId(0)))
    ["DISCARDED", discard, after] =>
      :query(:discarded(DiscardId(number(discard)), MessageId(number(after))))
    [word, ..] if is_command(word) => fail Rejection.arguments
    else => fail Rejection.unknown
  }
}

fn is_command(word: Str) -> Bool {
  word is "COLLECT" | "CONFIRM" | "REPLAY" | "PAUSE" | "RESUME" | "CANCEL" | "STATUS" | "QUEUES"
    | "GROUPS" | "MESSAGES" | "SHOW" | "DISCARD" | "DISCARDS" | "DISCARDED" | "REPLAYS" | "RULES"
    | "UNRULE" | "RESORT"
}

fn parse_deposit<E>(
  arguments: [Str],
  read_payload: fn(PayloadSize) -> List<u8> fails E,
) -> Command {
  [queue_name, key_name, error_word, body_word] = arguments else fail Rejection.framing
  queue = Queue.of(queue_name) else fail Rejection.framing
  key = MessageKey.of(key_name) else fail Rejection.framing
  error_size = payload_size(error_word, max_sent_error_size)
  body_size = payload_size(body_word, max_body_size)
  error: SentError = read_payload(error_size)
  body: Body = read_payload(body_size)
  :deposit(Deposit { queue, key, error, body })
}

fn parse_failure<E>(
  arguments: [Str],
  read_payload: fn(PayloadSize) -> List<u8> fails E,
) -> Command {
  [receipt_word, error_word] = arguments else fail Rejection.framing
  receipt = parse_receipt(receipt_word) else fail Rejection.framing
  :report_failure(receipt, read_payload(payload_size(error_word, max_sent_error_size)))
}

fn payload_size(word: Str, limit: PayloadSize) -> PayloadSize {
  size = word.parse_digits(10) else fail Rejection.framing
  if size > limit { fail Rejection.framing }
  size
}

fn parse_replay(group: GroupId, options: [Str]) -> Command {
  var sample: BatchSize = 5, max_batch: BatchSize = 1_000, failure_limit: FailureLimit = 10
  var lease = 5m
  for option in options {
    match option.cut('=') {
      ("sample", some(value)) => sample = parse_batch_size(value)
      ("max_batch", some(value)) => max_batch = parse_batch_size(value)
      ("failure_limit", some(value)) =>
        failure_limit = FailureLimit.of(number(value)) else fail Rejection.arguments
      ("lease", some(value)) =>
        lease = Duration.from_seconds(LeaseSeconds.of(number(value)) else fail Rejection.arguments)
      else => fail Rejection.arguments
    }
  }

  if sample > max_batch { fail Rejection.arguments }
  :replay(group, Plan { sample, max_batch, failure_limit }, lease)
}

fn parse_accepted(option: Str) -> GroupId {
  GroupId(number(option.strip_prefix("accept=") else fail Rejection.arguments))
}

fn parse_batch_size(word: Str) -> BatchSize {
  BatchSize.of(number(word)) else fail Rejection.arguments
}

// The text is the rest of the line, byte for byte, so it isn't split into words.
fn parse_queue_and_text(arguments: [u8]) -> (Queue, SoughtText) {
  (queue, text) = cut_word(arguments)
  (parse_queue(queue.utf8_lossy()), SoughtText.of(text) else fail Rejection.arguments)
}

// Returns the first word and what follows it, with no white space around either.
fn cut_word(line: [u8]) -> ([u8], [u8]) {
  trimmed = line.trim()
  size = trimmed.words().first()?.size else 0
  (trimmed[..size], trimmed[size..].trim_start())
}

fn parse_reason(words: [Str]) -> Reason { Reason.of(words.join(" ")) else fail Rejection.arguments }

fn parse_receipt(word: Str) -> Receipt? {
  (message, attempt) = word.cut('.')
  Receipt {
    message: MessageId(try message.parse_digits(10)),
    attempt: try attempt?.parse_digits(10),
  }
}

fn number(word: Str) -> Int { word.parse_digits(10) else fail Rejection.arguments }

fn parse_queue(word: Str) -> Queue { Queue.of(word) else fail Rejection.arguments }
