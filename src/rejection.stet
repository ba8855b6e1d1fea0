// Why a request was rejected. The client gets "ERR", the case's name and its explanation. A
// rejected request changes nothing.
//
// The connection is closed when it's unclear where the next request starts, since otherwise a line
// of some message's body could be run as a command.
pub table Rejection | closes: Bool | explanation: Str {
  unknown           | true         | "there's no such command"
  framing           | true         | "the request or its payload is malformed or too large"
  token             | true         | "begin with AUTH, a role and a token for that role"
  throttled         | true         | "this address has sent too many wrong tokens"
  forbidden         | false        | "only an engineer may do that"
  arguments         | false        | "an argument is missing, malformed or out of range"
  missing           | false        | "nothing has that id"
  conflict          | false        | "an unresolved message has that key and a different body"
  replaying         | false        | "that group already has a running or paused replay"
  stale             | false        | "that receipt isn't the message's latest, or has been used"
  out               | false        | "a consumer has that message, or all of that group's"
  ended             | false        | "that replay has ended"
  limit             | false        | "that queue has as many rules as it may"
}
