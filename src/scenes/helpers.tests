// What the scenes have in common. A service is on the connection "shop", an engineer is on "ann",
// and the messages are in the queue "q".
import server/scenarios { close, power_loss, start }
import ../client {
  connect_engineer, connect_service, deposit_request, fields, receipts, rejection, send,
}

pub fn connect() {
  connect_service("shop")
  connect_engineer("ann")
}

pub fn cut_power_and_restart() {
  for connection in ["shop", "ann"] { close(connection) }
  power_loss()
  start([])
  connect()
}

// Message n has the key "kn" and the body "bn".
pub fn numbered_deposit(n: Int, error: Str) -> Text { deposit_request("q", "k{n}", error, "b{n}") }

// Deposits the server's first messages, and returns their groups with spaces between them.
pub fn deposit_each(errors: [Str]) -> Text {
  var groups = List<Text>()
  for i, error in errors {
    reply = send("shop", numbered_deposit(i + 1, error))
    group = fields(reply, "group")
    expect reply == "OK message={i + 1} group={group}"
    groups.push(group)
  }

  groups.join(" ")
}

// Fills group 1 with this many messages, whose errors are "disk 1 is full" and so on.
pub fn deposit_one_cause(count: Size) {
  errors = List.filled_by(count, i => Text("disk {i + 1} is full"))
  expect deposit_each(errors) == List.filled(count, "1").join(" ")
}

// Does that, and starts replay 1 for them.
pub fn start_replay(count: Size, options: Str = "") {
  deposit_one_cause(count)
  expect send("ann", "REPLAY 1 {options}") == "OK replay=1"
}

// Returns the receipts that the service gets.
pub fn collect(count: Int) -> List<Text> { receipts(send("shop", "COLLECT q {count}")) }

// Returns the groups that SHOW gives for these messages, with spaces between them.
pub fn shown_groups(ids: [Int]) -> Text {
  ids.map(id => fields(send("ann", "SHOW {id}"), "group")).join(" ")
}

// Expects each of the engineer's requests to get the reply, or the rejection, beside it.
pub fn expect_replies(exchanges: [(Str, Str)]) {
  for (request, reply) in exchanges { expect rejection(send("ann", request)) == reply }
}
