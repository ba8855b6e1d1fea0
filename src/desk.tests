// Handles requests as talk.stet does, but with no network and no disk.
import ./client { deposit_request }
import ./commands
import ./protocol
import ./queries
import ./state { State }

pub type Desk { pub state: State = State.new(), pub now: Moment = Moment.epoch() }

// Returns the reply, or "ERR" and the name of the rejection, whose draft is discarded.
pub fn Desk.send(edit self, request: Str) -> Text {
  var draft = copy @state
  reply = respond(edit draft, request, @now) catch e { return "ERR {e.name}" }
  @state = draft
  reply.utf8_lossy()
}

fn respond(edit state: State, request: Str, now: Moment) -> List<u8> {
  (line, _) = request.cut('\n')
  var at = line.size + 1
  parsed = protocol.parse(line, size => {
    at += size + 1
    copy request.bytes[at - size - 1..at - 1]
  })

  match parsed {
    :command(command) => commands.run(edit state, command, now)
    :query(query) => queries.run(state, query)
  }
}

// Deposits a message in the queue "orders", with a body that's made from its key.
pub fn Desk.deposit(edit self, key: Str, error: Str) -> Text {
  @send(deposit_request("orders", key, error, "body of {key}"))
}
