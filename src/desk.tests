// Handles requests as talk.stet does, but with no network and no disk.
import server/saved_state
import ./client { deposit_request, fields, receipts }
import ./commands
import ./discards
import ./memory { Gauge }
import ./protocol
import ./queries
import ./rejection { Rejection }
import ./replays
import ./resort { Resort }
import ./search { Search }
import ./state { State }
import ./values { GroupId }

pub type Desk {
  pub state: State = State.new(),
  pub now: Moment = Moment.epoch(),
  pub memory: Gauge = Gauge { has_room: true, last_group: GroupId(0), for_new_groups: 1 << 40 },
}

// Edits a draft, which is discarded if it's rejected, and has to keep the store's rules if not.
pub fn Desk.change<R: Owned>(
  edit self,
  make_edit: fn(edit State, Moment) -> R fails Rejection,
) -> R {
  var draft = copy @state, tx = saved_state.fake_tx("", @now)
  answer = make_edit(edit draft, @now)
  saved_state.run_rules(@state, draft, edit tx)
  expect tx.broken_rule.map(rule => "{rule.text()}") == none
  @state = draft
  answer
}

// Returns the reply, or "ERR" and the name of the rejection.
pub fn Desk.send(edit self, request: Str) -> Text {
  reply = @respond(request) catch e { return "ERR {e.name}" }
  reply.utf8_lossy()
}

fn Desk.respond(edit self, request: Str) -> List<u8> {
  (line, _) = request.cut('\n')
  var at = line.size + 1
  parsed = protocol.parse(line, size => {
    at += size + 1
    copy request.bytes[at - size - 1..at - 1]
  })

  match parsed {
    :command(command) => {
      gauge = @memory
      @change((state, now) => commands.run(edit state, command, "ann", now, gauge))
    }
    :query(query) => queries.run(@state, query)
    :discard_group(group, reason) => {
      begun = @change((state, now) => discards.begin_sweep(edit state, group, reason, "ann", now))
      var total = 0
      while @sweep(begun) is :removed(count) { total += count }
      commands.discard_reply(begun.discard, total)
    }
    :find(queue, text) => {
      var search = Search(@state, queue, text)
      while search.advanced(@state) is some(next) { search = next }
      search.reply(@state)
    }
    :resort(queue) => {
      var progress = Resort(@state, queue)
      while @resort(progress) is some(next) { progress = next }
      progress.reply()
    }
  }
}

// Takes one step of a group's discard.
pub fn Desk.sweep(edit self, begun: discards.Sweep) -> discards.Step {
  @change((state, now) => discards.sweep(edit state, begun, now))
}

// Takes one step of a RESORT.
pub fn Desk.resort(edit self, progress: Resort) -> Resort? {
  @change((state, _) => resort.step(edit state, progress)) catch e { panic("rejected: {e.name}") }
}

// Deposits a message in the queue "orders", with a body that's made from its key.
pub fn Desk.deposit(edit self, key: Str, error: Str) -> Text {
  @send(deposit_request("orders", key, error, "body of {key}"))
}

// Deposits messages with the same error, whose keys are their ids.
pub fn Desk.deposit_many(edit self, count: Int, error: Str) {
  for _ in 0..count {
    id = @state.messages.size() + @state.outcomes.size() + 1
    expect @deposit("{id}", error).starts_with("OK message={id} ")
  }
}

// Collects from the queue "orders", and returns the receipts.
pub fn Desk.collect(edit self, count: Int = 1_000) -> List<Text> {
  receipts(@send("COLLECT orders {count}"))
}

// Collects and confirms all that can be collected now, and returns how many that was.
pub fn Desk.pass_batch(edit self) -> Size {
  collected = @collect()
  for receipt in collected { expect @send("CONFIRM {receipt}") == "OK" }
  collected.size
}

// Returns some fields of replay 1's status, in the order that they're asked for.
pub fn Desk.status(edit self, names: Str) -> Text { fields(@send("STATUS 1"), names) }

// Lets time pass, and does what leases.stet would.
pub fn Desk.wait(edit self, time: Duration) {
  @now += time
  @change((state, now) => replays.take_back_overdue(edit state, now)) catch e {
    panic("rejected: {e.name}")
  }
}
