// Handles requests as talk.stet does, but with no network and no disk.
import error
import server/saved_state
import ./client { deposit_request, fields, receipts }
import ./commands
import ./discards
import ./leases
import ./memory { Gauge }
import ./protocol
import ./queries
import ./rejection { Rejection }
import ./resort { Resort }
import ./search { Search }
import ./state { State }
import ./talk

pub type Desk {
  pub state: State = State.new(),
  pub now: Moment = Moment.epoch(),
  pub has_room: Bool = true,
  pub for_new_groups: Int = 1 << 40,
}

// A test has no memory limit, so this stands in for `Gauge.now`.
pub fn Desk.gauge(self) -> Gauge {
  Gauge { has_room: @has_room, last_group: @state.last_group_id(), for_new_groups: @for_new_groups }
}

// Edits a draft, which is discarded if it's rejected, and has to keep the store's rules if not.
pub fn Desk.change<R: Owned, E>(
  edit self,
  make_edit: fn(edit State, edit saved_state.Tx) -> R fails E,
) -> R {
  var draft = copy @state, tx = saved_state.fake_tx("", @now)
  answer = make_edit(edit draft, edit tx)
  saved_state.run_rules(@state, draft, edit tx)
  expect tx.broken_rule.map(rule => "{rule.text()}") == none
  @state = draft
  answer
}

// Returns the reply, or "ERR" and the name of the rejection.
pub fn Desk.send(edit self, request: Str) -> Text {
  reply = @respond(request) catch e {
    return match e {
      Rejection(reason) => "ERR {reason.name}"
      error.Error(failure) => "ERR {client.rejection(talk.store_failure_reply(failure))}"
    }
  }

  reply.utf8_lossy()
}

fn Desk.respond(edit self, request: Str) -> List<u8> {
  (line, _) = request.cut('\n')
  var at = line.size + 1
  parsed = protocol.parse(line, size => {
    at += size + 1
    copy request.bytes[at - size - 1..at - 1]
  })

  match parsed {
    :command(command) => {
      (gauge, now) = (@gauge(), @now)
      @change((state, tx) => gauge.admit(:command, edit state, edit tx, draft => {
        commands.run(edit draft, command, "ann", now, gauge)
      }))
    }
    :query(query) => queries.run(@state, query)
    :discard_group(group, reason) => {
      begun = @change((state, tx) => discards.begin_sweep(edit state, group, reason, "ann", tx.now))
      var total = 0
      while @sweep_step(begun) is :removed(count) { total += count }
      commands.discard_reply(begun.discard, total)
    }
    :find(queue, text) => {
      var search = Search(@state, queue, text)
      while search.step(@state) is some(next) { search = next }
      search.reply(@state)
    }
    :resort(queue) => {
      var progress = Resort(@state, queue)
      loop {
        next = @resort_step(progress) catch error.Error(failure) {
          fail progress.interrupted_by(failure)
        }

        progress = next else return progress.reply()
      }
    }
  }
}

// Takes one step of a group's discard.
pub fn Desk.sweep_step(edit self, begun: discards.Sweep) -> discards.Step {
  @change((state, tx) => begun.step(edit state, tx.now))
}

// Takes one step of a RESORT. It may go by a gauge that was read before other changes were made.
pub fn Desk.resort_step(edit self, progress: Resort, earlier_gauge: Gauge? = none) -> Resort? {
  gauge = earlier_gauge else @gauge()
  @change((state, tx) => {
    gauge.admit(:resort_step, edit state, edit tx, draft => progress.step(edit draft))
  })
}

// Deposits a message in the queue "orders", with a body that's made from its key.
pub fn Desk.deposit(edit self, key: Str, error: Str) -> Text {
  @send(deposit_request("orders", key, error, "body of {key}"))
}

// Deposits messages with the same error, whose keys are their ids.
pub fn Desk.deposit_many(edit self, count: Int, error: Str) {
  for _ in 0..count {
    id = @state.messages.size() + @state.outcomes.size() + 1
    expect @deposit("{id}", error).starts_with("OK message={id} ")
  }
}

// Collects from the queue "orders", and returns the receipts.
pub fn Desk.collect(edit self, count: Int = 1_000) -> List<Text> {
  receipts(@send("COLLECT orders {count}"))
}

// Collects and confirms all that can be collected now, and returns how many that was.
pub fn Desk.pass_batch(edit self) -> Size {
  collected = @collect()
  for receipt in collected { expect @send("CONFIRM {receipt}") == "OK" }
  collected.size
}

// Returns some fields of replay 1's status, in the order that they're asked for.
pub fn Desk.status(edit self, names: Str) -> Text { fields(@send("STATUS 1"), names) }

// Lets time pass, and does what leases.stet would.
pub fn Desk.wait(edit self, time: Duration) {
  @now += time
  @change((state, tx) => leases.take_back_overdue(edit state, tx.now)) catch e {
    panic("rejected: {e.name}")
  }
}

// Returns a desk on which replay 1 has just been started, for a group of `count` messages.
pub fn replaying(count: Int, options: Str) -> Desk {
  var desk = Desk {}
  desk.deposit_many(count, "timeout")
  expect desk.collect() == []
  expect desk.send("REPLAY 1 {options}") == "OK replay=1"
  desk
}
