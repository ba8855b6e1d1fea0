// The commands that write. Each edits a draft of the State, which is discarded if it's rejected.
import ./answers
import ./discards
import ./filing
import ./handouts { Delivery }
import ./leases
import ./memory { Gauge }
import ./protocol { Command }
import ./replays
import ./sorting_rules
import ./state { State }
import ./values { DiscardId, MessageId, ReplayId, RuleId }

// Returns the reply, without its last newline. `by` is the name on the client's token.
pub fn run(edit state: State, command: Command, by: Str, now: Moment, gauge: Gauge) -> List<u8> {
  claim if succeeds { state.is_intact_since(old state) }
  claim if succeeds and (old state).is_valid() {
    state.is_valid() and state.has_filed_by_texts_since(old state)
  }

  claim if succeeds { has_carried_out(state, command, by, now, result, old state) }
  claim if succeeds { state.has_counted_handouts_since(old state) }

  var reply = "OK"
  match command {
    :deposit(deposit) => {
      (id, group) = filing.deposit(edit state, deposit, now, gauge)
      reply.add(" message={id} group={group}")
    }
    :collect(queue, count) => return deliver(handouts.collect(edit state, queue, count, now))
    :extend(receipt) => reply.add(" lease={leases.extend(edit state, receipt, now).seconds()}")
    :confirm(receipt) => answers.confirm(edit state, receipt, by, now)
    :report_failure(receipt, error) =>
      reply.add(" group={answers.report_failure(edit state, receipt, error, gauge)}")
    :replay(group, plan, lease) =>
      reply.add(" replay={replays.start(edit state, group, plan, lease)}")
    :pause(replay) => replays.pause(edit state, replay)
    :resume(replay, accept) => replays.resume(edit state, replay, accept)
    :cancel(replay) => replays.cancel(edit state, replay)
    :discard_message(id, reason) =>
      return discard_reply(discards.discard_message(edit state, id, reason, by, now), 1)
    :rule(queue, text) => reply.add(" rule={sorting_rules.add(edit state, queue, text, by)}")
    :unrule(id) => sorting_rules.remove(edit state, id)
  }

  reply.into_bytes()
}

// The command has done what its reply says. Only one that names a message removes it, and only a
// success or a failure that's reported changes what a replay has counted.
spec fn has_carried_out(
  after: State,
  command: Command,
  by: Str,
  now: Moment,
  reply: [u8],
  before: State,
) -> Bool {
  match command {
    :deposit(deposit) => any id: MessageId {
      after.messages.row(id) is some(message)
        and filing.has_stored(after, deposit, id, message.group, before)
        and reply == "OK message={id} group={message.group}".bytes
    }
    :collect(queue, _) => has_counted_nothing(after, before) and any deliveries: List<Delivery> {
      handouts.has_collected(after, queue, deliveries, before) and reply == on_the_wire(deliveries)
    }
    :extend(receipt) => any lease: Duration {
      leases.has_extended(after, receipt, lease, now, before)
        and reply == "OK lease={lease.seconds()}".bytes
    }
    :confirm(receipt) => answers.has_confirmed(after, receipt, by, before)
    :report_failure(receipt, error) => after.messages.row(receipt.message) is some(message)
      and answers.has_refiled(after, receipt, error, message.group, before)
      and reply == "OK group={message.group}".bytes
    :replay(group, plan, _) => every id: MessageId { after.has_left_alone(id, before) }
      and any id: ReplayId {
        replays.has_started(after, id, group, plan, before) and reply == "OK replay={id}".bytes
      }
    :pause(id) => replays.has_steered(after, id, :paused, before)
    :resume(id, _) => replays.has_steered(after, id, :running, before)
    :cancel(id) => replays.has_steered(after, id, :canceled, before)
    :discard_message(id, reason) => has_counted_nothing(after, before)
      and after.outcomes.row(id)?.ending is some(:discarded(discard))
      and after.has_discarded(id, discard, before)
      and discards.has_recorded(after, discard, reason, by, now, before)
      and reply == "OK discard={discard} messages=1".bytes
      and every other: MessageId { other == id or after.has_left_alone(other, before) }
    :rule(queue, text) => after.differs_only_in_rules(before) and any id: RuleId {
      sorting_rules.has_added(after, id, queue, text, by, before) and reply == "OK rule={id}".bytes
    }
    :unrule(id) =>
      after.differs_only_in_rules(before) and sorting_rules.has_removed(after, id, before)
  }
}

spec fn has_counted_nothing(after: State, before: State) -> Bool {
  every id: ReplayId { replays.has_counted(after, id, 0, 0, before) }
}

pub fn discard_reply(id: DiscardId, count: Int, stopped_by: ReplayId? = none) -> List<u8> {
  claim if stopped_by is none { result == "OK discard={id} messages={count}".bytes }

  var reply = "OK discard={id} messages={count}"
  if stopped_by is some(replay) { reply.add(" stopped_by_replay={replay}") }
  reply.into_bytes()
}

// A count, and then for each message a line that gives its body's size, and that body.
spec fn on_the_wire(deliveries: [Delivery]) -> [u8] {
  "OK {deliveries.size}".bytes + deliveries.flat_map(it => {
    "\nreceipt={it.receipt.message}.{it.receipt.attempt} key={it.key} body_size={it.body.size}\n".bytes
      + it.body
  })
}

// Each body is freed once it's in the reply, so that a COLLECT fits in what a full server reserves.
fn deliver(take deliveries: List<Delivery>) -> List<u8> {
  claim result == on_the_wire(old deliveries)

  var reply = "OK {deliveries.size}".into_bytes()
  for Delivery { receipt, key, body } in take deliveries {
    reply.extend("\nreceipt={receipt.message}.{receipt.attempt} key={key} body_size={body.size}\n")
    reply.extend(body)
  }

  reply
}
