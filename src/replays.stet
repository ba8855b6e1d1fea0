// Starts replays, hands their messages out, and takes the consumers' answers.
import ./filing
import ./memory { Gauge }
import ./pace { BatchSize, Failure, Pace, Plan, Status }
import ./rejection { Rejection }
import ./state { Message, NewError, Replay, State, max_messages_per_change }
import ./values { Body, GroupId, MessageId, MessageKey, Queue, Receipt, ReplayId, SentError }

// One COLLECT stops taking messages once their bodies add up to this.
pub const max_collected_bytes = 4 << 20

pub data Delivery { receipt: Receipt, key: MessageKey, body: Body }

pub fn start(edit state: State, group: GroupId, plan: Plan, lease: Duration) -> ReplayId {
  claim if succeeds { has_started(state, result, group, plan, old state) }
  claim if succeeds and (old state).is_valid() { state.is_valid() }
  claim if (old state).groups.row(group) is not none and (old state).has_no_open_replay(group) {
    succeeds
  }

  claim if succeeds { state.has_counted_handouts_since(old state) }

  queue = state.group(group).queue
  if state.open_replay(group) is not none { fail Rejection.replaying }

  id = state.new_replay_id()
  state.replays.insert(id, Replay {
    queue,
    group,
    last_place: state.last_place,
    lease,
    pace: Pace(plan),
  })

  finish_if_done(edit state, group)
  id
}

// The new replay is the group's only open one, and begins with its sample. No other has changed.
pub spec fn has_started(
  after: State,
  id: ReplayId,
  group: GroupId,
  plan: Plan,
  before: State,
) -> Bool {
  before.has_no_open_replay(group)
    and before.replays.row(id) is none
    and after.replays.row(id) is some(replay)
    and replay.group == group
    and before.groups.row(group)?.queue == replay.queue
    and replay.last_place == before.last_place
    and replay.pace.plan == plan
    and replay.pace.batch == plan.sample
    and replay.pace.confirmed == 0
    and every other: ReplayId {
      other == id or identical(after.replays.row(other), before.replays.row(other))
    }
}

pub fn pause(edit state: State, id: ReplayId) {
  claim if succeeds { has_steered(state, id, :paused, old state) }

  if not state.replays.update(id, replay => replay.pace.pause()) { fail Rejection.missing }
}

// From now on, a failure that's filed under one of the accepted groups doesn't pause the replay.
pub fn resume(edit state: State, id: ReplayId, accept: [GroupId]) {
  claim if succeeds { has_steered(state, id, :running, old state) }

  var replay = state.replay(id)
  replay.pace.resume(accept)
  for group in accept {
    if state.group(group).queue != replay.queue { fail Rejection.missing }
  }

  state.replays.put(id, replay)
}

// Consumers can still answer for the messages that they hold.
pub fn cancel(edit state: State, id: ReplayId) {
  claim if succeeds { has_steered(state, id, :canceled, old state) }

  if not state.replays.update(id, replay => replay.pace.cancel()) { fail Rejection.missing }
}

// The replay hadn't ended, and now has this status, with the same counts. No other has changed.
pub spec fn has_steered(after: State, id: ReplayId, status: Status, before: State) -> Bool {
  before.replays.row(id) is some(earlier)
    and earlier.pace.status is :running | :paused
    and after.replays.row(id) is some(later)
    and identical(later, Replay { ..earlier, pace: later.pace })
    and later.pace.status == status
    and later.pace.plan == earlier.pace.plan
    and later.pace.out == earlier.pace.out
    and later.pace.batch == earlier.pace.batch
    and later.pace.confirmed == earlier.pace.confirmed
    and later.pace.failed == earlier.pace.failed
    and (status is :running or later.pace.accepted_causes == earlier.pace.accepted_causes)
    and after.replays.differs_only_at(before.replays, id)
    and identical(after.messages, before.messages)
}

// Hands out up to `count` messages from the queue's running replays, oldest replay first.
pub fn collect(edit state: State, queue: Queue, count: BatchSize, now: Moment) -> List<Delivery> {
  claim if succeeds { state.is_intact_since(old state) }
  claim if succeeds and (old state).is_valid() {
    state.is_valid() and state.has_filed_by_texts_since(old state)
  }

  claim if succeeds { has_collected(state, queue, result, old state) }

  // A consumer never gets another queue's message.
  claim if succeeds and (old state).is_valid() {
    every delivery in result { state.messages.row(delivery.receipt.message)?.queue == queue }
  }

  claim if succeeds { state.has_counted_handouts_since(old state) }

  var deliveries = List<Delivery>(), bytes = 0
  for replay_id in state.replays.all_with_key(it => it.running, queue).keys() {
    invariant has_collected(state, queue, deliveries, old state)
    invariant state.has_counted_handouts_since(old state)

    replay = state.replay(replay_id)
    wanted = min(replay.pace.room(), min(count, max_messages_per_change) - deliveries.size)
    for id in state.front_of_line(replay.group, replay.last_place, wanted) {
      invariant has_collected(state, queue, deliveries, old state)
      invariant state.has_counted_handouts_since(old state)

      if bytes >= max_collected_bytes { break }
      delivery = hand_out(edit state, id, replay_id, now)
      bytes += delivery.body.size
      deliveries.push(delivery)
    }
  }

  deliveries
}

fn hand_out(edit state: State, id: MessageId, replay_id: ReplayId, now: Moment) -> Delivery {
  claim if succeeds {
    (old state).may_hand_out(replay_id)
      and has_same_replays(state, old state)
      and has_gone_out(state, id, replay_id, old state)
      and state.messages.differs_only_at(old state.messages, id)
      and result.receipt.message == id
      and is_as_stored(result, state)
      and state.has_counted_handouts_since(old state)
  }

  var replay = state.replay(replay_id), message = state.message(id)
  if message.custody is :out(_, _) { panic("a message is in line only once") }
  replay.pace.hand_out(1)
  state.replays.put(replay_id, replay)

  message.attempts += 1
  message.custody = :out(replay_id, now + replay.lease)
  state.messages.put(id, message)
  Delivery {
    receipt: Receipt { message: id, attempt: message.attempts },
    key: message.key,
    body: state.letter(id).body,
  }
}

// Each delivery is of a stored message that has just gone out. A message goes out only from the
// line of one of this queue's replays, which is running and below its failure limit.
pub spec fn has_collected(
  after: State,
  queue: Queue,
  deliveries: [Delivery],
  before: State,
) -> Bool {
  identical(after.letters, before.letters)
    and has_same_replays(after, before)
    and every delivery in deliveries {
      is_as_stored(delivery, after) and not after.has_left_alone(delivery.receipt.message, before)
    }
    and every id: MessageId {
      after.has_left_alone(id, before)
        or (after.messages.row(id)?.custody is some(:out(holder, _))
          and has_gone_out(after, id, holder, before)
          and before.may_hand_out(holder)
          and before.replays.row(holder) is some(replay)
          and replay.queue == queue
          and before.is_in_line(id, replay.group, replay.last_place))
    }
}

spec fn is_as_stored(delivery: Delivery, state: State) -> Bool {
  state.letters.row(delivery.receipt.message)?.body == delivery.body
    and state.messages.row(delivery.receipt.message) is some(message)
    and delivery.key == message.key
    and delivery.receipt.attempt == message.attempts
}

// No consumer had the message, and now one does, on a new attempt.
spec fn has_gone_out(after: State, id: MessageId, replay: ReplayId, before: State) -> Bool {
  before.messages.row(id) is some(earlier)
    and earlier.custody is not :out(_, _)
    and is_out_for(after, id, replay)
    and after.messages.row(id) is some(later)
    and later.attempts == earlier.attempts + 1
    and later == Message { ..earlier, custody: later.custody, attempts: later.attempts }
}

// No replay has changed, apart from how many messages it has out.
spec fn has_same_replays(after: State, before: State) -> Bool {
  every id: ReplayId {
    match (before.replays.row(id), after.replays.row(id)) {
      (some(earlier), some(later)) => later.queue == earlier.queue
        and later.group == earlier.group
        and later.last_place == earlier.last_place
        and later.pace.plan == earlier.pace.plan
        and later.pace.status == earlier.pace.status
        and later.pace.batch == earlier.pace.batch
        and later.pace.confirmed == earlier.pace.confirmed
        and later.pace.failed == earlier.pace.failed
        and later.pace.accepted_causes == earlier.pace.accepted_causes
      (none, none) => true
      else => false
    }
  }
}

// Starts the message's lease again, and returns its length. It's too late for an overdue message,
// whose failure has been counted.
pub fn extend(edit state: State, receipt: Receipt, now: Moment) -> Duration {
  claim if succeeds { has_extended(state, receipt, result, now, old state) }
  claim if (old state).is_valid()
      and is_good(receipt, old state)
      and (old state).messages.row(receipt.message)?.custody is some(:out(_, _)) {
    succeeds
  }

  claim if succeeds { state.has_counted_handouts_since(old state) }

  message = state.message_for(receipt)
  :out(replay_id, _) = message.custody else fail Rejection.stale
  lease = state.replay(replay_id).lease
  state.messages.put(receipt.message, Message { ..message, custody: :out(replay_id, now + lease) })
  lease
}

// The message is still out under this receipt, for its replay's whole lease from now. Nothing else
// has changed.
pub spec fn has_extended(
  after: State,
  receipt: Receipt,
  lease: Duration,
  now: Moment,
  before: State,
) -> Bool {
  id = receipt.message
  before.messages.row(id) is some(earlier)
    and earlier.attempts == receipt.attempt
    and earlier.custody is :out(replay, _)
    and before.replays.row(replay)?.lease == lease
    and after.messages.row(id) == Message { ..earlier, custody: :out(replay, now + lease) }
    and after.messages.differs_only_at(before.messages, id)
    and after.differs_only_in_messages(before)
}

// A repeat succeeds too, so a consumer that missed the reply can safely try again.
pub fn confirm(edit state: State, receipt: Receipt, by: Str, now: Moment) {
  claim if succeeds { state.is_intact_since(old state) }
  claim if succeeds and (old state).is_valid() {
    state.is_valid() and state.has_filed_by_texts_since(old state)
  }

  claim if succeeds { has_confirmed(state, receipt, by, old state) }
  claim if (old state).is_valid() and is_good(receipt, old state) { succeeds }
  claim if succeeds { state.has_counted_handouts_since(old state) }

  if state.outcomes.get(receipt.message)?.ending is some(:confirmed(_)) { return }

  message = state.message_for(receipt)
  state.resolve(receipt.message, :confirmed(by), now)
  if message.custody is :out(replay_id, _) {
    var replay = state.replay(replay_id)
    replay.pace.confirm()
    state.replays.put(replay_id, replay)
  }

  finish_if_done(edit state, message.group)
}

// Either the message had been confirmed already, or the receipt was good and it has now left.
pub spec fn has_confirmed(after: State, receipt: Receipt, by: Str, before: State) -> Bool {
  id = receipt.message
  after.outcomes.row(id)?.ending is some(:confirmed(name))
    and every other: MessageId { other == id or after.has_left_alone(other, before) }
    and if before.outcomes.row(id) is not none {
      identical(after, before)
    } else {
      is_good(receipt, before)
        and after.has_removed(id, before)
        and name == by
        and every replay: ReplayId {
          confirmed = if is_out_for(before, id, replay) { 1 } else { 0 }
          has_counted(after, replay, confirmed, 0, before)
        }
    }
}

// The receipt is from the last time that its message was handed out, and hasn't been used.
spec fn is_good(receipt: Receipt, state: State) -> Bool {
  state.messages.row(receipt.message) is some(message)
    and message.attempts == receipt.attempt
    and message.custody is :out(_, _) | :overdue
}

spec fn is_out_for(state: State, id: MessageId, replay: ReplayId) -> Bool {
  state.messages.row(id)?.custody is some(:out(holder, _)) and holder == replay
}

// The replay has counted this many more successes and failures. Only a success enlarges its batch.
// It hasn't been resumed, and has accepted no cause.
pub spec fn has_counted(
  after: State,
  id: ReplayId,
  confirmed: Int,
  failed: Int,
  before: State,
) -> Bool {
  if before.replays.row(id) is some(earlier) {
    after.replays.row(id) is some(later)
      and later.pace.confirmed == earlier.pace.confirmed + confirmed
      and later.pace.failed == earlier.pace.failed + failed
      and (confirmed > 0 or later.pace.batch <= earlier.pace.batch)
      and later.pace.accepted_causes == earlier.pace.accepted_causes
      and (later.pace.status is not :running or earlier.pace.status is :running)
  } else {
    after.replays.row(id) is none
  }
}

// Files the message under its new error, and returns the group. It goes to the back of the line,
// where no replay that has already started will reach it.
pub fn report_failure(
  edit state: State,
  receipt: Receipt,
  error: SentError,
  gauge: Gauge,
) -> GroupId {
  claim if succeeds { state.is_intact_since(old state) }
  claim if succeeds and (old state).is_valid() {
    state.is_valid() and state.has_filed_by_texts_since(old state)
  }

  claim if succeeds { has_refiled(state, receipt, error, result, old state) }
  claim if (old state).is_valid() and is_good(receipt, old state) { succeeds }
  claim if succeeds { state.has_counted_handouts_since(old state) }

  message = state.message_for(receipt)
  kept = values.shortened(error)
  group = filing.group_for(edit state, message.queue, error, kept, :failure(gauge))
  place = state.new_place()
  state.messages.put(receipt.message, Message { ..message, group, place, custody: :waiting })
  state.new_errors.put(receipt.message, NewError { error: kept })
  state.remove_group_if_empty(message.group)
  if message.custody is :out(replay_id, _) { count_failure(edit state, replay_id, :error(group)) }
  finish_if_done(edit state, message.group)
  group
}

// The message is waiting in the group for its error, and the replay that had it out has counted one
// failure. That replay isn't running, unless its engineer had accepted this cause.
pub spec fn has_refiled(
  after: State,
  receipt: Receipt,
  error: SentError,
  group: GroupId,
  before: State,
) -> Bool {
  id = receipt.message
  is_good(receipt, before)
    and after.messages.row(id) is some(message)
    and message.group == group
    and message.custody is :waiting
    and after.new_errors.row(id) is some(latest)
    and filing.is_group_for(after, group, message.queue, error, latest.error)
    and values.is_kept_of(latest.error, error)
    and every other: MessageId { other == id or after.has_left_alone(other, before) }
    and every replay: ReplayId {
      if is_out_for(before, id, replay) {
        before.replays.row(replay) is some(earlier)
          and has_counted(after, replay, 0, 1, before)
          and (earlier.pace.accepted_causes.has(group) or not is_running(after, replay))
      } else {
        has_counted(after, replay, 0, 0, before)
      }
    }
}

spec fn is_running(state: State, id: ReplayId) -> Bool {
  state.replays.row(id)?.pace.status is some(:running)
}

// Returns the first few of the messages whose consumers have run out of time.
pub fn overdue(state: State, now: Moment) -> List<MessageId> {
  claim every id in result { is_past_deadline(state, id, now) }
  claim if result.size < max_messages_per_change {
    every id: MessageId {
      if is_past_deadline(state, id, now) { result.has(id) }
    }
  }

  state.messages.all_by(it => it.deadline).through(now).limit(max_messages_per_change).keys()
}

spec fn is_past_deadline(state: State, id: MessageId, now: Moment) -> Bool {
  state.messages.row(id)?.custody is some(:out(_, deadline)) and deadline <= now
}

// Silence counts as a failure, since the message may be what crashed its consumer.
pub fn take_back_overdue(edit state: State, now: Moment) {
  claim if succeeds { state.is_intact_since(old state) }
  claim if succeeds { has_taken_back(state, overdue(old state, now), old state) }
  claim if succeeds { state.has_counted_handouts_since(old state) }

  ids = overdue(state, now)
  for done, id in ids {
    invariant has_taken_back(state, ids[..done], old state)
    invariant state.last_place >= old state.last_place
    invariant state.has_counted_handouts_since(old state)

    take_back(edit state, id)
  }
}

fn take_back(edit state: State, id: MessageId) {
  claim if succeeds {
    (old state).messages.row(id) is some(earlier)
      and earlier.custody is :out(holder, _)
      and state.messages.row(id)
        == Message { ..earlier, place: state.last_place, custody: :overdue }
      and state.messages.differs_only_at(old state.messages, id)
      and state.last_place > old state.last_place
      and (old state).replays.row(holder) is not none
      and not is_running(state, holder)
      and every replay: ReplayId {
        has_counted(state, replay, 0, if replay == holder { 1 } else { 0 }, old state)
          and if is_running(state, replay) { is_running(old state, replay) }
      }
  }

  message = state.message(id)
  :out(replay_id, _) = message.custody else panic("only a message that's out has a deadline")
  place = state.new_place()
  state.messages.put(id, Message { ..message, place, custody: :overdue })
  count_failure(edit state, replay_id, :silence)
  finish_if_done(edit state, message.group)
}

// Just these messages are back in their groups' lines. Each counts as one failure of the replay
// that had it out, which isn't running.
spec fn has_taken_back(after: State, ids: [MessageId], before: State) -> Bool {
  identical(after.letters, before.letters)
    and identical(after.groups, before.groups)
    and every id: MessageId { ids.has(id) or after.has_left_alone(id, before) }
    and every id in ids {
      before.messages.row(id) is some(earlier)
        and earlier.custody is :out(replay, _)
        and after.messages.row(id) is some(later)
        and later == Message { ..earlier, place: later.place, custody: :overdue }
        and before.replays.row(replay) is not none
        and not is_running(after, replay)
    }
    and every replay: ReplayId {
      has_counted(after, replay, 0, ids.count(id => is_out_for(before, id, replay)), before)
    }
}

fn count_failure(edit state: State, id: ReplayId, failure: Failure) {
  var replay = state.replay(id)
  replay.pace.count_failure(failure)
  if failure is :error(group) { replay.causes.increment(group) }
  state.replays.put(id, replay)
}

// Call this whenever a message of the group has been answered for, or has left its line.
pub fn finish_if_done(edit state: State, group: GroupId) {
  id = state.open_replay(group) else return
  var replay = state.replay(id)
  if state.left_to_replay(replay).limit(1).count() > 0 { return }
  replay.pace.finish_if_idle()
  state.replays.put(id, replay)
}
