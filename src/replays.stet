// Starts replays, hands their messages out, and takes the consumers' answers.
import ./filing
import ./pace { BatchSize, Failure, Pace, Plan }
import ./rejection { Rejection }
import ./state { Message, NewError, Replay, State, max_messages_per_change }
import ./values { Body, ErrorText, GroupId, MessageId, MessageKey, Queue, Receipt, ReplayId }

// One COLLECT stops taking messages once their bodies add up to this.
const max_collected_bytes = 4 << 20

pub data Delivery { receipt: Receipt, key: MessageKey, body: Body }

pub fn start(edit state: State, group: GroupId, plan: Plan, lease: Duration) -> ReplayId {
  queue = state.group(group).queue
  if state.open_replay(group) is not none { fail Rejection.replaying }

  id = state.new_replay_id()
  state.replays.insert(id, Replay {
    queue,
    group,
    last_place: state.last_place,
    lease,
    pace: Pace(plan),
  })

  finish_if_done(edit state, group)
  id
}

pub fn pause(edit state: State, id: ReplayId) {
  if not state.replays.update(id, replay => replay.pace.pause()) { fail Rejection.missing }
}

// From now on, a failure that's filed under one of the accepted groups doesn't pause the replay.
pub fn resume(edit state: State, id: ReplayId, accept: [GroupId]) {
  var replay = state.replay(id)
  replay.pace.resume(accept)
  for group in accept {
    if state.group(group).queue != replay.queue { fail Rejection.missing }
  }

  state.replays.put(id, replay)
}

// Consumers can still answer for the messages that they hold.
pub fn cancel(edit state: State, id: ReplayId) {
  if not state.replays.update(id, replay => replay.pace.cancel()) { fail Rejection.missing }
}

// Hands out up to `count` messages from the queue's running replays, oldest replay first.
pub fn collect(edit state: State, queue: Queue, count: BatchSize, now: Moment) -> List<Delivery> {
  claim if succeeds { state.is_intact_since(old state) }
  claim if succeeds {
    every delivery in result { is_fair(delivery, state, old state) }
  }

  claim if succeeds {
    every id: MessageId { not state.has_removed(id, old state) }
  }

  var deliveries = List<Delivery>(), bytes = 0
  for replay_id in state.replays.all_with_key(it => it.running, queue).keys() {
    invariant has_only_handed_out(state, old state)

    replay = state.replay(replay_id)
    wanted = min(replay.pace.room(), min(count, max_messages_per_change) - deliveries.size)
    for id in state.left_to_replay(replay).limit(wanted).keys() {
      invariant every earlier in deliveries { is_fair(earlier, state, old state) }

      if bytes >= max_collected_bytes { break }
      delivery = hand_out(edit state, id, replay_id, now)
      bytes += delivery.body.size
      deliveries.push(delivery)
    }
  }

  deliveries
}

fn hand_out(edit state: State, id: MessageId, replay_id: ReplayId, now: Moment) -> Delivery {
  claim if succeeds {
    has_only_handed_out(state, old state)
      and state.messages.differs_only_at(old state.messages, id)
      and result.receipt.message == id
      and is_fair(result, state, old state)
  }

  var replay = state.replay(replay_id), message = state.message(id)
  replay.pace.hand_out(1)
  state.replays.put(replay_id, replay)

  message.attempts += 1
  message.custody = :out(replay_id, now + replay.lease)
  state.messages.put(id, message)
  Delivery {
    receipt: Receipt { message: id, attempt: message.attempts },
    key: message.key,
    body: state.letter(id).body,
  }
}

// The body is the stored one, and its replay was running and below its failure limit.
spec fn is_fair(delivery: Delivery, after: State, before: State) -> Bool {
  before.letters.row(delivery.receipt.message) is some(letter)
    and delivery.body == letter.body
    and after.messages.row(delivery.receipt.message) is some(message)
    and message.custody is :out(replay_id, _)
    and before.may_hand_out(replay_id)
}

spec fn has_only_handed_out(after: State, before: State) -> Bool {
  identical(after.letters, before.letters)
    and identical(after.groups, before.groups)
    and every id: MessageId {
      after.messages.row(id)?.group == before.messages.row(id)?.group
    }
    and every id: ReplayId { after.may_hand_out(id) == before.may_hand_out(id) }
}

// A repeat succeeds too, so a consumer that missed the reply can safely try again.
pub fn confirm(edit state: State, receipt: Receipt, by: Str, now: Moment) {
  claim if succeeds { state.is_intact_since(old state) }
  claim if succeeds {
    every id: MessageId {
      if state.has_removed(id, old state) { id == receipt.message }
    }
  }

  if state.outcomes.get(receipt.message)?.ending is some(:confirmed(_)) { return }

  message = state.message_for(receipt)
  state.resolve(receipt.message, :confirmed(by), now)
  if message.custody is :out(replay_id, _) {
    var replay = state.replay(replay_id)
    replay.pace.confirm()
    state.replays.put(replay_id, replay)
  }

  finish_if_done(edit state, message.group)
}

// Files the message under its new error, and returns the group. It goes to the back of the line,
// where no replay that has already started will reach it.
pub fn report_failure(edit state: State, receipt: Receipt, error: ErrorText) -> GroupId {
  claim if succeeds { state.is_intact_since(old state) }
  claim if succeeds {
    every id: MessageId { not state.has_removed(id, old state) }
  }

  message = state.message_for(receipt)
  group = filing.group_for(edit state, message.queue, error)
  place = state.new_place()
  state.messages.put(receipt.message, Message { ..message, group, place, custody: :waiting })
  state.new_errors.put(receipt.message, NewError { error })
  state.remove_group_if_empty(message.group)
  if message.custody is :out(replay_id, _) { count_failure(edit state, replay_id, :error(group)) }
  finish_if_done(edit state, message.group)
  group
}

// Returns the first few of the messages whose consumers have run out of time.
pub fn overdue(state: State, now: Moment) -> List<MessageId> {
  state.messages.all_by(it => it.deadline).through(now).limit(max_messages_per_change).keys()
}

// Silence counts as a failure, since the message may be what crashed its consumer.
pub fn take_back_overdue(edit state: State, now: Moment) {
  claim if succeeds { state.is_intact_since(old state) }
  claim if succeeds {
    every id: MessageId { not state.has_removed(id, old state) }
  }

  for id in overdue(state, now) {
    message = state.message(id)
    :out(replay_id, _) = message.custody else panic("only a message that's out has a deadline")
    place = state.new_place()
    state.messages.put(id, Message { ..message, place, custody: :overdue })
    count_failure(edit state, replay_id, :silence)
    finish_if_done(edit state, message.group)
  }
}

fn count_failure(edit state: State, id: ReplayId, failure: Failure) {
  var replay = state.replay(id)
  replay.pace.count_failure(failure)
  if failure is :error(group) { replay.causes.increment(group) }
  state.replays.put(id, replay)
}

// Call this whenever a message of the group has been answered for, or has left its line.
pub fn finish_if_done(edit state: State, group: GroupId) {
  id = state.open_replay(group) else return
  var replay = state.replay(id)
  if state.left_to_replay(replay).limit(1).count() > 0 { return }
  replay.pace.finish_if_idle()
  state.replays.put(id, replay)
}
