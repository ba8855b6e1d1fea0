// Hands a replay's messages out to consumers, for COLLECT.
import ./pace { BatchSize }
import ./state { Message, State, max_messages_per_change }
import ./values { Body, MessageId, MessageKey, Queue, Receipt, ReplayId }

// One COLLECT stops taking messages once their bodies add up to this.
pub const max_collected_bytes = 4 << 20

pub data Delivery { receipt: Receipt, key: MessageKey, body: Body }

// Hands out up to `count` messages from the queue's running replays, oldest replay first.
pub fn collect(edit state: State, queue: Queue, count: BatchSize, now: Moment) -> List<Delivery> {
  claim if succeeds { state.is_intact_since(old state) }
  claim if succeeds and (old state).is_valid() {
    state.is_valid() and state.has_filed_by_texts_since(old state)
  }

  claim if succeeds { has_collected(state, queue, result, old state) }

  // A consumer never gets another queue's message.
  claim if succeeds and (old state).is_valid() {
    every delivery in result { state.messages.row(delivery.receipt.message)?.queue == queue }
  }

  claim if succeeds { state.has_counted_handouts_since(old state) }

  var deliveries = List<Delivery>(), bytes = 0
  for replay_id in state.replays.all_with_key(it => it.running, queue).keys() {
    invariant has_collected(state, queue, deliveries, old state)
    invariant state.has_counted_handouts_since(old state)

    replay = state.replay(replay_id)
    wanted = min(replay.pace.room(), min(count, max_messages_per_change) - deliveries.size)
    for id in state.front_of_line(replay.group, replay.last_place, wanted) {
      invariant has_collected(state, queue, deliveries, old state)
      invariant state.has_counted_handouts_since(old state)

      if bytes >= max_collected_bytes { break }
      delivery = hand_out(edit state, id, replay_id, now)
      bytes += delivery.body.size
      deliveries.push(delivery)
    }
  }

  deliveries
}

fn hand_out(edit state: State, id: MessageId, replay_id: ReplayId, now: Moment) -> Delivery {
  claim if succeeds {
    (old state).may_hand_out(replay_id)
      and has_same_replays(state, old state)
      and has_gone_out(state, id, replay_id, old state)
      and state.messages.differs_only_at(old state.messages, id)
      and result.receipt.message == id
      and is_as_stored(result, state)
      and state.has_counted_handouts_since(old state)
  }

  var replay = state.replay(replay_id), message = state.message(id)
  if message.custody is :out(_, _) { panic("a message is in line only once") }
  replay.pace.hand_out(1)
  state.replays.put(replay_id, replay)

  message.attempts += 1
  message.custody = :out(replay_id, now + replay.lease)
  state.messages.put(id, message)
  Delivery {
    receipt: Receipt { message: id, attempt: message.attempts },
    key: message.key,
    body: state.letter(id).body,
  }
}

// Each delivery is of a stored message that has just gone out. A message goes out only from the
// line of one of this queue's replays, which is running and below its failure limit.
pub spec fn has_collected(
  after: State,
  queue: Queue,
  deliveries: [Delivery],
  before: State,
) -> Bool {
  identical(after.letters, before.letters)
    and has_same_replays(after, before)
    and every delivery in deliveries {
      is_as_stored(delivery, after) and not after.has_left_alone(delivery.receipt.message, before)
    }
    and every id: MessageId {
      after.has_left_alone(id, before)
        or (after.messages.row(id)?.custody is some(:out(holder, _))
          and has_gone_out(after, id, holder, before)
          and before.may_hand_out(holder)
          and before.replays.row(holder) is some(replay)
          and replay.queue == queue
          and before.is_in_line(id, replay.group, replay.last_place))
    }
}

spec fn is_as_stored(delivery: Delivery, state: State) -> Bool {
  state.letters.row(delivery.receipt.message)?.body == delivery.body
    and state.messages.row(delivery.receipt.message) is some(message)
    and delivery.key == message.key
    and delivery.receipt.attempt == message.attempts
}

// No consumer had the message, and now one does, on a new attempt.
spec fn has_gone_out(after: State, id: MessageId, replay: ReplayId, before: State) -> Bool {
  before.messages.row(id) is some(earlier)
    and earlier.custody is not :out(_, _)
    and is_out_for(after, id, replay)
    and after.messages.row(id) is some(later)
    and later.attempts == earlier.attempts + 1
    and later == Message { ..earlier, custody: later.custody, attempts: later.attempts }
}

pub spec fn is_out_for(state: State, id: MessageId, replay: ReplayId) -> Bool {
  state.messages.row(id)?.custody is some(:out(holder, _)) and holder == replay
}

// No replay has changed, apart from how many messages it has out.
spec fn has_same_replays(after: State, before: State) -> Bool {
  every id: ReplayId {
    match (before.replays.row(id), after.replays.row(id)) {
      (some(earlier), some(later)) => later.queue == earlier.queue
        and later.group == earlier.group
        and later.last_place == earlier.last_place
        and later.pace.plan == earlier.pace.plan
        and later.pace.status == earlier.pace.status
        and later.pace.batch == earlier.pace.batch
        and later.pace.confirmed == earlier.pace.confirmed
        and later.pace.failed == earlier.pace.failed
        and later.pace.accepted_causes == earlier.pace.accepted_causes
      (none, none) => true
      else => false
    }
  }
}
