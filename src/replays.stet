// Starts replays, hands their messages out, and takes the consumers' answers.
import ./pace { BatchSize, Pace, Plan }
import ./rejection { Rejection }
import ./state { Replay, State }
import ./values { Body, GroupId, MessageId, MessageKey, Queue, Receipt, ReplayId }

// One COLLECT stops taking messages once their bodies add up to this.
const max_collected_bytes = 4 << 20

pub data Delivery { receipt: Receipt, key: MessageKey, body: Body }

pub fn start(edit state: State, group: GroupId, plan: Plan) -> ReplayId {
  queue = state.group(group).queue
  if state.open_replay(group) is not none { fail Rejection.replaying }

  id = state.new_replay_id()
  state.replays.insert(id, Replay { queue, group, last_place: state.last_place, pace: Pace(plan) })
  finish_if_done(edit state, id)
  id
}

// Hands out up to `count` messages from the queue's running replays, oldest replay first.
pub fn collect(edit state: State, queue: Queue, count: BatchSize) -> List<Delivery> {
  var deliveries = List<Delivery>(), bytes = 0
  for replay_id in state.replays.all_with_key(it => it.running, queue).keys() {
    var replay = state.replay(replay_id)
    wanted = min(replay.pace.room(), count - deliveries.size)
    for id in state.left_to_replay(replay).limit(wanted).keys() {
      if bytes >= max_collected_bytes { break }
      delivery = hand_out(edit state, id, replay_id)
      bytes += delivery.body.size
      deliveries.push(delivery)
    }
  }

  deliveries
}

fn hand_out(edit state: State, id: MessageId, replay_id: ReplayId) -> Delivery {
  var replay = state.replay(replay_id), message = state.message(id)
  replay.pace.hand_out(1)
  state.replays.put(replay_id, replay)

  message.attempts += 1
  message.custody = :out(replay_id)
  state.messages.put(id, message)
  Delivery {
    receipt: Receipt { message: id, attempt: message.attempts },
    key: message.key,
    body: state.letter(id).body,
  }
}

// A repeat succeeds too, so a consumer that missed the reply can safely try again.
pub fn confirm(edit state: State, receipt: Receipt, by: Str, now: Moment) {
  if state.outcomes.get(receipt.message)?.ending is some(:confirmed(_)) { return }

  message = state.message_for(receipt)
  state.resolve(receipt.message, :confirmed(by), now)
  if message.custody is :out(replay_id) {
    _ = state.replays.update(replay_id, replay => replay.pace.confirm())
    finish_if_done(edit state, replay_id)
  }
}

fn finish_if_done(edit state: State, id: ReplayId) {
  var replay = state.replay(id)
  if state.left_to_replay(replay).limit(1).count() > 0 { return }
  replay.pace.finish_if_idle()
  state.replays.put(id, replay)
}
