// Takes a consumer's answer for a message, which is that it succeeded or that it failed again.
import ./filing
import ./handouts { is_out_for }
import ./memory { Gauge }
import ./replays
import ./state { Message, NewError, State }
import ./values { GroupId, MessageId, Receipt, ReplayId, SentError }

// The receipt is from the last time that its message was handed out, and hasn't been used.
pub spec fn is_good(receipt: Receipt, state: State) -> Bool {
  state.messages.row(receipt.message) is some(message)
    and message.attempts == receipt.attempt
    and message.custody is :out(_, _) | :overdue
}

// A repeat succeeds too, so a consumer that missed the reply can safely try again.
pub fn confirm(edit state: State, receipt: Receipt, by: Str, now: Moment) {
  claim if succeeds { state.is_intact_since(old state) }
  claim if succeeds and (old state).is_valid() {
    state.is_valid() and state.has_filed_by_texts_since(old state)
  }

  claim if succeeds { has_confirmed(state, receipt, by, old state) }
  claim if (old state).is_valid() and is_good(receipt, old state) { succeeds }
  claim if succeeds { state.has_counted_handouts_since(old state) }

  if state.outcomes.get(receipt.message)?.ending is some(:confirmed(_)) { return }

  message = state.message_for(receipt)
  state.resolve(receipt.message, :confirmed(by), now)
  if message.custody is :out(replay_id, _) {
    var replay = state.replay(replay_id)
    replay.pace.confirm()
    state.replays.put(replay_id, replay)
  }

  replays.finish_if_done(edit state, message.group)
}

// Either the message had been confirmed already, or the receipt was good and it has now left.
pub spec fn has_confirmed(after: State, receipt: Receipt, by: Str, before: State) -> Bool {
  id = receipt.message
  after.outcomes.row(id)?.ending is some(:confirmed(name))
    and every other: MessageId { other == id or after.has_left_alone(other, before) }
    and if before.outcomes.row(id) is not none {
      identical(after, before)
    } else {
      is_good(receipt, before)
        and after.has_removed(id, before)
        and name == by
        and every replay: ReplayId {
          confirmed = if is_out_for(before, id, replay) { 1 } else { 0 }
          replays.has_counted(after, replay, confirmed, 0, before)
        }
    }
}

// Files the message under its new error, and returns the group. It goes to the back of the line,
// where no replay that has already started will reach it.
pub fn report_failure(
  edit state: State,
  receipt: Receipt,
  error: SentError,
  gauge: Gauge,
) -> GroupId {
  claim if succeeds { state.is_intact_since(old state) }
  claim if succeeds and (old state).is_valid() {
    state.is_valid() and state.has_filed_by_texts_since(old state)
  }

  claim if succeeds { has_refiled(state, receipt, error, result, old state) }
  claim if (old state).is_valid() and is_good(receipt, old state) { succeeds }
  claim if succeeds { state.has_counted_handouts_since(old state) }

  message = state.message_for(receipt)
  kept = values.shortened(error)
  group = filing.group_for(edit state, message.queue, error, kept, :failure(gauge))
  place = state.new_place()
  state.messages.put(receipt.message, Message { ..message, group, place, custody: :waiting })
  state.new_errors.put(receipt.message, NewError { error: kept })
  state.remove_group_if_empty(message.group)
  if message.custody is :out(replay_id, _) {
    replays.count_failure(edit state, replay_id, :error(group))
  }

  replays.finish_if_done(edit state, message.group)
  group
}

// The message is waiting in the group for its error, and the replay that had it out has counted one
// failure. That replay isn't running, unless its engineer had accepted this cause.
pub spec fn has_refiled(
  after: State,
  receipt: Receipt,
  error: SentError,
  group: GroupId,
  before: State,
) -> Bool {
  id = receipt.message
  is_good(receipt, before)
    and after.messages.row(id) is some(message)
    and message.group == group
    and message.custody is :waiting
    and after.new_errors.row(id) is some(latest)
    and filing.is_group_for(after, group, message.queue, error, latest.error)
    and values.is_kept_of(latest.error, error)
    and every other: MessageId { other == id or after.has_left_alone(other, before) }
    and every replay: ReplayId {
      if is_out_for(before, id, replay) {
        before.replays.row(replay) is some(earlier)
          and replays.has_counted(after, replay, 0, 1, before)
          and (earlier.pace.accepted_causes.has(group) or not replays.is_running(after, replay))
      } else {
        replays.has_counted(after, replay, 0, 0, before)
      }
    }
}
