// Gives a consumer more time when it asks, and takes messages back from those that don't answer.
import tasks
import server/rules
import ./answers
import ./handouts { is_out_for }
import ./rejection { Rejection }
import ./replays
import ./state { Message, State, database, max_messages_per_change }
import ./values { MessageId, Receipt, ReplayId }

// Starts the message's lease again, and returns its length. It's too late for an overdue message,
// whose failure has been counted.
pub fn extend(edit state: State, receipt: Receipt, now: Moment) -> Duration {
  claim if succeeds { has_extended(state, receipt, result, now, old state) }
  claim if (old state).is_valid()
      and answers.is_good(receipt, old state)
      and (old state).messages.row(receipt.message)?.custody is some(:out(_, _)) {
    succeeds
  }

  claim if succeeds { state.has_counted_handouts_since(old state) }

  message = state.message_for(receipt)
  :out(replay_id, _) = message.custody else fail Rejection.stale
  lease = state.replay(replay_id).lease
  state.messages.put(receipt.message, Message { ..message, custody: :out(replay_id, now + lease) })
  lease
}

// The message is still out under this receipt, for its replay's whole lease from now. Nothing else
// has changed.
pub spec fn has_extended(
  after: State,
  receipt: Receipt,
  lease: Duration,
  now: Moment,
  before: State,
) -> Bool {
  id = receipt.message
  before.messages.row(id) is some(earlier)
    and earlier.attempts == receipt.attempt
    and earlier.custody is :out(replay, _)
    and before.replays.row(replay)?.lease == lease
    and after.messages.row(id) == Message { ..earlier, custody: :out(replay, now + lease) }
    and after.messages.differs_only_at(before.messages, id)
    and after.differs_only_in_messages(before)
}

// ## Taking messages back

// Runs until the server stops.
pub fn watch() {
  while tasks.sleep(1s) is :woke {
    // The messages stay out, so the next round tries them again.
    take_back_all() catch e { Log.line("can't take back overdue messages: {e}") }
  }
}

fn take_back_all() {
  while not overdue(database.state(), Clock.now()).is_empty() {
    database.change(rules.no_caller(), (state, tx) => {
      tx.allow_when_full()
      take_back_overdue(edit state, tx.now)
    })
  }
}

// Returns the first few of the messages whose consumers have run out of time.
fn overdue(state: State, now: Moment) -> List<MessageId> {
  claim every id in result { is_past_deadline(state, id, now) }
  claim if result.size < max_messages_per_change {
    every id: MessageId {
      if is_past_deadline(state, id, now) { result.has(id) }
    }
  }

  state.messages.all_by(it => it.deadline).through(now).limit(max_messages_per_change).keys()
}

spec fn is_past_deadline(state: State, id: MessageId, now: Moment) -> Bool {
  state.messages.row(id)?.custody is some(:out(_, deadline)) and deadline <= now
}

// Silence counts as a failure, since the message may be what crashed its consumer.
pub fn take_back_overdue(edit state: State, now: Moment) {
  claim if succeeds { state.is_intact_since(old state) }
  claim if succeeds { has_taken_back(state, overdue(old state, now), old state) }
  claim if succeeds { state.has_counted_handouts_since(old state) }

  ids = overdue(state, now)
  for done, id in ids {
    invariant has_taken_back(state, ids[..done], old state)
    invariant state.last_place >= old state.last_place
    invariant state.has_counted_handouts_since(old state)

    take_back(edit state, id)
  }
}

fn take_back(edit state: State, id: MessageId) {
  claim if succeeds {
    (old state).messages.row(id) is some(earlier)
      and earlier.custody is :out(holder, _)
      and state.messages.row(id)
        == Message { ..earlier, place: state.last_place, custody: :overdue }
      and state.messages.differs_only_at(old state.messages, id)
      and state.last_place > old state.last_place
      and (old state).replays.row(holder) is not none
      and not replays.is_running(state, holder)
      and every replay: ReplayId {
        replays.has_counted(state, replay, 0, if replay == holder { 1 } else { 0 }, old state)
          and if replays.is_running(state, replay) { replays.is_running(old state, replay) }
      }
  }

  message = state.message(id)
  :out(replay_id, _) = message.custody else panic("only a message that's out has a deadline")
  place = state.new_place()
  state.messages.put(id, Message { ..message, place, custody: :overdue })
  replays.count_failure(edit state, replay_id, :silence)
  replays.finish_if_done(edit state, message.group)
}

// Just these messages are back in their groups' lines. Each counts as one failure of the replay
// that had it out, which isn't running.
spec fn has_taken_back(after: State, ids: [MessageId], before: State) -> Bool {
  identical(after.letters, before.letters)
    and identical(after.groups, before.groups)
    and every id: MessageId { ids.has(id) or after.has_left_alone(id, before) }
    and every id in ids {
      before.messages.row(id) is some(earlier)
        and earlier.custody is :out(replay, _)
        and after.messages.row(id) is some(later)
        and later == Message { ..earlier, place: later.place, custody: :overdue }
        and before.replays.row(replay) is not none
        and not replays.is_running(after, replay)
    }
    and every replay: ReplayId {
      replays.has_counted(after, replay, 0, ids.count(id => is_out_for(before, id, replay)), before)
    }
}
