// Throws messages away, and records who did so and why.
import ./rejection { Rejection }
import ./replays
import ./state { Discard, Place, State, max_messages_per_change }
import ./values { DiscardId, GroupId, MessageId, Reason, ReplayId }

// One step of a group's discard stops once its letters add up to this.
pub const max_swept_bytes = 8 << 20

// A group's discard that has begun. It covers the messages that were in line when it did.
pub type Sweep { pub readonly discard: DiscardId, last_place: Place }

// What one step of a group's discard did.
pub type Step = removed(count: Size) | done | stopped(by: ReplayId)

pub fn discard_message(
  edit state: State,
  id: MessageId,
  reason: Reason,
  by: Str,
  now: Moment,
) -> DiscardId {
  claim if succeeds { state.is_intact_since(old state) }
  claim if succeeds and (old state).is_valid() {
    state.is_valid() and state.has_filed_by_texts_since(old state)
  }

  claim if succeeds { state.has_counted_handouts_since(old state) }
  claim if succeeds {
    state.has_discarded(id, result, old state)
      and has_recorded(state, result, reason, by, now, old state)
      and every other: MessageId { other == id or state.has_left_alone(other, old state) }
      and every replay: ReplayId { replays.has_counted(state, replay, 0, 0, old state) }
  }

  claim if (old state).is_valid()
      and (old state).messages.row(id)?.custody is some(:waiting | :overdue) {
    succeeds
  }

  message = state.message(id)
  if message.custody is :out(_, _) { fail Rejection.out }

  discard = record(edit state, message.group, reason, by, now)
  state.resolve(id, :discarded(discard), now)
  replays.finish_if_done(edit state, message.group)
  discard
}

// Records the discard of a group. Take the Sweep's steps next, until it's done or stopped.
pub fn begin_sweep(
  edit state: State,
  group: GroupId,
  reason: Reason,
  by: Str,
  now: Moment,
) -> Sweep {
  claim if succeeds { state.is_intact_since(old state) }
  claim if succeeds {
    has_recorded(state, result.discard, reason, by, now, old state)
      and state.discards.row(result.discard)?.group == group
      and result.last_place == state.last_place
      and state.has_no_open_replay(group)
      and every id: MessageId { state.has_left_alone(id, old state) }
  }

  if not state.groups.has(group) { fail Rejection.missing }
  if state.open_replay(group) is not none { fail Rejection.replaying }
  if state.line(group, state.last_place).count() == 0 { fail Rejection.out }

  Sweep { discard: record(edit state, group, reason, by, now), last_place: state.last_place }
}

// Discards some more of the messages. A replay may have started since the last step, and then the
// discard gives way, since it's the one that can't be undone.
pub fn Sweep.step(self, edit state: State, now: Moment) -> Step {
  claim if succeeds { state.is_intact_since(old state) }
  claim if succeeds and (old state).is_valid() {
    state.is_valid() and state.has_filed_by_texts_since(old state)
  }

  claim if succeeds { has_only_swept(state, self, old state) }
  claim if succeeds { state.has_counted_handouts_since(old state) }
  claim if succeeds and result is :removed(count) {
    count > 0 and state.messages.size() == old state.messages.size() - count
  }

  group = state.discards.get(@discard)?.group else panic("a discard's record is kept")
  ids = state.front_of_line(group, @last_place, max_messages_per_change)
  if ids.is_empty() { return :done }
  if state.open_replay(group) is some(replay) { return :stopped(replay) }

  var count: Size = 0, bytes = 0
  for id in ids {
    invariant state.is_intact_since(old state)
    invariant has_only_swept(state, self, old state)

    if bytes >= max_swept_bytes { break }
    letter = state.letter(id)
    bytes += letter.body.size + letter.error.size
    state.resolve(id, :discarded(@discard), now)
    count += 1
  }

  :removed(count)
}

// The message is in the discard's group, isn't with a consumer, and was in line when that began.
spec fn Sweep.covers(self, id: MessageId, state: State) -> Bool {
  state.discards.row(@discard) is some(discard) and state.is_in_line(id, discard.group, @last_place)
}

spec fn has_only_swept(after: State, begun: Sweep, before: State) -> Bool {
  identical(after.replays, before.replays)
    and identical(after.discards, before.discards)
    and after.has_only_removed_empty_groups(before)
    and every id: MessageId {
      after.has_left_alone(id, before)
        or (begun.covers(id, before)
          and after.has_discarded(id, begun.discard, before)
          and after.new_errors.row(id) is none
          and before.messages.row(id) is some(message)
          and before.has_no_open_replay(message.group))
    }
}

// The record is a new one, and says who, when and why.
pub spec fn has_recorded(
  after: State,
  id: DiscardId,
  reason: Reason,
  by: Str,
  now: Moment,
  before: State,
) -> Bool {
  before.discards.row(id) is none
    and after.discards.row(id) is some(discard)
    and discard.reason == reason
    and discard.by == by
    and discard.at == now
}

fn record(edit state: State, group_id: GroupId, reason: Reason, by: Str, now: Moment) -> DiscardId {
  group = state.group(group_id)
  id = state.new_discard_id()
  state.discards.insert(id, Discard {
    queue: group.queue,
    group: group_id,
    cause: group.cause(),
    reason,
    by,
    at: now,
  })

  id
}
