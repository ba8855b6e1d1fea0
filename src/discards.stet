// Throws messages away, and records who did so and why.
import ./rejection { Rejection }
import ./replays
import ./state { Discard, Place, State, max_messages_per_change }
import ./values { DiscardId, GroupId, MessageId, Reason, ReplayId }

// One step of a group's discard stops once its letters add up to this.
const max_bytes_per_step = 8 << 20

// A group's discard that has begun. It covers the messages that were in line when it did.
pub data Sweep { discard: DiscardId, group: GroupId, last_place: Place }

// What one step of a group's discard did.
pub type Step = removed(count: Size) | done | stopped(by: ReplayId)

pub fn discard_message(
  edit state: State,
  id: MessageId,
  reason: Reason,
  by: Str,
  now: Moment,
) -> DiscardId {
  claim if succeeds { state.is_intact_since(old state) }
  claim if succeeds {
    every other: MessageId {
      if state.has_removed(other, old state) { other == id }
    }
  }

  message = state.message(id)
  if message.custody is :out(_, _) { fail Rejection.out }

  discard = record(edit state, message.group, reason, by, now)
  state.resolve(id, :discarded(discard), now)
  replays.finish_if_done(edit state, message.group)
  discard
}

// Records the discard of a group. Call `sweep` next, until it's done or stopped.
pub fn begin_sweep(
  edit state: State,
  group: GroupId,
  reason: Reason,
  by: Str,
  now: Moment,
) -> Sweep {
  claim if succeeds { state.is_intact_since(old state) }

  if not state.groups.has(group) { fail Rejection.missing }
  if state.open_replay(group) is not none { fail Rejection.replaying }
  if state.line(group, state.last_place).count() == 0 { fail Rejection.out }

  Sweep { discard: record(edit state, group, reason, by, now), group, last_place: state.last_place }
}

// Discards some more of the messages. A replay may have started since the last step, and then the
// discard gives way, since it's the one that can't be undone.
pub fn sweep(edit state: State, begun: Sweep, now: Moment) -> Step {
  claim if succeeds { state.is_intact_since(old state) }

  ids = state.line(begun.group, begun.last_place).limit(max_messages_per_change).keys()
  if ids.is_empty() { return :done }
  if state.open_replay(begun.group) is some(replay) { return :stopped(replay) }

  var count: Size = 0, bytes = 0
  for id in ids {
    invariant state.is_intact_since(old state)

    if bytes >= max_bytes_per_step { break }
    letter = state.letter(id)
    bytes += letter.body.size + letter.error.size
    state.resolve(id, :discarded(begun.discard), now)
    count += 1
  }

  :removed(count)
}

fn record(edit state: State, group_id: GroupId, reason: Reason, by: Str, now: Moment) -> DiscardId {
  group = state.group(group_id)
  id = state.new_discard_id()
  state.discards.insert(id, Discard {
    queue: group.queue,
    group: group_id,
    cause: group.cause(),
    reason,
    by,
    at: now,
  })

  id
}
