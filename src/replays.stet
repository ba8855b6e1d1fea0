// Starts and steers replays, and keeps their counts.
import ./pace { Failure, Pace, Plan, Status }
import ./rejection { Rejection }
import ./state { Replay, State }
import ./values { GroupId, ReplayId }

pub fn start(edit state: State, group: GroupId, plan: Plan, lease: Duration) -> ReplayId {
  claim if succeeds { has_started(state, result, group, plan, old state) }
  claim if succeeds and (old state).is_valid() { state.is_valid() }
  claim if (old state).groups.row(group) is not none and (old state).has_no_open_replay(group) {
    succeeds
  }

  claim if succeeds { state.has_counted_handouts_since(old state) }

  queue = state.group(group).queue
  if state.open_replay(group) is not none { fail Rejection.replaying }

  id = state.new_replay_id()
  state.replays.insert(id, Replay {
    queue,
    group,
    last_place: state.last_place,
    lease,
    pace: Pace(plan),
  })

  finish_if_done(edit state, group)
  id
}

// The new replay is the group's only open one, and begins with its sample. No other has changed.
pub spec fn has_started(
  after: State,
  id: ReplayId,
  group: GroupId,
  plan: Plan,
  before: State,
) -> Bool {
  before.has_no_open_replay(group)
    and before.replays.row(id) is none
    and after.replays.row(id) is some(replay)
    and replay.group == group
    and before.groups.row(group)?.queue == replay.queue
    and replay.last_place == before.last_place
    and replay.pace.plan == plan
    and replay.pace.batch == plan.sample
    and replay.pace.confirmed == 0
    and every other: ReplayId {
      other == id or identical(after.replays.row(other), before.replays.row(other))
    }
}

pub fn pause(edit state: State, id: ReplayId) {
  claim if succeeds { has_steered(state, id, :paused, old state) }

  if not state.replays.update(id, replay => replay.pace.pause()) { fail Rejection.missing }
}

// From now on, a failure that's filed under one of the accepted groups doesn't pause the replay.
pub fn resume(edit state: State, id: ReplayId, accept: [GroupId]) {
  claim if succeeds { has_steered(state, id, :running, old state) }

  var replay = state.replay(id)
  replay.pace.resume(accept)
  for group in accept {
    if state.group(group).queue != replay.queue { fail Rejection.missing }
  }

  state.replays.put(id, replay)
}

// Consumers can still answer for the messages that they hold.
pub fn cancel(edit state: State, id: ReplayId) {
  claim if succeeds { has_steered(state, id, :canceled, old state) }

  if not state.replays.update(id, replay => replay.pace.cancel()) { fail Rejection.missing }
}

// The replay hadn't ended, and now has this status, with the same counts. No other has changed.
pub spec fn has_steered(after: State, id: ReplayId, status: Status, before: State) -> Bool {
  before.replays.row(id) is some(earlier)
    and earlier.pace.status is :running | :paused
    and after.replays.row(id) is some(later)
    and identical(later, Replay { ..earlier, pace: later.pace })
    and later.pace.status == status
    and later.pace.plan == earlier.pace.plan
    and later.pace.out == earlier.pace.out
    and later.pace.batch == earlier.pace.batch
    and later.pace.confirmed == earlier.pace.confirmed
    and later.pace.failed == earlier.pace.failed
    and (status is :running or later.pace.accepted_causes == earlier.pace.accepted_causes)
    and after.replays.differs_only_at(before.replays, id)
    and identical(after.messages, before.messages)
}

// ## Counting answers

// The replay has counted this many more successes and failures. Only a success enlarges its batch.
// It hasn't been resumed, and has accepted no cause.
pub spec fn has_counted(
  after: State,
  id: ReplayId,
  confirmed: Int,
  failed: Int,
  before: State,
) -> Bool {
  if before.replays.row(id) is some(earlier) {
    after.replays.row(id) is some(later)
      and later.pace.confirmed == earlier.pace.confirmed + confirmed
      and later.pace.failed == earlier.pace.failed + failed
      and (confirmed > 0 or later.pace.batch <= earlier.pace.batch)
      and later.pace.accepted_causes == earlier.pace.accepted_causes
      and (later.pace.status is not :running or earlier.pace.status is :running)
  } else {
    after.replays.row(id) is none
  }
}

pub spec fn is_running(state: State, id: ReplayId) -> Bool {
  state.replays.row(id)?.pace.status is some(:running)
}

pub fn count_failure(edit state: State, id: ReplayId, failure: Failure) {
  var replay = state.replay(id)
  replay.pace.count_failure(failure)
  if failure is :error(group) { replay.causes.increment(group) }
  state.replays.put(id, replay)
}

// Call this whenever a message of the group has been answered for, or has left its line.
pub fn finish_if_done(edit state: State, group: GroupId) {
  id = state.open_replay(group) else return
  var replay = state.replay(id)
  if state.left_to_replay(replay).limit(1).count() > 0 { return }
  replay.pace.finish_if_idle()
  state.replays.put(id, replay)
}
