// How fast a replay may go: the size of its batches, and when it pauses or stops. Other modules
// can't write a Pace's fields.
import server/store
import ./rejection { Rejection }
import ./values { GroupId }

pub type BatchSize = Int where 1 <= it <= 10_000
pub type FailureLimit = Int where it >= 1

// What the engineer chose when starting the replay.
pub data Plan { sample: BatchSize, max_batch: BatchSize, failure_limit: FailureLimit }
  where sample <= max_batch

pub type Status =
  | running
  | paused  // by a fresh failure or by an engineer
  | halted  // The failure limit was reached.
  | canceled
  | finished  // Every message has been tried.

pub fn Status.has_ended(self) -> Bool { self is :halted | :canceled | :finished }

// A consumer reported an error that was filed under this group, or didn't answer in time.
pub type Failure = error(GroupId) | silence

pub type Pace {
  pub readonly plan: Plan,
  pub readonly status: Status = :running,
  pub readonly batch: BatchSize,
  pub readonly out: Size = 0,  // Messages of this batch that consumers haven't answered for.
  pub readonly confirmed: Size = 0,
  pub readonly failed: Size = 0,
  pub readonly accepted_causes: List<GroupId> = [],  // Failures under these don't pause it.
  batch_confirmed: Size = 0,
  batch_has_failure: Bool = false,
}
  // A replay that has reached its failure limit has ended.
  claim if @failed >= @plan.failure_limit { @status is :halted | :canceled }
  claim if @status is :finished { @out == 0 }
  claim @plan.sample <= @batch <= @plan.max_batch
  claim @out + @batch_confirmed <= @batch
  // Beyond the sample, a replay never risks more messages than have already succeeded.
  claim @batch + @batch_confirmed <= @plan.sample + @confirmed
  // It never waits for a batch that has nothing left to wait for.
  claim if @out == 0 { not @batch_has_failure and @batch_confirmed < @batch }

pub Pace is store.Row

pub fn Pace.new(plan: Plan) -> Pace {
  claim result.room() == plan.sample

  Pace { plan, batch: plan.sample }
}

// How many more messages may be handed out now.
pub fn Pace.room(self) -> Size {
  claim if @status is not :running or @failed >= @plan.failure_limit { result == 0 }
  claim @out + result <= min(@plan.max_batch, @plan.sample + @confirmed)
  claim if @status is :running and @out == 0 { result > 0 }

  if @status is not :running or @batch_has_failure { return 0 }
  @batch - @batch_confirmed - @out
}

pub fn Pace.hand_out(edit self, count: Size) {
  require count <= @room()

  @out += count
}

// The next batch is twice as large once the whole of this one has been confirmed.
pub fn Pace.confirm(edit self) {
  require @out > 0

  spec completes_batch = not old @batch_has_failure and old @batch_confirmed + 1 == old @batch
  claim if completes_batch {
    @batch == min(2 * old @batch, @plan.max_batch)
  } else {
    @batch <= old @batch
  }

  @out -= 1
  @confirmed += 1
  @batch_confirmed += 1
  if @out == 0 and (@batch_has_failure or @batch_confirmed == @batch) {
    @batch = if @batch_has_failure { @plan.sample } else { min(2 * @batch, @plan.max_batch) }
    @batch_confirmed = 0
    @batch_has_failure = false
  }
}

// A failure cuts its batch short, and the next one is a sample again.
pub fn Pace.count_failure(edit self, failure: Failure) {
  require @out > 0

  claim @failed == old @failed + 1 and @batch <= old @batch
  claim if (old self).is_fresh(failure) { @status is not :running }

  is_fresh = @is_fresh(failure)
  @out -= 1
  @failed += 1
  @batch_has_failure = @out > 0
  if @out == 0 {
    @batch = @plan.sample
    @batch_confirmed = 0
  }

  if @status.has_ended() { return }
  if @failed >= @plan.failure_limit { @status = :halted } else if is_fresh { @status = :paused }
}

fn Pace.is_fresh(self, failure: Failure) -> Bool {
  claim result == not any group in @accepted_causes { failure == :error(group) }

  match failure {
    :error(group) => not @accepted_causes.has(group)
    :silence => true
  }
}

pub fn Pace.pause(edit self) {
  if @status.has_ended() { fail Rejection.ended }
  @status = :paused
}

pub fn Pace.resume(edit self, accept: [GroupId]) {
  claim self == Pace { ..old self, status: @status, accepted_causes: @accepted_causes }

  // It accepts no cause that the engineer didn't name.
  claim every group in @accepted_causes { (old @accepted_causes).has(group) or accept.has(group) }

  if @status.has_ended() { fail Rejection.ended }
  for group in accept { @accepted_causes.push_unique(group) }
  @status = :running
}

pub fn Pace.cancel(edit self) {
  if @status.has_ended() { fail Rejection.ended }
  @status = :canceled
}

// Call this when no message is left to hand out.
pub fn Pace.finish_if_idle(edit self) {
  if @out == 0 and not @status.has_ended() { @status = :finished }
}
