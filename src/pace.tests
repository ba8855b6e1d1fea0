const plan = Plan { sample: 2, max_batch: 10, failure_limit: 3 }
const cause: Failure = :error(GroupId(7))

// Hands out and confirms a whole batch, and returns its size.
fn Pace.pass_batch(edit self) -> Size {
  size = @room()
  @hand_out(size)
  for _ in 0..size {
    expect @room() == 0
    @confirm()
  }

  size
}

test "batches double, up to the largest allowed" {
  var pace = Pace(plan)
  for size in [2, 4, 8, 10, 10] { expect pace.pass_batch() == size }
}

test "a batch that's collected one at a time is still one batch" {
  var pace = Pace(plan)
  for room in [2, 1, 4, 3, 2, 1, 8] {
    expect pace.room() == room
    pace.hand_out(1)
    pace.confirm()
  }
}

test "a failure pauses, and after resuming the rest of its batch comes back before a new sample" {
  var pace = Pace(plan)
  _ = pace.pass_batch()
  pace.hand_out(2)
  pace.count_failure(cause)
  expect pace.status == :paused

  pace.resume([])
  expect pace.room() == 0
  pace.confirm()
  expect pace.room() == 2
}

test "an accepted cause doesn't pause, but counts toward the limit" {
  var pace = Pace(plan)
  pace.resume([GroupId(7)])
  for status in [Status.running, Status.running, Status.halted] {
    pace.hand_out(1)
    pace.count_failure(cause)
    expect pace.status == status
  }

  expect pace.resume([]) fails :ended
  expect pace.room() == 0
}

test "other causes still pause" {
  var pace = Pace(plan)
  pace.resume([GroupId(8)])
  pace.hand_out(1)
  pace.count_failure(each(cause, Failure.silence))
  expect pace.status == :paused
}
