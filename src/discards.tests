import ./client { deposit_request, fail_request, fields }
import ./desk { Desk }

test "a discard is recorded with who, when and why" {
  var desk = Desk {}
  desk.deposit_many(3, "bad address")
  expect desk.send("DISCARD MESSAGE 2 a  test order") == "OK discard=1 messages=1"
  expect desk.send("DISCARD GROUP 1 refunded by hand") == "OK discard=2 messages=2"
  expect desk.send("QUEUES") == "OK 0"

  at = "at=1970-01-01T00:00:00.000Z"
  expect desk.send("SHOW 2") == "OK message=2 queue=orders key=2 state=discarded {at} discard=1"
  expect desk.send("DISCARDS") == """
    OK 2
    discard=2 queue=orders group=1 messages=2 {at} by=ann reason=refunded by hand\tcause=bad address
    discard=1 queue=orders group=1 messages=1 {at} by=ann reason=a test order\tcause=bad address
    """
  expect desk.send("DISCARDS 2").starts_with("OK 1\ndiscard=1 ")
  expect desk.send("DISCARDED 2").lines()[1..].map(line => fields(line, "key")) == ["1", "3"]
  expect desk.send("DISCARDED 2 1").starts_with("OK 1\nmessage=3 ")
}

test "a discard needs a reason, and something to discard" {
  var desk = Desk {}
  desk.deposit_many(1, "oops")
  for request in [
    "DISCARD MESSAGE 1",
    "DISCARD GROUP 1 ",
    "DISCARD 1 why",
    "DISCARD GROUP 1 \u{1b}",
  ] {
    expect desk.send(request) == "ERR arguments"
  }

  for request in ["DISCARD MESSAGE 2 why", "DISCARD GROUP 2 why", "DISCARDED 1"] {
    expect desk.send(request) == "ERR missing"
  }

  expect desk.send("DISCARDS") == "OK 0"
}

test "a message can't be discarded while a consumer has it" {
  var desk = Desk {}
  desk.deposit_many(3, "oops")
  _ = desk.send("REPLAY 1")
  expect desk.collect(1) == ["1.1"]
  expect desk.send("DISCARD MESSAGE 1 why") == "ERR out"
  expect desk.send("DISCARD GROUP 1 why") == "ERR replaying"
  _ = desk.send("CANCEL 1")
  expect desk.send("DISCARD GROUP 1 why") == "OK discard=1 messages=2"
  expect desk.send("DISCARD GROUP 1 why") == "ERR out"

  desk.wait(5m)
  expect desk.send("DISCARD GROUP 1 why") == "OK discard=2 messages=1"
  expect desk.send("CONFIRM 1.1") == "ERR stale"
}

test "a replay finishes if its last message is discarded" {
  var desk = Desk {}
  desk.deposit_many(1, "oops")
  _ = desk.send("REPLAY 1")
  _ = desk.send("DISCARD MESSAGE 1 why")
  expect desk.status("status") == "finished"
}

test "a large group goes in steps, which spare a message that arrives meanwhile" {
  var desk = Desk {}
  desk.deposit_many(1_001, "oops")
  begun = begin_sweep(edit desk.state, GroupId(1), "why", "ann", desk.now)
  expect desk.sweep_step(begun) == :removed(100)
  desk.deposit_many(1, "oops")
  for count in List.filled(9, 100) + [1] { expect desk.sweep_step(begun) == :removed(count) }

  expect desk.sweep_step(begun) == :done
  expect desk.send("MESSAGES 1").starts_with("OK 1\nmessage=1002 ")
}

// Returns a desk with one group of this many messages, whose discard has taken its first step.
fn mid_sweep(count: Int) -> (Desk, Sweep) {
  var desk = Desk {}
  desk.deposit_many(count, "oops")
  begun = begin_sweep(edit desk.state, GroupId(1), "why", "ann", desk.now)
  expect desk.sweep_step(begun) == :removed(100)
  (desk, begun)
}

test "a group's discard stops for a replay that's running or paused" {
  (start, begun) = mid_sweep(110)
  var desk = start
  expect desk.send("REPLAY 1") == "OK replay=1"
  expect desk.collect().size == 5
  expect desk.send(each("PAUSE 1", "RESUME 1")) == "OK"
  expect desk.sweep_step(begun) == :stopped(ReplayId(1))
  expect desk.status("left out") == "5 5"
}

test "a group's discard carries on past a replay that has ended, and spares what that handed out" {
  (start, begun) = mid_sweep(110)
  var desk = start
  _ = desk.send("REPLAY 1")
  expect desk.collect(2) == ["101.1", "102.1"]
  expect desk.send(fail_request("101.1", "oops")) == "OK group=1"
  _ = desk.send("CANCEL 1")
  expect desk.sweep_step(begun) == :removed(8)
  expect desk.sweep_step(begun) == :done
  expect desk.send("MESSAGES 1").lines()[1..].map(line => fields(line, "key")) == ["101", "102"]
}

test "a group's discard that has nothing left isn't stopped by a replay of later messages" {
  (start, begun) = mid_sweep(101)
  var desk = start
  desk.deposit_many(1, "oops")
  expect desk.sweep_step(begun) == :removed(1)
  expect desk.send("REPLAY 1") == "OK replay=1"
  expect desk.sweep_step(begun) == :done
}

test "a step of a group's discard takes only a few large bodies" {
  var desk = Desk {}
  for n in 0..9 {
    _ = desk.send(deposit_request("orders", "{n}", "oops", "x".repeat(1 << 20)))
  }

  begun = begin_sweep(edit desk.state, GroupId(1), "why", "ann", desk.now)
  for step in [Step.removed(8), Step.removed(1), Step.done] {
    expect desk.sweep_step(begun) == step
  }
}
