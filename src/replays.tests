import ./client { deposit_request, fail_request }
import ./desk { Desk }

// Returns a desk on which replay 1 has just been started, for a group of `count` messages.
fn replaying(count: Int, options: Str) -> Desk {
  var desk = Desk {}
  desk.deposit_many(count, "timeout")
  expect desk.collect() == []
  expect desk.send("REPLAY 1 {options}") == "OK replay=1"
  desk
}

test "a replay hands out a sample, and then larger batches until its group is empty" {
  var desk = replaying(100, "max_batch=30")
  for size in [5, 10, 20, 30, 30, 5, 0] { expect desk.pass_batch() == size }
  expect desk.send("STATUS 1").starts_with(
    "OK replay=1 queue=orders group=1 status=finished batch=30 left=0 out=0 confirmed=100"
  )
  expect desk.send("QUEUES") == "OK 0"
  expect desk.send("SHOW 7")
    == "OK message=7 queue=orders key=7 state=confirmed at=1970-01-01T00:00:00.000Z by=ann"
}

test "consumers share a batch, and the next waits for all of it" {
  var desk = replaying(10, "sample=3")
  expect desk.send("COLLECT orders 2")
    == "OK 2\nreceipt=1.1 key=1 body_size=9\nbody of 1\nreceipt=2.1 key=2 body_size=9\nbody of 2"
  expect desk.send("COLLECT mail 2") == "OK 0"
  expect desk.collect() == ["3.1"]
  for receipt in ["3.1", "1.1", "2.1"] {
    expect desk.collect() == []
    expect desk.send("CONFIRM {receipt}") == "OK"
  }

  expect desk.collect().size == 6
}

test "only a message that was handed out can be confirmed, and a repeat counts once" {
  var desk = replaying(3, "sample=2")
  expect desk.collect(1) == ["1.1"]
  for receipt in ["1.0", "1.2", "2.0", "2.1", "9.1"] {
    expect desk.send("CONFIRM {receipt}") == "ERR stale"
  }

  for _ in 0..2 { expect desk.send("CONFIRM 1.1") == "OK" }
  expect desk.status("confirmed left") == "1 2"
}

test "a discarded message's key makes a new one, and only that one's CONFIRM can be repeated" {
  var desk = Desk {}
  _ = desk.send(deposit_request("orders", "k", "oops", "a"))
  expect desk.send("DISCARD MESSAGE 1 why") == "OK discard=1 messages=1"
  expect desk.send(deposit_request("orders", "k", "oops", "b")) == "OK message=2 group=2"
  expect desk.send("REPLAY 2") == "OK replay=1"
  expect desk.send("COLLECT orders 10") == "OK 1\nreceipt=2.1 key=k body_size=1\nb"
  for receipt in ["2.1", "2.9"] { expect desk.send("CONFIRM {receipt}") == "OK" }
  expect desk.send("CONFIRM 1.1") == "ERR stale"
  expect desk.status("confirmed") == "1"
}

test "a replay leaves alone other groups, and messages that arrive after it starts" {
  var desk = replaying(2, "")
  desk.deposit_many(1, "timeout")
  desk.deposit_many(1, "refused")
  expect desk.send("REPLAY 1") == "ERR replaying"
  expect desk.pass_batch() == 2
  expect desk.status("status") == "finished"

  expect desk.send("REPLAY 2") == "OK replay=2"
  expect desk.send("REPLAY 1") == "OK replay=3"
  expect desk.collect(1) == ["4.1"]
  expect desk.collect(1) == ["3.1"]
}

test "large bodies are handed out a few at a time" {
  var desk = Desk {}
  for n in 0..6 {
    _ = desk.send(deposit_request("orders", "{n}", "oops", "x".repeat(1 << 20)))
  }

  _ = desk.send("REPLAY 1 sample=6")
  expect desk.collect().size == 4
  expect desk.collect().size == 2
}

test "a bad plan is rejected" {
  var desk = Desk {}
  expect desk.send("REPLAY 1") == "ERR missing"
  for plan in [
    "sample=0",
    "sample=9 max_batch=8",
    "max_batch=10001",
    "failure_limit=0",
    "lease=0",
    "lease=86401",
    "fast",
  ] {
    expect desk.send("REPLAY 1 {plan}") == "ERR arguments"
  }
}

test "the default sample has to fit max_batch, and an option's last value counts" {
  var desk = Desk {}
  desk.deposit_many(3, "oops")
  expect desk.send("REPLAY 1 max_batch=3") == "ERR arguments"
  expect desk.send("REPLAY 1 sample=9 sample=2") == "OK replay=1"
  expect desk.collect(10) == ["1.1", "2.1"]
}

test "a failure pauses the replay, and is filed under its new cause" {
  var desk = replaying(10, "")
  expect desk.collect(2) == ["1.1", "2.1"]
  expect desk.send(fail_request("1.1", "user ann not found")) == "OK group=2"
  expect desk.collect() == []
  expect desk.send(fail_request("2.1", "user bo not found")) == "OK group=2"
  expect desk.status("status left out failed causes accepted") == "paused 8 0 2 2:2 none"
  expect desk.send("GROUPS orders")
    .ends_with("\ngroup=2 messages=2 replay=none cause=user <*> not found")
  expect desk.send("SHOW 1").ends_with("\nuser ann not found\nbody of 1")

  expect desk.send("RESUME 1") == "OK"
  expect desk.collect() == ["3.1", "4.1", "5.1", "6.1", "7.1"]
}

test "a message that fails in the same way stays in its group, for a later replay" {
  var desk = replaying(2, "sample=1")
  expect desk.collect() == ["1.1"]
  expect desk.send(fail_request("1.1", "timeout")) == "OK group=1"
  expect desk.send(fail_request("1.1", "timeout")) == "ERR stale"
  expect desk.send("CONFIRM 1.1") == "ERR stale"
  expect desk.send("RESUME 1") == "OK"
  expect desk.pass_batch() == 1
  expect desk.status("status confirmed failed") == "finished 1 1"

  expect desk.send("REPLAY 1") == "OK replay=2"
  expect desk.collect() == ["1.2"]
  expect desk.send("CONFIRM 1.1") == "ERR stale"
}

test "a group goes once its last message has moved to another" {
  var desk = replaying(1, "")
  expect desk.send(fail_request(desk.collect()[0], "refused")) == "OK group=2"
  expect desk.send("GROUPS orders") == "OK 1\ngroup=2 messages=1 replay=none cause=refused"
}

test "at its failure limit a replay ends, but still takes the answers that it's owed" {
  var desk = replaying(20, "failure_limit=2")
  _ = desk.collect(4)
  for receipt in ["1.1", "2.1"] { _ = desk.send(fail_request(receipt, "refused")) }
  expect desk.status("status") == "halted"
  for command in ["RESUME 1", "RESUME 1 accept=2", "PAUSE 1", "CANCEL 1"] {
    expect desk.send(command) == "ERR ended"
  }

  expect desk.send("CONFIRM 3.1") == "OK"
  expect desk.send(fail_request("4.1", "refused")) == "OK group=2"
  expect desk.collect() == []
  expect desk.status("status left out confirmed failed") == "halted 16 0 1 3"
}

test "an engineer can accept a cause, so that it doesn't pause the replay again" {
  var desk = replaying(20, "sample=1")
  _ = desk.send(fail_request(desk.collect()[0], "bad address"))
  expect desk.send(deposit_request("mail", "a", "oops", "")) == "OK message=21 group=3"
  for group in [3, 9] { expect desk.send("RESUME 1 accept={group}") == "ERR missing" }
  expect desk.send("RESUME 1 accept=2") == "OK"

  _ = desk.send(fail_request(desk.collect()[0], "bad address"))
  expect desk.status("status accepted") == "running 2"
  _ = desk.send(fail_request(desk.collect()[0], "bad price"))
  expect desk.status("status causes") == "paused 2:2,4:1"
}

test "RESUME accepts each of its causes once, or none of them if one is missing" {
  var desk = replaying(4, "")
  expect desk.collect().size == 4
  expect desk.send(fail_request("1.1", "card expired")) == "OK group=2"
  expect desk.send(fail_request("2.1", "disk is full")) == "OK group=3"
  expect desk.send("RESUME 1 accept=2 accept=9") == "ERR missing"
  expect desk.status("status accepted") == "paused none"

  expect desk.send("RESUME 1 accept=2 accept=3 accept=2") == "OK"
  expect desk.send(fail_request("3.1", "disk is full")) == "OK group=3"
  expect desk.status("status causes accepted") == "running 2:1,3:2 2,3"
}

test "accepting one exception doesn't accept another from the same library" {
  var desk = replaying(3, "sample=1")
  _ = desk.send(fail_request(desk.collect()[0], "psycopg2.IntegrityError: query failed"))
  expect desk.send("RESUME 1 accept=2") == "OK"
  _ = desk.send(fail_request(desk.collect()[0], "psycopg2.OperationalError: query failed"))
  expect desk.status("status causes") == "paused 2:1,3:1"
}

test "an engineer can pause and cancel, and a new replay skips what's still out" {
  var desk = replaying(3, "")
  expect desk.collect(1) == ["1.1"]
  expect desk.send("PAUSE 1") == "OK"
  expect desk.collect() == []
  expect desk.send("REPLAY 1") == "ERR replaying"
  expect desk.send("CANCEL 1") == "OK"
  expect desk.send("REPLAY 1") == "OK replay=2"
  expect desk.collect() == ["2.1", "3.1"]
  expect desk.send("CONFIRM 1.1") == "OK"
  expect desk.status("status confirmed") == "canceled 1"
  for command in ["PAUSE 3", "RESUME 3", "CANCEL 3"] { expect desk.send(command) == "ERR missing" }
}

test "a consumer's silence counts as a failure, and its message goes back in line" {
  var desk = replaying(3, "sample=1 lease=60")
  expect desk.collect() == ["1.1"]
  desk.wait(59s)
  expect desk.status("status out") == "running 1"
  desk.wait(1s)
  expect desk.status("status out failed left") == "paused 0 1 2"
  expect desk.send("SHOW 1").contains(" group=1 state=overdue ")

  expect desk.send("RESUME 1") == "OK"
  expect desk.collect() == ["2.1"]
}

test "EXTEND starts one lease again from now, and doesn't add to what's left of it" {
  var desk = replaying(3, "sample=2 lease=60")
  expect desk.collect() == ["1.1", "2.1"]
  desk.wait(45s)
  for _ in 0..3 { expect desk.send("EXTEND 1.1") == "OK lease=60" }
  expect desk.status("status out confirmed failed") == "running 2 0 0"
  desk.wait(15s)
  expect desk.status("status out failed") == "paused 1 1"
  desk.wait(45s - 1ms)
  expect desk.send("SHOW 1").contains(" state=out attempts=1 ")
  desk.wait(1ms)
  expect desk.status("out failed") == "0 2"
}

test "a lease that has ended can be extended until its message is taken back" {
  var desk = replaying(2, "")
  _ = desk.collect()
  desk.now += 5m + 500ms
  expect desk.send("EXTEND 1.1") == "OK lease=300"
  desk.wait(500ms)
  expect desk.send("EXTEND 2.1") == "ERR stale"
  expect desk.status("out failed") == "1 1"
  expect desk.send("CONFIRM 2.1") == "OK"
}

test "an earlier attempt's receipt doesn't extend a later one's lease" {
  var desk = replaying(1, "")
  _ = desk.collect()
  desk.wait(5m)
  expect desk.send("REPLAY 1 lease=86400") == "OK replay=2"
  expect desk.collect() == ["1.2"]
  expect desk.send("EXTEND 1.1") == "ERR stale"
  expect desk.send("EXTEND 1.2") == "OK lease=86400"
}

test "a late answer is taken until the message goes out again, and isn't counted twice" {
  var desk = replaying(3, "")
  _ = desk.collect()
  desk.wait(5m)
  expect desk.send("CONFIRM 1.1") == "OK"
  expect desk.send(fail_request("2.1", "refused")) == "OK group=2"
  expect desk.status("status confirmed failed") == "finished 0 3"

  expect desk.send("REPLAY 1") == "OK replay=2"
  expect desk.collect() == ["3.2"]
  expect desk.send("CONFIRM 3.1") == "ERR stale"
}

test "a replay finishes if late answers take the last of its messages" {
  var desk = replaying(1, "")
  _ = desk.collect()
  desk.wait(5m)
  expect desk.send("REPLAY 1") == "OK replay=2"
  expect desk.send(each("CONFIRM 1.1", "FAIL 1.1 7\nrefused", "FAIL 1.1 7\ntimeout"))
    .starts_with("OK")
  expect desk.send("STATUS 2").contains(" status=finished ")
}

test "a large batch is handed out 100 at a time" {
  var desk = replaying(150, "sample=150")
  for size in [100, 50, 0] { expect desk.collect().size == size }
}

test "a message keeps to its own queue, even if another has a group for its new error" {
  var desk = replaying(1, "")
  expect desk.send(deposit_request("mail", "1", "refused", "")) == "OK message=2 group=2"
  expect desk.send("REPLAY 2") == "OK replay=2"
  expect desk.collect() == ["1.1"]
  expect desk.send(fail_request("1.1", "refused")) == "OK group=3"
  expect desk.send("COLLECT mail 9") == "OK 1\nreceipt=2.1 key=1 body_size=0\n"
}

test "a canceled replay stays canceled, whatever its consumers answer" {
  var desk = replaying(2, "failure_limit=1")
  _ = desk.collect()
  expect desk.send("CANCEL 1") == "OK"
  expect desk.send(each("CONFIRM 1.1", "FAIL 1.1 7\nrefused")).starts_with("OK")
  desk.wait(5m)
  expect desk.send("RESUME 1") == "ERR ended"
  expect desk.status("status out") == "canceled 0"
}
