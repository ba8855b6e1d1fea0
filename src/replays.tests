import ./client { deposit_request, fail_request }
import ./desk { Desk, replaying }

test "a replay hands out a sample, and then larger batches until its group is empty" {
  var desk = replaying(100, "max_batch=30")
  for size in [5, 10, 20, 30, 30, 5, 0] { expect desk.pass_batch() == size }
  expect desk.send("STATUS 1").starts_with(
    "OK replay=1 queue=orders group=1 status=finished batch=30 left=0 out=0 confirmed=100"
  )
  expect desk.send("QUEUES") == "OK 0"
  expect desk.send("SHOW 7")
    == "OK message=7 queue=orders key=7 state=confirmed at=1970-01-01T00:00:00.000Z by=ann"
}

test "a replay leaves alone other groups, and messages that arrive after it starts" {
  var desk = replaying(2, "")
  desk.deposit_many(1, "timeout")
  desk.deposit_many(1, "refused")
  expect desk.send("REPLAY 1") == "ERR replaying"
  expect desk.pass_batch() == 2
  expect desk.status("status") == "finished"

  expect desk.send("REPLAY 2") == "OK replay=2"
  expect desk.send("REPLAY 1") == "OK replay=3"
  expect desk.collect(1) == ["4.1"]
  expect desk.collect(1) == ["3.1"]
}

test "a bad plan is rejected" {
  var desk = Desk {}
  expect desk.send("REPLAY 1") == "ERR missing"
  for plan in [
    "sample=0",
    "sample=9 max_batch=8",
    "max_batch=10001",
    "failure_limit=0",
    "lease=0",
    "lease=86401",
    "fast",
  ] {
    expect desk.send("REPLAY 1 {plan}") == "ERR arguments"
  }
}

test "the default sample has to fit max_batch, and an option's last value counts" {
  var desk = Desk {}
  desk.deposit_many(3, "oops")
  expect desk.send("REPLAY 1 max_batch=3") == "ERR arguments"
  expect desk.send("REPLAY 1 sample=9 sample=2") == "OK replay=1"
  expect desk.collect(10) == ["1.1", "2.1"]
}

test "an engineer can accept a cause, so that it doesn't pause the replay again" {
  var desk = replaying(20, "sample=1")
  _ = desk.send(fail_request(desk.collect()[0], "bad address"))
  expect desk.send(deposit_request("mail", "a", "oops", "")) == "OK message=21 group=3"
  for group in [3, 9] { expect desk.send("RESUME 1 accept={group}") == "ERR missing" }
  expect desk.send("RESUME 1 accept=2") == "OK"

  _ = desk.send(fail_request(desk.collect()[0], "bad address"))
  expect desk.status("status accepted") == "running 2"
  _ = desk.send(fail_request(desk.collect()[0], "bad price"))
  expect desk.status("status causes") == "paused 2:2,4:1"
}

test "RESUME accepts each of its causes once, or none of them if one is missing" {
  var desk = replaying(4, "")
  expect desk.collect().size == 4
  expect desk.send(fail_request("1.1", "card expired")) == "OK group=2"
  expect desk.send(fail_request("2.1", "disk is full")) == "OK group=3"
  expect desk.send("RESUME 1 accept=2 accept=9") == "ERR missing"
  expect desk.status("status accepted") == "paused none"

  expect desk.send("RESUME 1 accept=2 accept=3 accept=2") == "OK"
  expect desk.send(fail_request("3.1", "disk is full")) == "OK group=3"
  expect desk.status("status causes accepted") == "running 2:1,3:2 2,3"
}

test "accepting one exception doesn't accept another from the same library" {
  var desk = replaying(3, "sample=1")
  _ = desk.send(fail_request(desk.collect()[0], "psycopg2.IntegrityError: query failed"))
  expect desk.send("RESUME 1 accept=2") == "OK"
  _ = desk.send(fail_request(desk.collect()[0], "psycopg2.OperationalError: query failed"))
  expect desk.status("status causes") == "paused 2:1,3:1"
}

test "an engineer can pause and cancel, and a new replay skips what's still out" {
  var desk = replaying(3, "")
  expect desk.collect(1) == ["1.1"]
  expect desk.send("PAUSE 1") == "OK"
  expect desk.collect() == []
  expect desk.send("REPLAY 1") == "ERR replaying"
  expect desk.send("CANCEL 1") == "OK"
  expect desk.send("REPLAY 1") == "OK replay=2"
  expect desk.collect() == ["2.1", "3.1"]
  expect desk.send("CONFIRM 1.1") == "OK"
  expect desk.status("status confirmed") == "canceled 1"
  for command in ["PAUSE 3", "RESUME 3", "CANCEL 3"] { expect desk.send(command) == "ERR missing" }
}

test "a canceled replay stays canceled, whatever its consumers answer" {
  var desk = replaying(2, "failure_limit=1")
  _ = desk.collect()
  expect desk.send("CANCEL 1") == "OK"
  expect desk.send(each("CONFIRM 1.1", "FAIL 1.1 7\nrefused")).starts_with("OK")
  desk.wait(5m)
  expect desk.send("RESUME 1") == "ERR ended"
  expect desk.status("status out") == "canceled 0"
}
