import ./client { deposit_request, fail_request }
import ./desk { Desk, replaying }

test "only a message that was handed out can be confirmed, and a repeat counts once" {
  var desk = replaying(3, "sample=2")
  expect desk.collect(1) == ["1.1"]
  for receipt in ["1.0", "1.2", "2.0", "2.1", "9.1"] {
    expect desk.send("CONFIRM {receipt}") == "ERR stale"
  }

  for _ in 0..2 { expect desk.send("CONFIRM 1.1") == "OK" }
  expect desk.status("confirmed left") == "1 2"
}

test "a discarded message's key makes a new one, and only that one's CONFIRM can be repeated" {
  var desk = Desk {}
  _ = desk.send(deposit_request("orders", "k", "oops", "a"))
  expect desk.send("DISCARD MESSAGE 1 why") == "OK discard=1 messages=1"
  expect desk.send(deposit_request("orders", "k", "oops", "b")) == "OK message=2 group=2"
  expect desk.send("REPLAY 2") == "OK replay=1"
  expect desk.send("COLLECT orders 10") == "OK 1\nreceipt=2.1 key=k body_size=1\nb"
  for receipt in ["2.1", "2.9"] { expect desk.send("CONFIRM {receipt}") == "OK" }
  expect desk.send("CONFIRM 1.1") == "ERR stale"
  expect desk.status("confirmed") == "1"
}

test "a failure pauses the replay, and is filed under its new cause" {
  var desk = replaying(10, "")
  expect desk.collect(2) == ["1.1", "2.1"]
  expect desk.send(fail_request("1.1", "user ann not found")) == "OK group=2"
  expect desk.collect() == []
  expect desk.send(fail_request("2.1", "user bo not found")) == "OK group=2"
  expect desk.status("status left out failed causes accepted") == "paused 8 0 2 2:2 none"
  expect desk.send("GROUPS orders")
    .ends_with("\ngroup=2 messages=2 replay=none cause=user <*> not found")
  expect desk.send("SHOW 1").ends_with("\nuser ann not found\nbody of 1")

  expect desk.send("RESUME 1") == "OK"
  expect desk.collect() == ["3.1", "4.1", "5.1", "6.1", "7.1"]
}

test "a message that fails in the same way stays in its group, for a later replay" {
  var desk = replaying(2, "sample=1")
  expect desk.collect() == ["1.1"]
  expect desk.send(fail_request("1.1", "timeout")) == "OK group=1"
  expect desk.send(fail_request("1.1", "timeout")) == "ERR stale"
  expect desk.send("CONFIRM 1.1") == "ERR stale"
  expect desk.send("RESUME 1") == "OK"
  expect desk.pass_batch() == 1
  expect desk.status("status confirmed failed") == "finished 1 1"

  expect desk.send("REPLAY 1") == "OK replay=2"
  expect desk.collect() == ["1.2"]
  expect desk.send("CONFIRM 1.1") == "ERR stale"
}

test "a group goes once its last message has moved to another" {
  var desk = replaying(1, "")
  expect desk.send(fail_request(desk.collect()[0], "refused")) == "OK group=2"
  expect desk.send("GROUPS orders") == "OK 1\ngroup=2 messages=1 replay=none cause=refused"
}

test "at its failure limit a replay ends, but still takes the answers that it's owed" {
  var desk = replaying(20, "failure_limit=2")
  _ = desk.collect(4)
  for receipt in ["1.1", "2.1"] { _ = desk.send(fail_request(receipt, "refused")) }
  expect desk.status("status") == "halted"
  for command in ["RESUME 1", "RESUME 1 accept=2", "PAUSE 1", "CANCEL 1"] {
    expect desk.send(command) == "ERR ended"
  }

  expect desk.send("CONFIRM 3.1") == "OK"
  expect desk.send(fail_request("4.1", "refused")) == "OK group=2"
  expect desk.collect() == []
  expect desk.status("status left out confirmed failed") == "halted 16 0 1 3"
}

test "a late answer is taken until the message goes out again, and isn't counted twice" {
  var desk = replaying(3, "")
  _ = desk.collect()
  desk.wait(5m)
  expect desk.send("CONFIRM 1.1") == "OK"
  expect desk.send(fail_request("2.1", "refused")) == "OK group=2"
  expect desk.status("status confirmed failed") == "finished 0 3"

  expect desk.send("REPLAY 1") == "OK replay=2"
  expect desk.collect() == ["3.2"]
  expect desk.send("CONFIRM 3.1") == "ERR stale"
}

test "a replay finishes if late answers take the last of its messages" {
  var desk = replaying(1, "")
  _ = desk.collect()
  desk.wait(5m)
  expect desk.send("REPLAY 1") == "OK replay=2"
  expect desk.send(each("CONFIRM 1.1", "FAIL 1.1 7\nrefused", "FAIL 1.1 7\ntimeout"))
    .starts_with("OK")
  expect desk.send("STATUS 2").contains(" status=finished ")
}
