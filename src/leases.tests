import ./desk { replaying }

test "a consumer's silence counts as a failure, and its message goes back in line" {
  var desk = replaying(3, "sample=1 lease=60")
  expect desk.collect() == ["1.1"]
  desk.wait(59s)
  expect desk.status("status out") == "running 1"
  desk.wait(1s)
  expect desk.status("status out failed left") == "paused 0 1 2"
  expect desk.send("SHOW 1").contains(" group=1 state=overdue ")

  expect desk.send("RESUME 1") == "OK"
  expect desk.collect() == ["2.1"]
}

test "EXTEND starts one lease again from now, and doesn't add to what's left of it" {
  var desk = replaying(3, "sample=2 lease=60")
  expect desk.collect() == ["1.1", "2.1"]
  desk.wait(45s)
  for _ in 0..3 { expect desk.send("EXTEND 1.1") == "OK lease=60" }
  expect desk.status("status out confirmed failed") == "running 2 0 0"
  desk.wait(15s)
  expect desk.status("status out failed") == "paused 1 1"
  desk.wait(45s - 1ms)
  expect desk.send("SHOW 1").contains(" state=out attempts=1 ")
  desk.wait(1ms)
  expect desk.status("out failed") == "0 2"
}

test "a lease that has ended can be extended until its message is taken back" {
  var desk = replaying(2, "")
  _ = desk.collect()
  desk.now += 5m + 500ms
  expect desk.send("EXTEND 1.1") == "OK lease=300"
  desk.wait(500ms)
  expect desk.send("EXTEND 2.1") == "ERR stale"
  expect desk.status("out failed") == "1 1"
  expect desk.send("CONFIRM 2.1") == "OK"
}

test "an earlier attempt's receipt doesn't extend a later one's lease" {
  var desk = replaying(1, "")
  _ = desk.collect()
  desk.wait(5m)
  expect desk.send("REPLAY 1 lease=86400") == "OK replay=2"
  expect desk.collect() == ["1.2"]
  expect desk.send("EXTEND 1.1") == "ERR stale"
  expect desk.send("EXTEND 1.2") == "OK lease=86400"
}
