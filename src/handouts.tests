import ./client { deposit_request, fail_request }
import ./desk { Desk, replaying }

test "consumers share a batch, and the next waits for all of it" {
  var desk = replaying(10, "sample=3")
  expect desk.send("COLLECT orders 2")
    == "OK 2\nreceipt=1.1 key=1 body_size=9\nbody of 1\nreceipt=2.1 key=2 body_size=9\nbody of 2"
  expect desk.send("COLLECT mail 2") == "OK 0"
  expect desk.collect() == ["3.1"]
  for receipt in ["3.1", "1.1", "2.1"] {
    expect desk.collect() == []
    expect desk.send("CONFIRM {receipt}") == "OK"
  }

  expect desk.collect().size == 6
}

test "large bodies are handed out a few at a time" {
  var desk = Desk {}
  for n in 0..6 {
    _ = desk.send(deposit_request("orders", "{n}", "oops", "x".repeat(1 << 20)))
  }

  _ = desk.send("REPLAY 1 sample=6")
  expect desk.collect().size == 4
  expect desk.collect().size == 2
}

test "a large batch is handed out 100 at a time" {
  var desk = replaying(150, "sample=150")
  for size in [100, 50, 0] { expect desk.collect().size == size }
}

test "a message keeps to its own queue, even if another has a group for its new error" {
  var desk = replaying(1, "")
  expect desk.send(deposit_request("mail", "1", "refused", "")) == "OK message=2 group=2"
  expect desk.send("REPLAY 2") == "OK replay=2"
  expect desk.collect() == ["1.1"]
  expect desk.send(fail_request("1.1", "refused")) == "OK group=3"
  expect desk.send("COLLECT mail 9") == "OK 1\nreceipt=2.1 key=1 body_size=0\n"
}
