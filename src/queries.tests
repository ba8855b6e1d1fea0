import ./client { deposit_request, fields }
import ./desk { Desk }

test "an engineer can go from the queues down to one message" {
  var desk = Desk {}
  expect desk.send("QUEUES") == "OK 0"
  _ = desk.deposit("a", "timeout after 30s")
  _ = desk.deposit("b", "user alice not found")
  _ = desk.deposit("c", "user bob not found")
  _ = desk.send(deposit_request("orders-eu", "a", "oops", ""))

  expect desk.send("QUEUES") == """
    OK 2
    queue=orders messages=3 groups=2
    queue=orders-eu messages=1 groups=1
    """
  expect desk.send("GROUPS orders") == """
    OK 2
    group=2 messages=2 replay=none cause=user <*> not found
    group=1 messages=1 replay=none cause=timeout after 30s
    """
  expect desk.send("MESSAGES 2") == """
    OK 2
    message=2 queue=orders key=b group=2 state=waiting attempts=0
    message=3 queue=orders key=c group=2 state=waiting attempts=0
    """
  expect desk.send("SHOW 3")
    == "OK message=3 queue=orders key=c group=2 state=waiting attempts=0"
      + " deposited=1970-01-01T00:00:00.000Z error_size=18 body_size=9\nuser bob not found\nbody of c"
}

test "listings come 100 lines at a time" {
  var desk = Desk {}
  for n in 100..=200 { _ = desk.deposit("{n}", "oops") }
  for n in 100..=200 {
    _ = desk.send(deposit_request("q{n}", "a", "oops", ""))
    _ = desk.send(deposit_request("web", "{n}", "HTTP {n}", ""))
  }

  for (first_page, second_page, rest) in [
    ("QUEUES", "QUEUES q198", "OK 3\nqueue=q199 "),
    ("GROUPS web", "GROUPS web 100", "OK 1\ngroup=203 "),
    ("MESSAGES 1", "MESSAGES 1 100", "OK 1\nmessage=101 "),
  ] {
    expect desk.send(first_page).lines().size == 101
    expect desk.send(second_page).starts_with(rest)
  }

  expect desk.send("GROUPS web 9223372036854775807") == "OK 0"
}

test "so do the replays, and the messages of a discard" {
  var desk = Desk {}
  desk.deposit_many(101, "oops")
  for id in 1..=101 {
    expect desk.send("REPLAY 1") == "OK replay={id}" and desk.send("CANCEL {id}") == "OK"
  }

  expect desk.send("DISCARD GROUP 1 why") == "OK discard=1 messages=101"
  for (request, field, ids) in [
    ("REPLAYS", "replay", List.filled_by(100, i => 101 - i)),
    ("REPLAYS 2", "replay", [1]),
    ("DISCARDED 1", "message", List.filled_by(100, i => 1 + i)),
    ("DISCARDED 1 100", "message", [101]),
  ] {
    lines = desk.send(request).lines()
    expect lines[0] == "OK {ids.size}"
    expect lines[1..].map(line => fields(line, field)) == ids.map(id => "{id}")
  }
}

test "a bad query is told why" {
  var desk = Desk {}
  expect desk.send("MESSAGES 1") == "ERR missing"
  for request in ["GROUPS", "GROUPS é", "GROUPS a -1", "SHOW 1 2", "SHOW 9223372036854775808"] {
    expect desk.send(request) == "ERR arguments"
  }
}

test "an engineer can find the replays, and which one a group has" {
  var desk = Desk {}
  desk.deposit_many(2, "oops")
  for request in ["REPLAY 1", "CANCEL 1", "REPLAY 1 sample=1 failure_limit=3"] {
    _ = desk.send(request)
  }

  expect desk.send("GROUPS orders") == "OK 1\ngroup=1 messages=2 replay=2 cause=oops"
  expect desk.send("REPLAYS").starts_with(
    "OK 2\nreplay=2 queue=orders group=1 status=running batch=1 left=2 out=0 confirmed=0 failed=0"
      + " failure_limit=3 causes=none accepted=none\nreplay=1 "
  )
  expect desk.send("REPLAYS 2").starts_with("OK 1\nreplay=1 queue=orders group=1 status=canceled ")
}
