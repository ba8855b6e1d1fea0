import ./client { deposit_request, fail_request, fields }
import ./desk { Desk }
import ./discards
import ./values { GroupId }

test "RESORT of an empty queue, or of one with no rules, moves nothing" {
  var desk = Desk {}
  desk.deposit_many(2, "oops")
  _ = desk.send("RULE mail oops")
  expect desk.send("RESORT {each("orders", "mail")}") == "OK moved=0 skipped=0"
  expect desk.send(each("RESORT", "RESORT é", "RESORT orders 1")) == "ERR arguments"
}

test "RESORT goes by the latest error, and sorts by the templates from what's kept of it" {
  var desk = Desk {}
  desk.deposit_many(2, "disk full")
  _ = desk.send("RULE orders Cart.java")
  _ = desk.send("REPLAY 1")
  expect desk.collect(1) == ["1.1"]
  frames = "\tat shop.Cart.total(Cart.java:88000000)\n".repeat(1_000)
  expect desk.send(fail_request("1.1", "{frames}card expired\n{frames}")) == "OK group=2"
  shown = desk.send("SHOW 1")

  for request in ["CANCEL 1", "UNRULE 1", "RULE orders disk"] { _ = desk.send(request) }
  expect desk.send("RESORT orders") == "OK moved=2 skipped=0"
  expect desk.send("GROUPS orders") == """
    OK 2
    group=3 messages=1 replay=none cause=[20013 bytes left out]
    group=4 messages=1 replay=none cause=(rule 2) disk
    """
  expect desk.send("SHOW 1") == shown.replace(" group=2 ", " group=3 ")
}

test "a later arrival is skipped while its group has a paused replay, and no template learns it" {
  var desk = Desk {}
  _ = desk.deposit("a", "user alice not found")
  _ = desk.send("RULE orders bob")
  _ = desk.deposit("b", "bob left")
  for request in ["REPLAY 2", "PAUSE 1"] { _ = desk.send(request) }
  expect desk.deposit("c", "user bob not found") == "OK message=3 group=2"
  _ = desk.send("UNRULE 1")

  groups = desk.send("GROUPS orders")
  expect desk.send("RESORT orders") == "OK moved=0 skipped=2"
  expect desk.send("GROUPS orders") == groups
}

test "RESORT covers the messages that it began with, and each step goes by the state that it finds" {
  var desk = Desk {}
  desk.deposit_many(250, "oops")
  begun = Resort(desk.state, "orders")
  desk.deposit_many(1, "oops")
  _ = desk.send("RULE orders oops")
  first = desk.resort_step(begun) else panic("there's more")
  expect first.reply() == "OK moved=100 skipped=0"

  expect desk.send("REPLAY 1") == "OK replay=1"
  second = desk.resort_step(first) else panic("there's more")
  expect second.reply() == "OK moved=100 skipped=100"
  expect desk.status("left") == "151"

  for request in ["CANCEL 1", "DISCARD MESSAGE 250 why"] { _ = desk.send(request) }
  third = desk.resort_step(second) else panic("there's more")
  expect third.reply() == "OK moved=149 skipped=100"
  expect desk.resort_step(third) is none
  expect desk.send("RESORT orders") == "OK moved=101 skipped=0"
}

test "a group's discard that has begun spares the messages that RESORT moves in or out" {
  var desk = Desk {}
  _ = desk.deposit("in", "disk 1 is full")
  _ = desk.send("RULE orders is full")
  _ = desk.deposit("stays", "disk 2 is full")
  _ = desk.deposit("out", "queue is full")
  begun =
    desk.change((state, tx) => discards.begin_sweep(edit state, GroupId(2), "why", "ann", tx.now))
  _ = desk.send("RULE orders queue")
  expect desk.send("RESORT orders") == "OK moved=2 skipped=0"
  expect desk.sweep_step(begun) == :removed(1)
  expect desk.sweep_step(begun) == :done
  expect fields(desk.send("SHOW 2"), "state") == "discarded"
}

test "a step takes only a few large letters" {
  var desk = Desk {}
  for key in ["a", "b", "c"] {
    _ = desk.send(deposit_request("orders", key, "oops", "x".repeat(600_000)))
  }

  _ = desk.send("RULE orders oops")
  expect desk.resort_step(Resort(desk.state, "orders"))?.moved == 2
}
