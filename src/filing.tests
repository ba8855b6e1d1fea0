import ./client { deposit_request }
import ./desk { Desk }

test "messages are grouped by cause, within their queue" {
  var desk = Desk {}
  expect desk.deposit("a", "user alice not found") == "OK message=1 group=1"
  expect desk.deposit("b", "timeout after 30s") == "OK message=2 group=2"
  expect desk.deposit("c", "user bob not found") == "OK message=3 group=1"
  expect desk.send(deposit_request("mail", "a", "user bob not found", "")) == "OK message=4 group=3"
  expect desk.state.group(GroupId(1)).cause() == "user <*> not found"
  expect desk.state.group(GroupId(3)).cause() == "user bob not found"
}

test "an error goes to the template that describes it best, or else the oldest" {
  var desk = Desk {}
  expect desk.deposit("a", "load red cart failed") == "OK message=1 group=1"
  expect desk.deposit("b", "load blue page failed") == "OK message=2 group=2"
  expect desk.deposit("c", "load red page failed") == "OK message=3 group=1"
  expect desk.deposit("d", "load blue page failed") == "OK message=4 group=2"
}

test "a repeated deposit is stored once, and can't replace the body" {
  var desk = Desk {}
  expect desk.deposit("a", "oops") == "OK message=1 group=1"
  expect desk.deposit("a", "some other error") == "OK message=1 group=1"
  expect desk.send(deposit_request("orders", "a", "oops", "another body")) == "ERR conflict"
  expect desk.send("SHOW 1").ends_with("\noops\nbody of a")
  expect desk.state.messages.size() == 1 and desk.state.groups.size() == 1
}

test "a queue with too many causes still takes messages, in one unsorted group" {
  var desk = Desk {}
  for n in 1..=1_000 {
    cause = "{n}".bytes.map(digit => digit - '0' + 'g').utf8_lossy()
    expect desk.deposit("{n}", cause) == "OK message={n} group={n}"
  }

  expect desk.deposit("a", "something new") == "OK message=1001 group=1001"
  expect desk.deposit("b", "and another thing") == "OK message=1002 group=1001"
  expect desk.deposit("c", "h") == "OK message=1003 group=1"
  expect desk.state.group(GroupId(1001)).cause() == "(unsorted)"
}
