import ./client { deposit_request, fail_request, fields }
import ./desk { Desk }

test "messages are grouped by cause, within their queue" {
  var desk = Desk {}
  expect desk.deposit("a", "user alice not found") == "OK message=1 group=1"
  expect desk.deposit("b", "timeout after 30s") == "OK message=2 group=2"
  expect desk.deposit("c", "user bob not found") == "OK message=3 group=1"
  expect desk.send(deposit_request("mail", "a", "user bob not found", "")) == "OK message=4 group=3"
  expect desk.state.group(GroupId(1)).cause() == "user <*> not found"
  expect desk.state.group(GroupId(3)).cause() == "user bob not found"
}

test "an error goes to the template that describes it best, or else the oldest" {
  var desk = Desk {}
  expect desk.deposit("a", "load red cart failed") == "OK message=1 group=1"
  expect desk.deposit("b", "load blue page failed") == "OK message=2 group=2"
  expect desk.deposit("c", "load red page failed") == "OK message=3 group=1"
  expect desk.deposit("d", "load blue page failed") == "OK message=4 group=2"
}

test "a repeated deposit is stored once, and can't replace the body" {
  var desk = Desk {}
  expect desk.deposit("a", "oops") == "OK message=1 group=1"
  expect desk.deposit("a", "some other error") == "OK message=1 group=1"
  expect desk.send(deposit_request("orders", "a", "oops", "another body")) == "ERR conflict"
  expect desk.send("SHOW 1").ends_with("\noops\nbody of a")
  expect desk.state.messages.size() == 1 and desk.state.groups.size() == 1
}

test "a queue with too many causes still takes messages, in one unsorted group" {
  var desk = Desk {}
  for n in 1..=1_000 {
    cause = "{n}".bytes.map(digit => digit - '0' + 'g').utf8_lossy()
    expect desk.deposit("{n}", cause) == "OK message={n} group={n}"
  }

  expect desk.deposit("a", "something new") == "OK message=1001 group=1001"
  expect desk.deposit("b", "and another thing") == "OK message=1002 group=1001"
  expect desk.deposit("c", "h") == "OK message=1003 group=1"
  expect desk.state.group(GroupId(1001)).cause() == "(unsorted)"
}

// ## Rules

test "the newest rule whose text an error has takes it, and no template learns from it" {
  var desk = Desk {}
  expect desk.deposit("a", "user alice not found") == "OK message=1 group=1"
  for text in ["bob not", "user b", "cy"] { _ = desk.send("RULE orders {text}") }
  expect desk.deposit("b", "user bob not found") == "OK message=2 group=2"
  expect desk.deposit("c", "bob not paid") == "OK message=3 group=3"
  expect desk.deposit("d", "oops\n\tat shop.Cart.total(user b.java:88)") == "OK message=4 group=2"
  expect desk.send("GROUPS orders") == """
    OK 3
    group=2 messages=2 replay=none cause=(rule 2) user b
    group=1 messages=1 replay=none cause=user alice not found
    group=3 messages=1 replay=none cause=(rule 1) bob not
    """
  expect desk.send("RULES orders").lines()[1..].map(line => fields(line, "group"))
    == ["none", "2", "3"]
  expect desk.deposit("e", "user Bob not found") == "OK message=5 group=1"
}

test "a rule goes by what's kept of an error, in its own queue, however that's reported" {
  var desk = Desk {}
  desk.deposit_many(2, "oops")
  _ = desk.send("REPLAY 1")
  expect desk.collect() == ["1.1", "2.1"]
  _ = desk.send("RULE orders needle")

  padding = each(100, 40_000)
  error = "{"x".repeat(padding)}needle{"x".repeat(padding)}"
  expect desk.deposit("3", error) == "OK message=3 group=2"
  expect desk.send(fail_request("1.1", error)) == "OK group=2"
  expect desk.deposit("2", error) == "OK message=2 group=2"
  expect desk.send(deposit_request("p", "a", error, "")) == "OK message=4 group=3"
  expect fields(desk.send("RULES orders"), "group") == if padding == 100 { "2" } else { "none" }
  expect desk.send("FIND orders needle").lines()[0]
    == if padding == 100 { "OK 1 groups=1 matches=3" } else { "OK 0 groups=0 matches=0" }
}

test "a rule outlasts its group, and a removed rule's group takes nothing new" {
  var desk = Desk {}
  _ = desk.send("RULE orders zip")
  expect desk.deposit("a", "KeyError: 'zip'") == "OK message=1 group=1"
  expect desk.send("DISCARD GROUP 1 why") == "OK discard=1 messages=1"
  expect desk.send("DISCARDS").ends_with("\tcause=(rule 1) zip")
  expect desk.deposit("b", "KeyError: 'zip'") == "OK message=2 group=2"

  expect desk.send("UNRULE 1") == "OK"
  expect desk.deposit("c", "KeyError: 'zip'") == "OK message=3 group=3"
  _ = desk.send("RULE orders zip")
  expect desk.deposit("d", "KeyError: 'zip'") == "OK message=4 group=4"
  expect desk.send("GROUPS orders") == """
    OK 3
    group=2 messages=1 replay=none cause=(rule 1) zip
    group=3 messages=1 replay=none cause=KeyError: 'zip'
    group=4 messages=1 replay=none cause=(rule 2) zip
    """
}

test "a rule's group isn't one of a queue's 1,000 templates, even once the rule is removed" {
  var desk = Desk {}
  for text in ["first", "second", "third"] { _ = desk.send("RULE orders {text}") }
  for text in ["first", "second"] { _ = desk.deposit(text, text) }
  _ = desk.send("UNRULE 1")
  for n in 1..=1_001 {
    _ = desk.deposit("{n}", "{n}".bytes.map(digit => digit - '0' + 'g').utf8_lossy())
  }

  expect desk.deposit("third", "third") == "OK message=1004 group=1004"
  expect [1002, 1003, 1004].map(id => desk.state.group(GroupId(id)).cause())
    == ["hggg", "(unsorted)", "(rule 3) third"]
}
