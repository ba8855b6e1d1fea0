import ./desk { Desk }

test "rules are numbered across the server, and listed newest first" {
  var desk = Desk {}
  expect desk.send("RULES q") == "OK 0"
  expect desk.send("RULE q returned 429") == "OK rule=1"
  expect desk.send("RULE p returned 429") == "OK rule=2"
  expect desk.send("RULE q  Returned  429 ") == "OK rule=3"
  expect desk.send("RULE q \treturned 429 ") == "OK rule=1"
  expect desk.send("RULES q") == """
    OK 2
    rule=3 group=none by=ann text=Returned  429
    rule=1 group=none by=ann text=returned 429
    """
  expect desk.send("QUEUES") == "OK 0"
}

test "a rule is removed once, and its id isn't used again" {
  var desk = Desk {}
  expect desk.send("RULE q oops") == "OK rule=1"
  expect desk.send("UNRULE 1") == "OK"
  expect desk.send("UNRULE {each(0, 1, 2)}") == "ERR missing"
  expect desk.send("RULES q") == "OK 0"
  expect desk.send("RULE q oops") == "OK rule=2"
}

test "a queue may have 100 rules" {
  var desk = Desk {}
  for n in 1..=100 { expect desk.send("RULE q text {n}") == "OK rule={n}" }
  expect desk.send("RULE q another") == "ERR limit"
  expect desk.send("RULE q text 1") == "OK rule=1"
  expect desk.send("RULES q").lines().size == 101
  expect desk.send("RULE p another") == "OK rule=101"
  expect desk.send("UNRULE 7") == "OK"
  expect desk.send("RULE q another") == "OK rule=102"
}

test "a rule needs a queue, and a text of 1 to 200 bytes with no control characters" {
  var desk = Desk {}
  for request in [
    "RULE",
    "RULE q",
    "RULE q  ",
    "RULE é text",
    "RULE q a\tb",
    "RULE q {"x".repeat(201)}",
    "RULES",
    "RULES q 1",
    "UNRULE",
    "UNRULE one",
    "UNRULE 1 2",
  ] {
    expect desk.send(request) == "ERR arguments"
  }

  expect desk.send("RULE q {"x".repeat(200)}") == "OK rule=1"
}
