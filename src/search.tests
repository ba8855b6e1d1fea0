import ./client { deposit_request, fail_request, fields, five_errors }
import ./desk { Desk }

test "FIND counts the messages that have a text, in each of their groups" {
  var desk = Desk {}
  for i, error in five_errors { _ = desk.deposit("{i}", error) }
  expect desk.send("FIND orders returned 429") == """
    OK 1 groups=1 matches=2
    group=1 matches=2 messages=3 cause=upstream returned <*> for request <*>
    """
  expect desk.send("FIND orders no address") == """
    OK 2 groups=2 matches=2
    group=2 matches=1 messages=1 cause=customer Ann has no address
    group=3 matches=1 messages=1 cause=customer Bo van Dijk has no address
    """
  for request in [
    "FIND orders No address",
    "FIND orders no  address",
    "FIND orders <*>",
    "FIND p r",
  ] {
    expect desk.send(request) == "OK 0 groups=0 matches=0"
  }
}

test "the text is the rest of the line, less the white space at its ends" {
  var desk = Desk {}
  _ = desk.deposit("a", "FIND orders:  {"é".repeat(100)} \u{200f}שלום")
  for text in ["orders", "FIND orders:  é", "\t é \t\r", "é".repeat(100), "\u{200f}שלום"] {
    expect fields(desk.send(" FIND \torders  {text}"), "matches") == "1"
  }

  for text in ["", " \t", "{"é".repeat(100)}x", "a\tb", "a\rb", "\u{1b}", "\u{7f}", "a\u{85}b"] {
    expect desk.send("FIND orders {text}") == "ERR arguments"
  }

  for request in ["FIND", "FIND orders", "FIND é text"] {
    expect desk.send(request) == "ERR arguments"
  }
}

test "FIND looks in the latest error alone, stack frames included, wherever its message is" {
  var desk = Desk {}
  desk.deposit_many(4, "oops\n\tat shop.Cart.total(Cart.java:88)")
  _ = desk.send("REPLAY 1")
  expect desk.collect(3) == ["1.1", "2.1", "3.1"]
  expect desk.send("CONFIRM 1.1") == "OK"
  expect desk.send(fail_request("2.1", "card expired")) == "OK group=2"
  expect desk.send("FIND orders Cart.java:88")
    == "OK 1 groups=1 matches=2\ngroup=1 matches=2 messages=2 cause=oops"
  expect fields(desk.send("FIND orders card"), "matches group") == "1 2"
  expect fields(desk.send("FIND orders body of"), "matches") == "0"
}

test "FIND lists the 100 groups with the most matches, and counts them all" {
  var desk = Desk {}
  for n in 100..=201 { _ = desk.deposit("{n}", "HTTP {n}") }
  _ = desk.deposit("again", "HTTP 201")
  lines = desk.send("FIND orders HTTP").lines()
  expect lines[0] == "OK 100 groups=102 matches=103"
  expect lines[1..].map(line => fields(line, "group"))
    == ["102"] + List.filled_by(99, i => "{i + 1}")
}

test "FIND gets past large letters, and a long run of another queue's messages" {
  set_time_limit(120s)
  var desk = Desk {}
  _ = desk.deposit("a", "oops")
  for n in 0..2_100 { _ = desk.send(deposit_request("mail", "{n}", "oops", "")) }
  for key in ["b", "c", "d"] {
    _ = desk.send(deposit_request("orders", key, "oops", "x".repeat(1 << 20)))
  }

  expect fields(desk.send("FIND orders oops"), "groups matches") == "1 4"
  expect fields(desk.send("FIND mail oops"), "groups matches") == "1 2100"
}
