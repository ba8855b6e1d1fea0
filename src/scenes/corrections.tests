// An engineer corrects the sorting, with FIND, rules and RESORT.
import server/scenarios { wait, write_bytes }
import ../client { fail_request, fields, five_errors, rejection, send }
import ../main { with_server }
import ./helpers {
  collect, cut_power_and_restart, deposit_each, expect_replies, numbered_deposit, shown_groups,
  start_replay,
}

with scenarios

fn merge_and_split() {
  expect deposit_each(five_errors) == "1 1 1 2 3"
  expect shown_groups([1, 2, 3, 4, 5]) == "1 1 1 2 3"
  groups = send("ann", "GROUPS q")
  expect_replies([
    ("RULE q returned 429", "OK rule=1"),
    ("RULE q has no address", "OK rule=2"),
    ("RULE q returned 429", "OK rule=1"),
    ("GROUPS q", groups),
    (numbered_deposit(6, "upstream returned 429 for request r6"), "OK message=6 group=4"),
    ("RESORT q", "OK moved=4 skipped=0"),
    ("RESORT q", "OK moved=0 skipped=0"),
  ])
  expect send("ann", "GROUPS q") == """
    OK 3
    group=4 messages=3 replay=none cause=(rule 1) returned 429
    group=5 messages=2 replay=none cause=(rule 2) has no address
    group=1 messages=1 replay=none cause=upstream returned <*> for request <*>
    """
}

fn replay_first_rule() {
  expect send("ann", "REPLAY 4") == "OK replay=1"
  expect collect(5) == ["6.1", "1.1", "3.1"]
  expect send("shop", fail_request("6.1", "customer Cy Li has no address")) == "OK group=5"
  expect fields(send("ann", "STATUS 1"), "status") == "paused"
  expect send("ann", "RESUME 1 accept=5") == "OK"
  expect send("shop", numbered_deposit(1, "shop 7 has no address")) == "OK message=1 group=5"
  expect fields(send("ann", "STATUS 1"), "status") == "running"
  expect send("shop", "CONFIRM 3.1") == "OK"
  expect fields(send("ann", "STATUS 1"), "status confirmed failed causes") == "finished 1 2 5:2"
  expect send("ann", "RULES q") == """
    OK 2
    rule=2 group=5 by=ann text=has no address
    rule=1 group=none by=ann text=returned 429
    """
}

fn take_rules_back() {
  expect_replies([
    ("RULE q customer", "OK rule=3"),
    ("RESORT q", "OK moved=3 skipped=0"),
    ("UNRULE 3", "OK"),
  ])
  expect send("ann", "GROUPS q")
    .contains("\ngroup=6 messages=3 replay=none cause=(rule 3) customer\n")
  expect send("ann", "RESORT q") == "OK moved=3 skipped=0"
  expect shown_groups([1, 4, 5, 6]) == "5 5 5 5"
  expect_replies([("UNRULE 2", "OK"), ("RESORT q", "OK moved=4 skipped=0")])
  expect shown_groups([1, 4, 5, 6]) == "7 8 9 10"
  expect send("ann", "GROUPS q")
    .contains("\ngroup=7 messages=1 replay=none cause=shop 7 has no address\n")
  expect_replies([("UNRULE 2", "missing"), ("RULE q has no address", "OK rule=4")])
}

test "an engineer can merge and split groups, replay the result, and take it all back" {
  with_server(() => {
    merge_and_split()
    cut_power_and_restart()
    replay_first_rule()
    take_rules_back()
  })
}

test "RESORT skips a message that's out, or whose group has a running replay" {
  with_server(() => {
    expect deposit_each(five_errors[..3]) == "1 1 1"
    expect send("ann", "REPLAY 1 sample=1") == "OK replay=1"
    expect collect(5) == ["1.1"]
    expect_replies([("RULE q returned 429", "OK rule=1"), ("RESORT q", "OK moved=0 skipped=2")])
    expect fields(send("ann", "STATUS 1"), "status left out") == "running 2 1"
    expect_replies([
      ("CANCEL 1", "OK"),
      ("RESORT q", "OK moved=1 skipped=1"),
      ("CONFIRM 1.1", "OK"),
    ])
  })
}

test "an overdue message moves with its receipt, and its new group's replay doesn't get it" {
  with_server(() => {
    start_replay(1, "lease=1")
    expect collect(5) == ["1.1"]
    wait(3s)
    expect_replies([
      ("RULE q is full", "OK rule=1"),
      (numbered_deposit(2, "disk 2 is full"), "OK message=2 group=2"),
      ("REPLAY 2", "OK replay=2"),
      ("RESORT q", "OK moved=1 skipped=0"),
    ])
    expect fields(send("ann", "SHOW 1"), "group state attempts") == "2 overdue 1"
    expect collect(5) == ["2.1"]
    expect send("shop", "CONFIRM 1.1") == "OK"
    expect fields(send("ann", "STATUS 2"), "left out confirmed") == "0 1 0"
  })
}

test "rules and their ids survive a power failure, and one too many leaves the connection open" {
  with_server(() => {
    for n in 1..=100 { expect send("ann", "RULE q text {n}") == "OK rule={n}" }
    expect rejection(send("ann", "RULE q another")) == "limit"
    expect send("ann", "UNRULE 100") == "OK"

    cut_power_and_restart()
    expect send("ann", "RULES q").starts_with("OK 99\nrule=99 group=none by=ann text=text 99\n")
    expect send("ann", "RULE q text 100") == "OK rule=101"
  })
}

test "a text needn't be UTF-8, and is matched byte for byte" {
  with_server(() => {
    for byte in [u8(0xe8), u8(0xe9)] {
      _ = write_bytes("shop", concat(["DEPOSIT q {byte} 4 0\ncaf", [byte], "\n\n"]), 1s)
    }

    expect write_bytes("ann", concat(["FIND q caf", [0xe9], "\n"]), 1s).bytes()
      == "OK 1 groups=1 matches=1\ngroup=1 matches=1 messages=2 cause=caf\u{fffd}\n"
    expect write_bytes("ann", concat(["RULE q ", [0xe9], "\n"]), 1s).bytes() == "OK rule=1\n"
    for (byte, expected) in [(u8(0xe8), "3 1"), (u8(0xe9), "4 2")] {
      reply = write_bytes("shop", concat(["DEPOSIT q b{byte} 4 0\ncaf", [byte], "\n\n"]), 1s)
      expect fields(reply.bytes().utf8_lossy(), "message group") == expected
    }

    expect send("ann", "RULES q") == "OK 1\nrule=1 group=2 by=ann text=\u{fffd}"
  })
}
