// These tests run the real main on a simulated network, disk and clock.
import tasks
import server/scenarios {
  close, power_loss, send_sigterm, set_disk_fault, start, wait, write_bytes,
}
import ./client {
  connect_engineer, connect_service, deposit_request, fail_request, fields, five_errors, receipts,
  rejection, send, server_settings,
}
import ./scenes/helpers {
  collect, connect, cut_power_and_restart, deposit_each, deposit_one_cause, expect_replies,
  numbered_deposit, shown_groups, start_replay,
}

with scenarios

// Runs `scenario` with a service on the connection "shop", and an engineer on "ann".
fn with_server(scenario: fn()) {
  scenarios.run(main, settings: server_settings, () => {
    connect()
    scenario()
  })
}

test "a deposit survives a power failure, byte for byte" {
  with_server(() => {
    body = List.filled_by(256, i => u8(i))
    request = concat(["DEPOSIT q a 4 256\r\noops\r\n", body, "\r\n"])
    expect write_bytes("shop", request, 1s).bytes() == "OK message=1 group=1\n"

    cut_power_and_restart()
    expect write_bytes("ann", "SHOW 1\n", 1s).bytes().ends_with(concat(["\noops\n", body, "\n"]))
    expect rejection(send("ann", "SHOW 2")) == "missing"
    expect rejection(send("ann", "SHOW one")) == "arguments"
  })
}

test "after a malformed request, the lines that follow aren't run as commands" {
  with_server(() => {
    smuggled = deposit_request("q", "a", "oops", "body")
    for (request, expected) in [
      ("HELLO", "unknown"),
      ("DEPOSIT q a 4", "framing"),
      ("DEPOSIT q é 4 4", "framing"),
      ("DEPOSIT q a 4 1048577", "framing"),
      ("DEPOSIT q a 1048577 4", "framing"),
      ("FAIL 1 4", "framing"),
      ("FAIL 1.1 1048577", "framing"),
      ("DEPOSIT q a 4 3\noops\nbody", "framing"),
    ] {
      reply = write_bytes("shop", "{request}\n{smuggled}\n", 1s)
      expect rejection(reply.bytes().utf8_lossy()) == expected
      expect reply.is_closed()
      connect_service("shop")
    }

    expect rejection(send("ann", "SHOW 1")) == "missing"
  })
}

test "a command with too few or too many arguments leaves the connection open" {
  bare_commands = """
    COLLECT EXTEND CONFIRM GROUPS MESSAGES SHOW FIND RULE UNRULE RULES RESORT REPLAY STATUS PAUSE
    CANCEL RESUME DISCARD DISCARDED
    """.words()
    .list()
  with_server(() => {
    for line in bare_commands + ["QUEUES a b", "REPLAYS 1 2", "DISCARDS 1 2"] {
      reply = write_bytes("ann", "{line}\n", 1s)
      expect rejection(reply.bytes().utf8_lossy()) == "arguments" and not reply.is_closed()
    }
  })
}

test "a line that isn't a command, or gives no size for its payload, closes the connection" {
  with_server(() => {
    for (line, expected) in [
      (concat(["DEPOSIT"]), "framing"),
      (concat(["FAIL"]), "framing"),
      (concat([""]), "unknown"),
      (concat(["queues"]), "unknown"),
      (concat(["CONFIRM 1.1", [0xff]]), "unknown"),
    ] {
      reply = write_bytes("ann", concat([line, "\n"]), 1s)
      expect rejection(reply.bytes().utf8_lossy()) == expected and reply.is_closed()
      connect_engineer("ann")
    }
  })
}

test "a reason may have 1,000 bytes, and a line 4,096" {
  with_server(() => {
    deposit_one_cause(1)
    expect rejection(send("ann", "DISCARD MESSAGE 1 {"r".repeat(1_001)}")) == "arguments"
    expect send("ann", "DISCARD MESSAGE 1 {"r".repeat(1_000)}") == "OK discard=1 messages=1"
    expect send("ann", "QUEUES".pad_end(4_096)) == "OK 0"

    reply = write_bytes("ann", "{"QUEUES".pad_end(4_097)}\n", 1s)
    expect reply.bytes() == "ERR framing the line is too long\n" and reply.is_closed()
  })
}

test "a deposit that's cut off isn't stored" {
  with_server(() => {
    expect send("shop", "DEPOSIT q a 4 100\noops\nhalf") == ""
    close("shop")
    expect rejection(send("ann", "SHOW 1")) == "missing"
  })
}

test "nothing is done for a client without a token for its role" {
  with_server(() => {
    smuggled = deposit_request("q", "a", "oops", "body")
    for first_line in [
      "SHOW 1",
      "AUTH service",
      "AUTH service wrong",
      "AUTH admin engineer-token-for-tests",
      "AUTH engineer service-token-for-tests",
    ] {
      reply = write_bytes("stranger", "{first_line}\n{smuggled}\n", 1s)
      expect rejection(reply.bytes().utf8_lossy()) == "token"
      expect reply.is_closed()
    }

    expect rejection(send("ann", "SHOW 1")) == "missing"
  })
}

test "a service can't use an engineer's commands" {
  with_server(() => {
    for request in [
      "QUEUES",
      "GROUPS q",
      "MESSAGES 1",
      "SHOW 1",
      "REPLAY 1",
      "PAUSE 1",
      "RESUME 1",
      "CANCEL 1",
      "STATUS 1",
      "REPLAYS",
      "DISCARD MESSAGE 1 why",
      "DISCARD GROUP 1 why",
      "DISCARDS",
      "DISCARDED 1",
      "FIND q oops",
      "RULE q oops",
      "RULES q",
      "UNRULE 1",
      "RESORT q",
    ] {
      expect rejection(send("shop", request)) == "forbidden"
    }
  })
}

test "a message that's out survives a restart, and comes back if its consumer never answers" {
  with_server(() => {
    start_replay(3, "sample=2 lease=30")
    expect collect(9) == ["1.1", "2.1"]

    cut_power_and_restart()
    expect send("shop", "COLLECT q 9") == "OK 0"
    expect send("shop", "CONFIRM 1.1") == "OK"
    wait(31s)
    expect fields(send("ann", "STATUS 1"), "status out confirmed failed") == "paused 0 1 1"
    expect fields(send("ann", "SHOW 2"), "group state") == "1 overdue"
  })
}

test "a discard's record survives a power failure, and names the engineer" {
  with_server(() => {
    deposit_one_cause(2)
    expect send("ann", "DISCARD GROUP 1 duplicates") == "OK discard=1 messages=2"

    cut_power_and_restart()
    expect fields(send("ann", "DISCARDS"), "messages by reason") == "2 ann duplicates"
    expect fields(send("ann", "SHOW 2"), "key state discard") == "k2 discarded 1"
  })
}

test "a consumer gets the very bytes of any body, whatever they look like" (drawn: List<u8>) {
  with_server(() => {
    awkward = ["", "\n", "\r", " a \r\n", "\nCONFIRM 1.1\n"].map(text => copy text.bytes)
    var expected = List<u8>()
    for i, body in awkward + [drawn, List.filled_by(256, n => u8(n))] {
      request = concat(["DEPOSIT q {i} 4 {body.size}\noops\n", body, "\n"])
      expect write_bytes("shop", request, 1s).bytes() == "OK message={i + 1} group=1\n"
      expected.extend(concat(["receipt={i + 1}.1 key={i} body_size={body.size}\n", body, "\n"]))
    }

    expect send("ann", "REPLAY 1 sample=7") == "OK replay=1"
    expect write_bytes("shop", "COLLECT q 9\n", 1s).bytes() == concat(["OK 7\n", expected])
  })
}

test "every lease that has ended is counted, even if one change can't hold them all" {
  with_server(() => {
    start_replay(101, "sample=101 failure_limit=101 lease=30")
    _ = send("shop", "COLLECT q 100\nCOLLECT q 1")
    wait(28s)
    expect fields(send("ann", "STATUS 1"), "status out failed") == "running 101 0"
    wait(3s)
    expect fields(send("ann", "STATUS 1"), "status out failed") == "halted 0 101"
  })
}

// ## Asking for more time

fn extend_for_six_seconds(held: [Str]) {
  for _ in 0..6 {
    wait(1s)
    for receipt in held { expect send("shop", "EXTEND {receipt}") == "OK lease=3" }
  }
}

test "a consumer that keeps extending keeps its messages, and holds up the next batch" {
  with_server(() => {
    start_replay(3, "sample=2 lease=3")
    expect collect(5) == ["1.1", "2.1"]
    extend_for_six_seconds(["1.1", "2.1"])
    expect fields(send("ann", "SHOW 1"), "state attempts") == "out 1"
    expect send("shop", "COLLECT q 5") == "OK 0"
    expect send("ann", "STATUS 1")
      .contains(" status=running batch=2 left=1 out=2 confirmed=0 failed=0 ")

    for receipt in ["1.1", "2.1"] { expect send("shop", "CONFIRM {receipt}") == "OK" }
    expect send("ann", "STATUS 1").contains(" batch=4 left=1 out=0 confirmed=2 failed=0 ")
  })
}

test "silence is still a failure, beside an extended lease and after one" {
  with_server(() => {
    start_replay(3, "sample=2 lease=3")
    expect collect(5) == ["1.1", "2.1"]
    extend_for_six_seconds(["1.1"])
    expect fields(send("ann", "SHOW 2"), "state") == "overdue"
    expect fields(send("ann", "STATUS 1"), "status out failed") == "paused 1 1"

    wait(5s)
    expect fields(send("ann", "SHOW 1"), "state") == "overdue"
    expect fields(send("ann", "STATUS 1"), "out failed") == "0 2"
  })
}

test "EXTEND works after its replay has halted, and a bad one leaves the connection open" {
  with_server(() => {
    start_replay(3, "sample=3 failure_limit=1")
    expect collect(5) == ["1.1", "2.1", "3.1"]
    expect_replies([
      ("EXTEND 1.1", "OK lease=300"),
      (fail_request("1.1", "card expired"), "OK group=2"),
      ("EXTEND 2.1", "OK lease=300"),
    ])
    expect fields(send("ann", "STATUS 1"), "status out confirmed failed") == "halted 2 0 1"
    expect send("shop", "CONFIRM 2.1") == "OK"

    for receipt in ["1.1", "2.1", "3.2", "9.1"] {
      expect rejection(send("shop", "EXTEND {receipt}")) == "stale"
    }

    for request in ["EXTEND", "EXTEND 3", "EXTEND 3.1 60", "EXTEND 3 .1", "EXTEND 3.1.1"] {
      expect rejection(send("shop", request)) == "arguments"
    }

    not_utf8 = concat(["EXTEND 3.", [0xff], "\n"])
    expect write_bytes("shop", not_utf8, 1s).bytes().starts_with("ERR arguments ")
    expect send("shop", "EXTEND 3.1") == "OK lease=300"
    expect send("shop", numbered_deposit(3, "disk 3 is full")) == "OK message=3 group=1"
    expect rejection(send("shop", "EXTEND 3.1")) == "stale"
  })
}

test "an extended lease survives a power failure, and then ends on time" {
  with_server(() => {
    start_replay(3, "sample=1 lease=6")
    expect collect(5) == ["1.1"]
    wait(4s)
    expect send("shop", "EXTEND 1.1") == "OK lease=6"

    cut_power_and_restart()
    wait(4s)
    expect fields(send("ann", "SHOW 1"), "state") == "out"
    wait(4s)
    expect fields(send("ann", "SHOW 1"), "state") == "overdue"
    expect fields(send("ann", "STATUS 1"), "status failed") == "paused 1"
  })
}

test "EXTEND gives the lease of the replay that handed the message out" {
  with_server(() => {
    start_replay(3, "sample=1 lease=60")
    expect collect(5) == ["1.1"]
    expect_replies([("CANCEL 1", "OK"), ("REPLAY 1 sample=1 lease=900", "OK replay=2")])
    expect collect(5) == ["2.1"]
    expect send("shop", "EXTEND 1.1") == "OK lease=60"
    expect send("shop", "EXTEND 2.1") == "OK lease=900"
    expect fields(send("ann", "STATUS 1"), "status out") == "canceled 1"
  })
}

// ## Depositing again

test "depositing a message that's out counts as its failure, once" {
  with_server(() => {
    start_replay(6)
    expect collect(1) == ["1.1"]
    expect send("shop", numbered_deposit(1, "card expired")) == "OK message=1 group=2"
    expect rejection(send("shop", "CONFIRM 1.1")) == "stale"
    status = send("ann", "STATUS 1")
    expect fields(status, "status left out confirmed failed causes") == "paused 5 0 0 1 2:1"
    shown = send("ann", "SHOW 1")
    expect shown.ends_with("\ncard expired\nb1")

    cut_power_and_restart()
    expect send("shop", numbered_deposit(1, "disk full")) == "OK message=1 group=2"
    expect rejection(send("shop", fail_request("1.1", "disk full"))) == "stale"
    expect send("ann", "STATUS 1") == status and send("ann", "SHOW 1") == shown

    expect send("ann", "RESUME 1 accept=2") == "OK"
    expect collect(1) == ["2.1"]
    expect rejection(send("shop", deposit_request("q", "k2", "card expired", "zz"))) == "conflict"
    expect fields(send("ann", "STATUS 1"), "out failed") == "1 1"
    expect send("shop", numbered_deposit(2, "card expired")) == "OK message=2 group=2"
    expect fields(send("ann", "STATUS 1"), "status left out failed causes") == "running 4 0 2 2:2"
  })
}

test "depositing it with the same error counts too, and can halt the replay" {
  with_server(() => {
    start_replay(2, "failure_limit=1")
    expect collect(1) == ["1.1"]
    expect send("shop", numbered_deposit(1, "disk 1 is full")) == "OK message=1 group=1"
    expect fields(send("ann", "STATUS 1"), "status failed causes") == "halted 1 1:1"
    expect send("shop", "COLLECT q 1") == "OK 0"
  })
}

test "depositing an overdue message refiles it, and doesn't count twice" {
  with_server(() => {
    start_replay(2, "lease=1")
    expect collect(1) == ["1.1"]
    wait(3s)
    expect fields(send("ann", "SHOW 1"), "state") == "overdue"
    expect send("shop", numbered_deposit(1, "card expired")) == "OK message=1 group=2"
    expect rejection(send("shop", "CONFIRM 1.1")) == "stale"
    expect fields(send("ann", "STATUS 1"), "status failed causes") == "paused 1 none"
  })
}

// ## Long errors

fn stack_overflow(frames: Size) -> Text {
  frame = "\tat com.example.shop.pricing.DiscountResolver.resolve(DiscountResolver.java:42)\n"
  "java.lang.StackOverflowError\n{frame.repeat(frames)}"
}

test "a long stack trace is filed under its cause, and its two ends are kept" {
  with_server(() => {
    error = stack_overflow(1_024)
    expect send("shop", deposit_request("q", "a", error, "body")) == "OK message=1 group=1"
    expect send("shop", deposit_request("q", "b", stack_overflow(3), "")) == "OK message=2 group=1"
    expect send("ann", "SHOW 1").ends_with(
      " error_size=60024 body_size=4\n{error.first_bytes(30_000)}\n[21949 bytes left out]\n"
        + "{error.last_bytes(30_000)}\nbody"
    )

    expect send("ann", "REPLAY 1") == "OK replay=1"
    expect collect(1) == ["1.1"]
    frames = "  File \"cart.py\", line 12, in total\n".repeat(2_000)
    traceback = "Traceback (most recent call last):\n{frames}RecursionError: too deep"
    expect send("shop", fail_request("1.1", traceback)) == "OK group=2"
    expect send("ann", "GROUPS q").ends_with(
      "\ngroup=2 messages=1 replay=none cause=Traceback (most recent call last): RecursionError: too deep"
    )
  })
}

test "an error is kept whole up to 64 KiB, and taken up to 1 MiB" {
  with_server(() => {
    end = "x".repeat(30_000)
    for i, (size, kept_size, kept) in [
      (65_536, 65_536, "x".repeat(65_536)),
      (65_537, 60_023, "{end}\n[5537 bytes left out]\n{end}"),
      (1_048_576, 60_025, "{end}\n[988576 bytes left out]\n{end}"),
    ] {
      expect send("shop", deposit_request("q", "{i}", "x".repeat(size), "body"))
        == "OK message={i + 1} group=1"
      expect send("ann", "SHOW {i + 1}")
        .ends_with(" error_size={kept_size} body_size=4\n{kept}\nbody")
    }

    expect rejection(send("shop", deposit_request("q", "a", "x".repeat(1_048_577), "")))
      == "framing"
  })
}

type TraceSize = Int where 20 <= it <= 1 << 20

// Returns numbered frames that aren't UTF-8, and then enough spaces to make up the size.
fn frames_of_size(size: Size) -> List<u8> {
  var frames = List<u8>()
  while frames.size + 50 < size {
    frames.extend(concat(["\tat shop.Caf", [0xe9], ".pay€(Cafe.java:{frames.size})\n"]))
  }

  frames.grow_to(size, ' ')
  frames
}

// Only the middle of this error has its cause, and that's the part that may be left out.
fn expect_filed_by_every_request(size: TraceSize) {
  cause = "\ncard expired\n"
  start = frames_of_size((size - cause.size) / 2)
  error = concat([start, cause, frames_of_size(size - cause.size - start.size)])
  kept = if size <= 65_536 {
    copy error
  } else {
    concat([error[..30_000], "\n[{size - 60_000} bytes left out]\n", error[size - 30_000..]])
  }

  with_server(() => {
    start_replay(2)
    for receipt in ["1.1", "2.1"] { expect collect(1) == [receipt] }
    for (id, line, ending, reply) in [
      (1, "FAIL 1.1 {size}", "\n", "OK group=2\n"),
      (2, "DEPOSIT q k2 {size} 2", "\nb2\n", "OK message=2 group=2\n"),
      (3, "DEPOSIT q k3 {size} 2", "\nb3\n", "OK message=3 group=2\n"),
    ] {
      expect write_bytes("shop", concat([line, "\n", error, ending]), 10s).bytes() == reply
      expect write_bytes("ann", "SHOW {id}\n", 10s)
        .bytes()
        .ends_with(concat([" error_size={kept.size} body_size=2\n", kept, "\nb{id}\n"]))
    }

    expect send("ann", "GROUPS q") == "OK 1\ngroup=2 messages=3 replay=none cause=card expired"
  })
}

test "an error of any size is sorted as it was sent, and its body is whole" (size: TraceSize) {
  expect_filed_by_every_request(size)
}

test "so is one at each limit" {
  expect_filed_by_every_request(each(60_000, 60_001, 65_536, 65_537, 1 << 20))
}

// ## Correcting the sorting

fn merge_and_split() {
  expect deposit_each(five_errors) == "1 1 1 2 3"
  expect shown_groups([1, 2, 3, 4, 5]) == "1 1 1 2 3"
  groups = send("ann", "GROUPS q")
  expect_replies([
    ("RULE q returned 429", "OK rule=1"),
    ("RULE q has no address", "OK rule=2"),
    ("RULE q returned 429", "OK rule=1"),
    ("GROUPS q", groups),
    (numbered_deposit(6, "upstream returned 429 for request r6"), "OK message=6 group=4"),
    ("RESORT q", "OK moved=4 skipped=0"),
    ("RESORT q", "OK moved=0 skipped=0"),
  ])
  expect send("ann", "GROUPS q") == """
    OK 3
    group=4 messages=3 replay=none cause=(rule 1) returned 429
    group=5 messages=2 replay=none cause=(rule 2) has no address
    group=1 messages=1 replay=none cause=upstream returned <*> for request <*>
    """
}

fn replay_first_rule() {
  expect send("ann", "REPLAY 4") == "OK replay=1"
  expect collect(5) == ["6.1", "1.1", "3.1"]
  expect send("shop", fail_request("6.1", "customer Cy Li has no address")) == "OK group=5"
  expect fields(send("ann", "STATUS 1"), "status") == "paused"
  expect send("ann", "RESUME 1 accept=5") == "OK"
  expect send("shop", numbered_deposit(1, "shop 7 has no address")) == "OK message=1 group=5"
  expect fields(send("ann", "STATUS 1"), "status") == "running"
  expect send("shop", "CONFIRM 3.1") == "OK"
  expect fields(send("ann", "STATUS 1"), "status confirmed failed causes") == "finished 1 2 5:2"
  expect send("ann", "RULES q") == """
    OK 2
    rule=2 group=5 by=ann text=has no address
    rule=1 group=none by=ann text=returned 429
    """
}

fn take_rules_back() {
  expect_replies([
    ("RULE q customer", "OK rule=3"),
    ("RESORT q", "OK moved=3 skipped=0"),
    ("UNRULE 3", "OK"),
  ])
  expect send("ann", "GROUPS q")
    .contains("\ngroup=6 messages=3 replay=none cause=(rule 3) customer\n")
  expect send("ann", "RESORT q") == "OK moved=3 skipped=0"
  expect shown_groups([1, 4, 5, 6]) == "5 5 5 5"
  expect_replies([("UNRULE 2", "OK"), ("RESORT q", "OK moved=4 skipped=0")])
  expect shown_groups([1, 4, 5, 6]) == "7 8 9 10"
  expect send("ann", "GROUPS q")
    .contains("\ngroup=7 messages=1 replay=none cause=shop 7 has no address\n")
  expect_replies([("UNRULE 2", "missing"), ("RULE q has no address", "OK rule=4")])
}

test "an engineer can merge and split groups, replay the result, and take it all back" {
  with_server(() => {
    merge_and_split()
    cut_power_and_restart()
    replay_first_rule()
    take_rules_back()
  })
}

test "RESORT skips a message that's out, or whose group has a running replay" {
  with_server(() => {
    expect deposit_each(five_errors[..3]) == "1 1 1"
    expect send("ann", "REPLAY 1 sample=1") == "OK replay=1"
    expect collect(5) == ["1.1"]
    expect_replies([("RULE q returned 429", "OK rule=1"), ("RESORT q", "OK moved=0 skipped=2")])
    expect fields(send("ann", "STATUS 1"), "status left out") == "running 2 1"
    expect_replies([
      ("CANCEL 1", "OK"),
      ("RESORT q", "OK moved=1 skipped=1"),
      ("CONFIRM 1.1", "OK"),
    ])
  })
}

test "an overdue message moves with its receipt, and its new group's replay doesn't get it" {
  with_server(() => {
    start_replay(1, "lease=1")
    expect collect(5) == ["1.1"]
    wait(3s)
    expect_replies([
      ("RULE q is full", "OK rule=1"),
      (numbered_deposit(2, "disk 2 is full"), "OK message=2 group=2"),
      ("REPLAY 2", "OK replay=2"),
      ("RESORT q", "OK moved=1 skipped=0"),
    ])
    expect fields(send("ann", "SHOW 1"), "group state attempts") == "2 overdue 1"
    expect collect(5) == ["2.1"]
    expect send("shop", "CONFIRM 1.1") == "OK"
    expect fields(send("ann", "STATUS 2"), "left out confirmed") == "0 1 0"
  })
}

test "rules and their ids survive a power failure, and one too many leaves the connection open" {
  with_server(() => {
    for n in 1..=100 { expect send("ann", "RULE q text {n}") == "OK rule={n}" }
    expect rejection(send("ann", "RULE q another")) == "limit"
    expect send("ann", "UNRULE 100") == "OK"

    cut_power_and_restart()
    expect send("ann", "RULES q").starts_with("OK 99\nrule=99 group=none by=ann text=text 99\n")
    expect send("ann", "RULE q text 100") == "OK rule=101"
  })
}

test "a text needn't be UTF-8, and is matched byte for byte" {
  with_server(() => {
    for byte in [u8(0xe8), u8(0xe9)] {
      _ = write_bytes("shop", concat(["DEPOSIT q {byte} 4 0\ncaf", [byte], "\n\n"]), 1s)
    }

    expect write_bytes("ann", concat(["FIND q caf", [0xe9], "\n"]), 1s).bytes()
      == "OK 1 groups=1 matches=1\ngroup=1 matches=1 messages=2 cause=caf\u{fffd}\n"
    expect write_bytes("ann", concat(["RULE q ", [0xe9], "\n"]), 1s).bytes() == "OK rule=1\n"
    for (byte, expected) in [(u8(0xe8), "3 1"), (u8(0xe9), "4 2")] {
      reply = write_bytes("shop", concat(["DEPOSIT q b{byte} 4 0\ncaf", [byte], "\n\n"]), 1s)
      expect fields(reply.bytes().utf8_lossy(), "message group") == expected
    }

    expect send("ann", "RULES q") == "OK 1\nrule=1 group=2 by=ann text=\u{fffd}"
  })
}

// ## Clients that act at once

// Sends each request from a service's connection of its own, all at the same time.
fn send_together(requests: [Text]) -> List<Text> {
  for i in 0..requests.size { connect_service("racer-{i}") }
  tasks.map_index(requests.size, i => send("racer-{i}", requests[i]))
}

test "consumers that collect at once share the sample, and no message goes to two" {
  with_server(() => {
    start_replay(6, "sample=3")
    replies = simulate(only: [], () => send_together(List.filled(3, Text("COLLECT q 2"))))
    expect replies.flat_map(reply => receipts(reply)).sorted() == ["1.1", "2.1", "3.1"]
  })
}

test "services that deposit at once make one group, and store a repeat once" {
  with_server(() => {
    requests = ["a", "a", "b"].map(key => deposit_request("q", key, "user {key} left", "body"))
    replies = simulate(only: [], () => send_together(requests))
    expect replies[0] == replies[1]
    expect send("ann", "GROUPS q") == "OK 1\ngroup=1 messages=2 replay=none cause=user <*> left"
  })
}

test "of two answers for one receipt, only one is taken" {
  with_server(() => {
    start_replay(1)
    expect collect(1) == ["1.1"]
    replies = simulate(only: [], () => send_together(["CONFIRM 1.1", fail_request("1.1", "oops")]))
    outcome = (replies.map(reply => rejection(reply)), fields(send("ann", "SHOW 1"), "state"))
    expect outcome == (["OK", "stale"], "confirmed")
      or outcome == (["stale", "OK group=2"], "waiting")
  })
}

test "an EXTEND that races an answer doesn't bring the message back out" {
  with_server(() => {
    start_replay(1)
    expect collect(1) == ["1.1"]
    (answer, state) =
      each((Text("CONFIRM 1.1"), "confirmed"), (fail_request("1.1", "oops"), "waiting"))
    replies = simulate(only: [], () => send_together(["EXTEND 1.1", answer]))
    expect rejection(replies[0]) is "OK lease=300" | "stale" and replies[1].starts_with("OK")
    expect fields(send("ann", "SHOW 1"), "state") == state
  })
}

test "an EXTEND that's still being saved when the old lease ends keeps its message" {
  with_server(() => {
    start_replay(1, "lease=10")
    expect collect(1) == ["1.1"]
    wait(9s)
    set_disk_fault(:slow(3s))  // Until it's saved, each check of the leases sees the old deadline.
    expect send("shop", "EXTEND 1.1") == "OK lease=10"
    wait(6s)
    expect fields(send("ann", "STATUS 1"), "status out failed") == "running 1 0"
  })
}

test "an EXTEND that arrives while its message is being taken back is stale" {
  with_server(() => {
    start_replay(1, "lease=10")
    expect collect(1) == ["1.1"]
    set_disk_fault(:slow(3s))
    wait(12s)
    expect fields(send("ann", "SHOW 1"), "state") == "out"
    expect rejection(send("shop", "EXTEND 1.1")) == "stale"
    expect fields(send("ann", "STATUS 1"), "out failed") == "0 1"
  })
}

test "a failure that's reported several ways at once counts once" {
  with_server(() => {
    start_replay(2)
    expect collect(1) == ["1.1"]
    again = numbered_deposit(1, "oops")
    replies = simulate(only: [], () => send_together([again, again, fail_request("1.1", "oops")]))
    expect replies[..2].all(reply => reply == "OK message=1 group=2")
    expect rejection(replies[2]) is "OK group=2" | "stale"
    expect fields(send("ann", "STATUS 1"), "status out failed causes") == "paused 0 1 2:1"
  })
}

test "a deposit that races a confirmation is kept, whichever comes first" {
  with_server(() => {
    start_replay(1)
    expect collect(1) == ["1.1"]
    replies = simulate(only: [], () => send_together(["CONFIRM 1.1", numbered_deposit(1, "oops")]))
    outcome = "{rejection(replies[0])}, {replies[1]}"
    expect outcome == "stale, OK message=1 group=2" or outcome == "OK, OK message=2 group=2"
    expect send("ann", "GROUPS q") == "OK 1\ngroup=2 messages=1 replay=none cause=oops"
  })
}

test "a message is either handed out or discarded, if both are asked for at once" {
  with_server(() => {
    start_replay(1)
    (collected, discarded) = simulate(
      only: [],
      () => tasks.all(() => collect(1), () => rejection(send("ann", "DISCARD MESSAGE 1 why"))),
    )

    outcome = "{collected.size} {discarded} {fields(send("ann", "SHOW 1"), "state")}"
    expect outcome == "1 out out" or outcome == "0 OK discard=1 messages=1 discarded"
  })
}

test "engineers who discard one group at once each report just what they removed" {
  with_server(() => {
    deposit_one_cause(250)
    connect_engineer("bo")
    set_disk_fault(:slow(1s))
    replies = tasks.map(["ann", "bo"], name => send(name, "DISCARD GROUP 1 why"))

    expect replies.sorted() == ["OK discard=1 messages=150", "OK discard=2 messages=100"]
    expect send("ann", "DISCARDS").lines()[1..].map(line => fields(line, "discard messages"))
      == ["2 100", "1 150"]
    expect send("ann", "QUEUES") == "OK 0"
  })
}

test "a replay that starts during a group's discard keeps all that's left" {
  with_server(() => {
    deposit_one_cause(250)
    connect_engineer("bo")
    set_disk_fault(:slow(1s))  // The discard is recorded in one second, and takes a step in each.
    replies = tasks.all(
      () => send("ann", "DISCARD GROUP 1 why"),
      () => {
        wait(1500ms)
        send("bo", "REPLAY 1")
      },
    )

    expect replies == ("OK discard=1 messages=100 stopped_by_replay=1", "OK replay=1")
    expect fields(send("ann", "STATUS 1"), "status left") == "running 150"
    expect fields(send("ann", "DISCARDS"), "messages") == "100"
    expect collect(1) == ["101.1"]
  })
}

test "engineers who send RESORT at once move each message once, and keep their order" {
  with_server(() => {
    deposit_one_cause(250)
    connect_engineer("bo")
    expect send("ann", "RULE q is full") == "OK rule=1"
    set_disk_fault(:slow(1s))
    replies = tasks.map(["ann", "bo"], name => send(name, "RESORT q"))

    expect replies.sum(reply => fields(reply, "moved").to_int() else panic("{reply}")) == 250
    expect send("ann", "REPLAY 2 sample=100") == "OK replay=1"
    expect collect(100) == List.filled_by(100, i => "{i + 1}.1")
  })
}

test "a replay that starts during a RESORT keeps just the messages that it began with" {
  with_server(() => {
    deposit_one_cause(250)
    connect_engineer("bo")
    expect send("ann", "RULE q is full") == "OK rule=1"
    set_disk_fault(:slow(1s))
    (group, reply, left) =
      each((1, "OK moved=200 skipped=50", "50"), (2, "OK moved=250 skipped=0", "200"))
    replies = tasks.all(
      () => send("ann", "RESORT q"),
      () => {
        wait(1500ms)
        send("bo", "REPLAY {group}")
      },
    )

    expect replies == (reply, "OK replay=1")
    expect fields(send("ann", "STATUS 1"), "status left") == "running {left}"
  })
}

test "a late failure that races a RESORT is filed under its own error" {
  with_server(() => {
    start_replay(1, "lease=1")
    expect collect(1) == ["1.1"]
    wait(3s)
    expect send("ann", "RULE q is full") == "OK rule=1"
    (resorted, failed) = simulate(
      only: [],
      () => tasks.all(
        () => send("ann", "RESORT q"),
        () => send("shop", fail_request("1.1", "oops")),
      ),
    )

    outcome = "{resorted}, {failed}"
    expect outcome == "OK moved=1 skipped=0, OK group=3"
      or outcome == "OK moved=0 skipped=0, OK group=2"
    expect send("ann", "GROUPS q").ends_with(" messages=1 replay=none cause=oops")
  })
}

// ## Failures
// `simulate` runs each of these many times, with a crash, a power loss, a full disk or a failed
// sync at each write in turn.

test "whatever fails, an acknowledged deposit is kept, and trying again stores it once" {
  with_server(() => {
    request = deposit_request("q", "a", "oops", "body")
    reply = simulate(() => send("shop", request))

    connect_engineer("after")
    if reply.starts_with("OK") { expect send("after", "SHOW 1").ends_with("\noops\nbody") }
    expect send("after", request) == "OK message=1 group=1"
    expect send("after", "QUEUES") == "OK 1\nqueue=q messages=1 groups=1"
  })
}

test "whatever fails, a refiled message is whole, and the replay that it halted stays halted" {
  with_server(() => {
    start_replay(2, "failure_limit=1")
    expect collect(1) == ["1.1"]
    reply = simulate(() => send("shop", fail_request("1.1", "refused")))

    connect_engineer("after")
    shown = send("after", "SHOW 1")
    outcome = "{fields(shown, "group state")} {fields(send("after", "STATUS 1"), "status")}"
    expect outcome == "2 waiting halted" or (outcome == "1 out running" and reply != "OK group=2")
    expect shown.ends_with("\nb1")
  })
}

test "whatever fails, a second deposit counts once, and if it's acknowledged its receipt is stale" {
  with_server(() => {
    start_replay(2)
    expect collect(1) == ["1.1"]
    request = numbered_deposit(1, "refused")
    reply = simulate(() => send("shop", request))

    connect_engineer("after")
    if reply.starts_with("OK") { expect rejection(send("after", "CONFIRM 1.1")) == "stale" }
    expect send("after", request) == "OK message=1 group=2"
    expect fields(send("after", "STATUS 1"), "status out failed causes") == "paused 0 1 2:1"
    expect send("after", "SHOW 1").ends_with("\nrefused\nb1")
  })
}

test "whatever fails, an acknowledged EXTEND keeps its message, and no other" {
  with_server(() => {
    start_replay(2, "lease=120")
    expect collect(2) == ["1.1", "2.1"]
    wait(100s)
    reply = simulate(() => send("shop", "EXTEND 1.1"))

    wait(60s)
    connect_engineer("after")
    state = fields(send("after", "SHOW 1"), "state")
    if reply.starts_with("OK") { expect state == "out" }
    if rejection(reply) is "full" | "down" { expect state == "overdue" }
    expect fields(send("after", "SHOW 2"), "state") == "overdue"
  })
}

test "whatever fails, each message of a discarded group is either still there or on record" {
  with_server(() => {
    deposit_one_cause(2)
    reply = simulate(() => send("ann", "DISCARD GROUP 1 why"))

    connect_engineer("after")
    if send("after", "QUEUES") == "OK 0" {
      expect fields(send("after", "DISCARDS"), "messages reason") == "2 why"
      expect not rejection(reply) is "full" | "down"
    } else {
      expect fields(send("after", "QUEUES"), "messages") == "2"
      expect not reply.starts_with("OK")
    }
  })
}

test "a group's discard that fails partway doesn't say that nothing was saved" {
  with_server(() => {
    deposit_one_cause(250)
    set_disk_fault(:slow(1s))
    (reply, _) = tasks.all(
      () => send("ann", "DISCARD GROUP 1 why"),
      () => {
        wait(1500ms)
        set_disk_fault(:full)
      },
    )

    expect rejection(reply) == "unsure"
    set_disk_fault(:ok)
    cut_power_and_restart()
    expect fields(send("ann", "DISCARDS"), "messages") == "100"
    expect send("ann", "DISCARD GROUP 1 why") == "OK discard=2 messages=150"
  })
}

test "whatever fails, RESORT loses no message, and sending it again finishes the job" {
  with_server(() => {
    expect deposit_each(five_errors) == "1 1 1 2 3"
    expect send("ann", "RULE q has no address") == "OK rule=1"
    reply = simulate(() => send("ann", "RESORT q"))

    connect_engineer("after")
    again = send("after", "RESORT q")
    if reply.starts_with("OK") { expect again == "OK moved=0 skipped=0" }
    if rejection(reply) is "full" | "down" { expect again == "OK moved=2 skipped=0" }
    for i, group in [1, 1, 1, 4, 4] {
      shown = send("after", "SHOW {i + 1}")
      expect fields(shown, "group") == "{group}" and shown.ends_with("\n{five_errors[i]}\nb{i + 1}")
    }
  })
}

test "a RESORT that fails partway doesn't say that nothing was saved" {
  with_server(() => {
    deposit_one_cause(250)
    expect send("ann", "RULE q is full") == "OK rule=1"
    set_disk_fault(:slow(1s))
    (reply, _) = tasks.all(
      () => send("ann", "RESORT q"),
      () => {
        wait(500ms)
        set_disk_fault(:full)
      },
    )

    expect rejection(reply) == "unsure"
    set_disk_fault(:ok)
    cut_power_and_restart()
    expect send("ann", "RESORT q") == "OK moved=150 skipped=0"
  })
}

test "a deposit that can't be saved is refused, and isn't seen" {
  with_server(() => {
    set_disk_fault(:full)
    expect rejection(send("shop", deposit_request("q", "a", "oops", "body"))) == "full"
    expect send("ann", "QUEUES") == "OK 0"
  })
}

test "a shutdown waits for a deposit that has begun" {
  with_server(() => {
    set_disk_fault(:slow(1s))
    (reply, _) = tasks.all(
      () => send("shop", deposit_request("q", "a", "oops", "body")),
      () => {
        wait(100ms)
        send_sigterm()
      },
    )
    expect reply == "OK message=1 group=1"
  })
}
