// Leases that end, and consumers that ask for more time.
import server/scenarios { wait, write_bytes }
import ../client { fail_request, fields, rejection, send }
import ../main { with_server }
import ./helpers { collect, cut_power_and_restart, expect_replies, numbered_deposit, start_replay }

with scenarios

fn extend_for_six_seconds(held: [Str]) {
  for _ in 0..6 {
    wait(1s)
    for receipt in held { expect send("shop", "EXTEND {receipt}") == "OK lease=3" }
  }
}

test "a message that's out survives a restart, and comes back if its consumer never answers" {
  with_server(() => {
    start_replay(3, "sample=2 lease=30")
    expect collect(9) == ["1.1", "2.1"]

    cut_power_and_restart()
    expect send("shop", "COLLECT q 9") == "OK 0"
    expect send("shop", "CONFIRM 1.1") == "OK"
    wait(31s)
    expect fields(send("ann", "STATUS 1"), "status out confirmed failed") == "paused 0 1 1"
    expect fields(send("ann", "SHOW 2"), "group state") == "1 overdue"
  })
}

test "every lease that has ended is counted, even if one change can't hold them all" {
  with_server(() => {
    start_replay(101, "sample=101 failure_limit=101 lease=30")
    _ = send("shop", "COLLECT q 100\nCOLLECT q 1")
    wait(28s)
    expect fields(send("ann", "STATUS 1"), "status out failed") == "running 101 0"
    wait(3s)
    expect fields(send("ann", "STATUS 1"), "status out failed") == "halted 0 101"
  })
}

test "a consumer that keeps extending keeps its messages, and holds up the next batch" {
  with_server(() => {
    start_replay(3, "sample=2 lease=3")
    expect collect(5) == ["1.1", "2.1"]
    extend_for_six_seconds(["1.1", "2.1"])
    expect fields(send("ann", "SHOW 1"), "state attempts") == "out 1"
    expect send("shop", "COLLECT q 5") == "OK 0"
    expect send("ann", "STATUS 1")
      .contains(" status=running batch=2 left=1 out=2 confirmed=0 failed=0 ")

    for receipt in ["1.1", "2.1"] { expect send("shop", "CONFIRM {receipt}") == "OK" }
    expect send("ann", "STATUS 1").contains(" batch=4 left=1 out=0 confirmed=2 failed=0 ")
  })
}

test "silence is still a failure, beside an extended lease and after one" {
  with_server(() => {
    start_replay(3, "sample=2 lease=3")
    expect collect(5) == ["1.1", "2.1"]
    extend_for_six_seconds(["1.1"])
    expect fields(send("ann", "SHOW 2"), "state") == "overdue"
    expect fields(send("ann", "STATUS 1"), "status out failed") == "paused 1 1"

    wait(5s)
    expect fields(send("ann", "SHOW 1"), "state") == "overdue"
    expect fields(send("ann", "STATUS 1"), "out failed") == "0 2"
  })
}

test "EXTEND works after its replay has halted, and a bad one leaves the connection open" {
  with_server(() => {
    start_replay(3, "sample=3 failure_limit=1")
    expect collect(5) == ["1.1", "2.1", "3.1"]
    expect_replies([
      ("EXTEND 1.1", "OK lease=300"),
      (fail_request("1.1", "card expired"), "OK group=2"),
      ("EXTEND 2.1", "OK lease=300"),
    ])
    expect fields(send("ann", "STATUS 1"), "status out confirmed failed") == "halted 2 0 1"
    expect send("shop", "CONFIRM 2.1") == "OK"

    for receipt in ["1.1", "2.1", "3.2", "9.1"] {
      expect rejection(send("shop", "EXTEND {receipt}")) == "stale"
    }

    for request in ["EXTEND", "EXTEND 3", "EXTEND 3.1 60", "EXTEND 3 .1", "EXTEND 3.1.1"] {
      expect rejection(send("shop", request)) == "arguments"
    }

    not_utf8 = concat(["EXTEND 3.", [0xff], "\n"])
    expect write_bytes("shop", not_utf8, 1s).bytes().starts_with("ERR arguments ")
    expect send("shop", "EXTEND 3.1") == "OK lease=300"
    expect send("shop", numbered_deposit(3, "disk 3 is full")) == "OK message=3 group=1"
    expect rejection(send("shop", "EXTEND 3.1")) == "stale"
  })
}

test "an extended lease survives a power failure, and then ends on time" {
  with_server(() => {
    start_replay(3, "sample=1 lease=6")
    expect collect(5) == ["1.1"]
    wait(4s)
    expect send("shop", "EXTEND 1.1") == "OK lease=6"

    cut_power_and_restart()
    wait(4s)
    expect fields(send("ann", "SHOW 1"), "state") == "out"
    wait(4s)
    expect fields(send("ann", "SHOW 1"), "state") == "overdue"
    expect fields(send("ann", "STATUS 1"), "status failed") == "paused 1"
  })
}

test "EXTEND gives the lease of the replay that handed the message out" {
  with_server(() => {
    start_replay(3, "sample=1 lease=60")
    expect collect(5) == ["1.1"]
    expect_replies([("CANCEL 1", "OK"), ("REPLAY 1 sample=1 lease=900", "OK replay=2")])
    expect collect(5) == ["2.1"]
    expect send("shop", "EXTEND 1.1") == "OK lease=60"
    expect send("shop", "EXTEND 2.1") == "OK lease=900"
    expect fields(send("ann", "STATUS 1"), "status out") == "canceled 1"
  })
}
