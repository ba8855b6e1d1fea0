// Clients that act at once.
import tasks
import server/scenarios { set_disk_fault, wait }
import ../client {
  connect_engineer, connect_service, deposit_request, fail_request, fields, receipts, rejection,
  send,
}
import ../main { with_server }
import ./helpers { collect, deposit_one_cause, numbered_deposit, start_replay }

with scenarios

// Sends each request from a service's connection of its own, all at the same time.
fn send_together(requests: [Text]) -> List<Text> {
  for i in 0..requests.size { connect_service("racer-{i}") }
  tasks.map_index(requests.size, i => send("racer-{i}", requests[i]))
}

test "consumers that collect at once share the sample, and no message goes to two" {
  with_server(() => {
    start_replay(6, "sample=3")
    replies = simulate(only: [], () => send_together(List.filled(3, Text("COLLECT q 2"))))
    expect replies.flat_map(reply => receipts(reply)).sorted() == ["1.1", "2.1", "3.1"]
  })
}

test "services that deposit at once make one group, and store a repeat once" {
  with_server(() => {
    requests = ["a", "a", "b"].map(key => deposit_request("q", key, "user {key} left", "body"))
    replies = simulate(only: [], () => send_together(requests))
    expect replies[0] == replies[1]
    expect send("ann", "GROUPS q") == "OK 1\ngroup=1 messages=2 replay=none cause=user <*> left"
  })
}

test "of two answers for one receipt, only one is taken" {
  with_server(() => {
    start_replay(1)
    expect collect(1) == ["1.1"]
    replies = simulate(only: [], () => send_together(["CONFIRM 1.1", fail_request("1.1", "oops")]))
    outcome = (replies.map(reply => rejection(reply)), fields(send("ann", "SHOW 1"), "state"))
    expect outcome == (["OK", "stale"], "confirmed")
      or outcome == (["stale", "OK group=2"], "waiting")
  })
}

test "an EXTEND that races an answer doesn't bring the message back out" {
  with_server(() => {
    start_replay(1)
    expect collect(1) == ["1.1"]
    (answer, state) =
      each((Text("CONFIRM 1.1"), "confirmed"), (fail_request("1.1", "oops"), "waiting"))
    replies = simulate(only: [], () => send_together(["EXTEND 1.1", answer]))
    expect rejection(replies[0]) is "OK lease=300" | "stale" and replies[1].starts_with("OK")
    expect fields(send("ann", "SHOW 1"), "state") == state
  })
}

test "an EXTEND that's still being saved when the old lease ends keeps its message" {
  with_server(() => {
    start_replay(1, "lease=10")
    expect collect(1) == ["1.1"]
    wait(9s)
    set_disk_fault(:slow(3s))  // Until it's saved, each check of the leases sees the old deadline.
    expect send("shop", "EXTEND 1.1") == "OK lease=10"
    wait(6s)
    expect fields(send("ann", "STATUS 1"), "status out failed") == "running 1 0"
  })
}

test "an EXTEND that arrives while its message is being taken back is stale" {
  with_server(() => {
    start_replay(1, "lease=10")
    expect collect(1) == ["1.1"]
    set_disk_fault(:slow(3s))
    wait(12s)
    expect fields(send("ann", "SHOW 1"), "state") == "out"
    expect rejection(send("shop", "EXTEND 1.1")) == "stale"
    expect fields(send("ann", "STATUS 1"), "out failed") == "0 1"
  })
}

test "a failure that's reported several ways at once counts once" {
  with_server(() => {
    start_replay(2)
    expect collect(1) == ["1.1"]
    again = numbered_deposit(1, "oops")
    replies = simulate(only: [], () => send_together([again, again, fail_request("1.1", "oops")]))
    expect replies[..2].all(reply => reply == "OK message=1 group=2")
    expect rejection(replies[2]) is "OK group=2" | "stale"
    expect fields(send("ann", "STATUS 1"), "status out failed causes") == "paused 0 1 2:1"
  })
}

test "a deposit that races a confirmation is kept, whichever comes first" {
  with_server(() => {
    start_replay(1)
    expect collect(1) == ["1.1"]
    replies = simulate(only: [], () => send_together(["CONFIRM 1.1", numbered_deposit(1, "oops")]))
    outcome = "{rejection(replies[0])}, {replies[1]}"
    expect outcome == "stale, OK message=1 group=2" or outcome == "OK, OK message=2 group=2"
    expect send("ann", "GROUPS q") == "OK 1\ngroup=2 messages=1 replay=none cause=oops"
  })
}

test "a message is either handed out or discarded, if both are asked for at once" {
  with_server(() => {
    start_replay(1)
    (collected, discarded) = simulate(
      only: [],
      () => tasks.all(() => collect(1), () => rejection(send("ann", "DISCARD MESSAGE 1 why"))),
    )

    outcome = "{collected.size} {discarded} {fields(send("ann", "SHOW 1"), "state")}"
    expect outcome == "1 out out" or outcome == "0 OK discard=1 messages=1 discarded"
  })
}

test "engineers who discard one group at once each report just what they removed" {
  with_server(() => {
    deposit_one_cause(250)
    connect_engineer("bo")
    set_disk_fault(:slow(1s))
    replies = tasks.map(["ann", "bo"], name => send(name, "DISCARD GROUP 1 why"))

    expect replies.sorted() == ["OK discard=1 messages=150", "OK discard=2 messages=100"]
    expect send("ann", "DISCARDS").lines()[1..].map(line => fields(line, "discard messages"))
      == ["2 100", "1 150"]
    expect send("ann", "QUEUES") == "OK 0"
  })
}

test "a replay that starts during a group's discard keeps all that's left" {
  with_server(() => {
    deposit_one_cause(250)
    connect_engineer("bo")
    set_disk_fault(:slow(1s))  // The discard is recorded in one second, and takes a step in each.
    replies = tasks.all(
      () => send("ann", "DISCARD GROUP 1 why"),
      () => {
        wait(1500ms)
        send("bo", "REPLAY 1")
      },
    )

    expect replies == ("OK discard=1 messages=100 stopped_by_replay=1", "OK replay=1")
    expect fields(send("ann", "STATUS 1"), "status left") == "running 150"
    expect fields(send("ann", "DISCARDS"), "messages") == "100"
    expect collect(1) == ["101.1"]
  })
}

test "engineers who send RESORT at once move each message once, and keep their order" {
  with_server(() => {
    deposit_one_cause(250)
    connect_engineer("bo")
    expect send("ann", "RULE q is full") == "OK rule=1"
    set_disk_fault(:slow(1s))
    replies = tasks.map(["ann", "bo"], name => send(name, "RESORT q"))

    expect replies.sum(reply => fields(reply, "moved").to_int() else panic("{reply}")) == 250
    expect send("ann", "REPLAY 2 sample=100") == "OK replay=1"
    expect collect(100) == List.filled_by(100, i => "{i + 1}.1")
  })
}

test "a replay that starts during a RESORT keeps just the messages that it began with" {
  with_server(() => {
    deposit_one_cause(250)
    connect_engineer("bo")
    expect send("ann", "RULE q is full") == "OK rule=1"
    set_disk_fault(:slow(1s))
    (group, reply, left) =
      each((1, "OK moved=200 skipped=50", "50"), (2, "OK moved=250 skipped=0", "200"))
    replies = tasks.all(
      () => send("ann", "RESORT q"),
      () => {
        wait(1500ms)
        send("bo", "REPLAY {group}")
      },
    )

    expect replies == (reply, "OK replay=1")
    expect fields(send("ann", "STATUS 1"), "status left") == "running {left}"
  })
}

test "a late failure that races a RESORT is filed under its own error" {
  with_server(() => {
    start_replay(1, "lease=1")
    expect collect(1) == ["1.1"]
    wait(3s)
    expect send("ann", "RULE q is full") == "OK rule=1"
    (resorted, failed) = simulate(
      only: [],
      () => tasks.all(
        () => send("ann", "RESORT q"),
        () => send("shop", fail_request("1.1", "oops")),
      ),
    )

    outcome = "{resorted}, {failed}"
    expect outcome == "OK moved=1 skipped=0, OK group=3"
      or outcome == "OK moved=0 skipped=0, OK group=2"
    expect send("ann", "GROUPS q").ends_with(" messages=1 replay=none cause=oops")
  })
}
