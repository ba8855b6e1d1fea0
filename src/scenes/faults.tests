// A server whose disk or power fails. `simulate` runs its step many times, with a crash, a power
// loss, a full disk or a failed sync at each write in turn.
import tasks
import server/scenarios { send_sigterm, set_disk_fault, wait }
import ../client {
  connect_engineer, deposit_request, fail_request, fields, five_errors, rejection, send,
}
import ../main { with_server }
import ./helpers {
  collect, cut_power_and_restart, deposit_each, deposit_one_cause, numbered_deposit, start_replay,
}

with scenarios

test "whatever fails, an acknowledged deposit is kept, and trying again stores it once" {
  with_server(() => {
    request = deposit_request("q", "a", "oops", "body")
    reply = simulate(() => send("shop", request))

    connect_engineer("after")
    if reply.starts_with("OK") { expect send("after", "SHOW 1").ends_with("\noops\nbody") }
    expect send("after", request) == "OK message=1 group=1"
    expect send("after", "QUEUES") == "OK 1\nqueue=q messages=1 groups=1"
  })
}

test "whatever fails, a refiled message is whole, and the replay that it halted stays halted" {
  with_server(() => {
    start_replay(2, "failure_limit=1")
    expect collect(1) == ["1.1"]
    reply = simulate(() => send("shop", fail_request("1.1", "refused")))

    connect_engineer("after")
    shown = send("after", "SHOW 1")
    outcome = "{fields(shown, "group state")} {fields(send("after", "STATUS 1"), "status")}"
    expect outcome == "2 waiting halted" or (outcome == "1 out running" and reply != "OK group=2")
    expect shown.ends_with("\nb1")
  })
}

test "whatever fails, a second deposit counts once, and if it's acknowledged its receipt is stale" {
  with_server(() => {
    start_replay(2)
    expect collect(1) == ["1.1"]
    request = numbered_deposit(1, "refused")
    reply = simulate(() => send("shop", request))

    connect_engineer("after")
    if reply.starts_with("OK") { expect rejection(send("after", "CONFIRM 1.1")) == "stale" }
    expect send("after", request) == "OK message=1 group=2"
    expect fields(send("after", "STATUS 1"), "status out failed causes") == "paused 0 1 2:1"
    expect send("after", "SHOW 1").ends_with("\nrefused\nb1")
  })
}

test "whatever fails, an acknowledged EXTEND keeps its message, and no other" {
  with_server(() => {
    start_replay(2, "lease=120")
    expect collect(2) == ["1.1", "2.1"]
    wait(100s)
    reply = simulate(() => send("shop", "EXTEND 1.1"))

    wait(60s)
    connect_engineer("after")
    state = fields(send("after", "SHOW 1"), "state")
    if reply.starts_with("OK") { expect state == "out" }
    if rejection(reply) is "full" | "down" { expect state == "overdue" }
    expect fields(send("after", "SHOW 2"), "state") == "overdue"
  })
}

test "whatever fails, each message of a discarded group is either still there or on record" {
  with_server(() => {
    deposit_one_cause(2)
    reply = simulate(() => send("ann", "DISCARD GROUP 1 why"))

    connect_engineer("after")
    if send("after", "QUEUES") == "OK 0" {
      expect fields(send("after", "DISCARDS"), "messages reason") == "2 why"
      expect not rejection(reply) is "full" | "down"
    } else {
      expect fields(send("after", "QUEUES"), "messages") == "2"
      expect not reply.starts_with("OK")
    }
  })
}

test "a group's discard that fails partway doesn't say that nothing was saved" {
  with_server(() => {
    deposit_one_cause(250)
    set_disk_fault(:slow(1s))
    (reply, _) = tasks.all(
      () => send("ann", "DISCARD GROUP 1 why"),
      () => {
        wait(1500ms)
        set_disk_fault(:full)
      },
    )

    expect rejection(reply) == "unsure"
    set_disk_fault(:ok)
    cut_power_and_restart()
    expect fields(send("ann", "DISCARDS"), "messages") == "100"
    expect send("ann", "DISCARD GROUP 1 why") == "OK discard=2 messages=150"
  })
}

test "whatever fails, RESORT loses no message, and sending it again finishes the job" {
  with_server(() => {
    expect deposit_each(five_errors) == "1 1 1 2 3"
    expect send("ann", "RULE q has no address") == "OK rule=1"
    reply = simulate(() => send("ann", "RESORT q"))

    connect_engineer("after")
    again = send("after", "RESORT q")
    if reply.starts_with("OK") { expect again == "OK moved=0 skipped=0" }
    if rejection(reply) is "full" | "down" { expect again == "OK moved=2 skipped=0" }
    for i, group in [1, 1, 1, 4, 4] {
      shown = send("after", "SHOW {i + 1}")
      expect fields(shown, "group") == "{group}" and shown.ends_with("\n{five_errors[i]}\nb{i + 1}")
    }
  })
}

test "a RESORT that fails partway doesn't say that nothing was saved" {
  with_server(() => {
    deposit_one_cause(250)
    expect send("ann", "RULE q is full") == "OK rule=1"
    set_disk_fault(:slow(1s))
    (reply, _) = tasks.all(
      () => send("ann", "RESORT q"),
      () => {
        wait(500ms)
        set_disk_fault(:full)
      },
    )

    expect rejection(reply) == "unsure"
    set_disk_fault(:ok)
    cut_power_and_restart()
    expect send("ann", "RESORT q") == "OK moved=150 skipped=0"
  })
}

test "a deposit that can't be saved is refused, and isn't seen" {
  with_server(() => {
    set_disk_fault(:full)
    expect rejection(send("shop", deposit_request("q", "a", "oops", "body"))) == "full"
    expect send("ann", "QUEUES") == "OK 0"
  })
}

test "a shutdown waits for a deposit that has begun" {
  with_server(() => {
    set_disk_fault(:slow(1s))
    (reply, _) = tasks.all(
      () => send("shop", deposit_request("q", "a", "oops", "body")),
      () => {
        wait(100ms)
        send_sigterm()
      },
    )
    expect reply == "OK message=1 group=1"
  })
}
