// A DEPOSIT of a message that a consumer may still answer for.
import server/scenarios { wait }
import ../client { deposit_request, fail_request, fields, rejection, send }
import ../main { with_server }
import ./helpers { collect, cut_power_and_restart, numbered_deposit, start_replay }

with scenarios

test "depositing a message that's out counts as its failure, once" {
  with_server(() => {
    start_replay(6)
    expect collect(1) == ["1.1"]
    expect send("shop", numbered_deposit(1, "card expired")) == "OK message=1 group=2"
    expect rejection(send("shop", "CONFIRM 1.1")) == "stale"
    status = send("ann", "STATUS 1")
    expect fields(status, "status left out confirmed failed causes") == "paused 5 0 0 1 2:1"
    shown = send("ann", "SHOW 1")
    expect shown.ends_with("\ncard expired\nb1")

    cut_power_and_restart()
    expect send("shop", numbered_deposit(1, "disk full")) == "OK message=1 group=2"
    expect rejection(send("shop", fail_request("1.1", "disk full"))) == "stale"
    expect send("ann", "STATUS 1") == status and send("ann", "SHOW 1") == shown

    expect send("ann", "RESUME 1 accept=2") == "OK"
    expect collect(1) == ["2.1"]
    expect rejection(send("shop", deposit_request("q", "k2", "card expired", "zz"))) == "conflict"
    expect fields(send("ann", "STATUS 1"), "out failed") == "1 1"
    expect send("shop", numbered_deposit(2, "card expired")) == "OK message=2 group=2"
    expect fields(send("ann", "STATUS 1"), "status left out failed causes") == "running 4 0 2 2:2"
  })
}

test "depositing it with the same error counts too, and can halt the replay" {
  with_server(() => {
    start_replay(2, "failure_limit=1")
    expect collect(1) == ["1.1"]
    expect send("shop", numbered_deposit(1, "disk 1 is full")) == "OK message=1 group=1"
    expect fields(send("ann", "STATUS 1"), "status failed causes") == "halted 1 1:1"
    expect send("shop", "COLLECT q 1") == "OK 0"
  })
}

test "depositing an overdue message refiles it, and doesn't count twice" {
  with_server(() => {
    start_replay(2, "lease=1")
    expect collect(1) == ["1.1"]
    wait(3s)
    expect fields(send("ann", "SHOW 1"), "state") == "overdue"
    expect send("shop", numbered_deposit(1, "card expired")) == "OK message=1 group=2"
    expect rejection(send("shop", "CONFIRM 1.1")) == "stale"
    expect fields(send("ann", "STATUS 1"), "status failed causes") == "paused 1 none"
  })
}
