// These tests run the real main on a simulated network, disk and clock.
import server/scenarios { close, power_loss, start, wait, write_bytes }
import ./client {
  connect_engineer, connect_service, deposit_request, fields, receipts, rejection, send,
  server_settings,
}

with scenarios

// Runs `scenario` with a service on the connection "shop", and an engineer on "ann".
fn with_server(scenario: fn()) {
  scenarios.run(main, settings: server_settings, () => {
    connect()
    scenario()
  })
}

fn connect() {
  connect_service("shop")
  connect_engineer("ann")
}

fn cut_power_and_restart() {
  for connection in ["shop", "ann"] { close(connection) }
  power_loss()
  start([])
  connect()
}

test "a deposit survives a power failure, byte for byte" {
  with_server(() => {
    body = List.filled_by(256, i => u8(i))
    request = concat(["DEPOSIT orders a 4 256\r\noops\r\n", body, "\r\n"])
    expect write_bytes("shop", request, 1s).bytes() == "OK message=1 group=1\n"

    cut_power_and_restart()
    expect write_bytes("ann", "SHOW 1\n", 1s).bytes().ends_with(concat(["\noops\n", body, "\n"]))
    expect rejection(send("ann", "SHOW 2")) == "missing"
    expect rejection(send("ann", "SHOW one")) == "arguments"
  })
}

test "after a malformed request, the lines that follow aren't run as commands" {
  with_server(() => {
    smuggled = deposit_request("orders", "a", "oops", "body")
    for (request, expected) in [
      ("HELLO", "unknown"),
      ("DEPOSIT orders a 4", "framing"),
      ("DEPOSIT orders é 4 4", "framing"),
      ("DEPOSIT orders a 4 1048577", "framing"),
      ("DEPOSIT orders a 65537 4", "framing"),
      ("FAIL 1 4", "framing"),
      ("FAIL 1.1 65537", "framing"),
      ("DEPOSIT orders a 4 3\noops\nbody", "framing"),
    ] {
      reply = write_bytes("shop", "{request}\n{smuggled}\n", 1s)
      expect rejection(reply.bytes().utf8_lossy()) == expected
      expect reply.is_closed()
      connect_service("shop")
    }

    expect rejection(send("ann", "SHOW 1")) == "missing"
  })
}

test "a deposit that's cut off isn't stored" {
  with_server(() => {
    expect send("shop", "DEPOSIT orders a 4 100\noops\nhalf") == ""
    close("shop")
    expect rejection(send("ann", "SHOW 1")) == "missing"
  })
}

test "nothing is done for a client without a token for its role" {
  with_server(() => {
    smuggled = deposit_request("orders", "a", "oops", "body")
    for first_line in [
      "SHOW 1",
      "AUTH service",
      "AUTH service wrong",
      "AUTH admin engineer-token-for-tests",
      "AUTH engineer service-token-for-tests",
    ] {
      reply = write_bytes("stranger", "{first_line}\n{smuggled}\n", 1s)
      expect rejection(reply.bytes().utf8_lossy()) == "token"
      expect reply.is_closed()
    }

    expect rejection(send("ann", "SHOW 1")) == "missing"
  })
}

test "a service can't use an engineer's commands" {
  with_server(() => {
    for request in [
      "QUEUES",
      "GROUPS orders",
      "MESSAGES 1",
      "SHOW 1",
      "REPLAY 1",
      "PAUSE 1",
      "RESUME 1",
      "CANCEL 1",
      "STATUS 1",
      "REPLAYS",
      "DISCARD MESSAGE 1 why",
      "DISCARD GROUP 1 why",
      "DISCARDS",
      "DISCARDED 1",
    ] {
      expect rejection(send("shop", request)) == "forbidden"
    }
  })
}

// Deposits this many messages with one cause, and starts replay 1 for them.
fn start_replay(count: Int, options: Str) {
  for n in 1..=count {
    expect send("shop", deposit_request("orders", "{n}", "timeout", "body of {n}"))
      == "OK message={n} group=1"
  }

  expect send("ann", "REPLAY 1 {options}") == "OK replay=1"
}

test "a message that's out survives a restart, and comes back if its consumer never answers" {
  with_server(() => {
    start_replay(3, "sample=2 lease=30")
    expect receipts(send("shop", "COLLECT orders 9")) == ["1.1", "2.1"]

    cut_power_and_restart()
    expect send("shop", "COLLECT orders 9") == "OK 0"
    expect send("shop", "CONFIRM 1.1") == "OK"
    wait(31s)
    expect fields(send("ann", "STATUS 1"), "status out confirmed failed") == "paused 0 1 1"
    expect fields(send("ann", "SHOW 2"), "group state") == "1 overdue"
  })
}

test "a discard's record survives a power failure, and names the engineer" {
  with_server(() => {
    for key in ["a", "b"] {
      _ = send("shop", deposit_request("orders", key, "oops", "body"))
    }

    expect send("ann", "DISCARD GROUP 1 duplicates") == "OK discard=1 messages=2"

    cut_power_and_restart()
    expect fields(send("ann", "DISCARDS"), "messages by reason") == "2 ann duplicates"
    expect fields(send("ann", "SHOW 2"), "key state discard") == "b discarded 1"
  })
}
