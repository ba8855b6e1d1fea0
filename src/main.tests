// Scenes, which run the real main on a simulated network, disk and clock. These are about signing
// in, reading requests and keeping what was sent. The rest are in scenes/, a file for each topic.
import server/scenarios { close, write_bytes }
import ./client {
  connect_engineer, connect_service, deposit_request, fields, rejection, send, server_settings,
}
import ./scenes/helpers { connect, cut_power_and_restart, deposit_one_cause }

with scenarios

// Runs `scenario` with a service on the connection "shop", and an engineer on "ann".
pub fn with_server(scenario: fn()) {
  scenarios.run(main, settings: server_settings, () => {
    connect()
    scenario()
  })
}

test "a deposit survives a power failure, byte for byte" {
  with_server(() => {
    body = List.filled_by(256, i => u8(i))
    request = concat(["DEPOSIT q a 4 256\r\noops\r\n", body, "\r\n"])
    expect write_bytes("shop", request, 1s).bytes() == "OK message=1 group=1\n"

    cut_power_and_restart()
    expect write_bytes("ann", "SHOW 1\n", 1s).bytes().ends_with(concat(["\noops\n", body, "\n"]))
    expect rejection(send("ann", "SHOW 2")) == "missing"
    expect rejection(send("ann", "SHOW one")) == "arguments"
  })
}

test "after a malformed request, the lines that follow aren't run as commands" {
  with_server(() => {
    smuggled = deposit_request("q", "a", "oops", "body")
    for (request, expected) in [
      ("HELLO", "unknown"),
      ("DEPOSIT q a 4", "framing"),
      ("DEPOSIT q é 4 4", "framing"),
      ("DEPOSIT q a 4 1048577", "framing"),
      ("DEPOSIT q a 1048577 4", "framing"),
      ("FAIL 1 4", "framing"),
      ("FAIL 1.1 1048577", "framing"),
      ("DEPOSIT q a 4 3\noops\nbody", "framing"),
    ] {
      reply = write_bytes("shop", "{request}\n{smuggled}\n", 1s)
      expect rejection(reply.bytes().utf8_lossy()) == expected
      expect reply.is_closed()
      connect_service("shop")
    }

    expect rejection(send("ann", "SHOW 1")) == "missing"
  })
}

test "a command with too few or too many arguments leaves the connection open" {
  bare_commands = """
    COLLECT EXTEND CONFIRM GROUPS MESSAGES SHOW FIND RULE UNRULE RULES RESORT REPLAY STATUS PAUSE
    CANCEL RESUME DISCARD DISCARDED
    """.words()
    .list()
  with_server(() => {
    for line in bare_commands + ["QUEUES a b", "REPLAYS 1 2", "DISCARDS 1 2"] {
      reply = write_bytes("ann", "{line}\n", 1s)
      expect rejection(reply.bytes().utf8_lossy()) == "arguments" and not reply.is_closed()
    }
  })
}

test "a line that isn't a command, or gives no size for its payload, closes the connection" {
  with_server(() => {
    for (line, expected) in [
      (concat(["DEPOSIT"]), "framing"),
      (concat(["FAIL"]), "framing"),
      (concat([""]), "unknown"),
      (concat(["queues"]), "unknown"),
      (concat(["CONFIRM 1.1", [0xff]]), "unknown"),
    ] {
      reply = write_bytes("ann", concat([line, "\n"]), 1s)
      expect rejection(reply.bytes().utf8_lossy()) == expected and reply.is_closed()
      connect_engineer("ann")
    }
  })
}

test "a reason may have 1,000 bytes, and a line 4,096" {
  with_server(() => {
    deposit_one_cause(1)
    expect rejection(send("ann", "DISCARD MESSAGE 1 {"r".repeat(1_001)}")) == "arguments"
    expect send("ann", "DISCARD MESSAGE 1 {"r".repeat(1_000)}") == "OK discard=1 messages=1"
    expect send("ann", "QUEUES".pad_end(4_096)) == "OK 0"

    reply = write_bytes("ann", "{"QUEUES".pad_end(4_097)}\n", 1s)
    expect reply.bytes() == "ERR framing the line is too long\n" and reply.is_closed()
  })
}

test "a deposit that's cut off isn't stored" {
  with_server(() => {
    expect send("shop", "DEPOSIT q a 4 100\noops\nhalf") == ""
    close("shop")
    expect rejection(send("ann", "SHOW 1")) == "missing"
  })
}

test "nothing is done for a client without a token for its role" {
  with_server(() => {
    smuggled = deposit_request("q", "a", "oops", "body")
    for first_line in [
      "SHOW 1",
      "AUTH service",
      "AUTH service wrong",
      "AUTH admin engineer-token-for-tests",
      "AUTH engineer service-token-for-tests",
    ] {
      reply = write_bytes("stranger", "{first_line}\n{smuggled}\n", 1s)
      expect rejection(reply.bytes().utf8_lossy()) == "token"
      expect reply.is_closed()
    }

    expect rejection(send("ann", "SHOW 1")) == "missing"
  })
}

test "a service can't use an engineer's commands" {
  with_server(() => {
    for request in [
      "QUEUES",
      "GROUPS q",
      "MESSAGES 1",
      "SHOW 1",
      "REPLAY 1",
      "PAUSE 1",
      "RESUME 1",
      "CANCEL 1",
      "STATUS 1",
      "REPLAYS",
      "DISCARD MESSAGE 1 why",
      "DISCARD GROUP 1 why",
      "DISCARDS",
      "DISCARDED 1",
      "FIND q oops",
      "RULE q oops",
      "RULES q",
      "UNRULE 1",
      "RESORT q",
    ] {
      expect rejection(send("shop", request)) == "forbidden"
    }
  })
}

test "a discard's record survives a power failure, and names the engineer" {
  with_server(() => {
    deposit_one_cause(2)
    expect send("ann", "DISCARD GROUP 1 duplicates") == "OK discard=1 messages=2"

    cut_power_and_restart()
    expect fields(send("ann", "DISCARDS"), "messages by reason") == "2 ann duplicates"
    expect fields(send("ann", "SHOW 2"), "key state discard") == "k2 discarded 1"
  })
}

test "a consumer gets the very bytes of any body, whatever they look like" (drawn: List<u8>) {
  with_server(() => {
    awkward = ["", "\n", "\r", " a \r\n", "\nCONFIRM 1.1\n"].map(text => copy text.bytes)
    var expected = List<u8>()
    for i, body in awkward + [drawn, List.filled_by(256, n => u8(n))] {
      request = concat(["DEPOSIT q {i} 4 {body.size}\noops\n", body, "\n"])
      expect write_bytes("shop", request, 1s).bytes() == "OK message={i + 1} group=1\n"
      expected.extend(concat(["receipt={i + 1}.1 key={i} body_size={body.size}\n", body, "\n"]))
    }

    expect send("ann", "REPLAY 1 sample=7") == "OK replay=1"
    expect write_bytes("shop", "COLLECT q 9\n", 1s).bytes() == concat(["OK 7\n", expected])
  })
}
