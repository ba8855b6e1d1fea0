// Errors that are too long to keep whole.
import server/scenarios { write_bytes }
import ../client { deposit_request, fail_request, rejection, send }
import ../main { with_server }
import ./helpers { collect, start_replay }

with scenarios

fn stack_overflow(frames: Size) -> Text {
  frame = "\tat com.example.shop.pricing.DiscountResolver.resolve(DiscountResolver.java:42)\n"
  "java.lang.StackOverflowError\n{frame.repeat(frames)}"
}

type TraceSize = Int where 20 <= it <= 1 << 20

// Returns numbered frames that aren't UTF-8, and then enough spaces to make up the size.
fn frames_of_size(size: Size) -> List<u8> {
  var frames = List<u8>()
  while frames.size + 50 < size {
    frames.extend(concat(["\tat shop.Caf", [0xe9], ".pay€(Cafe.java:{frames.size})\n"]))
  }

  frames.grow_to(size, ' ')
  frames
}

// Only the middle of this error has its cause, and that's the part that may be left out.
fn expect_filed_by_every_request(size: TraceSize) {
  cause = "\ncard expired\n"
  start = frames_of_size((size - cause.size) / 2)
  error = concat([start, cause, frames_of_size(size - cause.size - start.size)])
  kept = if size <= 65_536 {
    copy error
  } else {
    concat([error[..30_000], "\n[{size - 60_000} bytes left out]\n", error[size - 30_000..]])
  }

  with_server(() => {
    start_replay(2)
    for receipt in ["1.1", "2.1"] { expect collect(1) == [receipt] }
    for (id, line, ending, reply) in [
      (1, "FAIL 1.1 {size}", "\n", "OK group=2\n"),
      (2, "DEPOSIT q k2 {size} 2", "\nb2\n", "OK message=2 group=2\n"),
      (3, "DEPOSIT q k3 {size} 2", "\nb3\n", "OK message=3 group=2\n"),
    ] {
      expect write_bytes("shop", concat([line, "\n", error, ending]), 10s).bytes() == reply
      expect write_bytes("ann", "SHOW {id}\n", 10s)
        .bytes()
        .ends_with(concat([" error_size={kept.size} body_size=2\n", kept, "\nb{id}\n"]))
    }

    expect send("ann", "GROUPS q") == "OK 1\ngroup=2 messages=3 replay=none cause=card expired"
  })
}

test "a long stack trace is filed under its cause, and its two ends are kept" {
  with_server(() => {
    error = stack_overflow(1_024)
    expect send("shop", deposit_request("q", "a", error, "body")) == "OK message=1 group=1"
    expect send("shop", deposit_request("q", "b", stack_overflow(3), "")) == "OK message=2 group=1"
    expect send("ann", "SHOW 1").ends_with(
      " error_size=60024 body_size=4\n{error.first_bytes(30_000)}\n[21949 bytes left out]\n"
        + "{error.last_bytes(30_000)}\nbody"
    )

    expect send("ann", "REPLAY 1") == "OK replay=1"
    expect collect(1) == ["1.1"]
    frames = "  File \"cart.py\", line 12, in total\n".repeat(2_000)
    traceback = "Traceback (most recent call last):\n{frames}RecursionError: too deep"
    expect send("shop", fail_request("1.1", traceback)) == "OK group=2"
    expect send("ann", "GROUPS q").ends_with(
      "\ngroup=2 messages=1 replay=none cause=Traceback (most recent call last): RecursionError: too deep"
    )
  })
}

test "an error is kept whole up to 64 KiB, and taken up to 1 MiB" {
  with_server(() => {
    end = "x".repeat(30_000)
    for i, (size, kept_size, kept) in [
      (65_536, 65_536, "x".repeat(65_536)),
      (65_537, 60_023, "{end}\n[5537 bytes left out]\n{end}"),
      (1_048_576, 60_025, "{end}\n[988576 bytes left out]\n{end}"),
    ] {
      expect send("shop", deposit_request("q", "{i}", "x".repeat(size), "body"))
        == "OK message={i + 1} group=1"
      expect send("ann", "SHOW {i + 1}")
        .ends_with(" error_size={kept_size} body_size=4\n{kept}\nbody")
    }

    expect rejection(send("shop", deposit_request("q", "a", "x".repeat(1_048_577), "")))
      == "framing"
  })
}

test "an error of any size is sorted as it was sent, and its body is whole" (size: TraceSize) {
  expect_filed_by_every_request(size)
}

test "so is one at each limit" {
  expect_filed_by_every_request(each(60_000, 60_001, 65_536, 65_537, 1 << 20))
}
