import ./client { deposit_request, fail_request, fields }
import ./desk { Desk }
import ./resort { Resort }

// Two long templates fit in this, and so do 24 rules' groups.
const share = 48_000

// Each of these errors has a template of its own, of about 16 KB.
fn long_error(name: Str) -> Text { name + " {"w".repeat(100)}".repeat(99) }

// Sets the queue up so that its RESORT will make this many long templates.
fn Desk.prepare_templates(edit self, queue: Str, count: Int) {
  rule = fields(@send("RULE {queue} www"), "rule")
  for n in 0..count {
    expect @send(deposit_request(queue, "{n}", long_error("n{n}Error"), "")).starts_with("OK ")
  }

  expect @send("UNRULE {rule}") == "OK"
}

// Sets the queue up so that its RESORT will make this many rules' groups, with the longest texts.
fn Desk.prepare_rule_groups(edit self, queue: Str, count: Int) {
  for n in 0..count {
    expect @send(deposit_request(queue, "{n}", n.zero_pad(200), "")).starts_with("OK ")
    expect @send("RULE {queue} {n.zero_pad(200)}").starts_with("OK ")
  }
}

// The share moves with the memory that's unused, so it can shrink below what a RESORT has taken.
fn Desk.overdraw_share(edit self, queue: Str) {
  @for_new_groups = 2 * share
  expect @send("RESORT {queue}").starts_with("OK ")
  @for_new_groups = share
}

fn Desk.discard_a_group(edit self, queue: Str) {
  expect @send("DISCARD GROUP {fields(@send("GROUPS {queue}"), "group")} why").starts_with("OK ")
}

// Reports that a message failed, and returns the cause that it's filed under.
fn Desk.report(edit self, id: Int, error: Str, by_deposit: Bool = false) -> Text {
  reply = if by_deposit { @deposit("{id}", error) } else { @send(fail_request("{id}.1", error)) }
  @state.groups.get(GroupId(fields(reply, "group").to_int() else 0))?.cause() else panic("{reply}")
}

// This many messages are out, for replay 1 of group 1.
fn handed_out(count: Int) -> Desk {
  var desk = Desk { for_new_groups: share }
  desk.deposit_many(count, "disk 1 broke")
  _ = desk.send("REPLAY 1 sample={count} failure_limit=100")
  expect desk.collect().size == count
  desk
}

fn full_desk(count: Int) -> Desk { Desk { ..handed_out(count), has_room: false } }

// ## New messages

test "a full server refuses a new message, and takes a repeat of one that it has" {
  var desk = full_desk(2)
  expect desk.deposit("new", each("disk 1 broke", "card expired")) == "ERR full"
  expect desk.send("QUEUES") == "OK 1\nqueue=orders messages=2 groups=1"
  expect desk.deposit("1", "disk 1 broke") == "OK message=1 group=1"
}

// ## RESORT

test "a full server's share for templates is used up, and comes back as they go" {
  var desk = Desk { for_new_groups: share }
  for queue in ["a", "b", "c"] { desk.prepare_templates(queue, 1) }
  desk.has_room = false
  for queue in ["a", "b"] { expect desk.send("RESORT {queue}") == "OK moved=1 skipped=0" }
  expect desk.send("RESORT c") == "ERR full"

  desk.discard_a_group("a")
  expect desk.send("RESORT c") == "OK moved=1 skipped=0"
}

test "the groups that there was room for don't count against the share" {
  var desk = Desk { for_new_groups: share }
  for n in 0..5 {
    expect desk.deposit("{n}", long_error("n{n}Error")).starts_with("OK ")
  }

  for (queue, count) in [("a", 2), ("b", 1), ("c", 2)] { desk.prepare_templates(queue, count) }
  desk.has_room = false
  expect desk.send("RESORT a") == "OK moved=2 skipped=0"
  expect desk.send("RESORT b") == "ERR full"

  desk.has_room = true
  expect desk.send("RESORT c") == "OK moved=2 skipped=0"
}

test "a group counts against the share until the memory has been measured with it, and had room" {
  var desk = Desk { for_new_groups: share }
  for (queue, count) in [("a", 2), ("b", 1), ("c", 1), ("d", 1)] {
    desk.prepare_templates(queue, count)
  }

  for queue in ["a", "b"] { expect desk.send("RESORT {queue}").starts_with("OK ") }
  desk.has_room = false
  expect desk.send("RESORT c") == "OK moved=1 skipped=0"
  expect desk.send("RESORT d") == "ERR full"
}

test "steps that all saw the same room have to share it" {
  var desk = Desk { for_new_groups: share }
  for queue in ["a", "b", "c"] { desk.prepare_templates(queue, 1) }
  gauge = desk.gauge()
  for queue in ["a", "b"] {
    expect desk.resort_step(Resort(desk.state, queue), gauge)?.moved == 1
  }

  expect desk.resort_step(Resort(desk.state, "c"), gauge) fails error.Error { status: 507, .. }
}

test "rules' groups have a part of their own, and each part works while the other is overdrawn" {
  var desk = Desk { for_new_groups: share }
  desk.prepare_rule_groups("orders", 24)
  desk.prepare_rule_groups("emails", 2)
  desk.prepare_templates("a", 3)
  desk.prepare_templates("b", 1)
  desk.has_room = false
  expect desk.send("RESORT a") == "ERR full"
  desk.overdraw_share("a")
  expect desk.send("RESORT orders") == "OK moved=24 skipped=0"
  expect desk.send("RESORT emails") == "ERR full"

  desk.overdraw_share("emails")
  for _ in 0..2 { desk.discard_a_group("a") }
  expect desk.send("RESORT b") == "OK moved=1 skipped=0"
}

// ## Failures

test "a failure whose template won't fit is unsorted, and counts as any other" {
  var desk = full_desk(7)
  by_deposit = each(false, true)
  for (id, error, cause) in [
    (1, long_error("aError"), long_error("aError")),
    (2, long_error("bError"), long_error("bError")),
    (3, long_error("cError"), "(unsorted)"),
    (4, long_error("dError"), "(unsorted)"),
    (5, "a short one", "a short one"),
  ] {
    expect desk.report(id, error, by_deposit) == cause
  }

  expect desk.status("status failed causes") == "paused 5 2:1,3:1,4:2,5:1"
  expect desk.send("SHOW 4").ends_with("\n{long_error("dError")}\nbody of 4")

  expect desk.send("DISCARD GROUP 2 why").starts_with("OK ")
  expect desk.report(6, long_error("cError"), by_deposit) == long_error("cError")
}

test "with no room for a template, a rule or an existing one still takes a failure" {
  var desk = full_desk(4)
  desk.for_new_groups = 0
  _ = desk.send("RULE orders zip")
  expect desk.report(1, "KeyError: 'zip'") == "(rule 1) zip"
  expect desk.report(2, "disk 2 broke") == "disk <*> broke"
  expect desk.report(3, "card expired") == "(unsorted)"
}

test "failures share their part with RESORT, and it starts again once there's room" {
  var desk = handed_out(3)
  desk.prepare_templates("a", 2)
  desk.has_room = false
  expect desk.send("RESORT a") == "OK moved=2 skipped=0"
  expect desk.report(1, long_error("aError")) == "(unsorted)"
  desk.has_room = true
  expect desk.report(2, long_error("aError")) == long_error("aError")
}

data Report { word_count: u8, word_size: u8, by_deposit: Bool }

test "whatever is reported, the new causes fit in the share" (reports: [Report; 30]) {
  var desk = full_desk(reports.size)
  var cause_bytes = 0
  for index, report in reports {
    error =
      "n{index}Error" + " {"w".repeat(1 + Int(report.word_size))}".repeat(Int(report.word_count))
    cause = desk.report(index + 1, error, report.by_deposit)
    if cause != "(unsorted)" { cause_bytes += cause.size }
  }

  expect 0 < cause_bytes <= 36_000
  expect desk.status("failed") == "30"
}
