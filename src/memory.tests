import ./client { fail_request, fields }
import ./desk { Desk }

// Each of these errors has a template of its own, of about 16 KB.
fn long_error(name: Str) -> Text { name + " {"w".repeat(100)}".repeat(99) }

fn Desk.add_long_templates(edit self, count: Int) {
  for _ in 0..count {
    name = "n{@state.last_message_id()}Error"
    expect @deposit(name, long_error(name)).starts_with("OK ")
  }
}

fn Desk.add_rule_groups(edit self, count: Int) {
  for _ in 0..count {
    text = "{Int(@state.last_message_id()).zero_pad(200)}"
    expect @send("RULE orders {text}").starts_with("OK ")
    expect @deposit(text, text).starts_with("OK ")
  }
}

// Two long templates fit in this, and so do 24 rules' groups.
fn Desk.gauge(self, has_room: Bool) -> Gauge {
  Gauge { has_room, last_group: @state.last_group_id(), for_new_groups: 48_000 }
}

// Whether a step of RESORT could keep the groups that `add_groups` makes.
fn Desk.admits(edit self, gauge: Gauge, add_groups: fn(edit Desk)) -> Bool {
  last = @state.last_group_id()
  add_groups(edit self)
  gauge.note_room(edit @state)
  gauge.admits_groups_after(@state, last)
}

test "a full server's share for templates is used up, and comes back as they go" {
  var desk = Desk {}
  for expected in [true, true, false] {
    expect desk.admits(desk.gauge(has_room: false), it => it.add_long_templates(1)) == expected
  }

  for group in [1, 3] {
    expect desk.send("DISCARD GROUP {group} why").starts_with("OK ")
  }

  expect desk.admits(desk.gauge(has_room: false), it => it.add_long_templates(1))
}

test "the groups that there was room for don't count against the share" {
  var desk = Desk {}
  desk.add_long_templates(5)
  desk.gauge(has_room: true).note_room(edit desk.state)
  expect desk.admits(desk.gauge(has_room: false), it => it.add_long_templates(2))
  expect not desk.admits(desk.gauge(has_room: false), it => it.add_long_templates(1))
  expect desk.admits(desk.gauge(has_room: true), it => it.add_long_templates(2))
}

test "steps that all saw the same room have to share it" {
  var desk = Desk {}
  gauge = desk.gauge(has_room: true)
  for expected in [true, true, false] {
    expect desk.admits(gauge, it => it.add_long_templates(1)) == expected
  }
}

test "rules' groups have a part of their own" {
  var desk = Desk {}
  gauge = desk.gauge(has_room: false)
  expect not desk.admits(gauge, it => it.add_long_templates(3))
  expect desk.admits(gauge, it => it.add_rule_groups(24))
  expect not desk.admits(gauge, it => it.add_rule_groups(2))

  expect desk.send("DISCARD GROUP 1 why").starts_with("OK ")
  expect desk.send("DISCARD GROUP 2 why").starts_with("OK ")
  expect desk.admits(gauge, it => it.add_long_templates(1))
}

// ## Failures

// The server is full, and this many messages are out, for replay 1 of group 1.
fn full_desk(count: Int) -> Desk {
  var desk = Desk {}
  desk.deposit_many(count, "disk 1 broke")
  _ = desk.send("REPLAY 1 sample={count} failure_limit=100")
  expect desk.collect().size == count
  desk.gauge(has_room: true).note_room(edit desk.state)
  desk.memory = desk.gauge(has_room: false)
  desk
}

// Reports that a message failed, and returns the cause that it's filed under.
fn Desk.report(edit self, id: Int, error: Str, by_deposit: Bool = false) -> Text {
  reply = if by_deposit { @deposit("{id}", error) } else { @send(fail_request("{id}.1", error)) }
  @state.groups.get(GroupId(fields(reply, "group").to_int() else 0))?.cause() else panic("{reply}")
}

test "a failure whose template won't fit is unsorted, and counts as any other" {
  var desk = full_desk(7)
  by_deposit = each(false, true)
  for (id, error, cause) in [
    (1, long_error("aError"), long_error("aError")),
    (2, long_error("bError"), long_error("bError")),
    (3, long_error("cError"), "(unsorted)"),
    (4, long_error("dError"), "(unsorted)"),
    (5, "a short one", "a short one"),
  ] {
    expect desk.report(id, error, by_deposit) == cause
  }

  expect desk.status("status failed causes") == "paused 5 2:1,3:1,4:2,5:1"
  expect desk.send("SHOW 4").ends_with("\n{long_error("dError")}\nbody of 4")

  expect desk.send("DISCARD GROUP 2 why").starts_with("OK ")
  expect desk.report(6, long_error("cError"), by_deposit) == long_error("cError")
}

test "with no room for a template, a rule or an existing one still takes a failure" {
  var desk = full_desk(4)
  desk.memory.for_new_groups = 0
  _ = desk.send("RULE orders zip")
  expect desk.report(1, "KeyError: 'zip'") == "(rule 1) zip"
  expect desk.report(2, "disk 2 broke") == "disk <*> broke"
  expect desk.report(3, "card expired") == "(unsorted)"
}

test "failures share their part with RESORT, and it starts again once there's room" {
  var desk = full_desk(3)
  expect desk.admits(desk.gauge(has_room: false), it => it.add_long_templates(2))
  expect desk.report(1, long_error("aError")) == "(unsorted)"
  desk.memory = desk.gauge(has_room: true)
  expect desk.report(2, long_error("aError")) == long_error("aError")
}

data Report { word_count: u8, word_size: u8, by_deposit: Bool }

test "whatever is reported, the new causes fit in the share" (reports: [Report; 30]) {
  var desk = full_desk(reports.size)
  var cause_bytes = 0
  for index, report in reports {
    error =
      "n{index}Error" + " {"w".repeat(1 + Int(report.word_size))}".repeat(Int(report.word_count))
    cause = desk.report(index + 1, error, report.by_deposit)
    if cause != "(unsorted)" { cause_bytes += cause.size }
  }

  expect 0 < cause_bytes <= 36_000
  expect desk.status("failed") == "30"
}
