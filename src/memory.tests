import ./desk { Desk }

// Each of these errors has a template of its own, of about 16 KB.
fn Desk.add_long_templates(edit self, count: Int) {
  for _ in 0..count {
    name = "n{@state.last_message_id()}Error"
    expect @deposit(name, name + " {"w".repeat(100)}".repeat(99)).starts_with("OK ")
  }
}

fn Desk.add_rule_groups(edit self, count: Int) {
  for _ in 0..count {
    text = "{Int(@state.last_message_id()).zero_pad(200)}"
    expect @send("RULE orders {text}").starts_with("OK ")
    expect @deposit(text, text).starts_with("OK ")
  }
}

// Two long templates fit in this, and so do 24 rules' groups.
fn Desk.gauge(self, has_room: Bool) -> Gauge {
  Gauge { has_room, last_group: @state.last_group_id(), for_new_groups: 48_000 }
}

// Whether a step of RESORT could keep the groups that `add_groups` makes.
fn Desk.admits(edit self, gauge: Gauge, add_groups: fn(edit Desk)) -> Bool {
  last = @state.last_group_id()
  add_groups(edit self)
  gauge.note_room(edit @state)
  gauge.admits_groups_after(@state, last)
}

test "a full server's share for templates is used up, and comes back as they go" {
  var desk = Desk {}
  for expected in [true, true, false] {
    expect desk.admits(desk.gauge(has_room: false), it => it.add_long_templates(1)) == expected
  }

  for group in [1, 3] {
    expect desk.send("DISCARD GROUP {group} why").starts_with("OK ")
  }

  expect desk.admits(desk.gauge(has_room: false), it => it.add_long_templates(1))
}

test "the groups that there was room for don't count against the share" {
  var desk = Desk {}
  desk.add_long_templates(5)
  desk.gauge(has_room: true).note_room(edit desk.state)
  expect desk.admits(desk.gauge(has_room: false), it => it.add_long_templates(2))
  expect not desk.admits(desk.gauge(has_room: false), it => it.add_long_templates(1))
  expect desk.admits(desk.gauge(has_room: true), it => it.add_long_templates(2))
}

test "steps that all saw the same room have to share it" {
  var desk = Desk {}
  gauge = desk.gauge(has_room: true)
  for expected in [true, true, false] {
    expect desk.admits(gauge, it => it.add_long_templates(1)) == expected
  }
}

test "rules' groups have a part of their own" {
  var desk = Desk {}
  gauge = desk.gauge(has_room: false)
  expect not desk.admits(gauge, it => it.add_long_templates(3))
  expect desk.admits(gauge, it => it.add_rule_groups(24))
  expect not desk.admits(gauge, it => it.add_rule_groups(2))

  expect desk.send("DISCARD GROUP 1 why").starts_with("OK ")
  expect desk.send("DISCARD GROUP 2 why").starts_with("OK ")
  expect desk.admits(gauge, it => it.add_long_templates(1))
}
