// These tests break each rule on purpose, which the commands never do.
import ./desk { Desk }

const out = MessageId(1)
const waiting = MessageId(2)
const first_replay = ReplayId(1)

// Returns a State with one group, whose replay has one message out and two to go.
fn mid_replay() -> State {
  var desk = Desk {}
  desk.deposit_many(4, "oops")
  for request in ["DISCARD MESSAGE 4 why", "REPLAY 1 failure_limit=1", "COLLECT orders 1"] {
    expect desk.send(request).starts_with("OK")
  }

  desk.state
}

fn after_cancel() -> State {
  var state = mid_replay()
  state.edit_pace(pace => pace.cancel())
  state
}

// Returns the name of the rule that this edit breaks, or "" if it's allowed.
fn broken_by(make_edit: fn(edit State) fails Rejection, start: State? = none) -> Text {
  before = start else mid_replay()
  var after = copy before, tx = saved_state.fake_tx("", Moment.epoch())
  make_edit(edit after)
  saved_state.run_rules(before, after, edit tx)
  tx.broken_rule.map(rule => "{rule.text()}") else ""
}

fn State.edit_message(edit self, id: MessageId, make_edit: fn(edit Message)) {
  expect @messages.update(id, make_edit)
}

fn State.edit_pace(edit self, make_edit: fn(edit Pace) fails Rejection) {
  expect @replays.update(first_replay, replay => make_edit(edit replay.pace))
}

fn State.send_out(edit self, id: MessageId) {
  @edit_message(id, message => {
    message.attempts += 1
    message.custody = :out(first_replay, Moment.epoch() + 5m)
  })
}

fn State.move_to(edit self, group: GroupId, id: MessageId) {
  place = @new_place()
  @edit_message(id, it => { it = Message { ..it, group, place } })
}

fn State.discard_under_new_record(edit self, id: MessageId, group: GroupId) {
  at = Moment.epoch()
  record = Discard { queue: "orders", group, cause: "oops", reason: "why", by: "ann", at }
  @discards.insert(DiscardId(2), record)
  @resolve(id, :discarded(DiscardId(2)), at)
}

test "a message can't be left without a group" {
  rule = "every message is in a group of its own queue"
  expect broken_by(state => state.groups.remove(GroupId(1))) == rule
  expect broken_by(state => state.edit_message(waiting, it => { it.group = GroupId(9) })) == rule
}

test "a message can't be in another queue's group, or change its queue" {
  rule = "every message is in a group of its own queue"
  mail = Group { queue: "mail", template: none }
  expect broken_by(state => state.groups.put(GroupId(1), mail)) == rule
  expect broken_by(state => state.edit_message(waiting, it => { it.queue = "mail" })) == rule
  for (queue, expected) in [(Queue("mail"), rule), (Queue("orders"), "")] {
    expect broken_by(state => {
      state.groups.put(GroupId(2), Group { queue, template: none })
      state.move_to(GroupId(2), waiting)
    }, after_cancel()) == expected
  }
}

test "a body can't be edited or lost" {
  rule = "a body is never altered"
  expect broken_by(state => _ = state.letters.update(waiting, it => it.body.push('!'))) == rule
  expect broken_by(state => state.letters.remove(waiting)) == rule
}

test "a message can't leave without a confirmation or a record" {
  rule = "a message leaves only by confirmation or a recorded discard"
  now = Moment.epoch()
  expect broken_by(state => state.discard_under_new_record(waiting, GroupId(1))) == ""
  expect broken_by(state => state.messages.remove(waiting)) == rule
  expect broken_by(state => state.resolve(waiting, :confirmed("bo"), now)) == rule
  expect broken_by(state => state.resolve(waiting, :discarded(DiscardId(9)), now)) == rule
  expect broken_by(state => state.resolve(out, :discarded(DiscardId(1)), now)) == rule
}

test "a discard can't take from another group, or go on under a replay" {
  rule = "a discard takes only from its group, and gives way to a replay"
  expect broken_by(state => state.discard_under_new_record(waiting, GroupId(2))) == rule

  earlier: Ending = :discarded(DiscardId(1))
  expect broken_by(state => state.resolve(waiting, earlier, Moment.epoch())) == rule
  expect broken_by(state => state.resolve(waiting, earlier, Moment.epoch()), after_cancel()) == ""
}

test "a record can't be removed" {
  rule = "a record is never changed or removed"
  expect broken_by(state => state.discards.remove(DiscardId(1))) == rule
  expect broken_by(state => state.outcomes.remove(MessageId(4))) == rule
}

test "a paused or halted replay can't hand out" {
  var before = mid_replay()
  before.edit_pace(pace => if each(true, false) {
    pace.pause()
  } else {
    pace.count_failure(:silence)
  })

  expect broken_by(state => state.send_out(waiting), before)
    == "only a running replay that's below its failure limit hands out"
}

test "a replay can't forget its failures" {
  var before = mid_replay()
  before.edit_pace(pace => pace.count_failure(:silence))
  rule = "a replay's terms, its failures and its end are never undone"
  expect broken_by(state => state.edit_pace(pace => { pace = Pace(pace.plan) }), before) == rule
  expect broken_by(state => state.replays.remove(first_replay)) == rule
}

test "a replay that was canceled or has finished can't run again" {
  var before = mid_replay()
  before.edit_pace(pace => {
    pace.confirm()
    if each(true, false) { pace.cancel() } else { pace.finish_if_idle() }
  })

  expect broken_by(state => state.edit_pace(pace => { pace = Pace(pace.plan) }), before)
    == "a replay's terms, its failures and its end are never undone"
}

test "a replay can't come to cover other messages, or change its lease" {
  expect broken_by(state => _ = state.replays.update(first_replay, replay => match each(0..4) {
    0 => replay.last_place = Place(9)
    1 => replay.group = GroupId(9)
    2 => replay.lease = 1s
    else => replay.queue = "mail"
  })) == "a replay's terms, its failures and its end are never undone"
}

test "a message that comes back can't be counted as a success" {
  is_failure = each(true, false)
  expect broken_by(state => {
    place = state.new_place()
    state.edit_message(out, it => { it = Message { ..it, place, custody: :waiting } })
    state.edit_pace(pace => if is_failure { pace.count_failure(:silence) } else { pace.confirm() })
  }) == if is_failure { "" } else { "a message that comes back counts against its replay" }
}

test "a message can't go out twice, or return to where its replay will reach it" {
  rule = "a replay hands a message out once, and to one consumer"
  expect broken_by(state => state.send_out(out)) == rule
  expect broken_by(state => {
    state.edit_message(out, it => { it.custody = :waiting })
    state.edit_pace(pace => pace.count_failure(:silence))
  }) == rule
}

test "a message that's out can't pass to another replay" {
  var before = after_cancel()
  before.replays.put(ReplayId(2), mid_replay().replay(first_replay))
  expect broken_by(
    state => state.edit_message(out, it => { it.custody = :out(ReplayId(2), Moment.epoch() + 5m) }),
    before,
  ) == "a replay hands a message out once, and to one consumer"
}

fn State.set_deadline(edit self, deadline: Moment) {
  @edit_message(out, it => { it.custody = :out(first_replay, deadline) })
}

test "a lease can start again, but only from now and in full" {
  rule = "a lease is given in full, and its message isn't taken back before it ends"
  var before = after_cancel()
  before.set_deadline(Moment.epoch() + 1s)
  (lease, expected) = each((5m, ""), (299s, rule), (301s, rule))
  expect broken_by(state => state.set_deadline(Moment.epoch() + lease), before) == expected
}

test "a message can't be taken back before its lease ends" {
  rule = "a lease is given in full, and its message isn't taken back before it ends"
  (time_left, expected) = each((0s, ""), (1ms, rule))
  var before = mid_replay()
  before.set_deadline(Moment.epoch() + time_left)
  expect broken_by(state => {
    place = state.new_place()
    state.edit_message(out, it => { it = Message { ..it, place, custody: :overdue } })
    state.edit_pace(pace => pace.count_failure(:silence))
  }, before) == expected
}

test "a stale receipt can't become good again" {
  rule = "a receipt that was used or replaced is never good again"
  expect broken_by(state => state.edit_message(waiting, it => { it.custody = :overdue })) == rule
  expect broken_by(state => state.edit_message(waiting, it => { it.attempts -= 1 })) == rule
}

test "a message can't go out without being counted" {
  expect broken_by(state => state.send_out(waiting))
    == "a replay counts each message that it has out"
  expect broken_by(state => {
    state.send_out(waiting)
    state.edit_pace(pace => pace.hand_out(1))
  }) == ""
}

fn group_of_rule(text: Str) -> Group {
  Group {
    queue: "orders",
    template: none,
    rule: GroupRule { id: RuleId(1), text: copy text.bytes },
  }
}

test "a message can't be in a rule's group without its text" {
  rule = "every message in a rule's group has that rule's text"
  var before = after_cancel()
  before.groups.put(GroupId(2), group_of_rule("oops"))
  before.move_to(GroupId(2), waiting)
  for (text, expected) in [("oop", ""), ("Oops", rule)] {
    expect broken_by(state => {
      state.groups.put(GroupId(2), group_of_rule(text))
      state.move_to(GroupId(2), waiting)
    }, after_cancel()) == expected
  }

  for (error, expected) in [("oops again", ""), ("disk full", rule)] {
    latest = NewError { error: copy error.bytes }
    expect broken_by(state => state.new_errors.put(waiting, latest), copy before) == expected
  }

  expect broken_by(state => state.groups.put(GroupId(2), group_of_rule("disk")), copy before)
    == rule
}

test "a message can't be moved out of an open replay, or into one's reach" {
  rule = "a message that moves joins no replay, and is taken from none"
  var before = mid_replay()
  if each(true, false) { before.edit_pace(pace => pace.pause()) }
  before.groups.put(GroupId(2), group_of_rule("oops"))
  expect broken_by(state => state.move_to(GroupId(2), waiting), copy before) == rule

  before.edit_pace(pace => pace.cancel())
  expect broken_by(state => state.move_to(GroupId(2), waiting), copy before) == ""
  expect broken_by(
    state => state.edit_message(waiting, it => { it.group = GroupId(2) }),
    copy before,
  ) == rule
  expect broken_by(state => {
    state.move_to(GroupId(2), waiting)
    state.edit_message(waiting, it => { it.attempts += 1 })
  }, copy before) == rule
}
