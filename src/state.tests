// These tests break each rule on purpose, which the commands never do.
import ./desk { Desk }

const out = MessageId(1)
const waiting = MessageId(2)
const first_replay = ReplayId(1)

// Returns a State with one group, whose replay has one message out and two to go.
fn mid_replay() -> State {
  var desk = Desk {}
  desk.deposit_many(4, "oops")
  for request in ["DISCARD MESSAGE 4 why", "REPLAY 1 failure_limit=1", "COLLECT orders 1"] {
    expect desk.send(request).starts_with("OK")
  }

  desk.state
}

// Returns the name of the rule that this edit breaks, or "" if it's allowed.
fn broken_by(make_edit: fn(edit State) fails Rejection, start: State? = none) -> Text {
  before = start else mid_replay()
  var after = copy before, tx = saved_state.fake_tx("", Moment.epoch())
  make_edit(edit after)
  saved_state.run_rules(before, after, edit tx)
  tx.broken_rule.map(rule => "{rule.text()}") else ""
}

fn State.edit_message(edit self, id: MessageId, make_edit: fn(edit Message)) {
  expect @messages.update(id, make_edit)
}

fn State.edit_pace(edit self, make_edit: fn(edit Pace) fails Rejection) {
  expect @replays.update(first_replay, replay => make_edit(edit replay.pace))
}

fn State.send_out(edit self, id: MessageId) {
  @edit_message(id, message => { message.custody = :out(first_replay, Moment.epoch() + 1s) })
}

test "a message can't be left without a group" {
  rule = "every message is in a group"
  expect broken_by(state => state.groups.remove(GroupId(1))) == rule
  expect broken_by(state => state.edit_message(waiting, it => { it.group = GroupId(9) })) == rule
}

test "a body can't be edited or lost" {
  rule = "a body is never altered"
  expect broken_by(state => _ = state.letters.update(waiting, it => it.body.push('!'))) == rule
  expect broken_by(state => state.letters.remove(waiting)) == rule
}

test "a message can't leave without a confirmation or a record" {
  rule = "a message leaves only by confirmation or a recorded discard"
  now = Moment.epoch()
  expect broken_by(state => state.resolve(waiting, :discarded(DiscardId(1)), now)) == ""
  expect broken_by(state => state.messages.remove(waiting)) == rule
  expect broken_by(state => state.resolve(waiting, :confirmed("bo"), now)) == rule
  expect broken_by(state => state.resolve(waiting, :discarded(DiscardId(9)), now)) == rule
  expect broken_by(state => state.resolve(out, :discarded(DiscardId(1)), now)) == rule
}

test "a record can't be removed" {
  rule = "a record is never changed or removed"
  expect broken_by(state => state.discards.remove(DiscardId(1))) == rule
  expect broken_by(state => state.outcomes.remove(MessageId(4))) == rule
}

test "a paused or halted replay can't hand out" {
  var before = mid_replay()
  before.edit_pace(pace => if each(true, false) {
    pace.pause()
  } else {
    pace.count_failure(:silence)
  })

  expect broken_by(state => state.send_out(waiting), before)
    == "only a running replay that's below its failure limit hands out"
}

test "a replay can't forget its failures" {
  var before = mid_replay()
  before.edit_pace(pace => pace.count_failure(:silence))
  rule = "a replay's limit and its failures are never undone"
  expect broken_by(state => state.edit_pace(pace => { pace = Pace(pace.plan) }), before) == rule
  expect broken_by(state => state.replays.remove(first_replay)) == rule
}

test "a message can't go out twice, or return to where its replay will reach it" {
  rule = "a replay hands a message out once, and to one consumer"
  expect broken_by(state => state.send_out(out)) == rule
  expect broken_by(state => state.edit_message(out, it => { it.custody = :waiting })) == rule
}

test "a message can't go out without being counted" {
  expect broken_by(state => state.send_out(waiting))
    == "a replay counts each message that it has out"
  expect broken_by(state => {
    state.send_out(waiting)
    state.edit_pace(pace => pace.hand_out(1))
  }) == ""
}
