// Compares the commands with a slow, plain model, which calls none of their code.
import sim
import ./client { deposit_request, fail_request, fields }
import ./desk { Desk }
import ./discards { Sweep }
import ./values { GroupId }

type Cause = timeout | refused | corrupt  // Each one's name is its error text.

// What a group stands for.
type Heading = template(Cause) | rule(Int)

// Most of these are in two causes' names, so rules overlap.
const rule_texts: List<Str> = ["t", "e", "r", "out"]

type ModelMessage {
  cause: Cause,
  heading: Heading,
  attempts: Int = 0,
  out_for: Int? = none,  // The index of its replay.
  deadline: Moment = Moment.epoch(),
  may_answer: Bool = false,
}

type ModelReplay {
  heading: Heading,
  left: List<Int>,
  failure_limit: Int,
  status: Text = "running",
  batch: Int = 1,
  handed: Int = 0,
  answers: List<Bool> = [],  // This batch's, with true for a success.
  confirmed: Int = 0,
  failed: Int = 0,
  accepted: List<Int> = [],
}

type ModelSweep { begun: Sweep, heading: Heading, covers: List<Int> }

type Model {
  messages: Map<Int, ModelMessage> = Map(),
  line: List<Int> = [],
  groups: Map<Heading, Int> = Map(),
  rules: List<(Text, Bool)> = [],  // Each one's text, and whether it's still in force.
  replays: List<ModelReplay> = [],
  sweep: ModelSweep? = none,  // A group's discard that has begun, and has yet to take its step.
  endings: Map<Int, Text> = Map(),
  deposits: Int = 0,
  discards: Int = 0,
  groups_made: Int = 0,
}

fn ModelReplay.is_open(self) -> Bool { @status == "running" or @status == "paused" }

fn ModelReplay.answer(edit self, is_success: Bool, is_accepted: Bool) {
  @answers.push(is_success)
  if is_success { @confirmed += 1 } else { @failed += 1 }
  if @is_open() and not is_success and not is_accepted { @status = "paused" }
  if @is_open() and @failed >= @failure_limit { @status = "halted" }

  had_failure = @answers.has(false)
  if @answers.size == @handed and (had_failure or @handed == @batch) {
    @batch = if had_failure { 1 } else { min(@batch * 2, 6) }
    @handed = 0
    @answers.clear()
  }
}

fn Model.heading_for(self, cause: Cause) -> Heading {
  newest =
    @rules.find_last_where(((text, is_in_force)) => is_in_force and cause.name.contains(text))
  if newest is some(index) { :rule(index + 1) } else { :template(cause) }
}

fn Model.group_of(edit self, heading: Heading) -> Int {
  if @groups.get(heading) is some(group) { return group }
  @groups_made += 1
  @groups[heading] = @groups_made
  @groups_made
}

fn Model.listed_cause(self, heading: Heading) -> Text {
  match heading {
    :template(cause) => cause.name
    :rule(id) => "(rule {id}) {@rules[id - 1].0}"
  }
}

fn Model.open_replay(self, heading: Heading) -> Int? {
  @replays.find_where(replay => replay.heading == heading and replay.is_open())
}

fn Model.end_empty_groups(edit self) {
  @groups.retain((heading, _) => @messages.any((_, message) => message.heading == heading))
}

fn Model.leave_line(edit self, id: Int) {
  @line.retain(other => other != id)
  for edit replay in @replays { replay.left.retain(other => other != id) }
  if edit @sweep is some(sweep) { sweep.covers.retain(other => other != id) }
}

fn Model.refile(edit self, id: Int, cause: Cause) {
  message = @messages.get(id) else panic("it has a good receipt")
  heading = @heading_for(cause)
  group = @group_of(heading)
  @leave_line(id)
  @messages[id] = ModelMessage { cause, heading, attempts: message.attempts }
  @line.push(id)
  if message.out_for is some(i) { @replays[i].answer(false, @replays[i].accepted.has(group)) }
}

// Each of these sends one kind of request to the desk, and expects the model's answer.

fn Model.deposit(edit self, edit desk: Desk, cause: Cause) {
  @deposits += 1
  heading = @heading_for(cause)
  @messages[@deposits] = ModelMessage { cause, heading }
  @line.push(@deposits)
  expect desk.deposit("{@deposits}", cause.name)
    == "OK message={@deposits} group={@group_of(heading)}"
}

fn Model.start(edit self, edit desk: Desk, heading: Heading, failure_limit: Int) {
  group = @groups.get(heading) else return
  reply = desk.send("REPLAY {group} sample=1 max_batch=6 failure_limit={failure_limit}")
  if @open_replay(heading) is not none {
    expect reply == "ERR replaying"
    return
  }

  left = @line.filter(id => @messages.get(id)?.heading == some(heading))
  @replays.push(ModelReplay { heading, left, failure_limit })
  expect reply == "OK replay={@replays.size}"
}

fn Model.collect(edit self, edit desk: Desk, count: Int) {
  var expected = "", taken = 0
  for index in 0..@replays.size {
    while taken < count and @replays[index].left.first() is some(id) {
      edit replay = @replays[index]
      if replay.status != "running" or replay.answers.has(false) { break }
      if replay.handed == replay.batch { break }
      replay.handed += 1
      @leave_line(id)
      edit message = @messages.get(id) else panic("it's in line")
      message.attempts += 1
      message.out_for = index
      message.deadline = desk.now + 5m
      message.may_answer = true
      body = "body of {id}"
      expected.add("\nreceipt={id}.{message.attempts} key={id} body_size={body.size}\n{body}")
      taken += 1
    }
  }

  expect desk.send("COLLECT orders {count}") == "OK {taken}{expected}"
}

fn Model.extend(edit self, edit desk: Desk, id: Int) {
  edit message = @messages.get(id) else return
  reply = desk.send("EXTEND {id}.{message.attempts}")
  expect reply == if message.out_for is none { "ERR stale" } else { "OK lease=300" }
  message.deadline = desk.now + 5m
}

// Confirms the message, or reports that it failed with a cause.
fn Model.answer(edit self, edit desk: Desk, id: Int, failure: Cause?) {
  message = @messages.get(id) else return
  receipt = "{id}.{message.attempts}"
  reply = desk.send(
    if failure is some(cause) { fail_request(receipt, cause.name) } else { "CONFIRM {receipt}" }
  )
  if not message.may_answer {
    expect reply == "ERR stale"
    return
  }

  if failure is some(cause) {
    @refile(id, cause)
    expect reply == "OK group={@group_of(@heading_for(cause))}"
  } else {
    expect reply == "OK"
    @leave_line(id)
    @messages.swap_remove(id)
    @endings[id] = "confirmed"
    if message.out_for is some(i) { @replays[i].answer(true, false) }
  }
}

fn Model.deposit_again(edit self, edit desk: Desk, id: Int, cause: Cause) {
  message = @messages.get(id) else return
  expect desk.send(deposit_request("orders", "{id}", cause.name, "another body")) == "ERR conflict"
  group = @group_of(if message.may_answer { @heading_for(cause) } else { message.heading })
  if message.may_answer { @refile(id, cause) }
  expect desk.deposit("{id}", cause.name) == "OK message={id} group={group}"
}

fn Model.answer_with_old_receipt(self, edit desk: Desk, id: Int, cause: Cause) {
  message = @messages.get(id) else return
  receipt = "{id}.{message.attempts - 1}"
  if message.attempts == 0 { return }
  for request in [
    Text("CONFIRM {receipt}"),
    "EXTEND {receipt}",
    fail_request(receipt, cause.name),
  ] {
    expect desk.send(request) == "ERR stale"
  }
}

fn Model.let_time_pass(edit self, edit desk: Desk, time: Duration) {
  desk.wait(time)
  for (deadline, id) in @messages.map((id, it) => (it.deadline, id)).sorted() {
    if deadline > desk.now { break }
    edit message = @messages.get(id) else continue
    index = message.out_for.take() else continue
    @line.push(id)
    @replays[index].answer(false, false)
  }
}

fn Model.steer(edit self, edit desk: Desk, command: Str, status: Str, accept: Heading? = none) {
  if @replays.is_empty() { return }
  index = @replays.size - 1 - Sim.below(min(@replays.size, 3))
  group = if accept is some(heading) { @groups.get(heading) } else { none }
  reply = desk.send("{command} {index + 1} {group.map(id => "accept={id}") else ""}")
  edit replay = @replays[index]
  expect reply == if replay.is_open() { "OK" } else { "ERR ended" }
  if replay.is_open() { replay.status = status }
  if group is some(id) { replay.accepted.push(id) }
}

fn Model.discard(edit self, edit desk: Desk, id: Int) {
  reply = desk.send("DISCARD MESSAGE {id} why")
  match @messages.get(id) {
    none => expect reply == "ERR missing"
    some(message) if message.out_for is not none => expect reply == "ERR out"
    some(_) => {
      @discards += 1
      expect reply == "OK discard={@discards} messages=1"
      @throw_away(id)
    }
  }
}

fn Model.throw_away(edit self, id: Int) {
  @leave_line(id)
  @messages.swap_remove(id)
  @endings[id] = "discarded"
}

// Other requests come between the start of a group's discard and its step.
fn Model.begin_sweep(edit self, edit desk: Desk, heading: Heading) {
  group = @groups.get(heading) else return
  covers = @line.filter(id => @messages.get(id)?.heading == some(heading))
  is_replaying = @open_replay(heading) is not none
  begun = desk.change((state, tx) => {
    discards.begin_sweep(edit state, GroupId(group), "why", "ann", tx.now)
  }) catch e {
    expect e.name == if is_replaying { "replaying" } else if covers.is_empty() { "out" } else { "" }
    return
  }

  expect not is_replaying and not covers.is_empty()
  @discards += 1
  @sweep = ModelSweep { begun, heading, covers }
}

fn Model.finish_sweep(edit self, edit desk: Desk) {
  ModelSweep { begun, heading, covers } = @sweep.take() else return
  step = desk.sweep_step(begun)
  if covers.is_empty() {
    expect step == :done
  } else if @open_replay(heading) is some(i) {
    expect step is :stopped(replay) and Int(replay) == i + 1
  } else {
    expect step == :removed(covers.size)
    for id in covers { @throw_away(id) }
  }
}

fn Model.add_rule(edit self, edit desk: Desk, text: Str) {
  @rules.push_unique((text, true))
  index = @rules.find((text, true)) else panic("it's there now")
  expect desk.send("RULE orders {text}") == "OK rule={index + 1}"
}

fn Model.remove_rule(edit self, edit desk: Desk) {
  if @rules.is_empty() { return }
  index = @rules.size - 1 - Sim.below(min(@rules.size, 3))
  expect desk.send("UNRULE {index + 1}") == if @rules[index].1 { "OK" } else { "ERR missing" }
  @rules[index].1 = false
}

fn Model.resort(edit self, edit desk: Desk) {
  var moved = 0, skipped = 0
  for id in 1..=@deposits {
    message = @messages.get(id) else continue
    heading = @heading_for(message.cause)
    should_move = match (heading, message.heading) {
      (:rule(_), _) => heading != message.heading
      (_, :rule(rule)) => not @rules[rule - 1].1
      else => false
    }

    if not should_move { continue }
    if message.out_for is not none or @open_replay(message.heading) is not none {
      skipped += 1
      continue
    }

    @messages[id] = ModelMessage { ..message, heading }
    _ = @group_of(heading)
    @end_empty_groups()
    @leave_line(id)
    @line.push(id)
    moved += 1
  }

  expect desk.send("RESORT orders") == "OK moved={moved} skipped={skipped}"
}

fn Model.find(self, edit desk: Desk, text: Str) {
  var found = List<(Int, Int)>()
  for heading, group in @groups {
    matches = @messages.count((_, it) => it.heading == heading and it.cause.name.contains(text))
    if matches > 0 { found.push((-matches, group)) }
  }

  lines = desk.send("FIND orders {text}").lines()
  expect lines[0] == "OK {found.size} groups={found.size} matches={-found.sum(it => it.0)}"
  expect lines[1..].map(line => fields(line, "group matches"))
    == found.sorted().map(it => "{it.1} {-it.0}")
}

// Ends the groups and replays that have nothing left, and compares what an engineer can see.
fn Model.compare(edit self, edit desk: Desk) {
  @end_empty_groups()
  listed = desk.send("GROUPS orders").lines()[1..].map(line => {
    "{fields(line, "group messages")} {line.cut_text(" cause=").1 else ""}"
  })

  expected = @groups.map((heading, group) => {
    "{group} {@messages.count((_, it) => it.heading == heading)} {@listed_cause(heading)}"
  })

  expect listed.sorted() == expected.sorted()

  for index in 0..@replays.size {
    out = @messages.count((_, message) => message.out_for == some(index))
    edit replay = @replays[index]
    if replay.is_open() and replay.left.is_empty() and out == 0 { replay.status = "finished" }
    expect fields(desk.send("STATUS {index + 1}"), "status batch left out confirmed failed")
      == "{replay.status} {replay.batch} {replay.left.size} {out} {replay.confirmed} {replay.failed}"
  }
}

fn follow_model(has_rules: Bool) {
  var desk = Desk {}, model = Model {}
  for _ in 0..Sim.below(20) { model.deposit(edit desk, :timeout) }
  for _ in 0..120 {
    cause = Cause.all[Sim.below(3)]
    headings = model.groups.keys()
    heading: Heading = if has_rules and not headings.is_empty() {
      headings[Sim.below(headings.size)]
    } else {
      :template(cause)
    }

    any_id = 1 + Sim.below(model.deposits + 1)
    held = model.messages.filter_map((id, it) => if it.may_answer { some(id) } else { none })
    held_id = if held.is_empty() { any_id } else { held[Sim.below(held.size)] }
    match Sim.below(if has_rules { 50 } else { 40 }) {
      0..=3 => model.deposit(edit desk, cause)
      4..=6 => model.start(edit desk, heading, 1 + Sim.below(4))
      7..=12 => model.collect(edit desk, 1 + Sim.below(5))
      13..=19 => model.answer(edit desk, held_id, none)
      20..=21 => model.answer(edit desk, held_id, cause)
      22 => model.answer(edit desk, any_id, none)
      23 => model.let_time_pass(edit desk, 5m)
      24 => model.steer(edit desk, "PAUSE", "paused")
      25..=26 => model.steer(edit desk, "RESUME", "running")
      27 => model.steer(edit desk, "RESUME", "running", accept: heading)
      28 => model.steer(edit desk, "CANCEL", "canceled")
      29 => model.begin_sweep(edit desk, heading)
      30 => model.finish_sweep(edit desk)
      31 => model.answer_with_old_receipt(edit desk, any_id, cause)
      32..=33 => model.deposit_again(edit desk, held_id, cause)
      34 => model.deposit_again(edit desk, any_id, cause)
      35 => model.discard(edit desk, any_id)
      36..=37 => model.extend(edit desk, if Sim.below(4) == 0 { any_id } else { held_id })
      38..=39 => model.let_time_pass(edit desk, 150s)
      40..=42 => model.add_rule(edit desk, rule_texts[Sim.below(4)])
      43..=44 => model.remove_rule(edit desk)
      45 => model.find(edit desk, rule_texts[Sim.below(4)])
      else => model.resort(edit desk)
    }

    model.compare(edit desk)
  }

  for id, ending in model.endings { expect fields(desk.send("SHOW {id}"), "state") == ending }
}

test "the commands agree with a plain model" { simulate(() => follow_model(has_rules: false)) }

test "so do they while an engineer corrects the sorting" {
  simulate(() => follow_model(has_rules: true))
}
