// Compares the commands with a slow, plain model, which calls none of their code.
import sim
import ./client { deposit_request, fail_request, fields }
import ./desk { Desk }
import ./discards { Sweep }
import ./values { GroupId }

type Cause = timeout | refused | corrupt  // Each one's name is its error text.

type ModelMessage {
  cause: Cause,
  attempts: Int = 0,
  out_for: Int? = none,  // The index of its replay.
  may_answer: Bool = false,
}

type ModelReplay {
  cause: Cause,
  left: List<Int>,
  failure_limit: Int,
  status: Text = "running",
  batch: Int = 1,
  handed: Int = 0,
  answers: List<Bool> = [],  // This batch's, with true for a success.
  confirmed: Int = 0,
  failed: Int = 0,
  accepted: List<Int> = [],
}

type ModelSweep { begun: Sweep, cause: Cause, covers: List<Int> }

type Model {
  messages: Map<Int, ModelMessage> = Map(),
  line: List<Int> = [],
  groups: Map<Cause, Int> = Map(),
  replays: List<ModelReplay> = [],
  sweep: ModelSweep? = none,  // A group's discard that has begun, and has yet to take its step.
  endings: Map<Int, Text> = Map(),
  deposits: Int = 0,
  discards: Int = 0,
  groups_made: Int = 0,
}

fn ModelReplay.is_open(self) -> Bool { @status == "running" or @status == "paused" }

fn ModelReplay.answer(edit self, is_success: Bool, is_accepted: Bool) {
  @answers.push(is_success)
  if is_success { @confirmed += 1 } else { @failed += 1 }
  if @is_open() and not is_success and not is_accepted { @status = "paused" }
  if @is_open() and @failed >= @failure_limit { @status = "halted" }

  had_failure = @answers.has(false)
  if @answers.size == @handed and (had_failure or @handed == @batch) {
    @batch = if had_failure { 1 } else { min(@batch * 2, 6) }
    @handed = 0
    @answers.clear()
  }
}

fn Model.group_of(edit self, cause: Cause) -> Int {
  if @groups.get(cause) is some(group) { return group }
  @groups_made += 1
  @groups[cause] = @groups_made
  @groups_made
}

fn Model.leave_line(edit self, id: Int) {
  @line.retain(other => other != id)
  for edit replay in @replays { replay.left.retain(other => other != id) }
  if edit @sweep is some(sweep) { sweep.covers.retain(other => other != id) }
}

fn Model.refile(edit self, id: Int, cause: Cause) {
  message = @messages.get(id) else panic("it has a good receipt")
  group = @group_of(cause)
  @leave_line(id)
  @messages[id] = ModelMessage { cause, attempts: message.attempts }
  @line.push(id)
  if message.out_for is some(i) { @replays[i].answer(false, @replays[i].accepted.has(group)) }
}

// Each of these sends one kind of request to the desk, and expects the model's answer.

fn Model.deposit(edit self, edit desk: Desk, cause: Cause) {
  @deposits += 1
  @messages[@deposits] = ModelMessage { cause }
  @line.push(@deposits)
  expect desk.deposit("{@deposits}", cause.name)
    == "OK message={@deposits} group={@group_of(cause)}"
}

fn Model.start(edit self, edit desk: Desk, cause: Cause, failure_limit: Int) {
  group = @groups.get(cause) else return
  reply = desk.send("REPLAY {group} sample=1 max_batch=6 failure_limit={failure_limit}")
  if @replays.any(replay => replay.cause == cause and replay.is_open()) {
    expect reply == "ERR replaying"
    return
  }

  left = @line.filter(id => @messages.get(id)?.cause == some(cause))
  @replays.push(ModelReplay { cause, left, failure_limit })
  expect reply == "OK replay={@replays.size}"
}

fn Model.collect(edit self, edit desk: Desk, count: Int) {
  var expected = "", taken = 0
  for index in 0..@replays.size {
    while taken < count and @replays[index].left.first() is some(id) {
      edit replay = @replays[index]
      if replay.status != "running" or replay.answers.has(false) { break }
      if replay.handed == replay.batch { break }
      replay.handed += 1
      @leave_line(id)
      edit message = @messages.get(id) else panic("it's in line")
      message.attempts += 1
      message.out_for = index
      message.may_answer = true
      body = "body of {id}"
      expected.add("\nreceipt={id}.{message.attempts} key={id} body_size={body.size}\n{body}")
      taken += 1
    }
  }

  expect desk.send("COLLECT orders {count}") == "OK {taken}{expected}"
}

// Confirms the message, or reports that it failed with a cause.
fn Model.answer(edit self, edit desk: Desk, id: Int, failure: Cause?) {
  message = @messages.get(id) else return
  receipt = "{id}.{message.attempts}"
  reply = desk.send(
    if failure is some(cause) { fail_request(receipt, cause.name) } else { "CONFIRM {receipt}" }
  )
  if not message.may_answer {
    expect reply == "ERR stale"
    return
  }

  if failure is some(cause) {
    @refile(id, cause)
    expect reply == "OK group={@group_of(cause)}"
  } else {
    expect reply == "OK"
    @leave_line(id)
    @messages.swap_remove(id)
    @endings[id] = "confirmed"
    if message.out_for is some(i) { @replays[i].answer(true, false) }
  }
}

fn Model.deposit_again(edit self, edit desk: Desk, id: Int, cause: Cause) {
  message = @messages.get(id) else return
  expect desk.send(deposit_request("orders", "{id}", cause.name, "another body")) == "ERR conflict"
  group = @group_of(if message.may_answer { cause } else { message.cause })
  if message.may_answer { @refile(id, cause) }
  expect desk.deposit("{id}", cause.name) == "OK message={id} group={group}"
}

fn Model.answer_with_old_receipt(self, edit desk: Desk, id: Int, cause: Cause) {
  message = @messages.get(id) else return
  receipt = "{id}.{message.attempts - 1}"
  if message.attempts == 0 { return }
  for request in [Text("CONFIRM {receipt}"), fail_request(receipt, cause.name)] {
    expect desk.send(request) == "ERR stale"
  }
}

fn Model.let_leases_end(edit self, edit desk: Desk) {
  desk.wait(5m)
  for id in 1..=@deposits {
    edit message = @messages.get(id) else continue
    index = message.out_for.take() else continue
    @line.push(id)
    @replays[index].answer(false, false)
  }
}

fn Model.steer(edit self, edit desk: Desk, command: Str, status: Str, accept: Cause? = none) {
  if @replays.is_empty() { return }
  index = @replays.size - 1 - Sim.below(min(@replays.size, 3))
  group = if accept is some(cause) { @groups.get(cause) } else { none }
  reply = desk.send("{command} {index + 1} {group.map(id => "accept={id}") else ""}")
  edit replay = @replays[index]
  expect reply == if replay.is_open() { "OK" } else { "ERR ended" }
  if replay.is_open() { replay.status = status }
  if group is some(id) { replay.accepted.push(id) }
}

fn Model.discard(edit self, edit desk: Desk, id: Int) {
  reply = desk.send("DISCARD MESSAGE {id} why")
  match @messages.get(id) {
    none => expect reply == "ERR missing"
    some(message) if message.out_for is not none => expect reply == "ERR out"
    some(_) => {
      @discards += 1
      expect reply == "OK discard={@discards} messages=1"
      @throw_away(id)
    }
  }
}

fn Model.throw_away(edit self, id: Int) {
  @leave_line(id)
  @messages.swap_remove(id)
  @endings[id] = "discarded"
}

// Other requests come between the start of a group's discard and its step.
fn Model.begin_sweep(edit self, edit desk: Desk, cause: Cause) {
  group = @groups.get(cause) else return
  covers = @line.filter(id => @messages.get(id)?.cause == some(cause))
  is_replaying = @replays.any(replay => replay.cause == cause and replay.is_open())
  begun = desk.change((state, now) => {
    discards.begin_sweep(edit state, GroupId(group), "why", "ann", now)
  }) catch e {
    expect e.name == if is_replaying { "replaying" } else if covers.is_empty() { "out" } else { "" }
    return
  }

  expect not is_replaying and not covers.is_empty()
  @discards += 1
  @sweep = ModelSweep { begun, cause, covers }
}

fn Model.finish_sweep(edit self, edit desk: Desk) {
  ModelSweep { begun, cause, covers } = @sweep.take() else return
  step = desk.sweep(begun)
  if covers.is_empty() {
    expect step == :done
  } else if @replays.find_where(replay => replay.cause == cause and replay.is_open()) is some(i) {
    expect step is :stopped(replay) and Int(replay) == i + 1
  } else {
    expect step == :removed(covers.size)
    for id in covers { @throw_away(id) }
  }
}

// Ends the groups and replays that have nothing left, and compares what an engineer can see.
fn Model.compare(edit self, edit desk: Desk) {
  @groups.retain((cause, _) => @messages.any((_, message) => message.cause == cause))
  listed = desk.send("GROUPS orders").lines()[1..].map(line => fields(line, "group messages cause"))
  expected = @groups.map((cause, group) => {
    "{group} {@messages.count((_, message) => message.cause == cause)} {cause.name}"
  })

  expect listed.sorted() == expected.sorted()

  for index in 0..@replays.size {
    out = @messages.count((_, message) => message.out_for == some(index))
    edit replay = @replays[index]
    if replay.is_open() and replay.left.is_empty() and out == 0 { replay.status = "finished" }
    expect fields(desk.send("STATUS {index + 1}"), "status batch left out confirmed failed")
      == "{replay.status} {replay.batch} {replay.left.size} {out} {replay.confirmed} {replay.failed}"
  }
}

test "the commands agree with a plain model" {
  simulate(() => {
    var desk = Desk {}, model = Model {}
    for _ in 0..Sim.below(20) { model.deposit(edit desk, :timeout) }
    for _ in 0..120 {
      cause = Cause.all[Sim.below(3)]
      any_id = 1 + Sim.below(model.deposits + 1)
      held = model.messages.filter_map((id, it) => if it.may_answer { some(id) } else { none })
      held_id = if held.is_empty() { any_id } else { held[Sim.below(held.size)] }
      match Sim.below(36) {
        0..=3 => model.deposit(edit desk, cause)
        4..=6 => model.start(edit desk, cause, 1 + Sim.below(4))
        7..=12 => model.collect(edit desk, 1 + Sim.below(5))
        13..=19 => model.answer(edit desk, held_id, none)
        20..=21 => model.answer(edit desk, held_id, cause)
        22 => model.answer(edit desk, any_id, none)
        23 => model.let_leases_end(edit desk)
        24 => model.steer(edit desk, "PAUSE", "paused")
        25..=26 => model.steer(edit desk, "RESUME", "running")
        27 => model.steer(edit desk, "RESUME", "running", accept: cause)
        28 => model.steer(edit desk, "CANCEL", "canceled")
        29 => model.begin_sweep(edit desk, cause)
        30 => model.finish_sweep(edit desk)
        31 => model.answer_with_old_receipt(edit desk, any_id, cause)
        32..=33 => model.deposit_again(edit desk, held_id, cause)
        34 => model.deposit_again(edit desk, any_id, cause)
        else => model.discard(edit desk, any_id)
      }

      model.compare(edit desk)
    }

    for id, ending in model.endings { expect fields(desk.send("SHOW {id}"), "state") == ending }
  })
}
