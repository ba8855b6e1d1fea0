// The commands that only read. Each returns its reply, without the last newline.
import ./protocol { Query }
import ./rejection { Rejection }
import ./state { Message, Outcome, State }
import ./values { DiscardId, GroupId, MessageId, Queue, ReplayId }

pub const page_size = 100

pub fn run(state: State, query: Query) -> List<u8> {
  match query {
    :queues(after) => listing(queues(state, after))
    :groups(queue, skip) => listing(groups(state, queue, skip))
    :messages(group, after) => listing(messages(state, group, after))
    :show(id) => show(state, id)
    :discards(before) => listing(discards(state, before))
    :discarded(discard, after) => listing(discarded(state, discard, after))
    :replays(before) => listing(replays(state, before))
    :rules(queue) => listing(rules(state, queue))
    :status(id) => "OK {describe_replay(state, id)}".into_bytes()
  }
}

fn listing(lines: [Text]) -> List<u8> {
  var reply = "OK {lines.size}"
  for line in lines { reply.add("\n{line}") }
  reply.into_bytes()
}

fn queues(state: State, after: Queue?) -> List<Text> {
  var lines = List<Text>(), previous = after
  while lines.size < page_size {
    next = state.groups.all_by(it => it.queue).after(previous).limit(1).values().first() else break
    message_count = state.messages.all_by(it => it.key).under(next.queue).count()
    group_count = state.groups.count_by(it => it.queue, next.queue)
    lines.push("queue={next.queue} messages={message_count} groups={group_count}")
    previous = next.queue
  }

  lines
}

// The largest groups come first, since those are the causes to fix first.
fn groups(state: State, queue: Queue, skip: Int) -> List<Text> {
  ids = state.groups.all_with_key(it => it.queue, queue).keys()
  if skip >= ids.size { return [] }
  ids.sorted_by(id => -state.group_size(id))[skip..].first_items(page_size).map(id => {
    replay = state.open_replay(id).map(open => "{open}") else "none"
    "group={id} messages={state.group_size(id)} replay={replay} cause={state.group(id).cause()}"
  })
}

fn rules(state: State, queue: Queue) -> List<Text> {
  state.rules_of(queue).map(((id, rule)) => {
    group = state.groups.find(it => it.rule, id).map(((found, _)) => "{found}") else "none"
    "rule={id} group={group} by={rule.by} text={rule.text.utf8_lossy()}"
  })
}

fn messages(state: State, group: GroupId, after: MessageId) -> List<Text> {
  if not state.groups.has(group) { fail Rejection.missing }
  page = state.messages.all_with_key(it => it.group, group).after(after).limit(page_size)
  page.map(row => describe_message(row.key(), row.value()))
}

fn describe_message(id: MessageId, message: Message) -> Text {
  custody = match message.custody {
    :waiting => "waiting"
    :out(_, _) => "out"
    :overdue => "overdue"
  }

  "message={id} queue={message.queue} key={message.key} group={message.group}"
    + " state={custody} attempts={message.attempts}"
}

fn show(state: State, id: MessageId) -> List<u8> {
  if state.outcomes.get(id) is some(outcome) {
    return "OK {describe_outcome(id, outcome)}".into_bytes()
  }

  message = state.message(id)
  letter = state.letter(id)
  error = state.new_errors.get(id)?.error else letter.error
  concat([
    "OK {describe_message(id, message)} deposited={letter.deposited_at}",
    " error_size={error.size} body_size={letter.body.size}\n",
    error,
    "\n",
    letter.body,
  ])
}

fn describe_outcome(id: MessageId, outcome: Outcome) -> Text {
  ending = match outcome.ending {
    :confirmed(by) => "state=confirmed at={outcome.at} by={by}"
    :discarded(discard) => "state=discarded at={outcome.at} discard={discard}"
  }

  "message={id} queue={outcome.queue} key={outcome.key} {ending}"
}

// The newest come first.
fn replays(state: State, before: ReplayId?) -> List<Text> {
  ids = state.replays.all().before(before).reversed().limit(page_size).keys()
  ids.map(id => describe_replay(state, id))
}

fn describe_replay(state: State, id: ReplayId) -> Text {
  replay = state.replay(id)
  pace = replay.pace
  "replay={id} queue={replay.queue} group={replay.group} status={pace.status.name}"
    + " batch={pace.batch} left={state.left_to_replay(replay).count()} out={pace.out}"
    + " confirmed={pace.confirmed} failed={pace.failed} failure_limit={pace.plan.failure_limit}"
    + " causes={comma_list(replay.causes.map((group, count) => "{group}:{count}"))}"
    + " accepted={comma_list(pace.accepted_causes.map(group => "{group}"))}"
}

fn comma_list(items: [Text]) -> Text {
  if items.is_empty() { "none" } else { items.join(",") }
}

// The newest come first. A tab separates the reason from the cause, since neither can contain one.
fn discards(state: State, before: DiscardId?) -> List<Text> {
  state.discards.all().before(before).reversed().limit(page_size).to_list().map(((id, discard)) => {
    "discard={id} queue={discard.queue} group={discard.group}"
      + " messages={state.outcomes.count_by(it => it.discard, id)} at={discard.at} by={discard.by}"
      + " reason={discard.reason}\tcause={discard.cause}"
  })
}

fn discarded(state: State, discard: DiscardId, after: MessageId) -> List<Text> {
  if not state.discards.has(discard) { fail Rejection.missing }
  page = state.outcomes.all_with_key(it => it.discard, discard).after(after).limit(page_size)
  page.map(row => describe_outcome(row.key(), row.value()))
}
