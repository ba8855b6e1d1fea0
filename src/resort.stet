// Applies a queue's rules to the messages that are already there, for RESORT.
import error { Error }
import ./filing
import ./sorting_rules
import ./state { Message, State, counts_agree, handouts_are_counted }
import ./values { ErrorText, GroupId, MessageId, Queue }
import ./walk { Visit, Walk }

// How far a RESORT has got. It isn't saved, since another from the start leaves alone what has
// moved.
pub type Resort { walk: Walk, pub readonly moved: Int = 0, pub readonly skipped: Int = 0 }

type Verdict = stay | skip | move

pub fn Resort.new(state: State, queue: Queue) -> Resort { Resort { walk: Walk(state, queue) } }

// Goes through a few more messages, and returns how far that got, or none if there were no more.
pub fn Resort.step(self, edit state: State) -> Resort? {
  claim if succeeds { has_only_moved(state, @walk.queue, old state) }
  claim if succeeds and (old state).is_valid() {
    state.is_valid() and state.has_filed_by_texts_since(old state)
  }

  claim if succeeds { state.has_counted_handouts_since(old state) }
  claim if succeeds { handouts_are_counted(old state, state) } by {
    if succeeds { counts_agree(old state, state) }
  }

  var next = copy self
  for Visit { id, error } in try next.walk.step(state) {
    invariant has_only_moved(state, @walk.queue, old state)
    invariant if (old state).is_valid() { state.has_kept_group_rules_since(old state) }
    invariant state.has_counted_handouts_since(old state)

    match verdict_on(state, state.message(id), error) {
      :stay => {}
      :skip => next.skipped += 1
      :move => {
        refile(edit state, id, error)
        next.moved += 1
      }
    }
  }

  next
}

// No body, error, replay or rule has changed, and each message is as it was or has moved.
spec fn has_only_moved(after: State, queue: Queue, before: State) -> Bool {
  after.differs_only_in_sorting(before)
    and after.is_intact_since(before)
    and after.has_stranded_nothing_since(before)
    and has_spared_other_queues(after, queue, before)
    and every id: MessageId {
      after.has_left_alone(id, before) or has_moved(after, id, queue, before)
    }
}

// The message wasn't out, and its group had no open replay. It's now beyond every replay's reach,
// in the group for its latest error, and is otherwise the same.
spec fn has_moved(after: State, id: MessageId, queue: Queue, before: State) -> Bool {
  before.messages.row(id) is some(earlier)
    and earlier.queue == queue
    and earlier.custody is not :out(_, _)
    and before.has_no_open_replay(earlier.group)
    and after.messages.row(id) is some(later)
    and later == Message { ..earlier, group: later.group, place: later.place }
    and later.place > before.last_place
    and after.groups.row(later.group) is some(group)
    and group.queue == queue
    and sorting_rules.is_rule_for(before, group.rule, queue, before.kept_error(id))
}

// Any group that has been made, changed or removed is of this queue.
spec fn has_spared_other_queues(after: State, queue: Queue, before: State) -> Bool {
  every id: GroupId {
    identical(after.groups.row(id), before.groups.row(id))
      or ((before.groups.row(id) is none or before.groups.row(id)?.queue == queue)
        and (after.groups.row(id) is none or after.groups.row(id)?.queue == queue))
  }
}

pub fn Resort.reply(self) -> List<u8> { "OK moved={@moved} skipped={@skipped}".into_bytes() }

// A step that fails saves nothing, but the earlier ones may have.
pub fn Resort.interrupted_by(self, take failure: Error) -> Error {
  if @moved > 0 { failure.as_partly_done() } else { failure }
}

// A message stays if it's in the group of the rule that would take it, or if no rule would and it's
// in no rule's group.
fn verdict_on(state: State, message: Message, error: ErrorText) -> Verdict {
  if sorting_rules.rule_for(state, message.queue, error) == state.group(message.group).rule {
    return :stay
  }

  is_busy = message.custody is :out(_, _) or state.open_replay(message.group) is not none
  if is_busy { :skip } else { :move }
}

// The message goes to the back of the line, where no replay that has already started will reach it.
fn refile(edit state: State, id: MessageId, error: ErrorText) {
  claim if succeeds {
    state.differs_only_in_sorting(old state) and state.is_intact_since(old state)
  }

  claim if succeeds { state.has_kept_group_rules_since(old state) }
  claim if succeeds { state.has_counted_handouts_since(old state) }
  claim if succeeds { state.has_stranded_nothing_since(old state) }
  claim if succeeds {
    (old state).messages.row(id) is some(earlier)
      and state.messages.row(id) is some(later)
      and later == Message { ..earlier, group: later.group, place: later.place }
      and later.place > old state.last_place
      and state.messages.differs_only_at(old state.messages, id)
      and filing.is_group_for(state, later.group, later.queue, error, error)
      and has_spared_other_queues(state, earlier.queue, old state)
  }

  // Every other message still has its group.
  claim if succeeds {
    every other: MessageId {
      if state.messages.row(other) is some(it) and (old state).groups.row(it.group) is some(group) {
        state.groups.row(it.group)?.queue == group.queue
      }
    }
  }

  message = state.message(id)
  if state.group(message.group).queue != message.queue {
    panic("a message is in its queue's group")
  }

  group = filing.group_for(edit state, message.queue, error, kept: error, filer: :resort)
  place = state.new_place()
  state.messages.put(id, Message { ..message, group, place })
  state.remove_group_if_empty(message.group)
}
