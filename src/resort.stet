// Applies a queue's rules to the messages that are already there, for RESORT.
import ./filing
import ./sorting_rules
import ./state { Message, State }
import ./values { ErrorText, MessageId, Queue }
import ./walk { Visit, Walk }

// How far a RESORT has got. It isn't saved, since another from the start leaves alone what has
// moved.
pub type Resort { walk: Walk, pub readonly moved: Int = 0, pub readonly skipped: Int = 0 }

type Verdict = stay | skip | move

pub fn Resort.new(state: State, queue: Queue) -> Resort { Resort { walk: Walk(state, queue) } }

// Goes through a few more messages, and returns how far that got, or none if there were no more.
pub fn step(edit state: State, resort: Resort) -> Resort? {
  var next = copy resort
  for Visit { id, error } in try next.walk.step(state) {
    match verdict_on(state, state.message(id), error) {
      :stay => {}
      :skip => next.skipped += 1
      :move => {
        refile(edit state, id, error)
        next.moved += 1
      }
    }
  }

  next
}

pub fn Resort.reply(self) -> List<u8> { "OK moved={@moved} skipped={@skipped}".into_bytes() }

// A message stays if it's in the group of the rule that would take it, or if no rule would and it's
// in no rule's group.
fn verdict_on(state: State, message: Message, error: ErrorText) -> Verdict {
  if sorting_rules.rule_for(state, message.queue, error) == state.group(message.group).rule {
    return :stay
  }

  is_busy = message.custody is :out(_, _) or state.open_replay(message.group) is not none
  if is_busy { :skip } else { :move }
}

// The message goes to the back of the line, where no replay that has already started will reach it.
fn refile(edit state: State, id: MessageId, error: ErrorText) {
  message = state.message(id)
  group = filing.group_for(edit state, message.queue, error, kept: error)
  place = state.new_place()
  state.messages.put(id, Message { ..message, group, place })
  state.remove_group_if_empty(message.group)
}
