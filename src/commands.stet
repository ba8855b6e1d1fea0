// The commands that write. Each edits a draft of the State, which is discarded if it's rejected.
import ./discards
import ./filing
import ./protocol { Command }
import ./replays { Delivery }
import ./state { State }
import ./values { DiscardId, MessageId, ReplayId }

// Returns the reply, without its last newline. `by` is the name on the client's token.
pub fn run(edit state: State, command: Command, by: Str, now: Moment) -> List<u8> {
  claim if succeeds { state.is_intact_since(old state) }

  // A message leaves only by a command that confirms or discards that very message.
  claim if succeeds {
    every gone: MessageId {
      if state.has_removed(gone, old state) {
        match command {
          :confirm(receipt) => receipt.message == gone
          :discard_message(named, _) => named == gone
          else => false
        }
      }
    }
  }

  // A deposit that's answered OK is stored, under the ids in that answer.
  claim if succeeds and command is :deposit(deposit) {
    any id: MessageId {
      state.messages.row(id) is some(message)
        and filing.has_stored(state, deposit, id, message.group, old state)
        and result == "OK message={id} group={message.group}".bytes
    }
  }

  var reply = "OK"
  match command {
    :deposit(deposit) => {
      (id, group) = filing.deposit(edit state, deposit, now)
      reply.add(" message={id} group={group}")
    }
    :collect(queue, count) => return deliver(replays.collect(edit state, queue, count, now))
    :confirm(receipt) => replays.confirm(edit state, receipt, by, now)
    :report_failure(receipt, error) =>
      reply.add(" group={replays.report_failure(edit state, receipt, error)}")
    :replay(group, plan, lease) =>
      reply.add(" replay={replays.start(edit state, group, plan, lease)}")
    :pause(replay) => replays.pause(edit state, replay)
    :resume(replay, accept) => replays.resume(edit state, replay, accept)
    :cancel(replay) => replays.cancel(edit state, replay)
    :discard_message(id, reason) =>
      return discard_reply(discards.discard_message(edit state, id, reason, by, now), 1)
  }

  reply.into_bytes()
}

pub fn discard_reply(id: DiscardId, count: Int, stopped_by: ReplayId? = none) -> List<u8> {
  var reply = "OK discard={id} messages={count}"
  if stopped_by is some(replay) { reply.add(" stopped_by_replay={replay}") }
  reply.into_bytes()
}

fn deliver(deliveries: [Delivery]) -> List<u8> {
  var reply = "OK {deliveries.size}".into_bytes()
  for Delivery { receipt, key, body } in deliveries {
    reply.extend("\nreceipt={receipt.message}.{receipt.attempt} key={key} body_size={body.size}\n")
    reply.extend(body)
  }

  reply
}
