// The stored data, and the rules that every change to it has to follow.
import server/saved_state
import server/store
import ./values { Body, ErrorText, MessageId, MessageKey, Queue }

// What a service deposited.
pub data Letter { queue: Queue, key: MessageKey, error: ErrorText, body: Body }

pub type State {
  pub letters: store.Table<MessageId, Letter, store.OnDisk> = store.Table(),
  messages_deposited: Int = 0,
}

pub State is store.Tables

pub const database = saved_state.Database<State>.new()

pub fn State.new() -> State { State {} }

pub fn State.new_message_id(edit self) -> MessageId {
  @messages_deposited += 1
  MessageId(@messages_deposited)
}

pub State is saved_state.Stored {
  // This runs after every change, and nothing is saved if a rule is broken.
  fn rules(before: State, after: State, edit tx: saved_state.Tx) {
    tx.guard_rule("a body is never altered", letters_are_fixed(before, after))
  }
}

fn letters_are_fixed(before: State, after: State) -> Bool {
  after.letters.all_changes(before.letters, (_, was, now) => was is none or now is none)
}
