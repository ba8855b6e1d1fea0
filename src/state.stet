// The stored data, and the rules that every change to it has to follow.
import server/saved_state
import server/store
import ./rejection { Rejection }
import ./templates { Template }
import ./values { Body, ErrorText, GroupId, MessageId, MessageKey, Queue }

// The part of an unresolved message that's large and never changes.
pub data Letter { error: ErrorText, body: Body, deposited_at: Moment }

// The rest of an unresolved message.
pub data Message { queue: Queue, key: MessageKey, group: GroupId }

pub data MessageIndexes { key: store.Index<(Queue, MessageKey)>, group: store.Index<GroupId> }

pub MessageIndexes is store.Indexes<MessageId, Message> {
  fn add_keys(edit self, _id: MessageId, message: Message) {
    @key.add_unique((message.queue, message.key))
    @group.add(message.group)
  }
}

// The messages of one queue that failed in the same way. The group with no template takes what
// fits no other, once the queue has too many groups.
pub data Group { queue: Queue, template: Template? }

pub data GroupIndexes { queue: store.Index<Queue> }

pub GroupIndexes is store.Indexes<GroupId, Group> {
  fn add_keys(edit self, _id: GroupId, group: Group) { @queue.add(group.queue) }
}

pub type State {
  pub letters: store.Table<MessageId, Letter, store.OnDisk> = store.Table(),
  pub messages: store.Table<MessageId, Message, store.InMemory, MessageIndexes> = store.Table(),
  pub groups: store.Table<GroupId, Group, store.InMemory, GroupIndexes> = store.Table(),
  messages_deposited: Int = 0,
  groups_made: Int = 0,
}

pub State is store.Tables

pub const database = saved_state.Database<State>.new()

pub fn State.new() -> State { State {} }

// ## Ids

pub fn State.new_message_id(edit self) -> MessageId {
  @messages_deposited += 1
  MessageId(@messages_deposited)
}

pub fn State.new_group_id(edit self) -> GroupId {
  @groups_made += 1
  GroupId(@groups_made)
}

// ## Lookups

pub fn State.message(self, id: MessageId) -> Message {
  @messages.get(id) else fail Rejection.missing
}

pub fn State.letter(self, id: MessageId) -> Letter {
  @letters.get(id) else panic("every message has a letter")
}

pub fn State.group(self, id: GroupId) -> Group { @groups.get(id) else fail Rejection.missing }

pub fn State.group_size(self, id: GroupId) -> Int { @messages.count_by(it => it.group, id) }

pub fn Group.cause(self) -> Text { @template?.text() else "(unsorted)" }

// ## Rules

pub State is saved_state.Stored {
  // This runs after every change, and nothing is saved if a rule is broken.
  fn rules(before: State, after: State, edit tx: saved_state.Tx) {
    tx.guard_rule("every message is in a group", messages_have_groups(before, after))
    tx.guard_rule("a body is never altered", letters_are_fixed(before, after))
  }
}

// A message names just one group, so it's enough that the group exists.
fn messages_have_groups(before: State, after: State) -> Bool {
  after.messages.all_new_values(before.messages, it => it.group, id => after.groups.has(id))
    and after.groups.all_changes(
      before.groups,
      (id, _, now) => now is not none or after.group_size(id) == 0,
    )
}

// A letter comes and goes with its message, and isn't edited in between.
fn letters_are_fixed(before: State, after: State) -> Bool {
  after.letters.all_changes(
    before.letters,
    (id, _, _) => not (before.messages.has(id) and after.messages.has(id)),
  )
    and after.messages.all_changes(
      before.messages,
      (id, was, now) => was is not none or now is none or after.letters.has(id),
    )
}
