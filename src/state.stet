// The stored data. The rules that every change to it has to follow are in state_rules.stet.
part state_rules

import server/saved_state
import server/store
import ./pace { Pace }
import ./rejection { Rejection }
import ./templates { Template }
import ./values {
  Body, DiscardId, ErrorText, GroupId, MessageId, MessageKey, Queue, Reason, Receipt, ReplayId,
  RuleId, SoughtText,
}

// Other writes wait for a change, and only a small one gets through when memory is full, which is
// when the server most needs to hand out and discard.
pub const max_messages_per_change = 100

// The part of an unresolved message that's large and never changes.
pub data Letter { error: ErrorText, body: Body, deposited_at: Moment }

// The latest error that a consumer reported for a message.
pub data NewError { error: ErrorText }

// The rest of an unresolved message.
pub data Message {
  queue: Queue,
  key: MessageKey,
  group: GroupId,
  place: Place,
  custody: Custody = :waiting,
  attempts: Int = 0,  // How often it has been handed out.
}

// A place in line. Each message that's filed gets a later one than all before it.
pub type Place = distinct Int

pub type Custody =
  | waiting
  | out(replay: ReplayId, deadline: Moment)
  | overdue  // It's back in line, but its last consumer may still answer until it goes out again.

pub data MessageIndexes {
  key: store.Index<(Queue, MessageKey)>,
  group: store.Index<GroupId>,
  line: store.Index<(GroupId, Place)>,  // The messages that aren't out with a consumer.
  deadline: store.Index<Moment>,        // Those that are.
}

pub MessageIndexes is store.Indexes<MessageId, Message> {
  fn add_keys(edit self, _id: MessageId, message: Message) {
    @key.add_unique((message.queue, message.key))
    @group.add(message.group)
    match message.custody {
      :waiting | :overdue => @line.add((message.group, message.place))
      :out(_, deadline) => @deadline.add(deadline)
    }
  }
}

// The messages of one queue that failed in the same way. The group with no template and no rule
// takes what fits no other, once the queue has too many templates or memory has no room for one.
pub data Group { queue: Queue, template: Template?, rule: GroupRule? = none }
  where template is none or rule is none

// A group has its own copy of the text, since it may outlast its rule.
pub data GroupRule { id: RuleId, text: SoughtText }

pub data GroupIndexes {
  queue: store.Index<Queue>,
  templated: store.Index<Queue>,
  unsorted: store.Index<Queue>,
  rule: store.Index<RuleId>,
}

pub GroupIndexes is store.Indexes<GroupId, Group> {
  fn add_keys(edit self, _id: GroupId, group: Group) {
    @queue.add(group.queue)
    if group.rule is some(rule) {
      @rule.add_unique(rule.id)
    } else if group.template is none {
      @unsorted.add_unique(group.queue)
    } else {
      @templated.add(group.queue)
    }
  }
}

// An engineer's word that a queue's errors with this text belong together.
pub data Rule { queue: Queue, text: SoughtText, by: Text }

pub data RuleIndexes { queue: store.Index<Queue> }

pub RuleIndexes is store.Indexes<RuleId, Rule> {
  fn add_keys(edit self, _id: RuleId, rule: Rule) { @queue.add(rule.queue) }
}

// A replay covers the messages that were in line in its group when it started.
pub data Replay {
  queue: Queue,
  group: GroupId,
  last_place: Place,
  lease: Duration,  // How long a consumer has to answer for a message.
  pace: Pace,
  causes: Map<GroupId, Int> = Map(),  // How many of its failures were filed under each group.
}

pub data ReplayIndexes { open: store.Index<GroupId>, running: store.Index<Queue> }

pub ReplayIndexes is store.Indexes<ReplayId, Replay> {
  fn add_keys(edit self, _id: ReplayId, replay: Replay) {
    if not replay.pace.status.has_ended() { @open.add_unique(replay.group) }
    if replay.pace.status is :running { @running.add(replay.queue) }
  }
}

// What's kept of a message once it has left.
pub data Outcome { queue: Queue, key: MessageKey, ending: Ending, at: Moment }
pub type Ending = confirmed(by: Text) | discarded(DiscardId)

pub data OutcomeIndexes { discard: store.Index<DiscardId> }

pub OutcomeIndexes is store.Indexes<MessageId, Outcome> {
  fn add_keys(edit self, _id: MessageId, outcome: Outcome) {
    if outcome.ending is :discarded(id) { @discard.add(id) }
  }
}

// The record of one DISCARD command. It has the group's cause, since the group may be gone.
pub data Discard { queue: Queue, group: GroupId, cause: Text, reason: Reason, by: Text, at: Moment }

pub type State {
  pub letters: store.Table<MessageId, Letter, store.OnDisk> = store.Table(),
  pub new_errors: store.Table<MessageId, NewError, store.OnDisk> = store.Table(),
  pub messages: store.Table<MessageId, Message, store.InMemory, MessageIndexes> = store.Table(),
  pub groups: store.Table<GroupId, Group, store.InMemory, GroupIndexes> = store.Table(),
  pub sorting_rules: store.Table<RuleId, Rule, store.InMemory, RuleIndexes> = store.Table(),
  pub replays: store.Table<ReplayId, Replay, store.InMemory, ReplayIndexes> = store.Table(),
  pub readonly outcomes: store.Table<MessageId, Outcome, store.OnDisk, OutcomeIndexes> =
    store.Table(),
  pub discards: store.Table<DiscardId, Discard, store.OnDisk> = store.Table(),
  pub readonly last_place: Place = Place(0),
  pub last_group_with_room: GroupId = GroupId(0),  // Any later ones may have been made when full.
  messages_deposited: Int = 0,
  groups_made: Int = 0,
  rules_made: Int = 0,
}

pub State is store.Tables

pub const database = saved_state.Database<State>.new()

pub fn State.new() -> State { State {} }

// ## Ids

pub fn State.new_message_id(edit self) -> MessageId {
  @messages_deposited += 1
  MessageId(@messages_deposited)
}

pub fn State.last_message_id(self) -> MessageId { MessageId(@messages_deposited) }

pub fn State.new_group_id(edit self) -> GroupId {
  @groups_made += 1
  GroupId(@groups_made)
}

pub fn State.last_group_id(self) -> GroupId { GroupId(@groups_made) }

pub fn State.new_rule_id(edit self) -> RuleId {
  @rules_made += 1
  RuleId(@rules_made)
}

pub fn State.new_replay_id(self) -> ReplayId { ReplayId(@replays.size() + 1) }

pub fn State.new_discard_id(self) -> DiscardId { DiscardId(@discards.size() + 1) }

pub fn State.new_place(edit self) -> Place {
  @last_place = Place(Int(@last_place) + 1)
  @last_place
}

// ## Lookups

pub fn State.message(self, id: MessageId) -> Message {
  @messages.get(id) else fail Rejection.missing
}

// Returns the message, if the receipt still gives its holder a say in it.
pub fn State.message_for(self, receipt: Receipt) -> Message {
  message = @messages.get(receipt.message) else fail Rejection.stale
  if message.custody is :waiting or message.attempts != receipt.attempt { fail Rejection.stale }
  message
}

pub fn State.letter(self, id: MessageId) -> Letter {
  @letters.get(id) else panic("every message has a letter")
}

pub fn State.latest_error(self, id: MessageId) -> ErrorText {
  claim result == @kept_error(id)

  @new_errors.get(id)?.error
    else @letters.read(id, letter => copy letter.error)
    else panic("every message has a letter")
}

pub fn State.group(self, id: GroupId) -> Group { @groups.get(id) else fail Rejection.missing }

pub fn State.group_size(self, id: GroupId) -> Int { @messages.count_by(it => it.group, id) }

pub fn State.template_count(self, queue: Queue) -> Int {
  @groups.count_by(it => it.templated, queue)
}

pub fn Group.cause(self) -> Text {
  if @rule is some(rule) { return "(rule {rule.id}) {rule.text.utf8_lossy()}" }
  @template?.text() else "(unsorted)"
}

// The newest come first.
pub fn State.rules_of(self, queue: Queue) -> List<(RuleId, Rule)> {
  claim every i in 0..result.size {
    every j in 0..i { result[j].0 > result[i].0 }
  }

  claim every (id, rule) in result { @sorting_rules.row(id) == rule and rule.queue == queue }
  claim every id: RuleId {
    if @sorting_rules.row(id) is some(rule) and rule.queue == queue { result.has((id, rule)) }
  }

  @sorting_rules.all_with_key(it => it.queue, queue).reversed().to_list()
}

pub fn State.replay(self, id: ReplayId) -> Replay { @replays.get(id) else fail Rejection.missing }

// Returns the group's replay that's running or paused.
pub fn State.open_replay(self, group: GroupId) -> ReplayId? {
  claim every id: ReplayId {
    if @is_open_replay_of(id, group) { result is not none }
  }

  claim if result is some(id) { @is_open_replay_of(id, group) }

  @replays.find(it => it.open, group).map(((id, _)) => id)
}

pub type Line = store.Iter<MessageId, Message, store.InMemory, store.ByIndex<(GroupId, Place)>>

// The group's messages that aren't out with a consumer, in order, as far as `last_place`.
pub fn State.line(self, group: GroupId, last_place: Place) -> Line {
  @messages.all_by(it => it.line).under(group).through((group, last_place))
}

// The first `count` of those, or all of them if there are fewer.
pub fn State.front_of_line(self, group: GroupId, last_place: Place, count: Int) -> List<MessageId> {
  claim result.size <= max(count, 0)
  claim every id in result { @is_in_line(id, group, last_place) }

  @line(group, last_place).limit(count).keys()
}

pub fn State.left_to_replay(self, replay: Replay) -> Line { @line(replay.group, replay.last_place) }

// ## Leaving

pub fn State.resolve(edit self, id: MessageId, take ending: Ending, now: Moment) {
  claim if succeeds {
    @is_intact_since(old self)
      and @has_removed(id, old self)
      and @messages.differs_only_at(old @messages, id)
      and @outcomes.differs_only_at(old @outcomes, id)
      and @letters.differs_only_at(old @letters, id)
      and @new_errors.differs_only_at(old @new_errors, id)
      and @new_errors.row(id) is none
      and (old @outcomes).row(id) is none
      and @outcomes.row(id)?.ending == old ending
      and @has_only_removed_empty_groups(old self)
      and identical(@replays, old @replays)
      and identical(@discards, old @discards)
  }

  message = @message(id)
  @outcomes.insert(id, Outcome { queue: message.queue, key: message.key, ending, at: now })
  @messages.remove(id)
  @letters.remove(id)
  @new_errors.remove(id)
  @remove_group_if_empty(message.group)
}

pub fn State.remove_group_if_empty(edit self, id: GroupId) {
  if @group_size(id) == 0 { @groups.remove(id) }
}

pub spec fn State.differs_only_in_messages(self, before: State) -> Bool {
  identical(self, State { ..before, messages: @messages })
}

pub spec fn State.differs_only_in_groups(self, before: State) -> Bool {
  identical(self, State { ..before, groups: @groups, groups_made: @groups_made })
}

pub spec fn State.differs_only_in_rules(self, before: State) -> Bool {
  identical(self, State { ..before, sorting_rules: @sorting_rules, rules_made: @rules_made })
}

pub spec fn State.differs_only_in_sorting(self, before: State) -> Bool {
  @differs_only_in_groups(State { ..before, messages: @messages, last_place: @last_place })
}
