// The rules of NOTES.md, as tests on the State before and after a change.
part of state

pub State is saved_state.Stored {
  // This runs after every change, and nothing is saved if a rule is broken.
  fn rules(before: State, after: State, edit tx: saved_state.Tx) {
    has_groups = tx.keeps_rule(
      "every message is in a group of its own queue",
      messages_have_groups(before, after),
    )
    proved require has_groups

    keeps_bodies = tx.keeps_rule("a body is never altered", letters_are_fixed(before, after))
    proved require keeps_bodies

    records_exits = tx.keeps_rule(
      "a message leaves only by confirmation or a recorded discard",
      exits_are_recorded(before, after),
    )
    proved require records_exits

    stays_in_scope = tx.keeps_rule(
      "a discard takes only from its group, and gives way to a replay",
      discards_are_in_scope(before, after),
    )
    proved require stays_in_scope

    keeps_records =
      tx.keeps_rule("a record is never changed or removed", records_are_fixed(before, after))
    proved require keeps_records

    may_hand_out = tx.keeps_rule(
      "only a running replay that's below its failure limit hands out",
      handouts_are_allowed(before, after),
    )
    proved require may_hand_out

    keeps_replays = tx.keeps_rule(
      "a replay's terms, its failures and its end are never undone",
      replays_are_kept(before, after),
    )
    proved require keeps_replays

    counts_returns = tx.keeps_rule(
      "a message that comes back counts against its replay",
      returns_are_failures(before, after),
    )
    proved require counts_returns

    hands_out_once = tx.keeps_rule(
      "a replay hands a message out once, and to one consumer",
      handouts_are_single(before, after),
    )
    proved require hands_out_once

    keeps_leases = tx.keeps_rule(
      "a lease is given in full, and its message isn't taken back before it ends",
      leases_are_kept(before, after, tx.now),
    )
    proved require keeps_leases

    retires_receipts = tx.keeps_rule(
      "a receipt that was used or replaced is never good again",
      receipts_stay_stale(before, after),
    )
    proved require retires_receipts

    counts_handouts = tx.keeps_rule(
      "a replay counts each message that it has out",
      handouts_are_counted(before, after),
    )
    proved require counts_handouts

    has_texts = rule_groups_have_texts(before, after)
    tx.guard_rule("every message in a rule's group has that rule's text", has_texts)

    spares_replays = tx.keeps_rule(
      "a message that moves joins no replay, and is taken from none",
      moves_spare_replays(before, after),
    )
    proved require spares_replays

    // Only the tests that break a rule on purpose skip this.
    if not tx.skips_proof {
      proved require if before.is_valid() { after.is_valid() }
      proved require if before.is_valid() { has_texts }
    }
  }
}

// A message names just one group, so it's enough that the group exists and has its queue.
fn messages_have_groups(before: State, after: State) -> Bool {
  after.messages.all_changes(before.messages, (_, was, now) => {
    later = now else return true
    if was is some(earlier) {
      if earlier.queue != later.queue { return false }
      if earlier.group == later.group { return true }
    }

    after.groups.read(later.group, group => group.queue == later.queue) else false
  })
    and after.groups.all_changes(before.groups, (id, was, now) => match (was, now) {
      (some(earlier), some(later)) => later.queue == earlier.queue
      (_, none) => after.group_size(id) == 0
      (none, some(_)) => true
    })
}

// A letter comes and goes with its message, and isn't edited in between.
fn letters_are_fixed(before: State, after: State) -> Bool {
  after.letters.all_changes(
    before.letters,
    (id, _, _) => not (before.messages.has(id) and after.messages.has(id)),
  )
    and after.messages.all_changes(
      before.messages,
      (id, was, now) => was is not none or now is none or after.letters.has(id),
    )
}

fn exits_are_recorded(before: State, after: State) -> Bool {
  after.messages.all_changes(before.messages, (id, was, now) => {
    if now is not none { return true }
    custody = was?.custody else return true
    match after.outcomes.get(id)?.ending {
      some(:confirmed(_)) => custody is not :waiting
      some(:discarded(discard)) => after.discards.has(discard) and custody is not :out(_, _)
      none => false
    }
  })
}

// A discard that was recorded by an earlier change is a group's, which works in steps.
fn discards_are_in_scope(before: State, after: State) -> Bool {
  after.messages.all_changes(before.messages, (id, was, now) => {
    (some(message), none) = (was, now) else return true
    some(:discarded(discard)) = after.outcomes.get(id)?.ending else return true
    after.discards.get(discard)?.group == message.group
      and (not before.discards.has(discard) or before.open_replay(message.group) is none)
  })
}

fn records_are_fixed(before: State, after: State) -> Bool {
  after.outcomes.all_old_rows(before.outcomes, _ => false)
    and after.discards.all_old_rows(before.discards, _ => false)
}

fn handouts_are_allowed(before: State, after: State) -> Bool {
  after.messages.all_changes(before.messages, (_, was, now) => {
    some(:out(id, _)) = now?.custody else return true
    if was?.custody is some(:out(holder, _)) and holder == id { return true }
    pace = before.replays.get(id)?.pace else return false
    pace.status is :running and pace.failed < pace.plan.failure_limit
  })
}

fn replays_are_kept(before: State, after: State) -> Bool {
  after.replays.all_changes(before.replays, (_, was, now) => {
    earlier = was else return true
    later = now else return false
    later.queue == earlier.queue
      and later.group == earlier.group
      and later.last_place == earlier.last_place
      and later.lease == earlier.lease
      and later.pace.plan == earlier.pace.plan
      and later.pace.failed >= earlier.pace.failed
      and (earlier.pace.status is :running | :paused or later.pace.status == earlier.pace.status)
  })
}

fn returns_are_failures(before: State, after: State) -> Bool {
  after.messages.all_changes(before.messages, (_, was, now) => {
    (some(:out(id, _)), some(:waiting | :overdue)) = (was?.custody, now?.custody) else return true
    before.replays.get(id) is some(earlier)
      and after.replays.get(id) is some(later)
      and later.pace.failed > earlier.pace.failed
  })
}

// A message goes out only from its replay's part of the line, and comes back beyond every replay's.
fn handouts_are_single(before: State, after: State) -> Bool {
  after.messages.all_changes(before.messages, (_, was, now) => {
    (some(earlier), some(later)) = (was, now) else return true
    match (earlier.custody, later.custody) {
      (:out(holder, _), :out(_, deadline)) => later
        == Message { ..earlier, custody: :out(holder, deadline) }
      (:out(_, _), _) => later.place > before.last_place
      (_, :out(id, _)) => before.replays.get(id) is some(replay)
        and earlier.group == replay.group
        and earlier.place <= replay.last_place
      else => later.place >= earlier.place or later.place > before.last_place
    }
  })
}

// A deadline that's set or moved is its replay's whole lease away.
fn leases_are_kept(before: State, after: State, time: Moment) -> Bool {
  after.messages.all_changes(before.messages, (_, was, now) => match (was?.custody, now?.custody) {
    (some(:out(_, deadline)), some(:overdue)) => deadline <= time
    (earlier, some(:out(id, deadline))) => earlier == now?.custody
      or (before.replays.get(id) is some(replay) and deadline == time + replay.lease)
    else => true
  })
}

// Only the latest attempt's receipt can be good, and it isn't once its message is waiting.
fn receipts_stay_stale(before: State, after: State) -> Bool {
  after.messages.all_changes(before.messages, (_, was, now) => {
    (some(earlier), some(later)) = (was, now) else return true
    if earlier.custody is :waiting and later.custody is not :waiting {
      later.attempts > earlier.attempts
    } else {
      later.attempts >= earlier.attempts
    }
  })
}

pub fn handouts_are_counted(before: State, after: State) -> Bool {
  after.messages.totals_match(
    before.messages,
    key: message => if message.custody is :out(id, _) { id } else { ReplayId(0) },
    amount: message => if message.custody is :out(_, _) { 1 } else { 0 },
    totals: after.replays,
    totals_before: before.replays,
    total: replay => replay.pace.out,
  )
}

// This could be broken by filing a message, by giving it a new error, or by changing a group's
// rule.
fn rule_groups_have_texts(before: State, after: State) -> Bool {
  after.messages.all_changes(
    before.messages,
    (id, was, now) => was?.group == now?.group or after.has_text_of_its_group(id),
  )
    and after.new_errors.all_changes(
      before.new_errors,
      (id, _, _) => after.has_text_of_its_group(id),
    )
    and after.groups.all_changes(before.groups, (_, was, now) => {
      (some(earlier), some(later)) = (was, now) else return true
      later.rule == earlier.rule
    })
}

fn State.has_text_of_its_group(self, id: MessageId) -> Bool {
  message = @messages.get(id) else return true
  some(some(rule)) = @groups.read(message.group, group => copy group.rule) else return true
  @latest_error(id).contains(rule.text)
}

// A message moves only to the back of a line. Unless that's for a failure, which changes its
// custody, nothing else about it changes, and its group had no running or paused replay.
fn moves_spare_replays(before: State, after: State) -> Bool {
  after.messages.all_changes(before.messages, (_, was, now) => {
    (some(earlier), some(later)) = (was, now) else return true
    if later.group == earlier.group and later.place == earlier.place { return true }
    has_failed = earlier.custody is not :waiting and later.custody != earlier.custody
    later.place > before.last_place
      and (has_failed
        or (later == Message { ..earlier, group: later.group, place: later.place }
          and before.open_replay(earlier.group) is none))
  })
}

// ## The same rules, for claims
// These speak of every message, where the tests above read only the rows that a change has edited.

pub spec fn State.is_intact_since(self, before: State) -> Bool {
  @has_lost_nothing_since(before)
    and @has_reused_nothing_since(before)
    and if before.has_every_message_in_a_group() { @has_every_message_in_a_group() }
}

spec fn State.has_every_message_in_a_group(self) -> Bool {
  every id: MessageId {
    if @messages.row(id) is some(message) { @groups.row(message.group) is not none }
  }
}

// What holds of every State that the server can save.
pub spec fn State.is_valid(self) -> Bool {
  every id: MessageId {
    if @messages.row(id) is some(message) {
      @groups.row(message.group)?.queue == message.queue
        and @letters.row(id) is not none
        and if message.custody is :out(replay, _) { @replays.row(replay) is not none }
    }
  }
    and every id: MessageId { @new_errors.row(id) is none or @messages.row(id) is not none }
    and every id: GroupId { @groups.row(id) is none or Int(id) <= @groups_made }
    and every id: ReplayId {
      if @replays.row(id) is some(replay) {
        replay.last_place <= @last_place
          and Int(replay.group) <= @groups_made
          and if @groups.row(replay.group) is some(group) { group.queue == replay.queue }
      }
    }
}

pub proof fn new_state_is_valid() { claim State {}.is_valid() }

// Each message that was there before still is, with the same letter, or has left an outcome.
spec fn State.has_lost_nothing_since(self, before: State) -> Bool {
  every id: MessageId {
    if @has_removed(id, before) {
      @outcomes.row(id) is not none
    } else if before.messages.row(id) is not none {
      identical(@letters.row(id), before.letters.row(id))
    }
  }
}

pub spec fn State.has_removed(self, id: MessageId, before: State) -> Bool {
  before.messages.row(id) is not none and @messages.row(id) is none
}

// The message wasn't with a consumer, and has left under this discard, whose record has its group.
pub spec fn State.has_discarded(self, id: MessageId, discard: DiscardId, before: State) -> Bool {
  @has_removed(id, before)
    and before.messages.row(id) is some(message)
    and message.custody is not :out(_, _)
    and before.outcomes.row(id) is none
    and @outcomes.row(id)?.ending == some(:discarded(discard))
    and @discards.row(discard)?.group == message.group
}

// The message is just as it was, or still isn't there.
pub spec fn State.has_left_alone(self, id: MessageId, before: State) -> Bool {
  identical(@messages.row(id), before.messages.row(id))
    and identical(@letters.row(id), before.letters.row(id))
    and identical(@new_errors.row(id), before.new_errors.row(id))
    and identical(@outcomes.row(id), before.outcomes.row(id))
}

// Each replay's count of messages out has moved by as much as the number that are.
pub spec fn State.has_counted_handouts_since(self, before: State) -> Bool {
  every id: ReplayId {
    @messages.sum_change(before.messages, it => if it.custody is :out(holder, _) and holder == id {
      1
    } else {
      0
    }) == (@replays.row(id)?.pace.out else 0) - (before.replays.row(id)?.pace.out else 0)
  }
}

// The store's rule follows from that.
pub proof fn counts_agree(before: State, after: State) {
  require after.has_counted_handouts_since(before)
  claim handouts_are_counted(before, after)
}

// No place or group id is given out twice, and no group has changed its queue.
pub spec fn State.has_reused_nothing_since(self, before: State) -> Bool {
  @last_place >= before.last_place and @groups_made >= before.groups_made and every id: GroupId {
    if @groups.row(id) is some(group) {
      before.groups.row(id)?.queue == group.queue or before.groups_made < Int(id) <= @groups_made
    }
  }
}

pub spec fn State.has_only_removed_empty_groups(self, before: State) -> Bool {
  every id: GroupId {
    identical(@groups.row(id), before.groups.row(id))
      or (@groups.row(id) is none and @messages.rows_with(it => it.group, id).size() == 0)
  }
}

// A group that has gone has no messages, and none has been put in one that doesn't exist.
pub spec fn State.has_stranded_nothing_since(self, before: State) -> Bool {
  every id: GroupId {
    if @groups.row(id) is none {
      @messages.rows_with(it => it.group, id).size()
        <= if before.groups.row(id) is none {
          before.messages.rows_with(it => it.group, id).size()
        } else {
          0
        }
    }
  }
}

pub spec fn State.is_in_line(self, id: MessageId, group: GroupId, last_place: Place) -> Bool {
  @messages.row(id) is some(message)
    and message.group == group
    and message.custody is not :out(_, _)
    and message.place <= last_place
}

spec fn State.is_open_replay_of(self, id: ReplayId, group: GroupId) -> Bool {
  @replays.row(id) is some(replay)
    and replay.group == group
    and replay.pace.status is :running | :paused
}

pub spec fn State.has_no_open_replay(self, group: GroupId) -> Bool {
  every id: ReplayId { not @is_open_replay_of(id, group) }
}

pub spec fn State.may_hand_out(self, id: ReplayId) -> Bool {
  @replays.row(id) is some(replay)
    and replay.pace.status is :running
    and replay.pace.failed < replay.pace.plan.failure_limit
}

// This is what's kept of the error that was last reported for the message.
pub spec fn State.kept_error(self, id: MessageId) -> [u8] {
  if @new_errors.row(id) is some(latest) { return latest.error }
  if @letters.row(id) is some(letter) { letter.error } else { [] }
}

pub spec fn State.has_kept_group_rules_since(self, before: State) -> Bool {
  every id: GroupId {
    if before.groups.row(id) is some(earlier) and @groups.row(id) is some(later) {
      later.rule == earlier.rule
    }
  }
}

// Each message that has been filed in a rule's group, or has a new error there, has the rule's
// text.
pub spec fn State.has_filed_by_texts_since(self, before: State) -> Bool {
  @has_kept_group_rules_since(before) and every id: MessageId {
    if @messages.row(id) is some(message)
        and @groups.row(message.group) is some(group)
        and group.rule is some(rule) {
      @kept_error(id).contains(rule.text)
        or (before.messages.row(id)?.group == message.group
          and identical(@new_errors.row(id), before.new_errors.row(id)))
    }
  }
}
