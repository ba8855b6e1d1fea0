// Takes messages in, and files each under the group for its error.
import ./answers
import ./memory { Filer, Gauge }
import ./rejection { Rejection }
import ./sorting_rules
import ./state { Group, GroupRule, Letter, Message, State }
import ./templates { Template }
import ./values { Body, ErrorText, GroupId, MessageId, MessageKey, Queue, Receipt, SentError }
import ./words { Word }

// Filing compares an error with each of its queue's templates, so this limits that work.
const max_templates_per_queue = 1_000

pub data Deposit { queue: Queue, key: MessageKey, error: SentError, body: Body }

// A repeat of an unresolved message returns that message, so a service can safely try again. If a
// consumer may still answer for it, the repeat is that attempt's failure.
pub fn deposit(
  edit state: State,
  deposit: Deposit,
  now: Moment,
  gauge: Gauge,
) -> (MessageId, GroupId) {
  claim if succeeds { state.is_intact_since(old state) }
  claim if succeeds and (old state).is_valid() {
    state.is_valid() and state.has_filed_by_texts_since(old state)
  }

  claim if succeeds { has_stored(state, deposit, result.0, result.1, old state) }
  claim if succeeds { state.has_counted_handouts_since(old state) }
  claim if any id: MessageId { conflicts_with(old state, id, deposit) } {
    fails
  } else if (old state).is_valid() {
    succeeds
  }

  Deposit { queue, key, error, body } = deposit
  if state.messages.find(it => it.key, (queue, key)) is some((id, earlier)) {
    if state.letter(id).body != body { fail Rejection.conflict }
    if earlier.custody is :waiting { return (id, earlier.group) }
    receipt = Receipt { message: id, attempt: earlier.attempts }
    return (id, answers.report_failure(edit state, receipt, error, gauge))
  }

  kept = values.shortened(error)
  group = group_for(edit state, queue, error, kept, :new_message)
  id = state.new_message_id()
  state.letters.insert(id, Letter { error: kept, body, deposited_at: now })
  state.messages.insert(id, Message { queue, key, group, place: state.new_place() })
  (id, group)
}

// The message has the deposit's body, and is waiting, so no receipt for it is good. If it's new,
// it's filed under its error. If it had a good receipt, all that a FAIL does has been done.
pub spec fn has_stored(
  after: State,
  deposit: Deposit,
  id: MessageId,
  group: GroupId,
  before: State,
) -> Bool {
  after.messages.row(id) is some(message)
    and message.queue == deposit.queue
    and message.key == deposit.key
    and message.group == group
    and message.custody is :waiting
    and after.letters.row(id) is some(letter)
    and letter.body == deposit.body
    and every other: MessageId { other == id or after.has_left_alone(other, before) }
    and match before.messages.row(id) {
      none => values.is_kept_of(letter.error, deposit.error)
        and is_group_for(after, group, deposit.queue, deposit.error, letter.error)
        and identical(after.replays, before.replays)
      some(earlier) if earlier.custody is :waiting => identical(after, before)
      some(earlier) => answers.has_refiled(
        after,
        Receipt { message: id, attempt: earlier.attempts },
        deposit.error,
        group,
        before,
      )
    }
}

spec fn conflicts_with(state: State, id: MessageId, deposit: Deposit) -> Bool {
  state.messages.row(id) is some(message)
    and message.queue == deposit.queue
    and message.key == deposit.key
    and state.letters.row(id)?.body != deposit.body
}

// The group is one of the queue's, and is that of the newest rule that would take the error. If
// none would, either its template fits the error or it's the unsorted one.
pub spec fn is_group_for(
  state: State,
  id: GroupId,
  queue: Queue,
  error: SentError,
  kept: ErrorText,
) -> Bool {
  state.groups.row(id) is some(group)
    and group.queue == queue
    and sorting_rules.is_rule_for(state, group.rule, queue, kept)
    and if group.template is some(template) { template.fits(words.of_error(error)) }
}

// Returns the group for an error, after widening its template or making a new one if need be. Rules
// go by what's kept of it, so that an engineer can see their text there.
pub fn group_for(
  edit state: State,
  queue: Queue,
  error: SentError,
  kept: ErrorText,
  filer: Filer,
) -> GroupId {
  claim is_group_for(state, result, queue, error, kept)
  claim if (old state).groups.row(result) is some(group) {
    group.queue == queue and state.groups.row(result) is some(later) and later.rule == group.rule
  }

  claim state.groups.differs_only_at(old state.groups, result)
  claim state.differs_only_in_groups(old state)
  claim state.has_reused_nothing_since(old state)

  if sorting_rules.rule_for(state, queue, kept) is some(rule) {
    return group_of_rule(edit state, queue, rule)
  }

  error_words = words.of_error(error)
  if closest_template(state, queue, error_words) is some((id, template)) {
    if state.groups.get(id)?.template != some(template) {
      state.groups.put(id, Group { queue, template, rule: none })
    }

    return id
  }

  if state.template_count(queue) < max_templates_per_queue {
    group = Group { queue, template: Template(error_words) }
    if filer.may_make_template(state, group) { return add_group(edit state, group) }
  }

  unsorted = state.groups.find(it => it.unsorted, queue).map(((id, _)) => id)
  unsorted else add_group(edit state, Group { queue, template: none })
}

fn group_of_rule(edit state: State, queue: Queue, rule: GroupRule) -> GroupId {
  wanted = Group { queue, template: none, rule }
  (id, group) = state.groups.find(it => it.rule, rule.id) else return add_group(edit state, wanted)
  if group != wanted { panic("a rule's id is never reused") }
  id
}

// Returns the group whose template is least vague once it fits the error, and that template. The
// older group wins a tie.
fn closest_template(state: State, queue: Queue, error: [Word]) -> (GroupId, Template)? {
  claim if result is some((id, template)) {
    state.groups.row(id) is some(group)
      and group.queue == queue
      and group.rule is none
      and template.fits(error)
  }

  var closest: (GroupId, Template)? = none
  for id in state.groups.all_with_key(it => it.templated, queue).keys() {
    some(some(widened)) =
      state.groups.read(id, group => group.template?.widened(error)) else continue
    if closest is some((_, best)) and best.vagueness() <= widened.vagueness() { continue }
    closest = (id, widened)
  }

  closest
}

fn add_group(edit state: State, take group: Group) -> GroupId {
  id = state.new_group_id()
  state.groups.insert(id, group)
  id
}
