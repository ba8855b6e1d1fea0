// An engineer's rules, each of which says that the errors with some text belong together.
import ./rejection { Rejection }
import ./state { GroupRule, Rule, State }
import ./values { ErrorText, Queue, RuleId, SoughtText }

const max_rules_per_queue = 100

// Repeating a rule that the queue has returns that rule.
pub fn add(edit state: State, queue: Queue, text: SoughtText, by: Str) -> RuleId {
  claim if succeeds { has_added(state, result, queue, text, by, old state) }

  rules = state.rules_of(queue)
  if rules.first_where(((_, rule)) => rule.text == text) is some((id, _)) { return id }
  if rules.size >= max_rules_per_queue { fail Rejection.limit }

  id = state.new_rule_id()
  state.sorting_rules.insert(id, Rule { queue, text, by })
  id
}

// The queue has the rule. If it had one with that text, nothing has changed.
pub spec fn has_added(
  after: State,
  id: RuleId,
  queue: Queue,
  text: SoughtText,
  by: Str,
  before: State,
) -> Bool {
  after.sorting_rules.row(id) is some(rule)
    and rule.queue == queue
    and rule.text == text
    and if before.sorting_rules.row(id) is not none {
      identical(after, before)
    } else {
      rule.by == by
        and after.sorting_rules.differs_only_at(before.sorting_rules, id)
        and every other: RuleId {
          if before.sorting_rules.row(other) is some(earlier) {
            earlier.queue != queue or earlier.text != text
          }
        }
    }
}

pub fn remove(edit state: State, id: RuleId) {
  claim succeeds == ((old state).sorting_rules.row(id) is not none)
  claim if succeeds { has_removed(state, id, old state) }

  if not state.sorting_rules.has(id) { fail Rejection.missing }
  state.sorting_rules.remove(id)
}

pub spec fn has_removed(after: State, id: RuleId, before: State) -> Bool {
  after.sorting_rules.row(id) is none
    and after.sorting_rules.differs_only_at(before.sorting_rules, id)
}

// Returns the newest of the queue's rules whose text the error has.
pub fn rule_for(state: State, queue: Queue, error: ErrorText) -> GroupRule? {
  claim is_rule_for(state, result, queue, error)

  for (id, rule) in state.rules_of(queue) {
    if error.contains(rule.text) { return GroupRule { id, text: rule.text } }
  }

  none
}

// This rule would take the error, and no newer one would. If it's none, no rule would.
pub spec fn is_rule_for(state: State, chosen: GroupRule?, queue: Queue, error: [u8]) -> Bool {
  match chosen {
    some(rule) => state.sorting_rules.row(rule.id)?.text == rule.text
      and would_take(state, rule.id, queue, error)
      and every id: RuleId { id <= rule.id or not would_take(state, id, queue, error) }
    none => every id: RuleId { not would_take(state, id, queue, error) }
  }
}

spec fn would_take(state: State, id: RuleId, queue: Queue, error: [u8]) -> Bool {
  state.sorting_rules.row(id) is some(rule) and rule.queue == queue and error.contains(rule.text)
}
