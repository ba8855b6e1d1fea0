// An engineer's rules, each of which says that the errors with some text belong together.
import ./rejection { Rejection }
import ./state { Rule, State }
import ./values { Queue, RuleId, SoughtText }

const max_rules_per_queue = 100

// Repeating a rule that the queue has returns that rule.
pub fn add(edit state: State, queue: Queue, text: SoughtText, by: Str) -> RuleId {
  claim if succeeds { has_added(state, result, queue, text, by, old state) }

  ids = state.rules_of(queue)
  if ids.first_where(id => state.rule(id).text == text) is some(id) { return id }
  if ids.size >= max_rules_per_queue { fail Rejection.limit }

  id = state.new_rule_id()
  state.sorting_rules.insert(id, Rule { queue, text, by })
  id
}

// The queue has the rule. If it had one with that text, nothing has changed.
pub spec fn has_added(
  after: State,
  id: RuleId,
  queue: Queue,
  text: SoughtText,
  by: Str,
  before: State,
) -> Bool {
  after.sorting_rules.row(id) is some(rule)
    and rule.queue == queue
    and rule.text == text
    and if before.sorting_rules.row(id) is not none {
      identical(after, before)
    } else {
      rule.by == by
        and after.sorting_rules.differs_only_at(before.sorting_rules, id)
        and every other: RuleId {
          if before.sorting_rules.row(other) is some(earlier) {
            earlier.queue != queue or earlier.text != text
          }
        }
    }
}

pub fn remove(edit state: State, id: RuleId) {
  claim succeeds == ((old state).sorting_rules.row(id) is not none)
  claim if succeeds { has_removed(state, id, old state) }

  if not state.sorting_rules.has(id) { fail Rejection.missing }
  state.sorting_rules.remove(id)
}

pub spec fn has_removed(after: State, id: RuleId, before: State) -> Bool {
  after.sorting_rules.row(id) is none
    and after.sorting_rules.differs_only_at(before.sorting_rules, id)
}
