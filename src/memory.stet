// Decides what a full server still takes.
import runtime
import server/config
import ./state { Group, State }
import ./values { GroupId }

// The store's cache can still grow by 32 MB, and the largest request needs less than the rest.
const max_kept_free = 64 << 20

// This holds the templates of any one step of a RESORT, and with 128 MB leaves room for a COLLECT.
const min_group_share = 3 << 20

// How the memory stood just before a change, which can't look for itself.
pub data Gauge {
  has_room: Bool,       // The server isn't full.
  last_group: GroupId,  // The groups up to this one were in the memory that was measured.
  for_new_groups: Int,  // The bytes that groups may take beyond those that there was room for.
}

// The store would take rows until the runtime has begun to stop any request that needs more than a
// little, and by then COLLECT and DISCARD don't fit. So the server is full well before that.
pub fn Gauge.now(state: State) -> Gauge {
  last_group = state.last_group_id()
  (some(limit), some(stored)) = (runtime.read(:memory_limit), runtime.read(:memory_long_lived))
    else return Gauge { has_room: true, last_group, for_new_groups: Int.max_value() }

  kept_free = min(limit / 4, max_kept_free)
  unused = max(limit / 100 * 70 - kept_free - stored, 0)
  Gauge {
    has_room: config.has_memory_for_growth(kept_free),
    last_group,
    for_new_groups: unused + max(limit / 64, min_group_share),
  }
}

pub fn Gauge.note_room(self, edit state: State) {
  if @has_room { state.last_group_with_room = @last_group }
}

// Templates leave a part for rules' groups, so that an engineer can still merge.
fn Gauge.for_templates(self) -> Int { @for_new_groups / 4 * 3 }

// Whether a failure may make this group, which has a template.
pub fn Gauge.admits(self, state: State, group: Group) -> Bool {
  last_with_room = if @has_room { @last_group } else { state.last_group_with_room }
  footprint_after(state, last_with_room).templates + footprint_of(group) <= @for_templates()
}

// Whether RESORT may keep the groups that it has just made.
pub fn Gauge.admits_groups_after(self, state: State, last: GroupId) -> Bool {
  made = footprint_after(state, last)
  total = footprint_after(state, state.last_group_with_room)
  (made.templates == 0 or total.templates <= @for_templates())
    and (made.rule_groups == 0 or total.rule_groups <= @for_new_groups / 4)
}

type Footprint { templates: Int = 0, rule_groups: Int = 0 }

// Groups are counted and not measured, since the store's cache can make a full server look several
// times their share fuller or emptier.
fn footprint_after(state: State, last: GroupId) -> Footprint {
  var total = Footprint {}
  for row in state.groups.all().after(last) {
    (bytes, has_rule) = row.read(group => (footprint_of(group), group.rule is not none))
    if has_rule { total.rule_groups += bytes } else { total.templates += bytes }
  }

  total
}

// A group's queue is in its row, and in two indexes at most.
fn footprint_of(group: Group) -> Int {
  256 + 3 * group.queue.size + (group.template?.footprint() else 0) + (group.rule?.text.size else 0)
}
