// Decides what a full server still takes. The memory that's left then is kept for emptying it,
// apart from a small share for new groups. Three quarters of that is for templates, and the rest
// for rules' groups, so that an engineer can still merge.
// - A new message is refused, along with any group that it made.
// - A failure is never refused. It gets a new template only if the share holds that, and otherwise
//   goes to "(unsorted)". That group, or a rule's, is made even beyond the share.
// - A step of RESORT is refused unless the share holds the groups that it made.
import error
import runtime
import server/config
import server/saved_state
import ./state { Group, State }
import ./values { GroupId }

// The store's cache can still grow by 32 MB, and the largest request needs less than the rest.
const max_kept_free = 64 << 20

// This holds the templates of any one step of a RESORT, and with 128 MB leaves room for a COLLECT.
const min_group_share = 3 << 20

// How the memory stood just before a change, which can't look for itself.
pub data Gauge {
  has_room: Bool,       // The server isn't full.
  last_group: GroupId,  // The groups up to this one were in the memory that was measured.
  for_new_groups: Int,  // The bytes that groups may take beyond those that there was room for.
}

// The store would take rows until the runtime has begun to stop any request that needs more than a
// little, and by then COLLECT and DISCARD don't fit. So the server is full well before that.
pub fn Gauge.now(state: State) -> Gauge {
  last_group = state.last_group_id()
  (some(limit), some(stored)) = (runtime.read(:memory_limit), runtime.read(:memory_long_lived))
    else return Gauge { has_room: true, last_group, for_new_groups: Int.max_value() }

  kept_free = min(limit / 4, max_kept_free)
  unused = max(limit / 100 * 70 - kept_free - stored, 0)
  Gauge {
    has_room: config.has_memory_for_growth(kept_free),
    last_group,
    for_new_groups: unused + max(limit / 64, min_group_share),
  }
}

pub type Change = command | resort_step

// Makes a change that may add a message or a group, and fails if there's no room for what it added.
pub fn Gauge.admit<R: Owned, E>(
  self,
  change: Change,
  edit state: State,
  edit tx: saved_state.Tx,
  make_edit: fn(edit State) -> R fails E,
) -> R {
  message_count = state.messages.size()
  last_group = state.last_group_id()
  answer = make_edit(edit state)
  has_new_message = state.messages.size() > message_count
  has_new_group = state.last_group_id() > last_group

  if not has_new_message {
    tx.allow_when_full()
  } else if not @has_room {
    fail error.new(507, "the memory that's left is kept for replays and discards")
  }

  if change is :resort_step and has_new_group {
    made = Footprint.of_groups(state, last_group, state.last_group_id())
    if not @share_holds(state, last_group, made) {
      fail error.new(507, "there's no memory for more groups")
    }
  }

  if @has_room and (has_new_message or has_new_group) { state.last_group_with_room = @last_group }
  answer
}

// Who wants a group for an error.
pub type Filer = new_message | failure(Gauge) | resort

// Only a failure has to ask first, since `admit` can't refuse it. RESORT is judged after a whole
// step, which may also have emptied some groups.
pub fn Filer.may_make_template(self, state: State, group: Group) -> Bool {
  match self {
    :failure(gauge) => gauge.share_holds(state, state.last_group_id(), Footprint.of_group(group))
    :new_message | :resort => true
  }
}

// Whether the share holds `wanted`, beside the groups up to `last` that have been made since the
// server last had room. A part that nothing is wanted from may be overdrawn.
fn Gauge.share_holds(self, state: State, last: GroupId, wanted: Footprint) -> Bool {
  last_with_room = if @has_room { @last_group } else { state.last_group_with_room }
  used = Footprint.of_groups(state, last_with_room, last)
  quarter = @for_new_groups / 4
  (wanted.templates == 0 or used.templates + wanted.templates <= 3 * quarter)
    and (wanted.rule_groups == 0 or used.rule_groups + wanted.rule_groups <= quarter)
}

// The bytes that some groups take from each part of the share. They're counted and not measured,
// since the store's cache can make a full server look several times the share fuller or emptier.
type Footprint { templates: Int = 0, rule_groups: Int = 0 }

// A group's queue is in its row, and in two indexes at most.
fn Footprint.of_group(group: Group) -> Footprint {
  row = 256 + 3 * group.queue.size
  if group.rule is some(rule) { return Footprint { rule_groups: row + rule.text.size } }
  Footprint { templates: row + (group.template?.footprint() else 0) }
}

fn Footprint.of_groups(state: State, after: GroupId, through: GroupId) -> Footprint {
  var total = Footprint {}
  for row in state.groups.all().after(after).through(through) {
    footprint = row.read(group => Footprint.of_group(group))
    total.templates += footprint.templates
    total.rule_groups += footprint.rule_groups
  }

  total
}
