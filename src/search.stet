// Counts the messages of a queue whose latest errors have a text, for FIND.
import ./queries
import ./state { State }
import ./values { GroupId, Queue, SoughtText }
import ./walk { Visit, Walk }

// Every step has to be given the same State, so that the counts add up.
pub type Search { text: SoughtText, walk: Walk, matches: Map<GroupId, Int> = Map() }

pub fn Search.new(state: State, queue: Queue, text: SoughtText) -> Search {
  Search { text, walk: Walk(state, queue) }
}

// Returns the search one step further on, or none if it has seen every message.
pub fn Search.step(self, state: State) -> Search? {
  var next = copy self
  for Visit { id, error } in try next.walk.step(state) {
    if error.contains(@text) { next.matches.increment(state.message(id).group) }
  }

  next
}

pub fn Search.reply(self, state: State) -> List<u8> {
  ranked = @matches.entry_list().sorted_by(it => (-it.value, Int(it.key)))
  page = ranked.first_items(queries.page_size)
  var reply = "OK {page.size} groups={ranked.size} matches={ranked.sum(it => it.value)}"
  for entry in page {
    reply.add("\ngroup={entry.key} matches={entry.value} messages={state.group_size(entry.key)}")
    reply.add(" cause={state.group(entry.key).cause()}")
  }

  reply.into_bytes()
}
