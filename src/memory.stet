// Keeps memory free for emptying the server. The store takes rows until the runtime has begun to
// stop requests that need more than a little, and by then COLLECT and DISCARD don't fit.
import runtime
import server/config

// The store's cache can still grow by 32 MB, and the largest request needs less than the rest.
const max_kept_free = 64 << 20

pub fn has_room_for_messages() -> Bool {
  limit = runtime.read(:memory_limit) else return true
  config.has_memory_for_growth(min(limit / 4, max_kept_free))
}
