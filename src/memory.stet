// Shares the process's memory between the stored messages and the requests that work on them.
import runtime
import server/config
import ./discards { max_bytes_per_step }
import ./protocol { Request }
import ./replays { max_collected_bytes }
import ./values { max_body_size, max_error_size }
import ./walk

// The store's cache can still grow by 32 MB, and the largest request needs less than the rest.
const max_kept_free = 64 << 20

// The runtime keeps up to about 6 MB after a burst of requests, which doesn't count as long-lived.
const min_slack = 8 << 20

// The store would take rows until the runtime has begun to stop any request that needs more than a
// little, and by then COLLECT and DISCARD don't fit.
pub fn has_room_for_messages() -> Bool {
  limit = runtime.read(:memory_limit) else return true
  config.has_memory_for_growth(min(limit / 4, max_kept_free))
}

// RESORT has to work on a full server, so its new templates may use the memory that's kept free.
// Beyond this, the runtime would soon stop the very requests that could make room again.
pub fn has_room_for_templates() -> Bool { config.has_memory_for_growth() }

// How much to reserve before a request begins. One that ran out of memory later would be stopped,
// and a COLLECT could by then have marked its messages as out.
pub fn to_reserve_for(request: Request) -> Int {
  limit = runtime.read(:memory_limit) else return 0
  stored = runtime.read(:memory_long_lived) else return 0

  // The listener grants nothing beyond three quarters of the limit, and most requests need far
  // less.
  grantable = limit / 4 * 3 - max(limit / 12, min_slack) - stored
  min(most_needed_by(request), max(grantable, 0))
}

fn most_needed_by(request: Request) -> Int {
  largest_letter = max_body_size + max_error_size
  copies = 3  // What's read, the reply that's made of it, and that reply as it grows or is copied.
  match request {
    :command(:collect(_, _)) => copies * (max_collected_bytes + largest_letter)
    :query(:show(_)) => copies * largest_letter
    :discard_group(_, _) => max_bytes_per_step + largest_letter
    :find(_, _) => walk.max_bytes_per_step + copies * largest_letter
    else => 0
  }
}
