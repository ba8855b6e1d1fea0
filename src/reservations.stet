// How much memory to set aside for a request, so that large ones wait their turn for it.
import runtime
import ./discards
import ./handouts
import ./protocol { Request }
import ./values
import ./walk

// The runtime keeps up to about 6 MB after a burst of requests, which doesn't count as long-lived.
const min_slack = 8 << 20

// How much to reserve before a request begins. One that ran out of memory later would be stopped,
// and a COLLECT could by then have marked its messages as out.
pub fn bytes_for(request: Request) -> Int {
  limit = runtime.read(:memory_limit) else return 0
  stored = runtime.read(:memory_long_lived) else return 0

  // The listener grants nothing beyond three quarters of the limit, and most requests need far
  // less.
  grantable = limit / 4 * 3 - max(limit / 12, min_slack) - stored
  min(most_needed_by(request), max(grantable, 0))
}

fn most_needed_by(request: Request) -> Int {
  largest_letter = values.max_body_size + values.max_error_size
  copies = 3  // What's read, the reply that's made of it, and that reply as it grows or is copied.
  match request {
    :command(:collect(_, _)) => copies * (handouts.max_collected_bytes + largest_letter)
    :query(:show(_)) => copies * largest_letter
    :discard_group(_, _) => discards.max_swept_bytes + largest_letter
    :find(_, _) => walk.max_walked_bytes + copies * largest_letter
    else => 0
  }
}
