// The commands that write. Each edits a draft of the State, which is discarded if it's rejected.
import ./filing
import ./protocol { Command }
import ./state { State }

// Returns the reply, without its last newline.
pub fn run(edit state: State, command: Command, now: Moment) -> List<u8> {
  match command {
    :deposit(deposit) => {
      (id, group) = filing.deposit(edit state, deposit, now)
      "OK message={id} group={group}".into_bytes()
    }
  }
}
