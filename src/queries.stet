// The commands that only read. Each returns its reply, without the last newline.
import ./protocol { Query }
import ./rejection { Rejection }
import ./state { State }
import ./values { MessageId }

pub fn run(state: State, query: Query) -> List<u8> {
  match query {
    :show(id) => show(state, id)
  }
}

fn show(state: State, id: MessageId) -> List<u8> {
  letter = state.letters.get(id) else fail Rejection.missing
  concat([
    "OK message={id} queue={letter.queue} key={letter.key}",
    " error_size={letter.error.size} body_size={letter.body.size}\n",
    letter.error,
    "\n",
    letter.body,
  ])
}
