// The commands that only read. Each returns its reply, without the last newline.
import ./protocol { Query }
import ./state { State }
import ./values { MessageId }

pub fn run(state: State, query: Query) -> List<u8> {
  match query {
    :show(id) => show(state, id)
  }
}

fn show(state: State, id: MessageId) -> List<u8> {
  message = state.message(id)
  letter = state.letter(id)
  concat([
    "OK message={id} queue={message.queue} key={message.key} group={message.group}",
    " deposited={letter.deposited_at}",
    " error_size={letter.error.size} body_size={letter.body.size}\n",
    letter.error,
    "\n",
    letter.body,
  ])
}
