// Takes messages in.
import ./state { Letter, State }
import ./values { MessageId }

pub fn deposit(edit state: State, letter: Letter) -> MessageId {
  id = state.new_message_id()
  state.letters.insert(id, letter)
  id
}
