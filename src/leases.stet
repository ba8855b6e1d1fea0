// Takes messages back from consumers that don't answer in time.
import tasks
import server/rules
import ./replays
import ./state { database }

// Runs until the server stops.
pub fn watch() {
  while tasks.sleep(1s) is :woke {
    // The messages stay out, so the next round tries them again.
    take_back_all() catch e { Log.line("can't take back overdue messages: {e}") }
  }
}

fn take_back_all() {
  while not replays.overdue(database.state(), Clock.now()).is_empty() {
    database.change(rules.no_caller(), (state, tx) => {
      tx.allow_when_full()
      replays.take_back_overdue(edit state, tx.now)
    })
  }
}
