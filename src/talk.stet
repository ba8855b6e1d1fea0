// Handles one connection. A write gets its reply only once it's safely on disk, and a read sees
// only what's on disk.
import error
import net
import tasks
import server/listener { Connection }
import server/rules
import server/store
import ./access { Caller }
import ./commands
import ./discards
import ./memory { Gauge }
import ./protocol { Command }
import ./queries
import ./rejection { Rejection }
import ./reservations
import ./resort { Resort }
import ./search { Search }
import ./state { database }
import ./values { GroupId, Queue, Reason, SoughtText }

pub const options: listener.Options = listener.Options {
  idle_timeout: 10m,
  request_read_timeout: 30s,
  shutdown_timeout: 4s,
  files_per_connection: 0,
}

pub fn handle_connection(edit connection: Connection, tokens: access.Tokens) {
  caller = sign_in(edit connection, tokens) catch Rejection(reason) {
    return send_rejection(edit connection, reason)
  }

  loop {
    connection.mark_idle()  // A shutdown doesn't wait for a connection that is between requests.
    line = connection.read_line(protocol.max_line_size)
    var reply = respond(edit connection, caller, line) catch e {
      match e {
        Rejection(reason) => {
          send_rejection(edit connection, reason)
          if reason.closes { return }
        }
        error.Error(failure) => {
          Log.line("the store failed: {failure}")
          connection.send(store_failure_reply(failure))
        }
        listener.EndReason(reason) => fail reason
      }

      continue
    }

    reply.push('\n')
    connection.send(reply)
  }
}

fn sign_in(edit connection: Connection, tokens: access.Tokens) -> Caller {
  connection.mark_idle()
  line = connection.read_line(protocol.max_line_size)
  (role, token) = protocol.parse_sign_in(line) else fail Rejection.token
  caller = tokens.sign_in(connection.socket, role, token)
  connection.send("OK\n")
  caller
}

fn send_rejection(edit connection: Connection, reason: Rejection) {
  connection.send("ERR {reason.name} {reason.explanation}\n")
}

pub fn store_failure_reply(failure: error.Error) -> Str {
  if not failure.had_no_effect() { return "ERR unsure this may or may not have been saved\n" }
  if failure.status == 507 { return "ERR full there's no room, and nothing was saved\n" }
  "ERR down the store failed, and nothing was saved\n"
}

pub fn send_goodbye(socket: net.Conn, reason: listener.EndReason) {
  match reason {
    :full => _ = Net.write(socket, "ERR crowded the server is too busy\n")
    :too_long => _ = Net.write(socket, "ERR framing the line is too long\n")
    :draining | :idle | :stopped(_) | :closed | :aborted => {}
  }
}

// Reads the rest of the request that begins with `line`, and returns the reply to it.
fn respond(edit connection: Connection, caller: Caller, line: [u8]) -> List<u8> {
  claim before discard_group(_, _, by) { by.role is :engineer }
  claim before find(_, _, _) { caller.role is :engineer }
  claim before resort_queue(_) { caller.role is :engineer }
  claim before queries.run(_, _) { caller.role is :engineer }
  claim before commands.run(_, command, _, _, _) { access.may_send(caller.role, :command(command)) }

  request = protocol.parse(line, size => read_payload(edit connection, size))
  if not access.may_send(caller.role, request) { fail Rejection.forbidden }

  connection.reserve_memory(reservations.bytes_for(request))
  match request {
    :command(command) => run_command(command, caller)
    :query(query) => store.read_state(database.state(), state => queries.run(state, query))
    :discard_group(group, reason) => discard_group(group, reason, caller)
    :find(queue, text) => find(edit connection, queue, text)
    :resort(queue) => resort_queue(queue)
  }
}

fn run_command(command: Command, caller: Caller) -> List<u8> {
  gauge = Gauge.now(database.state().value)
  database.change(rules.no_caller(), (state, tx) => {
    now = tx.now
    gauge.admit(:command, edit state, edit tx, draft => {
      commands.run(edit draft, command, caller.name, now, gauge)
    })
  })
}

// Each step is a change of its own. If one fails, the rest of the messages stay in their group.
fn discard_group(group: GroupId, reason: Reason, caller: Caller) -> List<u8> {
  begun = database.change(rules.no_caller(), (state, tx) => {
    tx.allow_when_full()
    discards.begin_sweep(edit state, group, reason, caller.name, tx.now)
  })

  var total = 0
  loop {
    step = database.change(rules.no_caller(), (state, tx) => {
      tx.allow_when_full()
      begun.step(edit state, tx.now)
    }) catch error.Error(failure) {
      fail failure.as_partly_done()
    }

    match step {
      :removed(count) => total += count
      :done => return commands.discard_reply(begun.discard, total)
      :stopped(replay) => return commands.discard_reply(begun.discard, total, stopped_by: replay)
    }
  }
}

// Each step waits its turn for memory, so that a long search doesn't keep that from other clients.
fn find(edit connection: Connection, queue: Queue, text: SoughtText) -> List<u8> {
  request: protocol.Request = :find(queue, text)
  snapshot = database.state()
  var search = Search(snapshot.value, queue, text)
  while store.read_state(copy snapshot, state => search.step(state)) is some(next) {
    search = next
    connection.send("")  // This ends the reservation.
    _ = tasks.yield_now()
    connection.reserve_memory(reservations.bytes_for(request))
  }

  store.read_state(snapshot, state => search.reply(state))
}

// Each step is a change of its own. If one fails, the rest of the messages stay where they are.
fn resort_queue(queue: Queue) -> List<u8> {
  var progress = Resort(database.state().value, queue)
  loop {
    gauge = Gauge.now(database.state().value)
    next = database.change(rules.no_caller(), (state, tx) => {
      gauge.admit(:resort_step, edit state, edit tx, draft => progress.step(edit draft))
    }) catch error.Error(failure) {
      fail progress.interrupted_by(failure)
    }

    progress = next else return progress.reply()
    _ = tasks.yield_now()  // A step that moves nothing doesn't wait for the disk.
  }
}

// The line ending after a payload catches a client that counted its size wrongly.
fn read_payload(edit connection: Connection, size: protocol.PayloadSize) -> List<u8> {
  payload = connection.read_exact(size)
  var ending = connection.read_exact(1)
  if ending == "\r" { ending = connection.read_exact(1) }
  if ending != "\n" { fail Rejection.framing }
  payload
}
