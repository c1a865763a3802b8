// Handles one connection. A write gets its reply only once it's safely on disk, and a read sees
// only what's on disk.
import cores
import error
import net
import tasks
import server/listener
import server/rules
import server/saved_state { Database }
import server/slots
import ./access { Caller }
import ./commands
import ./playtests { Playtests }
import ./protocol { Query, Request }
import ./rejection { Rejection }
import ./state { database, State }
import ./units { Name }

const max_line_size = 16_384
const rows_per_removal = 500  // These have to fit in the memory that a full server has left.

// A plan holds a whole build's variants in memory, so only a few are worked out at once.
const max_queries_at_once = 2
const query_limits = tasks.Limits { cpu: :total(2m) }

pub const options: listener.Options = listener.Options {
  idle_timeout: 1h,  // A player can go a long time without needing a new shader.
  request_read_timeout: 30s,
  shutdown_timeout: 4s,
  files_per_connection: 0,
}

pub fn handle_connection(edit connection: listener.Connection, tokens: access.Tokens) {
  // Every request is made as the one who signed in.
  claim before respond(caller, _) { access.Tokens.sign_in(self: tokens) returned caller }

  connection.mark_idle()
  greeting = connection.read_line(max_line_size)
  caller = tokens.sign_in(connection.socket, protocol.parse_sign_in(greeting)) catch reason {
    return connection.send("ERR {reason.name}\n")
  }

  connection.send("OK {caller.role.name}\n")
  loop {
    connection.mark_idle()  // A shutdown doesn't wait for a connection that is between requests.
    line = connection.read_line(max_line_size)
    reply = respond(caller, protocol.parse(line)) catch e {
      match e {
        // The client may be speaking another protocol, so its later lines mustn't run as commands.
        Rejection(:unknown) => return connection.send("ERR unknown\n")
        Rejection(reason) => "ERR {reason.name}"
        error.Error(failure) => {
          Log.line("can't finish a request: {failure}")
          if not is_out_of_room(failure) { return connection.send("ERR down\n") }
          "ERR {Rejection.full.name}"
        }
      }
    }

    send_line(edit connection, reply)
  }
}

// A plan can be very long, and copying it all at once would hold up the other connections.
fn send_line(edit connection: listener.Connection, take line: Text) {
  line.push('\n')
  for chunk in line.bytes.chunks(1 << 20) { connection.send(chunk) }
}

fn is_out_of_room(failure: error.Error) -> Bool {
  failure.status == 507 and failure.had_no_effect()
}

fn respond(caller: Caller, request: Request) -> Text {
  // **Access.** Nothing is read for a test machine, and only its reports are written.
  claim before Database.state(_) { caller.role is :programmer }
  claim before Database.change(_, _, _) { caller.role is :programmer or request is :report(_) }
  claim before commands.answer(_, query) { caller.role is :programmer and request == :query(query) }
  claim before commands.declare(_, declaration) {
    caller.role is :programmer and request == :declare(declaration)
  }

  claim before Playtests.start_forgetting(_, build) {
    caller.role is :programmer and request == :forget(build)
  }

  // **Reports.** One is recorded as it was sent, under the caller's name.
  claim before Playtests.record(_, sender, report) {
    sender == caller.name and request == :report(report)
  }

  // Every write is saved before its OK.
  claim if succeeds and request is :report(_) | :declare(_) {
    Database.change returned _ and Database.change never failed
  }

  claim if succeeds and request is :forget(build) { forget(build) returned _ }

  if not caller.role.may_send(request) { fail Rejection.forbidden }
  match request {
    :report(report) => {
      database.change(rules.no_caller(), (state, _) => state.playtests.record(caller.name, report))
      "OK"
    }
    :declare(declaration) => {
      database.change(rules.no_caller(), (state, _) => commands.declare(edit state, declaration))
      "OK"
    }
    :forget(build) => {
      forget(build)
      "OK"
    }
    :query(query) => {
      slots.run_when_free("queries", () => max_queries_at_once, 1m, () => answer(query))
        else fail Rejection.busy
    }
  }
}

// If this is cut short, the build stays out of use until another FORGET finishes the job.
fn forget(build: Name) {
  // It returns only when the last batch has been saved.
  claim if succeeds {
    last Database<State>.change<Bool>(_, _, _) returned true and Database.change never failed
  }

  database.change(rules.no_caller(), (state, tx) => {
    tx.allow_when_full()
    commands.start_forgetting(edit state, build)
  })

  loop {
    is_done = database.change(rules.no_caller(), (state, tx) => {
      tx.allow_when_full()
      commands.forget_some(edit state, build, rows_per_removal)
    })

    if is_done { return }
  }
}

// The answer comes from one snapshot of the state, and reports go on being saved meanwhile.
fn answer(query: Query) -> Text {
  snapshot = database.state()
  reply = tasks.isolated(
    limits: query_limits,
    () => cores.compute(() => commands.answer(snapshot, query)),
  ) catch tasks.StopReport(stop) {
    Log.line("a query was stopped: {stop}")
    fail rejection_for(stop.reason)
  }

  reply else fail Rejection.busy
}

table rejection_for(reason: tasks.StopReason) -> Rejection {
  :cpu                   => :too_slow
  :memory                => :full
  :canceled or :shutdown => :busy
  :panic                 => :bug
}

pub fn send_goodbye(socket: net.Conn, reason: listener.EndReason) {
  match reason {
    :full => _ = Net.write(socket, "ERR busy\n")
    :too_long => _ = Net.write(socket, "ERR too_long\n")
    :draining | :idle | :stopped(_) | :closed | :aborted => {}
  }
}
