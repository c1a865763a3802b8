// Lets a test send requests to a State, with no server, and read the replies.
import ./commands
import ./protocol
import ./state { State }

// Handles a request as talk.stet does, but without a disk. Reports come from the sender "lab".
pub fn send(edit state: State, line: Str) -> Text {
  respond(edit state, line) catch reason { "ERR {reason.name}" }
}

fn respond(edit state: State, line: Str) -> Text {
  match protocol.parse(line) {
    :report(report) => state.playtests.record("lab", report)
    :declare(declaration) => commands.declare(edit state, declaration)
    :forget(build) => {
      commands.start_forgetting(edit state, build)
      while not commands.forget_some(edit state, build, 2) {}
    }
    :query(query) => return commands.answer(state, query)
  }

  "OK"
}

// Expects each line to be accepted.
pub fn send_all(edit state: State, lines: [Text]) {
  for line in lines { expect send(edit state, line) == "OK" }
}

pub fn state_after(lines: [Text]) -> State {
  var state = State {}
  send_all(edit state, lines)
  state
}

pub fn hub_plan(state: State) -> Text { commands.answer(state, :plan("hub", "pc")) }

pub fn cave_plan(state: State) -> Text { commands.answer(state, :plan("cave", "pc")) }
