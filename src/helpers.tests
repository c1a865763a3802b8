// Lets a test send requests to a State, with no server, and read the replies.
import ./commands
import ./protocol
import ./state { State }

// Handles a request as talk.stet does, but without a disk. Reports come from the sender "lab".
pub fn send(edit state: State, line: Str) -> Text {
  respond(edit state, line) catch reason { "ERR {reason.name}" }
}

fn respond(edit state: State, line: Str) -> Text {
  match protocol.parse(line) {
    :report(report) => state.playtests.record("lab", report)
    :declare(declaration) => commands.declare(edit state, declaration)
    :forget(build) => {
      commands.start_forgetting(edit state, build)
      while not commands.forget_some(edit state, build, 2) {}
    }
    :query(query) => return commands.answer(state, query)
  }

  "OK"
}

// Expects each line to be accepted.
pub fn send_all(edit state: State, lines: [Text]) {
  for line in lines { expect send(edit state, line) == "OK" }
}

pub fn state_after(lines: [Text]) -> State {
  var state = State {}
  send_all(edit state, lines)
  state
}

// Each of the sessions enters the levels of the route, and then reports the first uses, which are
// USE lines from the level on. `on` is the build and the hardware class.
pub fn play(
  edit state: State,
  sessions: Str,
  route: Str,
  first_uses: [Text] = [],
  on: Str = "1 pc",
) {
  for session in sessions.words() {
    for step, level in route.words().list() {
      send_all(edit state, ["ENTER {on} {session} {step + 1} {level}"])
    }

    send_all(edit state, first_uses.map(used => "USE {on} {session} {used}"))
  }
}

// The names of several sessions, such as "s0 s1 s2".
pub fn crowd(prefix: Str, count: Size) -> Text {
  List.filled_by(count, i => "{prefix}{i}").join(" ")
}

pub fn status_of(state: State) -> Text { commands.answer(state, :status) }

pub fn hub_plan(state: State) -> Text { commands.answer(state, :plan("hub", "pc")) }

pub fn cave_plan(state: State) -> Text { commands.answer(state, :plan("cave", "pc")) }

// The lines of a reply that begin with any of these words, as in `lines_of(plan, "level next")`.
pub fn lines_of(reply: Str, kinds: Str) -> List<Text> {
  reply.lines().filter(line => kinds.words().has(line.cut(' ').0)).map(line => "{line}")
}

// A plan's list, and then its stutters.
pub fn entries_of(plan: Str) -> List<Text> { lines_of(plan, "prepare stutter") }

// The hub's `prepare` lines, without that word.
pub fn hub_list(state: State) -> List<Text> {
  lines_of(hub_plan(state), "prepare").map(line => "{line.trim_prefix("prepare ")}")
}
