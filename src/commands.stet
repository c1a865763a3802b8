// Carries out requests on a State, and words the replies. Nothing here waits.
import ./protocol { Declaration }
import ./rejection { Rejection }
import ./state { Ignored, Screen, State }

pub fn declare(edit state: State, declaration: Declaration) {
  match declaration {
    :build(build) => state.build = build
    :screen(level, allowance) => state.screens.put(level, Screen { allowance })
    :ignore(scope, setting) => state.ignored.put((scope, setting), Ignored {})
    :heed(scope, setting) => {
      if scope != "*" and state.ignored.has(("*", setting)) { fail Rejection.ignored_everywhere }
      state.ignored.remove((scope, setting))
    }
  }
}

pub fn status(state: State) -> Text {
  var lines = List<Text>()
  if state.build is some(build) { lines.push("build {build}") }
  for row in state.screens.all() {
    lines.push("screen {row.key()} allowance={row.value().allowance}")
  }

  for (scope, setting) in state.ignored.all().keys() { lines.push("ignore {scope} {setting}") }
  for (build, hardware), count in state.playtests.session_counts() {
    lines.push("reports {build} {hardware} sessions={count}")
  }

  listing(lines)
}

fn listing(lines: [Text]) -> Text {
  var reply = "OK {lines.size}"
  for line in lines { reply.add("\n{line}") }
  reply
}
