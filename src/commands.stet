// Carries out requests on a State, and words the replies. Nothing here waits.
import ./protocol { Declaration }
import ./state { Screen, State }

pub fn declare(edit state: State, declaration: Declaration) {
  match declaration {
    :screen(level, allowance) => state.screens.put(level, Screen { allowance })
  }
}

pub fn status(state: State) -> Text {
  var lines = List<Text>()
  for row in state.screens.all() {
    lines.push("screen {row.key()} allowance={row.value().allowance}")
  }

  for (build, hardware), count in state.playtests.session_counts() {
    lines.push("reports {build} {hardware} sessions={count}")
  }

  listing(lines)
}

fn listing(lines: [Text]) -> Text {
  var reply = "OK {lines.size}"
  for line in lines { reply.add("\n{line}") }
  reply
}
