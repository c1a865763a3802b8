import ./protocol

// Handles a request as talk.stet does, but without a disk.
fn send(edit state: State, line: Str) -> Text {
  respond(edit state, line) catch reason { "ERR {reason.name}" }
}

fn respond(edit state: State, line: Str) -> Text {
  match protocol.parse(line) {
    :report(report) => state.playtests.record("lab", report)
    :declare(declaration) => declare(edit state, declaration)
    :status => return status(state)
  }

  "OK"
}

fn state_after(lines: [Str]) -> State {
  var state = State {}
  for line in lines { expect send(edit state, line) == "OK" }
  state
}

test "the status shows what was declared and reported" {
  state = state_after([
    "BUILD b1",
    "BUILD b2",
    "SCREEN hub 500",
    "IGNORE water debug",
    "IGNORE water fog",
    "IGNORE * label",
    "HEED water fog",
    "HEED water rain",
    "ENTER b1 low s1 1 hub",
  ])
  expect status(state) == """
    OK 5
    build b2
    screen hub allowance=500
    ignore * label
    ignore water debug
    reports b1 low sessions=1
    """
}

test "one shader can't heed a setting that all of them ignore" {
  var state = state_after(["IGNORE * label"])
  expect send(edit state, "HEED water label") == "ERR ignored_everywhere"
  expect send(edit state, "HEED * label") == "OK"
  expect status(state) == "OK 0"
}
