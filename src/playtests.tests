import ./helpers { send, state_after }

fn enter(edit playtests: Playtests, sender: Str, session: Name, step: Step, level: Name) {
  playtests.record(sender, Report {
    session: Session { build: "b1", hardware: "low", name: session },
    event: :enter(step, level),
  })
}

test "a route is recorded in order, and a step that's sent again counts once" {
  var playtests = Playtests()
  enter(edit playtests, "lab", "s1", 1, "hub")
  enter(edit playtests, "lab", "s2", 1, "cave")
  enter(edit playtests, "lab", "s1", 2, "cave")
  enter(edit playtests, "lab", "s1", 1, "hub")
  enter(edit playtests, "lab", "s1", 3, "hub")

  expect playtests.routes("b1") == [["hub", "cave", "hub"], ["cave"]]
  expect playtests.routes("b").is_empty()
  expect playtests.visitors_of("b1", "low", "hub").list() == [0]
  expect playtests.visitors_of("b1", "low", "cave").list() == [0, 1]
}

test "a step can't be skipped or rewritten" {
  var playtests = Playtests()
  expect enter(edit playtests, "lab", "s1", 2, "hub") fails :gap
  expect playtests.session_counts().is_empty()

  enter(edit playtests, "lab", "s1", 1, "hub")
  expect enter(edit playtests, "lab", "s1", 3, "cave") fails :gap
  expect enter(edit playtests, "lab", "s1", 1, "cave") fails :conflict
  expect playtests.routes("b1") == [["hub"]]
}

test "two senders may use the same name for a session" {
  var playtests = Playtests()
  enter(edit playtests, "lab", "s1", 1, "hub")
  enter(edit playtests, "home", "s1", 1, "cave")
  expect playtests.routes("b1") == [["hub"], ["cave"]]
}

test "once a hardware class has all its sessions, those go on and new ones are refused" {
  var state = state_after([])
  for i in 0..units.max_sessions { enter(edit state.playtests, "lab", "s{i}", 1, "hub") }

  expect enter(edit state.playtests, "lab", "late", 1, "hub") fails :full
  expect send(edit state, "TIME b1 low late water - 5 -") == "ERR full"
  expect state.playtests.variants_of("b1", "low").variants.is_empty()
  expect enter(edit state.playtests, "lab", "s7", 2, "cave") succeeds
  expect send(edit state, "TIME b1 low s7 water - 5 -") == "OK"
  expect send(edit state, "ENTER b1 high late 1 hub") == "OK"
  expect send(edit state, "ENTER b2 low late 1 hub") == "OK"
}

fn first_uses(playtests: Playtests, level: Name) -> List<Text> {
  playtests
    .first_users_by("b1", "low", level, text => some("{text}"))
    .map((text, users) => "{text} by {users.list()}")
}

test "a variant keeps its slowest times and all its pieces, and each session counts once" {
  state = state_after([
    "ENTER b1 low s1 1 hub",
    "ENTER b1 low s2 1 hub",
    "USE b1 low s1 hub water fog=1,rain=0 50 vs=30",
    "USE b1 low s1 hub water fog=1,rain=0 50 vs=30",
    "USE b1 low s2 hub water rain=0,fog=1 40 vs=0,fs=7",
  ])
  [water] =
    state.playtests.variants_of("b1", "low").variants[..] else panic("there should be one variant")
  expect water.own.charge() == 50 and water.pieces == ["vs", "fs"]
  expect state.playtests.piece_time("b1", "low", "vs") == 30
  expect first_uses(state.playtests, "hub") == ["water fog=1,rain=0 by [0, 1]"]
  expect state.playtests.variants_of("b1", "high").variants.is_empty()
}

test "a first use has to be in a level that its own session entered" {
  var state = state_after(["ENTER b1 low s1 1 hub", "ENTER b1 low s2 1 cave"])
  place = each("b1 low s1 cave", "b1 low s3 hub", "b2 low s1 hub", "b1 high s1 hub")
  expect send(edit state, "USE {place} water - 5 -") == "ERR not_entered"
}

test "a report that would give a variant too many pieces changes nothing" {
  pieces = List.filled_by(max_pieces, i => "p{i}=1").join(",")
  var state = state_after(["ENTER b1 low s1 1 hub", "USE b1 low s1 hub water - 5 {pieces}"])
  expect send(edit state, "USE b1 low s1 hub water - 9 p0=9,more=1") == "ERR full"
  expect state.playtests.variants_of("b1", "low").variants[0].own.charge() == 5
  expect state.playtests.piece_time("b1", "low", "p0") == 1
}

test "a TIME that's refused doesn't start its session" {
  pieces = List.filled_by(max_pieces, i => "p{i}=1").join(",")
  var state = state_after(["TIME b1 low s1 water - 5 {pieces}"])
  expect send(edit state, "TIME b1 low s2 water - 9 more=1") == "ERR full"
  expect state.playtests.session_counts().values() == [1]
}

test "a session that began with a TIME has no route until its first step, and is counted once" {
  var state = state_after(["TIME b1 low s1 water - 5 -", "ENTER b1 low s2 1 cave"])
  expect state.playtests.routes("b1") == [["cave"]]
  expect send(edit state, "USE b1 low s1 hub water - 5 -") == "ERR not_entered"
  expect enter(edit state.playtests, "lab", "s1", 2, "hub") fails :gap

  enter(edit state.playtests, "lab", "s1", 1, "hub")
  expect send(edit state, "TIME b1 low s1 rock - 5 -") == "OK"
  enter(edit state.playtests, "lab", "s1", 2, "cave")
  expect state.playtests.routes("b1") == [["hub", "cave"], ["cave"]]
  expect state.playtests.session_counts().values() == [2]
  expect first_uses(state.playtests, "hub").is_empty()
}
