fn enter(edit playtests: Playtests, sender: Str, session: Name, step: Step, level: Name) {
  playtests.record(sender, Report {
    session: Session { build: "b1", hardware: "low", name: session },
    event: :enter(step, level),
  })
}

test "a route is recorded in order, and a step that's sent again counts once" {
  var playtests = Playtests()
  enter(edit playtests, "lab", "s1", 1, "hub")
  enter(edit playtests, "lab", "s2", 1, "cave")
  enter(edit playtests, "lab", "s1", 2, "cave")
  enter(edit playtests, "lab", "s1", 1, "hub")
  enter(edit playtests, "lab", "s1", 3, "hub")

  expect playtests.routes("b1") == [["hub", "cave", "hub"], ["cave"]]
  expect playtests.routes("b").is_empty()
  expect playtests.visitors_of("b1", "low", "hub").list() == [0]
  expect playtests.visitors_of("b1", "low", "cave").list() == [0, 1]
}

test "a step can't be skipped or rewritten" {
  var playtests = Playtests()
  expect enter(edit playtests, "lab", "s1", 2, "hub") fails :gap
  expect playtests.session_counts().is_empty()

  enter(edit playtests, "lab", "s1", 1, "hub")
  expect enter(edit playtests, "lab", "s1", 3, "cave") fails :gap
  expect enter(edit playtests, "lab", "s1", 1, "cave") fails :conflict
  expect playtests.routes("b1") == [["hub"]]
}

test "two senders may use the same name for a session" {
  var playtests = Playtests()
  enter(edit playtests, "lab", "s1", 1, "hub")
  enter(edit playtests, "home", "s1", 1, "cave")
  expect playtests.routes("b1") == [["hub"], ["cave"]]
}

test "once a hardware class has all its sessions, those go on and new ones are refused" {
  var playtests = Playtests()
  for i in 0..max_sessions { enter(edit playtests, "lab", "s{i}", 1, "hub") }

  expect enter(edit playtests, "lab", "late", 1, "hub") fails :full
  expect enter(edit playtests, "lab", "s7", 2, "cave") succeeds
}
