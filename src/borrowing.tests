// SHADER and BORROW, and what they do to a plan.
import ./commands { forget_some, start_forgetting }
import ./helpers { entries_of, hub_plan, send, send_all, state_after, status_of }
import ./samples { borrowed_plan, borrowing_playtest }
import ./state { State }

// ## Fingerprints and lenders

test "a fingerprint replaces an earlier one, and can be taken back" {
  var state =
    state_after(["SHADER 2 rock r1", "SHADER 10 rock r1", "SHADER 2 rock r2", "SHADER 2 moss m"])
  expect state.borrowing.fingerprint("2", "rock") == "r2"
  expect status_of(state) == "OK 2\nshaders 10 count=1\nshaders 2 count=2"

  send_all(edit state, ["SHADER 10 rock -", "SHADER 2 moss -", "SHADER 2 fern -"])
  expect status_of(state) == "OK 1\nshaders 2 count=1"
}

test "a build's fingerprints are forgotten with it, and it takes no new ones meanwhile" {
  var state = state_after(["SHADER 1 a x", "SHADER 1 b x", "SHADER 1 c x", "SHADER 10 a x"])
  start_forgetting(edit state, "1")
  expect not forget_some(edit state, "1", 2)
  expect send(edit state, "SHADER 1 a {each("y", "-")}") == "ERR forgetting"
  expect status_of(state) == "OK 3\nforgetting 1\nshaders 1 count=1\nshaders 10 count=1"

  send_all(edit state, ["FORGET 1"])
  expect status_of(state) == "OK 1\nshaders 10 count=1"

  // This is a second client's FORGET, which was overtaken.
  send_all(edit state, ["SHADER 1 a y"])
  expect forget_some(edit state, "1", 100)
  expect state.borrowing.fingerprint("1", "a") == "y"
}

test "a list of lenders keeps its order, replaces an earlier one, and can be taken back" {
  var state =
    state_after(["BORROW 2 1", "BORROW 10 h,g,f,e,d,c,b,a", "SHADER 3 a x", "BORROW 2 3,10"])
  expect status_of(state) == "OK 3\nshaders 3 count=1\nborrow 10 h,g,f,e,d,c,b,a\nborrow 2 3,10"

  send_all(edit state, ["BORROW 10 -", "BORROW 4 -"])
  expect status_of(state) == "OK 2\nshaders 3 count=1\nborrow 2 3,10"
}

test "a build is off every list from the start of its FORGET, and stays off" {
  var state = state_after(["BORROW 1 0", "BORROW 2 1", "BORROW 3 2,1,0", "BORROW 4 1,10"])
  start_forgetting(edit state, "1")
  for _ in 0..each(0..4) {
    expect status_of(state).ends_with("borrow 3 2,0\nborrow 4 10")
    expect not status_of(state).contains("borrow 2") and not forget_some(edit state, "1", 1)
  }

  for line in ["BORROW 1 0", "BORROW 1 -", "BORROW 3 1", "BORROW 3 2,1"] {
    expect send(edit state, line) == "ERR forgetting"
  }

  send_all(edit state, ["FORGET 1"])
  expect status_of(state) == "OK 2\nborrow 3 2,0\nborrow 4 10"
  expect state.borrowing.borrowers() == ["3", "4"]
  expect send(edit state, "BORROW 2 1") == "OK"
}

// ## Borrowing

fn borrowing_after(lines: [Text]) -> State { state_after(borrowing_playtest + lines) }

fn expect_rock_prepared(state: State, time: Int) {
  expect hub_plan(state).contains("\nprepare rock - time={time} chance=100.00% level=hub merged=1")
}

test "a build with no reports of its own gets a plan from its lender's" {
  var state = borrowing_after([])
  expect hub_plan(state) == borrowed_plan
  expect status_of(state).ends_with("\nshaders 1 count=3\nshaders 2 count=2\nborrow 2 1")
  expect send(edit state, "PLAN hub deck") == "ERR no_reports"

  send_all(edit state, ["BORROW 2 -"])
  expect send(edit state, "PLAN hub pc") == "ERR no_reports"
}

test "a changed shader is prepared once it's timed again, with the chance that it had" {
  timing = "TIME 2 pc farm water fog=1 25000 new=6000"
  state = borrowing_after([timing, timing, timing])
  expect hub_plan(state) == """
    OK 5
    list build=2 allowance=100000 time=74000 stutter_before=58500 stutter_after=0
    borrowed 1 unchanged=1 changed=1 gone=1
    level hub chance=100.00% sessions=2
    prepare rock - time=43000 chance=100.00% level=hub merged=1
    prepare water fog=1 time=31000 chance=50.00% level=hub merged=1
    """
  expect status_of(state).contains("\nreports 2 pc sessions=1\n")
}

test "a charge is from the first build with three timings, or else the first with any" {
  var state = borrowing_after([])
  for (line, time) in [
    ("TIME 2 pc c rock - 50000 vs=0", 81_000),
    ("TIME 1 pc c rock - 11000 vs=0", 43_000),
    ("TIME 2 pc d rock - 50000 vs=0", 43_000),
    ("TIME 2 pc e rock - 50000 vs=0", 81_000),
  ] {
    send_all(edit state, [line])
    expect_rock_prepared(state, time)
  }
}

test "a build inherits a lender's bad sample until it has three timings of its own" {
  var state = state_after([
    "BUILD 1",
    "SCREEN hub 1000",
    "ENTER 1 pc a 1 hub",
    "USE 1 pc a hub rock - 50 -",
    "TIME 1 pc b rock - 50 -",
    "TIME 1 pc c rock - 500000 -",
    "SHADER 1 rock r",
    "SHADER 2 rock r",
    "BORROW 2 1",
    "BUILD 2",
    "TIME 2 pc d rock - 500000 -",
    "TIME 2 pc e rock - 500000 -",
  ])
  expect hub_plan(state).ends_with("\nprepare rock - time=50 chance=100.00% level=hub merged=1")

  send_all(edit state, ["TIME 2 pc f rock - 500000 -"])
  expect hub_plan(state).ends_with("\nstutter rock - time=500000 chance=100.00% level=hub merged=1")
}

test "routes and chances come from every build's sessions, which are distinct whatever their names" {
  state = borrowing_after([
    "ENTER 2 pc a 1 hub",
    "USE 2 pc a hub fire - 9000 -",
    "ENTER 1 deck z 1 hub",
    "ENTER 1 deck z 2 yard",
  ])
  expect hub_plan(state) == """
    OK 7
    list build=2 allowance=100000 time=52000 stutter_before=34667 stutter_after=0
    borrowed 1 unchanged=1 changed=2 gone=0
    level hub chance=100.00% sessions=3
    level yard chance=25.00% sessions=0
    prepare rock - time=43000 chance=66.67% level=hub merged=1
    prepare fire - time=9000 chance=66.67% level=hub merged=1
    stutter water fog=1 time=0 chance=33.33% level=hub merged=1 untimed=1
    """
}

test "a shader lends its timings just while both builds have the same fingerprint" {
  var state = borrowing_after(["SHADER 2 rock r2", "TIME 2 pc farm rock - 9000 vs=0"])
  changed = hub_plan(state)
  expect entries_of(changed) == [
    "stutter rock - time=9000 chance=100.00% level=hub merged=1 untimed=1",
    "stutter water fog=1 time=0 chance=50.00% level=hub merged=1 untimed=1",
  ]

  send_all(edit state, ["SHADER 2 rock r1"])
  expect_rock_prepared(state, 40_000)
  send_all(edit state, ["SHADER 2 rock -"])
  expect hub_plan(state) == changed
}

test "a lender's own lenders don't count" {
  var state = borrowing_after(["SHADER 3 rock r1", "SHADER 3 water w1", "BUILD 3", "BORROW 3 2"])
  expect send(edit state, "PLAN hub pc") == "ERR no_reports"

  send_all(edit state, ["BORROW 3 2,1"])
  expect hub_plan(state) == """
    OK 6
    list build=3 allowance=100000 time=68000 stutter_before=55500 stutter_after=0
    borrowed 2 unchanged=0 changed=0 gone=0
    borrowed 1 unchanged=2 changed=0 gone=1
    level hub chance=100.00% sessions=2
    prepare rock - time=43000 chance=100.00% level=hub merged=1
    prepare water fog=1 time=25000 chance=50.00% level=hub merged=1
    """

  send_all(edit state, ["BUILD 2"])
  expect hub_plan(state) == borrowed_plan
}

test "a changed shader's variant is timed by one of the current build's that it merges with" {
  var state = borrowing_after(["TIME 2 pc farm water fog=0 4000 -"])
  expect hub_plan(state) == borrowed_plan

  send_all(edit state, ["IGNORE water fog"])
  expect entries_of(hub_plan(state)) == [
    "prepare rock - time=43000 chance=100.00% level=hub merged=1",
    "prepare water - time=4000 chance=50.00% level=hub merged=2",
  ]
}

test "a bad list of lenders changes nothing, and a forgotten lender doesn't come back" {
  var state = borrowing_after([])
  for lenders in ["2", "1,1", "a,b,c,d,e,f,g,h,i"] {
    expect send(edit state, "BORROW 2 {lenders}") == "ERR bad"
  }

  expect hub_plan(state) == borrowed_plan

  start_forgetting(edit state, "1")
  expect send(edit state, "PLAN hub pc") == "ERR no_reports"
  send_all(edit state, ["FORGET 1"])
  expect status_of(state).ends_with("allowance=100000\nshaders 2 count=2")
  expect send(edit state, "PLAN hub pc") == "ERR no_reports"
  send_all(edit state, ["ENTER 1 pc a 1 hub"])
  expect send(edit state, "PLAN hub pc") == "ERR no_reports"
}
