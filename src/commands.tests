// The basic commands and their replies. Those about one subject are tested beside its code, in
// forecast.tests, prices.tests, borrowing.tests and pins.tests.
import ./helpers { crowd, entries_of, hub_list, hub_plan, play, send, send_all, state_after }

test "the status shows what was declared and reported" {
  state = state_after([
    "BUILD b1",
    "BUILD b2",
    "SCREEN hub 500",
    "IGNORE water debug",
    "IGNORE water fog",
    "IGNORE * label",
    "HEED water fog",
    "HEED water rain",
    "ENTER b1 low s1 1 hub",
  ])
  expect status(state) == """
    OK 5
    build b2
    screen hub allowance=500
    ignore * label
    ignore water debug
    reports b1 low sessions=1
    """
}

test "one shader can't heed a setting that all of them ignore" {
  var state = state_after(["IGNORE * label"])
  expect send(edit state, "HEED water label") == "ERR ignored_everywhere"
  expect send(edit state, "HEED * label") == "OK"
  expect status(state) == "OK 0"
}

test "a shader's own IGNORE outlasts the one for all shaders" {
  var state = state_after(["BUILD 1", "IGNORE rock fog", "IGNORE * fog"])
  expect send(edit state, "HEED rock fog") == "ERR ignored_everywhere"
  expect send(edit state, "HEED * fog") == "OK"
  expect status(state) == "OK 2\nbuild 1\nignore rock fog"
}

// ## Plans

// The yard is streamed in after the hub, and one of the two players goes there.
fn two_sessions() -> State {
  state_after([
    "BUILD 1",
    "SCREEN hub 200",
    "ENTER 1 pc s1 1 hub",
    "USE 1 pc s1 hub rock - 20 vs=100",
    "USE 1 pc s1 hub water debug=0,fog=1 60 vs=0",
    "ENTER 1 pc s1 2 yard",
    "USE 1 pc s1 yard fire - 300 vs=0",
    "ENTER 1 pc s2 1 hub",
    "USE 1 pc s2 hub rock - 20 vs=100",
    "USE 1 pc s2 hub water debug=1,fog=1 50 vs=0",
  ])
}

test "a plan has the list, and the stutters that would remain" {
  expect hub_plan(two_sessions()) == """
    OK 7
    list build=1 allowance=200 time=180 stutter_before=325 stutter_after=175
    level hub chance=100.00% sessions=2
    level yard chance=50.00% sessions=1
    prepare rock - time=120 chance=100.00% level=hub merged=1
    prepare water debug=0,fog=1 time=60 chance=50.00% level=hub merged=1
    stutter fire - time=300 chance=50.00% level=yard merged=1
    stutter water debug=1,fog=1 time=50 chance=50.00% level=hub merged=1
    """
}

test "declaring a setting irrelevant merges earlier reports, and heeding it parts them again" {
  var state = two_sessions()
  apart = hub_plan(state)
  send_all(edit state, ["IGNORE water debug"])
  merged = hub_plan(state)
  expect merged.contains("prepare water fog=1 time=160 chance=100.00% level=hub merged=2")
  expect not merged.contains("debug")

  send_all(edit state, ["HEED water debug"])
  expect hub_plan(state) == apart
}

test "a merged variant counts its members from every level, each once" {
  var state = two_sessions()
  send_all(edit state, [
    "IGNORE water debug",
    "ENTER 1 pc s3 1 lake",
    "USE 1 pc s3 lake water debug=1,fog=1 50 vs=100",
    "USE 1 pc s3 lake water fog=1 50 vs=0",
  ])

  expect hub_plan(state).contains("prepare water fog=1 time=160 chance=100.00% level=hub merged=3")
}

test "a plan has nothing of any other build, whether that was reported earlier or later" {
  var state = two_sessions()
  first = hub_plan(state)
  send_all(edit state, ["ENTER 10 pc s1 1 hub", "USE 10 pc s1 hub rock - 5 vs=7"])

  expect hub_plan(state) == first
  send_all(edit state, ["BUILD 10", "USE 1 pc s2 hub rock - 20 vs=100"])

  expect hub_plan(state) == """
    OK 3
    list build=10 allowance=200 time=12 stutter_before=12 stutter_after=0
    level hub chance=100.00% sessions=1
    prepare rock - time=12 chance=100.00% level=hub merged=1
    """

  send_all(edit state, ["BUILD 1"])
  expect hub_plan(state) == first
}

test "routes are learned from all hardware, and a level that this class hasn't played is shown" {
  var state = two_sessions()
  send_all(edit state, ["ENTER 1 deck s1 1 hub"])
  expect send(edit state, "PLAN hub deck") == """
    OK 3
    list build=1 allowance=200 time=0 stutter_before=0 stutter_after=0
    level hub chance=100.00% sessions=1
    level yard chance=33.33% sessions=0
    """
}

test "a plan that can't be made says what's missing" {
  var state = State {}
  expect send(edit state, "PLAN hub pc") == "ERR no_build"

  state = two_sessions()
  expect send(edit state, "PLAN yard pc") == "ERR no_screen"
  expect send(edit state, "PLAN hub deck") == "ERR no_reports"
  send_all(edit state, ["BUILD 2"])
  expect send(edit state, "PLAN hub pc") == "ERR no_reports"
}

test "the worst stutter is the one with the most time to expect, and not the longest or likeliest" {
  var state = state_after(["BUILD 1", "SCREEN hub 0"])
  play(edit state, "a", "hub", ["hub long - 100 -"])
  play(edit state, "a b", "hub", ["hub worst - 60 -"])
  play(edit state, "a b c d", "hub", ["hub likely - 10 -"])
  expect entries_of(hub_plan(state)) == [
    "stutter worst - time=60 chance=50.00% level=hub merged=1",
    "stutter long - time=100 chance=25.00% level=hub merged=1",
    "stutter likely - time=10 chance=100.00% level=hub merged=1",
  ]
}

test "a chance of 3.125% or 9.375% is shown rounded up" {
  var state = state_after(["BUILD 1", "SCREEN hub 0"])
  play(edit state, crowd("s", 32), "hub")
  send_all(edit state, [
    "USE 1 pc s0 hub rock - 3200 -",
    "USE 1 pc s1 hub moss - 3200 -",
    "USE 1 pc s2 hub moss - 3200 -",
    "USE 1 pc s3 hub moss - 3200 -",
  ])
  expect hub_plan(state) == """
    OK 4
    list build=1 allowance=0 time=0 stutter_before=400 stutter_after=400
    level hub chance=100.00% sessions=32
    stutter moss - time=3200 chance=9.38% level=hub merged=1
    stutter rock - time=3200 chance=3.13% level=hub merged=1
    """
}

test "every chance is shown as its percentage, in a float, rounds to two places" {
  for chance in 0..=units.certain {
    expect percent(chance) == "{(F64(chance) / 10_000.0).to_fixed(2)}%"
  }
}

// ## Forgetting

test "a build that's partly forgotten can't be reported to or made current" {
  var state = two_sessions()
  expect send(edit state, "FORGET 1") == "ERR current"
  send_all(edit state, ["BUILD 2"])
  start_forgetting(edit state, "1")
  expect not state.playtests.forget_some("1", 3)

  expect send(edit state, "BUILD 1") == "ERR forgetting"
  expect send(edit state, "ENTER 1 pc s3 1 hub") == "ERR forgetting"
  expect send(edit state, "TIME 1 pc s3 rock - 5 -") == "ERR forgetting"
  expect status(state).ends_with("forgetting 1")
}

test "a forgotten build leaves nothing behind, and other builds are kept" {
  var state = two_sessions()
  send_all(edit state, ["BUILD 10", "ENTER 10 pc s1 1 hub", "FORGET 1", "FORGET 1"])

  expect status(state) == "OK 3\nbuild 10\nscreen hub allowance=200\nreports 10 pc sessions=1"

  send_all(edit state, ["BUILD 1", "ENTER 1 pc s2 1 hub", "USE 1 pc s2 hub rock - 1 vs=2"])

  // This is a second client's FORGET, which was overtaken.
  expect state.playtests.forget_some("1", 100)
  expect hub_plan(state) == """
    OK 3
    list build=1 allowance=200 time=3 stutter_before=3 stutter_after=0
    level hub chance=100.00% sessions=1
    prepare rock - time=3 chance=100.00% level=hub merged=1
    """
}

// ## Removing a screen

test "a screen can be removed once it has no pins, and the plans are then as before" {
  var state = state_after(["BUILD 1", "SCREEN hub 50000"])
  play(edit state, "a b", "hub yard")
  send_all(edit state, [
    "USE 1 pc a yard grass - 50000 -",
    "USE 1 pc b yard grass - 50000 -",
    "USE 1 pc a hub bird - 10000 -",
  ])
  before = (hub_plan(state), status(state))
  expect hub_list(state) == ["grass - time=50000 chance=100.00% level=yard merged=1"]
  expect hub_plan(state).contains(" stutter_before=55000 stutter_after=5000\n")

  send_all(edit state, ["SCREEN yard 0"])
  expect hub_list(state) == ["bird - time=10000 chance=50.00% level=hub merged=1"]

  send_all(edit state, ["PIN yard grass"])
  pinned = status(state)
  expect send(edit state, "SCREEN yard -") == "ERR pinned"
  expect status(state) == pinned

  send_all(edit state, ["UNPIN yard grass", "SCREEN yard -", "SCREEN yard -"])
  expect (hub_plan(state), status(state)) == before
  expect send(edit state, "PLAN yard pc") == "ERR no_screen"
  expect send(edit state, "PIN yard grass") == "ERR no_screen"
}

test "removing a screen brings the one behind it into view" {
  var state = state_after(["BUILD 1", "SCREEN hub 30000", "SCREEN mid 0", "SCREEN cave 0"])
  play(edit state, "a", "hub mid cave")
  play(edit state, "b", "hub mid")
  send_all(edit state, ["USE 1 pc a mid fern - 10000 -", "USE 1 pc a cave moss - 20000 -"])
  expect hub_plan(state).contains("\nnext mid chance=100.00%\n")
  expect hub_list(state) == ["fern - time=10000 chance=50.00% level=mid merged=1"]

  send_all(edit state, ["SCREEN mid -"])
  expect hub_plan(state) == """
    OK 6
    list build=1 allowance=30000 time=30000 stutter_before=5000 stutter_after=0
    level hub chance=100.00% sessions=2
    level mid chance=100.00% sessions=2
    next cave chance=50.00%
    prepare fern - time=10000 chance=50.00% level=mid merged=1
    prepare moss - time=20000 chance=50.00% level=cave merged=1
    """
}

test "only a screen's own pins keep it from being removed" {
  state = state_after(["SCREEN yard 0", "SCREEN yard2 0", "PIN yard2 yard", "SCREEN yard -"])
  expect status(state) == "OK 2\nscreen yard2 allowance=0\npin yard2 yard"
}
