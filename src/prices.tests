// The times that a plan charges, given the timings that were reported.
import ./helpers { cave_plan, entries_of, hub_plan, play, send_all, state_after, status_of }
import ./state { State }

fn unplayed_hub() -> State { state_after(["BUILD 1", "SCREEN hub 100000"]) }

test "an untimed variant stutters by what's known of it, until its timings arrive" {
  var state = unplayed_hub()
  play(edit state, "a", "hub", ["hub rock - 10000 vs=0", "hub moss - 0 vs=0", "hub fern - 3000 -"])
  expect hub_plan(state) == """
    OK 5
    list build=1 allowance=100000 time=3000 stutter_before=13000 stutter_after=10000
    level hub chance=100.00% sessions=1
    prepare fern - time=3000 chance=100.00% level=hub merged=1
    stutter rock - time=10000 chance=100.00% level=hub merged=1 untimed=1
    stutter moss - time=0 chance=100.00% level=hub merged=1 untimed=2
    """

  play(edit state, "b", "hub", ["hub rock - 0 vs=30000"])
  expect hub_plan(state) == """
    OK 5
    list build=1 allowance=100000 time=43000 stutter_before=41500 stutter_after=0
    level hub chance=100.00% sessions=2
    prepare rock - time=40000 chance=100.00% level=hub merged=1
    prepare fern - time=3000 chance=50.00% level=hub merged=1
    stutter moss - time=0 chance=50.00% level=hub merged=1 untimed=1
    """
}

test "a variant is timed by one that it merges with, and not by another build or hardware class" {
  var state = unplayed_hub()
  play(edit state, "a", "hub", ["hub water debug=0 0 -", "hub water debug=1 8000 -"])
  apart = hub_plan(state)
  expect entries_of(apart) == [
    "prepare water debug=1 time=8000 chance=100.00% level=hub merged=1",
    "stutter water debug=0 time=0 chance=100.00% level=hub merged=1 untimed=1",
  ]

  for on in ["2 pc", "1 deck"] {
    play(edit state, "a", "hub", ["hub water debug=0 7000 -"], on)
  }

  expect hub_plan(state) == apart
  send_all(edit state, ["IGNORE * debug"])
  expect entries_of(hub_plan(state))
    == ["prepare water - time=8000 chance=100.00% level=hub merged=2"]
}

test "any member's untimed piece makes a merged variant untimed, and counts once" {
  var state = unplayed_hub()
  play(edit state, "a", "hub", [
    "hub water debug=0 10 vs=0,fs=0",
    "hub water debug=1 0 vs=0",
    "hub water - 5 -",
  ])
  send_all(edit state, ["IGNORE * debug"])
  expect entries_of(hub_plan(state))
    == ["stutter water - time=10 chance=100.00% level=hub merged=3 untimed=2"]
}

test "spare time doesn't go to an untimed variant" {
  var state = unplayed_hub()
  send_all(edit state, ["SCREEN cave 0"])
  play(edit state, "a", "hub cave", ["cave moss - 0 -", "cave fern - 3000 -"])
  expect entries_of(hub_plan(state))
    == ["prepare fern - time=3000 chance=100.00% level=cave merged=1"]
  expect entries_of(cave_plan(state)) == [
    "stutter fern - time=3000 chance=100.00% level=cave merged=1",
    "stutter moss - time=0 chance=100.00% level=cave merged=1 untimed=1",
  ]
}

// The reports are all of one variant, which fits.
fn expect_cost(state: State, time: Int) {
  expect entries_of(hub_plan(state))
    == ["prepare rock - time={time} chance=100.00% level=hub merged=1"]
}

fn time_rock(edit state: State, sessions: Str, times: [Int]) {
  for i, time in times {
    play(edit state, "{sessions}{i}", "hub", ["hub rock - {time} -"])
  }
}

test "a timing of more than twice the usual time isn't charged" {
  (times, cost) = each<(List<Int>, Int)>(
    ([10_000, 20_000, 40_000], 40_000),
    ([10_000, 20_000, 40_001], 20_000),
    ([10_000, 20_000, 50_000, 100_000], 100_000),
  )
  var state = unplayed_hub()
  time_rock(edit state, "s", times)
  expect_cost(state, cost)
}

test "a session's first timing counts, and neither a 0 nor its further timings do" {
  var state = unplayed_hub()
  play(edit state, "a", "hub", ["hub rock - 0 -", "hub rock - 10000 -", "hub rock - 15000 -"])
  expect_cost(state, 10_000)
  play(edit state, "b c d", "hub", ["hub rock - 0 -"])
  expect_cost(state, 10_000)
}

test "sessions after the ninth can raise the charge to twice the usual time, and no further" {
  var state = unplayed_hub()
  time_rock(edit state, "early", List.filled(9, 10_000))
  time_rock(edit state, "tenth", [20_001])
  expect_cost(state, 10_000)
  time_rock(edit state, "eleventh", [20_000])
  expect_cost(state, 20_000)
  time_rock(edit state, "late", List.filled(20, 30_000))
  expect_cost(state, 20_000)
}

test "a piece has one sample, whichever variants it's reported with" {
  var state = unplayed_hub()
  play(edit state, "a", "hub", ["hub rock - 10000 vs=30000", "hub water - 5000 vs=0"])
  play(edit state, "b", "hub", ["hub water - 5000 vs=900000"])
  play(edit state, "c", "hub", ["hub rock - 10000 vs=31000"])
  expect hub_plan(state).contains(" time=46000 ") and hub_plan(state).count("\nprepare ") == 2
}

test "a session that times a piece again, even in the same report, is in its sample once" {
  var state = unplayed_hub()
  play(edit state, "a", "hub", ["hub rock - 1 vs=0,vs=10,vs=15"])
  play(edit state, "b", "hub", ["hub rock - 1 vs=900,vs=900", "hub rock - 1 vs=901"])
  play(edit state, "c", "hub", ["hub rock - 1 vs=11"])
  expect_cost(state, 1 + 11)
}

test "each member of a merged variant has a sample of its own" {
  var state = unplayed_hub()
  play(edit state, "a", "hub", ["hub rock debug=1 900 -", "hub rock - 10 -"])
  play(edit state, "b c", "hub", ["hub rock - 10 -"])
  send_all(edit state, ["IGNORE * debug"])
  expect hub_plan(state).ends_with("prepare rock - time=900 chance=100.00% level=hub merged=2")

  play(edit state, "b", "hub", ["hub rock debug=1 15 -"])
  play(edit state, "c", "hub", ["hub rock debug=1 14 -"])
  expect hub_plan(state).ends_with("prepare rock - time=15 chance=100.00% level=hub merged=2")
}

test "a forgotten build's samples start afresh" {
  var state = unplayed_hub()
  play(edit state, "a b", "hub", ["hub rock - 10 vs=10"])
  send_all(edit state, ["BUILD 2", "FORGET 1", "BUILD 1"])
  play(edit state, "a", "hub", ["hub rock - 500 vs=400"])
  expect_cost(state, 900)
}

test "a TIME times a variant, and is no first use" {
  var state = unplayed_hub()
  play(edit state, "a", "hub", ["hub rock - 0 vs=0"])
  send_all(edit state, ["TIME 1 pc farm rock - 10 vs=30", "TIME 1 pc farm moss - 5 -"])
  expect hub_plan(state) == """
    OK 3
    list build=1 allowance=100000 time=40 stutter_before=40 stutter_after=0
    level hub chance=100.00% sessions=1
    prepare rock - time=40 chance=100.00% level=hub merged=1
    """
  expect status_of(state).ends_with("reports 1 pc sessions=2")
}

test "a session is in a sample once, whether it sends TIME or USE" {
  var state = unplayed_hub()
  play(edit state, "a", "hub", ["hub rock - 900 -"])
  play(edit state, "b", "hub", ["hub rock - 10 -"])
  send_all(edit state, ["TIME 1 pc a rock - 900 -", "TIME 1 pc farm rock - 11 -"])
  expect_cost(state, 11)
}

test "a build that has only been timed has a plan, with nothing in it" {
  var state = unplayed_hub()
  send_all(edit state, ["TIME 1 pc farm rock - 10 -"])
  expect hub_plan(state) == """
    OK 2
    list build=1 allowance=100000 time=0 stutter_before=0 stutter_after=0
    level hub chance=100.00% sessions=0
    """
}
