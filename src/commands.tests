import ./helpers {
  cave_plan, crowd, entries_of, hub_plan, lines_of, play, send, send_all, state_after,
}
import ./samples { borrowed_plan, borrowing_playtest, hero_playtest, pinned_plan }

test "the status shows what was declared and reported" {
  state = state_after([
    "BUILD b1",
    "BUILD b2",
    "SCREEN hub 500",
    "IGNORE water debug",
    "IGNORE water fog",
    "IGNORE * label",
    "HEED water fog",
    "HEED water rain",
    "ENTER b1 low s1 1 hub",
  ])
  expect status(state) == """
    OK 5
    build b2
    screen hub allowance=500
    ignore * label
    ignore water debug
    reports b1 low sessions=1
    """
}

test "one shader can't heed a setting that all of them ignore" {
  var state = state_after(["IGNORE * label"])
  expect send(edit state, "HEED water label") == "ERR ignored_everywhere"
  expect send(edit state, "HEED * label") == "OK"
  expect status(state) == "OK 0"
}

test "a shader's own IGNORE outlasts the one for all shaders" {
  var state = state_after(["BUILD 1", "IGNORE rock fog", "IGNORE * fog"])
  expect send(edit state, "HEED rock fog") == "ERR ignored_everywhere"
  expect send(edit state, "HEED * fog") == "OK"
  expect status(state) == "OK 2\nbuild 1\nignore rock fog"
}

// The yard is streamed in after the hub, and one of the two players goes there.
fn two_sessions() -> State {
  state_after([
    "BUILD 1",
    "SCREEN hub 200",
    "ENTER 1 pc s1 1 hub",
    "USE 1 pc s1 hub rock - 20 vs=100",
    "USE 1 pc s1 hub water debug=0,fog=1 60 vs=0",
    "ENTER 1 pc s1 2 yard",
    "USE 1 pc s1 yard fire - 300 vs=0",
    "ENTER 1 pc s2 1 hub",
    "USE 1 pc s2 hub rock - 20 vs=100",
    "USE 1 pc s2 hub water debug=1,fog=1 50 vs=0",
  ])
}

test "a plan has the list, and the stutters that would remain" {
  expect hub_plan(two_sessions()) == """
    OK 7
    list build=1 allowance=200 time=180 stutter_before=325 stutter_after=175
    level hub chance=100.00% sessions=2
    level yard chance=50.00% sessions=1
    prepare rock - time=120 chance=100.00% level=hub merged=1
    prepare water debug=0,fog=1 time=60 chance=50.00% level=hub merged=1
    stutter fire - time=300 chance=50.00% level=yard merged=1
    stutter water debug=1,fog=1 time=50 chance=50.00% level=hub merged=1
    """
}

test "declaring a setting irrelevant merges earlier reports, and heeding it parts them again" {
  var state = two_sessions()
  apart = hub_plan(state)
  send_all(edit state, ["IGNORE water debug"])
  merged = hub_plan(state)
  expect merged.contains("prepare water fog=1 time=160 chance=100.00% level=hub merged=2")
  expect not merged.contains("debug")

  send_all(edit state, ["HEED water debug"])
  expect hub_plan(state) == apart
}

test "a merged variant counts its members from every level, each once" {
  var state = two_sessions()
  send_all(edit state, [
    "IGNORE water debug",
    "ENTER 1 pc s3 1 lake",
    "USE 1 pc s3 lake water debug=1,fog=1 50 vs=100",
    "USE 1 pc s3 lake water fog=1 50 vs=0",
  ])

  expect hub_plan(state).contains("prepare water fog=1 time=160 chance=100.00% level=hub merged=3")
}

test "a plan has nothing of any other build, whether that was reported earlier or later" {
  var state = two_sessions()
  first = hub_plan(state)
  send_all(edit state, ["ENTER 10 pc s1 1 hub", "USE 10 pc s1 hub rock - 5 vs=7"])

  expect hub_plan(state) == first
  send_all(edit state, ["BUILD 10", "USE 1 pc s2 hub rock - 20 vs=100"])

  expect hub_plan(state) == """
    OK 3
    list build=10 allowance=200 time=12 stutter_before=12 stutter_after=0
    level hub chance=100.00% sessions=1
    prepare rock - time=12 chance=100.00% level=hub merged=1
    """

  send_all(edit state, ["BUILD 1"])
  expect hub_plan(state) == first
}

test "routes are learned from all hardware, and a level that this class hasn't played is shown" {
  var state = two_sessions()
  send_all(edit state, ["ENTER 1 deck s1 1 hub"])
  expect send(edit state, "PLAN hub deck") == """
    OK 3
    list build=1 allowance=200 time=0 stutter_before=0 stutter_after=0
    level hub chance=100.00% sessions=1
    level yard chance=33.33% sessions=0
    """
}

test "a plan that can't be made says what's missing" {
  var state = State {}
  expect send(edit state, "PLAN hub pc") == "ERR no_build"

  state = two_sessions()
  expect send(edit state, "PLAN yard pc") == "ERR no_screen"
  expect send(edit state, "PLAN hub deck") == "ERR no_reports"
  send_all(edit state, ["BUILD 2"])
  expect send(edit state, "PLAN hub pc") == "ERR no_reports"
}

// All three players leave the hub, two for the cave and one for the boss.
fn forked_routes() -> State {
  var state = state_after(["BUILD 1", "SCREEN hub 100", "SCREEN cave 60", "SCREEN boss 0"])
  play(edit state, "a b", "hub cave", ["hub rock - 40 -", "cave bat - 60 -", "cave moss - 60 -"])
  play(edit state, "c", "hub boss", ["hub rock - 40 -", "boss fire - 60 -"])
  state
}

test "spare time goes to what the likeliest next screen can't fit" {
  var state = forked_routes()
  expect cave_plan(state).contains("prepare bat")
  expect hub_plan(state) == """
    OK 6
    list build=1 allowance=100 time=100 stutter_before=40 stutter_after=0
    level hub chance=100.00% sessions=3
    next cave chance=66.67%
    next boss chance=33.33%
    prepare rock - time=40 chance=100.00% level=hub merged=1
    prepare moss - time=60 chance=66.67% level=cave merged=1
    """

  send_all(edit state, ["SCREEN cave 120"])
  expect hub_plan(state).ends_with("prepare fire - time=60 chance=33.33% level=boss merged=1")
}

test "a screen's own levels come before a longer stutter behind the next screen" {
  var state = forked_routes()
  send_all(edit state, ["SCREEN hub 99", "SCREEN cave 0"])
  expect entries_of(hub_plan(state)) == ["prepare rock - time=40 chance=100.00% level=hub merged=1"]
}

test "the chances of a first use in two levels add up, and the likelier level is named" {
  var state = state_after(["BUILD 1", "SCREEN hub 0"])
  play(edit state, "a", "hub yard", ["hub fire - 100 vs=100", "yard moss - 40 -"])
  play(edit state, "b c", "hub yard", ["hub moss - 40 -", "yard fire - 100 vs=100"])
  play(edit state, "d", "hub")
  expect hub_plan(state) == """
    OK 5
    list build=1 allowance=0 time=0 stutter_before=180 stutter_after=180
    level hub chance=100.00% sessions=4
    level yard chance=75.00% sessions=3
    stutter fire - time=200 chance=75.00% level=yard merged=1
    stutter moss - time=40 chance=75.00% level=hub merged=1
    """
}

test "a sure thing in a level that few reach isn't the likeliest, and no chance passes certainty" {
  var state = state_after(["BUILD 1", "SCREEN hub 0"])
  play(edit state, "a", "hub well", ["hub fire - 100 -"])
  play(edit state, "b c", "hub", ["hub fire - 100 -"])
  play(edit state, "d", "hub yard", ["yard fire - 100 -"])
  play(edit state, "e", "well", ["well fire - 100 -"])
  expect hub_plan(state).ends_with("stutter fire - time=100 chance=100.00% level=hub merged=1")
}

test "a player who meets a merged variant in two levels doesn't make it likelier than another" {
  var state = state_after(["BUILD 1", "SCREEN hub 100", "IGNORE water debug"])
  play(edit state, "a b", "hub yard", [
    "hub rock - 100 -",
    "hub water debug=0 100 -",
    "yard water debug=1 100 -",
  ])
  play(edit state, "c", "hub", ["hub rock - 100 -"])
  play(edit state, "d e", "hub")
  expect entries_of(hub_plan(state)) == [
    "prepare rock - time=100 chance=60.00% level=hub merged=1",
    "stutter water - time=100 chance=40.00% level=hub merged=2",
  ]
}

test "a piece that a player needs in two levels stalls the game once" {
  var state = state_after(["BUILD 1", "SCREEN hub 0"])
  play(edit state, "a", "hub yard", ["hub rock - 0 vs=1000", "yard fire - 0 vs=0"])
  play(edit state, "b", "hub")
  expect hub_plan(state).contains("stutter_before=500 stutter_after=500")
}

test "the worst stutter is the one with the most time to expect, and not the longest or likeliest" {
  var state = state_after(["BUILD 1", "SCREEN hub 0"])
  play(edit state, "a", "hub", ["hub long - 100 -"])
  play(edit state, "a b", "hub", ["hub worst - 60 -"])
  play(edit state, "a b c d", "hub", ["hub likely - 10 -"])
  expect entries_of(hub_plan(state)) == [
    "stutter worst - time=60 chance=50.00% level=hub merged=1",
    "stutter long - time=100 chance=25.00% level=hub merged=1",
    "stutter likely - time=10 chance=100.00% level=hub merged=1",
  ]
}

test "spare time goes to a streamed level behind the next screen" {
  var state = state_after(["BUILD 1", "SCREEN hub 50", "SCREEN cave 0"])
  play(edit state, "a", "hub cave lake", ["lake fish - 50 -"])
  play(edit state, "b", "hub cave")
  expect hub_plan(state) == """
    OK 4
    list build=1 allowance=50 time=50 stutter_before=0 stutter_after=0
    level hub chance=100.00% sessions=2
    next cave chance=100.00%
    prepare fish - time=50 chance=50.00% level=lake merged=1
    """
}

// The cave's list is bat, which pays for vs. So moss would save only its own 10, and fire 60.
test "spare time gets no credit for a piece that the next screen's list pays for" {
  var state = state_after(["BUILD 1", "SCREEN hub 100", "SCREEN cave 95"])
  play(edit state, "a", "hub cave", [
    "cave bat - 5 vs=90",
    "cave moss - 10 vs=90",
    "cave fire - 60 -",
  ])
  expect cave_plan(state).contains("\nprepare bat ")
  expect entries_of(hub_plan(state))
    == ["prepare fire - time=60 chance=100.00% level=cave merged=1"]
}

test "a build that's partly forgotten can't be reported to or made current" {
  var state = two_sessions()
  expect send(edit state, "FORGET 1") == "ERR current"
  send_all(edit state, ["BUILD 2"])
  start_forgetting(edit state, "1")
  expect not state.playtests.forget_some("1", 3)

  expect send(edit state, "BUILD 1") == "ERR forgetting"
  expect send(edit state, "ENTER 1 pc s3 1 hub") == "ERR forgetting"
  expect send(edit state, "TIME 1 pc s3 rock - 5 -") == "ERR forgetting"
  expect status(state).ends_with("forgetting 1")
}

test "a forgotten build leaves nothing behind, and other builds are kept" {
  var state = two_sessions()
  send_all(edit state, ["BUILD 10", "ENTER 10 pc s1 1 hub", "FORGET 1", "FORGET 1"])

  expect status(state) == "OK 3\nbuild 10\nscreen hub allowance=200\nreports 10 pc sessions=1"

  send_all(edit state, ["BUILD 1", "ENTER 1 pc s2 1 hub", "USE 1 pc s2 hub rock - 1 vs=2"])

  // This is a second client's FORGET, which was overtaken.
  expect state.playtests.forget_some("1", 100)
  expect hub_plan(state) == """
    OK 3
    list build=1 allowance=200 time=3 stutter_before=3 stutter_after=0
    level hub chance=100.00% sessions=1
    prepare rock - time=3 chance=100.00% level=hub merged=1
    """
}

// ## Counting players

test "a chance of 3.125% or 9.375% is shown rounded up" {
  var state = state_after(["BUILD 1", "SCREEN hub 0"])
  play(edit state, crowd("s", 32), "hub")
  send_all(edit state, [
    "USE 1 pc s0 hub rock - 3200 -",
    "USE 1 pc s1 hub moss - 3200 -",
    "USE 1 pc s2 hub moss - 3200 -",
    "USE 1 pc s3 hub moss - 3200 -",
  ])
  expect hub_plan(state) == """
    OK 4
    list build=1 allowance=0 time=0 stutter_before=400 stutter_after=400
    level hub chance=100.00% sessions=32
    stutter moss - time=3200 chance=9.38% level=hub merged=1
    stutter rock - time=3200 chance=3.13% level=hub merged=1
    """
}

test "every chance is shown as its percentage, in a float, rounds to two places" {
  for chance in 0..=units.certain {
    expect percent(chance) == "{(F64(chance) / 10_000.0).to_fixed(2)}%"
  }
}

// The cave's one player goes on to the grotto, and then to a level that nine reach from the hub.
fn cave_before(crowded: Str) -> State {
  var state = state_after(["BUILD 1", "SCREEN hub 0", "SCREEN cave 510000"])
  play(edit state, crowd("s", 9), "hub {crowded}")
  play(edit state, "a", "cave grotto {crowded}")
  state
}

test "a sure stall stays sure if its piece is also needed in a crowded level, whatever that's called" {
  crowded = each("field", "meadow")
  var state = cave_before(crowded)
  send_all(edit state, [
    "USE 1 pc a cave drip - 60000 -",
    "USE 1 pc a grotto moss - 1000 vs=500000",
    "USE 1 pc a {crowded} fern - 1000 vs=0",
  ])

  streamed: List<Text> = [
    "level {crowded} chance=100.00% sessions=10",
    "level grotto chance=100.00% sessions=1",
  ]
  expect cave_plan(state) == """
    OK 7
    list build=1 allowance=510000 time=502000 stutter_before=561100 stutter_after=60000
    level cave chance=100.00% sessions=1
    {streamed.sorted().join("\n")}
    prepare moss - time=501000 chance=100.00% level=grotto merged=1
    prepare fern - time=1000 chance=10.00% level={crowded} merged=1
    stutter drip - time=60000 chance=100.00% level=cave merged=1
    """
}

test "a sure variant stays sure when it merges with one from a crowded level" {
  var state = cave_before("field")
  send_all(edit state, [
    "USE 1 pc a grotto moss q=0 1000 -",
    "USE 1 pc a field moss q=1 1000 -",
    "IGNORE moss q",
  ])
  expect cave_plan(state).contains(" stutter_before=1000 ")
  expect entries_of(cave_plan(state))
    == ["prepare moss - time=1000 chance=100.00% level=grotto merged=2"]
}

// Each session is worth a third in both levels, though the yard's chance is rounded up.
test "a player who's worth as much in two levels counts in the first that the plan lists" {
  var state = state_after(["BUILD 1", "SCREEN hub 0"])
  play(edit state, "a b", "hub yard")
  play(edit state, "c", "hub")
  send_all(edit state, ["USE 1 pc a yard moss - 9 -", "USE 1 pc a hub moss - 9 -"])
  expect entries_of(hub_plan(state)) == ["stutter moss - time=9 chance=33.33% level=hub merged=1"]
}

// A session in the grotto is worth as much as five in the field.
test "of two levels where a variant is as likely, its line names the first that the plan lists" {
  var state = cave_before("field")
  send_all(edit state, ["USE 1 pc a grotto moss - 9 -"])
  play(edit state, "b", "grotto")
  play(edit state, crowd("s", 5), "hub field", ["field moss - 9 -"])
  expect entries_of(cave_plan(state))
    == ["prepare moss - time=9 chance=100.00% level=field merged=1"]
}

fn hub_with_doors() -> State {
  state_after(["BUILD 1", "SCREEN hub 50000", "SCREEN east 10000", "SCREEN west 10000"])
}

fn hub_list(state: State) -> List<Text> {
  lines_of(hub_plan(state), "prepare").map(line => "{line.trim_prefix("prepare ")}")
}

const both_doors = "hub east yard hub west yard"

// In the yard, both players need sure, and only a needs rare.
fn yard_after(route_of_a: Str, route_of_b: Str) -> State {
  var state = hub_with_doors()
  play(edit state, "a", route_of_a)
  play(edit state, "b", route_of_b)
  send_all(edit state, [
    "USE 1 pc a yard sure - 49000 -",
    "USE 1 pc b yard sure - 49000 -",
    "USE 1 pc a yard rare - 50000 -",
  ])
  state
}

fn expect_yard_chances(edit state: State, sure: Str, rare: Str) {
  send_all(edit state, ["SCREEN hub 99000"])
  expect hub_list(state) == [
    "sure - time=49000 chance={sure} level=yard merged=1",
    "rare - time=50000 chance={rare} level=yard merged=1",
  ]
}

test "spare time counts a player once, though they get to a level through two doors" {
  var state = yard_after(both_doors, both_doors)
  expect hub_list(state) == ["sure - time=49000 chance=100.00% level=yard merged=1"]
  expect_yard_chances(edit state, "100.00%", "50.00%")

  play(edit state, "c d", "hub")
  expect_yard_chances(edit state, "50.00%", "25.00%")
}

test "players who take different doors to a level add up" {
  // Going on from the east to the west isn't leaving the hub by both.
  var state = yard_after(each("hub east yard", "hub east yard west yard"), "hub west yard")
  expect_yard_chances(edit state, "100.00%", "50.00%")
}

// In the east's own plan, a's 100% and the yard's 50% are cut to 100%.
test "players who take different doors add up, though one door's chances pass certainty" {
  var state = hub_with_doors()
  play(edit state, "a", "hub east yard")
  play(edit state, "b", "hub west yard")
  send_all(edit state, ["USE 1 pc a east rock - 50000 -", "USE 1 pc b yard rock - 50000 -"])
  expect hub_list(state) == ["rock - time=50000 chance=100.00% level=east merged=1"]
}

test "where the routes can't settle a chance, a session is only worth its share of a level" {
  var state = hub_with_doors()
  play(edit state, "a", "hub east west")
  play(edit state, "b", "hub west")
  send_all(edit state, ["USE 1 pc a east rock - 50000 -", "USE 1 pc a west rock - 50000 -"])
  expect hub_list(state) == ["rock - time=50000 chance=50.00% level=east merged=1"]

  // This is README.md's example of the rule's limit.
  send_all(edit state, ["USE 1 pc b west rock - 50000 -"])
  expect hub_list(state) == ["rock - time=50000 chance=75.00% level=east merged=1"]
}

test "a level that only sessions from elsewhere went on to counts once for each player at its doors" {
  (route_of_a, route_of_b, chance) =
    each(("hub east", "hub west", "50.00%"), ("hub east hub west", "hub", "25.00%"))
  var state = hub_with_doors()
  play(edit state, "a", route_of_a)
  play(edit state, "b", route_of_b)
  play(edit state, "z", "east yard west yard")
  send_all(edit state, ["USE 1 pc z yard rock - 50000 -"])
  expect hub_list(state) == ["rock - time=50000 chance={chance} level=yard merged=1"]
}

test "spare time counts only the doors whose lists leave a variant" {
  var state = yard_after("hub east yard", both_doors)
  send_all(edit state, ["SCREEN east 99000"])
  expect_yard_chances(edit state, "50.00%", "25.00%")

  // The north's player is a, so the west and the north add up.
  send_all(edit state, [
    "SCREEN north 0",
    "ENTER 1 pc a 4 hub",
    "ENTER 1 pc a 5 north",
    "ENTER 1 pc a 6 yard",
  ])
  expect_yard_chances(edit state, "100.00%", "50.00%")
}

// All five players take both doors, and three of them need rock in the east.
fn both_doors_after(lines: [Text]) -> State {
  var state = hub_with_doors()
  play(edit state, "a b c d e", "hub east hub west")
  play(edit state, "a b c", "hub east", ["east rock - 50000 -"])
  send_all(edit state, lines)
  state
}

const prepared_rock = "rock - time=50000 chance=60.00% level=east merged=1"

test "spare time counts a player once toward a merged variant that's behind two doors" {
  var state = both_doors_after([
    "IGNORE water debug",
    "USE 1 pc d east water debug=0 50000 -",
    "USE 1 pc d west water debug=1 50000 -",
    "USE 1 pc e east water debug=0 50000 -",
    "USE 1 pc e west water debug=1 50000 -",
  ])
  expect hub_list(state) == [prepared_rock]

  send_all(edit state, ["SCREEN hub 100000"])
  expect hub_list(state) == [prepared_rock, "water - time=50000 chance=40.00% level=east merged=2"]
}

test "spare time counts a player once toward a piece that's behind two doors" {
  state = both_doors_after([
    "USE 1 pc d east fern - 1000 vs=48000",
    "USE 1 pc d west moss - 1000 vs=0",
    "USE 1 pc e east fern - 1000 vs=48000",
    "USE 1 pc e west moss - 1000 vs=0",
  ])
  expect hub_list(state) == [prepared_rock]
}

test "players who take both doors add up if they need a variant behind different ones" {
  state = both_doors_after(["USE 1 pc d west rock - 50000 -"])
  expect hub_list(state) == ["rock - time=50000 chance=80.00% level=east merged=1"]
}

// No session on this hardware saw the hub, so nothing says whether x and y stand for one player.
test "spare time gives no chance above the share of the players who take the doors" {
  var state = hub_with_doors()
  play(edit state, "a", "hub east hub west", on: "1 deck")
  play(edit state, "b", "hub", on: "1 deck")
  play(edit state, "x", "east", ["east rock - 50000 -"])
  play(edit state, "y", "west", ["west rock - 50000 -"])
  expect hub_list(state) == ["rock - time=50000 chance=50.00% level=east merged=1"]
}

test "in spare time, two builds' sessions of one name are two players, and each counts once" {
  var state = state_after(["BUILD 1", "SCREEN hub 50000", "SCREEN east 0", "SCREEN west 0"])
  play(edit state, "a", "hub east hub west")
  play(edit state, "b", "hub")
  send_all(edit state, [
    "USE 1 pc a east rock - 9000 -",
    "USE 1 pc a west rock - 9000 -",
    "ENTER 2 pc a 1 hub",
    "ENTER 2 pc a 2 west",
    "USE 2 pc a west rock - 9000 -",
    "SHADER 1 rock r",
    "SHADER 2 rock r",
    "BORROW 2 1",
    "BUILD 2",
  ])
  expect hub_plan(state) == """
    OK 6
    list build=2 allowance=50000 time=9000 stutter_before=0 stutter_after=0
    borrowed 1 unchanged=1 changed=0 gone=0
    level hub chance=100.00% sessions=3
    next west chance=66.67%
    next east chance=33.33%
    prepare rock - time=9000 chance=66.67% level=west merged=1
    """

  send_all(edit state, ["BORROW 2 -"])
  expect hub_list(state) == ["rock - time=9000 chance=100.00% level=west merged=1"]
}

// ## Timings

fn unplayed_hub() -> State { state_after(["BUILD 1", "SCREEN hub 100000"]) }

test "an untimed variant stutters by what's known of it, until its timings arrive" {
  var state = unplayed_hub()
  play(edit state, "a", "hub", ["hub rock - 10000 vs=0", "hub moss - 0 vs=0", "hub fern - 3000 -"])
  expect hub_plan(state) == """
    OK 5
    list build=1 allowance=100000 time=3000 stutter_before=13000 stutter_after=10000
    level hub chance=100.00% sessions=1
    prepare fern - time=3000 chance=100.00% level=hub merged=1
    stutter rock - time=10000 chance=100.00% level=hub merged=1 untimed=1
    stutter moss - time=0 chance=100.00% level=hub merged=1 untimed=2
    """

  play(edit state, "b", "hub", ["hub rock - 0 vs=30000"])
  expect hub_plan(state) == """
    OK 5
    list build=1 allowance=100000 time=43000 stutter_before=41500 stutter_after=0
    level hub chance=100.00% sessions=2
    prepare rock - time=40000 chance=100.00% level=hub merged=1
    prepare fern - time=3000 chance=50.00% level=hub merged=1
    stutter moss - time=0 chance=50.00% level=hub merged=1 untimed=1
    """
}

test "a variant is timed by one that it merges with, and not by another build or hardware class" {
  var state = unplayed_hub()
  play(edit state, "a", "hub", ["hub water debug=0 0 -", "hub water debug=1 8000 -"])
  apart = hub_plan(state)
  expect entries_of(apart) == [
    "prepare water debug=1 time=8000 chance=100.00% level=hub merged=1",
    "stutter water debug=0 time=0 chance=100.00% level=hub merged=1 untimed=1",
  ]

  for on in ["2 pc", "1 deck"] {
    play(edit state, "a", "hub", ["hub water debug=0 7000 -"], on)
  }

  expect hub_plan(state) == apart
  send_all(edit state, ["IGNORE * debug"])
  expect entries_of(hub_plan(state))
    == ["prepare water - time=8000 chance=100.00% level=hub merged=2"]
}

test "any member's untimed piece makes a merged variant untimed, and counts once" {
  var state = unplayed_hub()
  play(edit state, "a", "hub", [
    "hub water debug=0 10 vs=0,fs=0",
    "hub water debug=1 0 vs=0",
    "hub water - 5 -",
  ])
  send_all(edit state, ["IGNORE * debug"])
  expect entries_of(hub_plan(state))
    == ["stutter water - time=10 chance=100.00% level=hub merged=3 untimed=2"]
}

test "spare time doesn't go to an untimed variant" {
  var state = unplayed_hub()
  send_all(edit state, ["SCREEN cave 0"])
  play(edit state, "a", "hub cave", ["cave moss - 0 -", "cave fern - 3000 -"])
  expect entries_of(hub_plan(state))
    == ["prepare fern - time=3000 chance=100.00% level=cave merged=1"]
  expect entries_of(cave_plan(state)) == [
    "stutter fern - time=3000 chance=100.00% level=cave merged=1",
    "stutter moss - time=0 chance=100.00% level=cave merged=1 untimed=1",
  ]
}

// The reports are all of one variant, which fits.
fn expect_cost(state: State, time: Int) {
  expect entries_of(hub_plan(state))
    == ["prepare rock - time={time} chance=100.00% level=hub merged=1"]
}

fn time_rock(edit state: State, sessions: Str, times: [Int]) {
  for i, time in times {
    play(edit state, "{sessions}{i}", "hub", ["hub rock - {time} -"])
  }
}

test "a timing of more than twice the usual time isn't charged" {
  (times, cost) = each<(List<Int>, Int)>(
    ([10_000, 20_000, 40_000], 40_000),
    ([10_000, 20_000, 40_001], 20_000),
    ([10_000, 20_000, 50_000, 100_000], 100_000),
  )
  var state = unplayed_hub()
  time_rock(edit state, "s", times)
  expect_cost(state, cost)
}

test "a session's first timing counts, and neither a 0 nor its further timings do" {
  var state = unplayed_hub()
  play(edit state, "a", "hub", ["hub rock - 0 -", "hub rock - 10000 -", "hub rock - 15000 -"])
  expect_cost(state, 10_000)
  play(edit state, "b c d", "hub", ["hub rock - 0 -"])
  expect_cost(state, 10_000)
}

test "sessions after the ninth can raise the charge to twice the usual time, and no further" {
  var state = unplayed_hub()
  time_rock(edit state, "early", List.filled(9, 10_000))
  time_rock(edit state, "tenth", [20_001])
  expect_cost(state, 10_000)
  time_rock(edit state, "eleventh", [20_000])
  expect_cost(state, 20_000)
  time_rock(edit state, "late", List.filled(20, 30_000))
  expect_cost(state, 20_000)
}

test "a piece has one sample, whichever variants it's reported with" {
  var state = unplayed_hub()
  play(edit state, "a", "hub", ["hub rock - 10000 vs=30000", "hub water - 5000 vs=0"])
  play(edit state, "b", "hub", ["hub water - 5000 vs=900000"])
  play(edit state, "c", "hub", ["hub rock - 10000 vs=31000"])
  expect hub_plan(state).contains(" time=46000 ") and hub_plan(state).count("\nprepare ") == 2
}

test "a session that times a piece again, even in the same report, is in its sample once" {
  var state = unplayed_hub()
  play(edit state, "a", "hub", ["hub rock - 1 vs=0,vs=10,vs=15"])
  play(edit state, "b", "hub", ["hub rock - 1 vs=900,vs=900", "hub rock - 1 vs=901"])
  play(edit state, "c", "hub", ["hub rock - 1 vs=11"])
  expect_cost(state, 1 + 11)
}

test "each member of a merged variant has a sample of its own" {
  var state = unplayed_hub()
  play(edit state, "a", "hub", ["hub rock debug=1 900 -", "hub rock - 10 -"])
  play(edit state, "b c", "hub", ["hub rock - 10 -"])
  send_all(edit state, ["IGNORE * debug"])
  expect hub_plan(state).ends_with("prepare rock - time=900 chance=100.00% level=hub merged=2")

  play(edit state, "b", "hub", ["hub rock debug=1 15 -"])
  play(edit state, "c", "hub", ["hub rock debug=1 14 -"])
  expect hub_plan(state).ends_with("prepare rock - time=15 chance=100.00% level=hub merged=2")
}

test "a forgotten build's samples start afresh" {
  var state = unplayed_hub()
  play(edit state, "a b", "hub", ["hub rock - 10 vs=10"])
  send_all(edit state, ["BUILD 2", "FORGET 1", "BUILD 1"])
  play(edit state, "a", "hub", ["hub rock - 500 vs=400"])
  expect_cost(state, 900)
}

test "a TIME times a variant, and is no first use" {
  var state = unplayed_hub()
  play(edit state, "a", "hub", ["hub rock - 0 vs=0"])
  send_all(edit state, ["TIME 1 pc farm rock - 10 vs=30", "TIME 1 pc farm moss - 5 -"])
  expect hub_plan(state) == """
    OK 3
    list build=1 allowance=100000 time=40 stutter_before=40 stutter_after=0
    level hub chance=100.00% sessions=1
    prepare rock - time=40 chance=100.00% level=hub merged=1
    """
  expect status(state).ends_with("reports 1 pc sessions=2")
}

test "a session is in a sample once, whether it sends TIME or USE" {
  var state = unplayed_hub()
  play(edit state, "a", "hub", ["hub rock - 900 -"])
  play(edit state, "b", "hub", ["hub rock - 10 -"])
  send_all(edit state, ["TIME 1 pc a rock - 900 -", "TIME 1 pc farm rock - 11 -"])
  expect_cost(state, 11)
}

test "a build that has only been timed has a plan, with nothing in it" {
  var state = unplayed_hub()
  send_all(edit state, ["TIME 1 pc farm rock - 10 -"])
  expect hub_plan(state) == """
    OK 2
    list build=1 allowance=100000 time=0 stutter_before=0 stutter_after=0
    level hub chance=100.00% sessions=0
    """
}

// ## Fingerprints and lenders

test "a fingerprint replaces an earlier one, and can be taken back" {
  var state =
    state_after(["SHADER 2 rock r1", "SHADER 10 rock r1", "SHADER 2 rock r2", "SHADER 2 moss m"])
  expect state.borrowing.fingerprint("2", "rock") == "r2"
  expect status(state) == "OK 2\nshaders 10 count=1\nshaders 2 count=2"

  send_all(edit state, ["SHADER 10 rock -", "SHADER 2 moss -", "SHADER 2 fern -"])
  expect status(state) == "OK 1\nshaders 2 count=1"
}

test "a build's fingerprints are forgotten with it, and it takes no new ones meanwhile" {
  var state = state_after(["SHADER 1 a x", "SHADER 1 b x", "SHADER 1 c x", "SHADER 10 a x"])
  start_forgetting(edit state, "1")
  expect not forget_some(edit state, "1", 2)
  expect send(edit state, "SHADER 1 a {each("y", "-")}") == "ERR forgetting"
  expect status(state) == "OK 3\nforgetting 1\nshaders 1 count=1\nshaders 10 count=1"

  send_all(edit state, ["FORGET 1"])
  expect status(state) == "OK 1\nshaders 10 count=1"

  // This is a second client's FORGET, which was overtaken.
  send_all(edit state, ["SHADER 1 a y"])
  expect forget_some(edit state, "1", 100)
  expect state.borrowing.fingerprint("1", "a") == "y"
}

test "a list of lenders keeps its order, replaces an earlier one, and can be taken back" {
  var state =
    state_after(["BORROW 2 1", "BORROW 10 h,g,f,e,d,c,b,a", "SHADER 3 a x", "BORROW 2 3,10"])
  expect status(state) == "OK 3\nshaders 3 count=1\nborrow 10 h,g,f,e,d,c,b,a\nborrow 2 3,10"

  send_all(edit state, ["BORROW 10 -", "BORROW 4 -"])
  expect status(state) == "OK 2\nshaders 3 count=1\nborrow 2 3,10"
}

test "a build is off every list from the start of its FORGET, and stays off" {
  var state = state_after(["BORROW 1 0", "BORROW 2 1", "BORROW 3 2,1,0", "BORROW 4 1,10"])
  start_forgetting(edit state, "1")
  for _ in 0..each(0..4) {
    expect status(state).ends_with("borrow 3 2,0\nborrow 4 10")
    expect not status(state).contains("borrow 2") and not forget_some(edit state, "1", 1)
  }

  for line in ["BORROW 1 0", "BORROW 1 -", "BORROW 3 1", "BORROW 3 2,1"] {
    expect send(edit state, line) == "ERR forgetting"
  }

  send_all(edit state, ["FORGET 1"])
  expect status(state) == "OK 2\nborrow 3 2,0\nborrow 4 10"
  expect state.borrowing.borrowers() == ["3", "4"]
  expect send(edit state, "BORROW 2 1") == "OK"
}

// ## Borrowing

fn borrowing_after(lines: [Text]) -> State { state_after(borrowing_playtest + lines) }

fn expect_rock_prepared(state: State, time: Int) {
  expect hub_plan(state).contains("\nprepare rock - time={time} chance=100.00% level=hub merged=1")
}

test "a build with no reports of its own gets a plan from its lender's" {
  var state = borrowing_after([])
  expect hub_plan(state) == borrowed_plan
  expect status(state).ends_with("\nshaders 1 count=3\nshaders 2 count=2\nborrow 2 1")
  expect send(edit state, "PLAN hub deck") == "ERR no_reports"

  send_all(edit state, ["BORROW 2 -"])
  expect send(edit state, "PLAN hub pc") == "ERR no_reports"
}

test "a changed shader is prepared once it's timed again, with the chance that it had" {
  timing = "TIME 2 pc farm water fog=1 25000 new=6000"
  state = borrowing_after([timing, timing, timing])
  expect hub_plan(state) == """
    OK 5
    list build=2 allowance=100000 time=74000 stutter_before=58500 stutter_after=0
    borrowed 1 unchanged=1 changed=1 gone=1
    level hub chance=100.00% sessions=2
    prepare rock - time=43000 chance=100.00% level=hub merged=1
    prepare water fog=1 time=31000 chance=50.00% level=hub merged=1
    """
  expect status(state).contains("\nreports 2 pc sessions=1\n")
}

test "a charge is from the first build with three timings, or else the first with any" {
  var state = borrowing_after([])
  for (line, time) in [
    ("TIME 2 pc c rock - 50000 vs=0", 81_000),
    ("TIME 1 pc c rock - 11000 vs=0", 43_000),
    ("TIME 2 pc d rock - 50000 vs=0", 43_000),
    ("TIME 2 pc e rock - 50000 vs=0", 81_000),
  ] {
    send_all(edit state, [line])
    expect_rock_prepared(state, time)
  }
}

test "a build inherits a lender's bad sample until it has three timings of its own" {
  var state = state_after([
    "BUILD 1",
    "SCREEN hub 1000",
    "ENTER 1 pc a 1 hub",
    "USE 1 pc a hub rock - 50 -",
    "TIME 1 pc b rock - 50 -",
    "TIME 1 pc c rock - 500000 -",
    "SHADER 1 rock r",
    "SHADER 2 rock r",
    "BORROW 2 1",
    "BUILD 2",
    "TIME 2 pc d rock - 500000 -",
    "TIME 2 pc e rock - 500000 -",
  ])
  expect hub_plan(state).ends_with("\nprepare rock - time=50 chance=100.00% level=hub merged=1")

  send_all(edit state, ["TIME 2 pc f rock - 500000 -"])
  expect hub_plan(state).ends_with("\nstutter rock - time=500000 chance=100.00% level=hub merged=1")
}

test "routes and chances come from every build's sessions, which are distinct whatever their names" {
  state = borrowing_after([
    "ENTER 2 pc a 1 hub",
    "USE 2 pc a hub fire - 9000 -",
    "ENTER 1 deck z 1 hub",
    "ENTER 1 deck z 2 yard",
  ])
  expect hub_plan(state) == """
    OK 7
    list build=2 allowance=100000 time=52000 stutter_before=34667 stutter_after=0
    borrowed 1 unchanged=1 changed=2 gone=0
    level hub chance=100.00% sessions=3
    level yard chance=25.00% sessions=0
    prepare rock - time=43000 chance=66.67% level=hub merged=1
    prepare fire - time=9000 chance=66.67% level=hub merged=1
    stutter water fog=1 time=0 chance=33.33% level=hub merged=1 untimed=1
    """
}

test "a shader lends its timings just while both builds have the same fingerprint" {
  var state = borrowing_after(["SHADER 2 rock r2", "TIME 2 pc farm rock - 9000 vs=0"])
  changed = hub_plan(state)
  expect entries_of(changed) == [
    "stutter rock - time=9000 chance=100.00% level=hub merged=1 untimed=1",
    "stutter water fog=1 time=0 chance=50.00% level=hub merged=1 untimed=1",
  ]

  send_all(edit state, ["SHADER 2 rock r1"])
  expect_rock_prepared(state, 40_000)
  send_all(edit state, ["SHADER 2 rock -"])
  expect hub_plan(state) == changed
}

test "a lender's own lenders don't count" {
  var state = borrowing_after(["SHADER 3 rock r1", "SHADER 3 water w1", "BUILD 3", "BORROW 3 2"])
  expect send(edit state, "PLAN hub pc") == "ERR no_reports"

  send_all(edit state, ["BORROW 3 2,1"])
  expect hub_plan(state) == """
    OK 6
    list build=3 allowance=100000 time=68000 stutter_before=55500 stutter_after=0
    borrowed 2 unchanged=0 changed=0 gone=0
    borrowed 1 unchanged=2 changed=0 gone=1
    level hub chance=100.00% sessions=2
    prepare rock - time=43000 chance=100.00% level=hub merged=1
    prepare water fog=1 time=25000 chance=50.00% level=hub merged=1
    """

  send_all(edit state, ["BUILD 2"])
  expect hub_plan(state) == borrowed_plan
}

test "a changed shader's variant is timed by one of the current build's that it merges with" {
  var state = borrowing_after(["TIME 2 pc farm water fog=0 4000 -"])
  expect hub_plan(state) == borrowed_plan

  send_all(edit state, ["IGNORE water fog"])
  expect entries_of(hub_plan(state)) == [
    "prepare rock - time=43000 chance=100.00% level=hub merged=1",
    "prepare water - time=4000 chance=50.00% level=hub merged=2",
  ]
}

test "a bad list of lenders changes nothing, and a forgotten lender doesn't come back" {
  var state = borrowing_after([])
  for lenders in ["2", "1,1", "a,b,c,d,e,f,g,h,i"] {
    expect send(edit state, "BORROW 2 {lenders}") == "ERR bad"
  }

  expect hub_plan(state) == borrowed_plan

  start_forgetting(edit state, "1")
  expect send(edit state, "PLAN hub pc") == "ERR no_reports"
  send_all(edit state, ["FORGET 1"])
  expect status(state).ends_with("allowance=100000\nshaders 2 count=2")
  expect send(edit state, "PLAN hub pc") == "ERR no_reports"
  send_all(edit state, ["ENTER 1 pc a 1 hub"])
  expect send(edit state, "PLAN hub pc") == "ERR no_reports"
}

// ## Pins

fn pins_after(lines: [Text]) -> State { state_after(hero_playtest + lines) }

test "a pin needs a screen, and neither a refusal nor a repeat changes anything" {
  var state = pins_after([])
  before = status(state)
  expect send(edit state, "PIN yard hero") == "ERR no_screen"
  expect send(edit state, "UNPIN yard hero") == "ERR no_screen"
  expect send(edit state, "PIN cave *") == "ERR bad"
  expect send(edit state, "UNPIN cave hero") == "OK"
  expect status(state) == before

  send_all(edit state, ["PIN cave hero", "PIN cave hero", "UNPIN hub hero"])
  expect status(state).ends_with("sessions=2\npin cave hero")
  send_all(edit state, ["UNPIN cave hero"])
  expect status(state) == before
}

test "the status ends with the pins, by level and then shader, and they outlast a build" {
  var state = pins_after(["PIN hub moss", "PIN cave lava", "PIN cave hero", "BUILD 2", "FORGET 1"])
  expect status(state).ends_with("=100000\npin cave hero\npin cave lava\npin hub moss")

  send_all(edit state, [
    "BORROW 2 1", "SCREEN cave+ 0", "PIN cave+ a", "PIN cave hero.2", "PIN cave Z",
  ])
  expect status(state) == """
    OK 11
    build 2
    screen cave allowance=60000
    screen cave+ allowance=0
    screen hub allowance=100000
    borrow 2 1
    pin cave Z
    pin cave hero
    pin cave hero.2
    pin cave lava
    pin cave+ a
    pin hub moss
    """
}

const unpinned_plan = """
  OK 4
  list build=1 allowance=60000 time=57000 stutter_before=46000 stutter_after=0
  level cave chance=100.00% sessions=2
  prepare moss - time=35000 chance=100.00% level=cave merged=1
  prepare lava - time=22000 chance=50.00% level=cave merged=1
  """

test "a list starts with a pinned shader that nobody met there, until one UNPIN" {
  var state = pins_after([])
  expect cave_plan(state) == unpinned_plan
  send_all(edit state, ["PIN cave hero", "PIN cave hero"])
  expect cave_plan(state) == pinned_plan
  send_all(edit state, ["UNPIN cave hero"])
  expect cave_plan(state) == unpinned_plan
}

test "a pinned variant that the screen's levels use keeps its chance, and is listed once" {
  var state = pins_after(["PIN cave lava"])
  expect cave_plan(state) == """
    OK 4
    list build=1 allowance=60000 time=57000 stutter_before=46000 stutter_after=0
    level cave chance=100.00% sessions=2
    prepare lava - time=22000 chance=50.00% level=cave merged=1 pinned=yes
    prepare moss - time=35000 chance=100.00% level=cave merged=1
    """

  send_all(edit state, ["PIN cave hero"])
  expect cave_plan(state) == """
    OK 6
    list build=1 allowance=60000 time=57000 stutter_before=46000 stutter_after=15000
    level cave chance=100.00% sessions=2
    prepare lava - time=22000 chance=50.00% level=cave merged=1 pinned=yes
    prepare hero skin=0 time=25000 chance=0.00% level=cave merged=1 pinned=yes
    prepare hero skin=1 time=10000 chance=0.00% level=cave merged=1 pinned=yes
    stutter moss - time=15000 chance=100.00% level=cave merged=1
    """
}

test "a pinned variant names the streamed level that uses it, but not a level behind the next screen" {
  state = pins_after([
    "SCREEN cave 0",
    "ENTER 1 pc c 1 hub",
    "ENTER 1 pc c 2 yard",
    "USE 1 pc c yard fern - 100 -",
    "PIN hub fern",
    "PIN hub lava",
  ])
  expect entries_of(hub_plan(state)) == [
    "prepare fern - time=100 chance=50.00% level=yard merged=1 pinned=yes",
    "prepare lava - time=22000 chance=0.00% level=hub merged=1 pinned=yes",
    "prepare hero skin=1 time=30000 chance=50.00% level=hub merged=1",
    "prepare hero skin=0 time=5000 chance=50.00% level=hub merged=1",
    "prepare moss - time=15000 chance=50.00% level=cave merged=1",
  ]
}

test "a pinned shader's variants are merged" {
  expect cave_plan(pins_after(["PIN cave hero", "IGNORE hero skin"])) == """
    OK 5
    list build=1 allowance=60000 time=45000 stutter_before=46000 stutter_after=11000
    level cave chance=100.00% sessions=2
    prepare hero - time=30000 chance=0.00% level=cave merged=2 pinned=yes
    prepare moss - time=15000 chance=100.00% level=cave merged=1
    stutter lava - time=22000 chance=50.00% level=cave merged=1
    """
}

test "pins that tie are in byte order of shader, and then of the settings that their lines show" {
  var state = pins_after(["IGNORE * debug", "PIN cave fx.2", "PIN cave fx", "PIN cave Z"])
  in_order = [
    "Z -", "fx +=1", "fx -", "fx a.b=1", "fx a=1+", "fx a=1,b=1", "fx q=10", "fx q=9", "fx.2 -",
  ]
  for variant in in_order.reversed() { send_all(edit state, ["TIME 1 pc farm {variant} 1 -"]) }
  send_all(edit state, ["TIME 1 pc farm fx debug=1,q=9 1 -"])

  pinned = cave_plan(state)
    .lines()
    .filter(line => line.ends_with(" pinned=yes"))
    .map(line => "{line.cut_text(" time=").0}")
  expect pinned == in_order.map(variant => "prepare {variant}")
}

test "a pin adds nothing until its shader has a variant on that hardware class, even from a TIME" {
  var state = pins_after(["PIN cave fade"])
  expect cave_plan(state) == unpinned_plan

  send_all(edit state, ["TIME 1 pc farm fade - 2000 -"])
  expect cave_plan(state) == """
    OK 5
    list build=1 allowance=60000 time=59000 stutter_before=46000 stutter_after=0
    level cave chance=100.00% sessions=2
    prepare fade - time=2000 chance=0.00% level=cave merged=1 pinned=yes
    prepare moss - time=35000 chance=100.00% level=cave merged=1
    prepare lava - time=22000 chance=50.00% level=cave merged=1
    """

  send_all(edit state, ["ENTER 1 deck z 1 cave"])
  expect send(edit state, "PLAN cave deck") == """
    OK 2
    list build=1 allowance=60000 time=0 stutter_before=0 stutter_after=0
    level cave chance=100.00% sessions=1
    """
}

test "a pinned shader comes from a lender, but not once it has changed or gone" {
  var state = pins_after([
    "PIN cave hero",
    "SHADER 1 hero h",
    "SHADER 2 hero h",
    "SHADER 1 moss m",
    "SHADER 2 moss m",
    "BORROW 2 1",
    "BUILD 2",
  ])
  expect lines_of(cave_plan(state), "list")
    == ["list build=2 allowance=60000 time=50000 stutter_before=35000 stutter_after=0"]
  expect entries_of(cave_plan(state)) == lines_of(pinned_plan, "prepare")

  moss = "prepare moss - time=35000 chance=100.00% level=cave merged=1"
  send_all(edit state, ["SHADER 2 hero h2"])
  expect entries_of(cave_plan(state)) == [
    moss,
    "stutter hero skin=0 time=0 chance=0.00% level=cave merged=1 untimed=1 pinned=yes",
    "stutter hero skin=1 time=0 chance=0.00% level=cave merged=1 untimed=1 pinned=yes",
  ]

  send_all(edit state, ["SHADER 2 hero -"])
  expect entries_of(cave_plan(state)) == [moss]
}

test "a pinned variant that doesn't fit is left out, and doesn't keep out those after it" {
  var state = pins_after(["PIN cave hero", "PIN cave lava", "PIN cave moss", "SCREEN cave 50000"])
  expect entries_of(cave_plan(state)) == [
    "prepare moss - time=35000 chance=100.00% level=cave merged=1 pinned=yes",
    "prepare hero skin=0 time=5000 chance=0.00% level=cave merged=1 pinned=yes",
    "prepare hero skin=1 time=10000 chance=0.00% level=cave merged=1 pinned=yes",
    "stutter lava - time=22000 chance=50.00% level=cave merged=1 pinned=yes",
  ]

  send_all(edit state, ["SCREEN cave 24999"])
  expect entries_of(cave_plan(state)) == [
    "prepare lava - time=22000 chance=50.00% level=cave merged=1 pinned=yes",
    "stutter moss - time=35000 chance=100.00% level=cave merged=1 pinned=yes",
    "stutter hero skin=0 time=25000 chance=0.00% level=cave merged=1 pinned=yes",
    "stutter hero skin=1 time=30000 chance=0.00% level=cave merged=1 pinned=yes",
  ]
}

test "a pinned variant that's untimed is left out, and is a stutter" {
  state = pins_after([
    "PIN cave hero",
    "USE 1 pc a hub hero cape=1 0 -",
    "USE 1 pc b cave hero cape=2 5 fs=0",
  ])
  expect entries_of(cave_plan(state))
    == entries_of(pinned_plan) + [
      "stutter hero cape=2 time=5 chance=50.00% level=cave merged=1 untimed=1 pinned=yes",
      "stutter hero cape=1 time=0 chance=0.00% level=cave merged=1 untimed=1 pinned=yes",
    ]
}

test "spare time goes to what the next screen's pins crowd out of its list" {
  var state = pins_after([])
  before = hub_plan(state)
  expect before.contains(" time=35000 ")

  send_all(edit state, ["PIN cave hero"])
  expect hub_plan(state)
    == before.replace("OK 5", "OK 6").replace(" time=35000 ", " time=57000 ")
      + "\nprepare lava - time=22000 chance=50.00% level=cave merged=1"
  expect not hub_plan(state).contains("pinned")
}

test "spare time goes to a next screen's pin that doesn't fit there only if it's used there" {
  state =
    pins_after(["TIME 1 pc farm fade - 2000 -", "SCREEN cave 0", "PIN cave fade", "PIN cave lava"])
  expect entries_of(hub_plan(state)) == [
    "prepare hero skin=1 time=30000 chance=100.00% level=hub merged=1",
    "prepare hero skin=0 time=5000 chance=100.00% level=hub merged=1",
    "prepare moss - time=15000 chance=100.00% level=cave merged=1",
    "prepare lava - time=22000 chance=50.00% level=cave merged=1",
  ]
}

// Hero is pinned to the cave, but only met in a menu.
fn hero_in_menu() -> State {
  var state = state_after(["BUILD 1", "SCREEN cave 49999"])
  play(edit state, "a", "menu cave")
  send_all(edit state, ["USE 1 pc a menu hero - 50000 -", "PIN cave hero"])
  state
}

test "a pinned variant that doesn't fit is a stutter, though nobody met it there" {
  expect cave_plan(hero_in_menu()) == """
    OK 3
    list build=1 allowance=49999 time=0 stutter_before=0 stutter_after=0
    level cave chance=100.00% sessions=1
    stutter hero - time=50000 chance=0.00% level=cave merged=1 pinned=yes
    """
}

test "a pinned shader that has changed is shown as untimed, until it's timed again" {
  var state = hero_in_menu()
  send_all(edit state, ["SHADER 1 hero x", "SHADER 2 hero y", "BORROW 2 1", "BUILD 2"])
  expect entries_of(cave_plan(state))
    == ["stutter hero - time=0 chance=0.00% level=cave merged=1 untimed=1 pinned=yes"]

  send_all(edit state, ["TIME 2 pc farm hero - 40000 -"])
  expect entries_of(cave_plan(state))
    == ["prepare hero - time=40000 chance=0.00% level=cave merged=1 pinned=yes"]
}

test "pinned stutters that nobody met there come last, in byte order, and add no stutter" {
  var state = hero_in_menu()
  send_all(edit state, [
    "TIME 1 pc farm hero q=9 70000 -",
    "TIME 1 pc farm hero q=10 0 vs=0",
    "TIME 1 pc farm fade - 60000 vs=5",
    "PIN cave fade",
    "USE 1 pc a cave hero q=1 80000 -",
    "USE 1 pc a cave moss - 0 -",
    "USE 1 pc a cave rock - 10 vs=5",
  ])
  expect cave_plan(state) == """
    OK 9
    list build=1 allowance=49999 time=15 stutter_before=80015 stutter_after=80000
    level cave chance=100.00% sessions=1
    prepare rock - time=15 chance=100.00% level=cave merged=1
    stutter hero q=1 time=80000 chance=100.00% level=cave merged=1 pinned=yes
    stutter moss - time=0 chance=100.00% level=cave merged=1 untimed=1
    stutter fade - time=60000 chance=0.00% level=cave merged=1 pinned=yes
    stutter hero - time=50000 chance=0.00% level=cave merged=1 pinned=yes
    stutter hero q=10 time=0 chance=0.00% level=cave merged=1 untimed=1 pinned=yes
    stutter hero q=9 time=70000 chance=0.00% level=cave merged=1 pinned=yes
    """
}

// Players need one of hero's variants, and the other was only timed.
fn hero_pinned_to(screen: Str, route: Str) -> State {
  var state = state_after(["BUILD 1", "SCREEN hub 50000", "SCREEN {screen} 50000"])
  play(edit state, "a", route)
  send_all(edit state, [
    "USE 1 pc a {screen} hero skin=1 50000 -",
    "TIME 1 pc farm hero skin=0 10000 -",
    "PIN {screen} hero",
  ])
  state
}

test "a pinned variant that nobody used doesn't take the room of one that players need" {
  var state = hero_pinned_to("hub", "hub")
  expect hub_plan(state) == """
    OK 4
    list build=1 allowance=50000 time=50000 stutter_before=50000 stutter_after=0
    level hub chance=100.00% sessions=1
    prepare hero skin=1 time=50000 chance=100.00% level=hub merged=1 pinned=yes
    stutter hero skin=0 time=10000 chance=0.00% level=hub merged=1 pinned=yes
    """

  send_all(edit state, ["SCREEN hub 60000"])
  expect hub_list(state) == [
    "hero skin=1 time=50000 chance=100.00% level=hub merged=1 pinned=yes",
    "hero skin=0 time=10000 chance=0.00% level=hub merged=1 pinned=yes",
  ]
}

test "nor does it in the next screen's list, which then leaves nothing for spare time" {
  expect hub_list(hero_pinned_to("cave", "hub cave")).is_empty()
}

// Two thirds is rounded up once for the hub's variant, and twice for the one that's in two levels.
test "pinned variants whose lines show the same chance are in byte order" {
  var state = state_after(["BUILD 1", "SCREEN hub 100", "PIN hub hero"])
  play(edit state, "a b c", "hub yard")
  send_all(edit state, [
    "USE 1 pc a hub hero skin=0 10 -",
    "USE 1 pc b hub hero skin=0 10 -",
    "USE 1 pc a hub hero skin=1 10 -",
    "USE 1 pc b yard hero skin=1 10 -",
  ])
  expect hub_list(state) == [
    "hero skin=0 time=10 chance=66.67% level=hub merged=1 pinned=yes",
    "hero skin=1 time=10 chance=66.67% level=hub merged=1 pinned=yes",
  ]
}

test "a pinned variant that shows 0.00% ties with one that nobody used" {
  var state = state_after(["BUILD 1", "SCREEN hub 10", "PIN hub hero"])
  play(edit state, "a", "hub yard")
  play(edit state, crowd("h", 149), "hub")
  play(edit state, crowd("y", 149), "yard")
  send_all(edit state, ["USE 1 pc a yard hero skin=1 10 -", "TIME 1 pc farm hero skin=0 10 -"])
  expect entries_of(hub_plan(state)) == [
    "prepare hero skin=0 time=10 chance=0.00% level=hub merged=1 pinned=yes",
    "stutter hero skin=1 time=10 chance=0.00% level=yard merged=1 pinned=yes",
  ]

  send_all(edit state, ["USE 1 pc y0 yard hero skin=1 10 -"])
  expect entries_of(hub_plan(state)) == [
    "prepare hero skin=1 time=10 chance=0.01% level=yard merged=1 pinned=yes",
    "stutter hero skin=0 time=10 chance=0.00% level=hub merged=1 pinned=yes",
  ]
}

// ## Removing a screen

test "a screen can be removed once it has no pins, and the plans are then as before" {
  var state = state_after(["BUILD 1", "SCREEN hub 50000"])
  play(edit state, "a b", "hub yard")
  send_all(edit state, [
    "USE 1 pc a yard grass - 50000 -",
    "USE 1 pc b yard grass - 50000 -",
    "USE 1 pc a hub bird - 10000 -",
  ])
  before = (hub_plan(state), status(state))
  expect hub_list(state) == ["grass - time=50000 chance=100.00% level=yard merged=1"]
  expect hub_plan(state).contains(" stutter_before=55000 stutter_after=5000\n")

  send_all(edit state, ["SCREEN yard 0"])
  expect hub_list(state) == ["bird - time=10000 chance=50.00% level=hub merged=1"]

  send_all(edit state, ["PIN yard grass"])
  pinned = status(state)
  expect send(edit state, "SCREEN yard -") == "ERR pinned"
  expect status(state) == pinned

  send_all(edit state, ["UNPIN yard grass", "SCREEN yard -", "SCREEN yard -"])
  expect (hub_plan(state), status(state)) == before
  expect send(edit state, "PLAN yard pc") == "ERR no_screen"
  expect send(edit state, "PIN yard grass") == "ERR no_screen"
}

test "removing a screen brings the one behind it into view" {
  var state = state_after(["BUILD 1", "SCREEN hub 30000", "SCREEN mid 0", "SCREEN cave 0"])
  play(edit state, "a", "hub mid cave")
  play(edit state, "b", "hub mid")
  send_all(edit state, ["USE 1 pc a mid fern - 10000 -", "USE 1 pc a cave moss - 20000 -"])
  expect hub_plan(state).contains("\nnext mid chance=100.00%\n")
  expect hub_list(state) == ["fern - time=10000 chance=50.00% level=mid merged=1"]

  send_all(edit state, ["SCREEN mid -"])
  expect hub_plan(state) == """
    OK 6
    list build=1 allowance=30000 time=30000 stutter_before=5000 stutter_after=0
    level hub chance=100.00% sessions=2
    level mid chance=100.00% sessions=2
    next cave chance=50.00%
    prepare fern - time=10000 chance=50.00% level=mid merged=1
    prepare moss - time=20000 chance=50.00% level=cave merged=1
    """
}

test "only a screen's own pins keep it from being removed" {
  state = state_after(["SCREEN yard 0", "SCREEN yard2 0", "PIN yard2 yard", "SCREEN yard -"])
  expect status(state) == "OK 2\nscreen yard2 allowance=0\npin yard2 yard"
}
