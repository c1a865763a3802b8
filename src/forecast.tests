// The chances in a plan, and how it spends its spare time.
import ./helpers { cave_plan, crowd, entries_of, hub_list, hub_plan, play, send_all, state_after }
import ./state { State }

// ## In a screen's own levels

test "the chances of a first use in two levels add up, and the likelier level is named" {
  var state = state_after(["BUILD 1", "SCREEN hub 0"])
  play(edit state, "a", "hub yard", ["hub fire - 100 vs=100", "yard moss - 40 -"])
  play(edit state, "b c", "hub yard", ["hub moss - 40 -", "yard fire - 100 vs=100"])
  play(edit state, "d", "hub")
  expect hub_plan(state) == """
    OK 5
    list build=1 allowance=0 time=0 stutter_before=180 stutter_after=180
    level hub chance=100.00% sessions=4
    level yard chance=75.00% sessions=3
    stutter fire - time=200 chance=75.00% level=yard merged=1
    stutter moss - time=40 chance=75.00% level=hub merged=1
    """
}

test "a sure thing in a level that few reach isn't the likeliest, and no chance passes certainty" {
  var state = state_after(["BUILD 1", "SCREEN hub 0"])
  play(edit state, "a", "hub well", ["hub fire - 100 -"])
  play(edit state, "b c", "hub", ["hub fire - 100 -"])
  play(edit state, "d", "hub yard", ["yard fire - 100 -"])
  play(edit state, "e", "well", ["well fire - 100 -"])
  expect hub_plan(state).ends_with("stutter fire - time=100 chance=100.00% level=hub merged=1")
}

test "a player who meets a merged variant in two levels doesn't make it likelier than another" {
  var state = state_after(["BUILD 1", "SCREEN hub 100", "IGNORE water debug"])
  play(edit state, "a b", "hub yard", [
    "hub rock - 100 -",
    "hub water debug=0 100 -",
    "yard water debug=1 100 -",
  ])
  play(edit state, "c", "hub", ["hub rock - 100 -"])
  play(edit state, "d e", "hub")
  expect entries_of(hub_plan(state)) == [
    "prepare rock - time=100 chance=60.00% level=hub merged=1",
    "stutter water - time=100 chance=40.00% level=hub merged=2",
  ]
}

test "a piece that a player needs in two levels stalls the game once" {
  var state = state_after(["BUILD 1", "SCREEN hub 0"])
  play(edit state, "a", "hub yard", ["hub rock - 0 vs=1000", "yard fire - 0 vs=0"])
  play(edit state, "b", "hub")
  expect hub_plan(state).contains("stutter_before=500 stutter_after=500")
}

// The cave's one player goes on to the grotto, and then to a level that nine reach from the hub.
fn cave_before(crowded: Str) -> State {
  var state = state_after(["BUILD 1", "SCREEN hub 0", "SCREEN cave 510000"])
  play(edit state, crowd("s", 9), "hub {crowded}")
  play(edit state, "a", "cave grotto {crowded}")
  state
}

test "a sure stall stays sure if its piece is also needed in a crowded level, whatever that's called" {
  crowded = each("field", "meadow")
  var state = cave_before(crowded)
  send_all(edit state, [
    "USE 1 pc a cave drip - 60000 -",
    "USE 1 pc a grotto moss - 1000 vs=500000",
    "USE 1 pc a {crowded} fern - 1000 vs=0",
  ])

  streamed: List<Text> = [
    "level {crowded} chance=100.00% sessions=10",
    "level grotto chance=100.00% sessions=1",
  ]
  expect cave_plan(state) == """
    OK 7
    list build=1 allowance=510000 time=502000 stutter_before=561100 stutter_after=60000
    level cave chance=100.00% sessions=1
    {streamed.sorted().join("\n")}
    prepare moss - time=501000 chance=100.00% level=grotto merged=1
    prepare fern - time=1000 chance=10.00% level={crowded} merged=1
    stutter drip - time=60000 chance=100.00% level=cave merged=1
    """
}

test "a sure variant stays sure when it merges with one from a crowded level" {
  var state = cave_before("field")
  send_all(edit state, [
    "USE 1 pc a grotto moss q=0 1000 -",
    "USE 1 pc a field moss q=1 1000 -",
    "IGNORE moss q",
  ])
  expect cave_plan(state).contains(" stutter_before=1000 ")
  expect entries_of(cave_plan(state))
    == ["prepare moss - time=1000 chance=100.00% level=grotto merged=2"]
}

// Each session is worth a third in both levels, though the yard's chance is rounded up.
test "a player who's worth as much in two levels counts in the first that the plan lists" {
  var state = state_after(["BUILD 1", "SCREEN hub 0"])
  play(edit state, "a b", "hub yard")
  play(edit state, "c", "hub")
  send_all(edit state, ["USE 1 pc a yard moss - 9 -", "USE 1 pc a hub moss - 9 -"])
  expect entries_of(hub_plan(state)) == ["stutter moss - time=9 chance=33.33% level=hub merged=1"]
}

// A session in the grotto is worth as much as five in the field.
test "of two levels where a variant is as likely, its line names the first that the plan lists" {
  var state = cave_before("field")
  send_all(edit state, ["USE 1 pc a grotto moss - 9 -"])
  play(edit state, "b", "grotto")
  play(edit state, crowd("s", 5), "hub field", ["field moss - 9 -"])
  expect entries_of(cave_plan(state))
    == ["prepare moss - time=9 chance=100.00% level=field merged=1"]
}

// ## Spare time

// All three players leave the hub, two for the cave and one for the boss.
fn forked_routes() -> State {
  var state = state_after(["BUILD 1", "SCREEN hub 100", "SCREEN cave 60", "SCREEN boss 0"])
  play(edit state, "a b", "hub cave", ["hub rock - 40 -", "cave bat - 60 -", "cave moss - 60 -"])
  play(edit state, "c", "hub boss", ["hub rock - 40 -", "boss fire - 60 -"])
  state
}

test "spare time goes to what the likeliest next screen can't fit" {
  var state = forked_routes()
  expect cave_plan(state).contains("prepare bat")
  expect hub_plan(state) == """
    OK 6
    list build=1 allowance=100 time=100 stutter_before=40 stutter_after=0
    level hub chance=100.00% sessions=3
    next cave chance=66.67%
    next boss chance=33.33%
    prepare rock - time=40 chance=100.00% level=hub merged=1
    prepare moss - time=60 chance=66.67% level=cave merged=1
    """

  send_all(edit state, ["SCREEN cave 120"])
  expect hub_plan(state).ends_with("prepare fire - time=60 chance=33.33% level=boss merged=1")
}

test "a screen's own levels come before a longer stutter behind the next screen" {
  var state = forked_routes()
  send_all(edit state, ["SCREEN hub 99", "SCREEN cave 0"])
  expect entries_of(hub_plan(state)) == ["prepare rock - time=40 chance=100.00% level=hub merged=1"]
}

test "spare time goes to a streamed level behind the next screen" {
  var state = state_after(["BUILD 1", "SCREEN hub 50", "SCREEN cave 0"])
  play(edit state, "a", "hub cave lake", ["lake fish - 50 -"])
  play(edit state, "b", "hub cave")
  expect hub_plan(state) == """
    OK 4
    list build=1 allowance=50 time=50 stutter_before=0 stutter_after=0
    level hub chance=100.00% sessions=2
    next cave chance=100.00%
    prepare fish - time=50 chance=50.00% level=lake merged=1
    """
}

// The cave's list is bat, which pays for vs. So moss would save only its own 10, and fire 60.
test "spare time gets no credit for a piece that the next screen's list pays for" {
  var state = state_after(["BUILD 1", "SCREEN hub 100", "SCREEN cave 95"])
  play(edit state, "a", "hub cave", [
    "cave bat - 5 vs=90",
    "cave moss - 10 vs=90",
    "cave fire - 60 -",
  ])
  expect cave_plan(state).contains("\nprepare bat ")
  expect entries_of(hub_plan(state))
    == ["prepare fire - time=60 chance=100.00% level=cave merged=1"]
}

// ## Behind several next screens

fn hub_with_two_screens() -> State {
  state_after(["BUILD 1", "SCREEN hub 50000", "SCREEN east 10000", "SCREEN west 10000"])
}

const both_ways = "hub east yard hub west yard"

// In the yard, both players need sure, and only a needs rare.
fn yard_after(route_of_a: Str, route_of_b: Str) -> State {
  var state = hub_with_two_screens()
  play(edit state, "a", route_of_a)
  play(edit state, "b", route_of_b)
  send_all(edit state, [
    "USE 1 pc a yard sure - 49000 -",
    "USE 1 pc b yard sure - 49000 -",
    "USE 1 pc a yard rare - 50000 -",
  ])
  state
}

fn expect_yard_chances(edit state: State, sure: Str, rare: Str) {
  send_all(edit state, ["SCREEN hub 99000"])
  expect hub_list(state) == [
    "sure - time=49000 chance={sure} level=yard merged=1",
    "rare - time=50000 chance={rare} level=yard merged=1",
  ]
}

test "spare time counts a player once, though they get to a level through two next screens" {
  var state = yard_after(both_ways, both_ways)
  expect hub_list(state) == ["sure - time=49000 chance=100.00% level=yard merged=1"]
  expect_yard_chances(edit state, "100.00%", "50.00%")

  play(edit state, "c d", "hub")
  expect_yard_chances(edit state, "50.00%", "25.00%")
}

test "players who take different next screens to a level add up" {
  // Going on from the east to the west isn't leaving the hub by both.
  var state = yard_after(each("hub east yard", "hub east yard west yard"), "hub west yard")
  expect_yard_chances(edit state, "100.00%", "50.00%")
}

// In the east's own plan, a's 100% and the yard's 50% are cut to 100%.
test "players who take different next screens add up, though one screen's chances pass certainty" {
  var state = hub_with_two_screens()
  play(edit state, "a", "hub east yard")
  play(edit state, "b", "hub west yard")
  send_all(edit state, ["USE 1 pc a east rock - 50000 -", "USE 1 pc b yard rock - 50000 -"])
  expect hub_list(state) == ["rock - time=50000 chance=100.00% level=east merged=1"]
}

test "where the routes can't settle a chance, a session is only worth its share of a level" {
  var state = hub_with_two_screens()
  play(edit state, "a", "hub east west")
  play(edit state, "b", "hub west")
  send_all(edit state, ["USE 1 pc a east rock - 50000 -", "USE 1 pc a west rock - 50000 -"])
  expect hub_list(state) == ["rock - time=50000 chance=50.00% level=east merged=1"]

  // This is README.md's example of the rule's limit.
  send_all(edit state, ["USE 1 pc b west rock - 50000 -"])
  expect hub_list(state) == ["rock - time=50000 chance=75.00% level=east merged=1"]
}

test "a level that only sessions from elsewhere went on to counts once for each player at its screens" {
  (route_of_a, route_of_b, chance) =
    each(("hub east", "hub west", "50.00%"), ("hub east hub west", "hub", "25.00%"))
  var state = hub_with_two_screens()
  play(edit state, "a", route_of_a)
  play(edit state, "b", route_of_b)
  play(edit state, "z", "east yard west yard")
  send_all(edit state, ["USE 1 pc z yard rock - 50000 -"])
  expect hub_list(state) == ["rock - time=50000 chance={chance} level=yard merged=1"]
}

test "spare time counts only the next screens whose lists leave a variant" {
  var state = yard_after("hub east yard", both_ways)
  send_all(edit state, ["SCREEN east 99000"])
  expect_yard_chances(edit state, "50.00%", "25.00%")

  // The north's player is a, so the west and the north add up.
  send_all(edit state, [
    "SCREEN north 0",
    "ENTER 1 pc a 4 hub",
    "ENTER 1 pc a 5 north",
    "ENTER 1 pc a 6 yard",
  ])
  expect_yard_chances(edit state, "100.00%", "50.00%")
}

// All five players visit both next screens, and three of them need rock in the east.
fn both_ways_after(lines: [Text]) -> State {
  var state = hub_with_two_screens()
  play(edit state, "a b c d e", "hub east hub west")
  play(edit state, "a b c", "hub east", ["east rock - 50000 -"])
  send_all(edit state, lines)
  state
}

const prepared_rock = "rock - time=50000 chance=60.00% level=east merged=1"

test "spare time counts a player once toward a merged variant that's behind two next screens" {
  var state = both_ways_after([
    "IGNORE water debug",
    "USE 1 pc d east water debug=0 50000 -",
    "USE 1 pc d west water debug=1 50000 -",
    "USE 1 pc e east water debug=0 50000 -",
    "USE 1 pc e west water debug=1 50000 -",
  ])
  expect hub_list(state) == [prepared_rock]

  send_all(edit state, ["SCREEN hub 100000"])
  expect hub_list(state) == [prepared_rock, "water - time=50000 chance=40.00% level=east merged=2"]
}

test "spare time counts a player once toward a piece that's behind two next screens" {
  state = both_ways_after([
    "USE 1 pc d east fern - 1000 vs=48000",
    "USE 1 pc d west moss - 1000 vs=0",
    "USE 1 pc e east fern - 1000 vs=48000",
    "USE 1 pc e west moss - 1000 vs=0",
  ])
  expect hub_list(state) == [prepared_rock]
}

test "players who visit both next screens add up if they need a variant behind different ones" {
  state = both_ways_after(["USE 1 pc d west rock - 50000 -"])
  expect hub_list(state) == ["rock - time=50000 chance=80.00% level=east merged=1"]
}

// No session on this hardware saw the hub, so nothing says whether x and y stand for one player.
test "spare time gives no chance above the share of the players who visit those screens" {
  var state = hub_with_two_screens()
  play(edit state, "a", "hub east hub west", on: "1 deck")
  play(edit state, "b", "hub", on: "1 deck")
  play(edit state, "x", "east", ["east rock - 50000 -"])
  play(edit state, "y", "west", ["west rock - 50000 -"])
  expect hub_list(state) == ["rock - time=50000 chance=50.00% level=east merged=1"]
}

test "in spare time, two builds' sessions of one name are two players, and each counts once" {
  var state = state_after(["BUILD 1", "SCREEN hub 50000", "SCREEN east 0", "SCREEN west 0"])
  play(edit state, "a", "hub east hub west")
  play(edit state, "b", "hub")
  send_all(edit state, [
    "USE 1 pc a east rock - 9000 -",
    "USE 1 pc a west rock - 9000 -",
    "ENTER 2 pc a 1 hub",
    "ENTER 2 pc a 2 west",
    "USE 2 pc a west rock - 9000 -",
    "SHADER 1 rock r",
    "SHADER 2 rock r",
    "BORROW 2 1",
    "BUILD 2",
  ])
  expect hub_plan(state) == """
    OK 6
    list build=2 allowance=50000 time=9000 stutter_before=0 stutter_after=0
    borrowed 1 unchanged=1 changed=0 gone=0
    level hub chance=100.00% sessions=3
    next west chance=66.67%
    next east chance=33.33%
    prepare rock - time=9000 chance=66.67% level=west merged=1
    """

  send_all(edit state, ["BORROW 2 -"])
  expect hub_list(state) == ["rock - time=9000 chance=100.00% level=west merged=1"]
}
