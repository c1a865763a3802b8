// PIN and UNPIN, and what they do to a plan.
import ./helpers {
  cave_plan, crowd, entries_of, hub_list, hub_plan, lines_of, play, send, send_all, state_after,
  status_of,
}
import ./samples { hero_playtest, pinned_plan }

fn pins_after(lines: [Text]) -> State { state_after(hero_playtest + lines) }

test "a pin needs a screen, and neither a refusal nor a repeat changes anything" {
  var state = pins_after([])
  before = status_of(state)
  expect send(edit state, "PIN yard hero") == "ERR no_screen"
  expect send(edit state, "UNPIN yard hero") == "ERR no_screen"
  expect send(edit state, "PIN cave *") == "ERR bad"
  expect send(edit state, "UNPIN cave hero") == "OK"
  expect status_of(state) == before

  send_all(edit state, ["PIN cave hero", "PIN cave hero", "UNPIN hub hero"])
  expect status_of(state).ends_with("sessions=2\npin cave hero")
  send_all(edit state, ["UNPIN cave hero"])
  expect status_of(state) == before
}

test "the status ends with the pins, by level and then shader, and they outlast a build" {
  var state = pins_after(["PIN hub moss", "PIN cave lava", "PIN cave hero", "BUILD 2", "FORGET 1"])
  expect status_of(state).ends_with("=100000\npin cave hero\npin cave lava\npin hub moss")

  send_all(edit state, [
    "BORROW 2 1", "SCREEN cave+ 0", "PIN cave+ a", "PIN cave hero.2", "PIN cave Z",
  ])
  expect status_of(state) == """
    OK 11
    build 2
    screen cave allowance=60000
    screen cave+ allowance=0
    screen hub allowance=100000
    borrow 2 1
    pin cave Z
    pin cave hero
    pin cave hero.2
    pin cave lava
    pin cave+ a
    pin hub moss
    """
}

const unpinned_plan = """
  OK 4
  list build=1 allowance=60000 time=57000 stutter_before=46000 stutter_after=0
  level cave chance=100.00% sessions=2
  prepare moss - time=35000 chance=100.00% level=cave merged=1
  prepare lava - time=22000 chance=50.00% level=cave merged=1
  """

test "a list starts with a pinned shader that nobody met there, until one UNPIN" {
  var state = pins_after([])
  expect cave_plan(state) == unpinned_plan
  send_all(edit state, ["PIN cave hero", "PIN cave hero"])
  expect cave_plan(state) == pinned_plan
  send_all(edit state, ["UNPIN cave hero"])
  expect cave_plan(state) == unpinned_plan
}

test "a pinned variant that the screen's levels use keeps its chance, and is listed once" {
  var state = pins_after(["PIN cave lava"])
  expect cave_plan(state) == """
    OK 4
    list build=1 allowance=60000 time=57000 stutter_before=46000 stutter_after=0
    level cave chance=100.00% sessions=2
    prepare lava - time=22000 chance=50.00% level=cave merged=1 pinned=yes
    prepare moss - time=35000 chance=100.00% level=cave merged=1
    """

  send_all(edit state, ["PIN cave hero"])
  expect cave_plan(state) == """
    OK 6
    list build=1 allowance=60000 time=57000 stutter_before=46000 stutter_after=15000
    level cave chance=100.00% sessions=2
    prepare lava - time=22000 chance=50.00% level=cave merged=1 pinned=yes
    prepare hero skin=0 time=25000 chance=0.00% level=cave merged=1 pinned=yes
    prepare hero skin=1 time=10000 chance=0.00% level=cave merged=1 pinned=yes
    stutter moss - time=15000 chance=100.00% level=cave merged=1
    """
}

test "a pinned variant names the streamed level that uses it, but not a level behind the next screen" {
  state = pins_after([
    "SCREEN cave 0",
    "ENTER 1 pc c 1 hub",
    "ENTER 1 pc c 2 yard",
    "USE 1 pc c yard fern - 100 -",
    "PIN hub fern",
    "PIN hub lava",
  ])
  expect entries_of(hub_plan(state)) == [
    "prepare fern - time=100 chance=50.00% level=yard merged=1 pinned=yes",
    "prepare lava - time=22000 chance=0.00% level=hub merged=1 pinned=yes",
    "prepare hero skin=1 time=30000 chance=50.00% level=hub merged=1",
    "prepare hero skin=0 time=5000 chance=50.00% level=hub merged=1",
    "prepare moss - time=15000 chance=50.00% level=cave merged=1",
  ]
}

test "a pinned shader's variants are merged" {
  expect cave_plan(pins_after(["PIN cave hero", "IGNORE hero skin"])) == """
    OK 5
    list build=1 allowance=60000 time=45000 stutter_before=46000 stutter_after=11000
    level cave chance=100.00% sessions=2
    prepare hero - time=30000 chance=0.00% level=cave merged=2 pinned=yes
    prepare moss - time=15000 chance=100.00% level=cave merged=1
    stutter lava - time=22000 chance=50.00% level=cave merged=1
    """
}

test "pins that tie are in byte order of shader, and then of the settings that their lines show" {
  var state = pins_after(["IGNORE * debug", "PIN cave fx.2", "PIN cave fx", "PIN cave Z"])
  in_order = [
    "Z -", "fx +=1", "fx -", "fx a.b=1", "fx a=1+", "fx a=1,b=1", "fx q=10", "fx q=9", "fx.2 -",
  ]
  for variant in in_order.reversed() { send_all(edit state, ["TIME 1 pc farm {variant} 1 -"]) }
  send_all(edit state, ["TIME 1 pc farm fx debug=1,q=9 1 -"])

  pinned = cave_plan(state)
    .lines()
    .filter(line => line.ends_with(" pinned=yes"))
    .map(line => "{line.cut_text(" time=").0}")
  expect pinned == in_order.map(variant => "prepare {variant}")
}

test "a pin adds nothing until its shader has a variant on that hardware class, even from a TIME" {
  var state = pins_after(["PIN cave fade"])
  expect cave_plan(state) == unpinned_plan

  send_all(edit state, ["TIME 1 pc farm fade - 2000 -"])
  expect cave_plan(state) == """
    OK 5
    list build=1 allowance=60000 time=59000 stutter_before=46000 stutter_after=0
    level cave chance=100.00% sessions=2
    prepare fade - time=2000 chance=0.00% level=cave merged=1 pinned=yes
    prepare moss - time=35000 chance=100.00% level=cave merged=1
    prepare lava - time=22000 chance=50.00% level=cave merged=1
    """

  send_all(edit state, ["ENTER 1 deck z 1 cave"])
  expect send(edit state, "PLAN cave deck") == """
    OK 2
    list build=1 allowance=60000 time=0 stutter_before=0 stutter_after=0
    level cave chance=100.00% sessions=1
    """
}

test "a pinned shader comes from a lender, but not once it has changed or gone" {
  var state = pins_after([
    "PIN cave hero",
    "SHADER 1 hero h",
    "SHADER 2 hero h",
    "SHADER 1 moss m",
    "SHADER 2 moss m",
    "BORROW 2 1",
    "BUILD 2",
  ])
  expect lines_of(cave_plan(state), "list")
    == ["list build=2 allowance=60000 time=50000 stutter_before=35000 stutter_after=0"]
  expect entries_of(cave_plan(state)) == lines_of(pinned_plan, "prepare")

  moss = "prepare moss - time=35000 chance=100.00% level=cave merged=1"
  send_all(edit state, ["SHADER 2 hero h2"])
  expect entries_of(cave_plan(state)) == [
    moss,
    "stutter hero skin=0 time=0 chance=0.00% level=cave merged=1 untimed=1 pinned=yes",
    "stutter hero skin=1 time=0 chance=0.00% level=cave merged=1 untimed=1 pinned=yes",
  ]

  send_all(edit state, ["SHADER 2 hero -"])
  expect entries_of(cave_plan(state)) == [moss]
}

test "a pinned variant that doesn't fit is left out, and doesn't keep out those after it" {
  var state = pins_after(["PIN cave hero", "PIN cave lava", "PIN cave moss", "SCREEN cave 50000"])
  expect entries_of(cave_plan(state)) == [
    "prepare moss - time=35000 chance=100.00% level=cave merged=1 pinned=yes",
    "prepare hero skin=0 time=5000 chance=0.00% level=cave merged=1 pinned=yes",
    "prepare hero skin=1 time=10000 chance=0.00% level=cave merged=1 pinned=yes",
    "stutter lava - time=22000 chance=50.00% level=cave merged=1 pinned=yes",
  ]

  send_all(edit state, ["SCREEN cave 24999"])
  expect entries_of(cave_plan(state)) == [
    "prepare lava - time=22000 chance=50.00% level=cave merged=1 pinned=yes",
    "stutter moss - time=35000 chance=100.00% level=cave merged=1 pinned=yes",
    "stutter hero skin=0 time=25000 chance=0.00% level=cave merged=1 pinned=yes",
    "stutter hero skin=1 time=30000 chance=0.00% level=cave merged=1 pinned=yes",
  ]
}

test "a pinned variant that's untimed is left out, and is a stutter" {
  state = pins_after([
    "PIN cave hero",
    "USE 1 pc a hub hero cape=1 0 -",
    "USE 1 pc b cave hero cape=2 5 fs=0",
  ])
  expect entries_of(cave_plan(state))
    == entries_of(pinned_plan) + [
      "stutter hero cape=2 time=5 chance=50.00% level=cave merged=1 untimed=1 pinned=yes",
      "stutter hero cape=1 time=0 chance=0.00% level=cave merged=1 untimed=1 pinned=yes",
    ]
}

test "spare time goes to what the next screen's pins crowd out of its list" {
  var state = pins_after([])
  before = hub_plan(state)
  expect before.contains(" time=35000 ")

  send_all(edit state, ["PIN cave hero"])
  expect hub_plan(state)
    == before.replace("OK 5", "OK 6").replace(" time=35000 ", " time=57000 ")
      + "\nprepare lava - time=22000 chance=50.00% level=cave merged=1"
  expect not hub_plan(state).contains("pinned")
}

test "spare time goes to a next screen's pin that doesn't fit there only if it's used there" {
  state =
    pins_after(["TIME 1 pc farm fade - 2000 -", "SCREEN cave 0", "PIN cave fade", "PIN cave lava"])
  expect entries_of(hub_plan(state)) == [
    "prepare hero skin=1 time=30000 chance=100.00% level=hub merged=1",
    "prepare hero skin=0 time=5000 chance=100.00% level=hub merged=1",
    "prepare moss - time=15000 chance=100.00% level=cave merged=1",
    "prepare lava - time=22000 chance=50.00% level=cave merged=1",
  ]
}

// Hero is pinned to the cave, but only met in a menu.
fn hero_in_menu() -> State {
  var state = state_after(["BUILD 1", "SCREEN cave 49999"])
  play(edit state, "a", "menu cave")
  send_all(edit state, ["USE 1 pc a menu hero - 50000 -", "PIN cave hero"])
  state
}

test "a pinned variant that doesn't fit is a stutter, though nobody met it there" {
  expect cave_plan(hero_in_menu()) == """
    OK 3
    list build=1 allowance=49999 time=0 stutter_before=0 stutter_after=0
    level cave chance=100.00% sessions=1
    stutter hero - time=50000 chance=0.00% level=cave merged=1 pinned=yes
    """
}

test "a pinned shader that has changed is shown as untimed, until it's timed again" {
  var state = hero_in_menu()
  send_all(edit state, ["SHADER 1 hero x", "SHADER 2 hero y", "BORROW 2 1", "BUILD 2"])
  expect entries_of(cave_plan(state))
    == ["stutter hero - time=0 chance=0.00% level=cave merged=1 untimed=1 pinned=yes"]

  send_all(edit state, ["TIME 2 pc farm hero - 40000 -"])
  expect entries_of(cave_plan(state))
    == ["prepare hero - time=40000 chance=0.00% level=cave merged=1 pinned=yes"]
}

test "pinned stutters that nobody met there come last, in byte order, and add no stutter" {
  var state = hero_in_menu()
  send_all(edit state, [
    "TIME 1 pc farm hero q=9 70000 -",
    "TIME 1 pc farm hero q=10 0 vs=0",
    "TIME 1 pc farm fade - 60000 vs=5",
    "PIN cave fade",
    "USE 1 pc a cave hero q=1 80000 -",
    "USE 1 pc a cave moss - 0 -",
    "USE 1 pc a cave rock - 10 vs=5",
  ])
  expect cave_plan(state) == """
    OK 9
    list build=1 allowance=49999 time=15 stutter_before=80015 stutter_after=80000
    level cave chance=100.00% sessions=1
    prepare rock - time=15 chance=100.00% level=cave merged=1
    stutter hero q=1 time=80000 chance=100.00% level=cave merged=1 pinned=yes
    stutter moss - time=0 chance=100.00% level=cave merged=1 untimed=1
    stutter fade - time=60000 chance=0.00% level=cave merged=1 pinned=yes
    stutter hero - time=50000 chance=0.00% level=cave merged=1 pinned=yes
    stutter hero q=10 time=0 chance=0.00% level=cave merged=1 untimed=1 pinned=yes
    stutter hero q=9 time=70000 chance=0.00% level=cave merged=1 pinned=yes
    """
}

// Players need one of hero's variants, and the other was only timed.
fn hero_pinned_to(screen: Str, route: Str) -> State {
  var state = state_after(["BUILD 1", "SCREEN hub 50000", "SCREEN {screen} 50000"])
  play(edit state, "a", route)
  send_all(edit state, [
    "USE 1 pc a {screen} hero skin=1 50000 -",
    "TIME 1 pc farm hero skin=0 10000 -",
    "PIN {screen} hero",
  ])
  state
}

test "a pinned variant that nobody used doesn't take the room of one that players need" {
  var state = hero_pinned_to("hub", "hub")
  expect hub_plan(state) == """
    OK 4
    list build=1 allowance=50000 time=50000 stutter_before=50000 stutter_after=0
    level hub chance=100.00% sessions=1
    prepare hero skin=1 time=50000 chance=100.00% level=hub merged=1 pinned=yes
    stutter hero skin=0 time=10000 chance=0.00% level=hub merged=1 pinned=yes
    """

  send_all(edit state, ["SCREEN hub 60000"])
  expect hub_list(state) == [
    "hero skin=1 time=50000 chance=100.00% level=hub merged=1 pinned=yes",
    "hero skin=0 time=10000 chance=0.00% level=hub merged=1 pinned=yes",
  ]
}

test "a next screen's unused pinned variant crowds out no needed one, so spare time gets none" {
  expect hub_list(hero_pinned_to("cave", "hub cave")).is_empty()
}

// Two thirds is rounded up once for the hub's variant, and twice for the one that's in two levels.
test "pinned variants whose lines show the same chance are in byte order" {
  var state = state_after(["BUILD 1", "SCREEN hub 100", "PIN hub hero"])
  play(edit state, "a b c", "hub yard")
  send_all(edit state, [
    "USE 1 pc a hub hero skin=0 10 -",
    "USE 1 pc b hub hero skin=0 10 -",
    "USE 1 pc a hub hero skin=1 10 -",
    "USE 1 pc b yard hero skin=1 10 -",
  ])
  expect hub_list(state) == [
    "hero skin=0 time=10 chance=66.67% level=hub merged=1 pinned=yes",
    "hero skin=1 time=10 chance=66.67% level=hub merged=1 pinned=yes",
  ]
}

test "a pinned variant that shows 0.00% ties with one that nobody used" {
  var state = state_after(["BUILD 1", "SCREEN hub 10", "PIN hub hero"])
  play(edit state, "a", "hub yard")
  play(edit state, crowd("h", 149), "hub")
  play(edit state, crowd("y", 149), "yard")
  send_all(edit state, ["USE 1 pc a yard hero skin=1 10 -", "TIME 1 pc farm hero skin=0 10 -"])
  expect entries_of(hub_plan(state)) == [
    "prepare hero skin=0 time=10 chance=0.00% level=hub merged=1 pinned=yes",
    "stutter hero skin=1 time=10 chance=0.00% level=yard merged=1 pinned=yes",
  ]

  send_all(edit state, ["USE 1 pc y0 yard hero skin=1 10 -"])
  expect entries_of(hub_plan(state)) == [
    "prepare hero skin=1 time=10 chance=0.01% level=yard merged=1 pinned=yes",
    "stutter hero skin=0 time=10 chance=0.00% level=hub merged=1 pinned=yes",
  ]
}
