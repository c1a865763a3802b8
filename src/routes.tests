// hub, cave and boss have loading screens. Chances are in whole percent.
fn outlook_after(routes: [Str], screen: Name) -> Text {
  screens: List<Name> = ["hub", "cave", "boss"]
  parsed = routes.map(route => route.words().filter_map(word => Name.of(word)))
  outlook = learn(parsed, Set.of(screens)).outlook(screen)
  "{describe(outlook.levels)} | {describe(outlook.next_screens)}"
}

fn describe(reaches: [Reach]) -> Text {
  reaches.map(reach => "{reach.level} {reach.chance / 10_000}").join(", ")
}

test "streamed levels belong to the last screen before them" {
  routes = ["hub yard well cave lake", "hub yard boss", "hub cave", "hub", "yard well"]
  expect outlook_after(routes, "hub") == "hub 100, yard 50, well 25 | cave 50, boss 25"
  expect outlook_after(routes, "cave") == "cave 100, lake 50 | "
}

test "a session that goes round and round counts once" {
  routes = ["hub yard hub yard hub hub cave hub cave", "hub"]
  expect outlook_after(routes, "hub") == "hub 100, yard 50 | cave 50"
  expect outlook_after(routes, "cave") == "cave 100 | hub 100"
}

test "a screen that nobody has seen has only its own level" {
  expect outlook_after(["hub yard"], "boss") == "boss 100 | "
}
