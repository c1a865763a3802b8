// Checks the plans of generated worlds, against a plain model and against rules that need none.
import ./commands
import ./helpers { send_all, state_after }
import ./plain_model {
  both, count_untimed, Model, one_for_each_variant, rounding, share, shown, time_for,
}
import ./worlds { Build, Level, Mistake, Player, Shader, Use, World }

// ## Checking a plan against the plain model

fn names_of(entries: [Entry]) -> List<Text> { entries.map(entry => entry.variant.text()) }

fn Model.check_times(self, screen: Level, made: Plan) {
  (listed, left, jobs) = (names_of(made.prepare), names_of(made.stutters), @jobs())
  expect Set.of(listed + left).size == listed.size + left.size
  expect listed.all(name => jobs.any(job => job.users.has(name)))

  expect made.allowance == @world.allowance(screen)
  expect made.loading_time == time_for(jobs, listed) and made.loading_time <= made.allowance
  expect made.prepare.sum(entry => entry.time) == made.loading_time
  for at, entry in made.prepare {
    expect entry.time == time_for(jobs, listed[..at + 1]) - time_for(jobs, listed[..at])
    expect entry.untimed == 0 and count_untimed(jobs, listed[at]) == 0
  }

  wanted = @needed_from(screen).union(Set.of(@pinned_variants(screen)))
  expect Set.of(left) == wanted.difference(Set.of(listed))
  for entry in made.stutters {
    with_it = time_for(jobs, listed + [entry.variant.text()])
    expect entry.time == with_it - made.loading_time
    expect entry.untimed == count_untimed(jobs, entry.variant.text())
    expect entry.untimed > 0 or with_it > made.allowance
  }

  expect 0 <= made.stutter_after <= made.stutter_before
  expect if left.is_empty() { made.stutter_after == 0 } else { true }
}

fn Model.check_borrowing(self, made: Plan) {
  expect made.borrowed == @world.lenders().map(lender => {
    shaders = Shader.all.filter(shader => @reports_of(lender).any(used => used.shader == shader))
    unchanged = shaders.count(shader => @is_unchanged(lender, shader))
    gone = shaders.count(shader => @is_gone(shader))
    Borrowed { lender: lender.name, unchanged, changed: shaders.size - unchanged - gone, gone }
  })

  reported = one_for_each_variant(@reports()).map(used => @name_of(used))
  for entry in made.prepare + made.stutters {
    expect entry.merged == reported.count(name => name == entry.variant.text())
  }

  costed = @world.builds().flat_map(build => @costed_reports(build)).map(used => @name_of(used))
  expect names_of(made.prepare).all(name => costed.has(name))
}

fn Model.check_routes(self, screen: Level, made: Plan) {
  expect made.levels.map(it => "{it.reach.level} {it.reach.chance} {it.sessions}").sorted()
    == @levels_from(screen).map(it => "{it} {@reach(screen, it)} {@visitors(it).size}").sorted()
  expect made.next_screens.map(it => "{it.level} {it.chance}").sorted()
    == @screens_after(screen).map(it => "{it} {@reach(screen, it)}").sorted()
  expect made.next_screens.map(it => -it.chance).is_sorted()
}

fn Model.check_chances(self, screen: Level, made: Plan) {
  needed = @needed_from(screen)
  for entry in made.prepare + made.stutters {
    name = entry.variant.text()
    if not needed.has(name) { continue }

    expect entry.chance == @chance(screen, [name])
    likeliest = @levels_from(screen).sorted_by(level => -@chance_in(screen, level, [name]))[0]
    expect entry.level == likeliest.name
  }

  expect made.stutters.map(entry => -entry.time * entry.chance).is_sorted()
  expect made.stutter_before == @stutter_after(screen, [])
  expect made.stutter_after == @stutter_after(screen, names_of(made.prepare))
}

// The list starts with the pinned shaders' variants, likeliest first, but for those that are
// untimed or would overrun the allowance. The rest of it has none of them. Those that are left out
// are stutters, and come last if the screen's levels don't use them.
fn Model.check_pins(self, screen: Level, made: Plan) {
  (wanted, needed, jobs) = (@pinned_variants(screen), @needed_from(screen), @jobs())
  var first = List<Text>()
  for name in wanted.sorted_by(name => -shown(@chance(screen, [name]))) {
    if count_untimed(jobs, name) == 0 and time_for(jobs, first + [name]) <= made.allowance {
      first.push(name)
    }
  }

  expect names_of(made.prepare.first_items(first.size)) == first
  for at, entry in made.prepare { expect entry.is_pinned == (at < first.size) }
  for entry in made.prepare + made.stutters {
    expect entry.is_pinned == wanted.has(entry.variant.text())
    if entry.is_pinned and not needed.has(entry.variant.text()) {
      expect entry.chance == 0 and entry.level == screen.name
    }
  }

  last = wanted.filter(name => not first.has(name) and not needed.has(name))
  expect names_of(made.stutters.last_items(last.size)) == last
}

// What isn't pinned or for a screen's own levels comes last, and would stutter in a next screen's
// plan. No other such stutter is timed and would fit.
fn Model.check_spare_time(self, screen: Level, made: Plan, state: State) {
  var ahead = Map<Text, Int>(), left_by = Map<Text, List<Level>>()
  for next in @screens_after(screen) {
    for entry in plan(state, next.name, "low").stutters {
      if not @needed_from(next).has(entry.variant.text()) { continue }
      ahead[entry.variant.text()] = both(@reach(screen, next), entry.chance)
      left_by.get_or_insert(entry.variant.text(), []).push(next)
    }
  }

  for name, next_screens in left_by {
    if next_screens.size > 1 { ahead[name] = @chance_through(screen, next_screens, name) }
  }

  (listed, needed) = (names_of(made.prepare), @needed_from(screen))
  for_itself = made.prepare.count(entry => entry.is_pinned or needed.has(entry.variant.text()))
  for entry in made.prepare[for_itself..] {
    expect not needed.has(entry.variant.text())
    expect ahead.get(entry.variant.text()) == entry.chance
  }

  for name, _ in ahead {
    if count_untimed(@jobs(), name) > 0 { continue }
    expect listed.has(name) or time_for(@jobs(), listed + [name]) > made.allowance
  }
}

fn check_plans(take world: World) {
  world.add_idle_run(:b2, :cave)
  check_each_screen(world.without_pins())
  check_each_screen(world)
}

fn check_each_screen(world: World) {
  (state, model) = (world.state(), Model { world })
  for screen in Level.all.filter(level => world.allowance(level) is not none) {
    made = plan(state, screen.name, "low")
    model.check_times(screen, made)
    model.check_borrowing(made)
    model.check_routes(screen, made)
    model.check_chances(screen, made)
    model.check_pins(screen, made)
    model.check_spare_time(screen, made, state)
  }
}

test "each screen's plan has the times, routes, chances and stutters of a plain model" (
  world: World,
) {
  check_plans(world)

  // Generated runs are mostly on other builds or hardware, or never see the hub.
  var busy = copy world
  busy.start_all_in_hub()
  busy.play_only_b2()
  check_plans(busy)
}

test "a plan that borrows from every other build agrees with the plain model" (sample: World) {
  var world = copy sample
  world.start_all_in_hub()
  world.borrow_from_all()
  check_plans(world)
}

test "a plan whose levels differ in what a session is worth agrees with the plain model" (
  sample: World,
) {
  check_each_screen(sample.with_uneven_levels())
}

// ## Taking a declaration back

test "once borrowing is taken back, each build's plans are as if nothing had been borrowed" (
  sample: World,
) {
  var world = copy sample
  world.start_all_in_hub()
  for build in Build.all { world.add_idle_run(build, :hub) }

  var never_borrowed =
    World { ..world, borrows_from: [false, false], fingerprints: [[none; 2]; 3] }.state()
  world.borrow_from_all()
  var taken_back = world.state()
  for build in Build.all {
    lines: List<Text> = ["BORROW {build} -", "BUILD {build}"]
    send_all(edit never_borrowed, lines)
    send_all(edit taken_back, lines)
    expect commands.answer(taken_back, :plan("hub", "low"))
      == commands.answer(never_borrowed, :plan("hub", "low"))
  }
}

test "once pins are taken back, the plans are as if there had been none" (sample: World) {
  var world = copy sample
  world.start_all_in_hub()
  world.add_idle_run(:b2, :hub)
  world.borrow_from_all()

  screens = Level.all.filter(level => world.allowance(level) is not none)
  never_pinned = world.without_pins().state()
  var taken_back = world.state()
  for screen in screens {
    send_all(edit taken_back, world.pinned_to(screen).map(shader => "UNPIN {screen} {shader}"))
  }

  expect commands.answer(taken_back, :status) == commands.answer(never_pinned, :status)
  for screen in screens {
    expect commands.answer(taken_back, :plan(screen.name, "low"))
      == commands.answer(never_pinned, :plan(screen.name, "low"))
  }
}

fn answers_of(state: State) -> List<Text> {
  plans = Level.all.map(level => {
    commands.answer(state, :plan(level.name, "low")) catch reason { "ERR {reason.name}" }
  })

  [commands.answer(state, :status)] + plans
}

test "any mistaken declaration can be taken back, and leaves no trace in a reply" (
  sample: World,
  mistake: Mistake,
) {
  var world = copy sample
  world.start_all_in_hub()

  var state = world.state()
  before = answers_of(state)
  (made, taken_back) = world.lines_for(mistake)
  send_all(edit state, made + taken_back)
  expect answers_of(state) == before
}

// ## What has to hold however players are counted

// If the hub is the only screen and every session starts there, a plan has nothing to estimate. Its
// figures are then plain averages over the sessions, however their first uses fall into levels.
test "a plan for whole sessions expects the stutter that those sessions had" (sample: World) {
  var world = World { ..sample, cave: none, boss: none }
  world.start_all_in_hub()
  world.add_idle_run(:b2, :hub)
  if each(false, true) { world.borrow_from_all() } else { world.play_only_b2() }

  made = plan(world.state(), "hub", "low")
  model = Model { world }
  (listed, jobs) = (names_of(made.prepare), model.jobs())
  sessions = world.runs.map(run => {
    run.stays.flat_map(stay => stay.first_uses.map(used => model.name_of(used)))
  })

  for entry in made.prepare + made.stutters {
    users = sessions.count(names => names.has(entry.variant.text()))
    expect 0 <= entry.chance - share(users, sessions.size) <= rounding
  }

  stalls_before = sessions.sum(names => time_for(jobs, names))
  stalls_after = sessions.sum(names => time_for(jobs, listed + names) - made.loading_time)
  expect made.stutter_before - stalls_before / sessions.size is 0 | 1
  expect made.stutter_after - stalls_after / sessions.size is 0 | 1
}

fn World.hub_plan(self) -> Plan { plan(@state(), "hub", "low") }

// For the variants of the hub's own levels, whether or not they're in its list.
fn World.hub_chances(self) -> Map<Text, Int> {
  made = @without_pins().hub_plan()
  Map.of(made.prepare + made.stutters, entry => (entry.variant.text(), Int(entry.chance)))
}

test "a plan expects at least as much stutter as any one of its stutters gives" (sample: World) {
  var world = sample.with_uneven_levels()

  // One lost stall is easily hidden among the others, unless it's a piece that dwarfs them.
  if each(false, true) {
    world.hub = 0
    for edit run in world.runs {
      for edit stay in run.stays {
        for edit used in stay.first_uses { used = Use { ..used, own_time: 1, pieces: [30, none] } }
      }
    }
  }

  made = world.hub_plan()
  for entry in made.stutters {
    expect made.stutter_after + 1 >= entry.time * entry.chance / certain
  }
}

test "a merged variant is at least as likely as each of its members" (sample: World) {
  world = sample.with_uneven_levels()
  apart = Model { world: World { ..world, ignores_water_debug: false } }
  merged = Model { world: World { ..world, ignores_water_debug: true } }
  (before, after) = (apart.world.hub_chances(), merged.world.hub_chances())
  for used in apart.uses_in(apart.levels_from(:hub)) {
    member = before.get(apart.name_of(used)) else panic("it's in the plan")
    expect after.get(merged.name_of(used)) is some(chance) and chance + rounding >= member
  }
}

test "a pinned variant never loses its room to a rarer one" (sample: World) {
  var world = sample.with_uneven_levels()
  world.pins[Int(Level.hub)] = [true, true]

  (made, jobs) = (world.hub_plan(), Model { world }.jobs())
  for left in made.stutters.filter(entry => entry.untimed == 0) {
    as_likely = made.prepare.filter(entry => shown(entry.chance) >= shown(left.chance))
    expect time_for(jobs, names_of(as_likely + [left])) > made.allowance
  }
}

test "no chance depends on what the levels are called" (sample: World) {
  world = sample.with_uneven_levels()
  var renamed = copy world
  for edit run in renamed.runs {
    for edit stay in run.stays {
      stay.level = match stay.level {
        :hub => :hub
        :yard => :boss
        :cave => :cave
        :boss => :yard
      }
    }
  }

  after = renamed.hub_chances()
  for name, before in world.hub_chances() {
    expect after.get(name) is some(chance) and (chance - before).abs() <= rounding
  }

  expect (renamed.hub_plan().stutter_before - world.hub_plan().stutter_before).abs() <= 1
}

// ## Spare time

// The next screens prepare nothing, and every session starts at the hub, so the routes settle every
// chance. A plan doesn't show its pieces' chances, so this asks `look_ahead`.
test "spare time goes by the share of whole sessions that needed each variant and piece" (
  sample: World,
  players: List<Player>,
) {
  var world = World { ..sample, runs: players.map(player => player.run()), cave: 0, boss: 0 }
  world.borrow_from_all()

  state = world.state()
  planner = Planner(state, "b2", "low")
  (catalog, ahead) = (planner.catalog, planner.look_ahead("hub", max_effort_ahead).demand)

  model = Model { world }
  var users_of_piece = Map<Size, List<Text>>()
  for variant, group in catalog.groups {
    name = group.variant.text()
    model.expect_share_of_runs(ahead.variants.get(variant), [name])
    for piece in catalog.work.needs[variant] { users_of_piece.get_or_insert(piece, []).push(name) }
  }

  for piece, names in users_of_piece { model.expect_share_of_runs(ahead.pieces.get(piece), names) }
}

fn Model.expect_share_of_runs(self, chance: Chance?, names: [Text]) {
  users = @world.runs.count(run => Level.all.any(level => @uses_any(run, level, names)))
  expect chance is some(given) and 0 <= given - share(users, @world.runs.size) <= rounding
}

// The generated runs come from anywhere, on any hardware, so here the routes don't settle it all.
test "spare time has the plain model's chances where players visit several next screens" (
  sample: World,
  players: List<Player>,
) {
  var world = World { ..sample, hub: 120, cave: sample.cave else 0, boss: each(0, sample.hub) }
  world.runs.append(players.map(player => player.run()))
  world.add_idle_run(:b2, :hub)
  world.borrow_from_all()

  state = world.state()
  Model { world }.check_spare_time(:hub, plan(state, "hub", "low"), state)
}

// ## Effort

test "when the effort runs out, it's the less likely next screens that are left out" {
  var state = state_after(Level.all.map(level => "SCREEN {level} 0"))
  for session, level in ["boss", "cave", "cave"] {
    send_all(edit state, [
      "ENTER b1 low s{session} 1 hub",
      "ENTER b1 low s{session} 2 {level}",
      "USE b1 low s{session} {level} {level}.sky - 9 -",
    ])
  }

  // Each screen takes 3: one for its row, and two for the variant's own time. A pin takes 1 more.
  (is_pinned, max_effort, expected) = each(
    (false, 0, ""),
    (false, 1, "cave.sky"),
    (false, 3, "cave.sky"),
    (false, 4, "cave.sky boss.sky"),
    (true, 4, "cave.sky"),
    (true, 5, "cave.sky boss.sky"),
  )
  if is_pinned { send_all(edit state, ["PIN cave boss.sky"]) }

  planner = Planner(state, "b1", "low")
  ahead = planner.look_ahead("hub", max_effort).demand
  shaders = ahead.variants.map((variant, _) => planner.catalog.groups[variant].variant.shader[..])
  expect shaders.join(" ") == expected
}
