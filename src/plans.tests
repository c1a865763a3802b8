// Plays generated playtests, and checks each plan against a plain list of what was reported.
import ./commands
import ./helpers { send_all, state_after }

// There are few of everything, so that reports often overlap.
type Build = b0 | b1 | b2
type Print = first | second
type Level = hub | yard | cave | boss
type Shader = rock | water
type Time = Int where 0 <= it <= 30
type Allowance = Int where 0 <= it <= 120

// A shared piece is used if it has a time.
data Use { shader: Shader, fog: Bool, debug: Bool, own_time: Time, pieces: [Time?; 2] }
data Stay { level: Level, first_uses: List<Use> }

// What's in `timed` is sent with TIME, before the run enters a level.
data Run { build: Build, is_low_end: Bool, timed: List<Use> = [], stays: List<Stay> }

// The hub always has a screen, and the yard never does. The current build is b2.
data World {
  runs: List<Run>,
  hub: Allowance,
  cave: Allowance?,
  boss: Allowance?,
  ignores_water_debug: Bool,
  borrows_from: [Bool; 2],  // by build
  prefers_b1: Bool,
  fingerprints: [[Print?; 2]; 3],  // by build and shader
  pins: [[Bool; 2]; 4],            // by level and shader
}

fn World.lenders(self) -> List<Build> {
  order: List<Build> = if @prefers_b1 { [:b1, :b0] } else { [:b0, :b1] }
  order.filter(build => @borrows_from[Int(build)])
}

fn World.builds(self) -> List<Build> { [Build.b2] + @lenders() }

fn World.fingerprint(self, build: Build, shader: Shader) -> Print? {
  @fingerprints[Int(build)][Int(shader)]
}

fn World.allowance(self, level: Level) -> Allowance? {
  match level {
    :hub => @hub
    :yard => none
    :cave => @cave
    :boss => @boss
  }
}

// Only a level with a screen can have any.
fn World.pinned_to(self, level: Level) -> List<Shader> {
  Shader.all.filter(shader => @allowance(level) is not none and @pins[Int(level)][Int(shader)])
}

fn World.without_pins(self) -> World { World { ..self, pins: [[false; 2]; 4] } }

fn list_of(items: [Text]) -> Text {
  if items.is_empty() { "-" } else { items.join(",") }
}

// The words of a report, from its shader on.
fn Use.words(self) -> Text {
  var pieces = List<Text>()
  for i, time in @pieces {
    if time is some(micros) { pieces.push("p{i}={micros}") }
  }

  "{@shader} fog={@fog},debug={@debug} {@own_time} {list_of(pieces)}"
}

fn World.state(self) -> State {
  var lines: List<Text> = ["BUILD b2"]
  for level in Level.all {
    if @allowance(level) is some(allowance) { lines.push("SCREEN {level} {allowance}") }
    for shader in @pinned_to(level) { lines.push("PIN {level} {shader}") }
  }

  if @ignores_water_debug { lines.push("IGNORE water debug") }

  lines.push("BORROW b2 {list_of(@lenders().map(build => "{build}"))}")
  lines.push("BORROW b1 b0")
  for build in Build.all {
    for shader in Shader.all {
      lines.push("SHADER {build} {shader} {@fingerprint(build, shader)?.name else "-"}")
    }
  }

  for number, run in @runs {
    session = "{run.build} {if run.is_low_end { "low" } else { "high" }} s{number}"
    for used in run.timed { lines.push("TIME {session} {used.words()}") }
    for step, stay in run.stays {
      lines.push("ENTER {session} {step + 1} {stay.level}")
      for used in stay.first_uses { lines.push("USE {session} {stay.level} {used.words()}") }
    }
  }

  state_after(lines)
}

fn World.name_of(self, used: Use) -> Text {
  if @ignores_water_debug and used.shader is :water { return "water fog={used.fog}" }
  "{used.shader} debug={used.debug},fog={used.fog}"
}

// ## Borrowing

fn Run.reports(self) -> List<Use> { @timed + @stays.flat_map(stay => copy stay.first_uses) }

fn World.low_end_runs(self, build: Build) -> List<Run> {
  @runs.filter(run => run.build == build and run.is_low_end)
}

fn World.reports_of(self, build: Build) -> List<Use> {
  @low_end_runs(build).flat_map(run => run.reports())
}

fn World.is_unchanged(self, lender: Build, shader: Shader) -> Bool {
  @fingerprint(lender, shader) is not none
    and @fingerprint(lender, shader) == @fingerprint(:b2, shader)
}

fn World.is_gone(self, shader: Shader) -> Bool {
  @fingerprint(:b2, shader) is none and not @reports_of(:b2).any(used => used.shader == shader)
}

// The reports whose variants are in the current build's plans.
fn World.reports(self) -> List<Use> {
  @builds().flat_map(build => @reports_of(build)).filter(used => not @is_gone(used.shader))
}

// Those of a build's reports whose pieces and timings count too.
fn World.costed_reports(self, build: Build) -> List<Use> {
  @reports_of(build).filter(used => build is :b2 or @is_unchanged(build, used.shader))
}

// What was seen to be used in these levels, on low-end hardware.
fn World.uses_in(self, levels: [Level]) -> List<Use> {
  @runs
    .filter(run => @builds().has(run.build) and run.is_low_end)
    .flat_map(run => run.stays.filter(stay => levels.has(stay.level)))
    .flat_map(stay => stay.first_uses.filter(used => not @is_gone(used.shader)))
}

// ## Chances

// A fraction in millionths, rounded up.
fn share(count: Int, total: Int) -> Int { (count * 1_000_000 + total - 1) / total }

fn both(a: Int, b: Int) -> Int { (a * b + 999_999) / 1_000_000 }

// The percentage that a line shows.
fn shown(chance: Int) -> F64 {
  (F64(chance) / 10_000.0).to_fixed(2).to_float() else panic("it's a number")
}

// Each level's part of a chance is rounded up three times, by less than a millionth.
const rounding = 3 * Level.all.size

// Whether a run entered `level` after `screen`, with no other screen between them.
fn World.goes_on(self, run: Run, screen: Level, level: Level) -> Bool {
  any to in 0..run.stays.size {
    run.stays[to].level == level and any from in 0..to {
      run.stays[from].level == screen
        and run.stays[from + 1..to].all(stay => @allowance(stay.level) is none)
    }
  }
}

// The numbers of the runs that got to a level from a screen, on any hardware.
fn World.travelers(self, screen: Level, level: Level) -> List<Int> {
  List.filled_by(@runs.size, number => number).filter(number => {
    run = @runs[number]
    saw = @builds().has(run.build) and run.stays.any(stay => stay.level == screen)
    saw and (level == screen or @goes_on(run, screen, level))
  })
}

// The chance of getting to a level from a screen.
fn World.reach(self, screen: Level, level: Level) -> Int {
  if level == screen { return 1_000_000 }
  saw = @travelers(screen, screen).size
  if saw == 0 { 0 } else { share(@travelers(screen, level).size, saw) }
}

// The screen's own level comes first, and then the likeliest.
fn World.levels_from(self, screen: Level) -> List<Level> {
  streamed = Level.all.filter(level => @allowance(level) is none and @reach(screen, level) > 0)
  [screen] + streamed.sorted_by(level => (-@reach(screen, level), level.name))
}

fn World.screens_after(self, screen: Level) -> List<Level> {
  Level.all.filter(level => {
    level != screen and @allowance(level) is not none and @reach(screen, level) > 0
  })
}

fn World.visitors(self, level: Level) -> List<Run> {
  @runs.filter(run => {
    @builds().has(run.build) and run.is_low_end and run.stays.any(stay => stay.level == level)
  })
}

fn World.uses_any(self, run: Run, level: Level, names: [Text]) -> Bool {
  run.stays.any(stay => {
    stay.level == level and stay.first_uses.any(used => names.has(@name_of(used)))
  })
}

// A level's chance, before rounding, divided by its sessions. It's one division, so ties are exact.
fn World.worth(self, screen: Level, level: Level) -> F64 {
  F64(@travelers(screen, level).size) / F64(@travelers(screen, screen).size * @visitors(level).size)
}

// The chance that a player at a screen goes on to use any of these merged variants in a level, and
// in none where they're worth more.
fn World.chance_in(self, screen: Level, level: Level, names: [Text]) -> Int {
  // The sort is stable, so a tie goes to the first that's listed.
  by_worth = @levels_from(screen)
    .filter(it => not @visitors(it).is_empty())
    .map(it => (it, @worth(screen, it)))
    .sorted_by(((_, worth)) => -worth)
    .map(((it, _)) => it)

  visitors = @visitors(level)
  users = visitors.count(run => by_worth.first_where(it => @uses_any(run, it, names)) == level)
  if users == 0 { 0 } else { both(@reach(screen, level), share(users, visitors.size)) }
}

fn World.chance(self, screen: Level, names: [Text]) -> Int {
  min(@levels_from(screen).sum(level => @chance_in(screen, level, names)), 1_000_000)
}

// The screen's players who share the chance of getting to a level through a next screen.
fn World.sharers(self, screen: Level, next: Level, level: Level) -> List<Int> {
  onward = @travelers(next, level)
  went = @travelers(screen, next).filter(number => onward.has(number))
  if went.is_empty() { @travelers(screen, next) } else { went }
}

fn World.exact_reach(self, screen: Level, level: Level) -> F64 {
  F64(@travelers(screen, level).size) / F64(@travelers(screen, screen).size)
}

// The chance of getting to a level through any of these next screens.
fn World.reach_through(self, screen: Level, next_screens: [Level], level: Level) -> F64 {
  var most = List.filled(@runs.size, 0.0)  // that each player is worth, through any one of them
  for next in next_screens.filter(next => @levels_from(next).has(level)) {
    sharers = @sharers(screen, next, level)
    chance = @exact_reach(screen, next) * @exact_reach(next, level)
    for number in sharers { most[number] = max(most[number], chance / F64(sharers.size)) }
  }

  most.sum()
}

// The chance of a merged variant that these next screens leave, with each player counted once.
fn World.chance_through(self, screen: Level, next_screens: [Level], name: Text) -> Int {
  worths = Level.all.map(level => {
    @reach_through(screen, next_screens, level) / F64(@visitors(level).size)
  })

  total = @runs.filter(run => @builds().has(run.build) and run.is_low_end).sum(run => {
    var most = 0.0
    for level in Level.all.filter(level => @uses_any(run, level, [name])) {
      most = max(most, worths[Int(level)])
    }

    most
  })

  // It's rounded up, but not for the error in a float.
  rounded = (total * 1e6 - 1e-6).ceil().to_int() else panic("it's a chance")
  players = Set.of(next_screens.flat_map(next => @travelers(screen, next)))
  min(rounded, share(players.size, @travelers(screen, screen).size))
}

// ## Times

// Something to compile, and the merged variants that need it.
data Job { time: Int, users: List<Text> }

// What a piece or a reported variant is charged, given the time that each report has for it.
fn World.charge(self, time_in: fn(Use) -> Time?) -> Int {
  by_build = @builds()
    .filter(build => @costed_reports(build).any(used => time_in(used) is not none))
    .map(build => {
      @low_end_runs(build)
        .map(run => run.reports().filter_map(used => time_in(used)).filter(time => time > 0))
        .filter(times => not times.is_empty())
    })

  sent = by_build.first_where(sessions => sessions.size >= 3)
    else by_build.first_where(sessions => sessions.size >= 1)
    else return 0
  sample = sent.first_items(9).map(times => times[0]).sorted()
  usual = sample[sample.size / 2]
  later = sent[sample.size..].flat_map(times => copy times)
  (sample + later).filter(time => time <= 2 * usual).max() else panic("the usual time is no freak")
}

fn Use.is_same_variant(self, other: Use) -> Bool {
  (@shader, @fog, @debug) == (other.shader, other.fog, other.debug)
}

fn one_for_each_variant(reports: [Use]) -> List<Use> {
  Map.of(reports, used => ((used.shader, used.fog, used.debug), used)).values()
}

// There's a job for each merged variant's own time, and one for each shared piece.
fn World.jobs(self) -> List<Job> {
  var jobs = Map<Text, Job>()
  costed = @builds().flat_map(build => @costed_reports(build))
  for used in one_for_each_variant(@reports()) {
    name = @name_of(used)
    own_time = @charge(other => if other.is_same_variant(used) { other.own_time } else { none })
    var parts: List<(Text, Int)> = [(name, own_time)]
    for i in 0..used.pieces.size {
      if costed.any(other => other.is_same_variant(used) and other.pieces[i] is not none) {
        parts.push(("p{i}", @charge(other => other.pieces[i])))
      }
    }

    for (key, time) in parts {
      edit job = jobs.get_or_insert(key, Job { time: 0, users: [] })
      job.time = max(job.time, time)
      _ = job.users.push_unique(name)
    }
  }

  jobs.values()
}

// How long it takes to compile these merged variants, at the times that they're charged.
fn time_for(jobs: [Job], names: [Text]) -> Int {
  jobs.sum(job => if job.users.any(user => names.has(user)) { job.time } else { 0 })
}

fn count_untimed(jobs: [Job], name: Str) -> Int {
  jobs.count(job => job.time == 0 and job.users.has(name))
}

fn World.stutter_after(self, screen: Level, listed: [Text]) -> Int {
  unpaid = @jobs().filter(job => not job.users.any(user => listed.has(user)))
  (unpaid.sum(job => job.time * @chance(screen, job.users)) + 500_000) / 1_000_000
}

// ## Checks

fn names_of(entries: [Entry]) -> List<Text> { entries.map(entry => entry.variant.text()) }

fn World.needed_from(self, screen: Level) -> Set<Text> {
  Set.of(@uses_in(@levels_from(screen)).map(used => @name_of(used)))
}

// The merged variants of the shaders that are pinned to a screen, in byte order.
fn World.pinned_variants(self, screen: Level) -> List<Text> {
  pinned = @reports().filter(used => @pinned_to(screen).has(used.shader))
  Set.of(pinned.map(used => @name_of(used))).keys().sorted()
}

fn World.check_times(self, screen: Level, made: Plan) {
  (listed, left, jobs) = (names_of(made.prepare), names_of(made.stutters), @jobs())
  expect Set.of(listed + left).size == listed.size + left.size
  expect listed.all(name => jobs.any(job => job.users.has(name)))

  expect made.allowance == @allowance(screen)
  expect made.loading_time == time_for(jobs, listed) and made.loading_time <= made.allowance
  expect made.prepare.sum(entry => entry.time) == made.loading_time
  for at, entry in made.prepare {
    expect entry.time == time_for(jobs, listed[..at + 1]) - time_for(jobs, listed[..at])
    expect entry.untimed == 0 and count_untimed(jobs, listed[at]) == 0
  }

  wanted = @needed_from(screen).union(Set.of(@pinned_variants(screen)))
  expect Set.of(left) == wanted.difference(Set.of(listed))
  for entry in made.stutters {
    with_it = time_for(jobs, listed + [entry.variant.text()])
    expect entry.time == with_it - made.loading_time
    expect entry.untimed == count_untimed(jobs, entry.variant.text())
    expect entry.untimed > 0 or with_it > made.allowance
  }

  expect 0 <= made.stutter_after <= made.stutter_before
  expect if left.is_empty() { made.stutter_after == 0 } else { true }
}

fn World.check_borrowing(self, made: Plan) {
  expect made.borrowed == @lenders().map(lender => {
    shaders = Shader.all.filter(shader => @reports_of(lender).any(used => used.shader == shader))
    unchanged = shaders.count(shader => @is_unchanged(lender, shader))
    gone = shaders.count(shader => @is_gone(shader))
    Borrowed { lender: lender.name, unchanged, changed: shaders.size - unchanged - gone, gone }
  })

  reported = one_for_each_variant(@reports()).map(used => @name_of(used))
  for entry in made.prepare + made.stutters {
    expect entry.merged == reported.count(name => name == entry.variant.text())
  }

  costed = @builds().flat_map(build => @costed_reports(build)).map(used => @name_of(used))
  expect names_of(made.prepare).all(name => costed.has(name))
}

fn World.check_routes(self, screen: Level, made: Plan) {
  expect made.levels.map(it => "{it.reach.level} {it.reach.chance} {it.sessions}").sorted()
    == @levels_from(screen).map(it => "{it} {@reach(screen, it)} {@visitors(it).size}").sorted()
  expect made.next_screens.map(it => "{it.level} {it.chance}").sorted()
    == @screens_after(screen).map(it => "{it} {@reach(screen, it)}").sorted()
  expect made.next_screens.map(it => -it.chance).is_sorted()
}

fn World.check_chances(self, screen: Level, made: Plan) {
  needed = @needed_from(screen)
  for entry in made.prepare + made.stutters {
    name = entry.variant.text()
    if not needed.has(name) { continue }

    expect entry.chance == @chance(screen, [name])
    likeliest = @levels_from(screen).sorted_by(level => -@chance_in(screen, level, [name]))[0]
    expect entry.level == likeliest.name
  }

  expect made.stutters.map(entry => -entry.time * entry.chance).is_sorted()
  expect made.stutter_before == @stutter_after(screen, [])
  expect made.stutter_after == @stutter_after(screen, names_of(made.prepare))
}

// The list starts with the pinned shaders' variants, likeliest first, but for those that are
// untimed or would overrun the allowance. The rest of it has none of them. Those that are left out
// are stutters, and come last if the screen's levels don't use them.
fn World.check_pins(self, screen: Level, made: Plan) {
  (wanted, needed, jobs) = (@pinned_variants(screen), @needed_from(screen), @jobs())
  var first = List<Text>()
  for name in wanted.sorted_by(name => -shown(@chance(screen, [name]))) {
    if count_untimed(jobs, name) == 0 and time_for(jobs, first + [name]) <= made.allowance {
      first.push(name)
    }
  }

  expect names_of(made.prepare.first_items(first.size)) == first
  for at, entry in made.prepare { expect entry.is_pinned == (at < first.size) }
  for entry in made.prepare + made.stutters {
    expect entry.is_pinned == wanted.has(entry.variant.text())
    if entry.is_pinned and not needed.has(entry.variant.text()) {
      expect entry.chance == 0 and entry.level == screen.name
    }
  }

  last = wanted.filter(name => not first.has(name) and not needed.has(name))
  expect names_of(made.stutters.last_items(last.size)) == last
}

// What isn't pinned or for a screen's own levels comes last, and would stutter in a next screen's
// plan. No other such stutter is timed and would fit.
fn World.check_spare_time(self, screen: Level, made: Plan, state: State) {
  var ahead = Map<Text, Int>(), left_by = Map<Text, List<Level>>()
  for next in @screens_after(screen) {
    for entry in plan(state, next.name, "low").stutters {
      if not @needed_from(next).has(entry.variant.text()) { continue }
      ahead[entry.variant.text()] = both(@reach(screen, next), entry.chance)
      left_by.get_or_insert(entry.variant.text(), []).push(next)
    }
  }

  for name, next_screens in left_by {
    if next_screens.size > 1 { ahead[name] = @chance_through(screen, next_screens, name) }
  }

  (listed, needed) = (names_of(made.prepare), @needed_from(screen))
  for_itself = made.prepare.count(entry => entry.is_pinned or needed.has(entry.variant.text()))
  for entry in made.prepare[for_itself..] {
    expect not needed.has(entry.variant.text())
    expect ahead.get(entry.variant.text()) == entry.chance
  }

  for name, _ in ahead {
    if count_untimed(@jobs(), name) > 0 { continue }
    expect listed.has(name) or time_for(@jobs(), listed + [name]) > made.allowance
  }
}

fn check_plans(take world: World) {
  world.add_idle_run(:b2, :cave)
  check_each_screen(world.without_pins())
  check_each_screen(world)
}

fn check_each_screen(world: World) {
  state = world.state()
  for screen in Level.all.filter(level => world.allowance(level) is not none) {
    made = plan(state, screen.name, "low")
    world.check_times(screen, made)
    world.check_borrowing(made)
    world.check_routes(screen, made)
    world.check_chances(screen, made)
    world.check_pins(screen, made)
    world.check_spare_time(screen, made, state)
  }
}

// A session that enters one level, and uses nothing.
fn idle_run(build: Build, level: Level) -> Run {
  Run { build, is_low_end: true, stays: [Stay { level, first_uses: [] }] }
}

// A build has no plan without a session on low-end hardware, and a generated world may have none.
fn World.add_idle_run(edit self, build: Build, level: Level) { @runs.push(idle_run(build, level)) }

fn World.start_all_in_hub(edit self) {
  for edit run in @runs {
    run.is_low_end = true
    run.stays.insert(0, Stay { level: :hub, first_uses: [] })
  }
}

fn World.play_only_b2(edit self) {
  for edit run in @runs { run.build = :b2 }
}

// Generated builds seldom agree on a fingerprint, so here rock is unchanged.
fn World.borrow_from_all(edit self) {
  @borrows_from = [true, true]
  for edit prints in @fingerprints { prints[Int(Shader.rock)] = :first }
}

test "each screen's plan has the times, routes, chances and stutters of a plain model" (
  world: World,
) {
  check_plans(world)

  // Generated runs are mostly on other builds or hardware, or never see the hub.
  var busy = copy world
  busy.start_all_in_hub()
  busy.play_only_b2()
  check_plans(busy)
}

test "a plan that borrows from every other build agrees with the plain model" (sample: World) {
  var world = copy sample
  world.start_all_in_hub()
  world.borrow_from_all()
  check_plans(world)
}

test "a plan whose levels differ in what a session is worth agrees with the plain model" (
  sample: World,
) {
  check_each_screen(sample.with_uneven_levels())
}

test "once borrowing is taken back, each build's plans are as if nothing had been borrowed" (
  sample: World,
) {
  var world = copy sample
  world.start_all_in_hub()
  for build in Build.all { world.add_idle_run(build, :hub) }

  var never_borrowed =
    World { ..world, borrows_from: [false, false], fingerprints: [[none; 2]; 3] }.state()
  world.borrow_from_all()
  var taken_back = world.state()
  for build in Build.all {
    lines: List<Text> = ["BORROW {build} -", "BUILD {build}"]
    send_all(edit never_borrowed, lines)
    send_all(edit taken_back, lines)
    expect commands.answer(taken_back, :plan("hub", "low"))
      == commands.answer(never_borrowed, :plan("hub", "low"))
  }
}

test "once pins are taken back, the plans are as if there had been none" (sample: World) {
  var world = copy sample
  world.start_all_in_hub()
  world.add_idle_run(:b2, :hub)
  world.borrow_from_all()

  screens = Level.all.filter(level => world.allowance(level) is not none)
  never_pinned = world.without_pins().state()
  var taken_back = world.state()
  for screen in screens {
    send_all(edit taken_back, world.pinned_to(screen).map(shader => "UNPIN {screen} {shader}"))
  }

  expect commands.answer(taken_back, :status) == commands.answer(never_pinned, :status)
  for screen in screens {
    expect commands.answer(taken_back, :plan(screen.name, "low"))
      == commands.answer(never_pinned, :plan(screen.name, "low"))
  }
}

// There's a case for each declaration that's kept in a table.
type Mistake =
  | screen(Level, Allowance)
  | pin(Level, Shader)
  | ignore(Shader)
  | fingerprint(Build, Shader)
  | borrow

// The lines that make a mistake, and those that put back what the world had declared.
fn World.lines_for(self, mistake: Mistake) -> (List<Text>, List<Text>) {
  match mistake {
    :screen(level, allowance) => {
      declared = @allowance(level).map(time => "{time}") else "-"
      (["SCREEN {level} {allowance}"], ["SCREEN {level} {declared}"])
    }
    :pin(level, shader) => {
      (screen, restored) = @lines_for(:screen(level, 0))
      pin = if @pinned_to(level).has(shader) { "PIN" } else { "UNPIN" }
      (screen + ["PIN {level} {shader}"], ["{pin} {level} {shader}"] + restored)
    }
    :ignore(shader) => (["IGNORE {shader} fog"], ["HEED {shader} fog"])
    :fingerprint(build, shader) => {
      declared = @fingerprint(build, shader)?.name else "-"
      (["SHADER {build} {shader} wrong"], ["SHADER {build} {shader} {declared}"])
    }
    :borrow => (["BORROW b2 b1"], ["BORROW b2 {list_of(@lenders().map(build => "{build}"))}"])
  }
}

fn answers_of(state: State) -> List<Text> {
  plans = Level.all.map(level => {
    commands.answer(state, :plan(level.name, "low")) catch reason { "ERR {reason.name}" }
  })

  [commands.answer(state, :status)] + plans
}

test "any mistaken declaration can be taken back, and leaves no trace in a reply" (
  sample: World,
  mistake: Mistake,
) {
  var world = copy sample
  world.start_all_in_hub()

  var state = world.state()
  before = answers_of(state)
  (made, taken_back) = world.lines_for(mistake)
  send_all(edit state, made + taken_back)
  expect answers_of(state) == before
}

// If the hub is the only screen and every session starts there, a plan has nothing to estimate. Its
// figures are then plain averages over the sessions, however their first uses fall into levels.
test "a plan for whole sessions expects the stutter that those sessions had" (sample: World) {
  var world = World { ..sample, cave: none, boss: none }
  world.start_all_in_hub()
  world.add_idle_run(:b2, :hub)
  if each(false, true) { world.borrow_from_all() } else { world.play_only_b2() }

  made = plan(world.state(), "hub", "low")
  (listed, jobs) = (names_of(made.prepare), world.jobs())
  sessions = world.runs.map(run => {
    run.stays.flat_map(stay => stay.first_uses.map(used => world.name_of(used)))
  })

  for entry in made.prepare + made.stutters {
    users = sessions.count(names => names.has(entry.variant.text()))
    expect 0 <= entry.chance - share(users, sessions.size) <= rounding
  }

  stalls_before = sessions.sum(names => time_for(jobs, names))
  stalls_after = sessions.sum(names => time_for(jobs, listed + names) - made.loading_time)
  expect made.stutter_before - stalls_before / sessions.size is 0 | 1
  expect made.stutter_after - stalls_after / sessions.size is 0 | 1
}

// ## What has to hold however players are counted

// The hub is the only screen, and every session gets to every level. Each level in turn also has a
// crowd, of sessions that enter no other, so a session is worth less there.
fn World.with_uneven_levels(self) -> World {
  var world = World { ..self, cave: none, boss: none }
  world.start_all_in_hub()
  world.add_idle_run(:b2, :hub)
  world.play_only_b2()
  for edit run in world.runs {
    run.stays.append(Level.all.map(level => Stay { level, first_uses: [] }))
  }

  world.runs.grow_by(9, idle_run(:b2, each(Level.all)))
  world
}

fn World.hub_plan(self) -> Plan { plan(@state(), "hub", "low") }

// For the variants of the hub's own levels, whether or not they're in its list.
fn World.hub_chances(self) -> Map<Text, Int> {
  made = @without_pins().hub_plan()
  Map.of(made.prepare + made.stutters, entry => (entry.variant.text(), Int(entry.chance)))
}

test "a plan expects at least as much stutter as any one of its stutters gives" (sample: World) {
  var world = sample.with_uneven_levels()

  // One lost stall is easily hidden among the others, unless it's a piece that dwarfs them.
  if each(false, true) {
    world.hub = 0
    for edit run in world.runs {
      for edit stay in run.stays {
        for edit used in stay.first_uses { used = Use { ..used, own_time: 1, pieces: [30, none] } }
      }
    }
  }

  made = world.hub_plan()
  for entry in made.stutters {
    expect made.stutter_after + 1 >= entry.time * entry.chance / certain
  }
}

test "a merged variant is at least as likely as each of its members" (sample: World) {
  apart = World { ..sample.with_uneven_levels(), ignores_water_debug: false }
  merged = World { ..apart, ignores_water_debug: true }
  (before, after) = (apart.hub_chances(), merged.hub_chances())
  for used in apart.uses_in(apart.levels_from(:hub)) {
    member = before.get(apart.name_of(used)) else panic("it's in the plan")
    expect after.get(merged.name_of(used)) is some(chance) and chance + rounding >= member
  }
}

test "a pinned variant never loses its room to a rarer one" (sample: World) {
  var world = sample.with_uneven_levels()
  world.pins[Int(Level.hub)] = [true, true]

  (made, jobs) = (world.hub_plan(), world.jobs())
  for left in made.stutters.filter(entry => entry.untimed == 0) {
    as_likely = made.prepare.filter(entry => shown(entry.chance) >= shown(left.chance))
    expect time_for(jobs, names_of(as_likely + [left])) > made.allowance
  }
}

test "no chance depends on what the levels are called" (sample: World) {
  world = sample.with_uneven_levels()
  var renamed = copy world
  for edit run in renamed.runs {
    for edit stay in run.stays {
      stay.level = match stay.level {
        :hub => :hub
        :yard => :boss
        :cave => :cave
        :boss => :yard
      }
    }
  }

  after = renamed.hub_chances()
  for name, before in world.hub_chances() {
    expect after.get(name) is some(chance) and (chance - before).abs() <= rounding
  }

  expect (renamed.hub_plan().stutter_before - world.hub_plan().stutter_before).abs() <= 1
}

// From the hub through one of its two next screens, perhaps on to the yard that's behind both, and
// back.
data Trip { is_to_boss: Bool, at_screen: List<Use>, in_yard: List<Use>? }
data Player { build: Build, trips: List<Trip> }

fn Player.run(self) -> Run {
  hub = Stay { level: :hub, first_uses: [] }
  var stays: List<Stay> = [hub]
  for trip in @trips {
    stays.push(Stay {
      level: if trip.is_to_boss { :boss } else { :cave },
      first_uses: trip.at_screen,
    })

    if trip.in_yard is some(first_uses) { stays.push(Stay { level: :yard, first_uses }) }
    stays.push(hub)
  }

  Run { build: @build, is_low_end: true, stays }
}

// The next screens prepare nothing, and every session starts at the hub, so the routes settle every
// chance. A plan doesn't show its pieces' chances, so this asks `look_ahead`.
test "spare time goes by the share of whole sessions that needed each variant and piece" (
  sample: World,
  players: List<Player>,
) {
  var world = World { ..sample, runs: players.map(player => player.run()), cave: 0, boss: 0 }
  world.borrow_from_all()

  state = world.state()
  planner = Planner(state, "b2", "low")
  (catalog, ahead) = (planner.catalog, planner.look_ahead("hub", max_effort_ahead).demand)

  var users_of_piece = Map<Size, List<Text>>()
  for variant, group in catalog.groups {
    name = group.variant.text()
    world.expect_share_of_runs(ahead.variants.get(variant), [name])
    for piece in catalog.work.needs[variant] { users_of_piece.get_or_insert(piece, []).push(name) }
  }

  for piece, names in users_of_piece { world.expect_share_of_runs(ahead.pieces.get(piece), names) }
}

fn World.expect_share_of_runs(self, chance: Chance?, names: [Text]) {
  users = @runs.count(run => Level.all.any(level => @uses_any(run, level, names)))
  expect chance is some(given) and 0 <= given - share(users, @runs.size) <= rounding
}

// The generated runs come from anywhere, on any hardware, so here the routes don't settle it all.
test "spare time has the plain model's chances where players visit several next screens" (
  sample: World,
  players: List<Player>,
) {
  var world = World { ..sample, hub: 120, cave: sample.cave else 0, boss: each(0, sample.hub) }
  world.runs.append(players.map(player => player.run()))
  world.add_idle_run(:b2, :hub)
  world.borrow_from_all()

  state = world.state()
  world.check_spare_time(:hub, plan(state, "hub", "low"), state)
}

// ## Effort

test "when the effort runs out, it's the less likely next screens that are left out" {
  var state = state_after(Level.all.map(level => "SCREEN {level} 0"))
  for session, level in ["boss", "cave", "cave"] {
    send_all(edit state, [
      "ENTER b1 low s{session} 1 hub",
      "ENTER b1 low s{session} 2 {level}",
      "USE b1 low s{session} {level} {level}.sky - 9 -",
    ])
  }

  // Each screen takes 3: one for its row, and two for the variant's own time. A pin takes 1 more.
  (is_pinned, max_effort, expected) = each(
    (false, 0, ""),
    (false, 1, "cave.sky"),
    (false, 3, "cave.sky"),
    (false, 4, "cave.sky boss.sky"),
    (true, 4, "cave.sky"),
    (true, 5, "cave.sky boss.sky"),
  )
  if is_pinned { send_all(edit state, ["PIN cave boss.sky"]) }

  planner = Planner(state, "b1", "low")
  ahead = planner.look_ahead("hub", max_effort).demand
  shaders = ahead.variants.map((variant, _) => planner.catalog.groups[variant].variant.shader[..])
  expect shaders.join(" ") == expected
}
