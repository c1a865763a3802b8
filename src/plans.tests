// Plays generated playtests, and checks each plan against a plain list of what was reported.
import ./commands
import ./protocol

// There are few of everything, so that reports often overlap.
type Build = b1 | b2
type Level = hub | yard | cave
type Shader = rock | water
type Time = Int where 0 <= it <= 30
type Allowance = Int where 0 <= it <= 120

// A shared piece is used if it has a time.
data Use { shader: Shader, fog: Bool, debug: Bool, own_time: Time, pieces: [Time?; 2] }
data Stay { level: Level, first_uses: List<Use> }
data Run { build: Build, is_low_end: Bool, stays: List<Stay> }

// The hub always has a screen, and the yard never does.
data World { runs: List<Run>, hub: Allowance, cave: Allowance?, ignores_water_debug: Bool }

fn run_line(edit state: State, line: Str) {
  match protocol.parse(line) {
    :report(report) => state.playtests.record("lab", report)
    :declare(declaration) => commands.declare(edit state, declaration)
    else => panic("that isn't a write")
  }
}

fn World.state(self) -> State {
  var state = State {}
  for line in ["BUILD b2", "ENTER b2 low idle 1 cave"] { run_line(edit state, line) }
  run_line(edit state, "SCREEN hub {@hub}")
  if @cave is some(allowance) { run_line(edit state, "SCREEN cave {allowance}") }
  if @ignores_water_debug { run_line(edit state, "IGNORE water debug") }

  for number, run in @runs {
    session = "{run.build} {if run.is_low_end { "low" } else { "high" }} s{number}"
    for step, stay in run.stays {
      run_line(edit state, "ENTER {session} {step + 1} {stay.level}")
      for used in stay.first_uses {
        var pieces = List<Text>()
        for i, time in used.pieces {
          if time is some(micros) { pieces.push("p{i}={micros}") }
        }

        piece_list: Text = if pieces.is_empty() { "-" } else { pieces.join(",") }
        variant = "{used.shader} fog={used.fog},debug={used.debug}"
        run_line(edit state, "USE {session} {stay.level} {variant} {used.own_time} {piece_list}")
      }
    }
  }

  state
}

fn World.name_of(self, used: Use) -> Text {
  if @ignores_water_debug and used.shader is :water { return "water fog={used.fog}" }
  "{used.shader} debug={used.debug},fog={used.fog}"
}

// What the current build was seen to use in these levels, on low-end hardware.
fn World.uses_in(self, levels: [Level]) -> List<Use> {
  @runs
    .filter(run => run.build is :b2 and run.is_low_end)
    .flat_map(run => run.stays.filter(stay => levels.has(stay.level)))
    .flat_map(stay => copy stay.first_uses)
}

// The levels that any player of the current build got to from the hub, before another screen.
fn World.levels_from_hub(self) -> List<Level> {
  var levels: List<Level> = [:hub]
  for run in @runs.filter(run => run.build is :b2) {
    var is_after_hub = false
    for stay in run.stays {
      if stay.level is :hub { is_after_hub = true }
      if stay.level is :cave and @cave is not none { is_after_hub = false }
      if is_after_hub { _ = levels.push_unique(stay.level) }
    }
  }

  levels
}

// How long it takes to compile these merged variants, at the slowest times that were seen.
fn World.time_for(self, names: [Text]) -> Int {
  all = @uses_in(Level.all)
  var total = 0
  for name in names {
    total += all.filter(used => @name_of(used) == name).map(used => used.own_time).max()
      else panic("it isn't in the current build")
  }

  for i in 0..2 {
    if all.any(used => names.has(@name_of(used)) and used.pieces[i] is not none) {
      total += all.filter_map(used => used.pieces[i]).max() else panic("it was just found")
    }
  }

  total
}

fn check_plan(world: World) {
  made = plan(world.state(), "hub", "low")
  listed = made.prepare.map(entry => entry.variant.text())
  left = made.stutters.map(entry => entry.variant.text())
  expect Set.of(listed + left).size == listed.size + left.size

  expect made.loading_time == world.time_for(listed) and made.loading_time <= world.hub
  expect made.prepare.sum(entry => entry.time) == made.loading_time

  needed = world.uses_in(world.levels_from_hub()).map(used => world.name_of(used))
  expect Set.of(left) == Set.of(needed).difference(Set.of(listed))
  for entry in made.stutters {
    with_it = world.time_for(listed + [entry.variant.text()])
    expect entry.time == with_it - made.loading_time and with_it > world.hub
  }

  expect 0 <= made.stutter_after <= made.stutter_before
  expect if left.is_empty() { made.stutter_after == 0 } else { true }
}

test "a plan fits, is of the current build, hides no stutter and wastes no room" (world: World) {
  check_plan(world)

  // Generated runs are mostly on other builds or hardware, or never see the hub.
  var busy = copy world
  for edit run in busy.runs {
    (run.build, run.is_low_end) = (Build.b2, true)
    run.stays.insert(0, Stay { level: :hub, first_uses: [] })
  }

  check_plan(busy)
}
