// Generated playtests and declarations, for plans.tests.
import ./helpers { state_after }
import ./state { State }

// There are few of everything, so that reports often overlap.
pub type Build = b0 | b1 | b2
pub type Print = first | second
pub type Level = hub | yard | cave | boss
pub type Shader = rock | water
pub type Time = Int where 0 <= it <= 30
pub type Allowance = Int where 0 <= it <= 120

// A shared piece is used if it has a time.
pub data Use { shader: Shader, fog: Bool, debug: Bool, own_time: Time, pieces: [Time?; 2] }
pub data Stay { level: Level, first_uses: List<Use> }

// What's in `timed` is sent with TIME, before the run enters a level.
pub data Run { build: Build, is_low_end: Bool, timed: List<Use> = [], stays: List<Stay> }

// The hub always has a screen, and the yard never does. The current build is b2.
pub data World {
  runs: List<Run>,
  hub: Allowance,
  cave: Allowance?,
  boss: Allowance?,
  ignores_water_debug: Bool,
  borrows_from: [Bool; 2],  // by build
  prefers_b1: Bool,
  fingerprints: [[Print?; 2]; 3],  // by build and shader
  pins: [[Bool; 2]; 4],            // by level and shader
}

pub fn World.lenders(self) -> List<Build> {
  order: List<Build> = if @prefers_b1 { [:b1, :b0] } else { [:b0, :b1] }
  order.filter(build => @borrows_from[Int(build)])
}

pub fn World.builds(self) -> List<Build> { [Build.b2] + @lenders() }

pub fn World.fingerprint(self, build: Build, shader: Shader) -> Print? {
  @fingerprints[Int(build)][Int(shader)]
}

pub fn World.allowance(self, level: Level) -> Allowance? {
  match level {
    :hub => @hub
    :yard => none
    :cave => @cave
    :boss => @boss
  }
}

// Only a level with a screen can have any.
pub fn World.pinned_to(self, level: Level) -> List<Shader> {
  Shader.all.filter(shader => @allowance(level) is not none and @pins[Int(level)][Int(shader)])
}

pub fn World.without_pins(self) -> World { World { ..self, pins: [[false; 2]; 4] } }

// ## Playing a world

fn list_of(items: [Text]) -> Text {
  if items.is_empty() { "-" } else { items.join(",") }
}

// The words of a report, from its shader on.
fn Use.words(self) -> Text {
  var pieces = List<Text>()
  for i, time in @pieces {
    if time is some(micros) { pieces.push("p{i}={micros}") }
  }

  "{@shader} fog={@fog},debug={@debug} {@own_time} {list_of(pieces)}"
}

pub fn World.state(self) -> State {
  var lines: List<Text> = ["BUILD b2"]
  for level in Level.all {
    if @allowance(level) is some(allowance) { lines.push("SCREEN {level} {allowance}") }
    for shader in @pinned_to(level) { lines.push("PIN {level} {shader}") }
  }

  if @ignores_water_debug { lines.push("IGNORE water debug") }

  lines.push("BORROW b2 {list_of(@lenders().map(build => "{build}"))}")
  lines.push("BORROW b1 b0")
  for build in Build.all {
    for shader in Shader.all {
      lines.push("SHADER {build} {shader} {@fingerprint(build, shader)?.name else "-"}")
    }
  }

  for number, run in @runs {
    session = "{run.build} {if run.is_low_end { "low" } else { "high" }} s{number}"
    for used in run.timed { lines.push("TIME {session} {used.words()}") }
    for step, stay in run.stays {
      lines.push("ENTER {session} {step + 1} {stay.level}")
      for used in stay.first_uses { lines.push("USE {session} {stay.level} {used.words()}") }
    }
  }

  state_after(lines)
}

// ## Shaping a world for a test

// A session that enters one level, and uses nothing.
fn idle_run(build: Build, level: Level) -> Run {
  Run { build, is_low_end: true, stays: [Stay { level, first_uses: [] }] }
}

// A build has no plan without a session on low-end hardware, and a generated world may have none.
pub fn World.add_idle_run(edit self, build: Build, level: Level) {
  @runs.push(idle_run(build, level))
}

pub fn World.start_all_in_hub(edit self) {
  for edit run in @runs {
    run.is_low_end = true
    run.stays.insert(0, Stay { level: :hub, first_uses: [] })
  }
}

pub fn World.play_only_b2(edit self) {
  for edit run in @runs { run.build = :b2 }
}

// Generated builds seldom agree on a fingerprint, so here rock is unchanged.
pub fn World.borrow_from_all(edit self) {
  @borrows_from = [true, true]
  for edit prints in @fingerprints { prints[Int(Shader.rock)] = :first }
}

// The hub is the only screen, and every session gets to every level. Each level in turn also has a
// crowd, of sessions that enter no other, so a session is worth less there.
pub fn World.with_uneven_levels(self) -> World {
  var world = World { ..self, cave: none, boss: none }
  world.start_all_in_hub()
  world.add_idle_run(:b2, :hub)
  world.play_only_b2()
  for edit run in world.runs {
    run.stays.append(Level.all.map(level => Stay { level, first_uses: [] }))
  }

  world.runs.grow_by(9, idle_run(:b2, each(Level.all)))
  world
}

// From the hub through one of its two next screens, perhaps on to the yard that's behind both, and
// back.
pub data Trip { is_to_boss: Bool, at_screen: List<Use>, in_yard: List<Use>? }
pub data Player { build: Build, trips: List<Trip> }

pub fn Player.run(self) -> Run {
  hub = Stay { level: :hub, first_uses: [] }
  var stays: List<Stay> = [hub]
  for trip in @trips {
    stays.push(Stay {
      level: if trip.is_to_boss { :boss } else { :cave },
      first_uses: trip.at_screen,
    })

    if trip.in_yard is some(first_uses) { stays.push(Stay { level: :yard, first_uses }) }
    stays.push(hub)
  }

  Run { build: @build, is_low_end: true, stays }
}

// ## Mistakes

// There's a case for each declaration that's kept in a table.
pub type Mistake =
  | screen(Level, Allowance)
  | pin(Level, Shader)
  | ignore(Shader)
  | fingerprint(Build, Shader)
  | borrow

// The lines that make a mistake, and those that put back what the world had declared.
pub fn World.lines_for(self, mistake: Mistake) -> (List<Text>, List<Text>) {
  match mistake {
    :screen(level, allowance) => {
      declared = @allowance(level).map(time => "{time}") else "-"
      (["SCREEN {level} {allowance}"], ["SCREEN {level} {declared}"])
    }
    :pin(level, shader) => {
      (screen, restored) = @lines_for(:screen(level, 0))
      pin = if @pinned_to(level).has(shader) { "PIN" } else { "UNPIN" }
      (screen + ["PIN {level} {shader}"], ["{pin} {level} {shader}"] + restored)
    }
    :ignore(shader) => (["IGNORE {shader} fog"], ["HEED {shader} fog"])
    :fingerprint(build, shader) => {
      declared = @fingerprint(build, shader)?.name else "-"
      (["SHADER {build} {shader} wrong"], ["SHADER {build} {shader} {declared}"])
    }
    :borrow => (["BORROW b2 b1"], ["BORROW b2 {list_of(@lenders().map(build => "{build}"))}"])
  }
}
