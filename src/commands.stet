// Carries out requests on a State, and words the replies. Nothing here waits.
import ./borrowing { Rank }
import ./merging { Scope }
import ./plans { Entry, Plan }
import ./pool { Borrowed }
import ./protocol { Declaration, Query }
import ./rejection { Rejection }
import ./state { Ignored, Pin, Screen, State }
import ./units { Chance, Name }

pub fn declare(edit state: State, declaration: Declaration) {
  // Each of these is changed just as it was declared, and by nothing else.
  claim if succeeds and declaration is :build(build) {
    state.build == build
  } else {
    state.build == old state.build
  }

  claim every level: Name {
    if succeeds and declaration is :screen(declared, allowance) and declared == level {
      state.screens.row(level)?.allowance == allowance
    } else {
      state.screens.row(level) == (old state).screens.row(level)
    }
  }

  claim every scope: Scope, setting: Name {
    if succeeds and declaration == :ignore(scope, setting) {
      state.ignored.row((scope, setting)) is not none
    } else if succeeds and declaration == :heed(scope, setting) {
      state.ignored.row((scope, setting)) is none and state.ignored.row(("*", setting)) is none
    } else {
      state.ignored.row((scope, setting)) == (old state).ignored.row((scope, setting))
    }
  }

  claim every build: Name, shader: Name {
    if succeeds
        and declaration is :shader(of, named, fingerprint)
        and of == build
        and named == shader {
      state.borrowing.stored_fingerprint(build, shader) == fingerprint
    } else {
      state.borrowing.stored_fingerprint(build, shader)
        == (old state).borrowing.stored_fingerprint(build, shader)
    }
  }

  claim every build: Name, rank: Rank {
    if succeeds and declaration is :borrow(borrower, lenders) and borrower == build {
      state.borrowing.stored_lender(build, rank) == lenders.get(rank)
    } else {
      state.borrowing.stored_lender(build, rank) == (old state).borrowing.stored_lender(build, rank)
    }
  }

  claim every level: Name, shader: Name {
    if succeeds and declaration == :pin(level, shader) {
      state.is_pinned(level, shader)
    } else if succeeds and declaration == :unpin(level, shader) {
      not state.is_pinned(level, shader)
    } else {
      state.is_pinned(level, shader) == (old state).is_pinned(level, shader)
    }
  }

  claim if declaration is :pin(level, _) | :unpin(level, _) {
    succeeds == (state.screens.row(level) is not none)
  }

  claim if declaration is :screen(level, none) {
    fails == any shader: Name { state.is_pinned(level, shader) }
  }

  // **Borrowing, pins.** No declaration changes a report.
  claim identical(state.playtests, old state.playtests)

  match declaration {
    :build(build) => {
      if state.playtests.is_forgetting(build) { fail Rejection.forgetting }
      state.build = build
    }
    :screen(level, some(allowance)) => state.screens.put(level, Screen { allowance })
    :screen(level, none) => {
      if state.pins.count_under(level) > 0 { fail Rejection.pinned }
      state.screens.remove(level)
    }
    :ignore(scope, setting) => state.ignored.put((scope, setting), Ignored {})
    :heed(scope, setting) => {
      if scope != "*" and state.ignored.has(("*", setting)) { fail Rejection.ignored_everywhere }
      state.ignored.remove((scope, setting))
    }
    :shader(build, shader, fingerprint) => {
      if state.playtests.is_forgetting(build) { fail Rejection.forgetting }
      state.borrowing.set_fingerprint(build, shader, fingerprint)
    }
    :borrow(build, lenders) => {
      if ([build] + lenders).any(named => state.playtests.is_forgetting(named)) {
        fail Rejection.forgetting
      }

      state.borrowing.set_lenders(build, lenders)
    }
    :pin(level, shader) => {
      if not state.screens.has(level) { fail Rejection.no_screen }
      state.pins.put((level, shader), Pin {})
    }
    :unpin(level, shader) => {
      if not state.screens.has(level) { fail Rejection.no_screen }
      state.pins.remove((level, shader))
    }
  }
}

pub fn start_forgetting(edit state: State, build: Name) {
  if state.build == build { fail Rejection.current }
  state.playtests.start_forgetting(build)
}

// Removes up to `limit` of a build's rows, and returns true if the job is done.
pub fn forget_some(edit state: State, build: Name, limit: Size) -> Bool {
  claim result == not state.playtests.is_forgetting(build)
  claim state.borrowing.keeps_all_but(old state.borrowing, build)

  // Another client may have finished the job, and then any rows are new ones.
  if not state.playtests.is_forgetting(build) { return true }

  // The reports go last, since the build is released with the last of them.
  left = state.borrowing.forget_some(build, limit)
  left > 0 and state.playtests.forget_some(build, left)
}

pub fn answer(state: State, query: Query) -> Text {
  // The plan that's sent is the one for the screen and the hardware class that were asked for.
  claim if succeeds and query is :plan(_, _) {
    any plans.plan(_, screen, hardware) returned made {
      query == :plan(screen, hardware) and result == describe_plan(made)
    }
  }

  match query {
    :status => status(state)
    :plan(screen, hardware) => describe_plan(plans.plan(state, screen, hardware))
  }
}

fn status(state: State) -> Text {
  var lines = List<Text>()
  if state.build is some(build) { lines.push("build {build}") }
  for row in state.screens.all() {
    lines.push("screen {row.key()} allowance={row.value().allowance}")
  }

  for (scope, setting) in state.ignored.all().keys() { lines.push("ignore {scope} {setting}") }
  for (build, hardware), count in state.playtests.session_counts() {
    lines.push("reports {build} {hardware} sessions={count}")
  }

  for build in state.playtests.builds_being_forgotten() { lines.push("forgetting {build}") }
  for build, count in state.borrowing.shader_counts() {
    lines.push("shaders {build} count={count}")
  }

  for build in state.borrowing.borrowers() {
    lenders = state.lenders_of(build)
    if not lenders.is_empty() { lines.push("borrow {build} {lenders.join(",")}") }
  }

  for (level, shader) in state.pins.all().keys() { lines.push("pin {level} {shader}") }
  listing(lines)
}

fn describe_plan(plan: Plan) -> Text {
  var lines: List<Text> = [
    "list build={plan.build} allowance={plan.allowance} time={plan.loading_time}"
      + " stutter_before={plan.stutter_before} stutter_after={plan.stutter_after}",
  ]
  for borrowed in plan.borrowed {
    Borrowed { lender, unchanged, changed, gone } = borrowed
    lines.push("borrowed {lender} unchanged={unchanged} changed={changed} gone={gone}")
  }

  for covered in plan.levels {
    reach = covered.reach
    lines.push("level {reach.level} chance={percent(reach.chance)} sessions={covered.sessions}")
  }

  for next in plan.next_screens {
    lines.push("next {next.level} chance={percent(next.chance)}")
  }

  for entry in plan.prepare { lines.push("prepare {describe_entry(entry)}") }
  for entry in plan.stutters { lines.push("stutter {describe_entry(entry)}") }
  listing(lines)
}

fn describe_entry(entry: Entry) -> Text {
  Entry { variant, merged, time, chance, level, untimed, is_pinned } = entry
  var line = "{variant.text()} time={time} chance={percent(chance)} level={level} merged={merged}"
  if untimed > 0 { line.add(" untimed={untimed}") }
  if is_pinned { line.add(" pinned=yes") }
  line
}

fn percent(chance: Chance) -> Text {
  hundredths = units.shown_hundredths(chance)
  "{hundredths / 100}.{(hundredths % 100).zero_pad(2)}%"
}

fn listing(lines: [Text]) -> Text {
  var reply = "OK {lines.size}"
  for line in lines { reply.add("\n{line}") }
  reply
}
