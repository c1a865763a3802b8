// Puts together the plan for one loading screen on one hardware class.
part plans_lines, plans_terms, plans_lemmas

import bitset { BitSet }
import ./catalog { Catalog }
import ./chooser { Demand }
import ./forecast { Ahead, Coverage, Forecast, Need, NextScreens }
import ./merging { Irrelevant, Scope }
import ./pins { Pins }
import ./playtests { Playtests }
import ./pool { Borrowed, Borrower, Pool }
import ./preparation { Choice, Preparation }
import ./prices { Part, Price, Source }
import ./rejection { Rejection }
import ./routes { Outlook, Reach, Routes }
import ./state { State }
import ./units { certain, Chance, Micros, Name }
import ./variants { Variant }

// Effort is counted in rows and pieces, at about a microsecond each. It's not measured by the
// clock, so that the same data always gives the same plan.
const max_effort_ahead = 20_000_000

// One merged variant, either in the list or left to stutter.
pub data Entry {
  variant: Variant,
  merged: Size,     // how many reported variants it stands for
  time: Int,        // what it adds to the loading screen, or else how long it would stall the game
  chance: Chance,   // that a player will need it
  level: Name,      // where that's likeliest
  untimed: Size,    // how many of its parts have no timing, and so add nothing to `time`
  is_pinned: Bool,  // whether its shader is pinned to the screen
}

pub data Plan {
  build: Name,
  borrowed: List<Borrowed>,
  allowance: Micros,
  loading_time: Int,
  // The microseconds of stutter that a player can expect in `levels`, without the list and with it.
  stutter_before: Int,
  stutter_after: Int,
  levels: List<Coverage>,
  next_screens: List<Reach>,
  prepare: List<Entry>,   // in the order to prepare them
  stutters: List<Entry>,  // the worst first, and last the pinned ones that no level was seen to use
  prices: ProofOnly<List<Price>>,
}

// A screen's pins come first, then its own levels, and any time that's left goes to what the next
// screens can't fit. In that order, each screen's list is sure to have what an earlier one counted
// on it for.
pub fn plan(state: State, screen: Name, hardware: Name) -> Plan {
  // Without a current build, no claim looks at `basis`.
  spec current = state.build else "none"
  spec basis = Basis {
    state,
    screen,
    hardware,
    build: current,
    builds: state.builds_for(current),
    pool: Pool(state, current, hardware),
    irrelevant: irrelevant_settings(state),
  }

  // **Allowance.** The times in the list add up to no more than this screen's allowance.
  claim if succeeds {
    state.screens.row(screen) is some(declared)
      and result.prepare.sum(entry => entry.time) <= declared.allowance
      and result.allowance == declared.allowance
  }

  claim if succeeds {
    result.loading_time == result.prepare.sum(entry => entry.time)
  }

  // **Shared pieces.** Up to any line, the list's times add up to the charged times of what those
  // lines need, each counted once.
  claim if succeeds { basis.is_charged_once(result.prepare, result.prices) }

  // **Stutters.** All that its levels were seen to use is in the list, or among the stutters,
  // unless only a lender saw it and its shader is gone.
  claim if succeeds {
    every covered in result.levels { basis.hides_nothing_in(result, covered.reach.level) }
  }

  // Its levels include its own, and each that a route went on to before another screen.
  claim if succeeds { has_level(result, screen) }
  claim if succeeds {
    every route in routes_of(state.playtests, basis.builds) {
      every from: Int, to: Int {
        if routes.is_stretch(route, screens_of(state), from, to) and route[from] == screen {
          has_level(result, route[to])
        }
      }
    }
  }

  // No variant has two lines.
  claim if succeeds {
    (result.prepare + result.stutters).all_distinct(entry => entry.variant)
  }

  // **Untimed.** All that's in the list is timed, and a line is marked just if it isn't.
  claim if succeeds {
    every entry in result.prepare { entry.untimed == 0 }
  }

  claim if succeeds {
    basis.marks_untimed(result.prepare) and basis.marks_untimed(result.stutters)
  }

  // **Builds.** All that's in the list was reported on this hardware class, for the current build
  // or for a lender where its shader is unchanged.
  claim if succeeds {
    state.build == result.build
      and every entry in result.prepare { basis.is_current(entry.variant) }
  }

  // **Timings.** Each charge is a timing that was sent on this hardware class, for the current
  // build or for something unchanged in a lender.
  claim if succeeds {
    every price in result.prices { price.time == 0 or basis.was_sent(price) }
  }

  // **Pins.** Just the pinned shaders' lines are marked, and in the list they come first.
  claim if succeeds {
    basis.marks_pins(result.prepare) and basis.marks_pins(result.stutters)
  }

  claim if succeeds { has_pins_first(result.prepare) }

  // Each variant of a pinned shader has a line. It's only left out of the list if it's untimed, or
  // wouldn't fit beside the other pinned ones.
  claim if succeeds { basis.hides_no_pin(result) }
  claim if succeeds { basis.drops_no_pin(result) }

  // It's only refused for something that's missing.
  claim succeeds
    == (state.build is some(build)
      and state.screens.row(screen) is not none
      and any played in state.builds_for(build) { state.playtests.has_sessions(played, hardware) })

  build = state.build else fail Rejection.no_build
  if not state.screens.has(screen) { fail Rejection.no_screen }
  if not state.builds_for(build).any(played => state.playtests.has_sessions(played, hardware)) {
    fail Rejection.no_reports
  }

  planner = Planner(state, build, hardware)
  Draft { outlook, own, pinned, start } = planner.draft(screen)
  ahead = planner.look_ahead(screen, max_effort_ahead)
  spec with_pins = start
  list = chooser.fill(chooser.fill(start, own.demand), ahead.demand)

  lines = Lines(screen, planner.catalog, own, ahead, pinned)
  made = Plan {
    build,
    borrowed: copy planner.catalog.borrowed,
    allowance: list.allowance,
    loading_time: list.spent,
    stutter_before: to_micros(own.demand.stutter_after(planner.empty_list(screen))),
    stutter_after: to_micros(own.demand.stutter_after(list)),
    levels: copy own.levels,
    next_screens: outlook.next_screens,
    prepare: lines.prepare(list),
    stutters: lines.stutters(list),
    prices: planner.catalog.prices,
  }

  proof pieces_are_charged_once(basis, lines, list, made.prepare)
  proof levels_hide_nothing(basis, lines, made)
  proof lines_are_distinct(lines, list, made)
  proof untimed_are_marked(basis, planner.catalog, made.prepare)
  proof untimed_are_marked(basis, planner.catalog, made.stutters)
  proof timed_entries_are_current(basis, made.prepare)
  proof prices_were_sent(basis, planner.catalog)
  proof pins_are_shown(basis, lines, list, made)
  proof pins_come_first(lines, with_pins, list, made.prepare)
  proof no_pin_is_dropped(basis, lines, with_pins, list, made)
  made
}

fn to_micros(stutter: i128) -> Int { Int((stutter + certain / 2) / certain) }

// ## Choosing a list

// What every screen's list is chosen from, for one build and hardware class.
type Planner { state: read State, catalog: Catalog, all_pins: Pins, learned: Routes }

fn Planner.new(state: State, build: Name, hardware: Name) -> Planner {
  catalog = Catalog(state.playtests, Pool(state, build, hardware), irrelevant_settings(state))
  all_pins = Pins(state, catalog.groups)
  learned = routes.learn(routes_of(state.playtests, state.builds_for(build)), screens_of(state))
  Planner { state, catalog, all_pins, learned }
}

// How far a screen's list gets before anything is chosen for it.
data Draft {
  outlook: Outlook,
  own: Forecast,       // for the screen's own levels
  pinned: List<Size>,  // in the order that they were tried
  start: Preparation,  // the list, with those of them that it can have
}

fn Planner.draft(self, screen: Name) -> Draft {
  outlook = @learned.outlook(screen)
  own = Forecast(outlook.levels, @catalog, @state.playtests)
  pinned = @all_pins.variants_for(screen, own.demand)
  start = pins.start_list(@empty_list(screen), pinned)
  Draft { outlook, own, pinned, start }
}

fn Planner.empty_list(self, screen: Name) -> Preparation {
  allowance = @state.screens.get(screen)?.allowance else panic("it's one of the screens")
  Preparation(@catalog.work, allowance)
}

// What the next screens' own lists would leave to stutter. Each of those takes about as long as a
// plan, so once `max_effort` is spent, the rest of the screens are left out.
fn Planner.look_ahead(self, screen: Name, max_effort: Int) -> Ahead {
  var next_screens = NextScreens(screen), effort = 0
  for next in @learned.outlook(screen).next_screens {
    if effort >= max_effort { break }

    Draft { own, pinned, start, .. } = @draft(next.level)
    effort += pinned.sum(variant => @catalog.work.needs[variant].size)
    effort += own.effort + chooser.effort_to_fill(start, own.demand)
    list = chooser.fill(start, own.demand)
    next_screens.add(next, own, list, @learned)
  }

  next_screens.finish(@learned, @catalog, @state.playtests)
}

fn routes_of(playtests: Playtests, builds: [Name]) -> List<List<Name>> {
  claim every build in builds {
    every route in playtests.routes(build) { result.has(route) }
  }

  var taken = List<List<Name>>()
  for build in builds { taken.append(playtests.routes(build)) }
  taken
}

fn screens_of(state: State) -> Set<Name> {
  claim every level: Name { result.has(level) == (state.screens.row(level) is not none) }

  Set.of(state.screens.all().keys())
}

fn irrelevant_settings(state: State) -> Irrelevant {
  // **Merging.** These are just the settings that stand declared.
  claim every scope: Scope, setting: Name {
    result.declared.has((scope, setting)) == (state.ignored.row((scope, setting)) is not none)
  }

  var declared = Set<(Text, Text)>()
  for (scope, setting) in state.ignored.all().keys() { declared.add((scope, setting)) }
  Irrelevant { declared }
}
