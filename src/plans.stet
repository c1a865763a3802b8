// Puts together the plan for one loading screen on one hardware class.
import ./catalog { Catalog }
import ./chooser
import ./forecast { Forecast }
import ./merging { Irrelevant }
import ./playtests { Playtests }
import ./preparation { Preparation }
import ./rejection { Rejection }
import ./routes { Outlook, Reach }
import ./state { State }
import ./units { certain, Chance, Micros, Name }
import ./variants { Variant }

// One merged variant, either in the list or left to stutter.
pub data Entry {
  variant: Variant,
  merged: Size,    // how many reported variants it stands for
  time: Int,       // what it adds to the loading screen, or else how long it would stall the game
  chance: Chance,  // that a player will need it
  level: Name,     // where that's likeliest
}

// A level that the screen answers for, and how many sessions have entered it on this hardware.
pub data Coverage { reach: Reach, sessions: Size }

pub data Plan {
  build: Name,
  allowance: Micros,
  loading_time: Int,
  // The microseconds of stutter that a player can expect in `levels`, without the list and with it.
  stutter_before: Int,
  stutter_after: Int,
  levels: List<Coverage>,
  next_screens: List<Reach>,
  prepare: List<Entry>,   // in the order to prepare them
  stutters: List<Entry>,  // the worst first
}

pub fn plan(state: State, screen: Name, hardware: Name) -> Plan {
  build = state.build else fail Rejection.no_build
  allowance = state.screens.get(screen)?.allowance else fail Rejection.no_screen
  if not state.playtests.has_sessions(build, hardware) { fail Rejection.no_reports }

  catalog = Catalog(state.playtests, build, hardware, irrelevant_settings(state))
  outlook =
    routes.learn(state.playtests.routes(build), Set.of(state.screens.all().keys())).outlook(screen)
  own = forecast_for(outlook, catalog, state.playtests)

  empty = Preparation(catalog.work, allowance)
  list = chooser.fill(empty, own.demand)
  Plan {
    build,
    allowance,
    loading_time: list.spent,
    stutter_before: to_micros(own.demand.stutter_after(empty)),
    stutter_after: to_micros(own.demand.stutter_after(list)),
    levels: outlook.levels.map(reach => Coverage {
      reach,
      sessions: state.playtests.visitors_of(build, hardware, reach.level).count(),
    }),
    next_screens: outlook.next_screens,
    prepare: list.chosen.map(choice => entry_for(catalog, own, choice.variant, choice.charge)),
    stutters: stutters_after(list, catalog, own),
  }
}

fn irrelevant_settings(state: State) -> Irrelevant {
  var declared = Set<(Text, Text)>()
  for (scope, setting) in state.ignored.all().keys() { declared.add((scope, setting)) }
  Irrelevant { declared }
}

// What players will need from a screen until the next one.
fn forecast_for(outlook: Outlook, catalog: Catalog, playtests: Playtests) -> Forecast {
  var total = Forecast()
  for reach in outlook.levels {
    total.add(
      forecast.of_level(reach.level, catalog.demand_in(playtests, reach.level)),
      reach.chance,
    )
  }

  total
}

fn stutters_after(list: Preparation, catalog: Catalog, own: Forecast) -> List<Entry> {
  chosen = Set.of(list.chosen.map(choice => choice.variant))
  var stutters = List<Entry>()
  for variant in own.demand.variants.keys().sorted() {
    if chosen.has(variant) { continue }
    stutters.push(entry_for(catalog, own, variant, list.time_left_for(variant)))
  }

  stutters.sort_by(entry => -i128(entry.time) * entry.chance)
  stutters
}

fn entry_for(catalog: Catalog, needs: Forecast, variant: Size, time: Int) -> Entry {
  group = catalog.groups[variant]
  (chance, level) = needs.need_for(variant)
  Entry { variant: group.variant, merged: group.members.size, time, chance, level }
}

fn to_micros(stutter: i128) -> Int { Int((stutter + certain / 2) / certain) }
