// Works out the chance that a player at a screen will need each variant and each piece. Each of a
// level's sessions is worth the chance of getting there, divided by their number. A session only
// stalls the first time that it needs something, so it counts once, where it's worth most.
import bitset { BitSet }
import ./catalog { Catalog, Users }
import ./chooser { Demand }
import ./playtests { Playtests }
import ./preparation { Preparation }
import ./routes { Reach, Routes }
import ./units { certain, Chance, Name }

// How likely a player is to need a variant, and the level where that's likeliest.
pub data Need { chance: Chance, level: Name }

// This rounds up, as `units.chance_of` does.
fn both(a: Chance, b: Chance) -> Chance { (a * b).ceil_div(certain) }

// ## In a screen's own levels

// A level that the screen answers for, and how many sessions have entered it on this hardware.
pub data Coverage { reach: Reach, sessions: Size }

// Chances are rounded, and that would break ties, so this goes by the counts that they come from.
fn Coverage.is_worth_more(self, other: Coverage) -> Bool {
  @reach.count * other.sessions > other.reach.count * @sessions
}

// What players will need from a screen until the next one.
pub type Forecast {
  pub readonly levels: List<Coverage>,  // in the order that a plan lists them
  pub readonly demand: Demand,
  pub readonly effort: Int,     // the rows and pieces that it took to work out
  likeliest: Map<Size, Share>,  // for each variant
}

// The part of a variant's chance that's from one level, whose position is in `Forecast.levels`.
data Share { position: Size, chance: Chance }

// On a tie, it's the level that's listed first.
fn Share.is_likelier(self, other: Share) -> Bool {
  (-@chance, @position) < (-other.chance, other.position)
}

pub fn Forecast.new(reaches: [Reach], catalog: Catalog, playtests: Playtests) -> Forecast {
  claim result.levels.size == reaches.size
  claim every at, reach in reaches { result.levels[at].reach == reach }
  claim every reach in reaches { catalog.covers(result.demand, playtests, reach.level) }

  levels = reaches.map(reach => Coverage {
    reach,
    sessions: catalog.count_visitors(playtests, reach.level),
  })

  // A session counts in the first of these where it needs something, so they have to be in order of
  // worth. The sort is stable, so a tie goes to the level that's listed first.
  var by_worth = List.filled_by(levels.size, position => Size(position))
  by_worth.sort_with((a, b) => levels[a].is_worth_more(levels[b]))

  var demand = Demand {}, likeliest = Map<Size, Share>(), counted = Map<Name, Users>(), effort = 0
  for at, position in by_worth {
    invariant every earlier in by_worth[..at] {
      catalog.covers(demand, playtests, reaches[earlier].level)
    }

    level = levels[position]
    added = demand_added_by(level, catalog, playtests, edit counted)
    effort += catalog.count_rows_in(playtests, level.reach.level) + added.pieces.size
    add_chances(edit demand.variants, added.variants)
    add_chances(edit demand.pieces, added.pieces)
    for variant, chance in added.variants {
      share = Share { position, chance }
      edit best = likeliest.get_or_insert(variant, share)
      if share.is_likelier(best) { best = share }
    }
  }

  Forecast { levels, demand, effort, likeliest }
}

// Returns none if the screen's levels weren't seen to use the variant.
pub fn Forecast.need_for(self, variant: Size) -> Need? {
  chance = try @demand.variants.get(variant)
  Need { chance, level: @levels[@likeliest[variant].position].reach.level }
}

// The worth of the sessions that first used each variant and each piece in a level, but for those
// that are already in `counted`. That's by build, since each build numbers its own sessions.
fn demand_added_by(
  level: Coverage,
  catalog: Catalog,
  playtests: Playtests,
  edit counted: Map<Name, Users>,
) -> Demand {
  claim catalog.covers(result, playtests, level.reach.level)

  var variant_counts = Map<Size, Size>(), piece_counts = Map<Size, Size>()
  for build in catalog.builds {
    Users { variants, pieces } = catalog.users_in(playtests, build, level.reach.level)
    edit seen = counted.get_or_insert(build, Users {})
    count_new_users(variants, edit seen.variants, edit variant_counts)
    count_new_users(pieces, edit seen.pieces, edit piece_counts)
  }

  Demand { variants: worth_of(variant_counts, level), pieces: worth_of(piece_counts, level) }
}

// Adds each key's users to `seen`, and the number that were new to it to `counts`.
fn count_new_users(
  take users_of: Map<Size, BitSet>,
  edit seen: Map<Size, BitSet>,
  edit counts: Map<Size, Size>,
) {
  claim every key: Size {
    counts.has(key) == ((old counts).has(key) or (old users_of).has(key))
  }

  for key, users in take users_of {
    invariant every other: Size {
      if (old counts).has(other) { counts.has(other) }
    }

    edit known = seen.get_or_insert(key, BitSet())
    counts.get_or_insert(key, 0) += users.count() - users.count_shared(known)
    known.add_all(users)
  }
}

// What each of these numbers of a level's sessions is worth.
fn worth_of(counts: Map<Size, Size>, level: Coverage) -> Map<Size, Chance> {
  claim every key: Size { result.has(key) == counts.has(key) }

  var chances = Map<Size, Chance>()
  chances.reserve(counts.size)
  for key, count in counts {
    chances[key] = both(level.reach.chance, units.chance_of(count, level.sessions))
  }

  chances
}

// The chances are estimates from different sets of sessions, so their sum can pass certainty.
fn add_chances(edit totals: Map<Size, Chance>, chances: Map<Size, Chance>) {
  claim every key: Size {
    totals.has(key) == ((old totals).has(key) or chances.has(key))
  }

  for key, chance in chances {
    edit total = totals.get_or_insert(key, 0)
    total = min(total + chance, certain)
  }
}

// ## Behind the next screens
// If just one next screen's list leaves something to stutter, its chance there is multiplied by
// that screen's. If several do, a level's chance is first worked out over all of those that lead to
// it, and then each of its sessions is worth a share of that, as in a screen's own levels.

// What players will need behind the next screens, that those screens' own lists leave to stutter.
pub type Ahead { pub readonly demand: Demand, likeliest: Map<Size, Need> }

// Returns none if no next screen leaves the variant.
pub fn Ahead.need_for(self, variant: Size) -> Need? {
  chance = try @demand.variants.get(variant)
  Need { chance, level: @likeliest[variant].level }
}

// Certainty, in units so small that a sum of millions of shares only has to be rounded once.
const whole: i128 = 1_000_000_000_000_000_000_000_000

// `players` are the routes that went on to it from the screen that's being planned.
data NextScreen { name: Name, players: BitSet }

// A variant or a piece that's left to stutter behind one or more next screens.
data Leftover {
  chance_behind_first: Chance,
  left_by: List<Size> = [],        // those screens' numbers, in order
  sightings: List<Sighting> = [],  // only gathered if there are several
}

fn Leftover.is_behind_several(self) -> Bool { @left_by.size > 1 }

// A level's first users of something, in one build. Each build numbers its own sessions. There can
// be millions of these, mostly with a few sessions, so a bit set for each would take too much room.
data Sighting { build: Size, sessions: List<u16>, worth: i128 }

// Gathers what the screens after `screen` leave. Their numbers are their positions in `added`.
pub type NextScreens {
  screen: Name,
  added: List<NextScreen> = [],
  leading_to: Map<Name, List<Size>> = Map(),  // by level
  variants: Map<Size, Leftover> = Map(),
  pieces: Map<Size, Leftover> = Map(),
  likeliest: Map<Size, Need> = Map(),  // each variant's need in the one level where it's greatest
}

pub fn NextScreens.new(screen: Name) -> NextScreens { NextScreens { screen } }

// Adds a next screen, with its own forecast and list. The first that's added wins a tie.
pub fn NextScreens.add(
  edit self,
  next: Reach,
  take forecast: Forecast,
  list: Preparation,
  learned: Routes,
) {
  number = @added.size
  players = BitSet.of(learned.travelers(@screen, next.level))
  @added.push(NextScreen { name: next.level, players })
  for level in forecast.levels {
    @leading_to.get_or_insert(level.reach.level, []).push(number)
  }

  left = left_after(list, take forecast.demand)
  add_leftovers(edit @variants, left.variants, next.chance, number)
  add_leftovers(edit @pieces, left.pieces, next.chance, number)
  for variant, _ in left.variants {
    share = forecast.likeliest[variant]
    chance = both(next.chance, share.chance)
    if @likeliest.get(variant) is some(best) and best.chance >= chance { continue }

    @likeliest[variant] = Need { chance, level: forecast.levels[share.position].reach.level }
  }
}

fn left_after(list: Preparation, take demand: Demand) -> Demand {
  demand.pieces.retain((piece, _) => not list.is_paid[piece])
  for choice in list.chosen { demand.variants.swap_remove(choice.variant) }
  demand
}

fn add_leftovers(
  edit leftovers: Map<Size, Leftover>,
  chances: Map<Size, Chance>,
  reach: Chance,
  screen_number: Size,
) {
  for key, chance in chances {
    edit leftover =
      leftovers.get_or_insert(key, Leftover { chance_behind_first: both(reach, chance) })
    leftover.left_by.push(screen_number)
  }
}

// Works out the chances, once all the next screens are in.
pub fn NextScreens.finish(
  take self,
  learned: Routes,
  catalog: Catalog,
  playtests: Playtests,
) -> Ahead {
  if @variants.any((_, it) => it.is_behind_several())
      or @pieces.any((_, it) => it.is_behind_several()) {
    @gather_sightings(learned, catalog, playtests)
  }

  demand = Demand {
    variants: chances_of(take @variants, @screen, @added, learned),
    pieces: chances_of(take @pieces, @screen, @added, learned),
  }

  Ahead { demand, likeliest: take @likeliest }
}

fn chances_of(
  take leftovers: Map<Size, Leftover>,
  screen: Name,
  added: [NextScreen],
  learned: Routes,
) -> Map<Size, Chance> {
  var chances = Map<Size, Chance>(), limits = Map<List<Size>, Chance>()
  chances.reserve(leftovers.size)
  for key, leftover in take leftovers {
    if not leftover.is_behind_several() {
      chances[key] = leftover.chance_behind_first
      continue
    }

    // Sessions from elsewhere may stand for the same player, so no chance passes that of going on
    // to one of those screens.
    limit = limits.get_or_insert_by(leftover.left_by, () => {
      var players = BitSet()
      for number in leftover.left_by { players.add_all(added[number].players) }
      units.chance_of(players.count(), learned.travelers(screen, screen).size)
    })

    total = total_worth(take leftover.sightings)
    chances[key] = min(Int((total * certain + whole - 1) / whole), limit)
  }

  chances
}

// Each session counts where it's worth most.
fn total_worth(take sightings: List<Sighting>) -> i128 {
  sightings.sort_by(sighting => (sighting.build, -sighting.worth))

  var total: i128 = 0
  for of_build in sightings.chunks_by(sighting => sighting.build) {
    var counted = BitSet()
    for sighting in of_build {
      for session in sighting.sessions {
        if counted.add(session) { total += sighting.worth }
      }
    }
  }

  total
}

fn NextScreens.gather_sightings(
  edit self,
  learned: Routes,
  catalog: Catalog,
  playtests: Playtests,
) {
  at_screen = learned.travelers(@screen, @screen).size
  for level, numbers in @leading_to {
    if catalog.count_rows_in(playtests, level) == 0 { continue }

    var ways = numbers.map(number => way_to(level, number, @added[number], at_screen, learned))
    ways.sort_by(way => -way.worth)
    var approach = Approach { ways, visitors: catalog.count_visitors(playtests, level) }
    for build, name in catalog.builds {
      users = catalog.users_in(playtests, name, level)
      add_sightings(edit @variants, build, users.variants, edit approach)
      add_sightings(edit @pieces, build, users.pieces, edit approach)
    }
  }
}

fn add_sightings(
  edit leftovers: Map<Size, Leftover>,
  build: Size,
  users: Map<Size, BitSet>,
  edit approach: Approach,
) {
  for key, numbers in users {
    edit leftover = leftovers.get(key) else continue
    if not leftover.is_behind_several() { continue }

    sessions = numbers.iter().map(number => u16(number))
    worth = approach.worth_through(leftover.left_by)
    leftover.sightings.push(Sighting { build, sessions, worth })
  }
}

// ## Getting to a level through several next screens

// The chance of getting to a level through one next screen, shared among the players who did.
data Way { screen_number: Size, players: BitSet, worth: i128 }

// If only sessions from elsewhere went on to the level, it's shared among all of `next.players`.
fn way_to(level: Name, number: Size, next: NextScreen, at_screen: Size, learned: Routes) -> Way {
  (at_next, onward) = (learned.travelers(next.name, next.name), learned.travelers(next.name, level))
  chance = whole * next.players.count() * onward.size / (at_screen * at_next.size)
  went = onward.filter(route => next.players.has(route))
  players = if went.is_empty() { copy next.players } else { BitSet.of(went) }
  Way { screen_number: number, worth: chance / players.count(), players }
}

// The ways to one level, with those that are worth most first. Most of its variants are left by the
// same screens, so `known` keeps the answer for each choice of ways.
type Approach { ways: List<Way>, visitors: Size, known: Map<List<Size>, i128> = Map() }

// What each of the level's sessions is worth, for a player who comes through any of these next
// screens. Their numbers have to be in order.
fn Approach.worth_through(edit self, numbers: [Size]) -> i128 {
  var open = List<Size>()
  for at, way in @ways {
    place = numbers.partition_point(number => number < way.screen_number)
    if numbers.get(place) == way.screen_number { open.push(at) }
  }

  if @known.get(open) is some(worth) { return worth }

  var counted = BitSet(), chance: i128 = 0
  for at in open {
    way = @ways[at]
    chance += way.worth * (way.players.count() - way.players.count_shared(counted))
    counted.add_all(way.players)
  }

  worth = chance / @visitors
  @known[open] = worth
  worth
}
