// Adds up what several levels will need, each weighted by the chance that a player gets there.
import bitset { BitSet }
import ./catalog { Catalog }
import ./chooser { Demand }
import ./playtests { Playtests }
import ./preparation { Preparation }
import ./routes { Reach, Routes }
import ./units { certain, Chance, Name }

// The level where a variant is likeliest to be first used, and the chance of that. `position` is
// where the plan lists that level, and the first wins a tie.
data Place { level: Name, chance: Chance, position: Size = 0 }

pub type Forecast { pub readonly demand: Demand = Demand {}, places: Map<Size, Place> = Map() }

pub fn Forecast.new() -> Forecast { Forecast {} }

pub fn of_level(level: Name, take demand: Demand) -> Forecast {
  claim identical(result.demand, old demand)

  var places = Map<Size, Place>()
  for variant, chance in demand.variants { places[variant] = Place { level, chance } }
  Forecast { demand, places }
}

// Adds a forecast for somewhere that a player gets to with the chance `reach`. The chances add, so
// it's for the caller to count each player once.
pub fn Forecast.add(edit self, other: Forecast, reach: Chance, position: Size) {
  claim every variant: Size {
    @demand.variants.has(variant)
      == ((old @demand.variants).has(variant) or other.demand.variants.has(variant))
  }

  add_chances(edit @demand.variants, other.demand.variants, reach)
  add_chances(edit @demand.pieces, other.demand.pieces, reach)
  for variant, place in other.places {
    chance = both(reach, place.chance)
    if @places.get(variant) is some(best) and (-best.chance, best.position) < (-chance, position) {
      continue
    }

    @places[variant] = Place { level: place.level, chance, position }
  }
}

// The chances are estimates from different sets of sessions, so their sum can pass certainty.
fn add_chances(edit totals: Map<Size, Chance>, chances: Map<Size, Chance>, reach: Chance) {
  claim every key: Size {
    totals.has(key) == ((old totals).has(key) or chances.has(key))
  }

  for key, chance in chances {
    edit total = totals.get_or_insert(key, 0)
    total = min(total + both(reach, chance), certain)
  }
}

fn both(a: Chance, b: Chance) -> Chance { (a * b).ceil_div(certain) }

// Drops what a list takes care of.
fn Forecast.remove_prepared(edit self, list: Preparation) {
  @demand.pieces.retain((piece, _) => not list.is_paid[piece])
  for choice in list.chosen { @demand.variants.swap_remove(choice.variant) }
}

// Returns how likely a variant of this forecast is to be needed, and the likeliest level for that.
pub fn Forecast.need_for(self, variant: Size) -> (Chance, Name) {
  chance = @demand.variants.get(variant) else panic("the variant is in the forecast")
  place = @places.get(variant) else panic("each variant in demand has a place")
  (chance, place.level)
}

// ## Behind the next screens
// If just one next screen's list leaves something to stutter, its chance there is multiplied by
// that screen's. If several do, a level's chance is first worked out over all of those that lead to
// it, and then each of its sessions is worth a share of that, as in a screen's own levels.

// What players will need behind the next screens, that those screens' own lists leave to stutter.
pub type Ahead { pub readonly demand: Demand, places: Map<Size, PlaceAhead> }

// The level where a variant is likeliest to be first used. The first next screen wins a tie.
data PlaceAhead { level: Name, chance: Chance }

pub fn Ahead.need_for(self, variant: Size) -> (Chance, Name) {
  chance = @demand.variants.get(variant) else panic("a next screen leaves the variant")
  place = @places.get(variant) else panic("each variant in demand has a place")
  (chance, place.level)
}

// Certainty, in units so small that a sum of millions of shares only has to be rounded once.
const whole: i128 = 1_000_000_000_000_000_000_000_000

// `players` are the routes that went on to it from the screen that's being planned.
data NextScreen { name: Name, players: BitSet }

// A variant or a piece that's left to stutter behind one or more next screens.
data Leftover {
  chance_behind_first: Chance,
  left_by: List<Size> = [],        // those screens' numbers, in order
  sightings: List<Sighting> = [],  // only gathered if there are several
}

fn Leftover.is_behind_several(self) -> Bool { @left_by.size > 1 }

// A level's first users of something, in one build. Each build numbers its own sessions. There can
// be millions of these, mostly with a few sessions, so a bit set for each would take too much room.
data Sighting { build: Size, sessions: List<u16>, worth: i128 }

// Gathers what the screens after `screen` leave. Their numbers are their positions in `added`.
pub type NextScreens {
  screen: Name,
  added: List<NextScreen> = [],
  leading_to: Map<Name, List<Size>> = Map(),  // by level
  variants: Map<Size, Leftover> = Map(),
  pieces: Map<Size, Leftover> = Map(),
  places: Map<Size, PlaceAhead> = Map(),
}

pub fn NextScreens.new(screen: Name) -> NextScreens { NextScreens { screen } }

// Adds a next screen, with the levels that it answers for, their forecast and its own list.
pub fn NextScreens.add(
  edit self,
  next: Reach,
  levels: [Reach],
  take left: Forecast,
  list: Preparation,
  learned: Routes,
) {
  number = @added.size
  players = BitSet.of(learned.travelers(@screen, next.level))
  @added.push(NextScreen { name: next.level, players })
  for reach in levels { @leading_to.get_or_insert(reach.level, []).push(number) }

  left.remove_prepared(list)
  add_leftovers(edit @variants, left.demand.variants, next.chance, number)
  add_leftovers(edit @pieces, left.demand.pieces, next.chance, number)
  for variant, _ in left.demand.variants {
    place = left.places[variant]
    chance = both(next.chance, place.chance)
    if @places.get(variant) is some(best) and best.chance >= chance { continue }

    @places[variant] = PlaceAhead { level: place.level, chance }
  }
}

fn add_leftovers(
  edit leftovers: Map<Size, Leftover>,
  chances: Map<Size, Chance>,
  reach: Chance,
  screen_number: Size,
) {
  for key, chance in chances {
    edit leftover =
      leftovers.get_or_insert(key, Leftover { chance_behind_first: both(reach, chance) })
    leftover.left_by.push(screen_number)
  }
}

// Works out the chances, once all the next screens are in.
pub fn NextScreens.finish(
  take self,
  learned: Routes,
  catalog: Catalog,
  playtests: Playtests,
) -> Ahead {
  if @variants.any((_, it) => it.is_behind_several())
      or @pieces.any((_, it) => it.is_behind_several()) {
    @gather_sightings(learned, catalog, playtests)
  }

  demand = Demand {
    variants: chances_of(take @variants, @screen, @added, learned),
    pieces: chances_of(take @pieces, @screen, @added, learned),
  }

  Ahead { demand, places: take @places }
}

fn chances_of(
  take leftovers: Map<Size, Leftover>,
  screen: Name,
  added: [NextScreen],
  learned: Routes,
) -> Map<Size, Chance> {
  var chances = Map<Size, Chance>(), limits = Map<List<Size>, Chance>()
  chances.reserve(leftovers.size)
  for key, leftover in take leftovers {
    if not leftover.is_behind_several() {
      chances[key] = leftover.chance_behind_first
      continue
    }

    // Sessions from elsewhere may stand for the same player, so no chance passes that of going on
    // to one of those screens.
    limit = limits.get_or_insert_by(leftover.left_by, () => {
      var players = BitSet()
      for number in leftover.left_by { players.add_all(added[number].players) }
      units.chance_of(players.count(), learned.travelers(screen, screen).size)
    })

    total = total_worth(take leftover.sightings)
    chances[key] = min(Int((total * certain + whole - 1) / whole), limit)
  }

  chances
}

// Each session counts where it's worth most.
fn total_worth(take sightings: List<Sighting>) -> i128 {
  sightings.sort_by(sighting => (sighting.build, -sighting.worth))

  var total: i128 = 0
  for of_build in sightings.chunks_by(sighting => sighting.build) {
    var counted = BitSet()
    for sighting in of_build {
      for session in sighting.sessions {
        if counted.add(session) { total += sighting.worth }
      }
    }
  }

  total
}

fn NextScreens.gather_sightings(
  edit self,
  learned: Routes,
  catalog: Catalog,
  playtests: Playtests,
) {
  at_screen = learned.travelers(@screen, @screen).size
  for level, numbers in @leading_to {
    if catalog.count_rows_in(playtests, level) == 0 { continue }

    var ways = numbers.map(number => way_to(level, number, @added[number], at_screen, learned))
    ways.sort_by(way => -way.worth)
    var approach = Approach { ways, visitors: catalog.count_visitors(playtests, level) }
    for build, name in catalog.builds {
      users = catalog.users_in(playtests, name, level)
      add_sightings(edit @variants, build, users.variants, edit approach)
      add_sightings(edit @pieces, build, users.pieces, edit approach)
    }
  }
}

fn add_sightings(
  edit leftovers: Map<Size, Leftover>,
  build: Size,
  users: Map<Size, BitSet>,
  edit approach: Approach,
) {
  for key, numbers in users {
    edit leftover = leftovers.get(key) else continue
    if not leftover.is_behind_several() { continue }

    sessions = numbers.iter().map(number => u16(number))
    worth = approach.worth_through(leftover.left_by)
    leftover.sightings.push(Sighting { build, sessions, worth })
  }
}

// ## Getting to a level through several next screens

// The chance of getting to a level through one next screen, shared among the players who did.
data Way { screen_number: Size, players: BitSet, worth: i128 }

// If only sessions from elsewhere went on to the level, it's shared among all of `next.players`.
fn way_to(level: Name, number: Size, next: NextScreen, at_screen: Size, learned: Routes) -> Way {
  (at_next, onward) = (learned.travelers(next.name, next.name), learned.travelers(next.name, level))
  chance = whole * next.players.count() * onward.size / (at_screen * at_next.size)
  went = onward.filter(route => next.players.has(route))
  players = if went.is_empty() { copy next.players } else { BitSet.of(went) }
  Way { screen_number: number, worth: chance / players.count(), players }
}

// The ways to one level, with those that are worth most first. Most of its variants are left by the
// same screens, so `known` keeps the answer for each choice of ways.
type Approach { ways: List<Way>, visitors: Size, known: Map<List<Size>, i128> = Map() }

// What each of the level's sessions is worth, for a player who comes through any of these next
// screens. Their numbers have to be in order.
fn Approach.worth_through(edit self, numbers: [Size]) -> i128 {
  var open = List<Size>()
  for at, way in @ways {
    place = numbers.partition_point(number => number < way.screen_number)
    if numbers.get(place) == way.screen_number { open.push(at) }
  }

  if @known.get(open) is some(worth) { return worth }

  var counted = BitSet(), chance: i128 = 0
  for at in open {
    way = @ways[at]
    chance += way.worth * (way.players.count() - way.players.count_shared(counted))
    counted.add_all(way.players)
  }

  worth = chance / @visitors
  @known[open] = worth
  worth
}
