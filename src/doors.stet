// Counts each player once across the next screens, which are called doors here. A level's chance is
// first worked out over all the doors that lead to it, and then each of its sessions is worth a
// share of that, as in a screen's own levels.
import bitset { BitSet }
import ./catalog { Catalog }
import ./chooser { Demand }
import ./playtests { Playtests }
import ./routes { Reach, Routes }
import ./units { certain, Chance, Name }

// Certainty, in units so small that a sum of millions of shares only has to be rounded once.
const whole: i128 = 1_000_000_000_000_000_000_000_000

// `players` are the routes that went from the screen to this door.
data Door { name: Name, players: BitSet }

// A level's first users of something, in one build. Each build numbers its own sessions. There can
// be millions of these, mostly with a few sessions, so a bit set for each would take too much room.
data Sighting { build: Size, sessions: List<u16>, worth: i128 }

// A variant or a piece, and the doors whose lists leave it, in order.
data Need { doors: List<Size> = [], sightings: List<Sighting> = [] }

// A door's number is its position in `doors`.
pub type Doors {
  screen: Name,
  doors: List<Door> = [],
  leading_to: Map<Name, List<Size>> = Map(),  // by level
  variants: Map<Size, Need> = Map(),
  pieces: Map<Size, Need> = Map(),
}

pub fn Doors.new(screen: Name) -> Doors { Doors { screen } }

// Adds a next screen, with the levels that it answers for and what its list leaves to stutter.
pub fn Doors.add(edit self, name: Name, levels: [Reach], left: Demand, learned: Routes) {
  door = @doors.size
  @doors.push(Door { name, players: BitSet.of(learned.travelers(@screen, name)) })
  for reach in levels { @leading_to.get_or_insert(reach.level, []).push(door) }
  for variant, _ in left.variants { @variants.get_or_insert(variant, Need {}).doors.push(door) }
  for piece, _ in left.pieces { @pieces.get_or_insert(piece, Need {}).doors.push(door) }
}

// For each variant and piece that several doors leave, its chance if every player counts once.
pub fn Doors.count_once(
  take self,
  learned: Routes,
  catalog: Catalog,
  playtests: Playtests,
) -> Demand {
  @variants.retain((_, need) => need.doors.size > 1)
  @pieces.retain((_, need) => need.doors.size > 1)
  if @variants.is_empty() and @pieces.is_empty() { return Demand {} }

  at_screen = learned.travelers(@screen, @screen).size
  for level, doors in @leading_to {
    if catalog.count_rows_in(playtests, level) == 0 { continue }

    var ways = doors.map(door => way_to(level, door, @doors[door], at_screen, learned))
    ways.sort_by(way => -way.worth)
    var approach = Approach { ways, visitors: catalog.count_visitors(playtests, level) }
    for build, name in catalog.builds {
      users = catalog.users_in(playtests, name, level)
      add_sightings(edit @variants, build, users.variants, edit approach)
      add_sightings(edit @pieces, build, users.pieces, edit approach)
    }
  }

  Demand {
    variants: chances_of(take @variants, @doors, at_screen),
    pieces: chances_of(take @pieces, @doors, at_screen),
  }
}

// ## Getting to a level

// The chance of getting to a level through one door, shared among the screen's players who did.
data Way { door: Size, players: BitSet, worth: i128 }

// If only sessions from elsewhere went on to the level, it's shared among all the door's players.
fn way_to(level: Name, number: Size, door: Door, at_screen: Size, learned: Routes) -> Way {
  (at_door, onward) = (learned.travelers(door.name, door.name), learned.travelers(door.name, level))
  chance = whole * door.players.count() * onward.size / (at_screen * at_door.size)
  went = onward.filter(route => door.players.has(route))
  players = if went.is_empty() { copy door.players } else { BitSet.of(went) }
  Way { door: number, worth: chance / players.count(), players }
}

// The ways to one level, with those that are worth most first. Most of its variants are left by the
// same doors, so `known` keeps the answer for each choice of ways.
type Approach { ways: List<Way>, visitors: Size, known: Map<List<Size>, i128> = Map() }

// What each of the level's sessions is worth, for a player who comes through any of `doors`.
fn Approach.worth_through(edit self, doors: [Size]) -> i128 {
  var open = List<Size>()
  for at, way in @ways {
    if doors.get(doors.partition_point(door => door < way.door)) == way.door { open.push(at) }
  }

  if @known.get(open) is some(worth) { return worth }

  var counted = BitSet(), chance: i128 = 0
  for at in open {
    way = @ways[at]
    chance += way.worth * (way.players.count() - way.players.count_shared(counted))
    counted.add_all(way.players)
  }

  worth = chance / @visitors
  @known[open] = worth
  worth
}

// ## Needing something there

fn add_sightings(
  edit needs: Map<Size, Need>,
  build: Size,
  users: Map<Size, BitSet>,
  edit approach: Approach,
) {
  for key, numbers in users {
    edit need = needs.get(key) else continue
    sessions = numbers.iter().map(number => u16(number))
    need.sightings.push(Sighting { build, sessions, worth: approach.worth_through(need.doors) })
  }
}

// Sessions from elsewhere may stand for the same player, so no chance passes that of taking a door.
fn chances_of(take needs: Map<Size, Need>, doors: [Door], at_screen: Size) -> Map<Size, Chance> {
  var chances = Map<Size, Chance>(), taking = Map<List<Size>, Chance>()
  for key, need in take needs {
    limit = taking.get_or_insert_by(need.doors, () => {
      var players = BitSet()
      for door in need.doors { players.add_all(doors[door].players) }
      units.chance_of(players.count(), at_screen)
    })

    total = total_worth(take need.sightings)
    chances[key] = min(Int((total * certain + whole - 1) / whole), limit)
  }

  chances
}

// Each session counts where it's worth most.
fn total_worth(take sightings: List<Sighting>) -> i128 {
  sightings.sort_by(sighting => (sighting.build, -sighting.worth))

  var total: i128 = 0
  for of_build in sightings.chunks_by(sighting => sighting.build) {
    var counted = BitSet()
    for sighting in of_build {
      for session in sighting.sessions {
        if counted.add(session) { total += sighting.worth }
      }
    }
  }

  total
}
