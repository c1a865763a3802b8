// Learns where players go after each loading screen. A level that has no screen is streamed in
// during play, so the last screen before it is the one that has to prepare for it.
import ./units { certain, Chance, Name }

// The share of the sessions that saw a screen which went on to this level, before any other screen.
pub data Reach { level: Name, chance: Chance }

// Both lists have the likeliest first.
pub data Outlook {
  levels: List<Reach>,        // the screen's own level, and the streamed ones after it
  next_screens: List<Reach>,  // the other screens that come next
}

// A session counts once however often it goes round, since a shader only stutters the first time.
pub type Routes {
  screens: Set<Name>,
  // For each screen, how many sessions reached each level from it. That includes its own level.
  counts: Map<Name, Map<Name, Int>>,
}

pub fn learn(routes: [List<Name>], take screens: Set<Name>) -> Routes {
  var counts = Map<Name, Map<Name, Int>>()
  for route in routes {
    for (screen, level) in legs_of(route, screens) {
      counts.get_or_insert(screen, Map()).increment(level)
    }
  }

  Routes { screens, counts }
}

// Pairs each level of a route with the last screen before it, and each screen with itself.
fn legs_of(route: [Name], screens: Set<Name>) -> Set<(Name, Name)> {
  var legs = Set<(Name, Name)>(), last_screen: Name? = none
  for level in route {
    if last_screen is some(screen) { legs.add((screen, level)) }
    if screens.has(level) {
      legs.add((level, level))
      last_screen = level
    }
  }

  legs
}

pub fn Routes.outlook(self, screen: Name) -> Outlook {
  var outlook = Outlook { levels: [Reach { level: screen, chance: certain }], next_screens: [] }
  counts = @counts.get(screen) else return outlook
  sessions = counts.get(screen) else panic("a screen is paired with itself")

  var onward =
    counts.map((level, count) => Reach { level, chance: units.chance_of(count, sessions) })
  onward.sort_by(reach => (-reach.chance, reach.level[..]))
  for reach in onward {
    if reach.level == screen { continue }
    if @screens.has(reach.level) {
      outlook.next_screens.push(reach)
    } else {
      outlook.levels.push(reach)
    }
  }

  outlook
}
