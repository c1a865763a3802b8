// Learns where players go after each loading screen. A level that has no screen is streamed in
// during play, so the last screen before it is the one that has to prepare for it.
import ./units { certain, Chance, Name }

// The share of the sessions that saw a screen which went on to this level, before any other screen.
// `count` is how many those are.
pub data Reach { level: Name, chance: Chance, count: Int }

// Both lists have the likeliest first.
pub data Outlook {
  levels: List<Reach>,        // the screen's own level, and the streamed ones after it
  next_screens: List<Reach>,  // the other screens that come next
}

// A session counts once however often it goes round, since a shader only stutters the first time.
pub type Routes { screens: Set<Name>, legs: Legs }

// For each screen, the numbers of the routes that reached each level from it. That includes its own
// level.
type Legs = Map<Name, Map<Name, List<Size>>>

// Whether a route has a screen at `from`, and no other from there up to and including `to`.
pub spec fn is_stretch(route: [Name], screens: Set<Name>, from: Int, to: Int) -> Bool {
  0 <= from <= to < route.size
    and screens.has(route[from])
    and every at in from + 1..to + 1 { not screens.has(route[at]) }
}

pub spec fn Routes.answers_for(self, screen: Name, level: Name) -> Bool {
  has_leg(@legs, screen, level) and (level == screen or not @screens.has(level))
}

spec fn has_leg(legs: Legs, screen: Name, level: Name) -> Bool {
  legs.get(screen) is some(levels) and levels.has(level)
}

pub fn learn(routes: [List<Name>], take screens: Set<Name>) -> Routes {
  claim every route in routes {
    every from: Int, to: Int {
      if is_stretch(route, old screens, from, to) { result.answers_for(route[from], route[to]) }
    }
  }

  var legs = Legs()
  for number, route in routes { add_route(edit legs, number, legs_of(route, screens)) }

  Routes { screens, legs }
}

fn add_route(edit legs: Legs, number: Size, taken: Set<(Name, Name)>) {
  claim every screen: Name, level: Name {
    has_leg(legs, screen, level) == (has_leg(old legs, screen, level) or taken.has((screen, level)))
  }

  for leg in taken {
    invariant every screen: Name, level: Name {
      has_leg(legs, screen, level)
        == (has_leg(old legs, screen, level)
          or (taken.has((screen, level)) and not _rest.has((screen, level))))
    }

    legs.get_or_insert(leg.0, Map()).get_or_insert(leg.1, []).push(number)
  }
}

// Pairs each level of a route with the last screen before it, and each screen with itself.
fn legs_of(route: [Name], screens: Set<Name>) -> Set<(Name, Name)> {
  claim every from: Int, to: Int {
    if is_stretch(route, screens, from, to) { result.has((route[from], route[to])) }
  }

  var legs = Set<(Name, Name)>(), last_screen: Name? = none
  for at, level in route {
    invariant every from: Int {
      if is_stretch(route, screens, from, at - 1) { last_screen == route[from] }
    }

    invariant every from: Int, to: Int {
      if to < at and is_stretch(route, screens, from, to) { legs.has((route[from], route[to])) }
    }

    if last_screen is some(screen) { legs.add((screen, level)) }
    if screens.has(level) {
      legs.add((level, level))
      last_screen = level
    }
  }

  legs
}

pub fn Routes.outlook(self, screen: Name) -> Outlook {
  claim every level: Name {
    if level == screen or @answers_for(screen, level) {
      any reach in result.levels { reach.level == level }
    }
  }

  own = Reach { level: screen, chance: certain, count: 0 }
  reached = @legs.get(screen) else return Outlook { levels: [own], next_screens: [] }
  sessions = reached.get(screen)?.size else panic("a screen is paired with itself")

  var outlook = Outlook { levels: [Reach { ..own, count: sessions }], next_screens: [] }
  var onward = reached.map((level, routes) => {
    Reach { level, chance: units.chance_of(routes.size, sessions), count: routes.size }
  })

  onward.sort_by(reach => (-reach.chance, reach.level[..]))
  for reach in onward {
    if reach.level == screen { continue }
    if @screens.has(reach.level) {
      outlook.next_screens.push(reach)
    } else {
      outlook.levels.push(reach)
    }
  }

  outlook
}

// The numbers of the routes that reached a level in a screen's outlook.
pub fn Routes.travelers(self, screen: Name, level: Name) -> [Size] {
  reached = @legs.get(screen) else panic("a route saw the screen")
  reached.get(level) else panic("a route went on to the level")
}
