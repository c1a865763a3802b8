import ./forecast { Forecast }
import ./helpers { state_after }
import ./routes { Reach }
import ./state { State }

fn sample_state() -> State {
  state_after([
    "ENTER b1 low s1 1 hub",
    "ENTER b1 low s2 1 hub",
    "ENTER b1 low s3 1 hub",
    "ENTER b1 low s4 1 hub",
    "ENTER b1 low s4 2 cave",
    "ENTER b1 high s1 1 hub",
    "USE b1 low s1 hub water debug=0 10 vs=100",
    "USE b1 low s1 hub water debug=1 12 vs=0,fs=5",
    "USE b1 low s1 hub rock - 20 vs=0",
    "USE b1 low s2 hub rock - 20 vs=90",
    "USE b1 low s4 cave rock - 25 vs=90",
    "USE b1 high s1 hub rock - 999 vs=999",
  ])
}

fn sample_catalog(state: State) -> Catalog {
  irrelevant = Irrelevant { declared: Set.of([("water", "debug")]) }
  Catalog(state.playtests, Pool(state, "b1", "low"), irrelevant)
}

test "a merged variant has its members' slowest time and all their pieces" {
  catalog = sample_catalog(sample_state())
  expect catalog.groups.map(group => group.variant.text()) == ["rock -", "water -"]

  // The pieces are vs, rock's own time, fs and water's own time.
  expect catalog.work.times == [100, 25, 5, 12]
  expect catalog.work.needs == [[0, 1], [0, 2, 3]]
}

// What a player who's sure to get to a level will need there.
fn demand_in(level: Name) -> Demand {
  state = sample_state()
  reach = Reach { level, chance: units.certain, count: 1 }
  Forecast([reach], sample_catalog(state), state.playtests).demand
}

test "a session counts once toward a merged variant or a shared piece" {
  demand = demand_in("hub")
  expect demand.variants == Map.of_pairs([(0, 500_000), (1, 250_000)])
  expect demand.pieces == Map.of_pairs([(0, 500_000), (1, 500_000), (2, 250_000), (3, 250_000)])
}

test "a level that nobody has entered needs nothing" { expect demand_in("boss") == Demand {} }
