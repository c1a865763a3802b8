import ./helpers { state_after }

// Each variant, with its own time and its pieces as they're charged.
fn pooled(state: State) -> List<Text> {
  pool = Pool(state, "3", "pc")
  pool.reported.variants.map(measured => {
    pieces = measured.pieces.map(piece => {
      " {piece}={pool.piece_time(state.playtests, piece) else panic("it was reported")}"
    })

    "{measured.variant.text()} {measured.own.charge()}{pieces.join("")}"
  })
}

test standing_of {
  "a", "a", false   => :unchanged
  "a", "a", true    => :unchanged
  "a", "b", false   => :changed
  "a", none, false  => :changed
  none, "a", true   => :changed
  none, none, true  => :changed
  none, "a", false  => :gone
  none, none, false => :gone
}

test "a shader's standing is for one lender and hardware class, and decides what it lends" {
  state = state_after([
    "BORROW 3 2,1",
    "SHADER 3 rock new",
    "SHADER 2 rock new",
    "SHADER 1 rock old",
    "SHADER 3 unused u",
    "SHADER 1 unused u",
    "TIME 1 pc a rock fog=0 10 old=11",
    "TIME 1 pc a rock fog=1 12 old=0",
    "TIME 1 pc a fire - 13 -",
    "TIME 1 pc a moss - 14 -",
    "TIME 1 deck a unused - 15 -",
    "TIME 2 pc a rock fog=1 20 new=21",
    "TIME 3 deck a fire - 30 -",
    "TIME 3 pc a moss wet=1 31 -",
  ])
  expect pooled(state) == ["moss - 0", "moss wet=1 31", "rock fog=0 0", "rock fog=1 20 new=21"]
  expect Pool(state, "3", "pc").borrowed == [
    Borrowed { lender: "2", unchanged: 1, changed: 0, gone: 0 },
    Borrowed { lender: "1", unchanged: 0, changed: 2, gone: 1 },
  ]
}

test "an unchanged shader lends all its lender's timings of a piece, to any variant that has it" {
  state = state_after([
    "BORROW 3 2,1",
    "SHADER 3 rock r",
    "SHADER 1 rock r",
    "TIME 1 pc a gone - 1 vs=10,fs=11",
    "TIME 1 pc a rock - 12 vs=0",
    "TIME 2 pc a gone - 1 vs=20",
    "TIME 3 pc a fern - 30 vs=0,fs=0",
  ])
  expect pooled(state) == ["fern - 30 fs=0 vs=10", "rock - 12 vs=10"]
}

test "a variant has every build's pieces, and each of its parts takes its charge from one build" {
  state = state_after([
    "BORROW 3 2,1",
    "SHADER 3 rock r",
    "SHADER 2 rock r",
    "SHADER 1 rock r",
    "TIME 1 pc a rock - 10 vs=10,fs=10",
    "TIME 1 pc b rock - 0 vs=11",
    "TIME 1 pc c rock - 0 vs=12",
    "TIME 2 pc a rock - 20 vs=20,gs=20",
    "TIME 3 pc a rock - 0 vs=30,gs=3",
  ])
  expect pooled(state) == ["rock - 20 fs=10 gs=3 vs=12"]
}
