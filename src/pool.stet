// Puts a build's reports on one hardware class together with what its lenders lend. A pool is made
// afresh for each plan, and nothing of it is saved.
part pool_terms

import ./playtests { Measured, Playtests, Reported }
import ./state { State }
import ./timings { Timings }
import ./units { Micros, Name }
import ./variants { Variant }

// How many of a lender's shaders have each standing.
pub data Borrowed { lender: Name, unchanged: Int, changed: Int, gone: Int }

pub type Pool {
  pub readonly hardware: Name,
  pub readonly builds: List<Name>,  // the one that borrows, and then its lenders
  pub readonly borrowed: List<Borrowed> = [],
  pub readonly reported: Reported,        // each variant once, however many builds reported it
  lent_times: Map<Name, Micros> = Map(),  // the charge for each piece that a lender has a say in
}

pub fn Pool.new(state: State, build: Name, hardware: Name) -> Pool {
  builds = state.builds_for(build)
  own = state.playtests.variants_of(build, hardware)
  if builds.size == 1 { return Pool { hardware, builds, reported: own } }

  own_shaders = Set.of(own.variants.map(measured => measured.variant.shader))
  loans = builds[1..].map(lender => Loan(state, build, lender, hardware, own_shaders))
  Pool {
    hardware,
    builds,
    borrowed: loans.map(loan => loan.summary()),
    reported: pooled_variants(own, loans),
    lent_times: lent_times(state.playtests, build, hardware, loans),
  }
}

// Returns the time that a piece is charged, which is 0 if it has no timing.
pub fn Pool.piece_time(self, playtests: Playtests, piece: Name) -> Micros? {
  @lent_times.get(piece) else playtests.piece_time(@builds[0], @hardware, piece)
}

// ## What one lender lends

type Standing = unchanged | changed | gone

fn standing_of(fingerprint: Name?, in_lender: Name?, is_reported: Bool) -> Standing {
  if fingerprint is none {
    if is_reported { :changed } else { :gone }
  } else {
    if fingerprint == in_lender { :unchanged } else { :changed }
  }
}

type Loan {
  lender: Name,
  reported: Reported,
  shaders: Map<Name, Standing>,
  pieces: Set<Name>,  // those of its unchanged shaders
}

fn Loan.new(
  state: State,
  build: Name,
  lender: Name,
  hardware: Name,
  own_shaders: Set<Name>,
) -> Loan {
  reported = state.playtests.variants_of(lender, hardware)
  var shaders = Map<Name, Standing>(), pieces = Set<Name>()
  for measured in reported.variants {
    shader = measured.variant.shader
    if not shaders.has(shader) {
      shaders[shader] = standing_of(
        state.borrowing.fingerprint(build, shader),
        state.borrowing.fingerprint(lender, shader),
        own_shaders.has(shader),
      )
    }

    if shaders[shader] is :unchanged { pieces.extend(measured.pieces) }
  }

  Loan { lender, reported, shaders, pieces }
}

fn Loan.variant(self, text: Str) -> Measured? {
  measured = try @reported.get(text)
  match @shaders[measured.variant.shader] {
    :unchanged => measured
    :changed => Measured { variant: measured.variant }
    :gone => none
  }
}

fn Loan.summary(self) -> Borrowed {
  Borrowed {
    lender: @lender,
    unchanged: @shaders.count((_, standing) => standing is :unchanged),
    changed: @shaders.count((_, standing) => standing is :changed),
    gone: @shaders.count((_, standing) => standing is :gone),
  }
}

// ## Putting the builds together

// They're in the order of their texts, so it makes no difference to a tie which build had them.
fn pooled_variants(own: Reported, loans: [Loan]) -> Reported {
  var texts = Set.of(own.positions.keys())
  for loan in loans { texts.extend(loan.reported.positions.keys()) }

  var variants = List<Measured>(), positions = Map<Text, Size>()
  for text in texts.keys().sorted() {
    measured = combine([own.get(text)] + loans.map(loan => loan.variant(text))) else continue
    positions[text] = variants.size
    variants.push(measured)
  }

  Reported { variants, positions }
}

// `offers` has what each build has of one variant, best first.
fn combine(offers: [Measured?]) -> Measured? {
  var variant: Variant? = none, pieces = List<Name>()
  for offer in offers {
    measured = offer else continue
    if variant is none { variant = measured.variant }
    if variant != measured.variant { panic("different variants have different texts") }
    pieces.extend(measured.pieces)
  }

  pieces.sort()
  pieces.dedup()
  own = timings.preferred(offers.map(offer => offer?.own else Timings()))
  Measured { variant: try variant, own, pieces }
}

fn lent_times(
  playtests: Playtests,
  build: Name,
  hardware: Name,
  loans: [Loan],
) -> Map<Name, Micros> {
  var pieces = Set<Name>()
  for loan in loans { pieces.add_all(loan.pieces) }

  var times = Map<Name, Micros>()
  for piece in pieces {
    lent = loans.map(loan => {
      if loan.pieces.has(piece) {
        playtests.piece_timings(loan.lender, hardware, piece)
      } else {
        Timings()
      }
    })

    times[piece] =
      timings.preferred([playtests.piece_timings(build, hardware, piece)] + lent).charge()
  }

  times
}
