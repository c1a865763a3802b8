// Puts a build's reports on one hardware class together with what its lenders lend. A pool is made
// afresh for each plan, and nothing of it is saved.
part pool_terms

import ./playtests { Measured, Playtests, Reported }
import ./state { State }
import ./timings { Timings }
import ./units { Micros, Name }
import ./variants { Variant }

// How many of a lender's shaders have each standing.
pub data Borrowed { lender: Name, unchanged: Int, changed: Int, gone: Int }

pub type Pool {
  build: Name,
  pub readonly hardware: Name,
  pub readonly builds: List<Name>,  // that build, and then its lenders
  pub readonly borrowed: List<Borrowed> = [],
  pub readonly reported: Reported,        // each variant once, however many builds reported it
  lent_times: Map<Name, Micros> = Map(),  // the charge for each piece that a lender has a say in
}

pub fn Pool.new(state: State, build: Name, hardware: Name) -> Pool {
  // **Borrowing.** It has just what the build reported and its lenders lend, at the right charges.
  claim result.builds == state.builds_for(build) and result.hardware == hardware
  claim Borrower { state, build, hardware }.is_pool(result)
  claim result.reported.has_all_texts()

  spec borrower = Borrower { state, build, hardware }
  builds = state.builds_for(build)
  own = state.playtests.variants_of(build, hardware)
  if builds.size == 1 { return Pool { build, hardware, builds, reported: own } }

  own_shaders = Set.of(own.variants.map(measured => measured.variant.shader))
  loans = builds[1..].map(lender => Loan(state, build, lender, hardware, own_shaders))
  spec lending = Lending { borrower, builds }
  Pool {
    build,
    hardware,
    builds,
    borrowed: loans.map(loan => loan.summary()),
    reported: pooled_variants(own, loans, proof_only(lending)),
    lent_times: lent_times(state.playtests, build, hardware, loans, proof_only(lending)),
  }
}

// Returns the time that a piece is charged, which is 0 if it has no timing.
pub fn Pool.piece_time(self, playtests: Playtests, piece: Name) -> Micros? {
  claim result == @charged_time(playtests, piece)

  @lent_times.get(piece) else playtests.piece_time(@build, @hardware, piece)
}

// ## What one lender lends

type Standing = unchanged | changed | gone

fn standing_of(fingerprint: Name?, in_lender: Name?, is_reported: Bool) -> Standing {
  if fingerprint is none {
    if is_reported { :changed } else { :gone }
  } else {
    if fingerprint == in_lender { :unchanged } else { :changed }
  }
}

type Loan {
  lender: Name,
  reported: Reported,
  shaders: Map<Name, Standing>,
  pieces: Set<Name>,  // those of its unchanged shaders
}

fn Loan.new(
  state: State,
  build: Name,
  lender: Name,
  hardware: Name,
  own_shaders: Set<Name>,
) -> Loan {
  require lender != build
  proved require every shader: Name {
    own_shaders.has(shader) == Borrower { state, build, hardware }.has_report_of(shader)
  }

  claim result.lender == lender and Borrower { state, build, hardware }.is_loan(result)

  spec borrower = Borrower { state, build, hardware }
  reported = state.playtests.variants_of(lender, hardware)
  var shaders = Map<Name, Standing>(), pieces = Set<Name>()
  for at, measured in reported.variants {
    invariant every known, standing in shaders { borrower.has_standing(lender, known, standing) }
    invariant every piece: Name {
      pieces.has(piece) == any earlier in reported.variants[..at] {
        borrower.owns(lender, earlier.variant.shader) and earlier.pieces.has(piece)
      }
    }

    shader = measured.variant.shader
    if not shaders.has(shader) {
      shaders[shader] = standing_of(
        state.borrowing.fingerprint(build, shader),
        state.borrowing.fingerprint(lender, shader),
        own_shaders.has(shader),
      )
    }

    if shaders[shader] is :unchanged { pieces.extend(measured.pieces) }
  }

  Loan { lender, reported, shaders, pieces }
}

fn Loan.variant(self, text: Str) -> Measured? {
  measured = try @reported.get(text)
  match @shaders[measured.variant.shader] {
    :unchanged => measured
    :changed => Measured { variant: measured.variant }
    :gone => none
  }
}

fn Loan.summary(self) -> Borrowed {
  Borrowed {
    lender: @lender,
    unchanged: @shaders.count((_, standing) => standing is :unchanged),
    changed: @shaders.count((_, standing) => standing is :changed),
    gone: @shaders.count((_, standing) => standing is :gone),
  }
}

// ## Putting the builds together

// They're in the order of their texts, so it makes no difference to a tie which build had them.
fn pooled_variants(own: Reported, loans: [Loan], lending: ProofOnly<Lending>) -> Reported {
  proved require lending.has_own(own), lending.has_loans(loans)
  claim every text: Text { lending.is_pooled(text, result.get(text)) }
  claim result.has_all_texts()

  texts = all_texts(own, loans)
  var variants = List<Measured>(), positions = Map<Text, Size>()
  spec var found = List<Text>()  // the text of each variant so far
  for at, text in texts {
    invariant every known, position in positions {
      position < variants.size
        and lending.is_pooled(known, variants[position])
        and texts[..at].has(known)
    }

    invariant every earlier in texts[..at] {
      positions.has(earlier) or lending.is_pooled(earlier, none)
    }

    invariant found.size == variants.size
    invariant every position, known in found { positions.get(known) == position }

    measured = pooled_variant(own, loans, text, lending) else continue
    positions[text] = variants.size
    variants.push(measured)
    spec found = found + [text]
  }

  prove every text: Text {
    if not texts.has(text) { lending.is_pooled(text, none) }
  } by {
    unreported_text_is_not_pooled(lending, own, loans, text)
  }

  pooled = Reported { variants, positions }
  prove every position, measured in pooled.variants { pooled.get(found[position]) == measured }
  pooled
}

fn all_texts(own: Reported, loans: [Loan]) -> List<Text> {
  claim every text: Text {
    if own.positions.has(text) or any loan in loans { loan.reported.positions.has(text) } {
      result.has(text)
    }
  }

  claim every j in 0..result.size {
    every i in 0..j { result[i] != result[j] }
  }

  var texts = Set.of(own.positions.keys())
  for at, loan in loans {
    invariant every text: Text {
      if own.positions.has(text)
          or any earlier in loans[..at] { earlier.reported.positions.has(text) } {
        texts.has(text)
      }
    }

    texts.extend(loan.reported.positions.keys())
  }

  texts.keys().sorted()
}

fn pooled_variant(
  own: Reported,
  loans: [Loan],
  text: Text,
  lending: ProofOnly<Lending>,
) -> Measured? {
  proved require lending.has_own(own), lending.has_loans(loans)
  claim lending.is_pooled(text, result)

  offers = [own.get(text)] + loans.map(loan => loan.variant(text))
  prove every at, offer in offers { lending.borrower.is_offer(lending.builds[at], text, offer) }
  combined = combine(offers)
  proof combined_offers_are_pooled(lending, text, offers, combined)
  combined
}

// `offers` has what each build has of one variant, best first.
fn combine(offers: [Measured?]) -> Measured? {
  claim is_combined(result, offers)

  var variant: Variant? = none, pieces = List<Name>()
  for at, offer in offers {
    invariant every earlier in offers[..at] { earlier is none or earlier?.variant == variant }
    invariant variant is none or any earlier in offers[..at] { earlier is not none }
    invariant every piece: Name {
      pieces.has(piece) == any earlier in offers[..at] { has_piece(earlier, piece) }
    }

    measured = offer else continue
    if variant is none { variant = measured.variant }
    if variant != measured.variant { panic("different variants have different texts") }
    pieces.extend(measured.pieces)
  }

  pieces.sort()
  pieces.dedup()
  own = timings.preferred(offers.map(offer => offer?.own else Timings()))
  Measured { variant: try variant, own, pieces }
}

fn lent_times(
  playtests: Playtests,
  build: Name,
  hardware: Name,
  loans: [Loan],
  lending: ProofOnly<Lending>,
) -> Map<Name, Micros> {
  proved require lending.is_of(playtests, build, hardware), lending.has_loans(loans)
  claim every piece: Name {
    lending.is_piece_charge(
      piece,
      result.get(piece) else playtests.recorded_time(build, hardware, piece) else 0,
    )
  }

  var pieces = Set<Name>()
  for at, loan in loans {
    invariant every earlier in loans[..at] {
      every piece: Name {
        if earlier.pieces.has(piece) { pieces.has(piece) }
      }
    }

    pieces.add_all(loan.pieces)
  }

  var times = Map<Name, Micros>()
  for piece in pieces {
    invariant every known, time in times { lending.is_piece_charge(known, time) }
    invariant every known: Name {
      if pieces.has(known) { _rest.has(known) or times.has(known) }
    }

    times[piece] = lent_time(playtests, build, hardware, loans, piece, lending)
  }

  prove every piece: Name {
    if not times.has(piece) {
      lending.is_piece_charge(piece, playtests.recorded_time(build, hardware, piece) else 0)
    }
  } by {
    no_loan_has_piece(lending, loans, piece)
  }

  times
}

fn lent_time(
  playtests: Playtests,
  build: Name,
  hardware: Name,
  loans: [Loan],
  piece: Name,
  lending: ProofOnly<Lending>,
) -> Micros {
  proved require lending.is_of(playtests, build, hardware), lending.has_loans(loans)
  claim lending.is_piece_charge(piece, result)

  lent = loans.map(loan => {
    if loan.pieces.has(piece) {
      playtests.piece_timings(loan.lender, hardware, piece)
    } else {
      Timings()
    }
  })

  offers = [playtests.piece_timings(build, hardware, piece)] + lent
  prove every at, offer in offers {
    timings.are_alike(offer, lending.borrower.piece_timings(lending.builds[at], piece))
  }

  timings.preferred(offers).charge()
}
