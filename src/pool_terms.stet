// What the claims about borrowing mean, in terms of the stored tables. None of this runs.
part of pool

// A build that may borrow, on one hardware class.
pub spec data Borrower { state: State, build: Name, hardware: Name }

pub spec fn Borrower.recorded(self, from: Name, text: Text) -> Measured? {
  @state.playtests.recorded(from, @hardware, text)
}

// Whether a shader that was reported for `from` is this build's own, and so isn't outdated.
pub spec fn Borrower.owns(self, from: Name, shader: Name) -> Bool {
  from == @build
    or (@state.borrowing.stored_fingerprint(@build, shader) is some(fingerprint)
      and @state.borrowing.stored_fingerprint(from, shader) == fingerprint)
}

pub spec fn Borrower.is_gone(self, shader: Name) -> Bool {
  @state.borrowing.stored_fingerprint(@build, shader) is none and not @has_report_of(shader)
}

spec fn Borrower.has_report_of(self, shader: Name) -> Bool {
  any text: Text { @recorded(@build, text)?.variant.shader == shader }
}

// What's recorded for `from` under this text, if it's of one of this build's own shaders.
pub spec fn Borrower.owned(self, from: Name, text: Text) -> Measured? {
  measured = try @recorded(from, text)
  if @owns(from, measured.variant.shader) { measured } else { none }
}

// `piece_time`, for a term that can't call code.
pub spec fn Pool.charged_time(self, playtests: Playtests, piece: Name) -> Micros? {
  @lent_times.get(piece) else playtests.recorded_time(@build, @hardware, piece)
}

// The variant that's recorded for `from` under this text, unless its shader is gone.
pub spec fn Borrower.variant(self, from: Name, text: Text) -> Variant? {
  measured = try @recorded(from, text)
  if @is_gone(measured.variant.shader) { none } else { measured.variant }
}

spec fn Borrower.has_piece(self, from: Name, text: Text, piece: Name) -> Bool {
  @owned(from, text) is some(measured) and measured.pieces.has(piece)
}

// A lender's timings of a piece only count if one of its unchanged shaders has that piece.
pub spec fn Borrower.piece_timings(self, from: Name, piece: Name) -> Timings? {
  if from == @build or any text: Text { @has_piece(from, text, piece) } {
    @state.playtests.recorded_timings(from, @hardware, piece)
  } else {
    none
  }
}

// Whether `pooled` is what these builds, best first, have between them under one text.
pub spec fn Borrower.is_pooled(self, builds: [Name], text: Text, pooled: Measured?) -> Bool {
  opaque
  measured = pooled else return every from in builds { @variant(from, text) is none }
  (any from in builds { @variant(from, text) == measured.variant })
    and (every from in builds {
      @variant(from, text) is none or @variant(from, text) == measured.variant
    })
    and (every piece: Name {
      measured.pieces.has(piece) == any from in builds { @has_piece(from, text, piece) }
    })
    and timings.is_best_charge(
      measured.own.charge(),
      builds.size,
      at => @owned(try builds.get(at), text)?.own,
    )
}

pub spec fn Borrower.is_piece_charge(self, builds: [Name], piece: Name, time: Int) -> Bool {
  opaque
  timings.is_best_charge(time, builds.size, at => @piece_timings(try builds.get(at), piece))
}

// Whether a pool has just the variants, pieces and charges that its builds give it.
pub spec fn Borrower.is_pool(self, made: Pool) -> Bool {
  (every text: Text { @is_pooled(made.builds, text, made.reported.get(text)) })
    and every piece: Name {
      @is_piece_charge(made.builds, piece, made.charged_time(@state.playtests, piece) else 0)
    }
}

// Whether a loan has its lender's variants, the standing of their shaders and the pieces it lends.
spec fn Borrower.is_loan(self, loan: Loan) -> Bool {
  loan.lender != @build
    and (every text: Text { loan.reported.get(text) == @recorded(loan.lender, text) })
    and (every shader, standing in loan.shaders { @has_standing(loan.lender, shader, standing) })
    and every piece: Name {
      loan.pieces.has(piece) == any text: Text { @has_piece(loan.lender, text, piece) }
    }
}

spec fn Borrower.has_standing(self, lender: Name, shader: Name, standing: Standing) -> Bool {
  (standing is :unchanged) == @owns(lender, shader) and (standing is :gone) == @is_gone(shader)
}

// A borrower, and the builds that go into its pool. It's the first of them.
spec data Lending { borrower: Borrower, builds: List<Name> }

spec fn Lending.is_of(self, playtests: Playtests, build: Name, hardware: Name) -> Bool {
  identical(@borrower.state.playtests, playtests)
    and @borrower.build == build
    and @borrower.hardware == hardware
}

spec fn Lending.has_own(self, own: Reported) -> Bool {
  every text: Text { own.get(text) == @borrower.recorded(@borrower.build, text) }
}

spec fn Lending.has_loans(self, loans: [Loan]) -> Bool {
  @builds.size == loans.size + 1
    and @builds[0] == @borrower.build
    and every at, loan in loans { loan.lender == @builds[at + 1] and @borrower.is_loan(loan) }
}

spec fn Lending.is_pooled(self, text: Text, pooled: Measured?) -> Bool {
  @borrower.is_pooled(@builds, text, pooled)
}

spec fn Lending.is_piece_charge(self, piece: Name, time: Int) -> Bool {
  @borrower.is_piece_charge(@builds, piece, time)
}

spec fn has_piece(offer: Measured?, piece: Name) -> Bool {
  offer is some(measured) and measured.pieces.has(piece)
}

// Whether this is what `from` has to put into the pool under one text.
spec fn Borrower.is_offer(self, from: Name, text: Text, offer: Measured?) -> Bool {
  offer?.variant == @variant(from, text)
    and timings.are_alike(offer?.own, @owned(from, text)?.own)
    and every piece: Name { has_piece(offer, piece) == @has_piece(from, text, piece) }
}

spec fn is_combined(combined: Measured?, offers: [Measured?]) -> Bool {
  measured = combined else return every offer in offers { offer is none }
  (any offer in offers { offer is not none })
    and (every offer in offers { offer is none or offer?.variant == measured.variant })
    and (every piece: Name {
      measured.pieces.has(piece) == any offer in offers { has_piece(offer, piece) }
    })
    and timings.is_best_charge(measured.own.charge(), offers.size, at => (try offers.get(at))?.own)
}

// ## Lemmas

proof fn combined_offers_are_pooled(
  lending: Lending,
  text: Text,
  offers: [Measured?],
  combined: Measured?,
) {
  require offers.size == lending.builds.size, is_combined(combined, offers)
  require every at, offer in offers { lending.borrower.is_offer(lending.builds[at], text, offer) }
  claim lending.is_pooled(text, combined)
}

proof fn unreported_text_is_not_pooled(lending: Lending, own: Reported, loans: [Loan], text: Text) {
  require lending.has_own(own), lending.has_loans(loans)
  require own.get(text) is none, every loan in loans { loan.reported.get(text) is none }
  claim lending.is_pooled(text, none)
}

proof fn no_loan_has_piece(lending: Lending, loans: [Loan], piece: Name) {
  require lending.has_loans(loans), every loan in loans { not loan.pieces.has(piece) }
  claim every at in 1..lending.builds.size {
    lending.borrower.piece_timings(lending.builds[at], piece) is none
  }
}

pub proof fn piece_charge_was_sent(borrower: Borrower, made: Pool, piece: Name) {
  require borrower.is_pool(made)
  claim if made.charged_time(borrower.state.playtests, piece) is some(time) and time > 0 {
    any from in made.builds {
      borrower.piece_timings(from, piece) is some(sent) and sent.holds(time)
    }
  }
}
