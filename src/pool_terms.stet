// What the claims about borrowing mean, in terms of the stored tables. None of this runs.
part of pool

// A build that may borrow, on one hardware class.
pub spec data Borrower { state: State, build: Name, hardware: Name }

pub spec fn Borrower.recorded(self, from: Name, text: Text) -> Measured? {
  @state.playtests.recorded(from, @hardware, text)
}

// Whether a shader that was reported for `from` is this build's own, and so isn't outdated.
pub spec fn Borrower.owns(self, from: Name, shader: Name) -> Bool {
  from == @build
    or (@state.borrowing.stored_fingerprint(@build, shader) is some(fingerprint)
      and @state.borrowing.stored_fingerprint(from, shader) == fingerprint)
}

pub spec fn Borrower.is_gone(self, shader: Name) -> Bool {
  @state.borrowing.stored_fingerprint(@build, shader) is none
    and every text: Text { @recorded(@build, text)?.variant.shader != shader }
}

// What's recorded for `from` under this text, if it's of one of this build's own shaders.
pub spec fn Borrower.owned(self, from: Name, text: Text) -> Measured? {
  measured = try @recorded(from, text)
  if @owns(from, measured.variant.shader) { measured } else { none }
}

// `piece_time`, for a term that can't call code.
pub spec fn Pool.charged_time(self, playtests: Playtests, piece: Name) -> Micros? {
  @lent_times.get(piece) else playtests.recorded_time(try @builds.first(), @hardware, piece)
}
