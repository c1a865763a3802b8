// What programmers have declared so that one build can borrow from another's playtests. It's kept
// apart from the reports, and only a plan puts the two together.
import server/store
import ./units { Name }

pub const max_lenders = 8  // of one build

// A position in a list of lenders, where the best is 0.
pub type Rank = Int where 0 <= it < max_lenders

data Fingerprint { name: Name }
data Lender { build: Name }
data LenderIndexes { lender: store.Index<Name> }

LenderIndexes is store.Indexes<(Name, Rank), Lender> {
  fn add_keys(edit self, _key: (Name, Rank), lender: Lender) { @lender.add(lender.build) }
}

pub type Borrowing {
  // By build and shader.
  fingerprints: store.Table<(Name, Name), Fingerprint> = store.Table(max_rows: 1_000_000),
  // By the build that borrows, and rank. Each lender has a row of its own, so that FORGET only has
  // to remove rows. Rewriting whole lists would take memory that a full server doesn't have.
  lenders: store.Table<(Name, Rank), Lender, store.InMemory, LenderIndexes> = store.Table(),
}

pub Borrowing is store.Tables

pub fn Borrowing.new() -> Borrowing { Borrowing {} }

// ## Fingerprints

pub fn Borrowing.fingerprint(self, build: Name, shader: Name) -> Name? {
  @fingerprints.get((build, shader))?.name
}

pub fn Borrowing.set_fingerprint(edit self, build: Name, shader: Name, fingerprint: Name?) {
  if fingerprint is some(name) {
    @fingerprints.put((build, shader), Fingerprint { name })
  } else {
    @fingerprints.remove((build, shader))
  }
}

// Counts the fingerprints of each build that has any, in order of name.
pub fn Borrowing.shader_counts(self) -> Map<Name, Int> {
  var counts = Map<Name, Int>()
  for row in @fingerprints.all() { counts.increment(row.key().0) }
  counts
}

// ## Lenders

// This may still have a build that's being forgotten, which `State.lenders_of` leaves out.
pub fn Borrowing.declared_lenders(self, build: Name) -> List<Name> {
  claim every lender: Name { result.has(lender) == @lists(build, lender) }

  var found = List<Name>()
  for rank in 0..max_lenders {
    if @lenders.get((build, rank)) is some(lender) { found.push(lender.build) }
  }

  found
}

pub fn Borrowing.set_lenders(edit self, build: Name, lenders: [Name]) {
  require lenders.size <= max_lenders
  claim identical(@fingerprints, old @fingerprints)
  claim every other: Name, rank: Rank {
    if other == build {
      @stored_lender(other, rank) == lenders.get(rank)
    } else {
      @stored_lender(other, rank) == (old self).stored_lender(other, rank)
    }
  }

  for rank in 0..max_lenders {
    if lenders.get(rank) is some(lender) {
      @lenders.put((build, rank), Lender { build: lender })
    } else {
      @lenders.remove((build, rank))
    }
  }
}

// The builds that have any lenders, in order of name.
pub fn Borrowing.borrowers(self) -> List<Name> {
  var builds = @lenders.all().map(row => row.key().0)
  builds.dedup()
  builds
}

// ## Forgetting

// Removes up to `limit` of the rows that name a build, and returns how much of the limit is left.
// If any is, the job is done. Any number of builds may borrow from it, so those rows go in batches
// too.
pub fn Borrowing.forget_some(edit self, build: Name, limit: Size) -> Size {
  // **Forgetting.** It's done only when no row names the build, and other builds lose nothing else.
  claim if result > 0 { @has_no_trace_of(build) }
  claim @keeps_all_but(old self, build)

  @set_lenders(build, [])

  var left = Int(limit)
  while left > 0 {
    invariant @keeps_all_but(old self, build) and @has_no_lenders(build)

    key = @lenders.all_with_key(it => it.lender, build).limit(1).keys().pop() else break
    @lenders.remove(key)
    left -= 2  // for the row, and its entry in the index
  }

  if left <= 0 { return 0 }
  left - @fingerprints.remove_range(:under(build), left).size
}

// ## Terms for the claims

pub spec fn Borrowing.stored_fingerprint(self, build: Name, shader: Name) -> Name? {
  @fingerprints.row((build, shader))?.name
}

pub spec fn Borrowing.stored_lender(self, build: Name, rank: Rank) -> Name? {
  @lenders.row((build, rank))?.build
}

pub spec fn Borrowing.lists(self, build: Name, lender: Name) -> Bool {
  any rank: Rank { @stored_lender(build, rank) == lender }
}

spec fn Borrowing.has_no_lenders(self, build: Name) -> Bool {
  every rank: Rank { @stored_lender(build, rank) is none }
}

pub spec fn Borrowing.has_no_trace_of(self, build: Name) -> Bool {
  @has_no_lenders(build)
    and (every shader: Name { @stored_fingerprint(build, shader) is none })
    and every other: Name { not @lists(other, build) }
}

// Whether every other build has the fingerprints that it had in `was`, and all its other lenders.
pub spec fn Borrowing.keeps_all_but(self, was: Borrowing, build: Name) -> Bool {
  (every other: Name, shader: Name {
    other == build or @stored_fingerprint(other, shader) == was.stored_fingerprint(other, shader)
  })
    and every other: Name, rank: Rank {
      @stored_lender(other, rank) == was.stored_lender(other, rank)
        or (@stored_lender(other, rank) is none
          and (other == build or was.stored_lender(other, rank) == build))
    }
}
