// What programmers have declared so that one build can borrow from another's playtests. It's kept
// apart from the reports, and only a plan puts the two together.
import server/store
import ./units { Name }

pub const max_lenders = 8  // of one build

data Fingerprint { name: Name }
data Lenders { builds: List<Name> }  // best first
data LenderIndexes { lender: store.Index<Name> }

LenderIndexes is store.Indexes<Name, Lenders> {
  fn add_keys(edit self, _borrower: Name, lenders: Lenders) {
    claim every build: Name {
      @lender.has(build) == ((old @lender).has(build) or lenders.builds.has(build))
    }

    for build in lenders.builds { @lender.add(build) }
  }
}

pub type Borrowing {
  // By build and shader.
  fingerprints: store.Table<(Name, Name), Fingerprint> = store.Table(max_rows: 1_000_000),
  // By the build that borrows.
  lenders: store.Table<Name, Lenders, store.InMemory, LenderIndexes> = store.Table(),
}

pub Borrowing is store.Tables

pub fn Borrowing.new() -> Borrowing { Borrowing {} }

// ## Fingerprints

pub fn Borrowing.fingerprint(self, build: Name, shader: Name) -> Name? {
  @fingerprints.get((build, shader))?.name
}

pub fn Borrowing.set_fingerprint(edit self, build: Name, shader: Name, fingerprint: Name?) {
  if fingerprint is some(name) {
    @fingerprints.put((build, shader), Fingerprint { name })
  } else {
    @fingerprints.remove((build, shader))
  }
}

// Counts the fingerprints of each build that has any, in order of name.
pub fn Borrowing.shader_counts(self) -> Map<Name, Int> {
  var counts = Map<Name, Int>()
  for row in @fingerprints.all() { counts.increment(row.key().0) }
  counts
}

// ## Lenders

// This may still have a build that's being forgotten, which `State.lenders_of` leaves out.
pub fn Borrowing.declared_lenders(self, build: Name) -> List<Name> {
  @lenders.get(build)?.builds else []
}

pub fn Borrowing.set_lenders(edit self, build: Name, lenders: [Name]) {
  if lenders.is_empty() {
    @lenders.remove(build)
  } else {
    @lenders.put(build, Lenders { builds: copy lenders })
  }
}

pub fn Borrowing.borrowers(self) -> List<Name> { @lenders.all().keys() }

// ## Forgetting

// Removes a build from up to `limit` rows, and returns how much of the limit is left. If any is,
// the job is done. Any number of builds may borrow from it, so their lists are edited in batches
// too.
pub fn Borrowing.forget_some(edit self, build: Name, limit: Size) -> Size {
  // **Forgetting.** It's done only when no row names the build, and other builds lose nothing else.
  claim if result > 0 { @has_no_trace_of(build) }
  claim @keeps_all_but(old self, build)

  @lenders.remove(build)

  // A list has an entry in the index for each lender, so it counts as several rows.
  var left = Int(limit)
  while left > 0 {
    invariant @keeps_all_but(old self, build) and @lenders.row(build) is none

    borrower = @lenders.all_with_key(it => it.lender, build).limit(1).keys().pop() else break
    lenders = @declared_lenders(borrower)
    @set_lenders(borrower, lenders.filter(lender => lender != build))
    left -= 1 + lenders.size
  }

  if left <= 0 { return 0 }
  left - @fingerprints.remove_range(:under(build), left).size
}

// ## Terms for the claims

pub spec fn Borrowing.stored_fingerprint(self, build: Name, shader: Name) -> Name? {
  @fingerprints.row((build, shader))?.name
}

pub spec fn Borrowing.stored_lenders(self, build: Name) -> [Name] {
  @lenders.row(build)?.builds else []
}

pub spec fn Borrowing.has_no_trace_of(self, build: Name) -> Bool {
  @lenders.row(build) is none
    and (every shader: Name { @fingerprints.row((build, shader)) is none })
    and every other: Name { not @stored_lenders(other).has(build) }
}

// Whether every other build has the fingerprints that it had in `was`, and all its other lenders.
pub spec fn Borrowing.keeps_all_but(self, was: Borrowing, build: Name) -> Bool {
  (every other: Name, shader: Name {
    other == build or @stored_fingerprint(other, shader) == was.stored_fingerprint(other, shader)
  })
    and every other: Name, lender: Name {
      other == build
        or lender == build
        or @stored_lenders(other).has(lender) == was.stored_lenders(other).has(lender)
    }
}
