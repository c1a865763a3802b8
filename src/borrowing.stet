// What programmers have declared so that one build can borrow from another's playtests. It's kept
// apart from the reports, and only a plan puts the two together.
import server/store
import ./units { Name }

data Fingerprint { name: Name }

pub type Borrowing {
  // By build and shader.
  fingerprints: store.Table<(Name, Name), Fingerprint> = store.Table(max_rows: 1_000_000),
}

pub Borrowing is store.Tables

pub fn Borrowing.new() -> Borrowing { Borrowing {} }

// ## Fingerprints

pub fn Borrowing.fingerprint(self, build: Name, shader: Name) -> Name? {
  @fingerprints.get((build, shader))?.name
}

pub fn Borrowing.set_fingerprint(edit self, build: Name, shader: Name, fingerprint: Name?) {
  if fingerprint is some(name) {
    @fingerprints.put((build, shader), Fingerprint { name })
  } else {
    @fingerprints.remove((build, shader))
  }
}

// Counts the fingerprints of each build that has any, in order of name.
pub fn Borrowing.shader_counts(self) -> Map<Name, Int> {
  var counts = Map<Name, Int>()
  for row in @fingerprints.all() { counts.increment(row.key().0) }
  counts
}

// ## Forgetting

// Removes a build from up to `limit` rows, and returns how much of the limit is left. If any is,
// the job is done.
pub fn Borrowing.forget_some(edit self, build: Name, limit: Size) -> Size {
  limit - @fingerprints.remove_range(:under(build), limit).size
}
