// What the test machines have reported. Every key begins with the build, so one build's reports
// never mix with another's.
part playtests_terms

import bitset { BitSet }
import server/store
import ./rejection { Rejection }
import ./timings { Timings }
import ./units { Micros, Name, SessionNumber }
import ./variants { Variant }

pub const max_pieces = 64  // of one variant

// A position in a session's route, counting from 1.
pub type Step = Int where it >= 1

// One run of the game, from its start with nothing compiled. The client chooses `name`.
pub data Session { build: Name, hardware: Name, name: Name }

// A part that variants can share, such as a vertex stage, and how long it took to compile.
pub data Piece { name: Name, time: Micros }

// What a variant took to compile. `own_time` is what it took besides its pieces.
pub data Compile { variant: Variant, own_time: Micros, pieces: List<Piece> }

pub type Event =
  | enter(step: Step, level: Name)
  | first_use(level: Name, compile: Compile)
  | time(Compile)

pub data Report { session: Session, event: Event }

data Progress { number: SessionNumber, steps: Size = 0 }
data Visit { level: Name }
data Sessions { numbers: BitSet }
data Mark {}
type PieceTable = store.Table<(Name, Name, Name), Timings>

// The timings of a variant's own time, and every piece that it was reported with.
pub data Measured { variant: Variant, own: Timings = Timings(), pieces: List<Name> = [] }

pub Measured is store.Row {
  version = 2
  fn upgrade(take old: MeasuredV1) -> Measured {
    own = timings.saved_before_samples(old.own_time)
    Measured { variant: old.variant, own, pieces: old.pieces }
  }
}

data MeasuredV1 { variant: Variant, own_time: Micros = 0, pieces: List<Name> = [] }
pub MeasuredV1 is store.Row

pub type Playtests {
  // By build, hardware class, and the names of the sender and the session.
  sessions: store.Table<(Name, Name, Text, Name), Progress> = store.Table(max_rows: 200_000),
  // By build, hardware class, session and step.
  visits: store.Table<(Name, Name, SessionNumber, Step), Visit> = store.Table(max_rows: 2_000_000),
  // Who has entered a level, by build, hardware class and level.
  visitors: store.Table<(Name, Name, Name), Sessions> = store.Table(),
  // By build, hardware class and the variant's text.
  variants: store.Table<(Name, Name, Text), Measured> = store.Table(max_rows: 1_000_000),
  // By build, hardware class and name.
  pieces: store.Table<(Name, Name, Name), Timings> = store.Table(max_rows: 2_000_000),
  // Who first used a variant in a level, by build, hardware class, level and the variant's text.
  first_users: store.Table<(Name, Name, Name, Text), Sessions> = store.Table(max_rows: 4_000_000),
  // The builds that are being removed. What's left of their rows may not agree with each other.
  forgetting: store.Table<Name, Mark> = store.Table(),
}

pub Playtests is store.Tables

pub fn Playtests.new() -> Playtests { Playtests {} }

// ## Recording

// A report that's sent again changes nothing. Each sender has its own names for sessions.
pub fn Playtests.record(edit self, sender: Str, report: Report) {
  // **Reports.** One that's accepted is stored, under its own sender, build and hardware class.
  claim if succeeds { @holds(sender, report) }
  claim every build: Name, hardware: Name {
    (build == report.session.build and hardware == report.session.hardware)
      or @has_same_rows(old self, build, hardware)
  }

  // It takes nothing away from earlier reports, and brings in no time or piece but its own.
  claim every build: Name { @keeps_rows(old self, build) }
  claim @has_only_costs_of(old self, report)

  // **Repeats.** One that's already stored is accepted, and changes nothing.
  claim if (old self).holds(sender, report) and not (old self).is_forgetting(report.session.build) {
    succeeds and identical(self, old self)
  }

  claim if fails { identical(self, old self) }
  claim identical(@forgetting, old @forgetting)

  if @is_forgetting(report.session.build) { fail Rejection.forgetting }
  match report.event {
    :enter(step, level) => @enter(sender, report.session, step, level)
    :first_use(level, compile) => @add_first_use(sender, report.session, level, compile)
    :time(compile) => @add_timing(sender, report.session, compile)
  }
}

fn Playtests.enter(edit self, sender: Str, session: Session, step: Step, level: Name) {
  Session { build, hardware, name } = session
  progress = @sessions.get((build, hardware, sender, name)) else @next_session(build, hardware)
  Progress { number, steps } = progress
  if step <= steps {
    if @visits.get((build, hardware, number, step)) != Visit { level } { fail Rejection.conflict }
    return
  }

  if step > steps + 1 { fail Rejection.gap }

  @sessions.put((build, hardware, sender, name), Progress { number, steps: step })
  @visits.insert((build, hardware, number, step), Visit { level })
  var numbers = @visitors_of(build, hardware, level)
  if numbers.add(number) {
    @visitors.put((build, hardware, level), Sessions { numbers })
  }
}

fn Playtests.next_session(self, build: Name, hardware: Name) -> Progress {
  number = SessionNumber.of(@sessions.count_under((build, hardware))) else fail Rejection.full
  Progress { number }
}

fn Playtests.add_first_use(
  edit self,
  sender: Str,
  session: Session,
  level: Name,
  compile: Compile,
) {
  Session { build, hardware, name } = session
  number = @sessions.get((build, hardware, sender, name))?.number else fail Rejection.not_entered
  if not @visitors_of(build, hardware, level).has(number) { fail Rejection.not_entered }

  text = compile.variant.text()
  @add_compile(build, hardware, number, text, compile)

  var numbers = @first_users.get((build, hardware, level, text))?.numbers else BitSet()
  if numbers.add(number) {
    @first_users.put((build, hardware, level, text), Sessions { numbers })
  }
}

// This may be a session's first report, and then it starts with no steps.
fn Playtests.add_timing(edit self, sender: Str, session: Session, compile: Compile) {
  Session { build, hardware, name } = session
  known = @sessions.get((build, hardware, sender, name))
  progress = known else @next_session(build, hardware)
  @add_compile(build, hardware, progress.number, compile.variant.text(), compile)
  if known is none { @sessions.put((build, hardware, sender, name), progress) }
}

// `text` is the variant's.
fn Playtests.add_compile(
  edit self,
  build: Name,
  hardware: Name,
  number: SessionNumber,
  text: Text,
  compile: Compile,
) {
  Compile { variant, own_time, pieces } = compile
  known = @variants.get((build, hardware, text))
  var measured = known else Measured { variant }
  if measured.variant != variant { panic("different variants have different texts") }
  measured.own.add(number, own_time)
  add_names(edit measured.pieces, pieces)
  if measured.pieces.size > max_pieces { fail Rejection.full }

  // Most reports repeat what's known, so a row is only written if it changes.
  if known != measured { @variants.put((build, hardware, text), measured) }
  add_times(edit @pieces, build, hardware, number, pieces)
}

fn add_names(edit names: List<Name>, pieces: [Piece]) {
  claim every name: Name {
    names.has(name) == ((old names).has(name) or any piece in pieces { piece.name == name })
  }

  claim if every piece in pieces { (old names).has(piece.name) } { names == old names }

  for piece in pieces { _ = names.push_unique(piece.name) }
}

fn add_times(
  edit rows: PieceTable,
  build: Name,
  hardware: Name,
  number: SessionNumber,
  pieces: [Piece],
) {
  claim every piece in pieces { has_time(rows, build, hardware, number, piece) }
  claim keeps_times(rows, old rows)
  claim adds_only_times_of(rows, old rows, build, hardware, pieces)
  claim if every piece in pieces { has_time(old rows, build, hardware, number, piece) } {
    identical(rows, old rows)
  }

  for piece in pieces {
    key = (build, hardware, piece.name)
    known = rows.get(key)
    var heard = known else Timings()
    heard.add(number, piece.time)
    if known != heard { rows.put(key, heard) }
  }
}

// ## Forgetting

pub fn Playtests.is_forgetting(self, build: Name) -> Bool { @forgetting.has(build) }

pub fn Playtests.builds_being_forgotten(self) -> List<Name> { @forgetting.all().keys() }

pub fn Playtests.start_forgetting(edit self, build: Name) { @forgetting.put(build, Mark {}) }

// Removes up to `limit` of a build's rows, and returns true if the job is done. A removal takes
// memory until it's saved, and there may be little left, so a large row counts as several.
pub fn Playtests.forget_some(edit self, build: Name, limit: Size) -> Bool {
  // **Forgetting.** It's done only when none of the build's rows is left, and it touches no others.
  claim result == not @is_forgetting(build)
  claim if result and (old self).is_forgetting(build) { @has_no_rows(build) }
  claim every other: Name {
    (other == build and (old self).is_forgetting(build))
      or (@keeps_rows(old self, other) and @is_forgetting(other) == (old self).is_forgetting(other))
  }

  // Another client may have finished the job, and then any rows are new ones.
  if not @is_forgetting(build) { return true }

  var left = Int(limit)
  while left > 0 {
    invariant every other: Name { other == build or @keeps_rows(old self, other) }

    ((_, _, _, text), _) = @first_users.remove_range(:under(build), 1).pop() else break
    left -= 1 + text.size / 256
  }

  while left > 0 {
    invariant every other: Name { other == build or @keeps_rows(old self, other) }

    ((_, _, text), measured) = @variants.remove_range(:under(build), 1).pop() else break
    left -= 1 + text.size / 256 + measured.pieces.size / 8
  }

  if left <= 0 { return false }

  left -= @pieces.remove_range(:under(build), left).size
  left -= @visitors.remove_range(:under(build), left).size
  left -= @visits.remove_range(:under(build), left).size
  left -= @sessions.remove_range(:under(build), left).size
  if left <= 0 { return false }

  @forgetting.remove(build)
  true
}

// ## Reading

// The variants of one build and hardware class, in the order of their texts, and where each text
// is.
pub data Reported { variants: List<Measured>, positions: Map<Text, Size> }

pub fn Reported.get(self, text: Str) -> Measured? { @variants.get(try @positions.get(text)) }

pub spec fn Reported.has_all_texts(self) -> Bool {
  every measured in @variants {
    any text: Text { @get(text) == measured }
  }
}

pub fn Playtests.variants_of(self, build: Name, hardware: Name) -> Reported {
  claim every measured in result.variants {
    any text: Text { @recorded(build, hardware, text) == measured }
  }

  claim every text: Text { result.get(text) == @recorded(build, hardware, text) }

  var found = List<Measured>(), positions = Map<Text, Size>()
  for row in @variants.all().under((build, hardware)) {
    invariant every text: Text {
      if @recorded(build, hardware, text) is some(measured) {
        _rest.rows_left().has((build, hardware, text))
          or (positions.get(text) is some(position) and found.get(position) == measured)
      }
    }

    invariant every text, position in positions {
      position < found.size and @recorded(build, hardware, text) == found[position]
    }

    (_, _, key) = row.key()
    prove @recorded(build, hardware, key) == row.value()
    positions[key] = found.size
    found.push(row.value())
  }

  Reported { variants: found, positions }
}

// Returns the time that a piece is charged, which is 0 if it has no timing.
pub fn Playtests.piece_time(self, build: Name, hardware: Name, piece: Name) -> Micros? {
  @pieces.read((build, hardware, piece), known => known.charge())
}

// They're empty if the piece wasn't reported.
pub fn Playtests.piece_timings(self, build: Name, hardware: Name, piece: Name) -> Timings {
  @pieces.get((build, hardware, piece)) else Timings()
}

// Returns the sessions that first used each variant in a level. Variants whose texts have the same
// `key_of` count as one, and those that have none are left out.
pub fn Playtests.first_users_by<K: Key + Copy + Owned>(
  self,
  build: Name,
  hardware: Name,
  level: Name,
  key_of: fn(Str) -> K?,
) -> Map<K, BitSet> {
  claim every text: Text {
    if @saw_use(build, hardware, level, text) and key_of(text) is some(key) { result.has(key) }
  }

  var users = Map<K, BitSet>()
  for row in @first_users.all().under((build, hardware, level)) {
    invariant every text: Text {
      if @saw_use(build, hardware, level, text) and key_of(text) is some(key) {
        _rest.rows_left().has((build, hardware, level, text)) or users.has(key)
      }
    }

    (_, _, _, used) = row.key()
    if key_of(used) is some(key) {
      users.get_or_insert(key, BitSet()).add_all(row.value().numbers)
    } else if not @variants.has((build, hardware, used)) {
      panic("a first use is saved with its variant")
    }
  }

  users
}

pub fn Playtests.count_variants_in(self, build: Name, hardware: Name, level: Name) -> Int {
  @first_users.count_under((build, hardware, level))
}

pub fn Playtests.visitors_of(self, build: Name, hardware: Name, level: Name) -> BitSet {
  @visitors.get((build, hardware, level))?.numbers else BitSet()
}

// Returns the levels that each session of a build entered, in order, on any hardware.
pub fn Playtests.routes(self, build: Name) -> List<List<Name>> {
  var routes = List<List<Name>>()
  for row in @visits.all().under(build) {
    (_, _, _, step) = row.key()
    if step == 1 { routes.push([]) }
    routes[routes.size - 1].push(row.value().level)
  }

  routes
}

pub fn Playtests.has_sessions(self, build: Name, hardware: Name) -> Bool {
  @sessions.count_under((build, hardware)) > 0
}

// Counts the sessions of each build and hardware class that has any.
pub fn Playtests.session_counts(self) -> Map<(Name, Name), Int> {
  var counts = Map<(Name, Name), Int>()
  for row in @sessions.all() {
    (build, hardware, _, _) = row.key()
    counts.increment((build, hardware))
  }

  counts
}
