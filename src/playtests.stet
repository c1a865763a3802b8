// What the test machines have reported. Every key begins with the build, so one build's reports
// never mix with another's.
import bitset { BitSet }
import server/store
import ./rejection { Rejection }
import ./units { Name }

// The sessions of one build on one hardware class are numbered from 0, so that a set of them takes
// a bit for each.
const max_sessions = 10_000
type SessionNumber = Int where 0 <= it < max_sessions

// A position in a session's route, counting from 1.
pub type Step = Int where it >= 1

// One run of the game, from its start with nothing compiled. The client chooses `name`.
pub data Session { build: Name, hardware: Name, name: Name }

pub type Event = enter(step: Step, level: Name)
pub data Report { session: Session, event: Event }

data Progress { number: SessionNumber, steps: Size = 0 }
data Visit { level: Name }
data Sessions { numbers: BitSet }

pub type Playtests {
  // By build, hardware class, and the names of the sender and the session.
  sessions: store.Table<(Name, Name, Text, Name), Progress> = store.Table(max_rows: 200_000),
  // By build, hardware class, session and step.
  visits: store.Table<(Name, Name, SessionNumber, Step), Visit> = store.Table(max_rows: 2_000_000),
  // Who has entered a level, by build, hardware class and level.
  visitors: store.Table<(Name, Name, Name), Sessions> = store.Table(),
}

pub Playtests is store.Tables

pub fn Playtests.new() -> Playtests { Playtests {} }

// ## Recording

// A report that's sent again changes nothing. Each sender has its own names for sessions.
pub fn Playtests.record(edit self, sender: Str, report: Report) {
  match report.event {
    :enter(step, level) => @enter(sender, report.session, step, level)
  }
}

fn Playtests.enter(edit self, sender: Str, session: Session, step: Step, level: Name) {
  Session { build, hardware, name } = session
  progress = @sessions.get((build, hardware, sender, name)) else @next_session(build, hardware)
  Progress { number, steps } = progress
  if step <= steps {
    if @visits.get((build, hardware, number, step)) != Visit { level } { fail Rejection.conflict }
    return
  }

  if step > steps + 1 { fail Rejection.gap }

  @sessions.put((build, hardware, sender, name), Progress { number, steps: step })
  @visits.insert((build, hardware, number, step), Visit { level })
  var numbers = @visitors_of(build, hardware, level)
  if numbers.add(number) {
    @visitors.put((build, hardware, level), Sessions { numbers })
  }
}

fn Playtests.next_session(self, build: Name, hardware: Name) -> Progress {
  number = SessionNumber.of(@sessions.count_under((build, hardware))) else fail Rejection.full
  Progress { number }
}

// ## Reading

pub fn Playtests.visitors_of(self, build: Name, hardware: Name, level: Name) -> BitSet {
  @visitors.get((build, hardware, level))?.numbers else BitSet()
}

// Returns the levels that each session of a build entered, in order, on any hardware.
pub fn Playtests.routes(self, build: Name) -> List<List<Name>> {
  var routes = List<List<Name>>()
  for row in @visits.all().under(build) {
    (_, _, _, step) = row.key()
    if step == 1 { routes.push([]) }
    routes[routes.size - 1].push(row.value().level)
  }

  routes
}

// Counts the sessions of each build and hardware class that has any.
pub fn Playtests.session_counts(self) -> Map<(Name, Name), Int> {
  var counts = Map<(Name, Name), Int>()
  for row in @sessions.all() {
    (build, hardware, _, _) = row.key()
    counts.increment((build, hardware))
  }

  counts
}
