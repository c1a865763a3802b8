// Each time is from a session of its own.
fn timings_of(times: [Micros]) -> Timings {
  var timings = Timings()
  for session, time in times { timings.add(session, time) }
  timings
}

fn charge_for(times: [Micros]) -> Micros { timings_of(times).charge() }

test charge_for {
  []                                => 0
  [0, 0]                            => 0
  [20_000, 400_000]                 => 400_000
  [20_000, 400_000, 22_000]         => 22_000
  [10_000, 20_000, 40_000]          => 40_000
  [10_000, 20_000, 40_001]          => 20_000
  [10_000, 20_000, 50_000, 100_000] => 100_000
  [10, 10, 90, 90]                  => 90
  [0, 0, 10, 90]                    => 90
  [1, 3_600_000_000, 3_600_000_000] => 3_600_000_000
}

test "a session's first timing is the one that's sampled, even once the sample is full" {
  var timings = timings_of([0])
  for time in [10, 15, 5] { timings.add(0, time) }
  expect timings.charge() == 10

  for session in 1..9 { timings.add(session, 10) }
  timings.add(0, 15)
  expect timings.charge() == 10
}

test "the ninth session is the last that can change the usual time" {
  expect charge_for([10, 10, 10, 10, 90, 90, 90, 90]) == 90
  expect charge_for([10, 10, 10, 10, 90, 90, 90, 90, 10]) == 10
  expect charge_for([10, 10, 10, 10, 90, 90, 90, 90, 10, 90, 90]) == 10
}

test "every timing of a later session counts, unless it's a freak" {
  var timings = timings_of(List.filled(9, Micros(10)))
  for (time, charge) in [(21, 10), (12, 12), (20, 20), (11, 20), (30, 20)] {
    timings.add(9, time)
    expect timings.charge() == charge
  }
}

test "a time from before samples is never a freak, and has no say in the usual time" {
  var timings = saved_before_samples(50)
  for (session, time, charge) in [(0, 10, 50), (1, 10, 50), (2, 60, 50), (3, 70, 70)] {
    timings.add(session, time)
    expect timings.charge() == charge
  }
}

// Each list has one build's times.
fn charge_among(builds: [List<Micros>]) -> Micros {
  preferred(builds.map(times => timings_of(times))).charge()
}

test charge_among {
  [[], [0]]                         => 0
  [[0], [], [7], [9, 9]]            => 7
  [[50, 50], [10, 11]]              => 50
  [[50, 50], [10, 11, 12]]          => 12
  [[50, 50, 0], [5], [10, 11, 900]] => 11
  [[50, 50, 50], [10, 11, 12, 13]]  => 50
  [[], [20, 20, 20], [9, 9, 9, 9]]  => 20
}

test "a time from before samples is a timing, but isn't one of the three" {
  var saved = saved_before_samples(50)
  expect preferred([saved, timings_of([10, 10])]).charge() == 50
  for session in 0..2 { saved.add(session, 50) }
  expect preferred([saved, timings_of([10, 10, 10])]).charge() == 10
}

type FewSessions = Int where 0 <= it < 14
type SmallTime = Int where 0 <= it <= 60
data Sent { session: FewSessions, time: SmallTime }

// The rule as README.md words it, worked out afresh from all that was sent.
fn charge_plainly(history: [Sent]) -> Int {
  timed = history.filter(sent => sent.time > 0)
  var firsts = Map<Int, Int>()
  for sent in timed {
    if firsts.size < 9 and not firsts.has(sent.session) { firsts[sent.session] = sent.time }
  }

  sample = firsts.values().sorted()
  usual = sample.get(sample.size / 2) else return 0
  later = timed.filter(sent => not firsts.has(sent.session)).map(sent => Int(sent.time))
  (sample + later).filter(time => time <= 2 * usual).max() else panic("the usual time is no freak")
}

// A generated list seldom has nine sessions, so the first few each send a time to begin with.
test "the charge is a plain model's at every step, and repeats change nothing" (
  opening: [SmallTime; 12],
  opening_sessions: FewSessions,
  rest: List<Sent>,
) {
  var history = List<Sent>(), timings = Timings()
  for session, time in opening.first_items(opening_sessions) {
    history.push(Sent { session, time })
  }

  history.extend(rest)

  for at, sent in history {
    timings.add(sent.session, sent.time)
    expect timings.charge() == charge_plainly(history[..at + 1])

    var repeated = copy timings
    for earlier in history[..at + 1] { repeated.add(earlier.session, earlier.time) }
    expect repeated == timings
  }
}
