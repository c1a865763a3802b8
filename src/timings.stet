// Decides what one piece, or one reported variant's own time, is charged. A timing is a time above
// 0, and 0 means "not measured".
import server/store
import ./units { Micros, SessionNumber }

const sample_size = 9
const trusted_sample_size = 3  // the fewest timings that can reveal a freak

// The first timing that a session sent.
pub data Sampled { session: SessionNumber, time: Micros }

pub type Timings {
  // The first sessions to send a timing, fastest first.
  pub readonly sample: List<Sampled> = [],
  // The slowest timing that can never become a freak, or 0. Once the sample is full the usual time
  // is fixed, so a later session's timing is judged as it arrives, and only the slowest is kept.
  pub readonly settled: Micros = 0,
}
  claim @sample.size <= sample_size
  claim every first in @sample { first.time > 0 }
  // allow(slow-guard): a sample has nine timings at most
  claim every j in 0..@sample.size {
    every i in 0..j {
      @sample[i].time <= @sample[j].time and @sample[i].session != @sample[j].session
    }
  }

pub Timings is store.Row {
  version = 2
  fn upgrade(take old: TimingsV1) -> Timings { saved_before_samples(old.slowest) }
}

data TimingsV1 { slowest: Micros }
pub TimingsV1 is store.Row

// Earlier releases saved only the slowest time, and not who sent it. It's never a freak.
pub fn saved_before_samples(slowest: Micros) -> Timings { Timings { settled: slowest } }

pub fn Timings.new() -> Timings { Timings {} }

pub fn Timings.add(edit self, session: SessionNumber, time: Micros) {
  claim @has_heard(session, time) and @keeps(old self)
  claim every other: Int {
    not @holds(other) or (old self).holds(other) or other == time
  }

  // **Repeats.** A session is in the sample once, and no other time counts twice either.
  claim if (old self).has_heard(session, time) { identical(self, old self) }

  // **Timings.** Any other joins the sample if there's room, and otherwise is no freak.
  claim if not (old self).has_heard(session, time) {
    if old @sample.size < 9 {
      @sample.has(Sampled { session, time })
        and @sample.size == old @sample.size + 1
        and @settled == old @settled
    } else {
      @settled == time
    }
  }

  if time == 0 or @sample.any(first => first.session == session) { return }

  if @sample.size < sample_size {
    @sample.insert(@sample.partition_point(first => first.time <= time), Sampled { session, time })
  } else if not @is_freak(time) {
    @settled = max(@settled, time)
  }
}

// Returns the slowest timing that isn't a freak, or 0 if there's no timing.
pub fn Timings.charge(self) -> Micros {
  // **Timings.** It's a timing that was sent, and is never below the usual time.
  claim if @sample.is_empty() and @settled == 0 { result == 0 } else { @holds(result) }
  claim result >= @usual()

  // It's no freak, and only a freak is slower.
  claim result == @settled or result <= 2 * @usual()
  claim result >= @settled
    and every first in @sample { first.time <= result or first.time > 2 * @usual() }

  max(@settled, @sample.last_where(first => not @is_freak(first.time))?.time else 0)
}

// The usual time is the sample's middle timing, or the slower of the middle two.
fn Timings.is_freak(self, time: Micros) -> Bool {
  require not @sample.is_empty()

  usual = @sample[@sample.size / 2].time
  time > 2 * usual
}

// Chooses which build's timings of one thing to charge by. The best build comes first.
pub fn preferred(offers: [Timings]) -> Timings {
  claim offers.is_empty() or is_best_charge(result.charge(), offers.size, at => offers.get(at))

  offers.first_where(offer => offer.sample.size >= trusted_sample_size)
    else offers.first_where(offer => offer.charge() > 0)
    else Timings()
}

// ## Terms for the claims

// Whether `time` is the charge of the first of `count` builds that has three timings in its sample,
// or failing that of the first with any timing, or else is 0.
pub spec fn is_best_charge(time: Int, count: Int, offer_at: fn(Int) -> Timings?) -> Bool {
  any best in 0..count {
    time == (offer_at(best)?.charge() else 0)
      and (every at in 0..count { weight(offer_at(at)) <= weight(offer_at(best)) })
      and every at in 0..best { weight(offer_at(at)) < weight(offer_at(best)) }
  }
}

spec fn weight(offer: Timings?) -> Int {
  timings = offer else return 0
  if timings.sample.size >= 3 { 2 } else if timings.charge() > 0 { 1 } else { 0 }
}

// Whether `is_best_charge` can't tell two offers apart.
pub spec fn are_alike(a: Timings?, b: Timings?) -> Bool {
  weight(a) == weight(b) and (a?.charge() else 0) == (b?.charge() else 0)
}

// Whether this time from this session has been taken into account, so that it can't add anything.
pub spec fn Timings.has_heard(self, session: Int, time: Int) -> Bool {
  time == 0
    or @has_sampled(session)
    or (@sample.size == 9 and (time <= @settled or time > 2 * @usual()))
}

spec fn Timings.has_sampled(self, session: Int) -> Bool {
  any first in @sample { first.session == session }
}

spec fn Timings.usual(self) -> Int { @sample.get(@sample.size / 2)?.time else 0 }

// Whether this has lost nothing that `was` had heard.
pub spec fn Timings.keeps(self, was: Timings) -> Bool {
  opaque

  claim if self == was { result }

  @settled >= was.settled
    and (every first in was.sample { @sample.has(first) })
    and (was.sample.size < 9 or @sample == was.sample)
}

// Whether a timing is one of those that the charge is chosen from.
pub spec fn Timings.holds(self, time: Int) -> Bool {
  time > 0 and (time == @settled or any first in @sample { first.time == time })
}

// **Timings.** However wild the others are, more than half of a sample fits in what's charged.
pub proof fn charge_covers_most(timings: Timings) {
  claim every at, first in timings.sample {
    if 2 * at <= timings.sample.size { first.time <= timings.charge() }
  }
}
