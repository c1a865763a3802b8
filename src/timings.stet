// Decides what one piece, or one reported variant's own time, is charged. A timing is a time above
// 0, and 0 means "not measured".
import ./units { Micros, SessionNumber }

const sample_size = 9

// The first timing that a session sent.
pub data Sampled { session: SessionNumber, time: Micros }

pub type Timings {
  // The first sessions to send a timing, fastest first.
  pub readonly sample: List<Sampled> = [],
  // The slowest timing that can never become a freak, or 0. Once the sample is full the usual time
  // is fixed, so a later session's timing is judged as it arrives, and only the slowest is kept.
  pub readonly settled: Micros = 0,
}
  claim @sample.size <= sample_size
  claim every first in @sample { first.time > 0 }
  claim every j in 0..@sample.size {
    every i in 0..j {
      @sample[i].time <= @sample[j].time and @sample[i].session != @sample[j].session
    }
  }

pub fn Timings.new() -> Timings { Timings {} }

pub fn Timings.add(edit self, session: SessionNumber, time: Micros) {
  if time == 0 or @sample.any(first => first.session == session) { return }

  if @sample.size < sample_size {
    @sample.insert(@sample.partition_point(first => first.time <= time), Sampled { session, time })
  } else if not @is_freak(time) {
    @settled = max(@settled, time)
  }
}

// Returns the slowest timing that isn't a freak, or 0 if there's no timing.
pub fn Timings.charge(self) -> Micros {
  max(@settled, @sample.last_where(first => not @is_freak(first.time))?.time else 0)
}

// The usual time is the sample's middle timing, or the slower of the middle two.
fn Timings.is_freak(self, time: Micros) -> Bool {
  require not @sample.is_empty()

  usual = @sample[@sample.size / 2].time
  time > 2 * usual
}
