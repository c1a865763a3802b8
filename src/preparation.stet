// A loading screen's list, and what it costs. Other modules can't write its fields, so however a
// list is chosen, it fits its allowance, and has nothing that's untimed and nothing twice.
import bitset { BitSet }
import ./units { Micros }

// What there is to compile. Variants and pieces are known by their positions: `times` has each
// piece's compile time, or 0 if it has no timing, and `needs` has each variant's pieces.
pub data Workload { times: List<Micros>, needs: List<List<Size>> }
  where every pieces in needs { is_set_below(pieces, times.size) }

fn is_set_below(pieces: [Size], limit: Int) -> Bool {
  (every i in 1..pieces.size { pieces[i - 1] < pieces[i] }) and pieces.all(piece => piece < limit)
}

// How many of a variant's pieces have no timing. If any has none, its cost is unknown.
pub fn Workload.count_untimed(self, variant: Size) -> Size {
  require variant < @needs.size
  claim never panics

  @needs[variant].count(piece => @times[piece] == 0)
}

// `charge` is the time for those of the variant's pieces that no earlier one in the list needs.
pub data Choice { variant: Size, charge: Int }

pub spec fn is_needed(work: Workload, chosen: [Choice], piece: Int) -> Bool {
  any choice in chosen {
    work.needs.get(choice.variant) is some(pieces) and any each in pieces { each == piece }
  }
}

// How long a list takes. Each piece counts once if anything in the list needs it.
pub spec fn loading_time(work: Workload, chosen: [Choice]) -> Int {
  range_list(0, work.times.size)
    .sum(piece => if is_needed(work, chosen, piece) { work.times[piece] } else { 0 })
}

pub spec fn has_variant(chosen: [Choice], variant: Int) -> Bool {
  any choice in chosen { choice.variant == variant }
}

// How long a list would take with one more variant.
pub spec fn time_with(work: Workload, chosen: [Choice], variant: Size) -> Int {
  loading_time(work, chosen + [Choice { variant, charge: 0 }])
}

// Whether a variant is untimed, or would take this list past its allowance.
pub spec fn Preparation.shuts_out(self, variant: Size) -> Bool {
  variant < @work.needs.size
    and (@work.count_untimed(variant) > 0 or time_with(@work, @chosen, variant) > @allowance)
}

// Whether this is `start`, with perhaps some more variants at the end.
pub spec fn Preparation.goes_on_from(self, start: Preparation) -> Bool {
  @work == start.work and @allowance == start.allowance and start.chosen.is_prefix_of(@chosen)
}

pub type Preparation {
  pub readonly work: Frozen<Workload>,
  pub readonly allowance: Micros,
  pub readonly chosen: List<Choice> = [],
  pub readonly spent: Int = 0,
  pub readonly is_paid: List<Bool>,        // for each piece
  pub readonly listed: BitSet = BitSet(),  // the variants in `chosen`
}
  // **Allowance.** No list exceeds its allowance.
  claim 0 <= @spent <= @allowance

  // **Shared pieces.** The charges add up to the time of the list's pieces, each counted once.
  claim @spent == loading_time(@work, @chosen)
  claim @spent == @chosen.sum(choice => choice.charge)
  claim every count in 0..=@chosen.size {
    @chosen[..count].sum(choice => choice.charge) == loading_time(@work, @chosen[..count])
  }

  // **Untimed.** All that a list needs has a timing.
  claim every piece, time in @work.times {
    if is_needed(@work, @chosen, piece) { time > 0 }
  }

  // **Pins.** No variant appears twice.
  claim every j in 0..@chosen.size {
    every i in 0..j { @chosen[i].variant != @chosen[j].variant }
  }

  claim every variant: Int { @listed.has(variant) == has_variant(@chosen, variant) }
  claim @is_paid.size == @work.times.size
  claim every piece in 0..@is_paid.size { @is_paid[piece] == is_needed(@work, @chosen, piece) }
  claim every choice in @chosen { choice.variant < @work.needs.size }

pub fn Preparation.new(work: Frozen<Workload>, allowance: Micros) -> Preparation {
  Preparation { work, allowance, is_paid: List.filled(work.times.size, false) }
}

// The time that a variant would still take after this list.
pub fn Preparation.time_left_for(self, variant: Size) -> Int {
  @work.needs[variant].sum(piece => if @is_paid[piece] { 0 } else { @work.times[piece] })
}

// Adds a variant to the end of the list, or returns false if it's already there, is untimed or
// doesn't fit.
pub fn Preparation.add(edit self, variant: Size) -> Bool {
  require variant < @work.needs.size
  claim result
    == (not (old self).listed.has(variant)
      and @work.count_untimed(variant) == 0
      and old @spent + (old self).time_left_for(variant) <= @allowance)
  claim if result {
    @chosen.size == old @chosen.size + 1
      and @chosen.last()?.variant == variant
      and (old @chosen).is_prefix_of(@chosen)
  } else {
    identical(self, old self)
  }

  claim result or has_variant(@chosen, variant) or @shuts_out(variant)

  if @listed.has(variant) { return false }

  proof time_left_is_what_it_adds(self, variant)
  charge = @time_left_for(variant)
  if @work.count_untimed(variant) > 0 or charge > @allowance - @spent { return false }

  proof paid_time_is_loading_time(@work, @chosen, @is_paid)
  pay_for(@work.times, @work.needs[variant], edit @is_paid)
  @chosen.push(Choice { variant, charge })
  @listed.add(variant)
  @spent += charge
  true
}

fn pay_for(times: [Micros], pieces: [Size], edit is_paid: List<Bool>) {
  proved require is_paid.size == times.size and is_set_below(pieces, times.size)
  claim is_paid.size == times.size
  claim every piece in 0..times.size {
    is_paid[piece] == ((old is_paid)[piece] or any each in pieces { each == piece })
  }

  claim paid_time(times, is_paid)
    == paid_time(times, old is_paid)
      + pieces.sum(piece => if (old is_paid)[piece] { 0 } else { times[piece] })

  for at, piece in pieces {
    invariant every other in 0..times.size {
      is_paid[other] == ((old is_paid)[other] or any each in pieces[..at] { each == other })
    }

    invariant paid_time(times, is_paid)
      == paid_time(times, old is_paid)
        + pieces[..at].sum(each => if (old is_paid)[each] { 0 } else { times[each] })

    spec before = is_paid
    is_paid[piece] = true
    proof sum_differs_at(
      range_list(0, times.size),
      piece,
      other => time_if_paid(times, before, other),
      other => time_if_paid(times, is_paid, other),
    )
  }
}

// ## Terms and lemmas for the proofs

spec fn time_if_paid(times: [Micros], is_paid: [Bool], piece: Int) -> Int {
  if is_paid.get(piece) == true { times.get(piece) else 0 } else { 0 }
}

spec fn paid_time(times: [Micros], is_paid: [Bool]) -> Int {
  range_list(0, times.size).sum(piece => time_if_paid(times, is_paid, piece))
}

proof fn paid_time_is_loading_time(work: Workload, chosen: [Choice], is_paid: [Bool]) {
  require is_paid.size == work.times.size
  require every piece in 0..is_paid.size { is_paid[piece] == is_needed(work, chosen, piece) }
  claim paid_time(work.times, is_paid) == loading_time(work, chosen)
}

proof fn time_left_is_what_it_adds(list: Preparation, variant: Size) {
  require variant < list.work.needs.size
  claim time_with(list.work, list.chosen, variant)
    == list.spent
      + list.work.needs[variant].sum(piece => time_if_unpaid(list.work.times, list.is_paid, piece))

  paid_time_is_loading_time(list.work, list.chosen, list.is_paid)
  unpaid_pieces_add_up(list.work.times, list.is_paid, list.work.needs[variant])
}

spec fn time_if_unpaid(times: [Micros], is_paid: [Bool], piece: Int) -> Int {
  if is_paid.get(piece) == true { 0 } else { times.get(piece) else 0 }
}

spec fn time_if_paid_or_among(times: [Micros], is_paid: [Bool], pieces: [Size], piece: Int) -> Int {
  if is_paid.get(piece) == true or any each in pieces { each == piece } {
    times.get(piece) else 0
  } else {
    0
  }
}

proof fn unpaid_pieces_add_up(times: [Micros], is_paid: [Bool], pieces: [Size]) {
  require every i in 1..pieces.size { pieces[i - 1] < pieces[i] }
  require every piece in pieces { piece < times.size }
  claim range_list(0, times.size).sum(piece => time_if_paid_or_among(times, is_paid, pieces, piece))
    == paid_time(times, is_paid) + pieces.sum(piece => time_if_unpaid(times, is_paid, piece))

  if pieces.last() is some(last) {
    spec earlier = pieces[..pieces.size - 1]
    unpaid_pieces_add_up(times, is_paid, earlier)
    sum_differs_at(
      range_list(0, times.size),
      last,
      piece => time_if_paid_or_among(times, is_paid, earlier, piece),
      piece => time_if_paid_or_among(times, is_paid, pieces, piece),
    )
  }
}

// What doesn't fit now never will, since whatever pays for its pieces uses up as much room.
pub proof fn stays_shut_out(start: Preparation, list: Preparation, variant: Size) {
  require list.goes_on_from(start), start.shuts_out(variant)
  claim list.shuts_out(variant) and not has_variant(list.chosen, variant)

  spec work = list.work
  spec one = [Choice { variant, charge: 0 }]
  sum_le(
    range_list(0, work.times.size),
    piece => if is_needed(work, start.chosen + one, piece) {
      work.times.get(piece) else 0
    } else {
      0
    },
    piece => if is_needed(work, list.chosen + one, piece) {
      work.times.get(piece) else 0
    } else {
      0
    },
  )
  prove if has_variant(list.chosen, variant) { time_with(work, list.chosen, variant) == list.spent }
}
