// Works out what each merged variant costs to compile, from what was reported.
import ./merging { Group, Irrelevant }
import ./playtests { Measured, Playtests }
import ./pool { Pool }
import ./preparation { Workload }
import ./units { Micros, Name }
import ./variants { Variant }

// ## What the reports say that things cost

// The reports that go into one plan, and what's irrelevant in them.
pub spec data Source { playtests: Playtests, pool: Pool, irrelevant: Irrelevant }

// Something to compile: a piece that was reported by name, or what a merged variant takes besides.
pub type Part = piece(Name) | own(Variant)
pub data Price { part: Part, time: Micros }

// What's pooled under this text, if `merged` stands for it.
pub spec fn Source.member(self, merged: Variant, text: Text) -> Measured? {
  measured = try @pool.reported.get(text)
  if merging.stands_for(merged, measured.variant, @irrelevant) { measured } else { none }
}

pub spec fn Source.needs(self, merged: Variant, part: Part) -> Bool {
  match part {
    :own(variant) => variant == merged
    :piece(name) => any text: Text { @member(merged, text) is some(it) and it.pieces.has(name) }
  }
}

// Whether one of a merged variant's members has a timing of its own, and each of its pieces has
// one.
pub spec fn Source.is_timed(self, merged: Variant) -> Bool {
  (any text: Text { (@member(merged, text)?.own.charge() else 0) > 0 }) and every name: Name {
    if @needs(merged, :piece(name)) { (@pool.charged_time(@playtests, name) else 0) > 0 }
  }
}

// Whether this is the piece's charge, or the slowest that any member is charged for its own time.
pub spec fn Source.is_right(self, price: Price) -> Bool {
  match price.part {
    :piece(name) => @pool.charged_time(@playtests, name) == price.time
    :own(merged) => (any text: Text { @member(merged, text)?.own.charge() == price.time })
      and every text: Text { (@member(merged, text)?.own.charge() else 0) <= price.time }
  }
}

// Whether each price is right, and no part has two.
pub spec fn Source.is_price_list(self, prices: [Price]) -> Bool {
  (every price in prices { @is_right(price) }) and every j in 0..prices.size {
    every i in 0..j { prices[i].part != prices[j].part }
  }
}

// Whether `numbers` has the positions in `prices` of just what a merged variant needs.
pub spec fn Source.are_numbers_of(self, merged: Variant, numbers: [Size], prices: [Price]) -> Bool {
  (every number in numbers { number < prices.size and @needs(merged, prices[number].part) })
    and every part: Part {
      if @needs(merged, part) {
        any number in numbers { prices.get(number)?.part == part }
      }
    }
}

// Whether a group's members are just the pooled variants that it stands for.
pub spec fn Source.has_members(self, group: Group, reported: [Measured]) -> Bool {
  group.members.size > 0
    and (every member in group.members {
      member < reported.size and any text: Text { @member(group.variant, text) == reported[member] }
    })
    and every text: Text {
      if @member(group.variant, text) is some(measured) {
        any member in group.members { reported.get(member) == measured }
      }
    }
}

pub spec fn Source.is_workload(self, work: Workload, groups: [Group], prices: [Price]) -> Bool {
  @is_price_list(prices)
    and work.times.size == prices.size
    and (every number, price in prices { work.times[number] == price.time })
    and work.needs.size == groups.size
    and every at, group in groups { @are_numbers_of(group.variant, work.needs[at], prices) }
}

// A workload has a time of 0 for just the parts that make a merged variant untimed.
pub proof fn untimed_parts_agree(
  source: Source,
  work: Workload,
  groups: [Group],
  prices: [Price],
  at: Size,
) {
  require source.is_workload(work, groups, prices), at < groups.size
  claim (work.count_untimed(at) == 0) == source.is_timed(groups[at].variant)

  spec merged = groups[at].variant
  prove source.are_numbers_of(merged, work.needs[at], prices)
  prove source.needs(merged, :own(merged))
  prove (work.count_untimed(at) == 0) == every number in work.needs[at] { prices[number].time > 0 }
}

// ## Making a workload

// The parts that have been given numbers so far.
type Parts {
  source: ProofOnly<Source>,
  prices: ProofOnly<List<Price>> = proof_only([]),
  times: List<Micros> = [],
  numbers: Map<Name, Size> = Map(),
}
  claim @source.is_price_list(@prices)
  claim @times.size == @prices.size
  claim every number, price in @prices { @times[number] == price.time }
  claim every name, number in @numbers {
    @prices.get(number) is some(price) and price.part == :piece(name)
  }
  claim every price in @prices {
    if price.part is :piece(name) { @numbers.has(name) }
  }

// Whether this is `was`, with perhaps some more pieces at the end.
spec fn Parts.adds_pieces_to(self, was: Parts) -> Bool {
  identical(@source, was.source)
    and was.prices.size <= @prices.size
    and every number, price in @prices {
      if number < was.prices.size { price == was.prices[number] } else { price.part is :piece(_) }
    }
}

spec fn Source.has_times(self, time_of: fn(Name) -> Micros?) -> Bool {
  every name: Name { time_of(name) == @pool.charged_time(@playtests, name) }
}

// A group needs every piece that any of its members does. The slowest of their own times becomes
// one more piece, which no other group shares.
pub fn workload_of(
  groups: [Group],
  reported: [Measured],
  source: ProofOnly<Source>,
  time_of: fn(Name) -> Micros?,
) -> (Workload, ProofOnly<List<Price>>) {
  proved require source.has_times(time_of), merging.are_distinct(groups)
  proved require every group in groups { source.has_members(group, reported) }
  claim source.is_workload(result.0, groups, result.1)

  var parts = Parts { source }, needs = List<List<Size>>()
  for at, group in groups {
    // Prices are only added at the end, so the numbers of earlier groups stay right.
    invariant every i in 0..at {
      source.are_numbers_of(groups[i].variant, needs[i], parts.prices)
    }

    invariant every price in parts.prices {
      every i in at..groups.size { price.part != :own(groups[i].variant) }
    }

    needs.push(parts.add_group(group, reported, time_of))
  }

  (Workload { times: parts.times, needs }, parts.prices)
}

// Returns the numbers of the parts that a group needs, in order.
fn Parts.add_group(
  edit self,
  group: Group,
  reported: [Measured],
  time_of: fn(Name) -> Micros?,
) -> List<Size> {
  proved require @source.has_times(time_of), @source.has_members(group, reported)
  proved require every price in @prices { price.part != :own(group.variant) }
  claim identical(@source, old @source) and (old @prices).is_prefix_of(@prices)
  claim every number in (old @prices).size..@prices.size {
    @prices[number].part is :piece(_) or @prices[number].part == :own(group.variant)
  }

  claim @source.are_numbers_of(group.variant, result, @prices)

  var needed = @add_pieces(group, reported, time_of)
  own = @add_own(group, reported)
  needed.push(own)

  prove @source.are_numbers_of(group.variant, needed, @prices)
  needed.sort()
  needed.dedup()
  needed
}

// Returns the number of each piece of each member.
fn Parts.add_pieces(
  edit self,
  group: Group,
  reported: [Measured],
  time_of: fn(Name) -> Micros?,
) -> List<Size> {
  proved require @source.has_times(time_of), @source.has_members(group, reported)
  claim @adds_pieces_to(old self)
  claim every number in result {
    number < @prices.size and @source.needs(group.variant, @prices[number].part)
  }

  claim every name: Name {
    if @source.needs(group.variant, :piece(name)) { has_piece(result, @prices, name) }
  }

  var needed = List<Size>()
  for at, member in group.members {
    for done, piece in reported[member].pieces {
      invariant every number in needed {
        number < @prices.size and @source.needs(group.variant, @prices[number].part)
      }

      invariant every earlier in group.members[..at] {
        every name in reported[earlier].pieces { has_piece(needed, @prices, name) }
      }

      invariant every name in reported[member].pieces[..done] { has_piece(needed, @prices, name) }

      needed.push(@add_piece(piece, time_of))
    }
  }

  needed
}

spec fn has_piece(numbers: [Size], prices: [Price], name: Name) -> Bool {
  any number in numbers {
    prices.get(number) is some(price) and price.part == :piece(name)
  }
}

fn Parts.add_piece(edit self, name: Name, time_of: fn(Name) -> Micros?) -> Size {
  proved require @source.has_times(time_of)
  claim @adds_pieces_to(old self)
  claim result < @prices.size and @prices[result].part == :piece(name)

  number = @numbers.get_or_insert(name, @times.size)
  if number == @times.size {
    time = time_of(name) else panic("a piece is saved with its variant")
    @times.push(time)
    @prices = proof_only(@prices + [Price { part: :piece(name), time }])
  }

  number
}

fn Parts.add_own(edit self, group: Group, reported: [Measured]) -> Size {
  proved require @source.has_members(group, reported)
  proved require every price in @prices { price.part != :own(group.variant) }
  claim identical(@source, old @source)
  claim result == (old @prices).size and @prices.size == result + 1
  claim @prices[result].part == :own(group.variant)
  claim every number, price in old @prices { @prices[number] == price }

  time = slowest_own_time(group, reported)
  @times.push(time)
  @prices = proof_only(@prices + [Price { part: :own(group.variant), time }])
  @times.size - 1
}

fn slowest_own_time(group: Group, reported: [Measured]) -> Micros {
  claim every member in group.members {
    member < reported.size and reported[member].own.charge() <= result
  }

  claim group.members.size == 0
    or any member in group.members { reported.get(member)?.own.charge() == result }

  var slowest: Micros = 0
  for at, member in group.members {
    invariant if at == 0 {
      slowest == 0
    } else {
      any earlier in group.members[..at] { reported.get(earlier)?.own.charge() == slowest }
    }

    slowest = max(slowest, reported[member].own.charge())
  }

  slowest
}
