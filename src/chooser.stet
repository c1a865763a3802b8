// Chooses what goes in a list, by weighing the stutter that a variant would save against the
// loading time that it would add. The best list is too costly to search for, so this is greedy.
import ./preparation { Preparation }
import ./units { certain, Chance }

// How likely a player is to need each variant and each piece, if at all.
pub data Demand { variants: Map<Size, Chance> = Map(), pieces: Map<Size, Chance> = Map() }

// The stutter that a player can expect after this list, in millionths of a microsecond. A piece
// only stalls the game once, so the sum is over pieces and not variants.
pub fn Demand.stutter_after(self, list: Preparation) -> i128 {
  var total: i128 = 0
  for piece, _ in @pieces {
    if not list.is_paid[piece] { total += @stutter_of(list, piece) }
  }

  total
}

fn Demand.stutter_of(self, list: Preparation, piece: Size) -> i128 {
  i128(list.work.times[piece]) * (@pieces.get(piece) else 0)
}

// What adding a variant would cost and save, given the list so far.
data Offer { variant: Size, time: Int, saving: i128 }

// The saving for each microsecond of loading. What's free comes before everything.
fn Offer.rate(self) -> Int {
  if @time == 0 { certain + 1 } else { Int(@saving / @time) }
}

data Bid { rate: Int, time: Int, variant: Size }

fn Offer.bid(self) -> Bid { Bid { rate: @rate(), time: @time, variant: @variant } }

// Of two with the same rate, the longer stall is the more noticeable.
fn is_better(a: Bid, b: Bid) -> Bool {
  (-a.rate, -a.time, a.variant) < (-b.rate, -b.time, b.variant)
}

// Adds timed variants that are in demand to the end of a list, until no other fits.
pub fn fill(take start: Preparation, demand: Demand) -> Preparation {
  claim result.goes_on_from(old start)

  offers = offers_for(start, demand)
  by_rate = fill_by_rate(start, demand)

  // Going by rate alone, a small variant can take the room of one that would save far more.
  room = start.allowance - start.spent
  largest = offers.values().filter(offer => offer.time <= room).max_by(offer => offer.saving)
    else return by_rate
  if not start.add(largest.variant) { panic("it was found to fit") }
  largest_first = fill_by_rate(start, demand)
  if demand.stutter_after(largest_first) < demand.stutter_after(by_rate) {
    largest_first
  } else {
    by_rate
  }
}

// Roughly how many pieces `fill` weighs. It also copies a flag for every piece of the workload,
// which is far quicker.
pub fn effort_to_fill(list: Preparation, demand: Demand) -> Int {
  weighed = demand.variants.keys().sum(variant => list.work.needs[variant].size)
  weighed + list.is_paid.size / 1_000
}

// Returns an offer for each timed variant that's in demand and not yet in the list.
fn offers_for(list: Preparation, demand: Demand) -> Map<Size, Offer> {
  var offers = Map<Size, Offer>()
  for variant, _ in demand.variants {
    if list.work.count_untimed(variant) > 0 { continue }

    var saving: i128 = 0
    for piece in list.work.needs[variant] {
      if not list.is_paid[piece] { saving += demand.stutter_of(list, piece) }
    }

    offers[variant] = Offer { variant, time: list.time_left_for(variant), saving }
  }

  for choice in list.chosen { offers.swap_remove(choice.variant) }
  offers
}

fn fill_by_rate(take list: Preparation, demand: Demand) -> Preparation {
  claim result.goes_on_from(old list)

  var offers = offers_for(list, demand), users = Map<Size, List<Size>>()
  for variant, _ in offers {
    for piece in list.work.needs[variant] { users.get_or_insert(piece, []).push(variant) }
  }

  var bids = Heap.of(offers.map((_, offer) => offer.bid()), is_better)
  while bids.pop(is_better) is some(bid) {
    // An offer that got cheaper has made a newer bid.
    if offers.get(bid.variant)?.time != bid.time { continue }

    // If it doesn't fit now it never will, since whatever pays for its pieces uses up as much room.
    offers.swap_remove(bid.variant)
    unpaid = list.work.needs[bid.variant].filter(piece => not list.is_paid[piece])
    if not list.add(bid.variant) { continue }

    var cheaper = Set<Size>()
    for piece in unpaid {
      (time, saving) = (list.work.times[piece], demand.stutter_of(list, piece))
      for user in users.get(piece) else panic("the variant that was added uses it") {
        edit offer = offers.get(user) else continue
        offer.time -= time
        offer.saving -= saving
        cheaper.add(user)
      }
    }

    for user in cheaper {
      if offers.get(user) is some(offer) { bids.push(offer.bid(), is_better) }
    }
  }

  list
}
