import ./preparation { Workload }
import ./units { Micros }

// Each piece is its time and its chance in percent. Every variant is in demand.
fn choose(
  pieces: [(Micros, Int)],
  needs: List<List<Size>>,
  allowance: Micros,
) -> (Preparation, Demand) {
  var demand = Demand {}
  for variant in 0..needs.size { demand.variants[variant] = certain }
  for piece, (_, percent) in pieces { demand.pieces[piece] = percent * 10_000 }

  work = Workload { times: pieces.map(((time, _)) => time), needs }
  (fill(Preparation(Frozen.of(work), allowance), demand), demand)
}

fn chosen(pieces: [(Micros, Int)], needs: List<List<Size>>, allowance: Micros) -> List<Size> {
  choose(pieces, needs, allowance).0.chosen.map(choice => choice.variant)
}

test "the likeliest come first, and what's too long doesn't keep out what's after it" {
  expect chosen([(10, 20), (10, 90), (500, 95), (10, 50)], [[0], [1], [2], [3]], 25) == [1, 3]
}

test "a sure but tiny stutter doesn't keep out a likely long one" {
  expect chosen([(1, 100), (100, 90)], [[0], [1]], 100) == [1]
}

test "once a shared piece is paid for, its other users are weighed by what they add" {
  // The second variant looks good only until the first has paid for piece 0.
  pieces: List<(Micros, Int)> = [(80, 100), (10, 100), (10, 5), (10, 50)]
  expect chosen(pieces, [[0, 1], [0, 2], [3]], 100) == [0, 2]
}

test "what has no timing isn't taken to be free" {
  expect chosen([(1, 100), (0, 10)], [[0], [1]], 0).is_empty()
}

test "an untimed variant isn't chosen even if it would save the most, and keeps out no other" {
  expect chosen([(90, 100), (0, 100), (20, 10)], [[0, 1], [2]], 100) == [1]
}

type SmallTime = Int where 0 <= it <= 40
type Percent = Int where 0 <= it <= 100
type SmallAllowance = Int where 0 <= it <= 150

// Each mask is a variant, and says which of the pieces it needs.
fn pieces_and_needs(
  samples: [(SmallTime, Percent); 6],
  masks: [[Bool; 6]],
) -> (List<(Micros, Int)>, List<List<Size>>) {
  var pieces = List<(Micros, Int)>(), needs = List<List<Size>>()
  for (time, percent) in samples { pieces.push((time, percent)) }
  for mask in masks {
    var needed = List<Size>()
    for piece in 0..6 {
      if mask[piece] { needed.push(piece) }
    }

    needs.push(needed)
  }

  (pieces, needs)
}

test "a list fits, has no room for more, and saves as much as any one timed variant could" (
  samples: [(SmallTime, Percent); 6],
  masks: List<[Bool; 6]>,
  allowance: SmallAllowance,
) {
  (pieces, needs) = pieces_and_needs(samples, masks)
  (list, _) = choose(pieces, needs, allowance)
  variants = list.chosen.map(choice => choice.variant)
  paid = Set.of(variants.flat_map(variant => copy needs[variant]))
  expect Set.of(variants).size == variants.size
  expect list.spent == paid.keys().sum(piece => pieces[piece].0) and list.spent <= allowance

  saved = paid.keys().sum(piece => pieces[piece].0 * pieces[piece].1)
  for variant, needed in needs {
    if needed.any(piece => pieces[piece].0 == 0) {
      expect not variants.has(variant)
      continue
    }

    if needed.sum(piece => pieces[piece].0) <= allowance {
      expect saved >= needed.sum(piece => pieces[piece].0 * pieces[piece].1)
    }

    if not variants.has(variant) {
      expect paid.union(Set.of(needed)).keys().sum(piece => pieces[piece].0) > allowance
    }
  }
}

// This works out every offer afresh at each step, where `fill_by_rate` updates them in a heap.
fn fill_plainly(take list: Preparation, demand: Demand) -> Preparation {
  loop {
    best = offers_for(list, demand)
        .values()
        .filter(offer => offer.time <= list.allowance - list.spent)
        .min_by(offer => (-offer.rate(), -offer.time, offer.variant))
      else return list
    expect list.add(best.variant)
  }
}

test "each step takes the best rate that still fits" (
  samples: [(SmallTime, Percent); 6],
  masks: List<[Bool; 6]>,
  allowance: SmallAllowance,
) {
  (pieces, needs) = pieces_and_needs(samples, masks)
  (list, demand) = choose(pieces, needs, allowance)
  empty = Preparation(list.work, allowance)
  expect fill_by_rate(empty, demand).chosen == fill_plainly(empty, demand).chosen
}
