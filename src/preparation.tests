// Three variants share piece 0, and the last has nothing else.
fn sample(allowance: Micros) -> Preparation {
  work = Workload { times: [50, 20, 30], needs: [[0, 1], [0, 2], [0]] }
  Preparation(Frozen.of(work), allowance)
}

test "a shared piece is charged to the first variant that needs it" {
  var list = sample(100)
  expect list.add(1) and list.add(0) and list.add(2)
  expect list.chosen.map(choice => choice.charge) == [80, 20, 0]
  expect list.spent == 100
}

test "a variant that's a microsecond over is left out, and pays for nothing" {
  var list = sample(99)
  expect list.add(0)
  expect not list.add(1)
  expect list.spent == 70 and list.time_left_for(1) == 30
}

test "a variant with an untimed piece is refused, however much room there is" {
  work = Workload { times: [50, 0, 0], needs: [[0, 1, 2], [0]] }
  var list = Preparation(Frozen.of(work), 1_000)
  expect work.count_untimed(0) == 2 and not list.add(0)
  expect list.spent == 0 and list.add(1)
}

test "a variant that's already in the list is refused, though it would be free" {
  var list = sample(100)
  expect list.add(1) and not list.add(1)
  expect list.chosen == [Choice { variant: 1, charge: 80 }]
}
