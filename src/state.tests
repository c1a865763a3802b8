// The commands never break the rule, so nothing else would notice if it were weakened.

// b2 is current, and b1 is being forgotten.
fn is_allowed(change: fn(edit State)) -> Bool {
  var before = State { build: "b2" }
  before.playtests.start_forgetting("b1")

  var after = copy before, tx = saved_state.fake_tx("", Moment.epoch())
  change(edit after)
  saved_state.run_rules(before, after, edit tx)
  tx.broken_rule is none
}

test "no change is saved that leaves the current build being forgotten" {
  expect not is_allowed(state => state.playtests.start_forgetting("b2"))
  expect not is_allowed(state => state.build = "b1")
  expect is_allowed(state => state.playtests.start_forgetting("b3"))
  expect is_allowed(state => state.build = "b3")
}
