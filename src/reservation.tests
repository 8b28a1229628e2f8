test "the ceiling is raised by a margin, and only when it's too low" {
  var state = State {}
  state.raise_to_cover(ids.last_in(1000))
  expect state.ceiling == ids.last_in(1250)
  state.raise_to_cover(each(0, ids.last_in(1250)))
  expect state.ceiling == ids.last_in(1250)
  state.raise_to_cover(ids.last_in(1250) + 1)
  expect state.ceiling == ids.last_in(1501)
}

test "the margin stops at the last identifier" {
  var state = State {}
  state.raise_to_cover(Int.max_value() - 1)
  expect state.ceiling == Int.max_value()
}

// ## The store's rules

fn is_allowed(before: State, after: State) -> Bool {
  var tx = saved_state.fake_tx("", Moment.epoch())
  saved_state.run_rules(before, after, edit tx)
  tx.broken_rule is none
}

test "a folder gets an owner once, which can't be changed or removed" {
  owned = State { owner: each(0, 7) }
  expect is_allowed(State {}, owned)
  expect is_allowed(owned, State { ..owned, ceiling: 1 })
  expect not is_allowed(owned, State { owner: 8 })
  expect not is_allowed(owned, State { owner: none })
}

test "the ceiling can stay or rise, but can't fall" {
  before = State { owner: 7, ceiling: 100 }
  expect is_allowed(before, State { ..before, ceiling: each(100, 101) })
  expect not is_allowed(before, State { ..before, ceiling: 99 })
}
