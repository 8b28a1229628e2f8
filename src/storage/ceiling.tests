test "the ceiling is raised by a margin, and only when it's too low" {
  var state = State {}
  state.raise_to_cover(ids.last_in(1000))
  expect state.ceiling == ids.last_in(1250)
  state.raise_to_cover(each(0, ids.last_in(1250)))
  expect state.ceiling == ids.last_in(1250)
  state.raise_to_cover(ids.last_in(1250) + 1)
  expect state.ceiling == ids.last_in(1501)
}

test "the margin stops at the last identifier" {
  var state = State {}
  state.raise_to_cover(Int.max_value() - 1)
  expect state.ceiling == Int.max_value()
}
