import ./keys { entry_at }

fn is_allowed(before: State, after: State) -> Bool {
  var tx = saved_state.fake_tx("", Moment.epoch())
  saved_state.run_rules(before, after, edit tx)
  tx.broken_rule is none
}

test "a folder gets an owner once, which can't be changed or removed" {
  owned = State { owner: each(0, 7) }
  expect is_allowed(State {}, owned)
  expect is_allowed(owned, State { ..copy owned, ceiling: 1 })
  expect not is_allowed(owned, State { owner: 8 })
  expect not is_allowed(owned, State { owner: none })
}

test "the ceiling can stay or rise, but can't fall" {
  before = State { owner: 7, ceiling: 100 }
  expect is_allowed(before, State { ..copy before, ceiling: each(100, 101) })
  expect not is_allowed(before, State { ..copy before, ceiling: 99 })
}

test "a key's batch has to be under the ceiling, and after the one that it replaces" {
  var before = State { ceiling: ids.last_in(1001) }
  before.entries.put("a", entry_at(1000))
  (tick, is_good) = each((999, false), (1001, true), (1002, false))
  var after = copy before
  after.entries.put("a", entry_at(tick))
  expect is_allowed(before, after) == is_good
}

test "a key that keeps its batch keeps its hint too, and its end only moves later" {
  was = entry_at(1000)
  var before = State { ceiling: ids.last_in(1001) }
  before.entries.put("a", was)
  (entry, is_good) = each(
    (Entry { ..was, end: was.end + 1us }, true),
    (Entry { ..was, end: was.end - 1us }, false),
    (Entry { ..was, end: was.end + 1us, hint: 0 }, false),
    (Entry { ..entry_at(999), end: was.end + 1us }, false),
  )
  var after = copy before
  after.entries.put("a", entry)
  expect is_allowed(before, after) == is_good
}
