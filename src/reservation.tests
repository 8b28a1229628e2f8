import ./keys { entry_at }

test "the ceiling is raised by a margin, and only when it's too low" {
  var state = State {}
  state.raise_to_cover(ids.last_in(1000))
  expect state.ceiling == ids.last_in(1250)
  state.raise_to_cover(each(0, ids.last_in(1250)))
  expect state.ceiling == ids.last_in(1250)
  state.raise_to_cover(ids.last_in(1250) + 1)
  expect state.ceiling == ids.last_in(1501)
}

test "the margin stops at the last identifier" {
  var state = State {}
  state.raise_to_cover(Int.max_value() - 1)
  expect state.ceiling == Int.max_value()
}

// ## Keys

test "a key is saved along with a ceiling that covers its batch" {
  var state = State {}
  expect state.hold(ids.start_of(1000), "a", entry_at(1000)) == entry_at(1000)
  expect state.entries.get("a") == entry_at(1000) and state.ceiling == ids.last_in(1250)
}

test "a key keeps its entry until its end, and then only takes a later one" {
  var state = State {}
  end = ids.start_of(1010)
  _ = state.hold(ids.start_of(1000), "a", entry_at(1000))
  expect state.hold(end - 1us, "a", entry_at(2000)) == entry_at(1000)
  expect state.hold(end, "a", entry_at(999)) == entry_at(1000)
  expect state.ceiling == ids.last_in(1250)
  expect state.hold(end, "a", entry_at(2000)) == entry_at(2000)
  expect state.entries.get("a") == entry_at(2000)
}

test "a key takes a later end for its batch, even once the old one has passed or been cleared" {
  var state = State {}
  _ = state.hold(ids.start_of(1000), "a", entry_at(1000))
  now = ids.start_of(each(1005, 1020))
  _ = state.clear_lapsed(now, each(0, 1))
  renewed = entry_at(1000).renewed(ids.start_of(1005), 1)
  expect state.hold(now, "a", renewed) == renewed
  expect state.hold(now, "a", each(entry_at(1000), entry_at(1020))) == renewed
  expect state.entries.get("a") == renewed and state.ceiling == ids.last_in(1250)
  expect state.clear_lapsed(renewed.end - 1us, 9) == 0 and state.clear_lapsed(renewed.end, 9) == 1
}

test "a renewal of a batch that has been replaced changes nothing" {
  var state = State {}
  _ = state.hold(ids.start_of(1020), "a", entry_at(1020))
  stale = entry_at(1000).renewed(ids.start_of(1005), 1)
  expect state.hold(ids.start_of(each(1025, 1040)), "a", stale) == entry_at(1020)
  expect state.entries.get("a") == entry_at(1020)
}

test "only lapsed keys are cleared, oldest first, and each new key clears one" {
  var state = State {}
  for key, tick in Map.of_pairs([("d", 1000), ("c", 1001), ("b", 1002), ("a", 1003)]) {
    _ = state.hold(ids.start_of(tick), key, entry_at(tick))
  }

  expect state.clear_lapsed(ids.start_of(1010) - 1us, 9) == 0
  expect state.clear_lapsed(ids.start_of(1012), 1) == 1
  _ = state.hold(ids.start_of(1012), "e", entry_at(1012))
  expect state.entries.all().keys() == ["a", "b", "e"]
  expect state.clear_lapsed(ids.start_of(1012), 9) == 1
  expect state.entries.all().keys() == ["a", "e"]
}

// ## The store's rules

fn is_allowed(before: State, after: State) -> Bool {
  var tx = saved_state.fake_tx("", Moment.epoch())
  saved_state.run_rules(before, after, edit tx)
  tx.broken_rule is none
}

test "a folder gets an owner once, which can't be changed or removed" {
  owned = State { owner: each(0, 7) }
  expect is_allowed(State {}, owned)
  expect is_allowed(owned, State { ..copy owned, ceiling: 1 })
  expect not is_allowed(owned, State { owner: 8 })
  expect not is_allowed(owned, State { owner: none })
}

test "the ceiling can stay or rise, but can't fall" {
  before = State { owner: 7, ceiling: 100 }
  expect is_allowed(before, State { ..copy before, ceiling: each(100, 101) })
  expect not is_allowed(before, State { ..copy before, ceiling: 99 })
}

test "a key's batch has to be under the ceiling, and after the one that it replaces" {
  var before = State { ceiling: ids.last_in(1001) }
  before.entries.put("a", entry_at(1000))
  (tick, is_good) = each((999, false), (1001, true), (1002, false))
  var after = copy before
  after.entries.put("a", entry_at(tick))
  expect is_allowed(before, after) == is_good
}

test "a key that keeps its batch keeps its hint too, and its end only moves later" {
  was = entry_at(1000)
  var before = State { ceiling: ids.last_in(1001) }
  before.entries.put("a", was)
  (entry, is_good) = each(
    (Entry { ..was, end: was.end + 1us }, true),
    (Entry { ..was, end: was.end - 1us }, false),
    (Entry { ..was, end: was.end + 1us, hint: 0 }, false),
    (Entry { ..entry_at(999), end: was.end + 1us }, false),
  )
  var after = copy before
  after.entries.put("a", entry)
  expect is_allowed(before, after) == is_good
}
