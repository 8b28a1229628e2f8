import ../keys { entry_at }

test "a key is saved along with a ceiling that covers its batch" {
  var state = State {}
  expect state.hold(ids.start_of(1000), "a", entry_at(1000)) == entry_at(1000)
  expect state.entries.get("a") == entry_at(1000) and state.ceiling == ids.last_in(1250)
}

test "a key keeps its entry until its end, and then only takes a later one" {
  var state = State {}
  end = ids.start_of(1010)
  _ = state.hold(ids.start_of(1000), "a", entry_at(1000))
  expect state.hold(end - 1us, "a", entry_at(2000)) == entry_at(1000)
  expect state.hold(end, "a", entry_at(999)) == entry_at(1000)
  expect state.ceiling == ids.last_in(1250)
  expect state.hold(end, "a", entry_at(2000)) == entry_at(2000)
  expect state.entries.get("a") == entry_at(2000)
}

test "a key takes a later end for its batch, even once the old one has passed or been cleared" {
  var state = State {}
  _ = state.hold(ids.start_of(1000), "a", entry_at(1000))
  now = ids.start_of(each(1005, 1020))
  _ = state.clear_lapsed(now, each(0, 1))
  renewed = entry_at(1000).renewed(ids.start_of(1005), 1)
  expect state.hold(now, "a", renewed) == renewed
  expect state.hold(now, "a", each(entry_at(1000), entry_at(1020))) == renewed
  expect state.entries.get("a") == renewed and state.ceiling == ids.last_in(1250)
  expect state.clear_lapsed(renewed.end - 1us, 9) == 0 and state.clear_lapsed(renewed.end, 9) == 1
}

test "a renewal of a batch that has been replaced changes nothing" {
  var state = State {}
  _ = state.hold(ids.start_of(1020), "a", entry_at(1020))
  stale = entry_at(1000).renewed(ids.start_of(1005), 1)
  expect state.hold(ids.start_of(each(1025, 1040)), "a", stale) == entry_at(1020)
  expect state.entries.get("a") == entry_at(1020)
}

test "only lapsed keys are cleared, oldest first, and each new key clears one" {
  var state = State {}
  for key, tick in Map.of_pairs([("d", 1000), ("c", 1001), ("b", 1002), ("a", 1003)]) {
    _ = state.hold(ids.start_of(tick), key, entry_at(tick))
  }

  expect state.clear_lapsed(ids.start_of(1010) - 1us, 9) == 0
  expect state.clear_lapsed(ids.start_of(1012), 1) == 1
  _ = state.hold(ids.start_of(1012), "e", entry_at(1012))
  expect state.entries.all().keys() == ["a", "b", "e"]
  expect state.clear_lapsed(ids.start_of(1012), 9) == 1
  expect state.entries.all().keys() == ["a", "e"]
}
