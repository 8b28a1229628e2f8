// A batch of one in that tick, whose key is kept for 10 ms. Other modules' tests use it.
pub fn entry_at(tick: ids.Tick) -> Entry {
  Entry(Batch { first: ids.last_in(tick), last: ids.last_in(tick) }, none, 10ms)
}

fn at(micros: Int) -> Moment { Moment.epoch() + 1us * micros }

fn ending(end: Moment) -> Entry { Entry { batch: Batch { first: 5, last: 7 }, hint: 3, end } }

test "a renewal counts from the clock's current millisecond, and only moves the end" {
  now = at(each(5000, 5001, 5999))
  expect ending(at(6000)).renewed(now, 1) == ending(at(1_005_000))
  expect ending(at(6000)).renewed(now, 2_592_000) == ending(at(5000) + 24h * 30)
}

test "a renewal never brings an end nearer, and leaves it on a whole millisecond" {
  (end, expected) = each(
    (999_999, 1_000_000),
    (1_000_000, 1_000_000),
    (1_000_001, 1_001_000),
    (9_000_000, 9_000_000),
  )
  expect ending(at(end)).renewed(at(0), 1) == ending(at(expected))
}

test "a key that's kept for ever stays so" {
  never_ending = ending(at(1 << 59))
  expect never_ending.renewed(at(0), 1) == never_ending
}
