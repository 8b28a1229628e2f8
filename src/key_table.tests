import ./issuer { Batch }

type Micros = Int where -2000 <= it <= 2000

test "the index counts just the keys that are held, to the microsecond" (
  ends: [Micros],
  at: Micros,
) {
  var entries: Table = store.Table()
  for i, end in ends {
    batch = Batch { first: i, last: i }
    entries.put("{i}", Entry { batch, hint: none, end: Moment.epoch() + 1us * end })
  }

  now = each(at, ends.first() else 0)
  expect count_held(entries, Moment.epoch() + 1us * now) == ends.count(end => now < end)
}
