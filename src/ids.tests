import time

expect pack(Parts { tick: 0, server: 0, counter: 0 }) == 0
expect pack(Parts { tick: 1, server: 2, counter: 3 }) == 0x40_2003
expect unpack(Int.max_value()) == Parts { tick: tick_count - 1, server: 1023, counter: 4095 }

expect time.format(start_of(0)) == "2019-01-01T00:00:00.000Z"
expect time.format(start_of(tick_count - 1)) == "2088-09-06T15:47:35.551Z"

test "identifiers sort by time, then by server, and then by counter" (a: Parts, b: Parts) {
  expect (pack(a) < pack(b)) == ((a.tick, a.server, a.counter) < (b.tick, b.server, b.counter))
}
