fn at(tick: ids.Tick) -> Moment { ids.start_of(tick) }

fn between(from: Moment, until: Moment) -> Bounds? { bounds(Span { from, until }) }

expect between(at(1), at(3)) == Bounds { low: 0x40_0000, high: 0xbf_ffff }

// An identifier's time is a whole millisecond.
expect between(at(0) + 1us, at(2) + 1us) == between(at(1), at(3))
expect between(at(1) + 1us, at(2)) is none
expect between(at(1), at(1)) is none

test "a span may reach beyond the years that identifiers have" {
  end = at(ids.tick_count - 1) + 1ms
  expect between(Moment.epoch(), end + 24h) == Bounds { low: 0, high: Int.max_value() }
  expect between(Moment.epoch(), at(0)) is none
  expect between(end, end + 24h) is none
}

test "spans that touch leave no gap and no overlap" (start: u32, first: u16, second: u16) {
  from = at(0) + 1us * Int(start)
  middle = from + 1ms + 1us * Int(first)
  until = middle + 1ms + 1us * Int(second)
  expect between(from, middle) is some(earlier)
    and between(middle, until) is some(later)
    and earlier.high + 1 == later.low
}
