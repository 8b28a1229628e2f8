fn id(tick: Tick, server: Server, counter: ids.Counter) -> Id {
  ids.pack(Parts { tick, server, counter })
}

fn at(tick: Tick) -> Moment { ids.start_of(tick) }

// A batch from server 7.
fn issued(tick: Tick, first: ids.Counter, last: ids.Counter) -> Decision {
  :issued(Batch { first: id(tick, 7, first), last: id(tick, 7, last) })
}

test "batches share a tick's counter, which starts again in the next tick" {
  var issuer = Issuer(7, 0s, 0)
  expect issuer.issue(at(100), 3) == issued(100, 0, 2)
  expect issuer.issue(at(100) + 999us, 4093) == issued(100, 3, 4095)
  expect issuer.issue(at(101), 1) == issued(101, 0, 0)
}

test "a burst borrows from the future up to the limit, and then has to wait" {
  var issuer = Issuer(7, 2ms, 0)
  expect issuer.issue(at(100), 1) == issued(100, 0, 0)
  expect issuer.issue(at(100), 4096) == issued(101, 0, 4095)
  expect issuer.issue(at(100), 4000) == issued(102, 0, 3999)
  expect issuer.issue(at(100), 97) == :wait(1ms)
  expect issuer.issue(at(100), 96) == issued(102, 4000, 4095)
  expect issuer.issue(at(100) + 999us, 1) == :wait(1us)
  expect issuer.issue(at(101), 1) == issued(103, 0, 0)
}

test "a small step back of the clock is borrowed over, and a large one is waited out" {
  var issuer = Issuer(7, 10ms, 0)
  expect issuer.issue(at(100), 1) == issued(100, 0, 0)
  expect issuer.issue(at(90), 1) == issued(100, 1, 1)
  expect issuer.issue(at(50), 1) == :wait(40ms)
  expect issuer.issue(at(90), 1) == issued(100, 2, 2)
}

test "a clock that's reset to 1970 is waited out" {
  var issuer = Issuer(7, 1s, 0)
  expect issuer.issue(Moment.epoch(), 1) == :wait(at(0) - Moment.epoch() - 1s)
}

test "identifiers run out at the last tick, and don't wrap around" {
  last_tick = ids.tick_count - 1
  var issuer = Issuer(1023, 1s, 0)
  expect issuer.issue(at(last_tick) + 1ms, 1) == :exhausted
  expect issuer.issue(at(last_tick), 4096) is :issued(batch) and batch.last == Int.max_value()
  expect issuer.issue(at(last_tick), 1) == :exhausted
}
