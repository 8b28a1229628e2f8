fn id(tick: Tick, server: Server, counter: ids.Counter) -> Id {
  ids.pack(Parts { tick, server, counter })
}

fn at(tick: Tick) -> Moment { ids.start_of(tick) }

// A batch from server 7.
fn issued(tick: Tick, first: ids.Counter, last: ids.Counter) -> Decision {
  :issued(Batch { first: id(tick, 7, first), last: id(tick, 7, last) })
}

test "batches share a tick's counter, which starts again in the next tick" {
  var issuer = Issuer(7, 0s, 0)
  expect issuer.issue(at(100), 3) == issued(100, 0, 2)
  expect issuer.issue(at(100) + 999us, 4093) == issued(100, 3, 4095)
  expect issuer.issue(at(101), 1) == issued(101, 0, 0)
}

test "a burst borrows from the future up to the limit, and then has to wait" {
  var issuer = Issuer(7, 2ms, 0)
  expect issuer.issue(at(100), 1) == issued(100, 0, 0)
  expect issuer.issue(at(100), 4096) == issued(101, 0, 4095)
  expect issuer.issue(at(100), 4000) == issued(102, 0, 3999)
  expect issuer.issue(at(100), 97) == :wait(1ms, :server)
  expect issuer.issue(at(100), 96) == issued(102, 4000, 4095)
  expect issuer.issue(at(100) + 999us, 1) == :wait(1us, :server)
  expect issuer.issue(at(101), 1) == issued(103, 0, 0)
}

test "a small step back of the clock is borrowed over, and a large one is waited out" {
  var issuer = Issuer(7, 10ms, 0)
  expect issuer.issue(at(100), 1) == issued(100, 0, 0)
  expect issuer.issue(at(90), 1) == issued(100, 1, 1)
  expect issuer.issue(at(50), 1) == :wait(40ms, :server)
  expect issuer.issue(at(90), 1) == issued(100, 2, 2)
}

test "a clock that's reset to 1970 is waited out" {
  var issuer = Issuer(7, 1s, 0)
  expect issuer.issue(Moment.epoch(), 1) == :wait(at(0) - Moment.epoch() - 1s, :server)
}

test "identifiers run out at the last tick, and don't wrap around" {
  last_tick = ids.tick_count - 1
  var issuer = Issuer(1023, 1s, 0)
  expect issuer.issue(at(last_tick) + 1ms, 1) == :exhausted
  expect issuer.issue(at(last_tick), 4096) is :issued(batch) and batch.last == Int.max_value()
  expect issuer.issue(at(last_tick), 1) == :exhausted
}

// ## Hints

test "a hint that's already been passed changes nothing" {
  var issuer = Issuer(7, 10ms, id(100, 7, 5))
  expect issuer.issue(at(100), 1, each(0, id(99, 900, 0), id(100, 7, 5))) == issued(100, 6, 6)
}

test "a hint's own tick is used only if the server's identifiers there can follow it" {
  (hint, expected) = each(
    (id(105, 6, 4095), issued(105, 0, 1)),
    (id(105, 7, 4093), issued(105, 4094, 4095)),
    (id(105, 7, 4094), issued(106, 0, 1)),
    (id(105, 8, 0), issued(106, 0, 1)),
  )
  var issuer = Issuer(7, 10ms, 0)
  expect issuer.issue(at(100), 2, hint) == expected
}

test "a wild hint delays its own caller, and nobody else" {
  var issuer = Issuer(7, 10ms, 0)
  expect issuer.issue(at(100), 1, id(110, 8, 0)) == :wait(1ms, :hint)
  expect issuer.issue(at(100), 1, id(1_000_110, 0, 0)) == :wait(1000s, :hint)
  expect issuer.issue(at(100), 1, Int.max_value()) == :exhausted
  expect issuer.issue(at(100), 1) == issued(100, 0, 0)
}

test "hints that each go a little further can't creep past the limit" {
  var issuer = Issuer(7, 10ms, 0)
  for tick in 100..110 {
    expect issuer.issue(at(100), 1, id(tick, 8, 0)) == issued(tick + 1, 0, 0)
  }

  expect issuer.issue(at(100), 1, id(110, 8, 0)) == :wait(1ms, :hint)
}

test "if the server and the hint are both beyond the limit, the further one is blamed" {
  (hint, expected) = each(
    (id(120, 7, 0), Decision.wait(40ms, :server)),
    (id(150, 7, 5), Decision.wait(40ms, :server)),
    (id(150, 7, 6), Decision.wait(40ms, :hint)),
    (id(180, 7, 0), Decision.wait(70ms, :hint)),
  )
  var issuer = Issuer(7, 10ms, id(150, 7, 5))
  expect issuer.issue(at(100), 1, hint) == expected
}

test "a hint within the limit isn't blamed for a server that's beyond it" {
  var issuer = Issuer(7, 10ms, id(150, 7, 5))
  expect issuer.issue(at(100), 1, each(0, id(110, 7, 0))) == :wait(40ms, :server)
}

// ## A plain model

type NearTick = Int where 0 <= it <= 6
type NearServer = Int where 6 <= it <= 8
data Step { clock: NearTick, count: Count, hint: (NearTick, NearServer, ids.Counter)? }

// Tries each of server 7's ticks from the clock's on, and takes the first numbers that follow
// `floor`.
fn model_batch(floor: Id, clock: Tick, count: Count) -> Batch {
  var tick = clock
  loop {
    lowest = tick * 4_194_304 + 7 * 4096
    first = max(lowest, floor + 1)
    if first + count <= lowest + 4096 { return Batch { first, last: first + count - 1 } }
    tick += 1
  }
}

test "any requests, with the clock going both ways, get what a plain search finds" (steps: [Step]) {
  var issuer = Issuer(7, 2ms, 0), highest = 0
  for step in steps {
    hint = step.hint.map(((tick, server, counter)) => id(tick, server, counter))
    expected = model_batch(max(highest, hint else 0), step.clock, step.count)
    ticks_over = expected.last / 4_194_304 - (step.clock + 2)
    decision = issuer.issue(at(step.clock), step.count, hint)
    if ticks_over > 0 {
      cause: Cause = if (hint else 0) > highest { :hint } else { :server }
      expect decision == :wait(1ms * ticks_over, cause)
    } else {
      expect decision == :issued(expected)
      highest = expected.last
    }
  }
}
