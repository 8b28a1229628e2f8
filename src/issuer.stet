// Decides which identifiers a request gets, or how long its caller has to wait. It's told the time,
// and never trusts that to go forward.
must not panic

import ./ids { Id, Parts, Server, Tick }

// A batch is a run of consecutive numbers, so it has to fit in one tick.
pub type Count = Int where 1 <= it <= ids.counter_count
pub data Batch { first: Id, last: Id }

// How far the time in an identifier may be ahead of the clock.
pub type MaxAhead = Duration where it >= 0s, "can't be negative"

// `exhausted` means that the batch would come after the last tick, so waiting wouldn't help.
pub type Decision = issued(Batch) | wait(Duration, Cause) | exhausted

// What's too far ahead of the clock. If it's the server, another server might not need to wait.
pub type Cause = server | hint

// `latest` is at or after everything that this server has ever issued. An Issuer is unique,
// since a copy would issue the same identifiers again.
pub unique type Issuer {
  pub readonly server: Server,
  pub readonly max_ahead: MaxAhead,
  pub readonly latest: Id,
}
  claim every method {
    @latest >= old @latest and @server == old @server and @max_ahead == old @max_ahead
  }

pub fn Issuer.new(server: Server, max_ahead: MaxAhead, latest: Id) -> Issuer {
  claim result.server == server and result.max_ahead == max_ahead and result.latest == latest

  Issuer { server, max_ahead, latest }
}

// Whether the `count` numbers from `first` would do as a batch, if there were no limit. They have
// to be this server's, follow its earlier ones and the hint, and have a time that isn't in the
// past.
spec fn Issuer.could_issue(self, first: Id, now: Moment, count: Count, hint: Id?) -> Bool {
  parts = ids.unpack(first)
  parts.server == @server
    and parts.counter + count <= ids.counter_count
    and first > @latest
    and (hint is not some(named) or first > named)
    and now - ids.time_of(first) < 1ms
}

// Whether every batch that would do for a request is beyond the limit.
spec fn Issuer.has_no_room(self, now: Moment, count: Count, hint: Id?) -> Bool {
  every first: Id {
    if @could_issue(first, now, count, hint) { ids.time_of(first) - now > @max_ahead }
  }
}

// `hint` is an identifier that the batch has to follow. It may be any number at all.
pub fn Issuer.issue(edit self, now: Moment, count: Count, hint: Id? = none) -> Decision {
  // **Order.** A batch sorts after all earlier ones, whatever the clock says.
  claim if result is :issued(batch) { batch.first > old @latest and @latest == batch.last }

  // **Hints.** A batch sorts after its hint.
  claim if result is :issued(batch) and hint is some(named) { batch.first > named }

  // **The limit.** No identifier is further ahead of the clock than the limit, whatever the hint.
  claim if result is :issued(batch) { ids.time_of(batch.last) - now <= @max_ahead }

  // **Batches.** It has the size that was asked for, and borrows no more time than it has to.
  claim if result is :issued(batch) {
    batch.last - batch.first + 1 == count
      and (old self).could_issue(batch.first, now, count, hint)
      and every other: Id {
        if (old self).could_issue(other, now, count, hint) { other >= batch.first }
      }
  }

  // **Waiting.** A caller only waits if every possible batch is beyond the limit, and no longer
  // than it takes for one to come within it.
  claim if result is :wait(delay, _) {
    delay > 0s and every other: Id {
      if (old self).could_issue(other, now, count, hint) {
        ids.time_of(other) - now - @max_ahead >= delay
      }
    }
  }

  // **Blame.** A wait names whichever is further ahead, and the server if they're level.
  claim if result is :wait(_, cause) {
    (cause is :hint) == (hint is some(named) and named > old @latest)
  }

  // What's blamed would have caused a wait by itself. So nobody leaves a server that has room, or
  // doubts a hint that a server which had issued nothing could have followed.
  claim if result is :wait(_, :server) { (old self).has_no_room(now, count, none) }
  claim if result is :wait(_, :hint) {
    Issuer { ..old self, latest: 0 }.has_no_room(now, count, hint)
  }

  claim if result is :exhausted {
    every other: Id { not (old self).could_issue(other, now, count, hint) }
  }

  // A request that gets no batch costs other callers nothing.
  claim if result is not :issued(_) { identical(self, old self) }

  (floor, cause) = match hint {
    some(named) if named > @latest => (named, Cause.hint)
    else => (@latest, Cause.server)
  }

  batch = earliest_batch(@server, floor, now, count) else return :exhausted
  ahead = ids.time_of(batch.last) - now
  if ahead > @max_ahead { return :wait(ahead - @max_ahead, cause) }
  @latest = batch.last
  :issued(batch)
}

// A caller who waits as long as it's told to gets its batch, unless another got in first. Nothing
// calls this, which is here to be proved.
pub fn waiting_is_enough(edit issuer: Issuer, now: Moment, count: Count, hint: Id?) -> Bool {
  claim result

  :wait(delay, _) = issuer.issue(now, count, hint) else return true
  issuer.issue(now + delay, count, hint) is :issued(_)
}

// The server's lowest batch that sorts after `floor` and isn't behind the clock.
fn earliest_batch(server: Server, floor: Id, now: Moment, count: Count) -> Batch? {
  used = ids.unpack(floor)
  current_tick = ids.tick_at(now)
  (tick, counter) = if current_tick > used.tick {
    (current_tick, 0)
  } else if used.server < server {
    (used.tick, 0)
  } else if used.server == server and used.counter + count < ids.counter_count {
    (used.tick, used.counter + 1)
  } else {
    (used.tick + 1, 0)
  }

  first = ids.pack(Parts { tick: try Tick.of(tick), server, counter })
  Batch { first, last: first + (count - 1) }
}
