// Turns a time span into the bounds for a search by identifier.
must not panic

import ./ids { Id, Parts }

// A span has its start and not its end, so spans that touch share no identifier.
pub data Span { from: Moment, until: Moment }

// Both bounds are included, as they are by SQL's BETWEEN.
pub data Bounds { low: Id, high: Id }

// Returns none if no identifier could have a time in the span.
pub fn bounds(span: Span) -> Bounds? {
  // **Search.** The bounds take in every identifier whose time is in the span, and no other.
  claim every id: Id {
    (result is some(found) and found.low <= id <= found.high)
      == (span.from <= ids.time_of(id) < span.until)
  }

  // Some searches would swap bounds that were the wrong way around.
  claim if result is some(found) { found.low <= found.high }

  // A span may reach beyond the years that identifiers have.
  first_tick = max(first_tick_from(span.from), 0)
  last_tick = min(first_tick_from(span.until), ids.tick_count) - 1
  if first_tick > last_tick { return none }
  Bounds {
    low: ids.pack(Parts { tick: first_tick, server: 0, counter: 0 }),
    high: ids.last_in(last_tick),
  }
}

// The first tick that starts at or after `moment`.
fn first_tick_from(moment: Moment) -> Int { ids.tick_at(moment + 999us) }
