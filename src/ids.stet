// The layout of an identifier. From its highest bits to its lowest, it has:
//
//     0 | tick (41 bits) | server (10 bits) | counter (12 bits)
//
// So identifiers sort by time first, and fit in a database's signed 64-bit column. They're kept
// long after they're issued, so nothing about this layout can ever change.
must not panic

// 2019-01-01T00:00:00Z. With this epoch, every identifier since August 2026 has 19 digits.
const epoch_ms = 1_546_300_800_000

pub const tick_count = 1 << 41
pub const server_count = 1 << 10
pub const counter_count = 1 << 12

pub type Id = Int where it >= 0

// A tick is a millisecond, counted from the epoch. The last one is in September 2088.
pub type Tick = Int where 0 <= it < tick_count
pub type Server = Int where 0 <= it < server_count
pub type Counter = Int where 0 <= it < counter_count

pub data Parts { tick: Tick, server: Server, counter: Counter }

pub fn pack(parts: Parts) -> Id {
  // **Decoding.** An identifier decodes to the parts that were packed into it.
  claim unpack(result) == parts

  (parts.tick * server_count + parts.server) * counter_count + parts.counter
}

pub fn unpack(id: Id) -> Parts {
  claim result.tick * (1 << 22) + result.server * (1 << 12) + result.counter == id

  Parts {
    tick: id / (server_count * counter_count),
    server: id / counter_count % server_count,
    counter: id % counter_count,
  }
}

pub fn start_of(tick: Tick) -> Moment { Moment.from_ms(epoch_ms + tick) }

pub fn time_of(id: Id) -> Moment {
  // The claims about the limit and about searches rest on this, so it's stated in plain numbers.
  claim result.micros() == (1_546_300_800_000 + id / (1 << 22)) * 1000

  start_of(unpack(id).tick)
}

// The tick that `moment` falls in. It's outside Tick's range before 2019 and after 2088.
pub fn tick_at(moment: Moment) -> Int { moment.ms() - epoch_ms }

// The highest identifier that any server could have in a tick.
pub fn last_in(tick: Tick) -> Id {
  pack(Parts { tick, server: server_count - 1, counter: counter_count - 1 })
}
