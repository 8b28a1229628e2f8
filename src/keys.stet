// What's remembered about the keys that callers give their batches, and for how long.
must not panic

import ./ids { Id }
import ./issuer { Batch, Count }

const max_key_size = 64

pub type Key = Text where 1 <= it.size <= max_key_size and it.bytes.all(byte => byte is '!'..='~')

// How long a key is held, from the time in its batch.
pub type Keep = Duration where it > 0s, "has to be above zero"

// How long a renewal asks for, which is up to 30 days.
pub type Seconds = Int where 1 <= it <= 2_592_000

pub type MaxKeys = Int where 1 <= it <= 1_000_000

pub data Limits { keep: Keep, max_keys: MaxKeys }

// A key's batch, and the hint that it was asked for with.
pub data Entry { batch: Batch, hint: Id?, end: Moment }

pub fn Entry.new(batch: Batch, hint: Id?, keep: Keep) -> Entry {
  claim result.batch == batch
    and result.hint == hint
    and result.end == ids.time_of(batch.first) + keep

  Entry { batch, hint, end: ids.time_of(batch.first) + keep }
}

// The entry, held for at least that long from the clock's current millisecond. Its end is a whole
// millisecond, since that's all that a reply can say.
pub fn Entry.renewed(self, now: Moment, seconds: Seconds) -> Entry {
  // **Renewing.** It takes nothing from whoever relies on the key as it was.
  claim result.batch == @batch and result.hint == @hint and result.end >= @end

  // It gives all the time that was asked for, and no more, unless the key had that already.
  claim if is_on_calendar(now) and is_on_calendar(@end) {
    result.end.micros()
      == 1000 * max(@end.micros().ceil_div(1000), now.micros().floor_div(1000) + 1000 * seconds)
  }

  end = max(@end.round_up(1ms), now.round_down(1ms) + 1s * seconds)
  Entry { ..self, end }
}

// Whether a time is in the years 0 to 9999.
pub spec fn is_on_calendar(moment: Moment) -> Bool {
  -62_167_219_200_000 <= moment.ms() < 253_402_300_800_000
}

// Whether this has the same batch as `other`, and holds it for longer.
pub fn Entry.outlasts(self, other: Entry) -> Bool { @batch == other.batch and @end > other.end }

pub fn Entry.is_held(self, now: Moment) -> Bool { now < @end }

// Whether a request for its key is the same one again.
pub fn Entry.matches(self, count: Count, hint: Id?) -> Bool {
  @batch.last - @batch.first == count - 1 and @hint == hint
}
