// What the server remembers through a crash. It doesn't save each batch. It saves a ceiling that's
// a little above them, sends no identifier above the saved ceiling, and after a restart carries on
// from there. It does save a batch that has a key, along with a ceiling that covers it.
import error
import server/rules
import server/saved_state
import server/slots
import server/store
import ./ids { Id, Server }
import ./issuer { Batch }
import ./key_table
import ./keys { Entry, Key }
import ./memory

// A larger margin means fewer writes, but a restart skips more time, which callers may have to wait
// out.
const margin_ticks = 250

pub type State {
  owner: Server? = none,
  ceiling: Id = 0,
  // so that its synced edits are counted
  pub readonly entries: key_table.Table = store.Table(max_history: 1),
}

pub State is store.Tables

pub State is saved_state.Stored {
  fn rules(before: State, after: State, edit tx: saved_state.Tx) {
    never_falls = tx.keeps_rule("the ceiling never falls", after.ceiling >= before.ceiling)
    proved require never_falls

    is_same_owner = before.owner is none or after.owner == before.owner
    keeps_owner = tx.keeps_rule("a folder's owner never changes", is_same_owner)
    proved require keeps_owner

    are_covered = after.entries.all_changes(before.entries, (_, _, entry) => {
      entry is not some(saved) or saved.batch.last <= after.ceiling
    })

    covers_keys = tx.keeps_rule("the ceiling covers each key's batch", are_covered)
    proved require covers_keys

    are_later = after.entries.all_changes(before.entries, (_, earlier, later) => {
      earlier is not some(was)
        or later is not some(now)
        or now.batch.first > was.batch.last
        or (now.batch == was.batch and now.hint == was.hint and now.end > was.end)
    })

    keeps_latest = tx.keeps_rule("a key only gets a later batch or a later end", are_later)
    proved require keeps_latest
  }
}

pub const database = saved_state.Database<State>.new()

// Whether the store has shown that the folder is this server's.
pub spec fn belongs_to(server: Server) -> Bool {
  any saved_state.Database<State>.state returned saved { saved.owner == server }
}

// The server that the folder was set up for, if it has been.
pub fn saved_owner() -> Server? {
  claim any saved_state.Database<State>.state returned saved { result == saved.owner }

  database.state().owner
}

// Gives the folder to `server`, unless it has an owner already. Returns that earlier owner.
pub fn save_first_owner(server: Server) -> Server? {
  claim if succeeds {
    any saved_state.Database<State>.change<Server?> returned saved { saved == result }
  }

  database.change(rules.no_caller(), (state, _) => {
    claim result == (old state).owner and state.owner == (result else server)
    claim state.ceiling == (old state).ceiling and identical(state.entries, (old state).entries)

    earlier = state.owner
    state.owner = earlier else server
    earlier
  })
}

// No identifier above this has ever been sent.
pub fn saved_ceiling() -> Id {
  claim any saved_state.Database<State>.state returned saved { result == saved.ceiling }

  database.state().ceiling
}

// Whether the store has shown a ceiling at or above `id`, or has finished saving one.
pub spec fn is_covered(id: Id) -> Bool {
  (any saved_state.Database<State>.state returned saved { saved.ceiling >= id })
    or any save_ceiling returned ceiling { ceiling >= id }
}

// Whether the store has failed to save, or too many requests were already waiting for it.
pub spec fn could_not_save() -> Bool {
  saved_state.Database.change failed _
    or slots.try_run<Id> returned none
    or slots.try_run<Entry> returned none
}

// Returns once the ceiling on disk is at or above `id`. If it fails, `id` mustn't be sent.
pub fn cover(id: Id) {
  claim if succeeds { is_covered(id) } else { could_not_save() }

  if saved_ceiling() >= id { return }
  _ = slots.try_run(memory.waiting_room(), "disk", () => save_ceiling(id))
    else fail error.unavailable()
}

// Raises the ceiling to cover `id`. It returns the ceiling that the store saved, since a claim can
// only see what a change did through its result.
fn save_ceiling(id: Id) -> Id {
  claim if succeeds {
    any saved_state.Database<State>.change<Id> returned saved { saved == result }
  }

  database.change(rules.no_caller(), (state, _) => {
    claim state.ceiling == result and state.owner == (old state).owner
    claim identical(state.entries, (old state).entries)

    // **The margin.** A ceiling that ran away would lock callers out after the next restart.
    claim result == (old state).ceiling or ids.time_of(result) - ids.time_of(id) <= 250ms

    state.raise_to_cover(id)
    state.ceiling
  })
}

fn State.raise_to_cover(edit self, id: Id) {
  claim @ceiling >= id

  // Another request may have raised it while this one waited for its turn.
  if @ceiling >= id { return }
  last_tick = ids.tick_count - 1
  @ceiling = ids.last_in(min(ids.unpack(id).tick + margin_ticks, last_tick))
}

// Whether the store has shown that batch under the key, or has finished a change that left it
// there.
pub spec fn has_saved(key: Key, batch: Batch) -> Bool {
  (any saved_state.Database<State>.state returned saved { saved.entries.row(key)?.batch == batch })
    or any save_entry(named, _) returned entry { named == key and entry.batch == batch }
}

// Whether every key whose end is still to come has kept its batch and its hint, for at least as
// long.
spec fn keeps_held_keys(before: State, after: State, now: Moment) -> Bool {
  every key: Key {
    if before.entries.row(key) is some(entry) and now < entry.end {
      after.entries.row(key) is some(kept) and carries_on(entry, kept)
    }
  }
}

spec fn carries_on(before: Entry, after: Entry) -> Bool {
  after.batch == before.batch and after.hint == before.hint and after.end >= before.end
}

// Returns once the key is on disk, with the entry that it has there. That's another if the key
// turns out to be held already. If it fails, the entry may have been saved all the same.
pub fn remember(key: Key, entry: Entry) -> Entry {
  claim if succeeds { has_saved(key, result.batch) } else { could_not_save() }

  slots.try_run(memory.waiting_room(), "disk", () => save_entry(key, entry))
    else fail error.unavailable()
}

// This reads the clock, since `tx.now` stays ahead of one that has just been set back.
fn save_entry(key: Key, entry: Entry) -> Entry {
  claim if succeeds {
    any saved_state.Database<State>.change<Entry> returned saved { saved == result }
  }

  claim if succeeds and result.batch == entry.batch { result.end >= entry.end }

  database.change(rules.no_caller(), (state, _) => {
    // **Holding.** No key is forgotten or given another batch until the clock has reached its end.
    claim last Clock.now returned now and keeps_held_keys(old state, state, now)

    // It returns what the key has. If it had the batch that was offered, that's with the later of
    // the two ends. Otherwise it's the entry that was offered, unless it had one already that's
    // held or is no older.
    claim state.entries.row(key) == result
    claim if (old state).entries.row(key) is some(earlier) and earlier.batch == entry.batch {
      result == Entry { ..earlier, end: max(earlier.end, entry.end) }
    } else {
      result == entry
        or ((old state).entries.row(key) == result
          and last Clock.now returned now
          and (now < result.end or entry.batch.first <= result.batch.last))
    }

    // No other key gains a batch.
    claim every other: Key {
      other == key
        or state.entries.row(other) is none
        or state.entries.row(other) == (old state).entries.row(other)
    }

    claim state.ceiling == (old state).ceiling
      or ids.time_of(state.ceiling) - ids.time_of(entry.batch.last) <= 250ms
    claim state.owner == (old state).owner

    state.hold(Clock.now(), key, entry)
  })
}

// Gives a key its entry, unless it has one that's held or is no older. If it has that very batch,
// it takes the later end. Returns the entry that it has afterward.
fn State.hold(edit self, now: Moment, key: Key, entry: Entry) -> Entry {
  if @entries.get(key) is some(earlier) {
    // The old end may have passed since the renewal was read, but it was in time then.
    if entry.batch == earlier.batch {
      if entry.end <= earlier.end { return earlier }
      renewed = Entry { ..earlier, end: entry.end }
      @raise_to_cover(renewed.batch.last)
      @entries.put(key, renewed)
      return renewed
    }

    if earlier.is_held(now) or entry.batch.first <= earlier.batch.last { return earlier }
  }

  // Each new key clears an old one, so they can't come faster than they go, however slow the disk.
  _ = @clear_lapsed(now, 1)
  @raise_to_cover(entry.batch.last)
  @entries.put(key, entry)
  entry
}

// Removes up to `limit` lapsed keys from the disk, and returns how many. By then the store shows
// every earlier change that it will ever save.
pub fn clear_lapsed(limit: Size) -> Size {
  database.change(rules.no_caller(), (state, _) => {
    claim last Clock.now returned now and keeps_held_keys(old state, state, now)
    claim every key: Key {
      state.entries.row(key) is none or state.entries.row(key) == (old state).entries.row(key)
    }

    claim state.ceiling == (old state).ceiling and state.owner == (old state).owner

    state.clear_lapsed(Clock.now(), limit)
  })
}

fn State.clear_lapsed(edit self, now: Moment, limit: Size) -> Size {
  lapsed = key_table.lapsed(@entries, now, limit)
  for key in lapsed {
    invariant every other: Key {
      @entries.row(other) is none or @entries.row(other) == (old @entries).row(other)
    }

    @entries.remove(key)
  }

  lapsed.size
}
