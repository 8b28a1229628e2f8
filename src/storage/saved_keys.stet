// Saves, renews and clears keys on the disk. A key's batch is saved along with a ceiling that
// covers it.
part of storage

// Whether the store has shown that batch under the key, or has finished a change that left it
// there.
pub spec fn has_saved(key: Key, batch: Batch) -> Bool {
  (any saved_state.Database<State>.state returned saved { saved.entries.row(key)?.batch == batch })
    or any save_entry(named, _) returned entry { named == key and entry.batch == batch }
}

// Whether every key whose end is still to come has kept its batch and its hint, for at least as
// long.
spec fn keeps_held_keys(before: State, after: State, now: Moment) -> Bool {
  every key: Key {
    if before.entries.row(key) is some(entry) and now < entry.end {
      after.entries.row(key) is some(kept) and carries_on(entry, kept)
    }
  }
}

spec fn carries_on(before: Entry, after: Entry) -> Bool {
  after.batch == before.batch and after.hint == before.hint and after.end >= before.end
}

// Returns once the key is on disk, with the entry that it has there. That's another if the key
// turns out to be held already. If it fails, the entry may have been saved all the same.
pub fn remember(key: Key, entry: Entry) -> Entry {
  claim if succeeds { has_saved(key, result.batch) } else { could_not_save() }

  slots.try_run(memory.waiting_room(), "disk", () => save_entry(key, entry))
    else fail error.unavailable()
}

// This reads the clock, since `tx.now` stays ahead of one that has just been set back.
fn save_entry(key: Key, entry: Entry) -> Entry {
  claim if succeeds {
    any saved_state.Database<State>.change<Entry> returned saved { saved == result }
  }

  claim if succeeds and result.batch == entry.batch { result.end >= entry.end }

  database.change(rules.no_caller(), (state, _) => {
    // **Holding.** No key is forgotten or given another batch until the clock has reached its end.
    claim last Clock.now returned now and keeps_held_keys(old state, state, now)

    // It returns what the key has. If it had the batch that was offered, that's with the later of
    // the two ends. Otherwise it's the entry that was offered, unless it had one already that's
    // held or is no older.
    claim state.entries.row(key) == result
    claim if (old state).entries.row(key) is some(earlier) and earlier.batch == entry.batch {
      result == Entry { ..earlier, end: max(earlier.end, entry.end) }
    } else {
      result == entry
        or ((old state).entries.row(key) == result
          and last Clock.now returned now
          and (now < result.end or entry.batch.first <= result.batch.last))
    }

    // No other key gains a batch.
    claim every other: Key {
      other == key
        or state.entries.row(other) is none
        or state.entries.row(other) == (old state).entries.row(other)
    }

    claim state.ceiling == (old state).ceiling
      or ids.time_of(state.ceiling) - ids.time_of(entry.batch.last) <= 250ms
    claim state.owner == (old state).owner

    state.hold(Clock.now(), key, entry)
  })
}

// Gives a key its entry, unless it has one that's held or is no older. If it has that very batch,
// it takes the later end. Returns the entry that it has afterward.
fn State.hold(edit self, now: Moment, key: Key, entry: Entry) -> Entry {
  if @entries.get(key) is some(earlier) {
    // The old end may have passed since the renewal was read, but it was in time then.
    if entry.batch == earlier.batch {
      if entry.end <= earlier.end { return earlier }
      renewed = Entry { ..earlier, end: entry.end }
      @raise_to_cover(renewed.batch.last)
      @entries.put(key, renewed)
      return renewed
    }

    if earlier.is_held(now) or entry.batch.first <= earlier.batch.last { return earlier }
  }

  // Each new key clears an old one, so they can't come faster than they go, however slow the disk.
  _ = @clear_lapsed(now, 1)
  @raise_to_cover(entry.batch.last)
  @entries.put(key, entry)
  entry
}

// Removes up to `limit` lapsed keys from the disk, and returns how many.
pub fn clear_lapsed(limit: Size) -> Size {
  database.change(rules.no_caller(), (state, _) => {
    claim last Clock.now returned now and keeps_held_keys(old state, state, now)
    claim every key: Key {
      state.entries.row(key) is none or state.entries.row(key) == (old state).entries.row(key)
    }

    claim state.ceiling == (old state).ceiling and state.owner == (old state).owner

    state.clear_lapsed(Clock.now(), limit)
  })
}

fn State.clear_lapsed(edit self, now: Moment, limit: Size) -> Size {
  lapsed = key_table.lapsed(@entries, now, limit)
  for key in lapsed {
    invariant every other: Key {
      @entries.row(other) is none or @entries.row(other) == (old @entries).row(other)
    }

    @entries.remove(key)
  }

  lapsed.size
}
