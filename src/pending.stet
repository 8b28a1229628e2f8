// The list of keys that are on their way to the disk. The store only shows what it has synced, so
// without this a request couldn't tell that its key has just been given a batch, or a later end.
// src/key_save.stet has what each one goes through.
must only panic explicitly

import ./key_save { Outcome, Save }
import ./key_table
import ./keys { Entry, Key, MaxKeys }

pub type Saves {
  by_key: Map<Key, Save> = Map(),
  doubts: Int = 0,  // how many outcomes have ever been in doubt
  // how far the store's table had got when these were last compared with it
  edits_seen: Int? = none,
}

pub fn Saves.new() -> Saves { Saves {} }

pub fn Saves.save_for(self, key: Key) -> Save? { @by_key.get(key) }

pub fn Saves.size(self) -> Size { @by_key.size }

// Notes that a request is waiting for that entry to be saved, where the store now has `in_store`.
pub fn Saves.begin(edit self, key: Key, entry: Entry, in_store: Entry?) {
  // Only the store's word makes a batch count as saved, and only under that key.
  claim @by_key.get(key)?.stored_batch
    == (in_store?.batch else (old @by_key).get(key)?.stored_batch)
  claim every other: Key {
    other == key or @by_key.get(other) == (old @by_key).get(other)
  }

  edit save = @by_key.get_or_insert(key, Save(entry))
  save.join(entry, in_store)
}

pub fn Saves.finish(edit self, key: Key, outcome: Outcome) {
  claim adds_no_stored_batch(old self, self)

  edit save = @by_key.get(key) else panic("a save lasts until its requests have finished")
  save.leave(outcome)
  if save.is_over() { _ = @by_key.swap_remove(key) }
  if outcome is :in_doubt { @doubts += 1 }
}

// Notes that a caller is being told that the key is unknown.
pub fn Saves.note_unknown_reply(edit self, now: Moment, key: Key) {
  claim adds_no_stored_batch(old self, self)

  if edit @by_key.get(key) is some(save) { save.note_unknown_reply(now) }
}

// Whether another key may be held. Those that are being saved count too, or a burst could go past
// the limit. `edits` has to change whenever `entries` does.
pub fn Saves.has_room(
  edit self,
  now: Moment,
  max_keys: MaxKeys,
  entries: key_table.Table,
  edits: Int,
) -> Bool {
  claim adds_no_stored_batch(old self, self)

  room = max_keys - key_table.count_held(entries, now)
  if room <= 0 { return false }
  if @by_key.size < room { return true }
  if @edits_seen != edits { @catch_up(entries) }
  @edits_seen = edits
  @by_key.count((_, save) => save.takes_room(now)) < room
}

// A key that the store has begun to show mustn't count twice.
fn Saves.catch_up(edit self, entries: key_table.Table) {
  claim adds_no_stored_batch(old self, self)

  for key, edit save in @by_key { save.catch_up(entries.get(key)) }
  @by_key.retain((_, save) => not save.is_over())
}

// If any save is in doubt with no request left to finish it, returns a mark to give `settle`.
pub fn Saves.unsettled(self) -> Int? {
  if @by_key.any((_, save) => save.requests == 0) { @doubts } else { none }
}

// Leaves those saves to the store. Call it once a change that began after `unsettled` has been
// saved. It does nothing if there's been a new doubt since, which that change may not have seen.
pub fn Saves.settle(edit self, mark: Int) {
  claim adds_no_stored_batch(old self, self)

  if @doubts == mark { @by_key.retain((_, save) => save.requests > 0) }
}

// Whether no key's save has gained a `stored_batch`, which callers may be shown.
spec fn adds_no_stored_batch(before: Saves, after: Saves) -> Bool {
  every key: Key {
    if after.by_key.get(key)?.stored_batch is some(batch) {
      before.by_key.get(key)?.stored_batch == batch
    }
  }
}
