// Keeps track of the keys that are on their way to the disk. The store only shows what it has
// synced, so without this a request couldn't tell that its key has just been given a batch, or a
// later end.
must only panic explicitly

import ./issuer { Batch }
import ./key_table
import ./keys { Entry, Key, MaxKeys }

// What a request finds for its key. Nobody may be shown the batch of one that's `saving`. If it's
// `renewing`, its batch was saved, but with an end that has passed, and a later one is on its way.
// If it's `ending`, it has lapsed and been called unknown, while requests still wait for its batch.
pub type Standing = saved(Entry) | renewing(Entry) | saving(Entry) | ending | new

// The key's entry, if it's held and its batch may be shown.
pub fn Standing.held(self, now: Moment) -> Entry? {
  if self is :saved(entry) | :renewing(entry) and entry.is_held(now) { entry } else { none }
}

// How a request's wait for the disk ended. After `in_doubt`, the store may yet save its entry.
pub type Outcome = written(Entry) | refused | in_doubt

pub type Stage = writing | doubted | confirmed

// It lasts while any requests wait for it, and after that for as long as it's in doubt.
pub data Save {
  entry: Entry,
  shown: Entry? = none,  // what the store had for its key, when they were last compared
  // The last batch that a request found saved under the key. The store may have cleared it since.
  stored_batch: Batch? = none,
  unknown_batch: Batch? = none,  // the last one that was called unknown after its end
  requests: Int = 0,
  stage: Stage = :writing,
}

pub type Saves {
  by_key: Map<Key, Save> = Map(),
  doubts: Int = 0,  // how many outcomes have ever been in doubt
  // how far the store's table had got when these were last compared with it
  edits_seen: Int? = none,
}

pub fn Saves.new() -> Saves { Saves {} }

pub fn Saves.save_for(self, key: Key) -> Save? { @by_key.get(key) }

pub fn Saves.size(self) -> Size { @by_key.size }

// `in_store` is the entry that the store shows for a key, and `ongoing` is its save, if it has one.
pub fn standing(now: Moment, in_store: Entry?, ongoing: Save?) -> Standing {
  claim if result is :saved(entry) { in_store == entry }
  claim if result is :renewing(entry) {
    ongoing is some(save) and save.entry == entry and has_stored_batch(save, in_store)
  }

  claim if result is :saving(entry) { ongoing?.entry == entry }

  // **Repeats.** A held key is answered from the store, unless another batch is to replace it.
  claim if in_store is some(entry)
      and now < entry.end
      and (ongoing is not some(save) or save.entry.batch == entry.batch) {
    result == :saved(entry)
  }

  // **Renewals.** A key doesn't lapse while a later end is on its way to the disk or in doubt, even
  // if its old entry has been cleared.
  claim if ongoing is some(save)
      and has_stored_batch(save, in_store)
      and (in_store is not some(entry) or entry.end <= now)
      and now < save.entry.end {
    result == :renewing(save.entry)
  }

  // **Ending.** A batch that has lapsed and been called unknown isn't offered to anyone again.
  claim if ongoing is some(save)
      and save.unknown_batch == save.entry.batch
      and save.entry.end <= now
      and (in_store is not some(entry) or entry.end <= now) {
    result is :ending | :new
  }

  claim if result is :ending {
    ongoing is some(save)
      and save.requests != 0
      and save.entry.end <= now
      and save.unknown_batch == save.entry.batch
  }

  // A key is new from its end on, but never while a request is still waiting for it.
  claim if ongoing is none and (in_store is not some(entry) or now >= entry.end) { result == :new }
  claim if ongoing is some(save) and save.requests > 0 { result != :new }

  save = ongoing else {
    return if in_store is some(entry) and entry.is_held(now) { :saved(entry) } else { :new }
  }

  has_batch = in_store?.batch == save.entry.batch
  if has_batch and in_store is some(entry) and entry.is_held(now) { return :saved(entry) }

  // Requests that overlap share a batch, even if it lapses meanwhile. An older entry is ignored,
  // since it's about to be replaced, though a clock that's set back would make it look held.
  if not save.entry.is_held(now) {
    if save.requests == 0 { return :new }
    if save.unknown_batch == save.entry.batch { return :ending }
  }

  if in_store == save.entry { return :saved(save.entry) }
  was_saved = has_batch or save.stored_batch == save.entry.batch
  if was_saved { :renewing(save.entry) } else { :saving(save.entry) }
}

spec fn has_stored_batch(save: Save, in_store: Entry?) -> Bool {
  in_store?.batch == save.entry.batch or save.stored_batch == save.entry.batch
}

// Whether no key's save has gained a `stored_batch`, which callers may be shown.
spec fn adds_no_stored_batch(before: Saves, after: Saves) -> Bool {
  every key: Key {
    if after.by_key.get(key)?.stored_batch is some(batch) {
      before.by_key.get(key)?.stored_batch == batch
    }
  }
}

// Notes that a caller is being told that the key is unknown.
pub fn Saves.note_unknown_reply(edit self, now: Moment, key: Key) {
  claim adds_no_stored_batch(old self, self)

  if edit @by_key.get(key) is some(save) and not save.entry.is_held(now) {
    save.unknown_batch = save.entry.batch
  }
}

// Whether another key may be held. Those that are being saved count too, or a burst could go past
// the limit. `edits` has to change whenever `in_store` does.
pub fn Saves.has_room(
  edit self,
  now: Moment,
  max_keys: MaxKeys,
  in_store: key_table.Table,
  edits: Int,
) -> Bool {
  claim adds_no_stored_batch(old self, self)

  room = max_keys - key_table.count_held(in_store, now)
  if room <= 0 { return false }
  if @by_key.size < room { return true }
  if @edits_seen != edits { @catch_up(in_store) }
  @edits_seen = edits
  @by_key.count((_, save) => save.takes_room(now)) < room
}

// The store counts a key that's being renewed until its old end, and this counts it from then on.
fn Save.takes_room(self, now: Moment) -> Bool {
  is_counted = @stage is :confirmed or (@shown is some(shown) and shown.is_held(now))
  @entry.is_held(now) and not is_counted
}

// The store shows an entry before its requests hear that it's saved, and it mustn't count twice.
fn Saves.catch_up(edit self, in_store: key_table.Table) {
  for key, edit save in @by_key {
    save.shown = in_store.get(key)
    if save.shown == save.entry { save.stage = :confirmed }
  }

  @by_key.retain((_, save) => not save.is_over())
}

// Notes that a request is waiting for that entry to be saved, where the store now has `shown`. Of
// renewals that overlap, it keeps track of the one with the latest end.
pub fn Saves.begin(edit self, key: Key, entry: Entry, shown: Entry?) {
  // Only the store's word makes a batch count as saved, and only under that key.
  claim @by_key.get(key)?.stored_batch == (shown?.batch else (old @by_key).get(key)?.stored_batch)
  claim every other: Key {
    other == key or @by_key.get(other) == (old @by_key).get(other)
  }

  edit save = @by_key.get_or_insert(key, Save { entry })
  if save.stage is :confirmed and entry.outlasts(save.entry) { save.stage = :writing }
  if not save.entry.outlasts(entry) { save.entry = entry }
  save.shown = shown
  if shown is some(found) { save.stored_batch = found.batch }
  save.requests += 1
}

pub fn Saves.finish(edit self, key: Key, outcome: Outcome) {
  claim adds_no_stored_batch(old self, self)

  edit save = @by_key.get(key) else panic("a save lasts until its requests have finished")
  save.requests -= 1
  match outcome {
    :written(entry) if save.entry.outlasts(entry) => {}  // A later end is still to come.
    :written(entry) => {
      save.entry = entry
      save.stage = :confirmed
    }
    :in_doubt => {
      if save.stage is :writing { save.stage = :doubted }
      @doubts += 1
    }
    :refused => {}
  }

  if save.is_over() { _ = @by_key.swap_remove(key) }
}

// If any save is in doubt with no request left to finish it, returns a mark to give `settle`.
pub fn Saves.unsettled(self) -> Int? {
  if @by_key.any((_, save) => save.requests == 0) { @doubts } else { none }
}

// Leaves those saves to the store. Call it once a change that began after `unsettled` has been
// saved. It does nothing if there's been a new doubt since, which that change may not have seen.
pub fn Saves.settle(edit self, mark: Int) {
  claim adds_no_stored_batch(old self, self)

  if @doubts == mark { @by_key.retain((_, save) => save.requests > 0) }
}

fn Save.is_over(self) -> Bool { @requests == 0 and @stage is not :doubted }
