// One key's save, which is an entry that's on its way to the disk. This has the stages that it goes
// through, the four events that change it, and what a request finds for the key meanwhile.
must only panic explicitly

import ./issuer { Batch }
import ./keys { Entry }

// It lasts while any requests wait for it, and after that for as long as it's doubted.
pub type Save {
  pub readonly entry: Entry,
  pub readonly requests: Int = 0,
  stage: Stage = :writing,

  // The last batch that a request found in the store under the key, which may have been cleared
  // since. This and the next are batches and not flags, since `entry` can change its batch.
  pub readonly stored_batch: Batch? = none,
  unknown_batch: Batch? = none,  // the last one that a caller was told is unknown, after its end

  // The end of the store's own entry for the key. It's only kept here to count keys quickly.
  counted_until: Moment? = none,
}

pub fn Save.new(entry: Entry) -> Save { Save { entry } }

// ## Its stages

type Stage =
  | writing    // Requests are trying to write the entry.
  | doubted    // One of them failed in such a way that the store may yet save it.
  | confirmed  // The store has it.

type Step = doubt | confirm | extend

table next_stage(stage: Stage, step: Step) -> Stage {
  :writing   | :doubt   => :doubted
  _          | :confirm => :confirmed
  :confirmed | :extend  => :writing
  _          | _        => stage
}

fn Save.advance(edit self, step: Step) { @stage = next_stage(@stage, step) }

pub fn Save.is_over(self) -> Bool { @requests == 0 and @stage is not :doubted }

// ## What changes it

// A request begins to wait for `entry` to be saved. Of renewals that overlap, the save keeps track
// of the one with the latest end.
pub fn Save.join(edit self, entry: Entry, in_store: Entry?) {
  @requests += 1
  if entry.outlasts(@entry) { @advance(:extend) }
  if not @entry.outlasts(entry) { @entry = entry }
  @stored_batch = in_store?.batch else @stored_batch
  @counted_until = in_store?.end
}

// How a request's wait for the disk ended.
pub type Outcome =
  | written(Entry)  // The key has this entry on disk, which may not be the one that was offered.
  | refused         // Nothing was saved.
  | in_doubt        // The store may yet save it.

// A request stops waiting.
pub fn Save.leave(edit self, outcome: Outcome) {
  @requests -= 1
  match outcome {
    :written(entry) if @entry.outlasts(entry) => {}  // A later end is still to come.
    :written(entry) => {
      @entry = entry
      @advance(:confirm)
    }
    :in_doubt => @advance(:doubt)
    :refused => {}
  }
}

// The store has changed. It shows an entry before the requests hear that it's written.
pub fn Save.catch_up(edit self, in_store: Entry?) {
  claim @stored_batch == old @stored_batch

  if in_store == @entry { @advance(:confirm) }
  @counted_until = in_store?.end
}

// A caller is told that the key is unknown.
pub fn Save.note_unknown_reply(edit self, now: Moment) {
  if not @entry.is_held(now) { @unknown_batch = @entry.batch }
}

// ## What it means for its key

// Whether its key is held, but the store doesn't count that. The store counts a key that's being
// renewed until its old end, and the save does from then on.
pub fn Save.takes_room(self, now: Moment) -> Bool {
  is_counted = @stage is :confirmed or (@counted_until is some(end) and now < end)
  @entry.is_held(now) and not is_counted
}

// What the store has shown of a save's batch.
type OnDisk =
  | held(Entry)  // It has the batch, with an end that's still to come.
  | lapsed       // It has the save's very entry, whose end has passed.
  | batch_only   // It has had the batch, but not with the save's end.
  | nothing

// An entry with an older batch is ignored, since it's about to be replaced, though a clock that's
// set back would make it look held.
fn Save.on_disk(self, now: Moment, in_store: Entry?) -> OnDisk {
  if in_store is some(found) and found.batch == @entry.batch {
    if found.is_held(now) { :held(found) } else if found == @entry { :lapsed } else { :batch_only }
  } else {
    if @stored_batch == @entry.batch { :batch_only } else { :nothing }
  }
}

// Whether another request may share a save's batch. Requests that overlap do, even if it lapses
// meanwhile.
type Sharing =
  | open
  | withdrawn  // It has lapsed and been called unknown, while requests still wait for it.
  | abandoned  // It has lapsed, and no request waits for it.

fn Save.sharing(self, now: Moment) -> Sharing {
  if @entry.is_held(now) {
    :open
  } else if @requests == 0 {
    :abandoned
  } else if @unknown_batch == @entry.batch {
    :withdrawn
  } else {
    :open
  }
}

// What a request finds for its key.
pub type Standing =
  | saved(Entry)     // The store has this entry.
  | renewing(Entry)  // Its batch was saved with an end that has passed, and this one is on its way.
  | saving(Entry)    // Its batch isn't known to be on disk, so nobody may be shown it.
  | ending           // Its batch is withdrawn, and it can't have another while requests wait.
  | new

// The key's entry, if it's held and its batch may be shown.
pub fn Standing.held(self, now: Moment) -> Entry? {
  if self is :saved(entry) | :renewing(entry) and entry.is_held(now) { entry } else { none }
}

table standing_during(save: Save, on_disk: OnDisk, sharing: Sharing) -> Standing {
  _ | :held(found) | _          => :saved(found)
  _ | :lapsed      | :open      => :saved(save.entry)
  _ | :batch_only  | :open      => :renewing(save.entry)
  _ | :nothing     | :open      => :saving(save.entry)
  _ | _            | :withdrawn => :ending
  _ | _            | :abandoned => :new
}

// `in_store` is the entry that the store shows for a key, and `ongoing` is its save, if it has one.
pub fn standing(now: Moment, in_store: Entry?, ongoing: Save?) -> Standing {
  claim if result is :saved(entry) { in_store == entry }
  claim if result is :renewing(entry) {
    ongoing is some(save) and save.entry == entry and has_stored_batch(save, in_store)
  }

  claim if result is :saving(entry) { ongoing?.entry == entry }

  // **Repeats.** A held key is answered from the store, unless another batch is to replace it.
  claim if in_store is some(entry)
      and now < entry.end
      and (ongoing is not some(save) or save.entry.batch == entry.batch) {
    result == :saved(entry)
  }

  // **Renewals.** A key doesn't lapse while a later end is on its way to the disk or in doubt, even
  // if its old entry has been cleared.
  claim if ongoing is some(save)
      and has_stored_batch(save, in_store)
      and (in_store is not some(entry) or entry.end <= now)
      and now < save.entry.end {
    result == :renewing(save.entry)
  }

  // **Ending.** A batch that has lapsed and been called unknown isn't offered to anyone again.
  claim if ongoing is some(save)
      and save.unknown_batch == save.entry.batch
      and save.entry.end <= now
      and (in_store is not some(entry) or entry.end <= now) {
    result is :ending | :new
  }

  claim if result is :ending {
    ongoing is some(save)
      and save.requests != 0
      and save.entry.end <= now
      and save.unknown_batch == save.entry.batch
  }

  // A key is new from its end on, but never while a request is still waiting for it.
  claim if ongoing is none and (in_store is not some(entry) or now >= entry.end) { result == :new }
  claim if ongoing is some(save) and save.requests > 0 { result != :new }

  match (ongoing, in_store) {
    (some(save), _) => standing_during(save, save.on_disk(now, in_store), save.sharing(now))
    (none, some(entry)) if entry.is_held(now) => :saved(entry)
    (none, _) => :new
  }
}

spec fn has_stored_batch(save: Save, in_store: Entry?) -> Bool {
  in_store?.batch == save.entry.batch or save.stored_batch == save.entry.batch
}
