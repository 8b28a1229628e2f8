// The server doesn't save each batch. It saves a ceiling that's a little above them, sends no
// identifier above the saved ceiling, and after a restart carries on from there.
part of storage

// A larger margin means fewer writes, but a restart skips more time, which callers may have to wait
// out.
const margin_ticks = 250

// No identifier above this has ever been sent.
pub fn saved_ceiling() -> Id {
  claim any saved_state.Database<State>.state returned saved { result == saved.ceiling }

  database.state().ceiling
}

// Whether the store has shown a ceiling at or above `id`, or has finished saving one.
pub spec fn is_covered(id: Id) -> Bool {
  (any saved_state.Database<State>.state returned saved { saved.ceiling >= id })
    or any save_ceiling returned ceiling { ceiling >= id }
}

// Returns once the ceiling on disk is at or above `id`. If it fails, `id` mustn't be sent.
pub fn cover(id: Id) {
  claim if succeeds { is_covered(id) } else { could_not_save() }

  if saved_ceiling() >= id { return }
  _ = slots.try_run(memory.waiting_room(), "disk", () => save_ceiling(id))
    else fail error.unavailable()
}

// Raises the ceiling to cover `id`. It returns the ceiling that the store saved, since a claim can
// only see what a change did through its result.
fn save_ceiling(id: Id) -> Id {
  claim if succeeds {
    any saved_state.Database<State>.change<Id> returned saved { saved == result }
  }

  database.change(rules.no_caller(), (state, _) => {
    claim state.ceiling == result and state.owner == (old state).owner
    claim identical(state.entries, (old state).entries)

    // **The margin.** A ceiling that ran away would lock callers out after the next restart.
    claim result == (old state).ceiling or ids.time_of(result) - ids.time_of(id) <= 250ms

    state.raise_to_cover(id)
    state.ceiling
  })
}

fn State.raise_to_cover(edit self, id: Id) {
  claim @ceiling >= id

  // Another request may have raised it while this one waited for its turn.
  if @ceiling >= id { return }
  last_tick = ids.tick_count - 1
  @ceiling = ids.last_in(min(ids.unpack(id).tick + margin_ticks, last_tick))
}
