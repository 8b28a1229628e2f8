// What the server remembers through a crash, and the rules that every change to it keeps. The
// owner, the ceiling and the keys each have a part in src/storage/.
import error
import server/rules
import server/saved_state
import server/slots
import server/store
import ./ids { Id, Server }
import ./issuer { Batch }
import ./key_table
import ./keys { Entry, Key }
import ./memory

part storage/owner, storage/ceiling, storage/saved_keys

pub type State {
  owner: Server? = none,
  ceiling: Id = 0,
  // so that its synced edits are counted
  pub readonly entries: key_table.Table = store.Table(max_history: 1),
}

pub State is store.Tables

pub State is saved_state.Stored {
  fn rules(before: State, after: State, edit tx: saved_state.Tx) {
    never_falls = tx.keeps_rule("the ceiling never falls", after.ceiling >= before.ceiling)
    proved require never_falls

    is_same_owner = before.owner is none or after.owner == before.owner
    keeps_owner = tx.keeps_rule("a folder's owner never changes", is_same_owner)
    proved require keeps_owner

    are_covered = after.entries.all_changes(before.entries, (_, _, entry) => {
      entry is not some(saved) or saved.batch.last <= after.ceiling
    })

    covers_keys = tx.keeps_rule("the ceiling covers each key's batch", are_covered)
    proved require covers_keys

    are_later = after.entries.all_changes(before.entries, (_, earlier, later) => {
      earlier is not some(was)
        or later is not some(now)
        or now.batch.first > was.batch.last
        or (now.batch == was.batch and now.hint == was.hint and now.end > was.end)
    })

    keeps_latest = tx.keeps_rule("a key only gets a later batch or a later end", are_later)
    proved require keeps_latest
  }
}

pub const database = saved_state.Database<State>.new()

// Whether the store has failed to save, or too many requests were already waiting for it.
pub spec fn could_not_save() -> Bool {
  saved_state.Database.change failed _
    or slots.try_run<Id> returned none
    or slots.try_run<Entry> returned none
}

// Returns once the store shows every earlier change that it will ever save, including those that
// were in doubt. Changes run in order, so it makes one that changes nothing.
pub fn wait_for_earlier_writes() {
  database.change(rules.no_caller(), (state, _) => {
    claim identical(state, old state)
  })
}
