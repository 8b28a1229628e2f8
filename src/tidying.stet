// Clears lapsed keys in the background, and settles the saves that a failing disk left in doubt.
import tasks
import ./key_table
import ./service { Pending }
import ./storage { database }

// Requests wait while a change runs, so each one is kept to about a millisecond.
const keys_per_change = 200

// It looks again this often, and doesn't sleep until the next key's end, since the clock may jump.
const interval = 1s

// The store logs each write that a full disk refuses, so clearing is slower to try again.
const retry_interval = 15s

// A shutdown lets a change finish, as it does a request's.
const change_timeout = 5s

// Returns when it's canceled.
pub fn run() { _ = tasks.all(keep_clearing, keep_settling) }

fn keep_clearing() {
  var pause = interval, limit: Size = keys_per_change
  while tasks.sleep(pause) is :woke {
    pause = run_apart(() => clear_some(limit)) catch _ {
      // A change needs memory for each key that it clears. So once that has run out, it starts
      // again with one key, and takes one more in each round.
      limit = 1
      pause = interval
      continue
    }

    limit = min(limit + 1, keys_per_change)
  }
}

// Returns how long to pause before the next round.
fn clear_some(limit: Size) -> Duration {
  if key_table.lapsed(database.state().entries, Clock.now(), 1).is_empty() { return interval }
  cleared = storage.clear_lapsed(limit) catch _ { return retry_interval }
  if cleared == limit { 1ms } else { interval }
}

// Keys in doubt take up room, so this doesn't pause for longer after a failure. It needn't, since
// waiting writes nothing for the store to log.
fn keep_settling() {
  while tasks.sleep(interval) is :woke {
    run_apart(settle) catch _ {}
  }
}

fn settle() {
  mark = Pending.unsettled() else return
  storage.wait_for_earlier_writes() catch _ { return }
  Pending.settle(mark)
}

// Work is stopped when memory runs out, and outside a task of its own, that would end the server.
fn run_apart<R: Copy + Owned>(work: concurrent fn() -> R) -> R {
  tasks.uncanceled(change_timeout, () => tasks.isolated(work))
}
