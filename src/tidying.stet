// Clears lapsed keys in the background, and settles the saves that a failing disk left in doubt.
import tasks
import ./key_table
import ./reservation { database }
import ./service { Pending }

// Requests wait while a change runs, so each one is kept to about a millisecond.
const keys_per_change = 200

// It looks again this often, and doesn't sleep until the next key's end, since the clock may jump.
const interval = 1s

// The store logs each write that a full disk refuses, so it's slower to try again after a failure.
const retry_interval = 15s

// A shutdown lets a change finish, as it does a request's.
const change_timeout = 5s

// Returns when it's canceled.
pub fn run() {
  var pause = interval, limit: Size = keys_per_change
  while tasks.sleep(pause) is :woke {
    limit = min(limit + 1, keys_per_change)

    // Work is stopped when memory runs out, and outside a task of its own, that ends the server.
    // A change needs memory for each key that it clears, so it then starts again with fewer.
    pause = tasks.uncanceled(change_timeout, () => tasks.isolated(() => tidy_some(limit))) catch _ {
      limit = 0
      interval
    }
  }
}

// Returns how long to pause before the next round.
fn tidy_some(limit: Size) -> Duration {
  unsettled = Pending.unsettled()
  if unsettled is none and key_table.lapsed(database.state().entries, Clock.now(), 1).is_empty() {
    return interval
  }

  cleared = reservation.clear_lapsed(limit) catch _ { return retry_interval }
  if unsettled is some(mark) { Pending.settle(mark) }
  if cleared == limit { 1ms } else { interval }
}
