// The server's whole budget for memory. Its limit is shared out among requests that wait for the
// disk, keys, and the list of keys that are being saved, and a little is kept for clearing.
import runtime
import server/slots

// ## Requests that wait for the disk

// Under a small memory limit, fewer requests may wait, so that their tasks stay well within it.
const usual_max_waiting = 8000
const memory_per_waiter = 128 << 10

// These are left for other requests, however many are waiting for the disk.
const spare_tasks = 64

// How many requests may wait for the disk at once. Each holds a task until its sync returns, even
// past a deadline, so a disk that hangs would otherwise take every task that the server has.
fn max_waiting() -> Int {
  // It's 8,000, or 8 for each MiB of the memory limit if that's fewer.
  claim any ProcessCounters.measure(metric) returned limit {
    metric is :memory_limit
      and result == if limit is some(bytes) { min(8000, 8 * bytes / (1 << 20)) } else { 8000 }
  }

  memory = runtime.read(:memory_limit) else return usual_max_waiting
  min(usual_max_waiting, memory / memory_per_waiter)
}

// A request needs a place here to wait for the disk.
pub fn waiting_room() -> slots.Limit { slots.Limit { name: "saves", max_per_key: max_waiting() } }

// How many requests may be worked on at once.
pub fn max_tasks() -> Int { max_waiting() + spare_tasks }

// ## Keys

// The longest key takes about 170 bytes, but up to twice that while the journal is rewritten, and
// the store only works well below three quarters of the limit. The server itself takes the rest.
const keys_per_mib = 2000
const mib_without_keys = 8

// How many keys there's memory for, or none if it has no limit. This doesn't go by the memory in
// use, which can double with no new key, so that there'd be none left to clear the old ones with.
fn keys_that_fit() -> Int? {
  // It's 2,000 for each whole MiB of the memory limit after the first 8.
  claim any ProcessCounters.measure(metric) returned limit {
    metric is :memory_limit
      and if limit is some(bytes) {
        result == 2000 * (bytes / (1 << 20) - 8)
      } else {
        result is none
      }
  }

  memory = try runtime.read(:memory_limit)
  keys_per_mib * (memory / (1 << 20) - mib_without_keys)
}

pub fn fits_another_key(keys_in_memory: Int) -> Bool {
  fit = keys_that_fit() else return true
  keys_in_memory < fit
}

// ## The list of keys that are being saved

// Saves that are in doubt outlast their requests, so a disk that keeps failing could leave one for
// every key. This lets there be as many of them as there may be requests that wait.
pub fn can_track_another_save(saves: Size) -> Bool { saves < 2 * max_waiting() }

// ## What's kept for clearing

// At the very end of its memory the store refuses every change, even one that clears keys. A folder
// that has more keys than fit can come near that, so saves of keys stop this many bytes short.
const spare_memory = 512 << 10

pub fn is_nearly_used_up() -> Bool { runtime.reserve(spare_memory) is none }
