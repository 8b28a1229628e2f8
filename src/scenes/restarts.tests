// The order of batches through restarts, shutdowns and a clock that jumps.
import tasks
import server/scenarios {
  checkpoint, kill, move_clock, power_loss, send_sigterm, set_disk_fault, start, wait,
}
import ../issuer { Batch, Count }
import ./helpers {
  are_in_order, ask, ask_and_check, batch_in, batches_in, get_batch, hint_ahead_by, wait_in,
  with_server,
}

with scenarios

test "after a restart with the clock set back, callers wait, and then the order carries on" {
  with_server(() => {
    before = get_batch()
    match each(0..3) {
      0 => kill()
      1 => power_loss()
      else => send_sigterm()
    }

    move_clock(-1m)
    start([])
    delay = wait_in(ask("next 1"))
    expect 58s < delay < 60s
    wait(delay)
    expect are_in_order([before, get_batch()])
  })
}

test "a clock that jumps back is borrowed over up to the limit, and waited out beyond it" {
  with_server(() => {
    first = get_batch()
    move_clock(-900ms)
    second = get_batch()
    expect second.first == first.last + 1

    move_clock(-1m)
    wait(wait_in(ask("next 1")))
    expect are_in_order([second, get_batch()])
  })
}

test "a clock that leaps ahead and is put right costs a wait, and not the order" {
  with_server(() => {
    move_clock(24h)
    early = get_batch()
    move_clock(-24h)
    delay = wait_in(ask("next 1"))
    expect 24h - 2s < delay < 24h
    move_clock(delay)
    expect are_in_order([early, get_batch()])
  })
}

test "with no borrowing, a quick restart costs a wait of no more than the margin" {
  with_server("--max-ahead 0s", () => {
    before = get_batch()
    kill()
    start([])
    delay = wait_in(ask("next 1"))
    expect delay <= 251ms
    wait(delay)
    expect are_in_order([before, get_batch()])
  })
}

test "SIGTERM stops the server at once" {
  with_server(() => {
    since = checkpoint()
    send_sigterm()
    expect since.exit_codes() == [0] and checkpoint().at - since.at < 1000
  })
}

test "a shutdown answers a request that's waiting for the disk" {
  with_server(() => {
    set_disk_fault(:slow(1s))
    since = checkpoint()
    _ = tasks.all(
      () => get_batch(),
      () => {
        wait(100ms)
        send_sigterm()
      },
    )
    expect since.exit_codes() == [0]
  })
}

// This runs many times, with a crash, a power loss, a full disk or a failed sync at each write in
// turn. The clock is then set back to before all of it, so only what was saved keeps the order. The
// limit is wide enough that the last request doesn't have to wait.
test "whatever fails, no identifier is issued twice or out of order" {
  with_server("--max-ahead 48h", () => {
    var batches: List<Batch> = [get_batch()]
    wait(1s)
    replies = simulate(() => {
      together = tasks.map_index(2, i => ask("next 4096", "caller-{i}"))
      wait(1s)
      (together, ask("next 4096", "bo"))
    })

    batches.extend(batches_in(replies.0))
    if batch_in(replies.1) is some(batch) { batches.push(batch) }

    move_clock(-24h)
    for caller in ["cy", "di"] {
      power_loss()
      start([])
      batches.push(get_batch(caller: caller))
    }

    expect are_in_order(batches)
  })
}

// ## Any history

// Milliseconds, on both sides of the ceiling's margin and of the limit.
type Shift = Int where -1500 <= it <= 1500

type Event =
  | ask(Count)
  | ask_after(Count, lead: Shift)
  | jump(Shift)
  | crash
  | lose_power
  | ask_on_full_disk

type History = List<Event> where it.size <= 16

// The proofs are each about one run. This joins many runs together.
test "the order and the limit hold through any hints, jumps and crashes" (history: History) {
  with_server(() => {
    var batches: List<Batch?> = [get_batch()]
    for event in history {
      match event {
        :ask(count) => batches.push(ask_and_check(count, 0))
        :ask_after(count, lead) => batches.push(ask_and_check(count, hint_ahead_by(1ms * lead)))
        :jump(shift) => move_clock(1ms * shift)
        :crash | :lose_power => {
          if event is :crash { kill() } else { power_loss() }
          start([])
          batches.push(ask_and_check(1, 0))
        }
        :ask_on_full_disk => {
          set_disk_fault(:full, optional: true)
          batches.push(ask_and_check(1, 0, may_fail: true))
          set_disk_fault(:ok)
        }
      }
    }

    batches.push(ask_and_check(1, 0))
    expect are_in_order(batches.filter_map(batch => batch))
  })
}
