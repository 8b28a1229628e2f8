// Requests for a key whose batch is still on its way to the disk.
import tasks
import server/scenarios { move_clock, power_loss, set_disk_fault, start, wait }
import ../issuer { Batch }
import ./helpers {
  are_in_order, ask, ask_at, batch_in, during_sync, early_ids, get_batch, half_past_nine,
  server_time, set_clock, with_server,
}
import ./once_and_find { number_two_applications }

with scenarios

// Runs a scene from 09:30:01, after app-1 and app-2 have been numbered and the power has failed.
fn with_two_applications(scene: fn()) {
  with_server(() => {
    number_two_applications()
    power_loss()
    start([])
    set_clock(1s)
    scene()
  })
}

fn batches_for_crowd(size: Int, request: Str) -> List<Batch?> {
  tasks.map_index(size, i => {
    wait(10ms * i)
    batch_in(ask(request, "caller-{i}"))
  })
}

test "callers who send one key during a sync all get one batch, and no other is issued" {
  with_two_applications(() => {
    set_disk_fault(:slow(1s))
    batches = batches_for_crowd(50, "once app-3 10")
    first = batches[0] else panic("no batch")
    expect batches.all(batch => batch == first)
    expect first.last - first.first == 9 and first.first > 1061577503539228679
    expect batch_in(ask_at(1s, "next 1"))?.first == first.last + 1
  })
}

test "if the power fails while callers wait for a key, any batch that was sent is still its batch" {
  set_time_limit(120s)
  delay = each(0ms, 5ms, 250ms, 999ms, 1001ms, 1010ms, 2s)
  with_two_applications(() => {
    set_disk_fault(:slow(1s), optional: true)
    (batches, _) = tasks.all(
      () => batches_for_crowd(50, "once app-3 10"),
      () => {
        wait(delay)
        power_loss()
      },
    )

    set_disk_fault(:ok)
    start([])
    settled = get_batch("once app-3 10")
    expect batches.all(batch => batch is none or batch == settled)
    expect delay < 2s or batches.all(batch => batch == settled)
  })
}

// Three requests for one key, one for another and one with none, all at once.
fn ask_all(round: Int) -> List<Batch?> {
  requests = ["once a 10", "once a 10", "find a", "once b 10", "next 10"]
  tasks.map_index(requests.size, i => batch_in(ask(requests[i], "caller-{round}-{i}")))
}

// This runs many times, with a kill, a power loss, a full disk or a failed sync at each write.
test "whatever fails, a key only ever has one batch, which nobody else is given" {
  set_time_limit(120s)
  with_server("--max-ahead 48h", () => {
    var rounds = simulate(() => [ask_all(0), ask_all(1)].list())
    rounds.push(ask_all(2))
    power_loss()
    move_clock(-1h)
    start([])
    last = ask_all(3)
    expect last.all(batch => batch is not none)
    rounds.push(last)

    for round in rounds {
      expect round[..3].all(batch => batch is none or batch == last[0])
      expect round[3] is none or round[3] == last[3]
    }

    distinct = [last[0], last[3]].list() + rounds.map(round => round[4])
    expect are_in_order(distinct.filter_map(batch => batch).sorted_by(batch => batch.first))
  })
}

test "a key isn't shown, or called a conflict, until it's on disk, and held keys don't wait for it" {
  with_server(() => {
    expect ask_at(0s, "once old 1") == early_ids(672, 672)
    reply = during_sync("once a 1", () => {
      expect ask_at(0s, "find a") == "unknown"
      expect ask_at(0s, "once old 1") == early_ids(672, 672)
      expect ask_at(0s, "next 1") == early_ids(674, 674)
      expect server_time() < half_past_nine + 1s
      expect ask_at(0s, "once a 2") == "error conflict"
      expect server_time() > half_past_nine + 1s
    })

    expect reply == early_ids(673, 673)
  })
}

test "requests that overlap share a batch, even if it lapses before it's saved" {
  with_server("--keep 1ms", () => {
    reply = during_sync("once a 1", () => { expect ask_at(1s, "once a 1") == early_ids(672, 672) })
    expect reply == early_ids(672, 672)
    expect ask_at(5s, "once a 1") == "ids 1061577524510748672 1061577524510748672"
  })
}

test "a clock that's set back doesn't bring back a batch that's being replaced" {
  with_server("--keep 10s", () => {
    expect ask_at(-10s, "once a 1") == "ids 1061577461596188672 1061577461596188672"
    reply = during_sync("once a 1", () => {
      expect ask_at(-5s, "find a") == "unknown"
      expect ask_at(-5s, "once a 1") == early_ids(672, 672)
    })

    expect reply == early_ids(672, 672)
  })
}

test "after a disk fails, asking again settles whether a key is held" {
  fault = each(scenarios.DiskFault.full, :error, :slow(20s))
  with_server(() => {
    set_disk_fault(fault)
    for _ in 0..2 {
      expect ask_at(0s, "once a 1") == if fault is :slow(_) { "" } else { "error unavailable" }
    }

    expect ask_at(0s, "find a") == "unknown"
    set_disk_fault(:ok)
    wait(each(30s, 1m))
    found = ask_at(1m, "find a", "bo")
    settled = ask_at(1m, "once a 1", "bo")
    expect settled.starts_with("ids ") and (found == "unknown" or found == settled)
    power_loss()
    start([])
    expect ask_at(1m, "find a", "bo") == settled
  })
}
