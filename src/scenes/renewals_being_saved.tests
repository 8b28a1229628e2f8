// Requests for a key whose renewal is still on its way to the disk, or is in doubt.
import tasks
import server/scenarios { power_loss, set_disk_fault, start, wait }
import ./helpers {
  ask, ask_at, batch_in, during_sync, early_ids, end_in, half_past_nine, server_time, set_clock,
  until, with_server,
}

with scenarios

// Holds the key `a`, which ends half a second after 09:30. Its reply is `old_ids`.
fn with_key_about_to_lapse(options: Str = "", scene: fn()) {
  with_server("--keep 10s {options}", () => {
    expect ask_at(-9500ms, "once a 1") == old_ids
    scene()
  })
}

const old_ids = "ids 1061577463693340672 1061577463693340672"

test "a key is answered at once while it's being renewed, but its new end isn't told yet" {
  with_key_about_to_lapse("--max-keys 2", () => {
    reply = during_sync("renew a 60", () => {
      expect ask_at(0s, "find a") == old_ids and ask_at(0s, "once a 1") == old_ids
      expect ask_at(0s, "once a 2") == "error conflict"
      expect server_time() < half_past_nine + 100ms
      expect ask_at(0s, "renew a {each(1, 60)}") == until("09:31:00.000")
      expect server_time() > half_past_nine + 1s
    })

    expect reply == until("09:31:00.000")
  })
}

test "a key that's being renewed counts once toward the limit" {
  with_key_about_to_lapse("--max-keys 2", () => {
    reply = during_sync("renew a 60", () => {
      expect ask_at(each(0s, 1s), "once b 1").starts_with("ids ")
    })

    expect reply == until("09:31:00.000") and ask_at(1s, "once c 1") == "error full"
  })
}

test "a key whose old end passes while it's being renewed keeps its batch and its room" {
  (request, expected) = each(
    ("once a 1", old_ids),
    ("once a 2", "error conflict"),
    ("renew a 1", until("09:31:00.000")),
  )
  with_key_about_to_lapse("--max-keys 1", () => {
    reply = during_sync("renew a 60", () => {
      wait(1s)  // Clearing takes the key for lapsed meanwhile.
      expect ask_at(5s, "find a") == old_ids and ask_at(5s, "once b 1") == "error full"
      expect server_time() < half_past_nine + 5100ms
      expect ask_at(5s, request) == expected
      expect server_time() > half_past_nine + 5500ms
    })

    expect reply == until("09:31:00.000")
    expect ask_at(5s, "next 1") == "ids 1061577524510748672 1061577524510748672"
    wait(5s)
    power_loss()
    start([])
    expect ask_at(1m - 1ms, "find a") == old_ids and ask_at(1m, "find a") == "unknown"
  })
}

test "a renewal that's read in time is kept, though other keys' writes delay it past the old end" {
  with_key_about_to_lapse(() => {
    reply = during_sync("once b 1", () => {
      replies =
        tasks.map(["once c 1", "renew a 60"], request => ask_at(100ms, request, request[..4]))
      expect replies[1] == until("09:31:00.100")
    })

    expect reply == early_ids(672, 672) and ask_at(30s, "find a") == old_ids
  })
}

test "a renewal is kept though its key was being cleared when the clock was set back" {
  (seconds, end) = each((1, 500ms), (60, 55s))
  with_key_about_to_lapse(() => {
    set_disk_fault(:slow(2s))
    set_clock(1s)
    wait(1100ms)
    expect ask_at(-5s, "renew a {seconds}") == "until {half_past_nine + end}"
    set_disk_fault(:ok)
    power_loss()
    start([])
    expect ask_at(end - 1ms, "find a") == old_ids
  })
}

test "a key that's still being saved can't be renewed" {
  with_server("--keep 10s", () => {
    reply = during_sync("once a 1", () => { expect ask_at(0s, "renew a 60") == "unknown" })
    expect reply == early_ids(672, 672) and ask_at(10s, "find a") == "unknown"
  })
}

test "callers who renew one key at the same time are each told an end that it keeps" {
  set_time_limit(120s)
  with_key_about_to_lapse(() => {
    set_clock(0s)
    set_disk_fault(:slow(10ms))
    asked = [90, 30, 60]
    replies =
      simulate(only: [], () => tasks.map_index(3, i => ask("renew a {asked[i]}", "caller-{i}")))
    ends = replies.map(reply => end_in(reply) else panic("not renewed: {reply}"))
    expect every i in 0..3 { half_past_nine + 1s * asked[i] <= ends[i] <= ends[0] }
    elapsed = ends[0] - half_past_nine
    expect ask_at(elapsed - 1ms, "find a") == old_ids and ask_at(elapsed, "find a") == "unknown"
  })
}

// This runs many times, with a kill, a power loss, a full disk or a failed sync at each write.
test "whatever fails, a renewal that was told is kept, and the key keeps its batch" {
  set_time_limit(120s)
  with_server("--keep 1h", () => {
    batch = ask_at(0s, "once a 1")
    requests = ["renew a 10800", "renew a 7200", "once a 1", "once b 1"]
    replies = simulate(() => tasks.map_index(4, i => ask(requests[i], "caller-{i}")))
    expect batch_in(replies[2]) is none or replies[2] == batch
    expect not replies.has("unknown")
    end = replies.filter_map(reply => end_in(reply)).max() else (half_past_nine + 1h)
    for _ in 0..2 {
      expect ask_at(end - half_past_nine - 1m, "find a", "bo") == batch
      power_loss()
      start([])
    }
  })
}

test "a renewal that a bad disk left in doubt keeps its key's room, until that's settled" {
  fault = each(scenarios.DiskFault.error, :slow(20s))
  with_key_about_to_lapse("--max-keys 1", () => {
    set_disk_fault(fault)
    expect ask_at(0s, "renew a 600") == if fault is :error { "error unavailable" } else { "" }
    expect ask_at(0s, "once a 1") == old_ids
    expect ask_at(10s, "find a") == old_ids and ask_at(10s, "once b 1") == "error full"

    set_disk_fault(:ok)
    wait(1m)
    found = ask_at(2m, "find a", "bo")
    added = ask_at(2m, "once b 1", "bo")
    expect if found == old_ids {
      added == "error full"
    } else {
      found == "unknown" and added.starts_with("ids ")
    }
  })
}

test "a renewal that a full disk refused doesn't keep its key" {
  with_key_about_to_lapse("--max-keys 1", () => {
    set_disk_fault(:full)
    expect ask_at(0s, "renew a 60") == "error unavailable"
    expect ask_at(500ms, "find a") == "unknown" and ask_at(500ms, "renew a 60") == "unknown"
    set_disk_fault(:ok)
    expect ask_at(500ms, "once b 1").starts_with("ids ")
  })
}

test "the answers for a key agree after its renewal fails and another key is saved" {
  with_server("--keep 3s", () => {
    first = early_ids(672, 672)
    expect ask_at(0s, "once a 1") == first
    wait(2200ms)
    set_disk_fault(:error)
    expect ask_at(2300ms, "renew a 604800") == "error unavailable"
    wait(1900ms)
    set_disk_fault(:ok)
    wait(each(0s, 3s))

    expect ask_at(7300ms, "once b 1") == "ids 1061577534157647872 1061577534157647872"
    requests = ["find a", "renew a 604800", "once a 2", "find a"]
    replies = requests.map(request => ask_at(7300ms, request))
    second = "ids 1061577534157647873 1061577534157647874"
    expect replies == [first, "until 2027-01-15T09:30:07.300Z", "error conflict", first]
      or replies == ["unknown", "unknown", second, second]
    power_loss()
    start([])
    expect ask_at(8s, "find a") == replies[3]
  })
}

test "a key that's called unknown while its renewal waits for the disk doesn't get its batch back" {
  with_key_about_to_lapse(() => {
    reply = during_sync("renew a 1", () => {
      expect ask_at(1s, "find a") == "unknown"
      expect ask_at(1s, "once a 1") == "error unavailable"
    })

    expect reply == until("09:30:01.000")
    expect ask_at(5s, "once a 1") == "ids 1061577524510748672 1061577524510748672"
  })
}
