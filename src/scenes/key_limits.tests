// Which keys count toward --max-keys, and how many there's memory for.
import tasks
import server/scenarios { checkpoint, power_loss, send_sigterm, set_disk_fault, wait }
import ./helpers {
  ask, ask_at, batch_in, count_stored, early_ids, hold_many, set_clock, start_server, until,
  with_server,
}

with scenarios

test "only keys that are held count toward the limit, and a lower one drops none of them" {
  with_server("--keep 10s --max-keys 2", () => {
    y = "ids 1061577524510748672 1061577524510748672"
    second_x = "ids 1061577545482268672 1061577545482268676"
    expect ask_at(0s, "once x 1") == early_ids(672, 672)
    expect ask_at(5s, "once y 1") == y
    expect ask_at(5s, "once z 1") == "error full"
    expect ask_at(5s, "next 1") == "ids 1061577524510748673 1061577524510748673"
    expect ask_at(9999ms, "once x 1") == early_ids(672, 672)
    expect ask_at(10s, "find x") == "unknown"
    expect ask_at(10s, "once x 5") == second_x
    expect ask_at(10s, "once z 1") == "error full"

    if each(false, true) { power_loss() } else { send_sigterm() }
    start_server("--keep 1s --max-keys 1")
    expect ask_at(14s, "find y") == y and ask_at(14s, "find x") == second_x
    expect ask_at(15s, "find y") == "unknown"
    expect ask_at(15s, "once z 1") == "error full"
    expect ask_at(20s, "once z 1").starts_with("ids ")
  })
}

test "being full comes after a bad request or a conflict, and before a wait or the end of time" {
  with_server("--max-keys 1", () => {
    expect ask_at(0s, "once a 1") == early_ids(672, 672)
    expect ask_at(0s, "once a 2") == "error conflict"
    expect ask_at(0s, "once b 1 after x") == "error bad_id"
    expect ask_at(0s, "once b 1 after {each(2000000000000000000, Int.max_value())}") == "error full"
  })
}

test "callers who ask at the same time fill the limit exactly" {
  set_time_limit(120s)
  max_keys = each(3, 4)
  with_server("--max-keys {max_keys}", () => {
    set_disk_fault(:slow(10ms))
    replies = simulate(only: [], () => tasks.map_index(4, i => {
      wait(10ms * (i / 2))
      ask("once key-{i} 1", "caller-{i}")
    }))

    expect replies.count(reply => batch_in(reply) is not none) == max_keys
    expect replies.count(reply => reply == "error full") == 4 - max_keys
  })
}

test "a key that a full disk refused takes up no room" {
  with_server("--max-keys 1", () => {
    set_disk_fault(:full)
    for key in ["a", "b"] { expect ask_at(0s, "once {key} 1") == "error unavailable" }
    set_disk_fault(:ok)
    expect ask_at(0s, "once c 1").starts_with("ids ")
  })
}

test "once the disk is back, keys that were in doubt are held or take up no room" {
  with_server("--max-keys 3", () => {
    set_disk_fault(each(scenarios.DiskFault.error, :slow(8s)))
    for key in ["a", "b", "c"] { expect not ask_at(0s, "once {key} 1").starts_with("ids ") }
    set_disk_fault(:ok)
    wait(1m)
    held = ["a", "b", "c"].count(key => ask_at(1m, "find {key}", "bo") != "unknown")
    added = ["d", "e", "f"].count(key => ask_at(1m, "once {key} 1", "bo") != "error full")
    expect held + added == 3
  })
}

test "keys that weren't saved give up their room within 3 s of the disk being well" {
  with_server("--max-keys 3", () => {
    expect ask_at(0s, "once a 1") == early_ids(672, 672)
    set_disk_fault(:error)
    replies = tasks.map(["b", "c"], key => ask_at(0s, "once {key} 1", key))
    expect replies.all(reply => reply == "error unavailable")
    wait(9900ms)
    set_disk_fault(:ok)
    wait(3s)
    expect ask_at(13s, "once d 1").starts_with("ids ")
      or ["b", "c"].all(key => ask_at(13s, "find {key}").starts_with("ids "))
  })
}

type Outage = Int where 0 <= it <= 40_000  // in milliseconds

test "3 s after any outage, just the keys that are held take room, and the log is still short" (
  outage: Outage,
) {
  set_time_limit(120s)
  later_fault = each(scenarios.DiskFault.error, :full)
  with_server("--keep 1h --max-keys 4", () => {
    // Two old keys end during the outage or after it. One is being renewed.
    for key in ["old", "renewed"] { expect ask_at(-1h, "once {key} 1").starts_with("ids ") }
    begins = each(-1s, -10m)
    set_clock(begins)
    since = checkpoint()
    set_disk_fault(:error)
    requests = ["once a 1", "once b 1", "renew renewed 600"]
    replies = tasks.map_index(3, i => ask_at(begins, requests[i], "caller-{i}"))
    expect replies.all(reply => reply == "error unavailable")
    set_disk_fault(later_fault, optional: true)
    wait(1ms * outage)
    set_disk_fault(:ok)
    wait(3s)

    expect since.log_lines().size < 15
    held = ["old", "renewed", "a", "b"].count(key => ask("find {key}", "bo") != "unknown")
    added = ["c", "d", "e", "f"].count(key => batch_in(ask("once {key} 1", "bo")) is not none)
    expect held + added == 4
  })
}

// ## Memory for keys

test "when keys fill their memory, only new ones are refused, until an old one lapses" {
  set_time_limit(120s)
  (max_keys, refusal) = each((2000, "error full"), (2001, "error unavailable"))

  // No real limit is this low, but it only has memory for 2,000 keys.
  with_server("--keep 1h --max-keys {max_keys}", memory_mib: 9, () => {
    expect ask_at(0s, "once a 1") == early_ids(672, 672)
    set_clock(1m)
    hold_many(1950)
    for i in 0..49 { expect ask_at(2m, "once late-{i} 1").starts_with("ids ") }

    expect ask_at(3m, "once b 1") == refusal
    expect ask_at(3m, "once b 1 after {Int.max_value()}") == refusal
    expect ask_at(3m, "next 1") == "ids 1061578258513948672 1061578258513948672"
    expect ask_at(3m, "once a 1") == early_ids(672, 672)
    expect ask_at(3m, "renew key-1 7200") == until("11:33:00.000")
    expect ask_at(1h - 1ms, "once b 1") == refusal
    set_clock(1h)
    wait(1s)
    expect ask_at(1h, "once b 1").starts_with("ids ") and ask_at(1h, "once c 1") == refusal
    expect count_stored() == 2000
  })
}
