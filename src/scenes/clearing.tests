// Clearing lapsed keys from the disk.
import server/scenarios {
  becomes_true, checkpoint, kill, power_loss, send_sigterm, set_disk_fault, start, wait,
}
import ./helpers { ask_at, count_stored, early_ids, hold_many, set_clock, with_server }

with scenarios

test "lapsed keys leave the disk with no request's help, and held ones stay" {
  with_server("--keep 1h", () => {
    hold_many(1000)
    kept = ask_at(30m, "once kept 1")
    if each(false, true) {
      kill()
      start([])
    }

    wait(2s)
    expect count_stored() == 1001
    set_clock(61m)
    wait(2s)
    expect count_stored() == 1 and ask_at(61m, "find kept") == kept
  })
}

test "clearing waits out a bad disk quietly, and holds up no request that needs no save" {
  fault = each(scenarios.DiskFault.full, :error, :slow(30s))
  with_server("--keep 1h", () => {
    hold_many(300)
    kept = ask_at(30m, "once kept 1")
    since = checkpoint()
    set_disk_fault(fault)
    set_clock(61m)
    wait(20s)
    expect ask_at(62m, "once kept 1") == kept and ask_at(62m, "find key-1") == "unknown"
    expect since.log_lines().size < 10
    set_disk_fault(:ok)
    expect becomes_true(1m, () => count_stored() == 1)
  })
}

test "a shutdown lets a clearing finish" {
  with_server("--keep 1s", () => {
    expect ask_at(0s, "once a 1") == early_ids(672, 672)
    set_disk_fault(:slow(3s))
    wait(2500ms)
    since = checkpoint()
    send_sigterm()
    expect since.exit_codes() == [0] and count_stored() == 0
  })
}

// This runs many times, with a kill, a power loss, a full disk or a failed sync at each write.
test "whatever fails while keys are cleared and replaced, no key goes back to an older batch" {
  set_time_limit(120s)
  with_server("--keep 1h", () => {
    for key in ["a", "b"] { expect ask_at(0s, "once {key} 1").starts_with("ids ") }
    kept = ask_at(30m, "once kept 1")
    renewed = simulate(() => {
      reply = ask_at(1h, "once a 2")
      wait(1500ms)
      reply
    })

    for _ in 0..2 {
      expect ask_at(0s, "find kept", "bo") == kept
      expect not renewed.starts_with("ids ") or ask_at(0s, "find a", "bo") == renewed
      power_loss()
      start([])
    }
  })
}
