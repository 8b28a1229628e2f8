// What `renew` answers, and how long the key is then held.
import io
import server/scenarios { kill, power_loss, set_disk_fault, start, wait, write_file }
import ./helpers {
  ask_at, count_stored, early_ids, set_clock, start_server, until, with_machine, with_server,
}

with scenarios

// Gives app-1 a batch at 09:30, and renews it twice, so that it ends at 09:32:30. It needs a server
// that keeps one key for 10 s, and also tries renewals that are refused.
fn renew_an_application() {
  expect ask_at(0s, "renew app-1 60") == "unknown"
  expect ask_at(0s, "once app-1 3") == early_ids(672, 674)
  expect ask_at(5s, "renew app-1 60") == until("09:31:05.000")
  expect ask_at(5s, "next 1") == "ids 1061577524510748672 1061577524510748672"

  expect ask_at(30s, "find app-1") == early_ids(672, 674)
  expect ask_at(30s, "once app-1 3") == early_ids(672, 674)
  expect ask_at(30s, "once app-1 4") == "error conflict"
  expect ask_at(30s, "once app-2 1") == "error full"
  expect ask_at(30s, "renew app-1 0120", "bo") == until("09:32:30.000")
  expect ask_at(30s, "renew APP-1 120", "bo") == "unknown"

  for arguments in ["app-1 0", "app-1 2592001", "app-1 60s", "nobody 0"] {
    expect ask_at(30s, "renew {arguments}") == "error bad_seconds"
  }

  expect ask_at(30s, "renew {"k".repeat(65)} 0") == "error bad_key"
  expect ask_at(30s, "renew app-1") == "error bad_request"
  expect ask_at(30s, "renew app-1 60 60") == "error bad_request"
}

test "a renewed key is held until just the end that was given, through a power failure and a kill" {
  with_server("--keep 10s --max-keys 1", () => {
    renew_an_application()
    power_loss()
    start_server("--keep 1s --max-keys 1")
    expect ask_at(150s - 1ms, "find app-1") == early_ids(672, 674)
    expect ask_at(150s - 1ms, "once app-2 1") == "error full"
    expect ask_at(150s, "renew app-1 60") == "unknown"
    expect ask_at(150s, "find app-1") == "unknown"
    second = "ids 1061578132684828672 1061578132684828672"
    expect ask_at(150s, "once app-2 1") == second

    expect ask_at(150s, "renew app-2 2592000") == "until 2027-02-07T09:32:30.000Z"
    kill()
    start([])
    expect ask_at(150s + 24h * 30 - 1ms, "find app-2") == second
    expect ask_at(150s + 24h * 30, "find app-2") == "unknown"
  })
}

test "a key isn't renewed while the disk is full, and is once it has room" {
  with_server("--keep 10s --max-keys 1", () => {
    expect ask_at(0s, "once x 1") == early_ids(672, 672)
    set_disk_fault(:full)
    expect ask_at(0s, "renew x 60") == "error unavailable"
    expect ask_at(0s, "renew y 60") == "unknown"
    expect ask_at(0s, "find x") == early_ids(672, 672)
    set_disk_fault(:ok)
    expect ask_at(0s, "renew x 60") == until("09:31:00.000")
  })
}

// The last build without `renew` left these files, when it was killed after `once x 1` at 09:30
// with `--keep 10s`. Its state.room is left out, since that's only a reserve of zeros.
const folder_before_renew = embed "../../test/fixtures/before_renew/"

test "a key from a build without renewals can be renewed in its last millisecond" {
  with_machine(() => {
    io.make_folders("data")
    for (name, bytes) in folder_before_renew { write_file("data/{name}", bytes) }
    start_server("--keep 10s --max-keys 1")
    expect ask_at(9999ms, "renew x 1") == until("09:30:10.999")
    expect ask_at(10_998ms, "once x 1") == early_ids(672, 672)
    expect ask_at(10_999ms, "find x") == "unknown"
  })
}

test "nobody's renewal shortens a key, and its reply has the end that the key keeps" {
  with_server("--keep 10s", () => {
    expect ask_at(0s, "once a 1") == early_ids(672, 672)
    expect ask_at(0s, "renew a 1") == until("09:30:10.000")
    expect ask_at(0s, "renew a 60") == until("09:31:00.000")
    expect ask_at(each(5s, -1h), "renew a 1", "bo") == until("09:31:00.000")
    expect ask_at(1m - 1ms, "find a") == early_ids(672, 672)
    expect ask_at(1m, "find a") == "unknown"
  })
}

test "an end that --keep gave is written in whole milliseconds, however far off it is" {
  (keep, end) = each(
    ("10000500us", "2027-01-08T09:30:10.001Z"),
    ("876000h", "2126-12-15T09:30:00.000Z"),
    ("87600000h", "9999-12-31T23:59:59.999Z"),
  )
  with_server("--keep {keep}", () => {
    expect ask_at(0s, "once a 1") == early_ids(672, 672)
    expect ask_at(0s, "renew a 1") == "until {end}"
  })
}

test "a key is renewed while next has to wait, and keeps its hint" {
  with_server("--keep 10s", () => {
    expect ask_at(0s, "once a 1 after 7") == early_ids(672, 672)
    expect ask_at(-1m, "next 1") == "wait 59000 server"
    expect ask_at(-1m, "renew a 120") == until("09:31:00.000")
    expect ask_at(0s, "next 1") == early_ids(673, 673)
    expect ask_at(30s, "once a 1 after 7") == early_ids(672, 672)
    expect ask_at(30s, "once a 1") == "error conflict"
  })
}

test "a renewed key counts once, and is cleared at its new end" {
  with_server("--keep 10s --max-keys 2", () => {
    expect ask_at(0s, "once a 1") == early_ids(672, 672)
    expect ask_at(0s, "renew a 60") == until("09:31:00.000")
    expect ask_at(0s, "once b 1") == early_ids(673, 673)
    for (elapsed, stored) in [(0s, 2), (30s, 1), (1m, 0)] {
      set_clock(elapsed)
      wait(2s)
      expect count_stored() == stored
    }
  })
}
