// What `once` and `find` answer for a key, and how long it's held.
import server/scenarios { kill, power_loss, set_disk_fault, start }
import ../ids
import ./helpers {
  ask_at, batch_in, early_ids, half_past_nine, set_clock, start_server, with_server,
}

with scenarios

// Gives app-1 a batch of 3 and app-2 one of 2, at 09:30. On the way it tries repeats, conflicts,
// bad requests and a wait, none of which may issue anything.
pub fn number_two_applications() {
  expect ask_at(0s, "find app-1") == "unknown"
  expect ask_at(0s, "once app-1 3") == early_ids(672, 674)
  expect ask_at(0s, "next 1") == early_ids(675, 675)
  expect ask_at(0s, "once app-1 003", "bo") == early_ids(672, 674)
  expect ask_at(0s, "find app-1", "cy") == early_ids(672, 674)
  expect ask_at(0s, "once APP-1 1") == early_ids(676, 676)

  expect ask_at(0s, "once app-1 4") == "error conflict"
  expect ask_at(0s, "once app-1 3 after 0") == "error conflict"
  expect ask_at(0s, "once app-1 0") == "error bad_count"
  expect ask_at(0s, "once {"k".repeat(65)} 0") == "error bad_key"
  expect ask_at(0s, "find {"k".repeat(65)}") == "error bad_key"
  expect ask_at(0s, "once app-1") == "error bad_request"
  expect ask_at(0s, "find") == "error bad_request"
  expect ask_at(0s, "next 1") == early_ids(677, 677)

  expect ask_at(0s, "once app-2 1 after 1061577524510720000") == "wait 4000 hint"
  expect ask_at(0s, "find app-2") == "unknown"
  expect ask_at(0s, "once app-2 2") == early_ids(678, 679)
}

test "a key keeps its batch through a power failure, a clock that's set back and a full disk" {
  with_server(() => {
    number_two_applications()
    power_loss()
    set_clock(-1h)
    start([])
    expect ask_at(-1h, "next 1") == "wait 3599251 server"
    expect ask_at(-1h, "once app-3 1") == "wait 3599251 server"
    for fault in [scenarios.DiskFault.ok, :full] {
      set_disk_fault(fault, optional: true)
      expect ask_at(-1h, "once app-1 3") == early_ids(672, 674)
      expect ask_at(-1h, "find app-2") == early_ids(678, 679)
    }

    expect ask_at(1s, "once app-3 1") == "error unavailable"
    expect ask_at(1s, "once app-1 3") == early_ids(672, 674)
  })
}

test "a hint is compared as a number, and a conflict comes before a wait or the end of time" {
  with_server(() => {
    expect ask_at(0s, "once a 1 after 7") == early_ids(672, 672)
    expect ask_at(0s, "once a 1 after 007") == early_ids(672, 672)
    for hint in ["", "after 8", "after 2000000000000000000", "after {Int.max_value()}"] {
      expect ask_at(0s, "once a 1 {hint}") == "error conflict"
    }

    expect ask_at(0s, "once b 1 after {Int.max_value()}") == "error exhausted"
    expect ask_at(0s, "once b 1") == early_ids(673, 673)
  })
}

test "a key ends just as long after the time in its batch as was set, which is a day unless it is" {
  (options, keep) = each(("", 24h), ("--keep 1500us", 1500us), ("--keep 876000h", 876_000h))
  with_server(options, () => {
    request = "once a 1 after {ids.last_in(ids.tick_at(half_past_nine + 499ms))}"
    batch = ask_at(0s, request)
    expect batch_in(batch) is some(ahead) and ids.time_of(ahead.first) == half_past_nine + 500ms
    kill()
    start_server("--keep 1h")
    end = 500ms + Duration.from_ms(keep.micros().ceil_div(1000))
    expect ask_at(end - 1ms, each(request, "find a")) == batch
    expect ask_at(end, "find a") == "unknown"
  })
}

test "a key that lapsed is new, and only has its latest batch if the clock is then set back" {
  with_server("--keep 10s", () => {
    expect ask_at(0s, "once a 1") == early_ids(672, 672)
    latest = ask_at(10s, "once a 2")
    expect latest == "ids 1061577545482268672 1061577545482268673"
    if each(false, true) {
      power_loss()
      start([])
    }

    expect ask_at(0s, "find a") == latest and ask_at(0s, "once a 2") == latest
    expect ask_at(0s, "once a 1") == "error conflict"
  })
}

test "a key that has to wait isn't held, and one that's held doesn't wait" {
  with_server("--max-ahead 0s --keep 1s", () => {
    expect ask_at(0s, "next 1") == early_ids(672, 672)
    expect ask_at(0s, "once a 4096") == "wait 1 server"
    expect ask_at(0s, "find a") == "unknown"

    batch = "ids 1061577503543422976 1061577503543427071"
    expect ask_at(1ms, "once a 4096") == batch
    expect ask_at(1ms, "once b 1") == "wait 1 server"
    expect ask_at(1ms, "once a 4096") == batch
    expect ask_at(1000ms, "find a") == batch
    expect ask_at(1001ms, "find a") == "unknown"
  })
}

test "a key may be one of the protocol's words" {
  with_server(() => {
    expect ask_at(0s, "once after 1 after 0") == early_ids(672, 672)
    expect ask_at(0s, "once next 2") == early_ids(673, 674)
    expect ask_at(0s, "find after") == early_ids(672, 672)
    expect ask_at(0s, "once after 1") == "error conflict"
    expect ask_at(0s, "once after after 1") == "error bad_request"
    expect ask_at(0s, "renew next 1") == "until 2027-01-09T09:30:00.000Z"
  })
}
