// What `next` gives, with and without a hint.
import tasks
import server/scenarios { kill, power_loss, start, wait }
import ../ids
import ./helpers { are_in_order, ask, get_batch, hint_ahead_by, server_time, wait_in, with_server }

with scenarios

test "a batch has the size that was asked for, the server's number and the time" {
  with_server(() => {
    asked_at = server_time()
    batch = get_batch("next 4096")
    expect batch.last - batch.first == 4095
    expect asked_at <= ids.time_of(batch.first) <= server_time()
    expect ask("decode {batch.last}") == "parts {ids.time_of(batch.first)} 7 4095"
  })
}

test "a request that's sent again gets a new batch" {
  with_server(() => { expect are_in_order([get_batch(), get_batch()]) })
}

test "callers who ask at the same time get different identifiers" {
  with_server(() => {
    batches =
      simulate(only: [], () => tasks.map_index(4, i => get_batch("next 2000", "caller-{i}")))
    expect are_in_order(batches.sorted_by(batch => batch.first))
  })
}

// ## Hints

test "a hint within the limit is followed at once, and so is its batch after a power failure" {
  with_server("--max-ahead 1h", () => {
    hint = hint_ahead_by(59m)
    batch = get_batch("next 10 after {hint}")
    expect batch.first > hint

    power_loss()
    start([])
    expect are_in_order([batch, get_batch(caller: "bo")])
  })
}

test "a hint beyond the limit is followed after the wait that's given" {
  with_server(() => {
    hint = hint_ahead_by(5s)
    reply = ask("next 10 after {hint}")
    expect reply == "wait 4001 hint"
    wait(wait_in(reply))
    expect get_batch("next 10 after {hint}").first > hint
  })
}

test "a wild hint leaves no trace, even after a restart" {
  with_server(() => {
    expect ask("next 1 after {hint_ahead_by(24h * 3650)}").ends_with(" hint")
    expect ask("next 1 after {Int.max_value()}") == "error exhausted"
    if each(false, true) {
      kill()
      start([])
    }

    expect ids.time_of(get_batch(caller: "bo").last) <= server_time()
  })
}
