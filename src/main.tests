// These tests run the real main on a simulated network, disk and clock.
import tasks
import server/scenarios { checkpoint, send_sigterm, udp_connect_to, write_bytes }
import ./ids
import ./issuer { Batch }

with scenarios

fn with_server(max_ahead: Str = "1s", scene: fn()) {
  scenarios.run(
    main,
    settings: [
      "--listen",
      "127.0.0.1:8090",
      "--server",
      "7",
      "--data",
      "data",
      "--max-ahead",
      max_ahead,
    ],
    scene,
  )
}

// Sends a datagram from the named caller. Returns the reply, which is empty if there wasn't one.
fn send(caller: Str, datagram: Str) -> Text {
  udp_connect_to(caller, 8090)
  write_bytes(caller, datagram, 5s).bytes().utf8_lossy()
}

fn batch_in(reply: Str) -> Batch? {
  [_, "ids", first, last] = reply.words().list()[..] else return none
  Batch { first: try first.to_int(), last: try last.to_int() }
}

fn wait_in(reply: Str) -> Duration {
  [_, "wait", ms] = reply.words().list()[..] else panic("not a wait: {reply}")
  Duration.from_ms(ms.to_int() else panic("not a number: {ms}"))
}

// Sends a request that has to get a batch.
fn get_batch(caller: Str, request: Str = "t next 10") -> Batch {
  reply = send(caller, request)
  batch_in(reply) else panic("not a batch: {reply}")
}

fn are_in_order(batches: [Batch]) -> Bool {
  every i in 1..batches.size { batches[i - 1].last < batches[i].first }
}

fn server_time() -> Moment { Moment.from_ms(checkpoint().at) }

test "a batch has the size that was asked for, the server's number and the time" {
  with_server(() => {
    asked_at = server_time()
    batch = get_batch("ann", "t next 4096")
    expect batch.last - batch.first == 4095
    expect asked_at <= ids.time_of(batch.first) <= server_time()
    expect send("ann", "t decode {batch.last}") == "t parts {ids.time_of(batch.first)} 7 4095\n"
  })
}

test "a request that's sent again gets a new batch" {
  with_server(() => { expect are_in_order([get_batch("ann"), get_batch("ann")]) })
}

test "callers who ask at the same time get different identifiers" {
  with_server(() => {
    batches =
      simulate(only: [], () => tasks.map_index(4, i => get_batch("caller-{i}", "t next 2000")))
    expect are_in_order(batches.sorted_by(batch => batch.first))
  })
}

test "an identifier is decoded, and the reply has the request's tag" {
  with_server(() => {
    expect send("ann", "a1 decode 4202499\n") == "a1 parts 2019-01-01T00:00:00.001Z 2 3\n"
    expect send("ann", "a2 decode -1") == "a2 error bad_id\n"
  })
}

test "a datagram that isn't a request, or is too long, gets no reply" {
  with_server(() => {
    expect send("ann", "t error bad_id\n") == ""
    expect send("ann", "t decode 1".pad_end(513)) == ""
    expect send("ann", "t decode 1".pad_end(512)) == "t parts 2019-01-01T00:00:00.000Z 0 1\n"
  })
}

test "SIGTERM stops the server at once" {
  with_server(() => {
    since = checkpoint()
    send_sigterm()
    expect since.exit_codes() == [0] and checkpoint().at - since.at < 1000
  })
}
