// `next` on a disk that fills, fails or hangs.
import tasks
import server/scenarios { checkpoint, send_sigterm, set_disk_fault, wait }
import ./helpers {
  are_in_order, ask, get_batch, new_crowd, send_datagram, send_many, server_time, with_server,
}

with scenarios

test "while the disk is full no batch is issued, but identifiers are still decoded" {
  with_server(() => {
    before = get_batch()
    wait(1s)
    set_disk_fault(:full)
    expect ask("next 1") == "error unavailable"
    expect ask("next 1") == "error unavailable"
    expect ask("decode 0") == "parts 2019-01-01T00:00:00.000Z 0 0"

    set_disk_fault(:ok)
    expect are_in_order([before, get_batch()])
  })
}

test "while syncs fail, callers who share a write get no batch, but other requests are answered" {
  with_server(() => {
    before = get_batch()
    wait(1s)
    since = checkpoint()
    set_disk_fault(:error)
    replies = tasks.map_index(3, i => ask("next 1", "caller-{i}"))
    expect replies.all(reply => reply == "error unavailable")
    expect since.was_logged("a sync failed")
    wait(1m)
    expect ask("decode 0") == "parts 2019-01-01T00:00:00.000Z 0 0"
    expect ask("bounds 2018-01-01T00:00:00Z 2019-01-01T00:00:00Z") == "empty"

    set_disk_fault(:ok)
    wait(1m)
    expect are_in_order([before, get_batch()])
  })
}

test "a batch under the saved ceiling doesn't need the disk" {
  with_server(() => {
    before = get_batch()
    set_disk_fault(:full, optional: true)
    expect are_in_order([before, get_batch()])
  })
}

test "a slow disk delays a batch, and nothing else" {
  with_server(() => {
    set_disk_fault(:slow(2s))
    asked_at = server_time()
    _ = tasks.all(
      () => {
        _ = get_batch()
        expect server_time() - asked_at >= 2s
      },
      () => {
        wait(100ms)
        expect ask("decode 0", "bo") == "parts 2019-01-01T00:00:00.000Z 0 0"
        expect server_time() - asked_at < 1s
      },
    )
  })
}

test "a batch under a ceiling that's still being written waits for that write" {
  with_server(() => {
    set_disk_fault(:slow(2s))
    asked_at = server_time()
    batches = tasks.map_index(3, i => {
      wait(50ms * i)
      batch = get_batch(caller: "caller-{i}")
      expect server_time() - asked_at >= 2s
      batch
    })

    expect are_in_order(batches)
  })
}

test "a disk that hangs costs a request its reply, and the server carries on afterward" {
  with_server(() => {
    set_disk_fault(:slow(20s))
    expect ask("next 1") == ""
    set_disk_fault(:ok)
    wait(1m)
    expect send_datagram("") == ""
    _ = get_batch(caller: "bo")
  })
}

test "a sync that hangs is logged, but not once for each request that waited for it" {
  with_server(() => {
    since = checkpoint()
    set_disk_fault(:slow(1m))
    send_many(new_crowd(), 200, "next 1")
    wait(35s)
    send_sigterm()
    expect since.was_logged("Check the disk")
    expect since.log_lines().size < 10
  })
}
