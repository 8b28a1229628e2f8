// How many requests may wait for the disk, and that the others are answered meanwhile.
import net
import server/scenarios { set_disk_fault }
import ../issuer { Batch }
import ./helpers {
  are_in_order, ask, batch_in, batches_in, end_in, get_batch, hint_ahead_by, new_crowd, replies_to,
  send_many, server_time, with_server,
}

with scenarios

test "an identifier is decoded while a crowd waits for a disk that hangs" {
  with_server(() => {
    set_disk_fault(:slow(1m))
    send_many(new_crowd(), 12_000, "next 1")
    expect ask("decode 0", "bo") == "parts 2019-01-01T00:00:00.000Z 0 0"
  })
}

test "whatever the disk and a crowd do, a request that needs no save is answered at once" {
  set_time_limit(120s)
  fault = each(scenarios.DiskFault.slow(3s), :slow(1m), :full, :error)
  with_server("--max-ahead 1h", () => {
    request = each("next 4096", "next 1 after {hint_ahead_by(1m)}")
    crowd = new_crowd()
    set_disk_fault(fault)
    for _ in 0..3 {
      send_many(crowd, 5000, request)
      asked_at = server_time()
      expect ask("decode 0", "bo") == "parts 2019-01-01T00:00:00.000Z 0 0"
      expect ask("bounds 2018-01-01T00:00:00Z 2019-01-01T00:00:00Z", "bo") == "empty"
      expect ask("next 0", "bo") == "error bad_count"
      expect ask("next 1 after {hint_ahead_by(2h)}", "bo") == "wait 3600001 hint"
      expect server_time() - asked_at < 1s
    }
  })
}

test "8,000 requests can wait for the disk, each time, and any more are told to try later" {
  set_time_limit(120s)
  with_server(() => {
    // A simulated socket only has room for 256 replies.
    crowds = List.filled_by(41, _ => new_crowd())
    set_disk_fault(:slow(1s))
    var batches = List<Batch>()
    for round in 1..=2 {
      for crowd in crowds { send_many(crowd, 200, "next 1") }
      replies = crowds.flat_map(crowd => replies_to(crowd))
      batches.extend(batches_in(replies))
      expect replies.count(reply => reply == "error unavailable") == 200
      expect batches.size == 8000 * round
    }

    expect are_in_order(batches)
  })
}

// Sends each request 200 times while the disk is slow, to a server with 64 MiB of memory. The last
// 88 have to be refused at once. Returns the crowds, whose other 512 replies are still to come.
fn overfill_room_for_512(requests: [Str; 3]) -> List<net.Socket> {
  crowds = List.filled_by(3, _ => new_crowd())
  set_disk_fault(:slow(1s))
  for i, request in requests { send_many(crowds[i], 200, request) }

  at_once = crowds.flat_map(crowd => replies_to(crowd, quiet: 100ms))
  expect at_once.size == 88 and at_once.all(reply => reply == "error unavailable")
  crowds
}

test "with 64 MiB of memory, 512 requests can wait for the disk, and the rest are told at once" {
  with_server(memory_mib: 64, () => {
    crowds = overfill_room_for_512(["next 1", "next 1", "next 1"])
    later = crowds.flat_map(crowd => replies_to(crowd))
    batches = batches_in(later)
    expect later.size == 512 and batches.size == 512 and are_in_order(batches)
  })
}

test "requests with keys and without share the room to wait for the disk" {
  with_server(memory_mib: 64, () => {
    crowds = overfill_room_for_512(["next 1", "once a 1", "once b 1"])
    expect ask("once c 1") == "error unavailable"
    later = crowds.flat_map(crowd => replies_to(crowd))
    expect later.size == 512
      and Set.of(later.filter_map(reply => batch_in(reply)?.first)).size == 202
    _ = get_batch("once c 2")
  })
}

test "renewals share the room to wait for the disk" {
  with_server(memory_mib: 64, () => {
    batch = get_batch("once a 1")
    crowds = overfill_room_for_512(["once b 1", "renew a 100000", "renew a 1"])
    expect get_batch("once a 1") == batch
    later = crowds.flat_map(crowd => replies_to(crowd))
    expect later.size == 512 and later.count(reply => end_in(reply) is not none) == 312
  })
}
