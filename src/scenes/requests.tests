// Datagrams, tags, `decode` and `bounds`.
import server/scenarios
import ./helpers { ask, get_batch, send_datagram, server_time, with_server }

with scenarios

test "an identifier is decoded, and the reply has the request's tag" {
  with_server(() => {
    expect send_datagram("a1 decode 4202499\n") == "a1 parts 2019-01-01T00:00:00.001Z 2 3\n"
    expect send_datagram("a2 decode -1") == "a2 error bad_id\n"
  })
}

test "a search for a span finds the batch that was issued in it, and not its neighbors" {
  with_server(() => {
    earlier = get_batch()
    from = server_time()
    during = get_batch()
    until = server_time()
    later = get_batch()

    reply = ask("bounds {from} {until}", "bo")
    expect reply.words().list()[..] is ["range", low, high]
      and "{earlier.last}" < low <= "{during.first}"
      and "{during.last}" <= high < "{later.first}"
    expect ask("bounds {from} {from}", "bo") == "empty"
  })
}

test "a span's nanoseconds decide whether it has the identifiers just before them" {
  with_server(() => {
    second = "2019-01-01T00:00:00"
    expect ask("bounds {second}Z {second}.000000001Z")
      == "range 0000000000000000000 0000000000004194303"
    expect ask("bounds {second}.000000999Z {second}.001Z") == "empty"
    expect ask("bounds {second}.0000002Z {second}.0000001Z") == "error bad_span"
  })
}

test "a span's times may have any offset, and its bounds take in every server" {
  with_server(() => {
    expect ask("bounds 2027-01-08T10:30:00+01:00 2027-01-08T04:30:00.001-05:00")
      == "range 1061577503539200000 1061577503543394303"
    expect ask("decode 1061577503539200000") == "parts 2027-01-08T09:30:00.000Z 0 0"
    expect ask("decode 1061577503543394303") == "parts 2027-01-08T09:30:00.000Z 1023 4095"
  })
}

test "a datagram that isn't a request, or is too long, gets no reply" {
  with_server(() => {
    expect send_datagram("t error bad_id\n") == ""
    expect send_datagram("t decode 1".pad_end(513)) == ""
    expect send_datagram("t decode 1".pad_end(512)) == "t parts 2019-01-01T00:00:00.000Z 0 1\n"
  })
}
