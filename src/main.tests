// These tests run the real main on a simulated network, disk and clock.
import server/scenarios { checkpoint, send_sigterm, udp_connect_to, write_bytes }

with scenarios

fn with_server(scene: fn()) {
  scenarios.run(main, settings: ["--listen", "127.0.0.1:8090"], scene)
}

// Sends a datagram from the named caller. Returns the reply, which is empty if there wasn't one.
fn send(caller: Str, datagram: Str) -> Text {
  udp_connect_to(caller, 8090)
  write_bytes(caller, datagram, 5s).bytes().utf8_lossy()
}

test "an identifier is decoded, and the reply has the request's tag" {
  with_server(() => {
    expect send("ann", "a1 decode 4202499\n") == "a1 parts 2019-01-01T00:00:00.001Z 2 3\n"
    expect send("ann", "a2 decode -1") == "a2 error bad_id\n"
  })
}

test "a datagram that isn't a request, or is too long, gets no reply" {
  with_server(() => {
    expect send("ann", "t error bad_id\n") == ""
    expect send("ann", "t decode 1".pad_end(513)) == ""
    expect send("ann", "t decode 1".pad_end(512)) == "t parts 2019-01-01T00:00:00.000Z 0 1\n"
  })
}

test "SIGTERM stops the server at once" {
  with_server(() => {
    since = checkpoint()
    send_sigterm()
    expect since.exit_codes() == [0] and checkpoint().at - since.at < 1000
  })
}
