// The command line, and a port that's taken.
import server/scenarios { kill, run_command, start_command, wait }
import ../ids
import ./helpers {
  are_in_order, ask, batch_in, get_batch, hint_ahead_by, run_init, server_command, set_up_data,
  start_server, wait_in, with_machine, with_server,
}

with scenarios

test "the limit is a second unless it's set" {
  with_server(() => {
    expect ask("next 1 after {hint_ahead_by(1s)}") == "wait 1 hint"
    _ = get_batch("next 1 after {hint_ahead_by(999ms)}")
  })
}

test "after a restart with a lower limit, callers wait for what was borrowed under the old one" {
  with_server("--max-ahead 1h", () => {
    before = get_batch("next 1 after {hint_ahead_by(1m)}")
    kill()
    start_server("--max-ahead 1s")
    expect ask("next 1 after {hint_ahead_by(2m)}").ends_with(" hint")
    reply = ask("next 1 after {hint_ahead_by(30s)}")
    expect reply.ends_with(" server") and 58s < wait_in(reply) < 60s
    wait(wait_in(reply))
    expect are_in_order([before, get_batch()])
  })
}

test "a missing or impossible option is refused" {
  options = each(
    "",
    "--server 1024",
    "--server -1",
    "--server 7 --max-ahead=-1s",
    "--server 7 --keep 0s",
    "--server 7 --keep=-1s",
    "--server 7 --max-keys 0",
    "--server 7 --max-keys 1000001",
  )
  with_machine(() => {
    set_up_data()
    refused = run_command("--listen 127.0.0.1:8090 --data data {options}")
    expect refused.exit_code == 2 and not refused.stderr.contains("--data")
  })
}

test "a start needs --listen" {
  with_machine(() => {
    set_up_data()
    refused = run_command("--server 7 --data data")
    expect refused.exit_code == 2 and refused.stderr.contains("--listen is needed")
  })
}

test "a server whose port is taken exits with 1, and can then start on another" {
  with_server(() => {
    expect run_init("other", server: 8).exit_code == 0
    refused = run_command(server_command(folder: "other", server: 8))
    expect refused.exit_code == 1 and refused.stdout == ""
    expect ids.unpack(get_batch("next 1").first).server == 7

    _second = start_command(server_command(folder: "other", server: 8, port: 8091))
    wait(1s)
    reply = ask("next 1", "bo", port: 8091)
    expect batch_in(reply) is some(batch) and ids.unpack(batch.first).server == 8
  })
}
