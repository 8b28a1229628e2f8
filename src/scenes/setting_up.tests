// --init, and starts on a folder that isn't this server's.
import file_details
import io
import server/saved_state
import server/scenarios {
  check_concurrent, checkpoint, kill, move_clock, power_loss, read_file, run_command, send_sigterm,
  write_file,
}
import ../ids
import ../issuer { Batch }
import ../storage { database }
import ./helpers {
  are_in_order, ask, ask_and_check, batch_in, get_batch, hint_ahead_by, run_init, server_command,
  server_time, set_up_data, start_server, with_machine, with_server,
}

with scenarios

// The names in a folder, or none if there's no such folder.
fn names_in(folder: Path) -> List<Text>? {
  io.list_names(folder) catch e {
    expect e.reason is :missing | :not_folder
    return none
  }
}

// Starts a server that has to exit with 2 before it listens, and say that it needs --init.
fn expect_not_set_up(folder: Str) {
  since = checkpoint()
  start_server(folder: folder)
  expect since.exit_codes() == [2] and since.output() == ""
  expect since.was_logged(folder) and since.was_logged("--init")
}

test "a folder is set up once, and then only that folder and that number can be started" {
  with_machine(() => {
    for _ in 0..2 {
      expect_not_set_up("data")
      expect names_in("data") is none
    }

    first = run_init()
    expect first.exit_code == 0 and first.stdout == "set up server 7\n"
    power_loss()
    start_server()
    hint = hint_ahead_by(900ms)
    before = get_batch("next 100 after {hint}")
    expect before.first > hint and before.last - before.first == 99
    expect ids.unpack(before.first).server == 7

    kill()
    expect_not_set_up("dtaa")
    expect names_in("dtaa") is none
    io.make_folders("volume")
    expect_not_set_up("volume")
    expect names_in("volume") == []

    for server in [7, 8] {
      again = run_init(server: server)
      expect again.exit_code == 2 and again.stdout == ""
      expect again.stderr.contains("belongs to server 7")
    }

    since = checkpoint()
    start_server(server: 8)
    expect since.exit_codes() == [2] and since.was_logged("belongs to server 7")

    start_server()
    expect server_time() < ids.time_of(hint)  // So only the ceiling can keep the order.
    expect are_in_order([before, ask_and_check(100, hint) else panic("no batch")])
    expect run_init().exit_code == 3

    other = run_command("--init --listen 127.0.0.1:7401 --server 9 --data volume")
    expect other.exit_code == 0 and other.stdout == "set up server 9\n"
    expect run_init("other", server: 1024).exit_code == 2
    expect names_in("other") is none
  })
}

test "a folder can't be used by another server" {
  with_server(() => {
    before = get_batch()
    if each(false, true) { power_loss() } else { send_sigterm() }
    since = checkpoint()
    start_server(server: 8)
    expect since.exit_codes() == [2] and since.was_logged("belongs to server 7")

    start_server()
    expect are_in_order([before, get_batch()])
  })
}

test "a mistyped folder is refused, and doesn't start the numbering again" {
  with_server(() => {
    request = "next 100 after {hint_ahead_by(900ms)}"
    before = get_batch(request)
    kill()
    since = checkpoint()
    start_server(folder: "dtaa")
    expect batch_in(ask(request, "bo")) != before
    expect since.exit_codes() == [2]
  })
}

test "a start on any path that isn't set up is refused, each time, and leaves it as it was" {
  path = each("missing", "empty", "mounted", "other", "other/notes.txt", "data/below", "no/such")
  with_machine(() => {
    io.make_folders("empty")
    io.make_folders("mounted/lost+found")
    write_file("other/notes.txt", "not a store")
    folder = Path.read(path) else panic("not a path")
    before = names_in(folder)

    for _ in 0..2 {
      since = checkpoint()
      start_server(folder: path)
      expect ask("next 1") == ""
      expect since.exit_codes() == [2] and since.output() == ""
      expect [path, "--init", "path may be wrong", "not mounted"].all(
        text => since.was_logged(text)
      )
      expect names_in(folder) == before
    }
  })
}

test "with DATA_THERE=1, a mistyped folder is refused, and doesn't start the numbering again" {
  with_server(() => {
    before = get_batch("next 1 after {hint_ahead_by(900ms)}")
    kill()
    since = checkpoint()
    start_server("DATA_THERE=1", folder: "date")
    expect since.exit_codes() == [2]

    start_server("DATA_THERE=1")
    expect are_in_order([before, get_batch()])
  })
}

test "where the folder is an ordinary file, a start exits with 2 and --init with 1" {
  with_machine(() => {
    write_file("data", "not a folder")
    expect run_command(server_command()).exit_code == 2
    expect run_init().exit_code == 1
    expect read_file("data") == "not a folder"
  })
}

// This runs many times, with a kill, a power loss, a full disk or a failed sync at each write.
test "whatever cuts --init short, the folder is set up, or running it again does that" {
  set_time_limit(120s)
  with_machine(() => {
    first = simulate(() => run_init())
    expect first.exit_code != 0 or first.stdout == "set up server 7\n"
    if each(false, true) { power_loss() }

    since = checkpoint()
    start_server()
    was_set_up = since.exit_codes().is_empty()
    if was_set_up {
      kill()
    } else {
      expect since.exit_codes() == [2] and since.was_logged("--init")
    }

    expect was_set_up or first.stdout == ""

    second = run_init()
    expect second.exit_code == if was_set_up { 2 } else { 0 }

    var batches = List<Batch>()
    for _ in 0..2 {
      power_loss()
      start_server()
      batches.push(ask_and_check(1, 0) else panic("no batch"))
      move_clock(-1m)
    }

    expect are_in_order(batches)
  })
}

test "whatever cut the first --init short, what the second one says outlasts a power failure" {
  set_time_limit(120s)
  with_machine(() => {
    _ = simulate(() => run_init())
    second = run_init()
    expect (second.exit_code == 0 and second.stdout == "set up server 7\n")
      or (second.exit_code == 2 and second.stderr.contains("belongs to server 7"))

    power_loss()
    start_server()
    _ = get_batch()
  })
}

test "a path that can't be read is refused too, with the reason" {
  (folder, reason) = if each(false, true) {
    ("x".repeat(300), "invalid")
  } else {
    ("locked", "denied")
  }

  with_machine(() => {
    file_details.make_folder("locked", mode: 0)
    since = checkpoint()
    expect_not_set_up(folder)
    expect since.was_logged(reason)
  })
}

test "a store that was left with no owner is refused, each time, until --init finishes" {
  with_machine(() => {
    with saved_state.Store = database.open_in("data") {}
    for _ in 0..2 { expect_not_set_up("data") }
    set_up_data()
    start_server()
    _ = get_batch()
  })
}

test "whatever fails, --init on a folder that's set up keeps its owner and its ceiling" {
  set_time_limit(120s)
  server = each(7, 8)
  with_server(() => {
    before = get_batch("next 1 after {hint_ahead_by(900ms)}")
    kill()
    again = simulate(() => run_init(server: server))
    expect again.exit_code != 0 and again.stdout == ""

    power_loss()
    move_clock(-1h)
    start_server()
    expect are_in_order([before, ask_and_check(1, 0) else panic("no batch")])
  })
}

test "when two servers set up a folder at once, one gets it, and the other is refused" {
  with_machine(() => {
    check_concurrent(
      "--init --server 7 --data data",
      "--init --server 8 --data data",
      reads: ["--init --server 9 --data data"],
      busy: ["another process"],
    )
  })
}

test "--init checks the options that it doesn't use, and heeds DATA_THERE=1" {
  command = each(
    "--init --server 7 --data data --listen nowhere",
    "--init --server 7 --data data --max-ahead=-1s",
    "--init --server 7 --data data --keep 0s",
    "--init --server 7 --data data --max-keys 1000001",
    "--init --data data",
    "DATA_THERE=1 --init --server 7 --data data",
  )
  with_machine(() => {
    expect run_command(command).exit_code == 2
    expect names_in("data") is none
  })
}

test "a folder that only has lost+found can be set up" {
  with_machine(() => {
    io.make_folders("data/lost+found")
    set_up_data()
    start_server()
    _ = get_batch()
  })
}
