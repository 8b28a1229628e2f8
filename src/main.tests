// These tests run the real main on a simulated network, disk and clock.
import file_details
import io
import sim
import server/saved_state
import server/scenarios {
  check_concurrent, checkpoint, kill, move_clock, power_loss, read_file, read_file_bytes,
  remove_file, run_command, send_sigterm, set_disk_fault, start, start_command, wait, write_file,
}
import ./ids
import ./issuer { Batch }
import ./scenes/helpers {
  are_in_order, ask, ask_and_check, ask_at, batch_in, early_ids, get_batch, hint_ahead_by, run_init,
  server_command, server_time, set_up_data, start_server, wait_in, with_machine, with_server,
}

with scenarios

// ## Options

test "the limit is a second unless it's set" {
  with_server(() => {
    expect ask("next 1 after {hint_ahead_by(1s)}") == "wait 1 hint"
    _ = get_batch("next 1 after {hint_ahead_by(999ms)}")
  })
}

test "after a restart with a lower limit, callers wait for what was borrowed under the old one" {
  with_server("--max-ahead 1h", () => {
    before = get_batch("next 1 after {hint_ahead_by(1m)}")
    kill()
    start_server("--max-ahead 1s")
    expect ask("next 1 after {hint_ahead_by(2m)}").ends_with(" hint")
    reply = ask("next 1 after {hint_ahead_by(30s)}")
    expect reply.ends_with(" server") and 58s < wait_in(reply) < 60s
    wait(wait_in(reply))
    expect are_in_order([before, get_batch()])
  })
}

test "a folder can't be used by another server" {
  with_server(() => {
    before = get_batch()
    if each(false, true) { power_loss() } else { send_sigterm() }
    since = checkpoint()
    start_server(server: 8)
    expect since.exit_codes() == [2] and since.was_logged("belongs to server 7")

    start_server()
    expect are_in_order([before, get_batch()])
  })
}

test "a mistyped folder is refused, and doesn't start the numbering again" {
  with_server(() => {
    request = "next 100 after {hint_ahead_by(900ms)}"
    before = get_batch(request)
    kill()
    since = checkpoint()
    start_server(folder: "dtaa")
    expect batch_in(ask(request, "bo")) != before
    expect since.exit_codes() == [2]
  })
}

// The names in a folder, or none if there's no such folder.
fn names_in(folder: Path) -> List<Text>? {
  io.list_names(folder) catch e {
    expect e.reason is :missing | :not_folder
    return none
  }
}

test "a start on any path that isn't set up is refused, each time, and leaves it as it was" {
  path = each("missing", "empty", "mounted", "other", "other/notes.txt", "data/below", "no/such")
  with_machine(() => {
    io.make_folders("empty")
    io.make_folders("mounted/lost+found")
    write_file("other/notes.txt", "not a store")
    folder = Path.read(path) else panic("not a path")
    before = names_in(folder)

    for _ in 0..2 {
      since = checkpoint()
      start_server(folder: path)
      expect ask("next 1") == ""
      expect since.exit_codes() == [2] and since.output() == ""
      expect [path, "--init", "path may be wrong", "not mounted"].all(
        text => since.was_logged(text)
      )
      expect names_in(folder) == before
    }
  })
}

test "with DATA_THERE=1, a mistyped folder is refused, and doesn't start the numbering again" {
  with_server(() => {
    before = get_batch("next 1 after {hint_ahead_by(900ms)}")
    kill()
    since = checkpoint()
    start_server("DATA_THERE=1", folder: "date")
    expect since.exit_codes() == [2]

    start_server("DATA_THERE=1")
    expect are_in_order([before, get_batch()])
  })
}

test "a missing or impossible option is refused" {
  options = each(
    "",
    "--server 1024",
    "--server -1",
    "--server 7 --max-ahead=-1s",
    "--server 7 --keep 0s",
    "--server 7 --keep=-1s",
    "--server 7 --max-keys 0",
    "--server 7 --max-keys 1000001",
  )
  with_machine(() => {
    set_up_data()
    refused = run_command("--listen 127.0.0.1:8090 --data data {options}")
    expect refused.exit_code == 2 and not refused.stderr.contains("--data")
  })
}

test "a start needs --listen" {
  with_machine(() => {
    set_up_data()
    refused = run_command("--server 7 --data data")
    expect refused.exit_code == 2 and refused.stderr.contains("--listen is needed")
  })
}

test "a server whose port is taken exits with 1, and can then start on another" {
  with_server(() => {
    expect run_init("other", server: 8).exit_code == 0
    refused = run_command(server_command(folder: "other", server: 8))
    expect refused.exit_code == 1 and refused.stdout == ""
    expect ids.unpack(get_batch("next 1").first).server == 7

    _second = start_command(server_command(folder: "other", server: 8, port: 8091))
    wait(1s)
    reply = ask("next 1", "bo", port: 8091)
    expect batch_in(reply) is some(batch) and ids.unpack(batch.first).server == 8
  })
}

test "where the folder is an ordinary file, a start exits with 2 and --init with 1" {
  with_machine(() => {
    write_file("data", "not a folder")
    expect run_command(server_command()).exit_code == 2
    expect run_init().exit_code == 1
    expect read_file("data") == "not a folder"
  })
}

// ## Setting up

// Starts a server that has to exit with 2 before it listens, and say that it needs --init.
fn expect_not_set_up(folder: Str) {
  since = checkpoint()
  start_server(folder: folder)
  expect since.exit_codes() == [2] and since.output() == ""
  expect since.was_logged(folder) and since.was_logged("--init")
}

test "a folder is set up once, and then only that folder and that number can be started" {
  with_machine(() => {
    for _ in 0..2 {
      expect_not_set_up("data")
      expect names_in("data") is none
    }

    first = run_init()
    expect first.exit_code == 0 and first.stdout == "set up server 7\n"
    power_loss()
    start_server()
    hint = hint_ahead_by(900ms)
    before = get_batch("next 100 after {hint}")
    expect before.first > hint and before.last - before.first == 99
    expect ids.unpack(before.first).server == 7

    kill()
    expect_not_set_up("dtaa")
    expect names_in("dtaa") is none
    io.make_folders("volume")
    expect_not_set_up("volume")
    expect names_in("volume") == []

    for server in [7, 8] {
      again = run_init(server: server)
      expect again.exit_code == 2 and again.stdout == ""
      expect again.stderr.contains("belongs to server 7")
    }

    since = checkpoint()
    start_server(server: 8)
    expect since.exit_codes() == [2] and since.was_logged("belongs to server 7")

    start_server()
    expect server_time() < ids.time_of(hint)  // So only the ceiling can keep the order.
    expect are_in_order([before, ask_and_check(100, hint) else panic("no batch")])
    expect run_init().exit_code == 3

    other = run_command("--init --listen 127.0.0.1:7401 --server 9 --data volume")
    expect other.exit_code == 0 and other.stdout == "set up server 9\n"
    expect run_init("other", server: 1024).exit_code == 2
    expect names_in("other") is none
  })
}

// This runs many times, with a kill, a power loss, a full disk or a failed sync at each write.
test "whatever cuts --init short, the folder is set up, or running it again does that" {
  set_time_limit(120s)
  with_machine(() => {
    first = simulate(() => run_init())
    expect first.exit_code != 0 or first.stdout == "set up server 7\n"
    if each(false, true) { power_loss() }

    since = checkpoint()
    start_server()
    was_set_up = since.exit_codes().is_empty()
    if was_set_up {
      kill()
    } else {
      expect since.exit_codes() == [2] and since.was_logged("--init")
    }

    expect was_set_up or first.stdout == ""

    second = run_init()
    expect second.exit_code == if was_set_up { 2 } else { 0 }

    var batches = List<Batch>()
    for _ in 0..2 {
      power_loss()
      start_server()
      batches.push(ask_and_check(1, 0) else panic("no batch"))
      move_clock(-1m)
    }

    expect are_in_order(batches)
  })
}

test "whatever cut the first --init short, what the second one says outlasts a power failure" {
  set_time_limit(120s)
  with_machine(() => {
    _ = simulate(() => run_init())
    second = run_init()
    expect (second.exit_code == 0 and second.stdout == "set up server 7\n")
      or (second.exit_code == 2 and second.stderr.contains("belongs to server 7"))

    power_loss()
    start_server()
    _ = get_batch()
  })
}

test "a path that can't be read is refused too, with the reason" {
  (folder, reason) = if each(false, true) {
    ("x".repeat(300), "invalid")
  } else {
    ("locked", "denied")
  }

  with_machine(() => {
    file_details.make_folder("locked", mode: 0)
    since = checkpoint()
    expect_not_set_up(folder)
    expect since.was_logged(reason)
  })
}

test "a store that was left with no owner is refused, each time, until --init finishes" {
  with_machine(() => {
    with saved_state.Store = database.open_in("data") {}
    for _ in 0..2 { expect_not_set_up("data") }
    set_up_data()
    start_server()
    _ = get_batch()
  })
}

test "whatever fails, --init on a folder that's set up keeps its owner and its ceiling" {
  set_time_limit(120s)
  server = each(7, 8)
  with_server(() => {
    before = get_batch("next 1 after {hint_ahead_by(900ms)}")
    kill()
    again = simulate(() => run_init(server: server))
    expect again.exit_code != 0 and again.stdout == ""

    power_loss()
    move_clock(-1h)
    start_server()
    expect are_in_order([before, ask_and_check(1, 0) else panic("no batch")])
  })
}

test "when two servers set up a folder at once, one gets it, and the other is refused" {
  with_machine(() => {
    check_concurrent(
      "--init --server 7 --data data",
      "--init --server 8 --data data",
      reads: ["--init --server 9 --data data"],
      busy: ["another process"],
    )
  })
}

// Runs a scene on a folder that's set up, once with each of its two journal files in use. The store
// begins with state.1, and changes to state.0 at the first start.
fn with_journals(scene: fn(Str, Str)) {
  with_machine(() => {
    set_up_data()
    if each(false, true) { return scene("data/state.1", "data/state.0") }
    start_server()
    _ = get_batch()
    send_sigterm()
    scene("data/state.0", "data/state.1")
  })
}

test "a damaged folder can't be started or set up again" {
  with_journals((in_use, _) => {
    if each(false, true) { remove_file(in_use) } else { write_file(in_use, "junk".repeat(300)) }
    for _ in 0..2 {
      expect run_command(server_command()).exit_code == 4
      expect run_init().exit_code == 4
    }
  })
}

test "a folder that has lost only its spare journal file is still set up" {
  with_journals((_, spare) => {
    remove_file(spare)
    start_server()
    _ = get_batch()
  })
}

test "--init checks the options that it doesn't use, and heeds DATA_THERE=1" {
  command = each(
    "--init --server 7 --data data --listen nowhere",
    "--init --server 7 --data data --max-ahead=-1s",
    "--init --server 7 --data data --keep 0s",
    "--init --server 7 --data data --max-keys 1000001",
    "--init --data data",
    "DATA_THERE=1 --init --server 7 --data data",
  )
  with_machine(() => {
    expect run_command(command).exit_code == 2
    expect names_in("data") is none
  })
}

// ## Damaged folders

// An identifier that's 900 ms after 09:30, and the batch that follows it.
const hint_at_900ms = 1061577507314073600
const ids_at_900ms = "ids 1061577507314102272 1061577507314102272"

fn contents_of(path: Str) -> List<u8> { read_file_bytes(path) else panic("no such file") }

fn files_in_data() -> List<(Text, List<u8>)> {
  io.list_names("data").sorted().map(name => (copy name, contents_of("data/{name}")))
}

fn expect_damaged() {
  before = files_in_data()
  for command in [server_command(), "--init --server 7 --data data", server_command()] {
    refused = run_command(command)
    expect refused.exit_code == 4 and refused.stdout == "" and refused.stderr.contains("damaged")
    expect files_in_data() == before
  }
}

test "a folder that has lost both of its journal files is damaged, and is left as it is" {
  with_server(() => {
    expect ask_at(0s, "once a 1 after {hint_at_900ms}") == ids_at_900ms
    if each(false, true) { kill() } else { send_sigterm() }
    is_emptied = each(false, true)
    for path in ["data/state.0", "data/state.1"] {
      if is_emptied { write_file(path, "") } else { remove_file(path) }
    }

    expect_damaged()
  })
}

test "a folder that only has lost+found can be set up" {
  with_machine(() => {
    io.make_folders("data/lost+found")
    set_up_data()
    start_server()
    _ = get_batch()
  })
}

type FileSize = Int where 0 <= it <= 700

// A cut at these sizes ends within what the journal in use was begun with.
type Loss = removed | cut(FileSize) | zeroed(FileSize)

fn lose(path: Str, loss: Loss) {
  contents = contents_of(path)
  match loss {
    :removed => remove_file(path)
    :cut(size) => write_file(path, contents.first_items(size))
    :zeroed(size) => write_file(path, List.filled(size, u8(0)))
  }
}

test "whatever a folder has lost with its journal, any other file of the store shows the damage" (
  in_use_loss: Loss,
  spare_loss: Loss?,
  is_kept: [Bool; 3],
) {
  set_time_limit(120s)
  with_journals((in_use, spare) => {
    lose(in_use, in_use_loss)
    if spare_loss is some(loss) { lose(spare, loss) }
    for i, name in ["state.end", "state.repeats", "state.room"] {
      if not is_kept[i] { remove_file("data/{name}") }
    }

    if spare_loss is none or is_kept.has(true) { expect_damaged() }
  })
}

// The second --init meets whatever the first one left, and is cut short in turn.
test "however often --init is cut short, the folder isn't called damaged" {
  set_time_limit(120s)
  with_machine(() => {
    codes = simulate(() => List.filled_by(2, _ => run_init().exit_code))
    power_loss()
    expect not codes.has(4) and run_init().exit_code is 0 | 2
    start_server()
    _ = get_batch()
  })
}

// ## Folders that are cut short

// Where that record ends in state.0. A line follows it, to mark it as synced.
fn end_of_last_record() -> Int {
  journal = contents_of("data/state.0")
  (lines, _) = journal.cut_last('\n')
  lines.find_last('\n') else panic("no record")
}

fn put_back(files: [(Text, List<u8>)]) {
  for (name, contents) in files { write_file("data/{name}", contents) }
}

fn cut_journal(size: Int) {
  write_file("data/state.0", contents_of("data/state.0")[..size])
}

test "a folder that was killed has its keys, and one that's cut after a clean shutdown is refused" {
  with_server(() => {
    expect ask_at(0s, "once a 1") == early_ids(672, 672)
    end_of_a = end_of_last_record()
    expect ask_at(0s, "once b 1 after {hint_at_900ms}") == ids_at_900ms
    if each(false, true) {
      kill()
      start([])
      expect ask_at(0s, "find a") == early_ids(672, 672) and ask_at(0s, "find b") == ids_at_900ms
    } else {
      send_sigterm()
      cut_journal(end_of_a)
      expect run_command(server_command()).exit_code == 4
    }
  })
}

test "a folder that's shut down cleanly after a crash can be copied, with its keys and ceiling" {
  with_server(() => {
    expect ask_at(0s, "once a 1 after {hint_at_900ms}") == ids_at_900ms
    expect ask_at(0s, "renew a 604800") == "until 2027-01-15T09:30:00.000Z"
    kill()
    start([])
    since = checkpoint()
    send_sigterm()
    expect since.exit_codes() == [0]

    for (name, contents) in files_in_data() { write_file("copy/{name}", contents) }
    start_server(folder: "copy")
    expect ask_at(0s, "find a") == ids_at_900ms
    expect ask_at(0s, "renew a 1") == "until 2027-01-15T09:30:00.000Z"
    expect ask_at(0s, "next 1") == "wait 151 server"
    expect ask_at(151ms, "next 1") == "ids 1061577508366872576 1061577508366872576"
  })
}

// This is why README.md only allows a copy after a clean shutdown. If it fails, the store has
// changed, and such a cut may have become possible to refuse.
test "a journal that's cut after a kill can be just what a failed sync and a kill leave" {
  with_server(() => {
    expect ask_at(0s, "once a 1") == early_ids(672, 672)
    with_a = files_in_data()
    end_of_a = end_of_last_record()
    set_disk_fault(:error)
    expect ask_at(0s, "once b 1 after {hint_at_900ms}") == "error unavailable"
    kill()
    set_disk_fault(:ok)
    crashed = files_in_data()

    // Saving b would only have added to state.0, so this is also what the cut leaves after that.
    put_back(with_a)
    cut_journal(end_of_a)
    expect files_in_data() == crashed
    start([])
    expect ask_at(0s, "find a") == early_ids(672, 672)
  })
}

test "a journal is refused if the folder shows that a later one was shut down with more writes" {
  with_server(() => {
    expect ask_at(0s, "once a 1") == early_ids(672, 672)
    send_sigterm()
    earlier = files_in_data()
    start([])
    expect ask_at(0s, "once b 1 after {hint_at_900ms}") == ids_at_900ms
    send_sigterm()

    // A copy over an earlier one was interrupted when it had only brought state.end.
    put_back(earlier.filter(((name, _)) => name != "state.end"))
    expect_damaged()
  })
}

// This runs many times, with a kill, a power loss, a full disk or a failed sync at each write.
test "whatever fails while a folder is started, used and shut down, it starts again" {
  set_time_limit(120s)
  with_server(() => {
    expect ask_at(0s, "once a 1") == early_ids(672, 672)
    simulate(() => {
      send_sigterm()
      start([])
      _ = ask("once b 1")
      send_sigterm()
      start([])
    })

    if each(false, true) { kill() } else { power_loss() }
    start([])
    expect ask_at(1m, "find a", "bo") == early_ids(672, 672)
  })
}

// A run of the server, which may hold one more key.
data Run { adds_key: Bool, is_killed: Bool }
type Runs = List<Run> where 1 <= it.size <= 4

type Place = Int where 0 <= it <= 2000

// What an interrupted copy has left of a file, where an earlier copy had been.
type Copied = not_yet | whole | cut

test "a copy that has a clean shutdown's state.end is refused, or has every key" (
  runs: Runs,
  place: Place,
) {
  set_time_limit(120s)
  copied = List.filled_by(2, _ => each(Copied.all))
  with_server("--max-ahead 1h", () => {
    var batches = List<Batch>(), copies = List<List<(Text, List<u8>)>>()
    for run in runs + [Run { adds_key: true, is_killed: false }] {
      if not copies.is_empty() { start([]) }
      if run.adds_key { batches.push(get_batch("once key-{batches.size} 1")) }

      if run.is_killed { kill() } else { send_sigterm() }
      copies.push(files_in_data())
    }

    earlier = copies[Sim.below(runs.size)]
    for i, name in ["state.0", "state.1"] {
      match copied[i] {
        :not_yet => put_back(earlier.filter(file => file.0 == name))
        :whole => {}
        :cut => write_file("data/{name}", contents_of("data/{name}").first_items(place))
      }
    }

    since = checkpoint()
    start([])
    if since.exit_codes() == [4] {
      expect copied != [:whole, :whole]
    } else {
      for i, batch in batches { expect batch_in(ask("find key-{i}")) == batch }
    }
  })
}
