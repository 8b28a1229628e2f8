// Folders that have lost files or parts of them, and copies of folders.
import io
import sim
import server/scenarios {
  checkpoint, kill, power_loss, read_file_bytes, remove_file, run_command, send_sigterm,
  set_disk_fault, start, write_file,
}
import ../issuer { Batch }
import ./helpers {
  ask, ask_at, batch_in, early_ids, get_batch, run_init, server_command, set_up_data, start_server,
  with_machine, with_server,
}

with scenarios

// Runs a scene on a folder that's set up, once with each of its two journal files in use. The store
// begins with state.1, and changes to state.0 at the first start.
fn with_journals(scene: fn(Str, Str)) {
  with_machine(() => {
    set_up_data()
    if each(false, true) { return scene("data/state.1", "data/state.0") }
    start_server()
    _ = get_batch()
    send_sigterm()
    scene("data/state.0", "data/state.1")
  })
}

// An identifier that's 900 ms after 09:30, and the batch that follows it.
const hint_at_900ms = 1061577507314073600
const ids_at_900ms = "ids 1061577507314102272 1061577507314102272"

fn contents_of(path: Str) -> List<u8> { read_file_bytes(path) else panic("no such file") }

fn files_in_data() -> List<(Text, List<u8>)> {
  io.list_names("data").sorted().map(name => (copy name, contents_of("data/{name}")))
}

fn expect_damaged() {
  before = files_in_data()
  for command in [server_command(), "--init --server 7 --data data", server_command()] {
    refused = run_command(command)
    expect refused.exit_code == 4 and refused.stdout == "" and refused.stderr.contains("damaged")
    expect files_in_data() == before
  }
}

test "a damaged folder can't be started or set up again" {
  with_journals((in_use, _) => {
    if each(false, true) { remove_file(in_use) } else { write_file(in_use, "junk".repeat(300)) }
    for _ in 0..2 {
      expect run_command(server_command()).exit_code == 4
      expect run_init().exit_code == 4
    }
  })
}

test "a folder that has lost only its spare journal file is still set up" {
  with_journals((_, spare) => {
    remove_file(spare)
    start_server()
    _ = get_batch()
  })
}

test "a folder that has lost both of its journal files is damaged, and is left as it is" {
  with_server(() => {
    expect ask_at(0s, "once a 1 after {hint_at_900ms}") == ids_at_900ms
    if each(false, true) { kill() } else { send_sigterm() }
    is_emptied = each(false, true)
    for path in ["data/state.0", "data/state.1"] {
      if is_emptied { write_file(path, "") } else { remove_file(path) }
    }

    expect_damaged()
  })
}

type FileSize = Int where 0 <= it <= 700

// A cut at these sizes ends within what the journal in use was begun with.
type Loss = removed | cut(FileSize) | zeroed(FileSize)

fn lose(path: Str, loss: Loss) {
  contents = contents_of(path)
  match loss {
    :removed => remove_file(path)
    :cut(size) => write_file(path, contents.first_items(size))
    :zeroed(size) => write_file(path, List.filled(size, u8(0)))
  }
}

test "whatever a folder has lost with its journal, any other file of the store shows the damage" (
  in_use_loss: Loss,
  spare_loss: Loss?,
  is_kept: [Bool; 3],
) {
  set_time_limit(120s)
  with_journals((in_use, spare) => {
    lose(in_use, in_use_loss)
    if spare_loss is some(loss) { lose(spare, loss) }
    for i, name in ["state.end", "state.repeats", "state.room"] {
      if not is_kept[i] { remove_file("data/{name}") }
    }

    if spare_loss is none or is_kept.has(true) { expect_damaged() }
  })
}

// The second --init meets whatever the first one left, and is cut short in turn.
test "however often --init is cut short, the folder isn't called damaged" {
  set_time_limit(120s)
  with_machine(() => {
    codes = simulate(() => List.filled_by(2, _ => run_init().exit_code))
    power_loss()
    expect not codes.has(4) and run_init().exit_code is 0 | 2
    start_server()
    _ = get_batch()
  })
}

// ## Copies, and journals that are cut short

// Where that record ends in state.0. A line follows it, to mark it as synced.
fn end_of_last_record() -> Int {
  journal = contents_of("data/state.0")
  (lines, _) = journal.cut_last('\n')
  lines.find_last('\n') else panic("no record")
}

fn put_back(files: [(Text, List<u8>)]) {
  for (name, contents) in files { write_file("data/{name}", contents) }
}

fn cut_journal(size: Int) {
  write_file("data/state.0", contents_of("data/state.0")[..size])
}

test "a folder that was killed has its keys, and one that's cut after a clean shutdown is refused" {
  with_server(() => {
    expect ask_at(0s, "once a 1") == early_ids(672, 672)
    end_of_a = end_of_last_record()
    expect ask_at(0s, "once b 1 after {hint_at_900ms}") == ids_at_900ms
    if each(false, true) {
      kill()
      start([])
      expect ask_at(0s, "find a") == early_ids(672, 672) and ask_at(0s, "find b") == ids_at_900ms
    } else {
      send_sigterm()
      cut_journal(end_of_a)
      expect run_command(server_command()).exit_code == 4
    }
  })
}

test "a folder that's shut down cleanly after a crash can be copied, with its keys and ceiling" {
  with_server(() => {
    expect ask_at(0s, "once a 1 after {hint_at_900ms}") == ids_at_900ms
    expect ask_at(0s, "renew a 604800") == "until 2027-01-15T09:30:00.000Z"
    kill()
    start([])
    since = checkpoint()
    send_sigterm()
    expect since.exit_codes() == [0]

    for (name, contents) in files_in_data() { write_file("copy/{name}", contents) }
    start_server(folder: "copy")
    expect ask_at(0s, "find a") == ids_at_900ms
    expect ask_at(0s, "renew a 1") == "until 2027-01-15T09:30:00.000Z"
    expect ask_at(0s, "next 1") == "wait 151 server"
    expect ask_at(151ms, "next 1") == "ids 1061577508366872576 1061577508366872576"
  })
}

// This is why README.md only allows a copy after a clean shutdown. If it fails, the store has
// changed, and such a cut may have become possible to refuse.
test "a journal that's cut after a kill can be just what a failed sync and a kill leave" {
  with_server(() => {
    expect ask_at(0s, "once a 1") == early_ids(672, 672)
    with_a = files_in_data()
    end_of_a = end_of_last_record()
    set_disk_fault(:error)
    expect ask_at(0s, "once b 1 after {hint_at_900ms}") == "error unavailable"
    kill()
    set_disk_fault(:ok)
    crashed = files_in_data()

    // Saving b would only have added to state.0, so this is also what the cut leaves after that.
    put_back(with_a)
    cut_journal(end_of_a)
    expect files_in_data() == crashed
    start([])
    expect ask_at(0s, "find a") == early_ids(672, 672)
  })
}

test "a journal is refused if the folder shows that a later one was shut down with more writes" {
  with_server(() => {
    expect ask_at(0s, "once a 1") == early_ids(672, 672)
    send_sigterm()
    earlier = files_in_data()
    start([])
    expect ask_at(0s, "once b 1 after {hint_at_900ms}") == ids_at_900ms
    send_sigterm()

    // A copy over an earlier one was interrupted when it had only brought state.end.
    put_back(earlier.filter(((name, _)) => name != "state.end"))
    expect_damaged()
  })
}

// This runs many times, with a kill, a power loss, a full disk or a failed sync at each write.
test "whatever fails while a folder is started, used and shut down, it starts again" {
  set_time_limit(120s)
  with_server(() => {
    expect ask_at(0s, "once a 1") == early_ids(672, 672)
    simulate(() => {
      send_sigterm()
      start([])
      _ = ask("once b 1")
      send_sigterm()
      start([])
    })

    if each(false, true) { kill() } else { power_loss() }
    start([])
    expect ask_at(1m, "find a", "bo") == early_ids(672, 672)
  })
}

// A run of the server, which may hold one more key.
data Run { adds_key: Bool, is_killed: Bool }
type Runs = List<Run> where 1 <= it.size <= 4

type Place = Int where 0 <= it <= 2000

// What an interrupted copy has left of a file, where an earlier copy had been.
type Copied = not_yet | whole | cut

test "a copy that has a clean shutdown's state.end is refused, or has every key" (
  runs: Runs,
  place: Place,
) {
  set_time_limit(120s)
  copied = List.filled_by(2, _ => each(Copied.all))
  with_server("--max-ahead 1h", () => {
    var batches = List<Batch>(), copies = List<List<(Text, List<u8>)>>()
    for run in runs + [Run { adds_key: true, is_killed: false }] {
      if not copies.is_empty() { start([]) }
      if run.adds_key { batches.push(get_batch("once key-{batches.size} 1")) }

      if run.is_killed { kill() } else { send_sigterm() }
      copies.push(files_in_data())
    }

    earlier = copies[Sim.below(runs.size)]
    for i, name in ["state.0", "state.1"] {
      match copied[i] {
        :not_yet => put_back(earlier.filter(file => file.0 == name))
        :whole => {}
        :cut => write_file("data/{name}", contents_of("data/{name}").first_items(place))
      }
    }

    since = checkpoint()
    start([])
    if since.exit_codes() == [4] {
      expect copied != [:whole, :whole]
    } else {
      for i, batch in batches { expect batch_in(ask("find key-{i}")) == batch }
    }
  })
}
