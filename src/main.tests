// These tests run the real main on a simulated network, disk and clock.
import file_details
import io
import sim
import tasks
import server/saved_state
import server/scenarios {
  check_concurrent, checkpoint, kill, move_clock, power_loss, read_file, read_file_bytes,
  remove_file, run_command, send_sigterm, set_disk_fault, start, start_command, wait, write_file,
}
import ./ids
import ./issuer { Batch }
import ./scenes/helpers {
  are_in_order, ask, ask_and_check, ask_at, batch_in, count_stored, during_sync, early_ids, end_in,
  get_batch, half_past_nine, hint_ahead_by, run_init, server_command, server_time, set_clock,
  set_up_data, start_server, until, wait_in, with_machine, with_server,
}

with scenarios

// ## Renewing keys

// Gives app-1 a batch at 09:30, and renews it twice, so that it ends at 09:32:30. It needs a server
// that keeps one key for 10 s, and also tries renewals that are refused.
fn renew_an_application() {
  expect ask_at(0s, "renew app-1 60") == "unknown"
  expect ask_at(0s, "once app-1 3") == early_ids(672, 674)
  expect ask_at(5s, "renew app-1 60") == until("09:31:05.000")
  expect ask_at(5s, "next 1") == "ids 1061577524510748672 1061577524510748672"

  expect ask_at(30s, "find app-1") == early_ids(672, 674)
  expect ask_at(30s, "once app-1 3") == early_ids(672, 674)
  expect ask_at(30s, "once app-1 4") == "error conflict"
  expect ask_at(30s, "once app-2 1") == "error full"
  expect ask_at(30s, "renew app-1 0120", "bo") == until("09:32:30.000")
  expect ask_at(30s, "renew APP-1 120", "bo") == "unknown"

  for arguments in ["app-1 0", "app-1 2592001", "app-1 60s", "nobody 0"] {
    expect ask_at(30s, "renew {arguments}") == "error bad_seconds"
  }

  expect ask_at(30s, "renew {"k".repeat(65)} 0") == "error bad_key"
  expect ask_at(30s, "renew app-1") == "error bad_request"
  expect ask_at(30s, "renew app-1 60 60") == "error bad_request"
}

test "a renewed key is held until just the end that was given, through a power failure and a kill" {
  with_server("--keep 10s --max-keys 1", () => {
    renew_an_application()
    power_loss()
    start_server("--keep 1s --max-keys 1")
    expect ask_at(150s - 1ms, "find app-1") == early_ids(672, 674)
    expect ask_at(150s - 1ms, "once app-2 1") == "error full"
    expect ask_at(150s, "renew app-1 60") == "unknown"
    expect ask_at(150s, "find app-1") == "unknown"
    second = "ids 1061578132684828672 1061578132684828672"
    expect ask_at(150s, "once app-2 1") == second

    expect ask_at(150s, "renew app-2 2592000") == "until 2027-02-07T09:32:30.000Z"
    kill()
    start([])
    expect ask_at(150s + 24h * 30 - 1ms, "find app-2") == second
    expect ask_at(150s + 24h * 30, "find app-2") == "unknown"
  })
}

test "a key isn't renewed while the disk is full, and is once it has room" {
  with_server("--keep 10s --max-keys 1", () => {
    expect ask_at(0s, "once x 1") == early_ids(672, 672)
    set_disk_fault(:full)
    expect ask_at(0s, "renew x 60") == "error unavailable"
    expect ask_at(0s, "renew y 60") == "unknown"
    expect ask_at(0s, "find x") == early_ids(672, 672)
    set_disk_fault(:ok)
    expect ask_at(0s, "renew x 60") == until("09:31:00.000")
  })
}

// The last build without `renew` left these files, when it was killed after `once x 1` at 09:30
// with `--keep 10s`. Its state.room is left out, since that's only a reserve of zeros.
const folder_before_renew = embed "../test/fixtures/before_renew/"

test "a key from a build without renewals can be renewed in its last millisecond" {
  with_machine(() => {
    io.make_folders("data")
    for (name, bytes) in folder_before_renew { write_file("data/{name}", bytes) }
    start_server("--keep 10s --max-keys 1")
    expect ask_at(9999ms, "renew x 1") == until("09:30:10.999")
    expect ask_at(10_998ms, "once x 1") == early_ids(672, 672)
    expect ask_at(10_999ms, "find x") == "unknown"
  })
}

test "nobody's renewal shortens a key, and its reply has the end that the key keeps" {
  with_server("--keep 10s", () => {
    expect ask_at(0s, "once a 1") == early_ids(672, 672)
    expect ask_at(0s, "renew a 1") == until("09:30:10.000")
    expect ask_at(0s, "renew a 60") == until("09:31:00.000")
    expect ask_at(each(5s, -1h), "renew a 1", "bo") == until("09:31:00.000")
    expect ask_at(1m - 1ms, "find a") == early_ids(672, 672)
    expect ask_at(1m, "find a") == "unknown"
  })
}

test "an end that --keep gave is written in whole milliseconds, however far off it is" {
  (keep, end) = each(
    ("10000500us", "2027-01-08T09:30:10.001Z"),
    ("876000h", "2126-12-15T09:30:00.000Z"),
    ("87600000h", "9999-12-31T23:59:59.999Z"),
  )
  with_server("--keep {keep}", () => {
    expect ask_at(0s, "once a 1") == early_ids(672, 672)
    expect ask_at(0s, "renew a 1") == "until {end}"
  })
}

test "a key is renewed while next has to wait, and keeps its hint" {
  with_server("--keep 10s", () => {
    expect ask_at(0s, "once a 1 after 7") == early_ids(672, 672)
    expect ask_at(-1m, "next 1") == "wait 59000 server"
    expect ask_at(-1m, "renew a 120") == until("09:31:00.000")
    expect ask_at(0s, "next 1") == early_ids(673, 673)
    expect ask_at(30s, "once a 1 after 7") == early_ids(672, 672)
    expect ask_at(30s, "once a 1") == "error conflict"
  })
}

test "a renewed key counts once, and is cleared at its new end" {
  with_server("--keep 10s --max-keys 2", () => {
    expect ask_at(0s, "once a 1") == early_ids(672, 672)
    expect ask_at(0s, "renew a 60") == until("09:31:00.000")
    expect ask_at(0s, "once b 1") == early_ids(673, 673)
    for (elapsed, stored) in [(0s, 2), (30s, 1), (1m, 0)] {
      set_clock(elapsed)
      wait(2s)
      expect count_stored() == stored
    }
  })
}

// ## Renewals that are being saved

// Holds the key `a`, which ends half a second after 09:30. Its reply is `old_ids`.
fn with_key_about_to_lapse(options: Str = "", scene: fn()) {
  with_server("--keep 10s {options}", () => {
    expect ask_at(-9500ms, "once a 1") == old_ids
    scene()
  })
}

const old_ids = "ids 1061577463693340672 1061577463693340672"

test "a key is answered at once while it's being renewed, but its new end isn't told yet" {
  with_key_about_to_lapse("--max-keys 2", () => {
    reply = during_sync("renew a 60", () => {
      expect ask_at(0s, "find a") == old_ids and ask_at(0s, "once a 1") == old_ids
      expect ask_at(0s, "once a 2") == "error conflict"
      expect server_time() < half_past_nine + 100ms
      expect ask_at(0s, "renew a {each(1, 60)}") == until("09:31:00.000")
      expect server_time() > half_past_nine + 1s
    })

    expect reply == until("09:31:00.000")
  })
}

test "a key that's being renewed counts once toward the limit" {
  with_key_about_to_lapse("--max-keys 2", () => {
    reply = during_sync("renew a 60", () => {
      expect ask_at(each(0s, 1s), "once b 1").starts_with("ids ")
    })

    expect reply == until("09:31:00.000") and ask_at(1s, "once c 1") == "error full"
  })
}

test "a key whose old end passes while it's being renewed keeps its batch and its room" {
  (request, expected) = each(
    ("once a 1", old_ids),
    ("once a 2", "error conflict"),
    ("renew a 1", until("09:31:00.000")),
  )
  with_key_about_to_lapse("--max-keys 1", () => {
    reply = during_sync("renew a 60", () => {
      wait(1s)  // Clearing takes the key for lapsed meanwhile.
      expect ask_at(5s, "find a") == old_ids and ask_at(5s, "once b 1") == "error full"
      expect server_time() < half_past_nine + 5100ms
      expect ask_at(5s, request) == expected
      expect server_time() > half_past_nine + 5500ms
    })

    expect reply == until("09:31:00.000")
    expect ask_at(5s, "next 1") == "ids 1061577524510748672 1061577524510748672"
    wait(5s)
    power_loss()
    start([])
    expect ask_at(1m - 1ms, "find a") == old_ids and ask_at(1m, "find a") == "unknown"
  })
}

test "a renewal that's read in time is kept, though other keys' writes delay it past the old end" {
  with_key_about_to_lapse(() => {
    reply = during_sync("once b 1", () => {
      replies =
        tasks.map(["once c 1", "renew a 60"], request => ask_at(100ms, request, request[..4]))
      expect replies[1] == until("09:31:00.100")
    })

    expect reply == early_ids(672, 672) and ask_at(30s, "find a") == old_ids
  })
}

test "a renewal is kept though its key was being cleared when the clock was set back" {
  (seconds, end) = each((1, 500ms), (60, 55s))
  with_key_about_to_lapse(() => {
    set_disk_fault(:slow(2s))
    set_clock(1s)
    wait(1100ms)
    expect ask_at(-5s, "renew a {seconds}") == "until {half_past_nine + end}"
    set_disk_fault(:ok)
    power_loss()
    start([])
    expect ask_at(end - 1ms, "find a") == old_ids
  })
}

test "a key that's still being saved can't be renewed" {
  with_server("--keep 10s", () => {
    reply = during_sync("once a 1", () => { expect ask_at(0s, "renew a 60") == "unknown" })
    expect reply == early_ids(672, 672) and ask_at(10s, "find a") == "unknown"
  })
}

test "callers who renew one key at the same time are each told an end that it keeps" {
  set_time_limit(120s)
  with_key_about_to_lapse(() => {
    set_clock(0s)
    set_disk_fault(:slow(10ms))
    asked = [90, 30, 60]
    replies =
      simulate(only: [], () => tasks.map_index(3, i => ask("renew a {asked[i]}", "caller-{i}")))
    ends = replies.map(reply => end_in(reply) else panic("not renewed: {reply}"))
    expect every i in 0..3 { half_past_nine + 1s * asked[i] <= ends[i] <= ends[0] }
    elapsed = ends[0] - half_past_nine
    expect ask_at(elapsed - 1ms, "find a") == old_ids and ask_at(elapsed, "find a") == "unknown"
  })
}

// This runs many times, with a kill, a power loss, a full disk or a failed sync at each write.
test "whatever fails, a renewal that was told is kept, and the key keeps its batch" {
  set_time_limit(120s)
  with_server("--keep 1h", () => {
    batch = ask_at(0s, "once a 1")
    requests = ["renew a 10800", "renew a 7200", "once a 1", "once b 1"]
    replies = simulate(() => tasks.map_index(4, i => ask(requests[i], "caller-{i}")))
    expect batch_in(replies[2]) is none or replies[2] == batch
    expect not replies.has("unknown")
    end = replies.filter_map(reply => end_in(reply)).max() else (half_past_nine + 1h)
    for _ in 0..2 {
      expect ask_at(end - half_past_nine - 1m, "find a", "bo") == batch
      power_loss()
      start([])
    }
  })
}

test "a renewal that a bad disk left in doubt keeps its key's room, until that's settled" {
  fault = each(scenarios.DiskFault.error, :slow(20s))
  with_key_about_to_lapse("--max-keys 1", () => {
    set_disk_fault(fault)
    expect ask_at(0s, "renew a 600") == if fault is :error { "error unavailable" } else { "" }
    expect ask_at(0s, "once a 1") == old_ids
    expect ask_at(10s, "find a") == old_ids and ask_at(10s, "once b 1") == "error full"

    set_disk_fault(:ok)
    wait(1m)
    found = ask_at(2m, "find a", "bo")
    added = ask_at(2m, "once b 1", "bo")
    expect if found == old_ids {
      added == "error full"
    } else {
      found == "unknown" and added.starts_with("ids ")
    }
  })
}

test "a renewal that a full disk refused doesn't keep its key" {
  with_key_about_to_lapse("--max-keys 1", () => {
    set_disk_fault(:full)
    expect ask_at(0s, "renew a 60") == "error unavailable"
    expect ask_at(500ms, "find a") == "unknown" and ask_at(500ms, "renew a 60") == "unknown"
    set_disk_fault(:ok)
    expect ask_at(500ms, "once b 1").starts_with("ids ")
  })
}

test "the answers for a key agree after its renewal fails and another key is saved" {
  with_server("--keep 3s", () => {
    first = early_ids(672, 672)
    expect ask_at(0s, "once a 1") == first
    wait(2200ms)
    set_disk_fault(:error)
    expect ask_at(2300ms, "renew a 604800") == "error unavailable"
    wait(1900ms)
    set_disk_fault(:ok)
    wait(each(0s, 3s))

    expect ask_at(7300ms, "once b 1") == "ids 1061577534157647872 1061577534157647872"
    requests = ["find a", "renew a 604800", "once a 2", "find a"]
    replies = requests.map(request => ask_at(7300ms, request))
    second = "ids 1061577534157647873 1061577534157647874"
    expect replies == [first, "until 2027-01-15T09:30:07.300Z", "error conflict", first]
      or replies == ["unknown", "unknown", second, second]
    power_loss()
    start([])
    expect ask_at(8s, "find a") == replies[3]
  })
}

test "a key that's called unknown while its renewal waits for the disk doesn't get its batch back" {
  with_key_about_to_lapse(() => {
    reply = during_sync("renew a 1", () => {
      expect ask_at(1s, "find a") == "unknown"
      expect ask_at(1s, "once a 1") == "error unavailable"
    })

    expect reply == until("09:30:01.000")
    expect ask_at(5s, "once a 1") == "ids 1061577524510748672 1061577524510748672"
  })
}

// ## Any history of keys

type KeyNumber = Int where 0 <= it <= 2
type SmallCount = Int where 1 <= it <= 2
type Seconds = Int where -4 <= it <= 4
type Renewal = Int where 1 <= it <= 6

type KeyEvent =
  | once(KeyNumber, SmallCount)
  | find(KeyNumber)
  | renew(KeyNumber, Renewal)
  | next
  | jump(Seconds)
  | crash
  | lose_power

type KeyHistory = List<KeyEvent> where it.size <= 24

// Once the clock has reached a key's end, the server is free to forget it.
data Told { batch: Batch, end: Moment, has_lapsed: Bool = false }

// README.md's rules for keys, as a caller who has seen every reply could check them.
data KeyModel { told: Map<Int, Told> = Map(), issued: List<Batch> = [] }

fn KeyModel.note_clock(edit self) {
  for _, edit told in @told {
    told.has_lapsed = told.has_lapsed or server_time() >= told.end
  }
}

fn KeyModel.check(edit self, now: Moment, key: Int, count: Int?, reply: Str) {
  batch = batch_in(reply)
  if @told.get(key) is some(told) and now < told.end {
    is_same = count is none or count == told.batch.last - told.batch.first + 1
    if (if is_same { batch == told.batch } else { reply == "error conflict" }) { return }
    expect told.has_lapsed
  }

  size = count else {
    expect reply == "unknown"
    return
  }

  if reply == "error full" {
    expect @told.count((other, told) => other != key and now < told.end) >= 2
    return
  }

  expect @told.count((_, told) => now < told.end and not told.has_lapsed) < 2
  fresh = batch else panic("not a batch: {reply}")
  expect fresh.last - fresh.first + 1 == size
  @told[key] = Told { batch: fresh, end: ids.time_of(fresh.first) + 3s }
  @issued.push(fresh)
}

fn KeyModel.check_renewal(edit self, now: Moment, key: Int, seconds: Int, reply: Str) {
  if edit @told.get(key) is some(told) and now < told.end {
    if told.has_lapsed and reply == "unknown" { return }
    told.end = max(told.end, now + 1s * seconds)
    told.has_lapsed = false
    expect reply == "until {told.end}"
  } else {
    expect reply == "unknown"
  }
}

test "keys follow their rules through any requests, jumps and crashes" (history: KeyHistory) {
  set_time_limit(120s)
  with_server("--keep 3s --max-keys 2 --max-ahead 1h", () => {
    var model = KeyModel {}, elapsed = 0s
    for event in history {
      now = half_past_nine + elapsed
      match event {
        :once(key, count) => model.check(now, key, count, ask_at(elapsed, "once k{key} {count}"))
        :find(key) => model.check(now, key, none, ask_at(elapsed, "find k{key}"))
        :renew(key, seconds) =>
          model.check_renewal(now, key, seconds, ask_at(elapsed, "renew k{key} {seconds}"))
        :next => model.issued.push(get_batch())
        :jump(seconds) => {
          elapsed += 1s * seconds
          set_clock(elapsed)
          wait(1s)
        }
        :crash | :lose_power => {
          if event is :crash { kill() } else { power_loss() }
          start([])
        }
      }

      model.note_clock()
    }

    expect are_in_order(model.issued)
  })
}

// ## Any history of a key on a bad disk

table Health | fault: scenarios.DiskFault {
  sound      | :ok
  full       | :full
  failing    | :error
  slow       | :slow(2s)
  hanging    | :slow(7s)
}

table Ask       | request: Str {
  once          | "once a 1"
  renew_briefly | "renew a 1"
  renew         | "renew a 600"
  other_key     | "once b 1"
}

type Tenths = Int where 1 <= it <= 25

// After a pause, the disk changes, and a request is sent without waiting for earlier ones.
data Step { pause: Tenths, disk: Health, ask: Ask }
type Steps = List<Step> where it.size <= 6

data Exchange { request: Text, sent: Moment, answered: Moment, reply: Text }

fn exchange(caller: Str, request: Str) -> Exchange {
  sent = server_time()
  reply = ask(request, caller)
  Exchange { request, sent, answered: server_time(), reply }
}

test "whatever the disk does, once a held key is called unknown, its batch never comes back" (
  steps: Steps,
) {
  set_time_limit(120s)
  first = Step { pause: 10, disk: each(Health.all), ask: each(Ask.renew_briefly, :renew) }
  all_steps = [first].list() + steps
  with_server("--keep 2s", () => {
    given = exchange("ann", "once a 1")
    requests = tasks.map_index(all_steps.size, i => {
      step = all_steps[i]
      wait(100ms * all_steps[..i + 1].sum(earlier => earlier.pause))
      set_disk_fault(step.disk.fault, optional: true)
      (asked, found) = tasks.all(
        () => exchange("caller-{i}", step.ask.request),
        () => List.filled_by(4, _ => exchange("watcher-{i}", "find a")),
      )

      found + [asked]
    })

    var history = [given].list() + requests.flat_map(exchanges => copy exchanges)
    set_disk_fault(:ok)
    history.push(exchange("ann", "find a"))
    if Sim.below(2) == 0 {
      power_loss()
      start([])
    }

    for request in ["once c 1", "find a", "once a 1", "find a"] {
      history.push(exchange("bo", request))
    }

    history.retain(asked => asked.request.words().has("a"))
    for told in history.filter(told => told.reply.starts_with("ids ")) {
      for gone in history.filter(gone => gone.reply == "unknown" and gone.sent >= told.answered) {
        expect not history.any(later => later.sent >= gone.answered and later.reply == told.reply)
      }
    }
  })
}

// ## Options

test "the limit is a second unless it's set" {
  with_server(() => {
    expect ask("next 1 after {hint_ahead_by(1s)}") == "wait 1 hint"
    _ = get_batch("next 1 after {hint_ahead_by(999ms)}")
  })
}

test "after a restart with a lower limit, callers wait for what was borrowed under the old one" {
  with_server("--max-ahead 1h", () => {
    before = get_batch("next 1 after {hint_ahead_by(1m)}")
    kill()
    start_server("--max-ahead 1s")
    expect ask("next 1 after {hint_ahead_by(2m)}").ends_with(" hint")
    reply = ask("next 1 after {hint_ahead_by(30s)}")
    expect reply.ends_with(" server") and 58s < wait_in(reply) < 60s
    wait(wait_in(reply))
    expect are_in_order([before, get_batch()])
  })
}

test "a folder can't be used by another server" {
  with_server(() => {
    before = get_batch()
    if each(false, true) { power_loss() } else { send_sigterm() }
    since = checkpoint()
    start_server(server: 8)
    expect since.exit_codes() == [2] and since.was_logged("belongs to server 7")

    start_server()
    expect are_in_order([before, get_batch()])
  })
}

test "a mistyped folder is refused, and doesn't start the numbering again" {
  with_server(() => {
    request = "next 100 after {hint_ahead_by(900ms)}"
    before = get_batch(request)
    kill()
    since = checkpoint()
    start_server(folder: "dtaa")
    expect batch_in(ask(request, "bo")) != before
    expect since.exit_codes() == [2]
  })
}

// The names in a folder, or none if there's no such folder.
fn names_in(folder: Path) -> List<Text>? {
  io.list_names(folder) catch e {
    expect e.reason is :missing | :not_folder
    return none
  }
}

test "a start on any path that isn't set up is refused, each time, and leaves it as it was" {
  path = each("missing", "empty", "mounted", "other", "other/notes.txt", "data/below", "no/such")
  with_machine(() => {
    io.make_folders("empty")
    io.make_folders("mounted/lost+found")
    write_file("other/notes.txt", "not a store")
    folder = Path.read(path) else panic("not a path")
    before = names_in(folder)

    for _ in 0..2 {
      since = checkpoint()
      start_server(folder: path)
      expect ask("next 1") == ""
      expect since.exit_codes() == [2] and since.output() == ""
      expect [path, "--init", "path may be wrong", "not mounted"].all(
        text => since.was_logged(text)
      )
      expect names_in(folder) == before
    }
  })
}

test "with DATA_THERE=1, a mistyped folder is refused, and doesn't start the numbering again" {
  with_server(() => {
    before = get_batch("next 1 after {hint_ahead_by(900ms)}")
    kill()
    since = checkpoint()
    start_server("DATA_THERE=1", folder: "date")
    expect since.exit_codes() == [2]

    start_server("DATA_THERE=1")
    expect are_in_order([before, get_batch()])
  })
}

test "a missing or impossible option is refused" {
  options = each(
    "",
    "--server 1024",
    "--server -1",
    "--server 7 --max-ahead=-1s",
    "--server 7 --keep 0s",
    "--server 7 --keep=-1s",
    "--server 7 --max-keys 0",
    "--server 7 --max-keys 1000001",
  )
  with_machine(() => {
    set_up_data()
    refused = run_command("--listen 127.0.0.1:8090 --data data {options}")
    expect refused.exit_code == 2 and not refused.stderr.contains("--data")
  })
}

test "a start needs --listen" {
  with_machine(() => {
    set_up_data()
    refused = run_command("--server 7 --data data")
    expect refused.exit_code == 2 and refused.stderr.contains("--listen is needed")
  })
}

test "a server whose port is taken exits with 1, and can then start on another" {
  with_server(() => {
    expect run_init("other", server: 8).exit_code == 0
    refused = run_command(server_command(folder: "other", server: 8))
    expect refused.exit_code == 1 and refused.stdout == ""
    expect ids.unpack(get_batch("next 1").first).server == 7

    _second = start_command(server_command(folder: "other", server: 8, port: 8091))
    wait(1s)
    reply = ask("next 1", "bo", port: 8091)
    expect batch_in(reply) is some(batch) and ids.unpack(batch.first).server == 8
  })
}

test "where the folder is an ordinary file, a start exits with 2 and --init with 1" {
  with_machine(() => {
    write_file("data", "not a folder")
    expect run_command(server_command()).exit_code == 2
    expect run_init().exit_code == 1
    expect read_file("data") == "not a folder"
  })
}

// ## Setting up

// Starts a server that has to exit with 2 before it listens, and say that it needs --init.
fn expect_not_set_up(folder: Str) {
  since = checkpoint()
  start_server(folder: folder)
  expect since.exit_codes() == [2] and since.output() == ""
  expect since.was_logged(folder) and since.was_logged("--init")
}

test "a folder is set up once, and then only that folder and that number can be started" {
  with_machine(() => {
    for _ in 0..2 {
      expect_not_set_up("data")
      expect names_in("data") is none
    }

    first = run_init()
    expect first.exit_code == 0 and first.stdout == "set up server 7\n"
    power_loss()
    start_server()
    hint = hint_ahead_by(900ms)
    before = get_batch("next 100 after {hint}")
    expect before.first > hint and before.last - before.first == 99
    expect ids.unpack(before.first).server == 7

    kill()
    expect_not_set_up("dtaa")
    expect names_in("dtaa") is none
    io.make_folders("volume")
    expect_not_set_up("volume")
    expect names_in("volume") == []

    for server in [7, 8] {
      again = run_init(server: server)
      expect again.exit_code == 2 and again.stdout == ""
      expect again.stderr.contains("belongs to server 7")
    }

    since = checkpoint()
    start_server(server: 8)
    expect since.exit_codes() == [2] and since.was_logged("belongs to server 7")

    start_server()
    expect server_time() < ids.time_of(hint)  // So only the ceiling can keep the order.
    expect are_in_order([before, ask_and_check(100, hint) else panic("no batch")])
    expect run_init().exit_code == 3

    other = run_command("--init --listen 127.0.0.1:7401 --server 9 --data volume")
    expect other.exit_code == 0 and other.stdout == "set up server 9\n"
    expect run_init("other", server: 1024).exit_code == 2
    expect names_in("other") is none
  })
}

// This runs many times, with a kill, a power loss, a full disk or a failed sync at each write.
test "whatever cuts --init short, the folder is set up, or running it again does that" {
  set_time_limit(120s)
  with_machine(() => {
    first = simulate(() => run_init())
    expect first.exit_code != 0 or first.stdout == "set up server 7\n"
    if each(false, true) { power_loss() }

    since = checkpoint()
    start_server()
    was_set_up = since.exit_codes().is_empty()
    if was_set_up {
      kill()
    } else {
      expect since.exit_codes() == [2] and since.was_logged("--init")
    }

    expect was_set_up or first.stdout == ""

    second = run_init()
    expect second.exit_code == if was_set_up { 2 } else { 0 }

    var batches = List<Batch>()
    for _ in 0..2 {
      power_loss()
      start_server()
      batches.push(ask_and_check(1, 0) else panic("no batch"))
      move_clock(-1m)
    }

    expect are_in_order(batches)
  })
}

test "whatever cut the first --init short, what the second one says outlasts a power failure" {
  set_time_limit(120s)
  with_machine(() => {
    _ = simulate(() => run_init())
    second = run_init()
    expect (second.exit_code == 0 and second.stdout == "set up server 7\n")
      or (second.exit_code == 2 and second.stderr.contains("belongs to server 7"))

    power_loss()
    start_server()
    _ = get_batch()
  })
}

test "a path that can't be read is refused too, with the reason" {
  (folder, reason) = if each(false, true) {
    ("x".repeat(300), "invalid")
  } else {
    ("locked", "denied")
  }

  with_machine(() => {
    file_details.make_folder("locked", mode: 0)
    since = checkpoint()
    expect_not_set_up(folder)
    expect since.was_logged(reason)
  })
}

test "a store that was left with no owner is refused, each time, until --init finishes" {
  with_machine(() => {
    with saved_state.Store = database.open_in("data") {}
    for _ in 0..2 { expect_not_set_up("data") }
    set_up_data()
    start_server()
    _ = get_batch()
  })
}

test "whatever fails, --init on a folder that's set up keeps its owner and its ceiling" {
  set_time_limit(120s)
  server = each(7, 8)
  with_server(() => {
    before = get_batch("next 1 after {hint_ahead_by(900ms)}")
    kill()
    again = simulate(() => run_init(server: server))
    expect again.exit_code != 0 and again.stdout == ""

    power_loss()
    move_clock(-1h)
    start_server()
    expect are_in_order([before, ask_and_check(1, 0) else panic("no batch")])
  })
}

test "when two servers set up a folder at once, one gets it, and the other is refused" {
  with_machine(() => {
    check_concurrent(
      "--init --server 7 --data data",
      "--init --server 8 --data data",
      reads: ["--init --server 9 --data data"],
      busy: ["another process"],
    )
  })
}

// Runs a scene on a folder that's set up, once with each of its two journal files in use. The store
// begins with state.1, and changes to state.0 at the first start.
fn with_journals(scene: fn(Str, Str)) {
  with_machine(() => {
    set_up_data()
    if each(false, true) { return scene("data/state.1", "data/state.0") }
    start_server()
    _ = get_batch()
    send_sigterm()
    scene("data/state.0", "data/state.1")
  })
}

test "a damaged folder can't be started or set up again" {
  with_journals((in_use, _) => {
    if each(false, true) { remove_file(in_use) } else { write_file(in_use, "junk".repeat(300)) }
    for _ in 0..2 {
      expect run_command(server_command()).exit_code == 4
      expect run_init().exit_code == 4
    }
  })
}

test "a folder that has lost only its spare journal file is still set up" {
  with_journals((_, spare) => {
    remove_file(spare)
    start_server()
    _ = get_batch()
  })
}

test "--init checks the options that it doesn't use, and heeds DATA_THERE=1" {
  command = each(
    "--init --server 7 --data data --listen nowhere",
    "--init --server 7 --data data --max-ahead=-1s",
    "--init --server 7 --data data --keep 0s",
    "--init --server 7 --data data --max-keys 1000001",
    "--init --data data",
    "DATA_THERE=1 --init --server 7 --data data",
  )
  with_machine(() => {
    expect run_command(command).exit_code == 2
    expect names_in("data") is none
  })
}

// ## Damaged folders

// An identifier that's 900 ms after 09:30, and the batch that follows it.
const hint_at_900ms = 1061577507314073600
const ids_at_900ms = "ids 1061577507314102272 1061577507314102272"

fn contents_of(path: Str) -> List<u8> { read_file_bytes(path) else panic("no such file") }

fn files_in_data() -> List<(Text, List<u8>)> {
  io.list_names("data").sorted().map(name => (copy name, contents_of("data/{name}")))
}

fn expect_damaged() {
  before = files_in_data()
  for command in [server_command(), "--init --server 7 --data data", server_command()] {
    refused = run_command(command)
    expect refused.exit_code == 4 and refused.stdout == "" and refused.stderr.contains("damaged")
    expect files_in_data() == before
  }
}

test "a folder that has lost both of its journal files is damaged, and is left as it is" {
  with_server(() => {
    expect ask_at(0s, "once a 1 after {hint_at_900ms}") == ids_at_900ms
    if each(false, true) { kill() } else { send_sigterm() }
    is_emptied = each(false, true)
    for path in ["data/state.0", "data/state.1"] {
      if is_emptied { write_file(path, "") } else { remove_file(path) }
    }

    expect_damaged()
  })
}

test "a folder that only has lost+found can be set up" {
  with_machine(() => {
    io.make_folders("data/lost+found")
    set_up_data()
    start_server()
    _ = get_batch()
  })
}

type FileSize = Int where 0 <= it <= 700

// A cut at these sizes ends within what the journal in use was begun with.
type Loss = removed | cut(FileSize) | zeroed(FileSize)

fn lose(path: Str, loss: Loss) {
  contents = contents_of(path)
  match loss {
    :removed => remove_file(path)
    :cut(size) => write_file(path, contents.first_items(size))
    :zeroed(size) => write_file(path, List.filled(size, u8(0)))
  }
}

test "whatever a folder has lost with its journal, any other file of the store shows the damage" (
  in_use_loss: Loss,
  spare_loss: Loss?,
  is_kept: [Bool; 3],
) {
  set_time_limit(120s)
  with_journals((in_use, spare) => {
    lose(in_use, in_use_loss)
    if spare_loss is some(loss) { lose(spare, loss) }
    for i, name in ["state.end", "state.repeats", "state.room"] {
      if not is_kept[i] { remove_file("data/{name}") }
    }

    if spare_loss is none or is_kept.has(true) { expect_damaged() }
  })
}

// The second --init meets whatever the first one left, and is cut short in turn.
test "however often --init is cut short, the folder isn't called damaged" {
  set_time_limit(120s)
  with_machine(() => {
    codes = simulate(() => List.filled_by(2, _ => run_init().exit_code))
    power_loss()
    expect not codes.has(4) and run_init().exit_code is 0 | 2
    start_server()
    _ = get_batch()
  })
}

// ## Folders that are cut short

// Where that record ends in state.0. A line follows it, to mark it as synced.
fn end_of_last_record() -> Int {
  journal = contents_of("data/state.0")
  (lines, _) = journal.cut_last('\n')
  lines.find_last('\n') else panic("no record")
}

fn put_back(files: [(Text, List<u8>)]) {
  for (name, contents) in files { write_file("data/{name}", contents) }
}

fn cut_journal(size: Int) {
  write_file("data/state.0", contents_of("data/state.0")[..size])
}

test "a folder that was killed has its keys, and one that's cut after a clean shutdown is refused" {
  with_server(() => {
    expect ask_at(0s, "once a 1") == early_ids(672, 672)
    end_of_a = end_of_last_record()
    expect ask_at(0s, "once b 1 after {hint_at_900ms}") == ids_at_900ms
    if each(false, true) {
      kill()
      start([])
      expect ask_at(0s, "find a") == early_ids(672, 672) and ask_at(0s, "find b") == ids_at_900ms
    } else {
      send_sigterm()
      cut_journal(end_of_a)
      expect run_command(server_command()).exit_code == 4
    }
  })
}

test "a folder that's shut down cleanly after a crash can be copied, with its keys and ceiling" {
  with_server(() => {
    expect ask_at(0s, "once a 1 after {hint_at_900ms}") == ids_at_900ms
    expect ask_at(0s, "renew a 604800") == "until 2027-01-15T09:30:00.000Z"
    kill()
    start([])
    since = checkpoint()
    send_sigterm()
    expect since.exit_codes() == [0]

    for (name, contents) in files_in_data() { write_file("copy/{name}", contents) }
    start_server(folder: "copy")
    expect ask_at(0s, "find a") == ids_at_900ms
    expect ask_at(0s, "renew a 1") == "until 2027-01-15T09:30:00.000Z"
    expect ask_at(0s, "next 1") == "wait 151 server"
    expect ask_at(151ms, "next 1") == "ids 1061577508366872576 1061577508366872576"
  })
}

// This is why README.md only allows a copy after a clean shutdown. If it fails, the store has
// changed, and such a cut may have become possible to refuse.
test "a journal that's cut after a kill can be just what a failed sync and a kill leave" {
  with_server(() => {
    expect ask_at(0s, "once a 1") == early_ids(672, 672)
    with_a = files_in_data()
    end_of_a = end_of_last_record()
    set_disk_fault(:error)
    expect ask_at(0s, "once b 1 after {hint_at_900ms}") == "error unavailable"
    kill()
    set_disk_fault(:ok)
    crashed = files_in_data()

    // Saving b would only have added to state.0, so this is also what the cut leaves after that.
    put_back(with_a)
    cut_journal(end_of_a)
    expect files_in_data() == crashed
    start([])
    expect ask_at(0s, "find a") == early_ids(672, 672)
  })
}

test "a journal is refused if the folder shows that a later one was shut down with more writes" {
  with_server(() => {
    expect ask_at(0s, "once a 1") == early_ids(672, 672)
    send_sigterm()
    earlier = files_in_data()
    start([])
    expect ask_at(0s, "once b 1 after {hint_at_900ms}") == ids_at_900ms
    send_sigterm()

    // A copy over an earlier one was interrupted when it had only brought state.end.
    put_back(earlier.filter(((name, _)) => name != "state.end"))
    expect_damaged()
  })
}

// This runs many times, with a kill, a power loss, a full disk or a failed sync at each write.
test "whatever fails while a folder is started, used and shut down, it starts again" {
  set_time_limit(120s)
  with_server(() => {
    expect ask_at(0s, "once a 1") == early_ids(672, 672)
    simulate(() => {
      send_sigterm()
      start([])
      _ = ask("once b 1")
      send_sigterm()
      start([])
    })

    if each(false, true) { kill() } else { power_loss() }
    start([])
    expect ask_at(1m, "find a", "bo") == early_ids(672, 672)
  })
}

// A run of the server, which may hold one more key.
data Run { adds_key: Bool, is_killed: Bool }
type Runs = List<Run> where 1 <= it.size <= 4

type Place = Int where 0 <= it <= 2000

// What an interrupted copy has left of a file, where an earlier copy had been.
type Copied = not_yet | whole | cut

test "a copy that has a clean shutdown's state.end is refused, or has every key" (
  runs: Runs,
  place: Place,
) {
  set_time_limit(120s)
  copied = List.filled_by(2, _ => each(Copied.all))
  with_server("--max-ahead 1h", () => {
    var batches = List<Batch>(), copies = List<List<(Text, List<u8>)>>()
    for run in runs + [Run { adds_key: true, is_killed: false }] {
      if not copies.is_empty() { start([]) }
      if run.adds_key { batches.push(get_batch("once key-{batches.size} 1")) }

      if run.is_killed { kill() } else { send_sigterm() }
      copies.push(files_in_data())
    }

    earlier = copies[Sim.below(runs.size)]
    for i, name in ["state.0", "state.1"] {
      match copied[i] {
        :not_yet => put_back(earlier.filter(file => file.0 == name))
        :whole => {}
        :cut => write_file("data/{name}", contents_of("data/{name}").first_items(place))
      }
    }

    since = checkpoint()
    start([])
    if since.exit_codes() == [4] {
      expect copied != [:whole, :whole]
    } else {
      for i, batch in batches { expect batch_in(ask("find key-{i}")) == batch }
    }
  })
}
