// The helpers that scenes share. A scene runs the real main on a simulated network, disk and clock,
// and each other file in this folder has those for one subject. Most are just `with_server` around
// calls of `ask` or `ask_at`.
import io
import net
import tasks
import time
import server/scenarios {
  checkpoint, move_clock, run_command, set_disk_fault, start, stored_rows, udp_connect_to, wait,
  write_bytes,
}
import ../ids
import ../issuer { Batch, Count }
import ../main

// ## Starting a server

// Runs a scene with server 7 started at 09:30, on a folder called data that's just been set up.
// After a kill, `start([])` starts it again with the same options.
pub fn with_server(options: Str = "", memory_mib: Int? = none, scene: fn()) {
  with_machine(memory_mib, () => {
    set_up_data()
    start_server(options)
    scene()
  })
}

// Runs a scene from 09:30, with no server and no folder.
pub fn with_machine(memory_mib: Int? = none, scene: fn()) {
  if memory_mib is some(mib) {
    scenarios.run(() => main_with_memory(mib), autostart: false, () => from_scratch(scene))
  } else {
    scenarios.run(main.main, autostart: false, () => from_scratch(scene))
  }
}

fn from_scratch(scene: fn()) {
  expect io.remove_folder_if_empty("data")
  set_clock(0s)
  scene()
}

// A scene has no memory limit, so this tells the server that it has one.
data MemoryLimit { bytes: Int }

MemoryLimit is ProcessCounters {
  forward take, give, keep, count, watch

  fn measure(self, what: net.Metric) -> Int? {
    if what is :memory_limit { @bytes } else { ProcessCounters.measure(what) }
  }
}

fn main_with_memory(mib: Int) -> u8 {
  with ProcessCounters = MemoryLimit { bytes: mib << 20 } { main.main() }
}

const server_port = 8090

// The command line that starts a server. To see a start refused, pass it to `run_command`.
pub fn server_command(
  options: Str = "",
  folder: Str = "data",
  server: Int = 7,
  port: net.Port = server_port,
) -> Text {
  "--listen 127.0.0.1:{port} --server {server} --data {folder} {options}"
}

// Starts a server, after shutting down the one that's running.
pub fn start_server(options: Str = "", folder: Str = "data", server: Int = 7) {
  start(server_command(options, folder, server).words().map(word => copy word))
}

pub fn run_init(folder: Str = "data", server: Int = 7) -> scenarios.CommandResult {
  run_command("--init --server {server} --data {folder}")
}

pub fn set_up_data() { expect run_init().exit_code == 0 }

// ## The clock

pub const half_past_nine = Moment.from_seconds(1_799_400_600)  // on 2027-01-08, in UTC

pub fn server_time() -> Moment { Moment.from_ms(checkpoint().at) }

// Sets the clock to that long after 09:30.
pub fn set_clock(elapsed: Duration) { move_clock(half_past_nine + elapsed - server_time()) }

// An identifier from a server with a higher number, whose clock is ahead by `lead`.
pub fn hint_ahead_by(lead: Duration) -> ids.Id { ids.last_in(ids.tick_at(server_time() + lead)) }

// ## Asking it

// Sends a request from the named caller, whose name is also its tag. Returns the reply without that
// tag or its newline, which is empty if there wasn't one.
pub fn ask(request: Str, caller: Str = "ann", port: net.Port = server_port) -> Text {
  reply = send_datagram("{caller} {request}", caller, port)
  expect reply == "" or (reply.starts_with("{caller} ") and reply.ends_with("\n"))
  reply.trim_prefix("{caller} ").trim_suffix("\n")
}

// Asks with the clock set to that long after 09:30.
pub fn ask_at(elapsed: Duration, request: Str, caller: Str = "ann") -> Text {
  set_clock(elapsed)
  ask(request, caller)
}

// Sends a request that has to get a batch.
pub fn get_batch(request: Str = "next 10", caller: Str = "ann") -> Batch {
  reply = ask(request, caller)
  batch_in(reply) else panic("not a batch: {reply}")
}

// Sends just that datagram, and returns just what came back, for tests of tags and sizes.
pub fn send_datagram(datagram: Str, caller: Str = "ann", port: net.Port = server_port) -> Text {
  udp_connect_to(caller, port)
  write_bytes(caller, datagram, 5s).bytes().utf8_lossy()
}

// Asks for a batch, and checks it as its caller could. Returns none if it was told to try later.
pub fn ask_and_check(count: Count, hint: ids.Id, may_fail: Bool = false) -> Batch? {
  request = "next {count} after {hint}"
  var asked_at = server_time(), reply = ask(request)
  if reply.starts_with("wait ") {
    wait(wait_in(reply))
    asked_at = server_time()
    reply = ask(request)
  }

  if may_fail and reply == "error unavailable" { return none }
  batch = batch_in(reply) else panic("not a batch: {reply}")
  expect batch.last - batch.first + 1 == count and batch.first > hint
  expect ids.unpack(batch.first).server == 7 and ids.unpack(batch.last).server == 7
  expect asked_at <= ids.time_of(batch.first) and ids.time_of(batch.last) <= asked_at + 1s
  batch
}

// Runs `scene` a tenth of a second into the sync of `request`, and returns that request's reply.
pub fn during_sync(request: Str, scene: fn()) -> Text {
  set_disk_fault(:slow(2s))
  (_, reply) = tasks.all(
    () => {
      wait(100ms)
      scene()
    },
    () => ask_at(0s, request, "first"),
  )
  set_disk_fault(:ok)
  reply
}

// ## Reading its replies

pub fn batch_in(reply: Str) -> Batch? {
  ["ids", first, last] = reply.words().list()[..] else return none
  Batch { first: try first.to_int(), last: try last.to_int() }
}

// The batches in any of those replies, lowest first.
pub fn batches_in(replies: [Text]) -> List<Batch> {
  replies.filter_map(reply => batch_in(reply)).sorted_by(batch => batch.first)
}

pub fn wait_in(reply: Str) -> Duration {
  ["wait", ms, _] = reply.words().list()[..] else panic("not a wait: {reply}")
  Duration.from_ms(ms.to_int() else panic("not a number: {ms}"))
}

pub fn end_in(reply: Str) -> Moment? {
  ["until", end] = reply.words().list()[..] else return none
  time.parse(end)
}

pub fn are_in_order(batches: [Batch]) -> Bool {
  every i in 1..batches.size { batches[i - 1].last < batches[i].first }
}

// The reply for a batch at 09:30:00.000, given the last three digits of its ends.
pub fn early_ids(first: Int, last: Int) -> Text {
  "ids 1061577503539228{first} 1061577503539228{last}"
}

// The reply for a key that ends at that time of day, on 2027-01-08.
pub fn until(time_of_day: Str) -> Text { "until 2027-01-08T{time_of_day}Z" }

// ## Crowds

// A caller that sends its requests without waiting for their replies.
pub fn new_crowd() -> net.Socket {
  :ok(socket) = Udp.connect("127.0.0.1", server_port) else panic("can't open a socket")
  socket
}

// It pauses now and then, so that the server's socket has room for them all.
pub fn send_many(crowd: net.Socket, count: Int, request: Str) {
  for i in 1..=count {
    _ = Udp.write(crowd, "{i} {request}")
    if i % 100 == 0 { _ = tasks.sleep(1ms) }
  }
}

// Returns the crowd's replies without their tags, once none has come for the `quiet` time.
pub fn replies_to(crowd: net.Socket, quiet: Duration = 5s) -> List<Text> {
  var replies = List<Text>()
  loop {
    var bytes = List<u8>()
    :ok(_, _) =
      tasks.limit_waits(quiet, () => Udp.receive(crowd, edit bytes, 512)) else return replies
    line = bytes.utf8_lossy()
    (_, reply) = line.cut(' ')
    replies.push(reply?.strip_suffix("\n") else panic("not a reply: {line}"))
  }
}

// Holds that many keys, which lapse together.
pub fn hold_many(count: Int) {
  crowd = new_crowd()
  for i in 1..=count {
    _ = Udp.write(crowd, "{i} once key-{i} 1")
    if i % 50 == 0 { expect replies_to(crowd, quiet: 10ms).size == 50 }
  }
}

// ## Its folder

pub fn count_stored() -> Int { stored_rows("entries").size }
