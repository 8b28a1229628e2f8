// A UDP server for identifiers that sort by time. README.md has the protocol.
import cli
import error
import net { LocalPort }
import serving
import tasks
import server/config
import server/saved_state
import ./data_folder
import ./ids { Server }
import ./issuer { Issuer, MaxAhead }
import ./keys { Keep, Limits, MaxKeys }
import ./pending { Saves }
import ./service { Batches, Pending }
import ./storage { database }
import ./tidying

// Issues identifiers that sort by time.
data Options is cli.Cli {
  init: Bool,                   // set up a new folder for this server, and exit
  listen: net.Address?,         // where callers send their requests (required, except with --init)
  server: Server,               // this server's number, which no other may have
  data: cli.File,               // the folder that it keeps through restarts
  max_ahead: MaxAhead = 1s,     // how far identifiers may run ahead of the clock
  keep: Keep = 24h,             // how long a key is held, from the time in its batch
  max_keys: MaxKeys = 100_000,  // how many keys may be held at once
}

// **Restarts.** A run has one issuer. It has the number and the limit that were asked for, and
// starts from the saved ceiling.
claim before Issuer.new(server, max_ahead, latest) {
  not Issuer.new called
    and (any cli.read<Options> returned options {
      server == options.server and max_ahead == options.max_ahead and not options.init
    })
    and last storage.saved_ceiling returned ceiling
    and latest == ceiling
}

// **Setting up.** It never starts from a folder that it gave to that number itself, since a new
// folder says nothing about what the number has issued.
claim before Issuer.new(server, _, _) {
  storage.belongs_to(server) and not saved_state.Database.change called
}

// Only --init gives a folder its owner, and it never listens.
claim before storage.save_first_owner(server) {
  any cli.read<Options> returned options { options.init and server == options.server }
}

claim before service.serve(_, limits) {
  any cli.read<Options> returned options {
    limits.keep == options.keep and limits.max_keys == options.max_keys
  }
}

claim before Udp.listen { Issuer.new called }

// Opening a store creates any that's missing, so only --init may open a folder that has none, and
// nothing may open one that's damaged.
claim before saved_state.Database<storage.State>.open_in(_, folder) {
  any cli.read<Options> returned options {
    folder == options.data.path()
      and last data_folder.examine(folder) returned contents
      and (contents is :store or (options.init and contents is :no_store))
  }
}

// Only the store writes files, so nothing can clear a folder behind its rules.
claim never uses files except [
  files.read,
  saved_state.Database.open_in,
  saved_state.Database.attend,
  saved_state.Store,
]

// Nothing is sent that the claims on `answer` don't cover.
claim never uses Udp except [Udp.listen, Udp.receive, service.answer]

// Only a request moves the issuer or the ceiling, so nothing else can make callers wait.
claim never uses Issuer.issue except [service.answer]

claim never uses saved_state.Database.change except [
  storage.save_first_owner,
  storage.clear_lapsed,
  storage.wait_for_earlier_writes,
  service.answer,
]

// The exit code is 2 for a bad option or the wrong folder, 3 if the data is in use, 4 if it's
// damaged, and 1 for any other failure.
fn main() {
  // --init only succeeds once the store has saved the folder's first owner.
  claim if succeeds {
    after cli.read<Options> returned options {
      if options.init { storage.save_first_owner(options.server) returned none }
    }
  }

  options = cli.read<Options>("idserver")
  if options.init { set_up(options.data.path(), options.server) } else { run_server(options) }
}

fn set_up(folder: Path, server: Server) {
  // It prints nothing until the store has saved this server as the folder's first owner.
  claim before Console.line { storage.save_first_owner(server) returned none }

  if data_folder.examine(folder) is :damaged(problem) { fail damaged_folder(folder, problem) }

  with saved_state.Store = database.open_in(folder) {
    if storage.save_first_owner(server) is some(owner) {
      fail config.exit_error(2, "--data is already set up, and belongs to server {owner}")
    }

    database.close()
  }

  Console.line("set up server {server}")
}

fn run_server(options: Options) {
  address = options.listen else fail cli.invalid("idserver", "--listen is needed")
  folder = options.data.path()
  contents = data_folder.examine(folder) catch e {
    fail wrong_folder(folder, "can't be read ({e})")
  }

  match contents {
    :no_store => fail wrong_folder(folder)
    :damaged(problem) => fail damaged_folder(folder, problem)
    :store => {}
  }

  with saved_state.Store = database.open_in(folder) {
    // A store has no owner if --init was cut short.
    owner = storage.saved_owner() else fail wrong_folder(folder)

    // A ceiling says nothing about what a different server has issued, so two whose folders were
    // swapped could repeat themselves.
    if owner != options.server {
      fail config.exit_error(2, "--data belongs to server {owner}, and not {options.server}")
    }

    with Batches = Issuer(options.server, options.max_ahead, latest: storage.saved_ceiling()),
        Pending = Saves() {
      limits = Limits { keep: options.keep, max_keys: options.max_keys }
      database.upkeep().run(() => serve_until_stopped(address, limits))
    }
  }
}

fn wrong_folder(folder: Path, problem: LogLine = "isn't set up") -> error.Error {
  config.exit_error(
    2,
    "--data {folder} {problem}. The path may be wrong, or the volume not mounted. If this server's number has never been used, set the folder up with --init",
  )
}

fn damaged_folder(folder: Path, problem: LogLine) -> error.Error {
  config.exit_error(
    4,
    "--data {folder} is damaged: {problem}. If it's a copy, copy it again. Otherwise set up a new folder with a new number, since this one may have issued identifiers",
  )
}

fn serve_until_stopped(address: net.Address, limits: Limits) {
  _serving = serving.begin()
  socket = net.listen_udp(address.host, address.port)
  port = LocalPort.of_socket(socket) else panic("an open UDP socket has a port")
  Console.line("listening on {address.line_with_port(port)}")
  was_told_to_stop = tasks.cancel_when(
    () => {
      tasks.cancel_when(() => service.serve(socket, limits), tidying.run)
      tasks.is_canceled()
    },
    () => { _ = Signal.wait_for_term() },
  )
  if not was_told_to_stop { fail error.other("the socket failed") }
}
