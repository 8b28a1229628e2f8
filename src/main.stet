// A UDP server for identifiers that sort by time. README.md has the protocol.
import cli
import error
import net { LocalPort }
import serving
import tasks
import server/saved_state
import ./ids { Server }
import ./issuer { Issuer, MaxAhead }
import ./reservation { database }
import ./service { Batches }

// Issues identifiers that sort by time.
data Options is cli.Cli {
  listen: net.Address,       // where callers send their requests
  server: Server,            // this server's number, which no other may have
  data: cli.File,            // the folder that it keeps through restarts
  max_ahead: MaxAhead = 1s,  // how far identifiers may run ahead of the clock
}

// **Restarts.** A run has one issuer. It has the number and the limit that were asked for, and
// starts from the saved ceiling of a folder that belongs to that number.
claim before Issuer.new(server, max_ahead, latest) {
  not Issuer.new called
    and (any cli.read<Options> returned options {
      server == options.server and max_ahead == options.max_ahead
    })
    and reservation.take_ownership(server) returned _
    and last reservation.saved_ceiling returned ceiling
    and latest == ceiling
}

// **Setting up.** It never starts from a folder that it gave to that number itself, since a new
// folder says nothing about what the number has issued.
claim before Issuer.new(server, _, _) {
  reservation.belongs_to(server) and not saved_state.Database.change called
}

claim before saved_state.Database<reservation.State>.open_in(_, folder) {
  any cli.read<Options> returned options { folder == options.data.path() }
}

// Nothing is sent that the claims on `answer` don't cover.
claim never uses Udp except [Udp.listen, Udp.receive, service.answer]

// Only a request moves the issuer or the ceiling, so nothing else can make callers wait.
claim never uses Issuer.issue except [service.answer]
claim never uses saved_state.Database.change except [reservation.save_first_owner, service.answer]

// The exit code is 2 for a bad option, 3 if the data is in use, 4 if it's damaged, and 1 for any
// other failure.
fn main() {
  options = cli.read<Options>("idserver")
  with saved_state.Store = database.open_in(options.data.path()) {
    reservation.take_ownership(options.server)
    with Batches = Issuer(options.server, options.max_ahead, latest: reservation.saved_ceiling()) {
      database.upkeep().run(() => serve_until_stopped(options.listen))
    }
  }
}

fn serve_until_stopped(address: net.Address) {
  _serving = serving.begin()
  socket = net.listen_udp(address.host, address.port)
  port = LocalPort.of_socket(socket) else panic("an open UDP socket has a port")
  Console.line("listening on {address.line_with_port(port)}")
  was_told_to_stop = tasks.cancel_when(
    () => {
      service.serve(socket)
      tasks.is_canceled()
    },
    () => { _ = Signal.wait_for_term() },
  )
  if not was_told_to_stop { fail error.other("the socket failed") }
}
