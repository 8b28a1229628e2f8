// A UDP server for identifiers that sort by time. README.md has the protocol.
import cli
import error
import net { LocalPort }
import serving
import tasks
import ./service

// Issues identifiers that sort by time.
data Options is cli.Cli {
  listen: net.Address,  // where callers send their requests
}

// The exit code is 2 for a bad option, and 1 for any other failure.
fn main() {
  options = cli.read<Options>("idserver")
  serve_until_stopped(options.listen)
}

fn serve_until_stopped(address: net.Address) {
  _serving = serving.begin()
  socket = net.listen_udp(address.host, address.port)
  port = LocalPort.of_socket(socket) else panic("an open UDP socket has a port")
  Console.line("listening on {address.line_with_port(port)}")
  was_told_to_stop = tasks.cancel_when(
    () => {
      service.serve(socket)
      tasks.is_canceled()
    },
    () => { _ = Signal.wait_for_term() },
  )
  if not was_told_to_stop { fail error.other("the socket failed") }
}
