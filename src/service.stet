// Receives datagrams, and answers each one in a task of its own.
import net
import tasks
import ./ids { Id }
import ./issuer { Count, Issuer }
import ./protocol { Command, Reply }
import ./reservation
import ./search

pub shared port Batches = Issuer { issue }

// A request that waits longer than this for the disk gets no reply. Until then, a shutdown doesn't
// cut it off.
const request_timeout = 5s

data Datagram { sender: net.Peer, bytes: List<u8> }

// Returns when it's canceled, or if the socket fails.
pub fn serve(socket: net.Socket) {
  tasks.workers<Datagram>(
    limits: tasks.request_limits,
    () => receive(socket),
    datagram => tasks.uncanceled(request_timeout, () => answer(socket, datagram)),
  )
}

fn receive(socket: net.Socket) -> tasks.Next<Datagram> {
  var bytes = List<u8>()

  // A longer datagram is dropped.
  match Udp.receive(socket, edit bytes, protocol.max_request_size) {
    :ok(_, sender) => :ok(Datagram { sender, bytes })
    :refused | :timed_out => :not_yet
    :closed | :canceled | :malformed => :done
  }
}

fn answer(socket: net.Socket, datagram: Datagram) {
  // **Saving.** A reply only has a batch that the issuer chose for this request, and only once the
  // saved ceiling covers it.
  claim before protocol.format(_, sent) {
    if sent is :ids(batch) {
      last Batches.issue returned decision
        and decision == :issued(batch)
        and reservation.is_covered(batch.last)
    }
  }

  request = protocol.parse(datagram.bytes) else return
  reply = match request.body {
    :valid(command) => run(command)
    :invalid(problem) => Reply.error(problem)
  }

  // A reply that can't be sent is like one that the network lost, and the caller will ask again.
  _ = Udp.reply(socket, datagram.sender, protocol.format(request.tag, reply))
}

fn run(command: Command) -> Reply {
  match command {
    :next(count, hint) => next_batch(count, hint)
    :decode(id) => :parts(ids.unpack(id))
    :bounds(span) => :range(search.bounds(span) else return :empty)
  }
}

// The batch is chosen before the wait for the disk, so batches are in the order that their requests
// arrived, and all the requests that arrive during one write can share it.
fn next_batch(count: Count, hint: Id?) -> Reply {
  match Batches.issue(Clock.now(), count, hint) {
    :issued(batch) => {
      reservation.cover(batch.last) catch e {
        // The store logs its own refusals, and a line for each request would flood the log.
        if not e.had_no_effect() { Log.line("can't save the ceiling: {e}") }
        return :error(:unavailable)
      }

      :ids(batch)
    }
    :wait(delay, cause) => :wait(delay, cause)
    :exhausted => :error(:exhausted)
  }
}
