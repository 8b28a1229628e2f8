// Receives datagrams, and answers each one in a task of its own.
import net
import tasks
import server/saved_state
import ./ids { Id }
import ./issuer { Count, Decision, Issuer }
import ./keys { Entry, Key, Limits, MaxKeys }
import ./pending { Outcome, Saves, Standing }
import ./protocol { Body, Command, Reply }
import ./reservation { database }
import ./search

pub shared port Batches = Issuer { issue }
pub shared port Pending = Saves { standing, has_room, begin, finish, unsettled, settle }

// A request that waits longer than this for the disk gets no reply. Until then, a shutdown doesn't
// cut it off.
const request_timeout = 5s

// These are left for other requests, however many are waiting for the disk.
const spare_tasks = 64

data Datagram { sender: net.Peer, bytes: List<u8> }

// Returns when it's canceled, or if the socket fails.
pub fn serve(socket: net.Socket, limits: Limits) {
  tasks.workers<Datagram>(
    max_tasks: reservation.max_waiting() + spare_tasks,
    limits: tasks.request_limits,
    () => receive(socket),
    datagram => tasks.uncanceled(request_timeout, () => answer(socket, limits, datagram)),
  )
}

fn receive(socket: net.Socket) -> tasks.Next<Datagram> {
  var bytes = List<u8>()

  // A longer datagram is dropped.
  match Udp.receive(socket, edit bytes, protocol.max_request_size) {
    :ok(_, sender) => :ok(Datagram { sender, bytes })
    :refused | :timed_out => :not_yet
    :closed | :canceled | :malformed => :done
  }
}

// Whether `reply` is the one for a request, given what the issuer and the store have said to it.
spec fn is_reply_to(body: Body, reply: Reply) -> Bool {
  match body {
    :valid(:next(_, _)) => last Batches.issue returned decision and reports(decision, reply)
    :valid(:once(_, _, _) | :find(_)) => true
    :valid(:decode(id)) => reply == :parts(ids.unpack(id))
    :valid(:bounds(span)) => match search.bounds(span) {
      some(bounds) => reply == :range(bounds)
      none => reply == :empty
    }
    :invalid(problem) => reply == :error(problem)
  }
}

// A batch that was chosen is only held back if its ceiling couldn't be saved.
spec fn reports(decision: Decision, reply: Reply) -> Bool {
  match decision {
    :issued(batch) =>
      reply == :ids(batch) or (reply == :error(:unavailable) and reservation.could_not_save())
    :wait(delay, cause) => reply == :wait(delay, cause)
    :exhausted => reply == :error(:exhausted)
  }
}

fn answer(socket: net.Socket, limits: Limits, datagram: Datagram) {
  // **Asking.** The issuer is asked at most once, with the request's own count and hint.
  claim before Batches.issue(_, count, hint) {
    protocol.parse(datagram.bytes)?.body is some(:valid(:next(size, floor) | :once(_, size, floor)))
      and count == size
      and hint == floor
      and not Batches.issue called
  }

  claim never uses Batches except [ask_issuer]

  // **Replies.** A reply has its request's tag, and is the answer to that request.
  claim before protocol.format(tag, sent) {
    protocol.parse(datagram.bytes) is some(asked)
      and tag == asked.tag
      and is_reply_to(asked.body, sent)
  }

  // **Saving.** Without a key, a reply only has a batch that the issuer chose for this request, and
  // only once the saved ceiling covers it.
  claim before protocol.format(_, sent) {
    if sent is :ids(batch)
        and protocol.parse(datagram.bytes)?.body is not some(:valid(:once(_, _, _) | :find(_))) {
      last Batches.issue returned decision
        and decision == :issued(batch)
        and reservation.is_covered(batch.last)
    }
  }

  // The ceiling is only raised for a batch, so a wild hint can't drag the next run ahead either.
  claim never uses saved_state.Database.change except [
    reservation.save_ceiling,
    reservation.save_entry,
  ]
  claim before reservation.save_ceiling(id) {
    any Batches.issue returned :issued(batch) { id == batch.last }
  }

  // **Sending.** That reply goes to whoever asked. Each request gets one, and other datagrams none.
  claim before Udp.reply(_, receiver, bytes) {
    receiver == datagram.sender and last protocol.format returned line and bytes == line.bytes
  }

  claim Udp.reply.calls.size == if protocol.parse(datagram.bytes) is none { 0 } else { 1 }
  claim never uses Udp except [Udp.reply]

  // The store logs its own trouble, and a line for each request would bury that.
  claim never uses Log except [saved_state.Database.change]

  request = protocol.parse(datagram.bytes) else return
  reply = match request.body {
    :valid(command) => run(command, limits)
    :invalid(problem) => Reply.error(problem)
  }

  // A reply that can't be sent is like one that the network lost, and the caller will ask again.
  _ = Udp.reply(socket, datagram.sender, protocol.format(request.tag, reply))
}

fn run(command: Command, limits: Limits) -> Reply {
  match command {
    :next(count, hint) => next_batch(count, hint)
    :once(key, count, hint) => batch_once(key, count, hint, limits)
    :find(key) => find(key)
    :decode(id) => :parts(ids.unpack(id))
    :bounds(span) => :range(search.bounds(span) else return :empty)
  }
}

// The batch is chosen before the wait for the disk, so batches are in the order that their requests
// arrived, and all the requests that arrive during one write can share it.
fn next_batch(count: Count, hint: Id?) -> Reply {
  match ask_issuer(count, hint) {
    :issued(batch) => {
      reservation.cover(batch.last) catch _ { return :error(:unavailable) }
      :ids(batch)
    }
    :wait(delay, cause) => :wait(delay, cause)
    :exhausted => :error(:exhausted)
  }
}

// There's no wait between looking for the key and noting its save, so only one request at a time
// can find that it's new.
fn batch_once(key: Key, count: Count, hint: Id?, limits: Limits) -> Reply {
  now = Clock.now()
  entry = match standing_of(key, now) {
    :saved(found) => return reply_with(found, count, hint)
    :saving(found) => found
    :new if not has_room(now, limits.max_keys) => return :error(:full)
    :new => match ask_issuer(count, hint) {
      :issued(batch) => Entry(batch, hint, limits.keep)
      :wait(delay, cause) => return :wait(delay, cause)
      :exhausted => return :error(:exhausted)
    }
  }

  reply_with(save(key, entry) else return :error(:unavailable), count, hint)
}

fn reply_with(entry: Entry, count: Count, hint: Id?) -> Reply {
  if entry.matches(count, hint) { :ids(entry.batch) } else { :error(:conflict) }
}

fn find(key: Key) -> Reply {
  now = Clock.now()
  if standing_of(key, now) is :saved(entry) and entry.is_held(now) {
    :ids(entry.batch)
  } else {
    :unknown
  }
}

fn standing_of(key: Key, now: Moment) -> Standing {
  Pending.standing(now, key, database.state().entries.get(key))
}

fn has_room(now: Moment, max_keys: MaxKeys) -> Bool {
  saved = database.state()
  Pending.has_room(now, max_keys, saved.entries, saved.entries.watch_position())
}

// Ends a request's part in a save if its task is stopped.
unique type Attempt { key: Key } cleanup Pending.finish(key, :unknown)

// Returns the entry that the key has on disk, or none if that can't be told yet. Each request for
// the key tries the same save, so none of them depends on another's task.
fn save(key: Key, entry: Entry) -> Entry? {
  Pending.begin(key, entry)
  attempt = Attempt { key }
  outcome = Outcome.saved(reservation.remember(key, entry)) catch e {
    if e.had_no_effect() { :refused } else { :unknown }
  }

  attempt.cancel_cleanup()
  Pending.finish(key, outcome)
  if outcome is :saved(saved) { saved } else { none }
}

// It has no way to wait, so the time can't go stale before the issuer gets it.
fn ask_issuer(count: Count, hint: Id?) -> Decision uses Batches, Clock {
  // **The clock.** The issuer is given the clock's time, just as it was read.
  claim before Batches.issue(now, _, _) { last Clock.now returned time and now == time }

  Batches.issue(Clock.now(), count, hint)
}
