// Receives datagrams, and answers each one in a task of its own. This has the path of a request,
// from top to bottom, and src/service_claims.stet has what's proved of it.
import net
import tasks
import server/saved_state
import ./ids { Id }
import ./issuer { Count, Decision, Issuer }
import ./key_save { Outcome, Standing }
import ./keys { Entry, Key, Limits, MaxKeys, Seconds }
import ./memory
import ./pending { Saves }
import ./protocol { Body, Command, Reply }
import ./search
import ./storage { database }

part service_claims

pub shared port Batches = Issuer { issue }

pub shared port Pending = Saves {
  save_for,
  size,
  has_room,
  note_unknown_reply,
  begin,
  finish,
  unsettled,
  settle,
}

// A request that waits longer than this for the disk gets no reply. Until then, a shutdown doesn't
// cut it off.
const request_timeout = 5s

data Datagram { sender: net.Peer, bytes: List<u8> }

// Returns when it's canceled, or if the socket fails.
pub fn serve(socket: net.Socket, limits: Limits) {
  tasks.workers<Datagram>(
    max_tasks: memory.max_tasks(),
    limits: tasks.request_limits,
    () => receive(socket),
    datagram => tasks.uncanceled(request_timeout, () => answer(socket, limits, datagram)),
  )
}

fn receive(socket: net.Socket) -> tasks.Next<Datagram> {
  var bytes = List<u8>()

  // A longer datagram is dropped.
  match Udp.receive(socket, edit bytes, protocol.max_request_size) {
    :ok(_, sender) => :ok(Datagram { sender, bytes })
    :refused | :timed_out => :not_yet
    :closed | :canceled | :malformed => :done
  }
}

// This is the body of `answer`, which src/service_claims.stet puts its claims around.
fn respond(socket: net.Socket, limits: Limits, datagram: Datagram) {
  request = protocol.parse(datagram.bytes) else return
  reply = match request.body {
    :valid(command) => run(command, limits)
    :invalid(problem) => Reply.error(problem)
  }

  // A reply that can't be sent is like one that the network lost, and the caller will ask again.
  _ = Udp.reply(socket, datagram.sender, protocol.format(request.tag, reply))
}

fn run(command: Command, limits: Limits) -> Reply {
  match command {
    :next(count, hint) => next_batch(count, hint)
    :once(key, count, hint) => batch_once(key, count, hint, limits)
    :find(key) => find(key)
    :renew(key, seconds) => renew(key, seconds)
    :decode(id) => :parts(ids.unpack(id))
    :bounds(span) => :range(search.bounds(span) else return :empty)
  }
}

// The batch is chosen before the wait for the disk, so batches are in the order that their requests
// arrived, and all the requests that arrive during one write can share it.
fn next_batch(count: Count, hint: Id?) -> Reply {
  match ask_issuer(count, hint) {
    :issued(batch) => {
      storage.cover(batch.last) catch _ { return :error(:unavailable) }
      :ids(batch)
    }
    :wait(delay, cause) => :wait(delay, cause)
    :exhausted => :error(:exhausted)
  }
}

// There's no wait between looking for the key and noting its save, so only one request at a time
// can find that it's new.
fn batch_once(key: Key, count: Count, hint: Id?, limits: Limits) -> Reply {
  (now, standing) = look_up(key)
  entry = match standing {
    :saved(found) => return reply_with(found, count, hint)
    :saving(found) | :renewing(found) => found

    // Its old batch mustn't come back, and requests that overlap mustn't get different ones.
    :ending => return :error(:unavailable)
    :new if not has_room(now, limits.max_keys) => return :error(:full)
    :new if not memory.fits_another_key(keys_in_memory()) => return :error(:unavailable)
    :new => match ask_issuer(count, hint) {
      :issued(batch) => Entry(batch, hint, limits.keep)
      :wait(delay, cause) => return :wait(delay, cause)
      :exhausted => return :error(:exhausted)
    }
  }

  reply_with(save(key, entry) else return :error(:unavailable), count, hint)
}

fn reply_with(entry: Entry, count: Count, hint: Id?) -> Reply {
  if entry.matches(count, hint) { :ids(entry.batch) } else { :error(:conflict) }
}

fn find(key: Key) -> Reply {
  (now, standing) = look_up(key)
  if standing.held(now) is some(entry) { :ids(entry.batch) } else { reply_unknown(now, key) }
}

// Even a renewal that adds no time goes through the store, since a clearing that's still being
// written may have taken the key, just before the clock was set back.
fn renew(key: Key, seconds: Seconds) -> Reply {
  (now, standing) = look_up(key)
  held = standing.held(now) else return reply_unknown(now, key)
  saved = save(key, held.renewed(now, seconds)) else return :error(:unavailable)

  // If the clock leapt ahead meanwhile, the key may have lapsed and taken another batch.
  if saved.batch == held.batch { :until(saved.end) } else { :unknown }
}

fn reply_unknown(now: Moment, key: Key) -> Reply {
  Pending.note_unknown_reply(now, key)
  :unknown
}

// Returns the time, and the key's standing at that time.
fn look_up(key: Key) -> (Moment, Standing) {
  // It goes by the clock's time, just as it was read, and by what's known of that very key.
  claim before key_save.standing(time, entry, ongoing) {
    last Clock.now returned reading
      and time == reading
      and last saved_state.Database<storage.State>.state returned saved
      and entry == saved.entries.row(key)
      and last Pending.save_for(key) returned found
      and ongoing == found
  }

  claim last key_save.standing(time, _, _) returned standing and result == (time, standing)

  now = Clock.now()
  (now, key_save.standing(now, database.state().entries.get(key), Pending.save_for(key)))
}

fn has_room(now: Moment, max_keys: MaxKeys) -> Bool {
  saved = database.state()
  Pending.has_room(now, max_keys, saved.entries, saved.entries.watch_position())
}

// A lapsed key takes memory until it's cleared.
fn keys_in_memory() -> Int { database.state().entries.size() + Pending.size() }

// Ends a request's part in a save if its task is stopped.
unique type Attempt { key: Key } cleanup Pending.finish(key, :in_doubt)

// Returns the entry that the key has on disk, or none if that can't be told yet. Each request for
// the key tries the same save, so none of them depends on another's task.
fn save(key: Key, entry: Entry) -> Entry? {
  if not memory.can_track_another_save(Pending.size()) or memory.is_nearly_used_up() { return none }
  Pending.begin(key, entry, database.state().entries.get(key))
  attempt = Attempt { key }
  outcome = Outcome.written(storage.remember(key, entry)) catch e {
    if e.had_no_effect() { :refused } else { :in_doubt }
  }

  attempt.cancel_cleanup()
  Pending.finish(key, outcome)
  if outcome is :written(saved) { saved } else { none }
}

// It has no way to wait, so the time can't go stale before the issuer gets it.
fn ask_issuer(count: Count, hint: Id?) -> Decision uses Batches, Clock {
  // **The clock.** The issuer is given the clock's time, just as it was read.
  claim before Batches.issue(now, _, _) { last Clock.now returned time and now == time }

  Batches.issue(Clock.now(), count, hint)
}
