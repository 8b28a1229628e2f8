// Receives datagrams, and answers each one in a task of its own.
import net
import tasks
import server/saved_state
import ./ids { Id }
import ./issuer { Count, Decision, Issuer }
import ./key_save { Outcome, Standing }
import ./keys { Entry, Key, Limits, MaxKeys, Seconds }
import ./memory
import ./pending { Saves }
import ./protocol { Body, Command, Reply }
import ./storage { database }
import ./search

pub shared port Batches = Issuer { issue }

pub shared port Pending = Saves {
  save_for,
  size,
  has_room,
  note_unknown_reply,
  begin,
  finish,
  unsettled,
  settle,
}

// A request that waits longer than this for the disk gets no reply. Until then, a shutdown doesn't
// cut it off.
const request_timeout = 5s

data Datagram { sender: net.Peer, bytes: List<u8> }

// Returns when it's canceled, or if the socket fails.
pub fn serve(socket: net.Socket, limits: Limits) {
  tasks.workers<Datagram>(
    max_tasks: memory.max_tasks(),
    limits: tasks.request_limits,
    () => receive(socket),
    datagram => tasks.uncanceled(request_timeout, () => answer(socket, limits, datagram)),
  )
}

fn receive(socket: net.Socket) -> tasks.Next<Datagram> {
  var bytes = List<u8>()

  // A longer datagram is dropped.
  match Udp.receive(socket, edit bytes, protocol.max_request_size) {
    :ok(_, sender) => :ok(Datagram { sender, bytes })
    :refused | :timed_out => :not_yet
    :closed | :canceled | :malformed => :done
  }
}

// Whether `reply` is the one for a request, given what the issuer and the store have said to it.
spec fn is_reply_to(body: Body, reply: Reply) -> Bool {
  match body {
    :valid(:next(_, _)) => last Batches.issue returned decision and reports(decision, reply)
    :valid(:once(key, count, hint)) =>
      last look_up(key) returned (_, standing) and settles(standing, count, hint, reply)
    :valid(:find(key)) => last look_up(key) returned (now, standing)
      and reply
        == if held_entry(now, standing) is some(entry) { :ids(entry.batch) } else { :unknown }
    :valid(:renew(key, _)) => last look_up(key) returned (now, standing)
      and if held_entry(now, standing) is some(held) {
        reports_end(held, reply)
      } else {
        reply == :unknown
      }
    :valid(:decode(id)) => reply == :parts(ids.unpack(id))
    :valid(:bounds(span)) => match search.bounds(span) {
      some(bounds) => reply == :range(bounds)
      none => reply == :empty
    }
    :invalid(problem) => reply == :error(problem)
  }
}

// What `find` and `renew` go by.
spec fn held_entry(now: Moment, standing: Standing) -> Entry? {
  match standing {
    :saved(entry) | :renewing(entry) if now < entry.end => entry
    else => none
  }
}

// A batch that was chosen is only held back if its ceiling couldn't be saved.
spec fn reports(decision: Decision, reply: Reply) -> Bool {
  match decision {
    :issued(batch) =>
      reply == :ids(batch) or (reply == :error(:unavailable) and storage.could_not_save())
    :wait(delay, cause) => reply == :wait(delay, cause)
    :exhausted => reply == :error(:exhausted)
  }
}

// Whether `reply` is the one for a `once` whose key has that standing.
spec fn settles(standing: Standing, count: Count, hint: Id?, reply: Reply) -> Bool {
  match standing {
    :saved(entry) => repeats(entry, count, hint, reply)
    :saving(_) | :renewing(_) => reports_save(count, hint, reply)
    :ending => reply == :error(:unavailable)
    :new => (last Pending.has_room returned false and reply == :error(:full))
      or (last memory.fits_another_key returned false and reply == :error(:unavailable))
      or (last Batches.issue returned decision
        and if decision is :issued(_) {
          reports_save(count, hint, reply)
        } else {
          reports(decision, reply)
        })
  }
}

spec fn reports_save(count: Count, hint: Id?, reply: Reply) -> Bool {
  (last storage.remember returned entry and repeats(entry, count, hint, reply))
    or (reply == :error(:unavailable) and could_not_save_key())
}

spec fn could_not_save_key() -> Bool {
  storage.could_not_save()
    or last memory.can_track_another_save returned false
    or last memory.is_nearly_used_up returned true
}

// Whether `reply` is the one for a renewal of a key that had that entry.
spec fn reports_end(held: Entry, reply: Reply) -> Bool {
  (last storage.remember returned saved
      and reply == if saved.batch == held.batch { :until(saved.end) } else { :unknown })
    or (reply == :error(:unavailable) and could_not_save_key())
}

spec fn repeats(entry: Entry, count: Count, hint: Id?, reply: Reply) -> Bool {
  if entry.batch.last - entry.batch.first + 1 == count and entry.hint == hint {
    reply == :ids(entry.batch)
  } else {
    reply == :error(:conflict)
  }
}

// The key that a datagram names, if it's a valid request that has one.
spec fn key_in(datagram: Datagram) -> Key? {
  if protocol.parse(datagram.bytes)?.body
      is some(:valid(:once(key, _, _) | :find(key) | :renew(key, _))) {
    key
  } else {
    none
  }
}

// Whether an entry is the one that a `once` has joined, or is made from its own new batch.
spec fn is_own_entry(datagram: Datagram, limits: Limits, key: Key, entry: Entry) -> Bool {
  protocol.parse(datagram.bytes)?.body is some(:valid(:once(named, _, hint)))
    and key == named
    and ((last look_up(key) returned (_, standing)
        and (standing == :saving(entry) or standing == :renewing(entry)))
      or (last Batches.issue returned decision
        and decision == :issued(entry.batch)
        and entry.hint == hint
        and entry.end == ids.time_of(entry.batch.first) + limits.keep))
}

// Whether an entry is the one that a `renew` found held, with only its end changed.
spec fn is_renewal(datagram: Datagram, key: Key, entry: Entry) -> Bool {
  protocol.parse(datagram.bytes)?.body is some(:valid(:renew(named, seconds)))
    and key == named
    and last look_up(key) returned (now, standing)
    and held_entry(now, standing) is some(held)
    and entry == held.renewed(now, seconds)
}

fn answer(socket: net.Socket, limits: Limits, datagram: Datagram) {
  // **Asking.** The issuer is asked at most once, with the request's own count and hint.
  claim before Batches.issue(_, count, hint) {
    protocol.parse(datagram.bytes)?.body is some(:valid(:next(size, floor) | :once(_, size, floor)))
      and count == size
      and hint == floor
      and not Batches.issue called
  }

  claim never uses Batches except [ask_issuer]

  // **Replies.** A reply has its request's tag, and is the answer to that request.
  claim before protocol.format(tag, sent) {
    protocol.parse(datagram.bytes) is some(asked)
      and tag == asked.tag
      and is_reply_to(asked.body, sent)
  }

  // **Saving.** Without a key, a reply only has a batch that the issuer chose for this request, and
  // only once the saved ceiling covers it.
  claim before protocol.format(_, sent) {
    if sent is :ids(batch) and key_in(datagram) is none {
      last Batches.issue returned decision
        and decision == :issued(batch)
        and storage.is_covered(batch.last)
    }
  }

  // With a key, it only has a batch that the store has saved under that key. The store may have
  // shown that to an earlier request, whose renewal is still to be settled.
  claim before protocol.format(_, sent) {
    if sent is :ids(batch) and key_in(datagram) is some(key) {
      storage.has_saved(key, batch)
        or (last Pending.save_for(key) returned save and save?.stored_batch == batch)
    }
  }

  claim before Pending.begin(key, _, in_store) {
    last saved_state.Database<storage.State>.state returned saved
      and in_store == saved.entries.row(key)
  }

  // **Renewals.** An end is only told once the store has saved it, with the batch that the key was
  // held with. It's no nearer than the key's old end, or than what was asked for.
  claim before protocol.format(_, sent) {
    if sent is :until(end) {
      protocol.parse(datagram.bytes)?.body is some(:valid(:renew(key, seconds)))
        and last look_up(key) returned (now, standing)
        and held_entry(now, standing) is some(held)
        and last storage.save_entry(key, _) returned saved
        and saved.batch == held.batch
        and saved.end == end
        and end >= held.end
        and end >= now.round_down(1ms) + 1s * seconds
    }
  }

  // **Keys.** Only a new key that there's room and memory for gets a batch from the issuer.
  claim never uses Pending except [look_up, has_room, keys_in_memory, reply_unknown, save]
  claim before Pending.has_room(now, max_keys, _, _) {
    max_keys == limits.max_keys and last look_up returned (time, _) and now == time
  }

  claim before Batches.issue {
    key_in(datagram) is none
      or (last look_up returned (_, :new)
        and last Pending.has_room returned true
        and last memory.fits_another_key returned true)
  }

  // What's saved for a key is the batch that was chosen for it, by this request or one that it
  // joined, or the one that it's held with.
  claim before storage.save_entry(key, entry) {
    is_own_entry(datagram, limits, key, entry) or is_renewal(datagram, key, entry)
  }

  claim before Pending.begin(key, entry, _) {
    is_own_entry(datagram, limits, key, entry) or is_renewal(datagram, key, entry)
  }

  // The ceiling is only raised for a batch, so a wild hint can't drag the next run ahead either.
  claim never uses saved_state.Database.change except [storage.save_ceiling, storage.save_entry]
  claim before storage.save_ceiling(id) {
    any Batches.issue returned :issued(batch) { id == batch.last }
  }

  // **Sending.** That reply goes to whoever asked. Each request gets one, and other datagrams none.
  claim before Udp.reply(_, receiver, bytes) {
    receiver == datagram.sender and last protocol.format returned line and bytes == line.bytes
  }

  claim Udp.reply.calls.size == if protocol.parse(datagram.bytes) is none { 0 } else { 1 }
  claim never uses Udp except [Udp.reply]

  // The store logs its own trouble, and a line for each request would bury that.
  claim never uses Log except [saved_state.Database.change]

  request = protocol.parse(datagram.bytes) else return
  reply = match request.body {
    :valid(command) => run(command, limits)
    :invalid(problem) => Reply.error(problem)
  }

  // A reply that can't be sent is like one that the network lost, and the caller will ask again.
  _ = Udp.reply(socket, datagram.sender, protocol.format(request.tag, reply))
}

fn run(command: Command, limits: Limits) -> Reply {
  match command {
    :next(count, hint) => next_batch(count, hint)
    :once(key, count, hint) => batch_once(key, count, hint, limits)
    :find(key) => find(key)
    :renew(key, seconds) => renew(key, seconds)
    :decode(id) => :parts(ids.unpack(id))
    :bounds(span) => :range(search.bounds(span) else return :empty)
  }
}

// The batch is chosen before the wait for the disk, so batches are in the order that their requests
// arrived, and all the requests that arrive during one write can share it.
fn next_batch(count: Count, hint: Id?) -> Reply {
  match ask_issuer(count, hint) {
    :issued(batch) => {
      storage.cover(batch.last) catch _ { return :error(:unavailable) }
      :ids(batch)
    }
    :wait(delay, cause) => :wait(delay, cause)
    :exhausted => :error(:exhausted)
  }
}

// There's no wait between looking for the key and noting its save, so only one request at a time
// can find that it's new.
fn batch_once(key: Key, count: Count, hint: Id?, limits: Limits) -> Reply {
  (now, standing) = look_up(key)
  entry = match standing {
    :saved(found) => return reply_with(found, count, hint)
    :saving(found) | :renewing(found) => found

    // Its old batch mustn't come back, and requests that overlap mustn't get different ones.
    :ending => return :error(:unavailable)
    :new if not has_room(now, limits.max_keys) => return :error(:full)
    :new if not memory.fits_another_key(keys_in_memory()) => return :error(:unavailable)
    :new => match ask_issuer(count, hint) {
      :issued(batch) => Entry(batch, hint, limits.keep)
      :wait(delay, cause) => return :wait(delay, cause)
      :exhausted => return :error(:exhausted)
    }
  }

  reply_with(save(key, entry) else return :error(:unavailable), count, hint)
}

fn reply_with(entry: Entry, count: Count, hint: Id?) -> Reply {
  if entry.matches(count, hint) { :ids(entry.batch) } else { :error(:conflict) }
}

fn find(key: Key) -> Reply {
  (now, standing) = look_up(key)
  if standing.held(now) is some(entry) { :ids(entry.batch) } else { reply_unknown(now, key) }
}

// Even a renewal that adds no time goes through the store, since a clearing that's still being
// written may have taken the key, just before the clock was set back.
fn renew(key: Key, seconds: Seconds) -> Reply {
  (now, standing) = look_up(key)
  held = standing.held(now) else return reply_unknown(now, key)
  saved = save(key, held.renewed(now, seconds)) else return :error(:unavailable)

  // If the clock leapt ahead meanwhile, the key may have lapsed and taken another batch.
  if saved.batch == held.batch { :until(saved.end) } else { :unknown }
}

fn reply_unknown(now: Moment, key: Key) -> Reply {
  Pending.note_unknown_reply(now, key)
  :unknown
}

// Returns the time, and the key's standing at that time.
fn look_up(key: Key) -> (Moment, Standing) {
  // It goes by the clock's time, just as it was read, and by what's known of that very key.
  claim before key_save.standing(time, entry, ongoing) {
    last Clock.now returned reading
      and time == reading
      and last saved_state.Database<storage.State>.state returned saved
      and entry == saved.entries.row(key)
      and last Pending.save_for(key) returned found
      and ongoing == found
  }

  claim last key_save.standing(time, _, _) returned standing and result == (time, standing)

  now = Clock.now()
  (now, key_save.standing(now, database.state().entries.get(key), Pending.save_for(key)))
}

fn has_room(now: Moment, max_keys: MaxKeys) -> Bool {
  saved = database.state()
  Pending.has_room(now, max_keys, saved.entries, saved.entries.watch_position())
}

// A lapsed key takes memory until it's cleared.
fn keys_in_memory() -> Int { database.state().entries.size() + Pending.size() }

// Ends a request's part in a save if its task is stopped.
unique type Attempt { key: Key } cleanup Pending.finish(key, :in_doubt)

// Returns the entry that the key has on disk, or none if that can't be told yet. Each request for
// the key tries the same save, so none of them depends on another's task.
fn save(key: Key, entry: Entry) -> Entry? {
  if not memory.can_track_another_save(Pending.size()) or memory.is_nearly_used_up() { return none }
  Pending.begin(key, entry, database.state().entries.get(key))
  attempt = Attempt { key }
  outcome = Outcome.written(storage.remember(key, entry)) catch e {
    if e.had_no_effect() { :refused } else { :in_doubt }
  }

  attempt.cancel_cleanup()
  Pending.finish(key, outcome)
  if outcome is :written(saved) { saved } else { none }
}

// It has no way to wait, so the time can't go stale before the issuer gets it.
fn ask_issuer(count: Count, hint: Id?) -> Decision uses Batches, Clock {
  // **The clock.** The issuer is given the clock's time, just as it was read.
  claim before Batches.issue(now, _, _) { last Clock.now returned time and now == time }

  Batches.issue(Clock.now(), count, hint)
}
