// What's proved of each request that src/service.stet answers, and then the terms that those claims
// use. Keep each term apart from the code that it restates, or one slip would change both.
part of service

// This only calls `respond`, so that these claims don't interrupt a request's path.
fn answer(socket: net.Socket, limits: Limits, datagram: Datagram) {
  // **Asking.** The issuer is asked at most once, with the request's own count and hint.
  claim before Batches.issue(_, count, hint) {
    protocol.parse(datagram.bytes)?.body is some(:valid(:next(size, floor) | :once(_, size, floor)))
      and count == size
      and hint == floor
      and not Batches.issue called
  }

  claim never uses Batches except [ask_issuer]

  // **Replies.** A reply has its request's tag, and is the answer to that request.
  claim before protocol.format(tag, sent) {
    protocol.parse(datagram.bytes) is some(asked)
      and tag == asked.tag
      and is_reply_to(asked.body, sent)
  }

  // **Saving.** Without a key, a reply only has a batch that the issuer chose for this request, and
  // only once the saved ceiling covers it.
  claim before protocol.format(_, sent) {
    if sent is :ids(batch) and key_in(datagram) is none {
      last Batches.issue returned decision
        and decision == :issued(batch)
        and storage.is_covered(batch.last)
    }
  }

  // With a key, it only has a batch that the store has saved under that key. The store may have
  // shown that to an earlier request, whose renewal is still to be settled.
  claim before protocol.format(_, sent) {
    if sent is :ids(batch) and key_in(datagram) is some(key) {
      storage.has_saved(key, batch)
        or (last Pending.save_for(key) returned save and save?.stored_batch == batch)
    }
  }

  claim before Pending.begin(key, _, in_store) {
    last saved_state.Database<storage.State>.state returned saved
      and in_store == saved.entries.row(key)
  }

  // **Renewals.** An end is only told once the store has saved it, with the batch that the key was
  // held with. It's no nearer than the key's old end, or than what was asked for.
  claim before protocol.format(_, sent) {
    if sent is :until(end) {
      protocol.parse(datagram.bytes)?.body is some(:valid(:renew(key, seconds)))
        and last look_up(key) returned (now, standing)
        and held_entry(now, standing) is some(held)
        and last storage.save_entry(key, _) returned saved
        and saved.batch == held.batch
        and saved.end == end
        and end >= held.end
        and end >= now.round_down(1ms) + 1s * seconds
    }
  }

  // **Keys.** Only a new key that there's room and memory for gets a batch from the issuer.
  claim never uses Pending except [look_up, has_room, keys_in_memory, reply_unknown, save]
  claim before Pending.has_room(now, max_keys, _, _) {
    max_keys == limits.max_keys and last look_up returned (time, _) and now == time
  }

  claim before Batches.issue {
    key_in(datagram) is none
      or (last look_up returned (_, :new)
        and last Pending.has_room returned true
        and last memory.fits_another_key returned true)
  }

  // What's saved for a key is the batch that was chosen for it, by this request or one that it
  // joined, or the one that it's held with.
  claim before storage.save_entry(key, entry) {
    is_own_entry(datagram, limits, key, entry) or is_renewal(datagram, key, entry)
  }

  claim before Pending.begin(key, entry, _) {
    is_own_entry(datagram, limits, key, entry) or is_renewal(datagram, key, entry)
  }

  // The ceiling is only raised for a batch, so a wild hint can't drag the next run ahead either.
  claim never uses saved_state.Database.change except [storage.save_ceiling, storage.save_entry]
  claim before storage.save_ceiling(id) {
    any Batches.issue returned :issued(batch) { id == batch.last }
  }

  // **Sending.** That reply goes to whoever asked. Each request gets one, and other datagrams none.
  claim before Udp.reply(_, receiver, bytes) {
    receiver == datagram.sender and last protocol.format returned line and bytes == line.bytes
  }

  claim Udp.reply.calls.size == if protocol.parse(datagram.bytes) is none { 0 } else { 1 }
  claim never uses Udp except [Udp.reply]

  // The store logs its own trouble, and a line for each request would bury that.
  claim never uses Log except [saved_state.Database.change]

  respond(socket, limits, datagram)
}

// ## The right reply to each request

// Whether `reply` is the one for a request, given what the issuer and the store have said to it.
spec fn is_reply_to(body: Body, reply: Reply) -> Bool {
  match body {
    :valid(:next(_, _)) =>
      last Batches.issue returned decision and is_reply_to_next(decision, reply)
    :valid(:once(key, count, hint)) =>
      last look_up(key) returned (_, standing) and is_reply_to_once(standing, count, hint, reply)
    :valid(:find(key)) => last look_up(key) returned (now, standing)
      and reply
        == if held_entry(now, standing) is some(entry) { :ids(entry.batch) } else { :unknown }
    :valid(:renew(key, _)) => last look_up(key) returned (now, standing)
      and if held_entry(now, standing) is some(held) {
        is_reply_to_renew(held, reply)
      } else {
        reply == :unknown
      }
    :valid(:decode(id)) => reply == :parts(ids.unpack(id))
    :valid(:bounds(span)) => match search.bounds(span) {
      some(bounds) => reply == :range(bounds)
      none => reply == :empty
    }
    :invalid(problem) => reply == :error(problem)
  }
}

// A batch that was chosen is only held back if its ceiling couldn't be saved. A `once` that gets no
// batch has the same reply.
spec fn is_reply_to_next(decision: Decision, reply: Reply) -> Bool {
  match decision {
    :issued(batch) =>
      reply == :ids(batch) or (reply == :error(:unavailable) and storage.could_not_save())
    :wait(delay, cause) => reply == :wait(delay, cause)
    :exhausted => reply == :error(:exhausted)
  }
}

// Whether `reply` is the one for a `once` whose key has that standing.
spec fn is_reply_to_once(standing: Standing, count: Count, hint: Id?, reply: Reply) -> Bool {
  match standing {
    :saved(entry) => is_reply_to_held_once(entry, count, hint, reply)
    :saving(_) | :renewing(_) => is_reply_to_saving_once(count, hint, reply)
    :ending => reply == :error(:unavailable)
    :new => (last Pending.has_room returned false and reply == :error(:full))
      or (last memory.fits_another_key returned false and reply == :error(:unavailable))
      or (last Batches.issue returned decision
        and if decision is :issued(_) {
          is_reply_to_saving_once(count, hint, reply)
        } else {
          is_reply_to_next(decision, reply)
        })
  }
}

// The same, for a `once` that waits for its key to be saved.
spec fn is_reply_to_saving_once(count: Count, hint: Id?, reply: Reply) -> Bool {
  (last storage.remember returned entry and is_reply_to_held_once(entry, count, hint, reply))
    or (reply == :error(:unavailable) and could_not_save_key())
}

// The same, for a `once` whose key is held with that entry.
spec fn is_reply_to_held_once(entry: Entry, count: Count, hint: Id?, reply: Reply) -> Bool {
  if entry.batch.last - entry.batch.first + 1 == count and entry.hint == hint {
    reply == :ids(entry.batch)
  } else {
    reply == :error(:conflict)
  }
}

// Whether `reply` is the one for a renewal of a key that had that entry.
spec fn is_reply_to_renew(held: Entry, reply: Reply) -> Bool {
  (last storage.remember returned saved
      and reply == if saved.batch == held.batch { :until(saved.end) } else { :unknown })
    or (reply == :error(:unavailable) and could_not_save_key())
}

// What `find` and `renew` go by.
spec fn held_entry(now: Moment, standing: Standing) -> Entry? {
  match standing {
    :saved(entry) | :renewing(entry) if now < entry.end => entry
    else => none
  }
}

spec fn could_not_save_key() -> Bool {
  storage.could_not_save()
    or last memory.can_track_another_save returned false
    or last memory.is_nearly_used_up returned true
}

// ## What a request may save

// The key that a datagram names, if it's a valid request that has one.
spec fn key_in(datagram: Datagram) -> Key? {
  if protocol.parse(datagram.bytes)?.body
      is some(:valid(:once(key, _, _) | :find(key) | :renew(key, _))) {
    key
  } else {
    none
  }
}

// Whether an entry is the one that a `once` has joined, or is made from its own new batch.
spec fn is_own_entry(datagram: Datagram, limits: Limits, key: Key, entry: Entry) -> Bool {
  protocol.parse(datagram.bytes)?.body is some(:valid(:once(named, _, hint)))
    and key == named
    and ((last look_up(key) returned (_, standing)
        and (standing == :saving(entry) or standing == :renewing(entry)))
      or (last Batches.issue returned decision
        and decision == :issued(entry.batch)
        and entry.hint == hint
        and entry.end == ids.time_of(entry.batch.first) + limits.keep))
}

// Whether an entry is the one that a `renew` found held, with only its end changed.
spec fn is_renewal(datagram: Datagram, key: Key, entry: Entry) -> Bool {
  protocol.parse(datagram.bytes)?.body is some(:valid(:renew(named, seconds)))
    and key == named
    and last look_up(key) returned (now, standing)
    and held_entry(now, standing) is some(held)
    and entry == held.renewed(now, seconds)
}
