// README.md's protocol, restated for the claims on `parse` and `format`. It spells out its own
// words and limits, so that a slip in the code's doesn't change both.
part of protocol

spec fn is_request(datagram: [u8]) -> Bool {
  datagram.word_list() is [tag, verb, ..]
    and is_name(tag)
    and (verb == "once"
      or verb == "find"
      or verb == "renew"
      or (is_utf8(datagram) and (verb == "next" or verb == "decode" or verb == "bounds")))
}

// Whether a word would do as a tag or a key.
spec fn is_name(word: [u8]) -> Bool {
  1 <= word.size <= 64 and every byte in word { '!' <= byte <= '~' }
}

// Whether a verb and its arguments mean `body`.
spec fn means(verb: [u8], arguments: [List<u8>], body: Body) -> Bool {
  if verb == "next" and arguments is [count] {
    body == match count_in(count) {
      some(size) => :valid(:next(size, none))
      none => :invalid(:bad_count)
    }
  } else if verb == "next" and arguments is [count, keyword, hint] and keyword == "after" {
    body == match (count_in(count), id_in(hint)) {
      (some(size), some(id)) => :valid(:next(size, id))
      (none, _) => :invalid(:bad_count)
      (_, none) => :invalid(:bad_id)
    }
  } else if verb == "once" and arguments is [key, count] {
    match (is_name(key), count_in(count)) {
      (false, _) => body == :invalid(:bad_key)
      (_, none) => body == :invalid(:bad_count)
      (_, some(size)) => is_once(body, key, size, none)
    }
  } else if verb == "once" and arguments is [key, count, keyword, hint] and keyword == "after" {
    match (is_name(key), count_in(count), id_in(hint)) {
      (false, _, _) => body == :invalid(:bad_key)
      (_, none, _) => body == :invalid(:bad_count)
      (_, _, none) => body == :invalid(:bad_id)
      (_, some(size), some(id)) => is_once(body, key, size, id)
    }
  } else if verb == "find" and arguments is [key] {
    if is_name(key) {
      body is :valid(:find(named)) and named.bytes == key
    } else {
      body == :invalid(:bad_key)
    }
  } else if verb == "renew" and arguments is [key, seconds] {
    match (is_name(key), seconds_in(seconds)) {
      (false, _) => body == :invalid(:bad_key)
      (_, none) => body == :invalid(:bad_seconds)
      (_, some(number)) =>
        body is :valid(:renew(named, asked)) and named.bytes == key and asked == number
    }
  } else if verb == "decode" and arguments is [word] {
    body == if id_in(word) is some(id) { :valid(:decode(id)) } else { :invalid(:bad_id) }
  } else if verb == "bounds" and arguments is [start, end] {
    match (nanos_in(start), nanos_in(end)) {
      (some(from), some(until)) if from <= until =>
        body is :valid(:bounds(span)) and has_same_ids(span, from, until)
      (some(_), some(_)) => body == :invalid(:bad_span)
      else => body == :invalid(:bad_time)
    }
  } else {
    body == :invalid(:bad_request)
  }
}

spec fn is_once(body: Body, key: [u8], count: Count, hint: Id?) -> Bool {
  body is :valid(:once(named, size, floor))
    and named.bytes == key
    and size == count
    and floor == hint
}

spec fn count_in(word: [u8]) -> Count? {
  if word.parse_digits(10) is some(number) and 1 <= number <= 4096 { number } else { none }
}

spec fn seconds_in(word: [u8]) -> Int? {
  if word.parse_digits(10) is some(number) and 1 <= number <= 30 * 24 * 3600 {
    number
  } else {
    none
  }
}

spec fn id_in(word: [u8]) -> Id? {
  if word.parse_digits(10) is some(number) and 0 <= number < (1 << 63) { number } else { none }
}

// A time as the caller wrote it, in nanoseconds since 1970.
spec fn nanos_in(word: [u8]) -> i128? {
  if is_utf8(word)
      and time.is_valid_timestamp(word)
      and time.parsed_timestamp(word) is some((seconds, nanos, _)) {
    i128(seconds) * 1_000_000_000 + nanos
  } else {
    none
  }
}

// Whether a span has just the identifiers that are between two such times.
spec fn has_same_ids(span: Span, from: i128, until: i128) -> Bool {
  every id: Id {
    (span.from <= ids.time_of(id) < span.until) == (from <= ids.time_of(id).micros() * 1000 < until)
  }
}

// What follows a reply's tag. The helpers that it shares with `format` have claims of their own.
spec fn wording(reply: Reply) -> [u8] {
  match reply {
    :ids(batch) => "ids ".bytes + format_id(batch.first).bytes + " " + format_id(batch.last).bytes
    :wait(delay, :server) => "wait ".bytes + signed_decimal(whole_ms(delay)) + " server"
    :wait(delay, :hint) => "wait ".bytes + signed_decimal(whole_ms(delay)) + " hint"
    :until(end) => "until ".bytes + format_end(end).bytes
    :parts(Parts { tick, server, counter }) =>
      "parts ".bytes + format_time(tick).bytes + " " + decimal(server) + " " + decimal(counter)
    :range(Bounds { low, high }) =>
      "range ".bytes + format_id(low).bytes + " " + format_id(high).bytes
    :empty => "empty"
    :unknown => "unknown"
    :error(problem) => "error ".bytes + problem.name.bytes
  }
}
