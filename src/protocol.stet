// Reads requests and writes replies. Each is one line of text in one datagram, and begins with a
// tag that the caller chose. README.md lists them.
must not panic

import time { Timestamp }
import ./ids { Id, Parts }
import ./issuer { Batch, Cause, Count }
import ./keys { Key, Seconds }
import ./search { Bounds, Span }

part grammar

pub const max_request_size = 512
const max_tag_size = 64
const id_digits = 19

pub type Tag = Text where 1 <= it.size <= max_tag_size and it.bytes.all(byte => byte is '!'..='~')

pub type Command =
  | next(count: Count, hint: Id?)
  | once(key: Key, count: Count, hint: Id?)
  | find(Key)
  | renew(key: Key, seconds: Seconds)
  | decode(Id)
  | bounds(Span)

pub type Problem =
  | bad_request
  | bad_key
  | bad_count
  | bad_seconds
  | bad_id
  | bad_time
  | bad_span
  | conflict
  | full
  | exhausted
  | unavailable

// A request whose arguments are wrong still gets a reply, which says what's wrong with them.
pub data Request { tag: Tag, body: Body }
pub type Body = valid(Command) | invalid(Problem)

// No reply may begin with a request's verb. If one did, a forged datagram could set two servers
// answering each other forever.
type Verb = next | once | find | renew | decode | bounds

pub type Reply =
  | ids(Batch)
  | wait(Duration, Cause)
  | until(Moment)
  | parts(Parts)
  | range(Bounds)
  | empty
  | unknown
  | error(Problem)

// Returns none for a datagram that doesn't begin with a tag and a verb, which gets no reply.
pub fn parse(datagram: [u8]) -> Request? {
  // **Reading.** Every request is read as the grammar says, and nothing else is taken for one.
  claim (result is not none) == is_request(datagram)
  claim if result is some(request) {
    said = datagram.word_list()
    request.tag.bytes == said[0] and means(said[1], said[2..], request.body)
  }

  words = datagram.words().list()
  tag = try Tag.of(try (try words.get(0)).utf8())
  verb = try Verb.from_name(try (try words.get(1)).utf8())

  // A key is often made from a caller's own data, so it's told of a bad one in any encoding.
  if verb is not (:once | :find | :renew) and datagram.utf8() is none { return none }
  command = parse_command(verb, words[2..]) catch problem {
    return Request { tag, body: :invalid(problem) }
  }

  Request { tag, body: :valid(command) }
}

fn parse_command(verb: Verb, arguments: [[u8]]) -> Command {
  match (verb, arguments) {
    (:next, [count]) => :next(parse_count(count), none)
    (:next, [count, "after", hint]) => :next(parse_count(count), parse_id(hint))
    (:once, [key, count]) => :once(parse_key(key), parse_count(count), none)
    (:once, [key, count, "after", hint]) =>
      :once(parse_key(key), parse_count(count), parse_id(hint))
    (:find, [key]) => :find(parse_key(key))
    (:renew, [key, seconds]) => :renew(parse_key(key), parse_seconds(seconds))
    (:decode, [id]) => :decode(parse_id(id))
    (:bounds, [from, until]) => :bounds(parse_span(from, until))
    else => fail Problem.bad_request
  }
}

fn parse_key(word: [u8]) -> Key {
  text = word.utf8() else fail Problem.bad_key
  Key.of(text) else fail Problem.bad_key
}

fn parse_count(word: [u8]) -> Count {
  number = word.parse_digits(10) else fail Problem.bad_count
  Count.of(number) else fail Problem.bad_count
}

fn parse_seconds(word: [u8]) -> Seconds {
  number = word.parse_digits(10) else fail Problem.bad_seconds
  Seconds.of(number) else fail Problem.bad_seconds
}

fn parse_id(word: [u8]) -> Id {
  number = word.parse_digits(10) else fail Problem.bad_id
  Id.of(number) else fail Problem.bad_id
}

fn parse_span(start: [u8], end: [u8]) -> Span {
  from = parse_time(start)
  until = parse_time(end)
  if until < from { fail Problem.bad_span }
  Span { from: round_up(from), until: round_up(until) }
}

fn parse_time(word: [u8]) -> Timestamp {
  text = word.utf8() else fail Problem.bad_time
  Timestamp.parse(text) catch _ { fail Problem.bad_time }
}

// A Moment has no nanoseconds. Rounding down would take a time that's just after an identifier's
// and make them equal, which changes whether the span has it.
fn round_up(exact: Timestamp) -> Moment {
  (_, nanos) = exact.to_parts()
  if nanos % 1000 == 0 { exact.moment() } else { exact.moment() + 1us }
}

pub fn format(tag: Tag, reply: Reply) -> Text {
  // **Writing.** A reply is one line, with the tag and then the words that the grammar gives it.
  claim result.bytes == tag.bytes + " " + wording(reply) + "\n"

  body = match reply {
    :ids(batch) => "ids {format_id(batch.first)} {format_id(batch.last)}"
    :wait(delay, cause) => "wait {whole_ms(delay)} {cause.name}"
    :until(end) => "until {format_end(end)}"
    :parts(parts) => "parts {format_time(parts.tick)} {parts.server} {parts.counter}"
    :range(bounds) => "range {format_id(bounds.low)} {format_id(bounds.high)}"
    :empty => "empty"
    :unknown => "unknown"
    :error(problem) => "error {problem.name}"
  }

  "{tag} {body}\n"
}

// Identifiers all have the same width, so that they sort as text too.
fn format_id(id: Id) -> Text {
  claim result.size == 19 and id_in(result) == id

  id.zero_pad(id_digits)
}

fn format_time(tick: ids.Tick) -> Text {
  claim time.parse(result) is some(moment) and moment.micros() == (1_546_300_800_000 + tick) * 1000

  time.format(ids.start_of(tick))
}

// A key's end can be later than any identifier's time, so it may have no tick.
fn format_end(end: Moment) -> Text {
  claim result.size == 24
  claim if keys.is_on_calendar(end) {
    time.parse(result) is some(moment) and moment.micros() == end.ms() * 1000
  }

  time.format_ms(end)
}

// A wait is rounded up, or the caller would come back too soon.
fn whole_ms(delay: Duration) -> Int {
  claim 0 <= result * 1000 - delay.micros() < 1000

  delay.micros().ceil_div(1000)
}
