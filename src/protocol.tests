fn body_of(datagram: Str) -> Body? { parse(datagram)?.body }

expect parse("t-1 decode 42\r\n") == Request { tag: "t-1", body: :valid(:decode(42)) }
expect body_of("t decode 0000000000000000042") == :valid(:decode(42))
expect body_of("t decode 9223372036854775807") == :valid(:decode(Int.max_value()))

test "an identifier is digits alone, and fits in 63 bits" {
  id = each("9223372036854775808", "99999999999999999999999", "-1", "+1", "1.0", "0x1", "x")
  expect body_of("t decode {id}") == :invalid(:bad_id)
}

expect body_of("t next 1") == :valid(:next(1, none))
expect body_of("t next 4096 after 42") == :valid(:next(4096, 42))

test "a hint that can't be read is refused, and never ignored" {
  expect body_of("t next 1 after 9223372036854775808") == :invalid(:bad_id)
  expect body_of(each("t next 1 after", "t next 1 before 2", "t next 1 after 2 3"))
    == :invalid(:bad_request)
}

test "a count is from 1 to 4096" {
  expect body_of("t next {each("0", "4097", "-1", "99999999999999999999", "x")}")
    == :invalid(:bad_count)
}

expect body_of("t once App-1 003") == :valid(:once("App-1", 3, none))
expect body_of("t once after 1 after 0") == :valid(:once("after", 1, 0))
expect body_of("t find {"~".repeat(64)}") == :valid(:find("~".repeat(64)))

test "a key is up to 64 printable ASCII characters" {
  key = each("k".repeat(65), "é", "a\0", "a\u{7f}")
  expect body_of(each("t find {key}", "t once {key} 1", "t renew {key} 1")) == :invalid(:bad_key)
}

test "a key that isn't UTF-8 is a bad key, though other such datagrams aren't requests" {
  expect parse(concat(["t once m", [0xfc], "ller 1"]))?.body == :invalid(:bad_key)
  expect parse(concat(["t find m", [0xfc], "ller"]))?.body == :invalid(:bad_key)
  expect parse(concat(["t renew m", [0xfc], "ller 1"]))?.body == :invalid(:bad_key)
  expect parse(concat([each("t next ", "t decode ", "t bounds "), [0xfc]])) is none
}

test "a request's shape is judged first, and then its key, its count and its hint" {
  expect body_of(
    each("t once é", "t once é 0 after", "t once é 0 before x", "t find", "t find é é")
  ) == :invalid(:bad_request)
  expect body_of("t once é 0 after x") == :invalid(:bad_key)
  expect body_of("t once k 0 after x") == :invalid(:bad_count)
  expect body_of("t once k 1 after x") == :invalid(:bad_id)
}

expect body_of("t renew App-1 001") == :valid(:renew("App-1", 1))
expect body_of("t renew k 2592000") == :valid(:renew("k", 2_592_000))

test "a renewal's seconds are digits alone, for up to 30 days" {
  seconds = each("0", "2592001", "-1", "+1", "1.0", "60s", "99999999999999999999", "é")
  expect body_of("t renew k {seconds}") == :invalid(:bad_seconds)
  expect parse(concat(["t renew k ", [0xfc]]))?.body == :invalid(:bad_seconds)
}

test "a renewal's shape is judged first, and then its key" {
  expect body_of(each("t renew", "t renew é", "t renew é 0 0")) == :invalid(:bad_request)
  expect body_of("t renew é 0") == :invalid(:bad_key)
}

expect body_of("t bounds 1970-01-01T00:00:01Z 1970-01-01T02:00:02.5+02:00")
  == :valid(:bounds(Span { from: Moment.from_ms(1000), until: Moment.from_ms(2500) }))

test "a span has two full times, in order" {
  bad_time = each("2027-01-08", "2027-02-30T00:00:00Z", "2027-01-08T00:00:00", "5")
  expect body_of("t bounds {bad_time} 2028-01-01T00:00:00Z") == :invalid(:bad_time)
  expect body_of("t bounds 2026-01-01T00:00:00Z {bad_time}") == :invalid(:bad_time)
  expect body_of("t bounds 2028-01-01T00:00:00Z 2026-01-01T00:00:00Z") == :invalid(:bad_span)
}

expect body_of("t bounds 2026-01-01T00:00:00Z 9999-12-31T23:59:59-05:00") == :invalid(:bad_time)

expect body_of("t bounds 2026-01-01T00:00:00Z 2026-12-31T23:59:60Z")
  == body_of("t bounds 2026-01-01T00:00:00Z 2027-01-01T00:00:00Z")

test "a request needs the right number of arguments" {
  expect body_of(each("t decode", "t decode 1 2", "t next", "t next 1 2", "t bounds 1"))
    == :invalid(:bad_request)
}

test "a datagram without a tag and a verb isn't a request" {
  expect parse(each("", "t", "decode 1", "t DECODE 1", "t\0 decode 1", "é decode 1")) is none
  expect parse([0xff, ' ', 'd']) is none
}

expect parse("{"t".repeat(64)} decode 1") is not none
expect parse("{"t".repeat(65)} decode 1") is none

test "any count and identifier are read, with any spacing" (count: Count, id: Id) {
  gap = each(" ", "\t", " \r\n ")
  expect body_of("t{gap}next{gap}{count}") == :valid(:next(count, none))
  expect body_of("{gap}t next {count} after{gap}{id}") == :valid(:next(count, id))
  expect body_of("t decode {id.zero_pad(30)}{gap}") == :valid(:decode(id))
}

// Microseconds from 1970 to 2100.
type Micros = Int where 0 <= it <= 4_102_444_800_000_000

test "any two times are read as a span, unless it ends before it starts" (
  start: Micros,
  end: Micros,
) {
  span = Span { from: Moment.epoch() + 1us * start, until: Moment.epoch() + 1us * end }
  expected: Body = if start <= end { :valid(:bounds(span)) } else { :invalid(:bad_span) }
  expect body_of("t bounds {span.from} {span.until}") == expected
}

type Nanos = Int where 0 <= it < 1_000_000

test "a span that's split within a tick leaves that tick on the right side" (
  tick: ids.Tick,
  drawn: Nanos,
) {
  nanos = each(drawn, 0, 1, 999, 1000, 999_999)
  split = time.Timestamp.from_nanos(ids.start_of(tick).micros() * 1000 + nanos)
  (times, should_have_it) = each(
    ("0000-01-01T00:00:00Z {split}", nanos > 0),
    ("{split} 9999-12-31T23:59:59.999999999Z", nanos == 0),
  )
  expect body_of("t bounds {times}") is some(:valid(:bounds(span)))
    and (search.bounds(span) is some(found) and found.low <= ids.last_in(tick) <= found.high)
      == should_have_it
}

expect format("t", :ids(Batch { first: 9, last: 10 }))
  == "t ids 0000000000000000009 0000000000000000010\n"

// A wait is rounded up, or the caller would come back too soon.
expect format("t", :wait(1us, :server)) == "t wait 1 server\n"
expect format("t", :wait(2ms, :hint)) == "t wait 2 hint\n"

expect format("t", :wait(1us * 1_152_921_504_606_846_001, :hint))
  == "t wait 1152921504606847 hint\n"

test "a key's end is written as an identifier's time is" (tick: ids.Tick) {
  expect format("t", :until(ids.start_of(tick))) == "t until {format_time(tick)}\n"
}

// Callers match these words, so renaming a case would change the protocol.
expect Problem.all.map(problem => problem.name).join(" ")
  == "bad_request bad_key bad_count bad_seconds bad_id bad_time bad_span conflict full exhausted unavailable"

test "identifiers sort as text just as they do as numbers" (a: Id, b: Id) {
  expect (format_id(a) < format_id(b)) == (a < b)
}

test "a search from an identifier's decoded time finds it" (id: Id) {
  decoded = format("t", :parts(ids.unpack(id)))
  expect decoded.words().list()[..] is ["t", "parts", from, _, _]
    and body_of("t bounds {from} 2100-01-01T00:00:00Z") is some(:valid(:bounds(span)))
    and search.bounds(span)?.low == id - id % (1 << 22)
}

test "no reply can be taken for a request" (reply: Reply) {
  expect parse(format(each("t", "decode"), reply)) is none
}
