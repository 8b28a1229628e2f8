// Generated histories of keys.
import sim
import tasks
import server/scenarios { kill, power_loss, set_disk_fault, start, wait }
import ../ids
import ../issuer { Batch }
import ./helpers {
  are_in_order, ask, ask_at, batch_in, get_batch, half_past_nine, server_time, set_clock,
  with_server,
}

with scenarios

// ## Against a model

type KeyNumber = Int where 0 <= it <= 2
type SmallCount = Int where 1 <= it <= 2
type Seconds = Int where -4 <= it <= 4
type Renewal = Int where 1 <= it <= 6

type KeyEvent =
  | once(KeyNumber, SmallCount)
  | find(KeyNumber)
  | renew(KeyNumber, Renewal)
  | next
  | jump(Seconds)
  | crash
  | lose_power

type KeyHistory = List<KeyEvent> where it.size <= 24

// Once the clock has reached a key's end, the server is free to forget it.
data Told { batch: Batch, end: Moment, has_lapsed: Bool = false }

// README.md's rules for keys, as a caller who has seen every reply could check them.
data KeyModel { told: Map<Int, Told> = Map(), issued: List<Batch> = [] }

fn KeyModel.note_clock(edit self) {
  for _, edit told in @told {
    told.has_lapsed = told.has_lapsed or server_time() >= told.end
  }
}

fn KeyModel.check(edit self, now: Moment, key: Int, count: Int?, reply: Str) {
  batch = batch_in(reply)
  if @told.get(key) is some(told) and now < told.end {
    is_same = count is none or count == told.batch.last - told.batch.first + 1
    if (if is_same { batch == told.batch } else { reply == "error conflict" }) { return }
    expect told.has_lapsed
  }

  size = count else {
    expect reply == "unknown"
    return
  }

  if reply == "error full" {
    expect @told.count((other, told) => other != key and now < told.end) >= 2
    return
  }

  expect @told.count((_, told) => now < told.end and not told.has_lapsed) < 2
  fresh = batch else panic("not a batch: {reply}")
  expect fresh.last - fresh.first + 1 == size
  @told[key] = Told { batch: fresh, end: ids.time_of(fresh.first) + 3s }
  @issued.push(fresh)
}

fn KeyModel.check_renewal(edit self, now: Moment, key: Int, seconds: Int, reply: Str) {
  if edit @told.get(key) is some(told) and now < told.end {
    if told.has_lapsed and reply == "unknown" { return }
    told.end = max(told.end, now + 1s * seconds)
    told.has_lapsed = false
    expect reply == "until {told.end}"
  } else {
    expect reply == "unknown"
  }
}

test "keys follow their rules through any requests, jumps and crashes" (history: KeyHistory) {
  set_time_limit(120s)
  with_server("--keep 3s --max-keys 2 --max-ahead 1h", () => {
    var model = KeyModel {}, elapsed = 0s
    for event in history {
      now = half_past_nine + elapsed
      match event {
        :once(key, count) => model.check(now, key, count, ask_at(elapsed, "once k{key} {count}"))
        :find(key) => model.check(now, key, none, ask_at(elapsed, "find k{key}"))
        :renew(key, seconds) =>
          model.check_renewal(now, key, seconds, ask_at(elapsed, "renew k{key} {seconds}"))
        :next => model.issued.push(get_batch())
        :jump(seconds) => {
          elapsed += 1s * seconds
          set_clock(elapsed)
          wait(1s)
        }
        :crash | :lose_power => {
          if event is :crash { kill() } else { power_loss() }
          start([])
        }
      }

      model.note_clock()
    }

    expect are_in_order(model.issued)
  })
}

// ## One key on a bad disk

table Health | fault: scenarios.DiskFault {
  sound      | :ok
  full       | :full
  failing    | :error
  slow       | :slow(2s)
  hanging    | :slow(7s)
}

table Ask       | request: Str {
  once          | "once a 1"
  renew_briefly | "renew a 1"
  renew         | "renew a 600"
  other_key     | "once b 1"
}

type Tenths = Int where 1 <= it <= 25

// After a pause, the disk changes, and a request is sent without waiting for earlier ones.
data Step { pause: Tenths, disk: Health, ask: Ask }
type Steps = List<Step> where it.size <= 6

data Exchange { request: Text, sent: Moment, answered: Moment, reply: Text }

fn exchange(caller: Str, request: Str) -> Exchange {
  sent = server_time()
  reply = ask(request, caller)
  Exchange { request, sent, answered: server_time(), reply }
}

test "whatever the disk does, once a held key is called unknown, its batch never comes back" (
  steps: Steps,
) {
  set_time_limit(120s)
  first = Step { pause: 10, disk: each(Health.all), ask: each(Ask.renew_briefly, :renew) }
  all_steps = [first].list() + steps
  with_server("--keep 2s", () => {
    given = exchange("ann", "once a 1")
    requests = tasks.map_index(all_steps.size, i => {
      step = all_steps[i]
      wait(100ms * all_steps[..i + 1].sum(earlier => earlier.pause))
      set_disk_fault(step.disk.fault, optional: true)
      (asked, found) = tasks.all(
        () => exchange("caller-{i}", step.ask.request),
        () => List.filled_by(4, _ => exchange("watcher-{i}", "find a")),
      )

      found + [asked]
    })

    var history = [given].list() + requests.flat_map(exchanges => copy exchanges)
    set_disk_fault(:ok)
    history.push(exchange("ann", "find a"))
    if Sim.below(2) == 0 {
      power_loss()
      start([])
    }

    for request in ["once c 1", "find a", "once a 1", "find a"] {
      history.push(exchange("bo", request))
    }

    history.retain(asked => asked.request.words().has("a"))
    for told in history.filter(told => told.reply.starts_with("ids ")) {
      for gone in history.filter(gone => gone.reply == "unknown" and gone.sent >= told.answered) {
        expect not history.any(later => later.sent >= gone.answered and later.reply == told.reply)
      }
    }
  })
}
