import server/store
import ./ids
import ./key_save { Standing }
import ./keys { entry_at }

fn at(tick: ids.Tick) -> Moment { ids.start_of(tick) }

fn Saves.standing(self, now: Moment, key: Key, in_store: Entry?) -> Standing {
  key_save.standing(now, in_store, @save_for(key))
}

test "a key that isn't being saved is held until its end" {
  expect Saves().standing(at(100), "a", none) == :new
  expect Saves().standing(at(110) - 1us, "a", entry_at(100)) == :saved(entry_at(100))
  expect Saves().standing(at(110), "a", entry_at(100)) == :new
}

test "an entry is shared until its last request finishes, even once it has lapsed" {
  var saves = Saves()
  entry = entry_at(100)
  for _ in 0..2 { saves.begin("a", entry, none) }
  expect saves.standing(at(each(100, 200)), "a", none) == :saving(entry)
  expect saves.standing(at(100), "b", none) == :new
  saves.finish("a", :written(entry))
  expect saves.standing(at(200), "a", entry) == :saved(entry)
  saves.finish("a", each(Outcome.written(entry), :refused, :in_doubt))
  expect saves.standing(at(200), "a", entry) == :new and saves.by_key.is_empty()
}

test "an entry is only dropped unsaved if the store refused it every time" {
  var saves = Saves()
  outcomes = [each(Outcome.refused, :in_doubt), each(Outcome.refused, :in_doubt)]
  for _ in outcomes { saves.begin("a", entry_at(100), none) }
  for outcome in outcomes { saves.finish("a", outcome) }
  expected: Standing = if outcomes.has(:in_doubt) { :saving(entry_at(100)) } else { :new }
  expect saves.standing(at(100), "a", none) == expected
  expect saves.standing(at(110), "a", none) == :new
}

test "an entry that's in doubt hides the one before it from a clock that's set back" {
  var saves = Saves()
  saves.begin("a", entry_at(200), none)
  saves.finish("a", :in_doubt)
  expect saves.standing(at(100), "a", entry_at(100)) == :saving(entry_at(200))
}

test "a key counts once toward the limit, from when its save begins until its end" {
  var saves = Saves(), in_store: key_table.Table = store.Table()
  saves.begin("a", entry_at(100), none)
  for edits in 0..3 {
    if edits == 1 { in_store.put("a", entry_at(100)) }
    if edits == 2 {
      saves.finish("a", each(Outcome.written(entry_at(100)), :in_doubt))
    }

    expect not saves.has_room(at(110) - 1us, 1, in_store, edits)
    expect saves.has_room(at(110) - 1us, 2, in_store, edits)
    expect saves.has_room(at(110), 1, in_store, edits)
  }
}

test "a doubt is only settled by a change that began after it" {
  var saves = Saves()
  for key in ["a", "b"] { saves.begin(key, entry_at(100), none) }
  expect saves.unsettled() is none
  saves.finish("a", :in_doubt)
  too_early = saves.unsettled() else panic("a is in doubt")
  saves.begin("a", entry_at(100), none)
  saves.finish("a", :in_doubt)
  saves.settle(too_early)
  expect saves.standing(at(100), "a", none) == :saving(entry_at(100))

  saves.settle(saves.unsettled() else panic("a is still in doubt"))
  expect saves.standing(at(100), "a", none) == :new and saves.unsettled() is none
  expect saves.standing(at(100), "b", none) == :saving(entry_at(100))
}

// ## Renewals

fn renewed_until(tick: ids.Tick) -> Entry { Entry { ..entry_at(100), end: at(tick) } }

test "a key that's being renewed is answered from the store until its old end, and outlives it" {
  var saves = Saves()
  saves.begin("a", renewed_until(200), entry_at(100))
  if each(false, true) { saves.finish("a", :in_doubt) }
  expect saves.standing(at(110) - 1us, "a", entry_at(100)) == :saved(entry_at(100))
  expect saves.standing(at(110), "a", entry_at(100)) == :renewing(renewed_until(200))
  expect saves.standing(at(110), "a", renewed_until(200)) == :saved(renewed_until(200))
  expect saves.standing(at(110), "a", none) == :renewing(renewed_until(200))
}

test "a batch that's called unknown after its end isn't shared again, but the key's next one is" {
  var saves = Saves()
  saves.begin("a", renewed_until(200), entry_at(100))
  saves.note_unknown_reply(at(200), "a")
  expect saves.standing(at(200), "a", each(none, entry_at(100), renewed_until(200))) == :ending
  saves.finish("a", :in_doubt)
  expect saves.standing(at(200), "a", none) == :new

  saves.begin("a", entry_at(200), none)
  saves.note_unknown_reply(at(200), "a")
  expect saves.standing(at(each(200, 300)), "a", none) == :saving(entry_at(200))
}

test "a renewal that the store refused doesn't keep its key" {
  var saves = Saves()
  saves.begin("a", renewed_until(200), entry_at(100))
  saves.finish("a", :refused)
  expect saves.standing(at(110), "a", entry_at(100)) == :new
}

test "of renewals that overlap, the latest end is kept track of until it's saved" {
  var saves = Saves()
  for end in each([200, 300], [300, 200]) { saves.begin("a", renewed_until(end), entry_at(100)) }
  saves.finish("a", :written(renewed_until(200)))
  if each(false, true) { saves.finish("a", :in_doubt) }
  expect saves.standing(at(200), "a", renewed_until(200)) == :renewing(renewed_until(300))
}

test "a renewal can be in doubt though it overlapped a save that has finished" {
  var saves = Saves()
  for _ in 0..2 { saves.begin("a", entry_at(100), none) }
  saves.finish("a", :written(entry_at(100)))
  saves.begin("a", renewed_until(200), entry_at(100))
  for outcome in [Outcome.written(entry_at(100)), :in_doubt] { saves.finish("a", outcome) }
  expect saves.standing(at(110), "a", entry_at(100)) == :renewing(renewed_until(200))
  expect saves.unsettled() is not none
}

test "a key that's being renewed counts once, whichever of its ends the store has" {
  var saves = Saves(), in_store: key_table.Table = store.Table()
  in_store.put("a", entry_at(100))
  expect saves.has_room(at(100), 2, in_store, 110)
  for end in [200, 300] { saves.begin("a", renewed_until(end), entry_at(100)) }
  for end in [110, 200, 300] {
    in_store.put("a", renewed_until(end))
    for tick in [109, 110, 199, 200, 299] {
      expect not saves.has_room(at(tick), 1, in_store, end)
        and saves.has_room(at(tick), 2, in_store, end)
    }

    expect saves.has_room(at(300), 1, in_store, end)
  }
}
