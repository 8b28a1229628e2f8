// The store's table of keys, which can also find them by their ends.
import server/store
import ./keys { Entry, Key }

// Each key's latest entry, which may have lapsed.
pub type Table = store.Table<Key, Entry, store.InMemory, Indexes>

pub data Indexes { end: store.Index<Moment> }

pub Indexes is store.Indexes<Key, Entry> {
  fn add_keys(edit self, _key: Key, entry: Entry) { @end.add(entry.end) }
}

// The index counts them without visiting each one.
pub fn count_held(entries: Table, now: Moment) -> Size {
  entries.all_by(it => it.end).after(now).count()
}

// Up to `limit` of the keys that have lapsed, oldest first.
pub fn lapsed(entries: Table, now: Moment, limit: Size) -> List<Key> {
  entries.all_by(it => it.end).through(now).limit(limit).keys()
}
