// What proofs need to know about the store's walks over keys that begin with a date.
import time { Date }
import server/store { Order }
import ./state { Entry, EntryKey }

// A walk from a date skips just the earlier nights, and one under a date has just that night.
pub proof fn go_by_night(date: Date) {
  claim every key: EntryKey { is_placed_by_night(key, date) } by { one_goes_by_night(key, date) }
}

proof fn one_goes_by_night(key: EntryKey, date: Date) { claim is_placed_by_night(key, date) }

pub spec fn is_placed_by_night(key: EntryKey, date: Date) -> Bool {
  is_skipped(key, date) == (key.0 < date) and is_under(key, date) == (key.0 == date)
}

pub spec fn is_skipped(key: EntryKey, start: store.Prefix<EntryKey>) -> Bool { start.follows(key) }

pub spec fn is_under(key: EntryKey, prefix: store.Prefix<EntryKey>) -> Bool { prefix.covers(key) }

// Whether each key that an index finds reads back as itself, so that the walk can be narrowed to a
// date. The prover shows this for other types of key, but not for one with a Date. So the claims
// about such walks have it as a condition, and it's tested.
pub spec fn read_back() -> Bool {
  every key: EntryKey { as_read<store.ByIndex<EntryKey>>(key) == key }
}

pub spec fn as_read<O: Order<EntryKey, Entry, store.InMemory>>(key: EntryKey) -> O.Key? {
  O.as_bound(key)
}

pub proof fn one_reads_back(key: EntryKey) {
  tested claim as_read<store.ByIndex<EntryKey>>(key) == key
}
