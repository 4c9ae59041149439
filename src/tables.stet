// Working on one contest's rows in a single table.
//
// A helper that edits rows takes just its own table, and not the State. The prover then knows that
// every other table is as it was, with no claim or invariant to say so.
import server/private_rows { Private }
import server/store
import ../share/names { Name }
import ./glasses { Pour }
import ./state { Oil, OilIndexes, OilKey, Seat, SeatKey }

pub type Names = store.Table<Text, Name>
pub type Oils = store.Table<OilKey, Oil, store.InMemory, OilIndexes>
pub type Pours = store.Table<OilKey, Private<Pour>>
pub type Seats = store.Table<SeatKey, Seat>

// `rows` has one for each of `ids`. This panics if the contest already has a row with one of them.
pub fn insert_all<V: Copy + Owned, By: store.Indexes<(Text, Text), V>>(
  edit saved: store.Table<(Text, Text), V, store.InMemory, By>,
  contest_id: Text,
  ids: [Text],
  rows: [V],
) {
  claim saved.has_same_origin(old saved)
  claim every i, id in ids { identical(saved.row((contest_id, id)), some(rows[i])) }
  claim every key: (Text, Text) {
    (key.0 == contest_id and ids.has(key.1)) or identical(saved.row(key), (old saved).row(key))
  }

  for done, id in ids {
    invariant saved.has_same_origin(old saved)
    invariant every i in 0..done { identical(saved.row((contest_id, ids[i])), some(rows[i])) }
    invariant every key: (Text, Text) {
      (key.0 == contest_id and ids.has(key.1)) or identical(saved.row(key), (old saved).row(key))
    }

    saved.insert((contest_id, id), rows[done])
  }
}

// ## For the claims

pub spec fn has_none_under<V: Copy + Owned, By: store.Indexes<(Text, Text), V>>(
  saved: store.Table<(Text, Text), V, store.InMemory, By>,
  contest_id: Str,
) -> Bool {
  every key: (Text, Text) { key.0 != contest_id or saved.row(key) is none }
}

pub spec fn differs_only_under<V: Copy + Owned, By: store.Indexes<(Text, Text), V>>(
  after: store.Table<(Text, Text), V, store.InMemory, By>,
  before: store.Table<(Text, Text), V, store.InMemory, By>,
  contest_id: Str,
) -> Bool {
  every key: (Text, Text) {
    key.0 == contest_id or identical(after.row(key), before.row(key))
  }
}
