// Reads private rows whoever owns them. Only `State.rules` and closing may call this file, and the
// claim in main.stet refuses any query that does.
import server/private_rows { Private }
import server/store
import ./feedback { Noticed }
import ./glasses { Code, Pour }
import ./state { MarkKey, SeatKey, State }
import ./tally { Placing }

fn unseal<T: Copy + Owned>(stored: Private<T>) -> T {
  stored.read(private_rows.read_as(stored.owner)) else panic("that's its owner")
}

pub fn pours(db: State, contest_id: Str) -> List<Pour> {
  db.pours.all().under(contest_id).values().map(unseal)
}

// One judge's scores, or their flavors, by glass.
fn by_glass<T: Copy + Owned>(
  marks: store.Table<MarkKey, Private<T>>,
  seat: SeatKey,
) -> Map<Code, T> {
  Map.of(marks.all().under(seat).to_list(), (((_, _, code), mark)) => (Code(code), unseal(mark)))
}

// Only the judges who are on the panel are counted, here and in the feedback.
pub fn count(db: State, contest_id: Str) -> List<Placing> {
  cards = db.seats.all().under(contest_id).keys().map(seat => by_glass(db.scores, seat))
  tally.count(cards, pours(db, contest_id))
}

pub fn feedback_by_oil(db: State, contest_id: Str) -> Map<Text, List<Noticed>> {
  panel = db.seats.all().under(contest_id).keys().map(seat => by_glass(db.flavors, seat))
  Map.of(pours(db, contest_id), pour => (pour.oil_id, feedback.on_oil(panel, pour)))
}
