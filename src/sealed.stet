// Reads private rows whoever owns them. Only `State.rules` and closing may call this file, and the
// claim in main.stet refuses any query that does.
import server/private_rows { Private }
import ./glasses { Code, Pour }
import ./state { State }
import ./tally { Placing }
import ./votes { Card }

fn unseal<T: Copy + Owned>(stored: Private<T>) -> T {
  stored.read(private_rows.read_as(stored.owner)) else panic("that's its owner")
}

pub fn pours(db: State, contest_id: Str) -> List<Pour> {
  db.pours.all().under(contest_id).values().map(unseal)
}

fn card(db: State, contest_id: Str, judge_id: Str) -> Card {
  rows = db.scores.all().under((contest_id, judge_id)).to_list()
  Map.of(rows, (((_, _, code), score)) => (Code(code), unseal(score)))
}

// Only the judges who are on the panel are counted.
pub fn count(db: State, contest_id: Str) -> List<Placing> {
  cards = db.judge_ids(contest_id).map(judge_id => card(db, contest_id, judge_id))
  tally.count(cards, pours(db, contest_id))
}
