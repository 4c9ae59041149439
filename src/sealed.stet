// Reads private rows whoever owns them. Only `State.rules` may call this file, and the claim in
// main.stet refuses any query that does.
import server/private_rows { Private }
import ./glasses { Pour }
import ./state { State }

fn unseal<T: Copy + Owned>(stored: Private<T>) -> T {
  stored.read(private_rows.read_as(stored.owner)) else panic("that's its owner")
}

pub fn pours(db: State, contest_id: Str) -> List<Pour> {
  db.pours.all().under(contest_id).values().map(unseal)
}
