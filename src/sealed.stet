// Reads private rows whoever owns them. Only `State.rules`, closing and claims may call this file,
// and the claim in main.stet refuses any query that does.
import server/private_rows { Private }
import server/store
import ../share/scale { Votes }
import ./by_hand
import ./feedback { Noticed }
import ./glasses { Code, Pour }
import ./state { MarkKey, SeatKey, State }
import ./tally { Placing }
import ./votes { Card }

fn unseal<T: Copy + Owned>(stored: Private<T>) -> T {
  stored.read(private_rows.read_as(stored.owner)) else panic("that's its owner")
}

// What's in a row, if there is one.
pub fn opened<T: Copy + Owned>(row: Private<T>?) -> T? { unseal(try row) }

pub fn pours(db: State, contest_id: Str) -> List<Pour> {
  spec all_keys = db.pours.keys_in(:under(contest_id))
  claim result.size == all_keys.size
  claim every i, key in all_keys { opened(db.pours.row(key)) == result[i] }

  keys = db.pours.keys_in(:under(contest_id))
  keys.map(key => opened(db.pours.get(key)) else panic("each key has a row"))
}

// One judge's scores, or their flavors, by glass.
fn by_glass<T: Copy + Owned>(
  marks: store.Table<MarkKey, Private<T>>,
  seat: SeatKey,
) -> Map<Code, T> {
  claim every code: Code {
    identical(result.get(code), opened(marks.row((seat.0, seat.1, code))))
  }

  var found = Map<Code, T>()
  for code in 100..=999 {
    invariant every other: Code {
      identical(
        found.get(other),
        if other < code { opened(marks.row((seat.0, seat.1, other))) } else { none },
      )
    }

    if opened(marks.get((seat.0, seat.1, code))) is some(mark) { found[code] = mark }
  }

  found
}

// Only the judges who are on the panel are counted, here and in the feedback.
pub fn cards(db: State, contest_id: Str) -> List<Card> {
  spec seats = db.seats.keys_in(:under(contest_id))
  claim result.size == seats.size
  claim every i, seat in seats {
    every code: Code {
      result[i].get(code) == opened(db.scores.row((seat.0, seat.1, code)))
    }
  }

  db.seats.keys_in(:under(contest_id)).map(seat => by_glass(db.scores, seat))
}

pub fn count(db: State, contest_id: Str) -> List<Placing> {
  tally.count(cards(db, contest_id), pours(db, contest_id))
}

// Each seated judge's votes, in the order of their seats.
pub fn panel_votes(db: State, contest_id: Str) -> List<Votes> {
  claim result.size == cards(db, contest_id).size
  claim every i, card in cards(db, contest_id) {
    result[i] == by_hand.votes_for(card, pours(db, contest_id))
  }

  poured = pours(db, contest_id)
  cards(db, contest_id).map(card => votes.earned(card, poured))
}

pub fn feedback_by_oil(db: State, contest_id: Str) -> Map<Text, List<Noticed>> {
  panel = db.seats.keys_in(:under(contest_id)).map(seat => by_glass(db.flavors, seat))
  Map.of(pours(db, contest_id), pour => (pour.oil_id, feedback.on_oil(panel, pour)))
}
