// Checks a ranking against the saved rows, for `State.rules`. It doesn't trust sealed.stet to have
// gathered the right cards and pours, but looks each one up by its key.
import ./glasses { Code, Pour }
import ./sealed { opened }
import ./state { SeatKey, State }
import ./tally { Placing }
import ./votes { Card }

// `tally.count` has its own proof, so what's left to check is what it was given.
pub fn is_the_count(db: State, contest_id: Str, ranking: [Placing]) -> Bool {
  // So what closing saves always passes. A slip in sealed.stet would make this false.
  claim result == (ranking == sealed.count(db, contest_id))

  (cards, pours) = (sealed.cards(db, contest_id), sealed.pours(db, contest_id))
  are_the_pours(db, contest_id, pours)
    and are_the_cards(db, contest_id, cards, pours)
    and ranking == tally.count(cards, pours)
}

// Each seated judge owns a row with the votes that their card has in the count.
pub fn has_counted_votes(db: State, contest_id: Str) -> Bool {
  claim if sealed.panel_votes(db, contest_id) returns counted {
    result == every i, seat in db.seats.keys_in(:under(contest_id)) {
      db.counted_votes.row(seat)?.owner == seat.1
        and opened(db.counted_votes.row(seat)) == counted[i]
    }
  }

  (cards, pours) = (sealed.cards(db, contest_id), sealed.pours(db, contest_id))
  for i, seat in db.seats.keys_in(:under(contest_id)) {
    saved = db.counted_votes.get(seat)
    if saved?.owner != seat.1 or opened(saved) != votes.earned(cards[i], pours) { return false }
  }

  true
}

// Each of the contest's pours is there once, and no other.
fn are_the_pours(db: State, contest_id: Str, pours: [Pour]) -> Bool {
  keys = db.pours.keys_in(:under(contest_id))
  if pours.size != keys.size { return false }
  for i, key in keys {
    if opened(db.pours.get(key)) != pours[i] { return false }
  }

  true
}

// There's a card for each seated judge, and for nobody else.
fn are_the_cards(db: State, contest_id: Str, cards: [Card], pours: [Pour]) -> Bool {
  seats = db.seats.keys_in(:under(contest_id))
  if cards.size != seats.size { return false }
  for i, seat in seats {
    if not is_card_of(db, seat, cards[i], pours) { return false }
  }

  true
}

fn is_card_of(db: State, seat: SeatKey, card: Card, pours: [Pour]) -> Bool {
  claim if every code: Code {
    card.get(code) == opened(db.scores.row((seat.0, seat.1, code)))
  } {
    result
  }

  codes = pours.flat_map(pour => pour.codes())
  codes.all(code => card.get(code) == opened(db.scores.get((seat.0, seat.1, code))))
}
