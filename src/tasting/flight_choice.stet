// How the steward chooses between one sitting and flights, and how the flights are drawn and saved.
part of tasting

// With no limit, there's one sitting.
pub data Serving { limit: FlightLimit? }

export mutation choose_flights(
  _user: User,
  contest_id: Text,
  change: Edit<Serving>,
) -> After<FlightChoice, Serving> {
  After(FlightChoice { contest_id, change, seed: lots.new_seed() })
}

data FlightChoice { contest_id: Text, change: Edit<Serving>, seed: Seed }

FlightChoice is backend.Change {
  fn save(self, user: User, edit db: State, edit _tx: Tx) -> Serving {
    _ = access.while_preparing(db, user, @contest_id)
    saved = Serving { limit: access.all_flights(db, user, @contest_id)?.limit }
    chosen = @change.over(saved)
    if chosen == saved { return saved }

    if chosen.limit is some(limit) {
      var drawing = Lots(@seed)
      draw_flights(user, edit db, @contest_id, limit, edit drawing)
    } else {
      db.flights.remove(@contest_id)
    }

    chosen
  }
}

// This is the only place where flights are drawn and saved.
pub fn draw_flights(
  user: User,
  edit db: State,
  contest_id: Str,
  limit: FlightLimit,
  edit drawing: Lots,
) {
  db.flights.put(contest_id, flights.draw(access.pours(db, user, contest_id), limit, edit drawing))
}

// Call this after adding or removing a glass. The limit stays, and one sitting needs no draw.
pub fn draw_again(user: User, edit db: State, contest_id: Str, edit drawing: Lots) {
  limit = access.all_flights(db, user, contest_id)?.limit else return
  draw_flights(user, edit db, contest_id, limit, edit drawing)
}
