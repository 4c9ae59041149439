// Starting a new contest that's set up like a closed one.
import server/backend { After, Tx, User }
import server/private_rows { Private }
import ./access
import ./account
import ./contests { Details }
import ./flights
import ./glasses
import ./lots { Seed }
import ./panel
import ./state { State }

// The new contest's id, and the names of what couldn't be carried over.
pub data Started { id: Text, disabled_judges: List<Text> }

export mutation start(_user: User, contest_id: Text, details: Details) -> After<Rerun, Started> {
  After(Rerun { contest_id, details, pour_seed: lots.new_seed(), flight_seed: lots.new_seed() })
}

data Rerun { contest_id: Text, details: Details, pour_seed: Seed, flight_seed: Seed }

Rerun is backend.Change {
  fn save(self, user: User, edit db: State, edit tx: Tx) -> Started {
    last = access.once_closed(db, user, @contest_id)
    id = contests.start(user, edit db, edit tx, @details)
    for oil in db.oils.all().under(@contest_id).values() { db.oils.insert((id, tx.new_id()), oil) }

    // The old ranking shows everyone its codes and its repeats, so only their number is kept.
    oil_ids = db.oils.keys_in(:under(id)).map(key => key.1)
    pours = glasses.pour_afresh(oil_ids, last.codes.size, @pour_seed)
    for pour in pours { db.pours.insert((id, pour.oil_id), Private(user.id, pour)) }
    if access.all_flights(db, user, @contest_id)?.limit is some(limit) {
      db.flights.put(id, flights.draw(pours, limit, @flight_seed))
    }

    var disabled_judges = List<Text>()
    for (_, judge_id) in db.seats.keys_in(:under(@contest_id)) {
      if tx.members.get(judge_id)?.disabled == false {
        panel.seat(user, edit db, id, judge_id)
      } else {
        disabled_judges.push(account.name_of(db, judge_id))
      }
    }

    Started { id, disabled_judges: disabled_judges.sorted() }
  }
}
