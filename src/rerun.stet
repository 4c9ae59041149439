// Starting a new contest that's set up like a closed one.
import server/backend { After, Tx, User }
import server/private_rows { Private }
import ./access
import ./account
import ./contests { Details }
import ./flights
import ./glasses { Pour }
import ./lots { Seed }
import ./panel
import ./state { Oil, OilKey, State }

// The new contest's id, and the names of what couldn't be carried over.
pub data Started {
  id: Text,
  disabled_judges: List<Text>,
  matching_oils: List<Text>,   // These are left off too.
  unclaimed_oils: List<Text>,  // These are entered, but their growers' accounts are gone.
}

export mutation start(_user: User, contest_id: Text, details: Details) -> After<Rerun, Started> {
  After(Rerun { contest_id, details, pour_seed: lots.new_seed(), flight_seed: lots.new_seed() })
}

data Rerun { contest_id: Text, details: Details, pour_seed: Seed, flight_seed: Seed }

Rerun is backend.Change {
  fn save(self, user: User, edit db: State, edit tx: Tx) -> Started {
    last = access.once_closed(db, user, @contest_id)
    id = contests.start(user, edit db, edit tx, @details)
    (matching_oils, unclaimed_oils) = enter_oils(edit db, edit tx, @contest_id, id)

    // The old ranking shows everyone its codes and its repeats, so only their number is kept.
    pours = pour_oils(edit db, user.id, id, last.codes.size, @pour_seed)
    if access.all_flights(db, user, @contest_id)?.limit is some(limit) {
      db.flights.put(id, flights.draw(pours, limit, @flight_seed))
    }

    var disabled_judges = List<Text>()
    for (_, judge_id) in db.seats.keys_in(:under(@contest_id)) {
      if tx.members.get(judge_id)?.disabled == false {
        panel.seat(user, edit db, id, judge_id)
      } else {
        disabled_judges.push(account.name_of(db, judge_id))
      }
    }

    Started { id, disabled_judges: disabled_judges.sorted(), matching_oils, unclaimed_oils }
  }
}

// A closed contest may hold what an open one mustn't: oils that an earlier release let match, or
// the account of a grower whose invitation has since been withdrawn. Returns the names of each
// kind.
fn enter_oils(edit db: State, edit tx: Tx, last_id: Str, id: Str) -> (List<Text>, List<Text>) {
  var matching = List<Text>(), unclaimed = List<Text>()
  for oil in db.oils.all().under(last_id).values() {
    key: OilKey = (id, tx.new_id())
    if db.has_match(key, oil) {
      matching.push(oil.name)
    } else if oil.grower_id is some(grower_id) and not db.names.has(grower_id) {
      unclaimed.push(oil.name)
      db.oils.insert(key, Oil { ..oil, grower_id: none })
    } else {
      db.oils.insert(key, oil)
    }
  }

  (matching, unclaimed)
}

fn pour_oils(edit db: State, steward_id: Str, id: Str, glass_count: Int, seed: Seed) -> List<Pour> {
  pours = glasses.pour_afresh(db.oils.keys_in(:under(id)).map(key => key.1), glass_count, seed)
  for pour in pours {
    db.pours.insert((id, pour.oil_id), Private(steward_id, pour))
  }

  pours
}
