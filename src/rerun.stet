// Starting a new contest that's set up like a closed one. carry_over.stet has the steps.
import server/backend { After, Tx, User }
import ../share/names { shows_something }
import ./access
import ./account
import ./carry_over { enter_oils, has_same_oils, has_same_panel, pour_oils, seat_judges }
import ./changes
import ./contests { Details }
import ./lots { Lots, Seed }
import ./sealed
import ./soundness
import ./state { OilKey, SeatKey, State }
import ./tasting

// The new contest's id, and the names of what couldn't be carried over.
pub data Started {
  id: Text,
  disabled_judges: List<Text>,
  matching_oils: List<Text>,   // These are left off too.
  unclaimed_oils: List<Text>,  // These are entered, but their growers' accounts are gone.
}

export mutation start(_user: User, contest_id: Text, details: Details) -> After<Rerun, Started> {
  After(Rerun { contest_id, details, seed: lots.new_seed() })
}

data Rerun { contest_id: Text, details: Details, seed: Seed }

Rerun is backend.Change {
  fn save(self, user: User, edit db: State, edit tx: Tx) -> Started {
    spec has_names = shows_something(@details.name) and shows_something(@details.press)
    claim succeeds == (access.is_running(old db, user, @contest_id, :closed) and has_names)
    claim if succeeds {
      (old db).contests.row(result.id) is none
        and access.is_running(db, user, result.id, :preparing)
    }

    claim if succeeds { has_same_oils(db.oils, db.names, @contest_id, result.id) }
    claim if succeeds { has_same_panel(db.seats, tx.members, @contest_id, result.id) }
    claim if succeeds {
      db.flights.row(result.id)?.limit == db.flights.row(@contest_id)?.limit
    }

    // No score, flavor, hand-in or vote carries over.
    claim identical(db.scores, (old db).scores) and identical(db.flavors, (old db).flavors)
    claim identical(db.flights_in, (old db).flights_in)
    claim identical(db.counted_votes, (old db).counted_votes)

    // The proof of `State.rules` needs these.
    claim if succeeds and db.flights.row(result.id) is some(drawn) {
      every pour in sealed.pours(db, result.id) { drawn.suit(pour) }
    }

    claim if soundness.is_sound(old db) and succeeds { soundness.pours_are_filed(db) }
    claim if soundness.is_sound(old db) and succeeds { soundness.glasses_are_apart(db.pours) }
    claim if soundness.is_sound(old db) and succeeds { soundness.repeats_are_apart(db) }
    claim if succeeds { changes.keeps_draws(old db, db) }

    last = access.once_closed(db, user, @contest_id)
    limit = access.all_flights(db, user, @contest_id)?.limit
    id = contests.start(user, edit db, edit tx, @details)
    if has_rows(db, id) { panic("a new id has no rows") }
    entered = enter_oils(edit db.oils, db.names, edit tx, @contest_id, id)

    // The old ranking shows everyone its codes and its repeats, so only their number is kept.
    var drawing = Lots(@seed)
    pour_oils(edit db.pours, user.id, id, entered.ids, last.codes.size, edit drawing)
    if limit is some(most) { tasting.draw_flights(user, edit db, id, most, edit drawing) }

    prove every key: OilKey {
      if key.0 == id
          and db.flights.row(id) is some(drawn)
          and sealed.opened(db.pours.row(key)) is some(pour) {
        drawn.suit(pour)
      }
    }

    left_off = seat_judges(edit db.seats, tx.members, @contest_id, id)
    check_panel(db, user.id, id)
    Started {
      id,
      disabled_judges: left_off.map(judge_id => account.name_of(db, judge_id)).sorted(),
      matching_oils: entered.matching,
      unclaimed_oils: entered.unclaimed,
    }
  }
}

// An id is never used twice, but the prover doesn't know that, and the steps' claims are only true
// of a contest that starts out empty. Testing it gives the proofs that fact.
fn has_rows(db: State, id: Str) -> Bool {
  db.oils.count_under(id) > 0
    or db.pours.count_under(id) > 0
    or db.seats.count_under(id) > 0
    or db.flights.has(id)
}

// Each of these judges handed in a card beside the same oils, so only a bug could get one refused.
fn check_panel(db: State, steward_id: Text, id: Text) {
  claim every key: SeatKey {
    key.0 != id or db.seats.row(key) is none or may_judge(db, steward_id, key)
  }

  claim every key: OilKey {
    if key.0 == id and db.oils.row(key)?.grower_id is some(grower_id) {
      db.seats.row((id, grower_id)) is none
    }
  }

  if not db.seats.keys_in(:under(id)).all(key => may_judge(db, steward_id, key)) {
    panic("a judge has an account, and is neither the steward nor a grower")
  }
}

fn may_judge(db: State, steward_id: Text, seat: SeatKey) -> Bool {
  seat.1 != steward_id and db.names.has(seat.1) and not db.has_oil_in(seat.0, seat.1)
}
