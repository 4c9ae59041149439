// The judges of a contest, as its steward sees and chooses them.
import calls
import json { Json }
import server/backend { User }
import ./access
import ./account
import ./flights
import ./state { Seat, State }

// The judge has scored `scored` of the `glasses` in their flight, or in the single sitting.
pub data Judge {
  key id: Text,
  name: Text,
  flight: Int?,  // none in one sitting, and until the tasting opens
  scored: Int,
  glasses: Int,
  has_handed_in_flight: Bool,
  has_handed_in_card: Bool,
}

// Pages that are already open read it by this name.
pub Judge is Json { has_handed_in_card as "has_handed_in" }

export query list(user: User, db: State, contest_id: Text) -> List<Judge> {
  contest = access.as_steward(db, user, contest_id)
  drawn = access.all_flights(db, user, contest_id)
  judges = db.seats.all().under(contest_id).to_list().map(((key, seat)) => {
    progress = db.progress(key)
    codes = flights.glasses_in(drawn, contest.codes, progress.flight)
    Judge {
      id: key.1,
      name: account.name_of(db, key.1),
      flight: if drawn is none or contest.stage is :preparing { none } else { progress.flight },
      scored: codes.count(code => db.scores.has((key.0, key.1, code))),
      glasses: codes.size,
      has_handed_in_flight: progress.has_handed_in_flight,
      has_handed_in_card: seat.has_handed_in_card,
    }
  })

  judges.sorted_by(judge => judge.name)
}

// A judge who arrives late can still be seated during the tasting.
export mutation seat(user: User, edit db: State, contest_id: Text, judge_id: Text) {
  claim succeeds
    == ((access.is_running(old db, user, contest_id, :preparing)
        or access.is_running(old db, user, contest_id, :tasting))
      and judge_id != user.id
      and (old db).names.row(judge_id) is not none
      and not (old db).has_oil_in(contest_id, judge_id))
  claim if succeeds { db.seats.row((contest_id, judge_id)) is not none }

  contest = access.until_closed(db, user, contest_id)
  if judge_id == contest.steward_id {
    fail calls.invalid("You know what's in the glasses, so you can't judge.")
  }

  account.check_exists(db, judge_id)
  if db.has_oil_in(contest_id, judge_id) {
    fail calls.invalid("They have an oil in this contest, so they can't judge it.")
  }

  if not db.seats.has((contest_id, judge_id)) { db.seats.put((contest_id, judge_id), Seat {}) }
}

// A judge who has to leave mustn't hold up the result. Their scores are kept in case they come
// back, and otherwise aren't counted.
export mutation excuse(user: User, edit db: State, contest_id: Text, judge_id: Text) {
  _ = access.until_closed(db, user, contest_id)
  if db.seats.get((contest_id, judge_id))?.has_handed_in_card == true {
    fail calls.invalid("They've handed in their card, so it has to count.")
  }

  db.seats.remove((contest_id, judge_id))
}
