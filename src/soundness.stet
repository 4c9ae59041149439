// What's true of all the saved rows together. `State.rules` proves that every change keeps it so.
import ./flights { flight_of }
import ./glasses { Code, Pour }
import ./sealed { opened }
import ./state { MarkKey, OilKey, SeatKey, State }
import ./tables { Pours }

pub spec fn is_sound(db: State) -> Bool {
  pours_are_filed(db)
    and glasses_are_apart(db.pours)
    and glasses_are_served(db)
    and repeats_are_apart(db)
    and glasses_have_flights(db)
    and flights_are_full(db)
    and cards_are_full(db)
    and only_closed_are_ranked(db)
}

pub proof fn a_new_server_is_sound() { claim is_sound(State {}) }

// A pour is saved under the oil that it names, and belongs to the steward.
pub spec fn pours_are_filed(db: State) -> Bool {
  every key: OilKey {
    if db.pours.row(key) is some(stored) {
      stored.owner == db.contests.row(key.0)?.steward_id and opened(some(stored))?.oil_id == key.1
    }
  }
}

// No two oils in a contest share a glass.
pub spec fn glasses_are_apart(pours: Pours) -> Bool {
  every a: OilKey {
    every b: OilKey {
      if a.0 == b.0 and a.1 != b.1 { share_no_glass(opened(pours.row(a)), opened(pours.row(b))) }
    }
  }
}

pub spec fn share_no_glass(one: Pour?, other: Pour?) -> Bool {
  (some(a), some(b)) = (one, other) else return true
  a.first != b.first
    and a.first != b.second
    and a.second != b.first
    and (a.second is none or a.second != b.second)
}

// Once a tasting opens, the judges are served every glass that was poured.
pub spec fn glasses_are_served(db: State) -> Bool {
  every id: Text {
    if db.contests.row(id) is some(contest) and contest.stage is not :preparing {
      are_served(db.pours, id, contest.codes)
    }
  }
}

pub spec fn are_served(pours: Pours, contest_id: Str, codes: [Code]) -> Bool {
  every key: OilKey {
    if key.0 == contest_id and opened(pours.row(key)) is some(pour) {
      codes.has(pour.first) and (if pour.second is some(second) { codes.has(second) })
    }
  }
}

// Every glass that's poured is in one of the flights, and no flight holds an oil twice. This is
// spelled out apart from `Flights.suit`, which the draw and its rule share.
pub spec fn repeats_are_apart(db: State) -> Bool {
  every key: OilKey {
    if db.flights.row(key.0) is some(drawn) and opened(db.pours.row(key)) is some(pour) {
      is_in_a_flight(db, key.0, pour.first)
        and (if pour.second is some(second) {
          is_in_a_flight(db, key.0, second)
            and drawn.by_glass.get(second) != drawn.by_glass.get(pour.first)
        })
    }
  }
}

// So a judge who goes through every flight has been served every glass.
pub spec fn glasses_have_flights(db: State) -> Bool {
  every id: Text {
    if db.contests.row(id) is some(contest) and contest.stage is not :preparing {
      every code in contest.codes { is_in_a_flight(db, id, code) }
    }
  }
}

pub spec fn is_in_a_flight(db: State, contest_id: Str, code: Code) -> Bool {
  drawn = db.flights.row(contest_id) else return true
  drawn.by_glass.get(code) is some(number) and 1 <= number <= drawn.count
}

// A flight that's been handed in has a score for every glass, even if its judge has been excused.
pub spec fn flights_are_full(db: State) -> Bool {
  every seat: SeatKey {
    if db.flights_in.row(seat) is some(handed_in) {
      db.contests.row(seat.0) is some(contest)
        and contest.stage is not :preparing
        and every code in contest.codes {
          if flight_of(db.flights.row(seat.0), code) is some(number) and number <= handed_in {
            db.scores.row((seat.0, seat.1, code)) is not none
          }
        }
    }
  }
}

// A card that's been handed in has a score for every glass that was served.
pub spec fn cards_are_full(db: State) -> Bool {
  every seat: SeatKey {
    if db.seats.row(seat)?.has_handed_in_card == true {
      db.contests.row(seat.0) is some(contest)
        and contest.stage is not :preparing
        and every code in contest.codes { db.scores.row((seat.0, seat.1, code)) is not none }
    }
  }
}

// A query shows a ranking whenever there is one.
pub spec fn only_closed_are_ranked(db: State) -> Bool {
  every id: Text {
    (db.rankings.row(id) is not none) == (db.contests.row(id)?.stage == :closed)
  }
}

// No oil in the contest is in this glass.
pub spec fn is_unused(pours: Pours, contest_id: Str, code: Code) -> Bool {
  every key: OilKey {
    if key.0 == contest_id and opened(pours.row(key)) is some(pour) {
      pour.first != code and pour.second != code
    }
  }
}

// So the count never meets a card that lacks a score.
pub proof fn a_card_that_is_in_covers_every_pour(db: State, seat: SeatKey, oil_id: Text) {
  require is_sound(db), db.seats.row(seat)?.has_handed_in_card == true

  claim if opened(db.pours.row((seat.0, oil_id))) is some(pour) {
    db.scores.row((seat.0, seat.1, pour.first)) is not none
      and (if pour.second is some(second) { db.scores.row((seat.0, seat.1, second)) is not none })
  }
}

// So opening serves no glass that lacks a flight.
pub proof fn poured_glasses_have_flights(db: State, contest_id: Str, pours: [Pour], codes: [Code]) {
  require every pour in pours {
    any key: OilKey { key.0 == contest_id and opened(db.pours.row(key)) == pour }
  }

  require every code in codes {
    any pour in pours { pour.first == code or pour.second == code }
  }

  claim if repeats_are_apart(db) {
    every code in codes { is_in_a_flight(db, contest_id, code) }
  }

  prove if repeats_are_apart(db) {
    every pour in pours {
      every code: Code {
        if pour.first == code or pour.second == code { is_in_a_flight(db, contest_id, code) }
      }
    }
  }
}
