// A judge's own card. Nothing here reads what's in the glasses, so no reply can give that away.
import calls
import json { Json }
import server/backend { User }
import server/private_rows { Private }
import ../share/flavors { Flavor, with_note }
import ../share/scale { Score }
import ./access
import ./flights
import ./glasses { Code }
import ./soundness
import ./state { Seat, State }
import ./changes

pub data Mark { key code: Code, score: Score?, flavors: List<Flavor> }

// The flight that a card is at. If the next is served, handing this one in is for good.
pub data Flight { number: Int, count: Int, is_next_served: Bool }

// `marks` is in the order of the codes, and is empty until the tasting opens. While there's a
// `flight`, the rest is about just that one. Otherwise the whole card counts as a single flight.
pub data Scorecard { marks: List<Mark>, has_handed_in_flight: Bool, flight: Flight? }

// Pages that are already open read it by this name.
pub Scorecard is Json { has_handed_in_flight as "has_handed_in" }

// This is none in one sitting, and unless the tasting is open.
fn flight_for(db: State, user: User, contest_id: Str) -> Flight? {
  contest = try db.contests.get(contest_id)
  if contest.stage is not :tasting { return none }
  count = try db.flights.get(contest_id)?.count
  number = db.progress((contest_id, user.id)).flight
  Flight { number, count, is_next_served: number < contest.latest_flight }
}

export query card(user: User, db: State, contest_id: Text) -> Scorecard {
  scores = access.own_card(db, user, contest_id)
  marks = access.own_glasses(db, user, contest_id).map(code => Mark {
    code,
    score: scores.get(code),
    flavors: access.own_flavors(db, user, contest_id, code),
  })

  Scorecard {
    marks,
    has_handed_in_flight: db.progress((contest_id, user.id)).has_handed_in_flight,
    flight: flight_for(db, user, contest_id),
  }
}

// Until closing, a card has every glass in the judge's flight and no other. After it, it has all.
pub proof fn a_card_is_its_flight(user: User, db: State, contest_id: Text) {
  claim if card(user, db, contest_id) returns sent
      and db.contests.row(contest_id) is some(contest) {
    spec at = min((db.flights_in.row((contest_id, user.id)) else 0) + 1, contest.latest_flight)
    spec due = contest.codes.filter(code => {
      contest.stage is :closed or flights.flight_of(db.flights.row(contest_id), code) == at
    })

    sent.marks.size == due.size and every i, mark in sent.marks { mark.code == due[i] }
  }
}

export mutation score(user: User, edit db: State, contest_id: Text, code: Code, score: Score) {
  claim fails == (access.check_may_mark(old db, user, contest_id, code) fails _)
  claim if succeeds {
    db.scores.row((contest_id, user.id, code)) == Private(user.id, score)
  }

  claim db.scores.differs_only_at((old db).scores, (contest_id, user.id, code))

  // A glass that's been handed in is refused, and marking another doesn't take it back.
  claim if changes.is_handed_in(old db, (contest_id, user.id, code)) { fails }
  claim identical(db.seats, (old db).seats) and identical(db.flights_in, (old db).flights_in)

  access.check_may_mark(db, user, contest_id, code)
  db.scores.put((contest_id, user.id, code), Private(user.id, score))
}

export mutation note(
  user: User,
  edit db: State,
  contest_id: Text,
  code: Code,
  flavor: Flavor,
  is_noticed: Bool,
) {
  claim if changes.is_handed_in(old db, (contest_id, user.id, code)) { fails }
  claim identical(db.seats, (old db).seats) and identical(db.flights_in, (old db).flights_in)

  access.check_may_mark(db, user, contest_id, code)
  flavors = with_note(access.own_flavors(db, user, contest_id, code), flavor, is_noticed)
  db.flavors.put((contest_id, user.id, code), Private(user.id, flavors))
}

// `shown` and `flight` are the card as the judge saw it, which may have a tap that never reached
// the server.
export mutation hand_in(
  user: User,
  edit db: State,
  contest_id: Text,
  shown: List<Mark>,
  flight: Flight? = none,
) {
  spec number = (old db).progress((contest_id, user.id)).flight

  // What will be counted is what the judge meant to hand in.
  claim if succeeds { is_the_full_flight(db, user, contest_id, number, shown) }

  // The rules would all hold if no card could be handed in, so this says exactly when one is.
  claim succeeds
    == ((old db).contests.row(contest_id)?.stage == :tasting
      and (old db).seats.row((contest_id, user.id)) is not none
      and flight == flight_for(old db, user, contest_id)
      and is_the_full_flight(old db, user, contest_id, number, shown))

  claim if succeeds and number == db.flight_count(contest_id) {
    db.seats.row((contest_id, user.id))?.has_handed_in_card == true
  }

  claim if succeeds and number != db.flight_count(contest_id) {
    db.flights_in.row((contest_id, user.id)) == number
  }

  // Every glass that the judge was shown is then locked.
  claim if succeeds {
    every code in access.own_glasses(old db, user, contest_id) {
      changes.is_handed_in(db, (contest_id, user.id, code))
    }
  }

  claim never panics

  check_is_at(db, user, contest_id, flight)
  codes = access.own_glasses(db, user, contest_id)
  if codes.first_where(it => not db.scores.has((contest_id, user.id, it))) is some(code) {
    fail calls.invalid("Glass {code} still needs a score.")
  }

  for i, code in codes {
    if not is_as_shown(db, user, contest_id, code, shown.get(i)) {
      fail calls.invalid("Glass {code} isn't saved as you saw it. Check it, and hand in again.")
    }
  }

  set_flight_handed_in(edit db, user, contest_id, true)
}

// A screen that's behind mustn't act on another flight, or pass one for good without having asked.
fn check_is_at(db: State, user: User, contest_id: Str, shown: Flight?) {
  _ = access.while_judging(db, user, contest_id)
  if shown != flight_for(db, user, contest_id) {
    fail calls.invalid("The tasting has moved on since you saw this. Look at your card again.")
  }
}

// Hands in the flight that the judge is at, or takes it back. The last one stands for the card.
fn set_flight_handed_in(edit db: State, user: User, contest_id: Str, is_in: Bool) {
  number = db.progress((contest_id, user.id)).flight
  if number == db.flight_count(contest_id) {
    db.seats.put((contest_id, user.id), Seat { has_handed_in_card: is_in })
  } else {
    db.flights_in.put((contest_id, user.id), if is_in { number } else { number - 1 })
  }
}

fn is_as_shown(db: State, user: User, contest_id: Str, code: Code, shown: Mark?) -> Bool {
  mark = shown else return false
  key = (contest_id, user.id, code)
  unnoted = Private(user.id, List<Flavor>())
  mark.code == code
    and db.scores.get(key) == mark.score.map(score => Private(user.id, score))
    and (db.flavors.get(key) else unnoted) == Private(user.id, mark.flavors)
}

// Each of the flight's glasses is there in serving order, with a score, and with just what's saved.
spec fn is_the_full_flight(
  db: State,
  user: User,
  contest_id: Str,
  number: Int,
  marks: [Mark],
) -> Bool {
  found = db.contests.row(contest_id) else return false
  every i, code in flights.glasses_in(db.flights.row(contest_id), found.codes, number) {
    key = (contest_id, user.id, code)
    marks.get(i) is some(mark)
      and mark.code == code
      and mark.score is some(score)
      and db.scores.row(key) == Private(user.id, score)
      and match db.flavors.row(key) {
        some(noted) => noted == Private(user.id, mark.flavors)
        none => mark.flavors.is_empty()
      }
  }
}

// A judge has learned nothing by handing in, so they may think again until a later flight is
// served, or the contest closes.
export mutation take_back(user: User, edit db: State, contest_id: Text, flight: Flight? = none) {
  spec number = (old db).progress((contest_id, user.id)).flight
  claim succeeds
    == ((old db).contests.row(contest_id)?.stage == :tasting
      and (old db).seats.row((contest_id, user.id)) is not none
      and flight == flight_for(old db, user, contest_id))

  claim if succeeds and number == db.flight_count(contest_id) {
    db.seats.row((contest_id, user.id))?.has_handed_in_card == false
  }

  claim if succeeds and number != db.flight_count(contest_id) {
    db.flights_in.row((contest_id, user.id)) == number - 1
  }

  check_is_at(db, user, contest_id, flight)
  set_flight_handed_in(edit db, user, contest_id, false)
}
