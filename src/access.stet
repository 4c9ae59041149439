// Who may see and do what. Queries and mutations get their rows from these functions, and don't
// test the user themselves.
import calls
import server/backend { User }
import server/private_rows { Private }
import ../share/flavors { Flavor }
import ../share/scale { min_judges_for_scores, Score, Votes }
import ./by_hand
import ./feedback { Noticed }
import ./flights { Flights }
import ./glasses { Code, Pour }
import ./roles { Role }
import ./sealed
import ./state { Contest, Oil, OilKey, Seat, Stage, State }
import ./votes { Card }

pub fn may_start_contests(user: User) -> Bool { user.role >= Role.steward.rank() }

pub fn check_may_start_contests(user: User) {
  if not may_start_contests(user) { fail calls.forbidden("Only a steward can start a contest.") }
}

// This is the only way that a query can look inside a private row. It returns none if the row is
// someone else's.
pub fn own<T>(user: User, stored: Private<T>) -> read T? {
  from stored

  claim if result is not none { stored.owner == user.id }

  stored.read(private_rows.read_as(user.id))
}

// ## Contests

// What someone has to do with one contest.
pub type Part = steward | judge | grower | onlooker

pub fn part_in(db: State, user: User, id: Str, contest: Contest) -> Part {
  if is_steward_of(user, contest) { return :steward }
  if db.seats.has((id, user.id)) { return :judge }
  if db.has_oil_in(id, user.id) { :grower } else { :onlooker }
}

fn is_steward_of(user: User, contest: Contest) -> Bool {
  contest.steward_id == user.id and may_start_contests(user)
}

// Claims use these two and not the functions around them, so that a slip in those can't change what
// is claimed.
spec fn is_steward_at(db: State, user: User, id: Str) -> Bool {
  db.contests.row(id)?.steward_id == user.id and user.role >= Role.steward.rank()
}

pub spec fn is_running(db: State, user: User, id: Str, stage: Stage) -> Bool {
  is_steward_at(db, user, id) and db.contests.row(id)?.stage == stage
}

// Anyone who is signed in may see a contest's own row.
pub fn contest(db: State, id: Str) -> Contest {
  db.contests.get(id)
    else fail calls.not_found("There's no such contest. It may have been canceled.")
}

// Returns the contest if the user runs it. An admin is refused like anyone else.
pub fn as_steward(db: State, user: User, id: Str) -> Contest {
  claim if succeeds { db.contests.row(id)?.steward_id == user.id }

  found = contest(db, id)
  if not is_steward_of(user, found) {
    fail calls.forbidden("That's only for this contest's steward.")
  }

  found
}

// The same, for a change that can be made at any time before closing.
pub fn until_closed(db: State, user: User, id: Str) -> Contest {
  found = as_steward(db, user, id)
  if found.stage is :closed {
    fail calls.invalid("This contest has closed, so it can't change.")
  }

  found
}

// The same, for a change to what's poured.
pub fn while_preparing(db: State, user: User, id: Str) -> Contest {
  found = until_closed(db, user, id)
  if found.stage is :tasting {
    fail calls.invalid("The tasting has opened, so the glasses can't change.")
  }

  found
}

// Returns the contest if the user ran it, and it has closed.
pub fn once_closed(db: State, user: User, id: Str) -> Contest {
  found = as_steward(db, user, id)
  if found.stage is not :closed {
    fail calls.invalid("Only a closed contest can be run again.")
  }

  found
}

// ## Glasses

// Which oil is in which glass.
pub fn pours(db: State, user: User, contest_id: Str) -> List<Pour> {
  claim succeeds == is_steward_at(db, user, contest_id)
  claim if succeeds { result == sealed.pours(db, contest_id) }
  claim if succeeds {
    every key: OilKey {
      if key.0 == contest_id and sealed.opened(db.pours.row(key)) is some(pour) { result.has(pour) }
    }
  }

  _ = as_steward(db, user, contest_id)
  db.pours.keys_in(:under(contest_id)).map(key => {
    stored = db.pours.get(key) else panic("each key has a row")
    own(user, stored) else panic("a contest's pours belong to its steward")
  })
}

// Which glass is in which flight. This is none for one sitting.
pub fn all_flights(db: State, user: User, contest_id: Str) -> Flights? {
  _ = as_steward(db, user, contest_id)
  db.flights.get(contest_id)
}

// A grower may know that their oil is entered, but not how it's poured.
pub fn own_oils(db: State, user: User, contest_id: Str) -> List<Oil> {
  db.oils.all_with_key(it => it.grower, (contest_id, user.id)).values()
}

// ## Judges

pub fn seat(db: State, user: User, contest_id: Str) -> Seat {
  _ = contest(db, contest_id)
  db.seats.get((contest_id, user.id))
    else fail calls.forbidden("You aren't on this contest's panel.")
}

// Returns the contest if the user is on its panel, and the tasting is open.
pub fn while_judging(db: State, user: User, id: Str) -> Contest {
  _ = seat(db, user, id)
  found = contest(db, id)
  match found.stage {
    :preparing => fail calls.invalid("The tasting hasn't opened yet.")
    :tasting => found
    :closed => fail calls.invalid("This contest has closed, so your card can't change.")
  }
}

// The glasses that this judge may see. Until closing, those are just the flight that they're at.
pub fn own_glasses(db: State, user: User, contest_id: Str) -> List<Code> {
  _ = seat(db, user, contest_id)
  found = contest(db, contest_id)
  if found.stage is :closed { return found.codes }
  flight = db.progress((contest_id, user.id)).flight
  flights.glasses_in(db.flights.get(contest_id), found.codes, flight)
}

pub fn check_may_mark(db: State, user: User, contest_id: Str, code: Code) {
  // The rules would all hold if every score were refused, so this says exactly when one is taken.
  spec progress = db.progress((contest_id, user.id))
  claim succeeds
    == (db.contests.row(contest_id) is some(found)
      and found.stage is :tasting
      and found.codes.has(code)
      and flights.flight_of(db.flights.row(contest_id), code) == progress.flight
      and db.seats.row((contest_id, user.id)) is not none
      and not progress.has_handed_in_flight)

  _ = while_judging(db, user, contest_id)
  has_flights = db.flights.has(contest_id)

  // A glass in another flight gets the same answer as one that isn't there at all.
  if not own_glasses(db, user, contest_id).has(code) {
    fail calls.invalid(
      "There's no glass {code} in this {if has_flights { "flight" } else { "tasting" }}."
    )
  }

  if db.progress((contest_id, user.id)).has_handed_in_flight {
    handed_in = if has_flights { "this flight" } else { "your card" }
    fail calls.invalid("You've handed in {handed_in}. Take it back to change it.")
  }
}

// The scores that this judge has given so far, to the glasses that they may see.
pub fn own_card(db: State, user: User, contest_id: Str) -> Card {
  claim if succeeds {
    every code in own_glasses(db, user, contest_id) {
      is_as_saved(db, user, contest_id, result, code)
    }
  }

  codes = own_glasses(db, user, contest_id)
  votes.card_of(codes, codes.map(code => own_score(db, user, contest_id, code)))
}

fn own_score(db: State, user: User, contest_id: Str, code: Code) -> Score? {
  stored = try db.scores.get((contest_id, user.id, code))
  own(user, stored) else panic("a score belongs to its judge")
}

spec fn is_as_saved(db: State, user: User, contest_id: Str, card: Card, code: Code) -> Bool {
  card.get(code).map(score => Private(user.id, score)) == db.scores.row((contest_id, user.id, code))
}

pub fn own_flavors(db: State, user: User, contest_id: Str, code: Code) -> List<Flavor> {
  stored = db.flavors.get((contest_id, user.id, code)) else return []
  own(user, stored) else panic("a flavor belongs to its judge")
}

// The votes that this judge's card had in the ranking.
pub fn own_votes(db: State, user: User, contest_id: Str) -> Votes? {
  stored = try db.counted_votes.get((contest_id, user.id))
  own(user, stored) else panic("votes belong to their judge")
}

// ## Results

// As much of a saved placing as anyone may see. A score's decimals would give away the judges'
// votes, so it's in whole points, or none if the panel was too small.
pub data PublicPlacing { pour: Pour, place: Int, score: Int? }

// Anyone who is signed in may see a closed contest's ranking. This is none until then.
pub fn published(db: State, contest_id: Str) -> List<PublicPlacing>? {
  saved = try db.rankings.get(contest_id)
  has_scores = db.seats.count_under(contest_id) >= min_judges_for_scores
  saved.map(placing => PublicPlacing {
    pour: placing.pour,
    place: placing.place,
    score: if has_scores { placing.score.to_int(:half_up) } else { none },
  })
}

// As claims on `published`, these would hide its code from the proofs in secrecy.stet.
pub proof fn publishes_what_was_saved(db: State, contest_id: Text) {
  spec judges = db.seats.count_in(:under(contest_id))
  claim (published(db, contest_id) is none) == (db.rankings.row(contest_id) is none)
  claim if published(db, contest_id) is some(public)
      and db.rankings.row(contest_id) is some(saved) {
    public.size == saved.size and every i, placing in saved {
      public[i].pour == placing.pour
        and public[i].place == placing.place
        and (public[i].score is none) == (judges < 3)
        and (if public[i].score is some(points) and placing.score >= 0 {
          by_hand.is_nearest(points, placing.score)
        })
    }
  }
}

pub fn ranking(db: State, contest_id: Str) -> List<PublicPlacing> {
  _ = contest(db, contest_id)
  published(db, contest_id)
    else fail calls.forbidden("There are no results until the steward closes the contest.")
}

// A judge learns every glass's flight along with the ranking. This is none for one sitting.
pub fn tasted_flights(db: State, user: User, contest_id: Str) -> Flights? {
  _ = seat(db, user, contest_id)
  _ = ranking(db, contest_id)
  db.flights.get(contest_id)
}

pub fn is_grower_of(user: User, oil: Oil) -> Bool { oil.grower_id == user.id }

// A fault could embarrass a grower, so this is none for anyone but them and the steward.
pub fn feedback_on(db: State, user: User, contest_id: Str, pour: Pour) -> List<Noticed>? {
  spec may_read = is_steward_at(db, user, contest_id)
    or db.oils.row((contest_id, pour.oil_id))?.grower_id == user.id
  claim result == if may_read { db.feedback.row(contest_id)?.get(pour.oil_id) } else { none }

  is_steward = db.contests.get(contest_id) is some(found) and is_steward_of(user, found)
  if not is_steward and not is_grower_of(user, db.oil_in(contest_id, pour)) { return none }
  (try db.feedback.get(contest_id)).get(pour.oil_id)
}
