// How the steward chooses the flights, pours the glasses, opens the tasting and serves it.
import calls { Edit, Seen }
import server/backend { After, Tx, User }
import ../share/scale { FlightLimit, min_judges, min_oils }
import ../share/varieties { Variety }
import ./access
import ./account
import ./flights
import ./glasses { Code, Pour }
import ./lots { Seed }
import ./sealed
import ./soundness
import ./state { Contest, SeatKey, State }
import ./votes

// With no limit, there's one sitting.
pub data Serving { limit: FlightLimit? }

export mutation choose_flights(
  _user: User,
  contest_id: Text,
  change: Edit<Serving>,
) -> After<FlightChoice, Serving> {
  After(FlightChoice { contest_id, change, seed: lots.new_seed() })
}

data FlightChoice { contest_id: Text, change: Edit<Serving>, seed: Seed }

FlightChoice is backend.Change {
  fn save(self, user: User, edit db: State, edit _tx: Tx) -> Serving {
    _ = access.while_preparing(db, user, @contest_id)
    saved = Serving { limit: access.all_flights(db, user, @contest_id)?.limit }
    chosen = @change.over(saved)
    if chosen == saved { return saved }

    if chosen.limit is some(limit) {
      db.flights.put(@contest_id, flights.draw(access.pours(db, user, @contest_id), limit, @seed))
    } else {
      db.flights.remove(@contest_id)
    }

    chosen
  }
}

// Every change to a contest's glasses ends with this.
pub fn draw_again(user: User, edit db: State, contest_id: Str, seed: Seed) {
  limit = access.all_flights(db, user, contest_id)?.limit else return
  db.flights.put(contest_id, flights.draw(access.pours(db, user, contest_id), limit, seed))
}

// One line of the pouring sheet. `twin` is the other glass that has the same oil.
pub data Glass {
  key code: Code,
  flight: Int?,  // none in one sitting
  oil: Text,
  variety: Variety,
  grower: Text,
  twin: Code?,
}

// The glasses come in the order of their codes.
export query pouring_sheet(user: User, db: State, contest_id: Text) -> List<Glass> {
  pours = access.pours(db, user, contest_id)
  drawn = access.all_flights(db, user, contest_id)
  glasses.serving_order(pours).map(code => {
    pour = pours.first_where(it => it.first == code or it.second == code)
      else panic("every glass that's served was poured")
    oil = db.oil_in(contest_id, pour)
    twin = if code == pour.first { pour.second } else { some(pour.first) }
    flight = drawn?.by_glass.get(code)
    Glass { code, flight, oil: oil.name, variety: oil.variety, grower: oil.grower, twin }
  })
}

// The steward pours from the sheet, so a wrong line would give one oil another's scores.
pub proof fn the_sheet_is_what_was_poured(user: User, db: State, contest_id: Text) {
  claim if pouring_sheet(user, db, contest_id) returns sheet {
    spec pours = sealed.pours(db, contest_id)
    sheet.size == glasses.serving_order(pours).size and every i, glass in sheet {
      glass.code == glasses.serving_order(pours)[i]
        and glass.flight == db.flights.row(contest_id)?.by_glass.get(glass.code)
        and any pour in pours { is_line_for(db, contest_id, glass, pour) }
    }
  }
}

spec fn is_line_for(db: State, contest_id: Str, glass: Glass, pour: Pour) -> Bool {
  db.oils.row((contest_id, pour.oil_id)) is some(oil)
    and (glass.oil, glass.variety, glass.grower) == (oil.name, oil.variety, oil.grower)
    and (glass.code == pour.first or glass.code == pour.second)
}

// `glasses` has a list for each flight, in serving order.
pub data Draw { limit: FlightLimit, glasses: List<List<Code>> }

// What a tasting would open with.
pub data Lineup {
  contest_id: Text,
  codes: List<Code>,
  flights: Draw?,  // none for one sitting
  oils: Int,
  repeats: Int,
  judges: Int,
}

fn draw_of(drawn: flights.Flights?, codes: [Code]) -> Draw? {
  (limit, count) = (try drawn?.limit, try drawn?.count)
  Draw { limit, glasses: List.filled_by(count, i => flights.glasses_in(drawn, codes, i + 1)) }
}

fn lineup_of(db: State, user: User, contest_id: Str) -> Lineup {
  claim if succeeds { soundness.are_served(db.pours, contest_id, result.codes) }
  claim if succeeds and soundness.repeats_are_apart(db) {
    every code in result.codes { soundness.is_in_a_flight(db, contest_id, code) }
  }

  pours = access.pours(db, user, contest_id)
  codes = glasses.serving_order(pours)
  proof soundness.poured_glasses_have_flights(db, contest_id, pours, codes)
  Lineup {
    contest_id,
    flights: draw_of(access.all_flights(db, user, contest_id), codes),
    codes,
    oils: pours.size,
    repeats: votes.repeat_count(pours),
    judges: db.seats.count_under(contest_id),
  }
}

export query lineup(user: User, db: State, contest_id: Text) -> Lineup {
  lineup_of(db, user, contest_id)
}

// `seen_codes` and `seen_flights` are what the steward was shown, and so may have poured.
export mutation open(
  user: User,
  edit db: State,
  id: Text,
  seen_codes: Seen<List<Code>>,
  // allow(unchecked-edit): a page from before there were flights showed none.
  seen_flights: Seen<Draw?> = Seen.of(none),
) {
  // The rules would all hold if no tasting could open, so this says exactly when one does.
  spec pours = sealed.pours(old db, id)
  claim succeeds
    == (access.is_running(old db, user, id, :preparing)
      and seen_codes.value == glasses.serving_order(pours)
      and seen_flights.value == draw_of((old db).flights.row(id), seen_codes.value)
      and pours.size >= 2
      and pours.any(pour => pour.second is not none)
      and (old db).seats.count_in(:under(id)) >= 2)
  claim if succeeds { access.is_running(db, user, id, :tasting) }

  contest = access.until_closed(db, user, id)
  if contest.stage is :tasting { fail calls.invalid("The tasting is already open.") }
  current = lineup_of(db, user, id)
  seen_codes.check_unchanged(current.codes)
  seen_flights.check_unchanged(current.flights)
  if current.oils < min_oils { fail calls.invalid("Register at least two oils first.") }
  if current.repeats == 0 { fail calls.invalid("Choose at least one oil to pour twice.") }
  if current.judges < min_judges { fail calls.invalid("Seat at least two judges first.") }
  db.contests.put(id, Contest { ..contest, stage: :tasting, codes: current.codes })
}

// `number` is the flight that the steward confirmed, so a screen that's behind can't serve another.
export mutation serve(user: User, edit db: State, contest_id: Text, number: Int) {
  // The rules would all hold if no flight could be served, so this says exactly when one is.
  claim succeeds
    == (access.is_running(old db, user, contest_id, :tasting)
      and (old db).contests.row(contest_id)?.latest_flight == number - 1
      and number <= (old db).flight_count(contest_id)
      and (old db).seats.count_in(:under(contest_id)) >= 2
      and every key: SeatKey {
        key.0 != contest_id
          or (old db).seats.row(key) is none
          or ((old db).flights_in.row(key) else 0) >= number - 1
      })

  claim if succeeds { db.contests.row(contest_id)?.latest_flight == number }

  contest = access.until_closed(db, user, contest_id)
  latest = contest.latest_flight
  if contest.stage is :preparing { fail calls.invalid("The tasting hasn't opened yet.") }
  if latest >= db.flight_count(contest_id) { fail calls.invalid("Every glass has been served.") }
  if number != latest + 1 {
    fail calls.invalid("The next flight to serve is flight {latest + 1}.")
  }

  if db.seats.count_under(contest_id) < min_judges {
    fail calls.invalid("A flight needs at least two judges.")
  }

  if db.awaited_for_flight(contest_id, latest).first() is some(judge_id) {
    name = account.name_of(db, judge_id)
    fail calls.invalid("{name} hasn't handed in flight {latest}. Wait for it, or excuse them.")
  }

  db.contests.put(contest_id, Contest { ..contest, latest_flight: number })
}
