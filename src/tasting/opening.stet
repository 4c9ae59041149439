// What a tasting would open with, and opening it, which fixes the glasses and the flights.
part of tasting

// `glasses` has a list for each flight, in serving order.
pub data Draw { limit: FlightLimit, glasses: List<List<Code>> }

// What a tasting would open with.
pub data Lineup {
  contest_id: Text,
  codes: List<Code>,
  flights: Draw?,  // none for one sitting
  oils: Int,
  repeats: Int,
  judges: Int,
}

fn draw_of(drawn: flights.Flights?, codes: [Code]) -> Draw? {
  (limit, count) = (try drawn?.limit, try drawn?.count)
  Draw { limit, glasses: List.filled_by(count, i => flights.glasses_in(drawn, codes, i + 1)) }
}

fn lineup_of(db: State, user: User, contest_id: Str) -> Lineup {
  claim if succeeds { soundness.are_served(db.pours, contest_id, result.codes) }
  claim if succeeds and soundness.repeats_are_apart(db) {
    every code in result.codes { soundness.is_in_a_flight(db, contest_id, code) }
  }

  pours = access.pours(db, user, contest_id)
  codes = glasses.serving_order(pours)
  proof soundness.poured_glasses_have_flights(db, contest_id, pours, codes)
  Lineup {
    contest_id,
    flights: draw_of(access.all_flights(db, user, contest_id), codes),
    codes,
    oils: pours.size,
    repeats: votes.repeat_count(pours),
    judges: db.seats.count_under(contest_id),
  }
}

export query lineup(user: User, db: State, contest_id: Text) -> Lineup {
  lineup_of(db, user, contest_id)
}

// `seen_codes` and `seen_flights` are what the steward was shown, and so may have poured.
export mutation open(
  user: User,
  edit db: State,
  id: Text,
  seen_codes: Seen<List<Code>>,
  // allow(unchecked-edit): a page from before there were flights showed none.
  seen_flights: Seen<Draw?> = Seen.of(none),
) {
  // The rules would all hold if no tasting could open, so this says exactly when one does.
  spec pours = sealed.pours(old db, id)
  claim succeeds
    == (access.is_running(old db, user, id, :preparing)
      and seen_codes.value == glasses.serving_order(pours)
      and seen_flights.value == draw_of((old db).flights.row(id), seen_codes.value)
      and pours.size >= 2
      and pours.any(pour => pour.second is not none)
      and (old db).seats.count_in(:under(id)) >= 2)
  claim if succeeds { access.is_running(db, user, id, :tasting) }

  contest = access.until_closed(db, user, id)
  if contest.stage is :tasting { fail calls.invalid("The tasting is already open.") }
  current = lineup_of(db, user, id)
  seen_codes.check_unchanged(current.codes)
  seen_flights.check_unchanged(current.flights)
  if current.oils < min_oils { fail calls.invalid("Register at least two oils first.") }
  if current.repeats == 0 { fail calls.invalid("Choose at least one oil to pour twice.") }
  if current.judges < min_judges { fail calls.invalid("Seat at least two judges first.") }
  db.contests.put(id, Contest { ..contest, stage: :tasting, codes: current.codes })
}
