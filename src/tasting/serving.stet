// Serving each flight after the first.
part of tasting

// `number` is the flight that the steward confirmed, so a screen that's behind can't serve another.
export mutation serve(user: User, edit db: State, contest_id: Text, number: Int) {
  // The rules would all hold if no flight could be served, so this says exactly when one is.
  claim succeeds
    == (access.is_running(old db, user, contest_id, :tasting)
      and (old db).contests.row(contest_id)?.latest_flight == number - 1
      and number <= (old db).flight_count(contest_id)
      and (old db).seats.count_in(:under(contest_id)) >= 2
      and every key: SeatKey {
        key.0 != contest_id
          or (old db).seats.row(key) is none
          or ((old db).flights_in.row(key) else 0) >= number - 1
      })

  claim if succeeds { db.contests.row(contest_id)?.latest_flight == number }

  contest = access.until_closed(db, user, contest_id)
  latest = contest.latest_flight
  if contest.stage is :preparing { fail calls.invalid("The tasting hasn't opened yet.") }
  if latest >= db.flight_count(contest_id) { fail calls.invalid("Every glass has been served.") }
  if number != latest + 1 {
    fail calls.invalid("The next flight to serve is flight {latest + 1}.")
  }

  if db.seats.count_under(contest_id) < min_judges {
    fail calls.invalid("A flight needs at least two judges.")
  }

  if db.awaited_for_flight(contest_id, latest).first() is some(judge_id) {
    name = account.name_of(db, judge_id)
    fail calls.invalid("{name} hasn't handed in flight {latest}. Wait for it, or excuse them.")
  }

  db.contests.put(contest_id, Contest { ..contest, latest_flight: number })
}
