// Closing a contest, which counts the cards and publishes the ranking.
import calls
import server/backend { User }
import server/private_rows { Private }
import server/store
import ../share/scale { min_judges, Votes }
import ./access
import ./account
import ./sealed
import ./state { Contest, SeatKey, State }
import ./tables

// The ranking and the votes are saved and not worked out on demand, so no later release can change
// who won, or what a judge is told that their card counted for.
export mutation close(user: User, edit db: State, id: Text) {
  // The rules would all hold if no contest could close, so this says exactly when one does.
  claim succeeds
    == (access.is_running(old db, user, id, :tasting)
      and (old db).seats.count_in(:under(id)) >= 2
      and every key: SeatKey {
        key.0 != id or (old db).seats.row(key)?.has_handed_in_card != false
      })

  claim if succeeds { access.is_running(db, user, id, :closed) }

  contest = access.until_closed(db, user, id)
  if contest.stage is :preparing { fail calls.invalid("The tasting hasn't opened yet.") }

  if db.seats.count_under(id) < min_judges {
    fail calls.invalid("A result needs at least two judges.")
  }

  if db.awaited_for_card(id).first() is some(judge_id) {
    if contest.latest_flight < db.flight_count(id) {
      fail calls.invalid("There are still flights to serve.")
    }

    name = account.name_of(db, judge_id)
    fail calls.invalid("{name} hasn't handed in their card. Wait for it, or excuse them.")
  }

  save_votes(edit db.counted_votes, id, db.seats.keys_in(:under(id)), sealed.panel_votes(db, id))
  db.rankings.put(id, sealed.count(db, id))
  db.feedback.put(id, sealed.feedback_by_oil(db, id))
  db.contests.put(id, Contest { ..contest, stage: :closed })
}

// `votes` has one for each of `seats`.
fn save_votes(
  edit saved: store.Table<SeatKey, Private<Votes>>,
  contest_id: Text,
  seats: [SeatKey],
  votes: [Votes],
) {
  proved require every seat in seats { seat.0 == contest_id }

  claim saved.has_same_origin(old saved)
  claim every i, seat in seats {
    saved.row(seat)?.owner == seat.1 and sealed.opened(saved.row(seat)) == votes[i]
  }

  claim every key: SeatKey {
    seats.has(key) or identical(saved.row(key), (old saved).row(key))
  }

  rows = List.filled_by(seats.size, i => Private(seats[i].1, votes[i]))
  tables.insert_all(edit saved, contest_id, seats.map(seat => seat.1), rows)
}
