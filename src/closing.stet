// Closing a contest, which counts the cards and publishes the ranking.
import calls
import server/backend { User }
import ../share/scale { min_judges }
import ./access
import ./account
import ./sealed
import ./state { Contest, State }

// The ranking is saved and not worked out on demand, so no later release can change who won.
export mutation close(user: User, edit db: State, id: Text) {
  contest = access.until_closed(db, user, id)
  if contest.stage is :preparing { fail calls.invalid("The tasting hasn't opened yet.") }

  if db.seats.count_under(id) < min_judges {
    fail calls.invalid("A result needs at least two judges.")
  }

  if db.awaited_judges(id).first() is some(judge_id) {
    name = account.name_of(db, judge_id)
    fail calls.invalid("{name} hasn't handed in their card. Wait for it, or excuse them.")
  }

  db.rankings.put(id, sealed.count(db, id))
  db.feedback.put(id, sealed.feedback_by_oil(db, id))
  db.contests.put(id, Contest { ..contest, stage: :closed })
}
