// A contest's first screen, which depends on its stage and on who is asking.
import server/backend { User }
import ./access
import ./panel { Judge }
import ./results { Ranking }
import ./scoring { Scorecard }
import ./state { State }
import ./tasting { Lineup }

pub type Overview =
  | preparing(Lineup)
  | running(List<Judge>)
  | serving(latest: Int, count: Int, judges: List<Judge>)
  | judging(Scorecard)
  | waiting(own_oils: List<Text>)
  | closed(Ranking)

// Each case comes from a query that does its own checks.
export query get(user: User, db: State, id: Text) -> Overview {
  contest = access.contest(db, id)
  match (contest.stage, access.part_in(db, user, id, contest)) {
    (:closed, _) => :closed(results.ranking(user, db, id))
    (:preparing, :steward) => :preparing(tasting.lineup(user, db, id))
    (:tasting, :steward) => match access.all_flights(db, user, id) {
      some(flights) => :serving(contest.latest_flight, flights.count, panel.list(user, db, id))
      none => :running(panel.list(user, db, id))
    }
    (_, :judge) => :judging(scoring.card(user, db, id))
    (_, :grower | :onlooker) => :waiting(access.own_oils(db, user, id).map(oil => oil.name))
  }
}
