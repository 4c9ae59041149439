// The contests, as everyone who is signed in sees them, and how a steward starts one.
import time
import server/backend { Tx, User }
import ./access
import ./account
import ./state { Contest, Name, Stage, State }

pub data Details { name: Name, press: Name, day: time.Date }
pub data Summary { key id: Text, details: Details, stage: Stage, steward: Text }

fn Details.new(contest: Contest) -> Details {
  Details { name: contest.name, press: contest.press, day: contest.day }
}

fn summary(db: State, id: Str, contest: Contest) -> Summary {
  Summary {
    id,
    details: Details(contest),
    stage: contest.stage,
    steward: account.name_of(db, contest.steward_id),
  }
}

// The latest day comes first.
export query list(_user: User, db: State) -> List<Summary> {
  summaries = db.contests.all().map(row => summary(db, row.key(), row.value()))
  summaries.sorted_by(it => it.details.day).reversed()
}

export mutation start(user: User, edit db: State, edit tx: Tx, details: Details) -> Text {
  access.check_may_start_contests(user)
  Details { name, press, day } = details
  id = tx.new_id()
  db.contests.insert(id, Contest { name, press, day, steward_id: user.id, stage: :preparing })
  id
}
