// The contests, as everyone who is signed in sees them, and how a steward starts, corrects or
// cancels one.
import calls { Edit, Seen }
import time
import server/backend { Tx, User }
import ../share/names { check_new_name, Name }
import ./access { Part }
import ./account
import ./state { Contest, Stage, State }

pub data Details { name: Name, press: Name, day: time.Date }

pub data Summary {
  key id: Text,
  details: Details,
  stage: Stage,
  steward: Text,
  part: Part,           // the caller's
  winners: List<Text>,  // more than one if they tied
}

fn Details.new(contest: Contest) -> Details {
  Details { name: contest.name, press: contest.press, day: contest.day }
}

fn check_names(details: Details, saved: Contest? = none) {
  check_new_name(details.name, "name", saved: saved?.name)
  check_new_name(details.press, "press", saved: saved?.press)
}

fn summary(db: State, user: User, id: Str, contest: Contest) -> Summary {
  Summary {
    id,
    details: Details(contest),
    stage: contest.stage,
    steward: account.name_of(db, contest.steward_id),
    part: access.part_in(db, user, id, contest),
    winners: winners(db, id),
  }
}

pub fn winners(db: State, id: Str) -> List<Text> {
  placings = access.published(db, id) else return []
  placings.filter(it => it.place == 1).map(it => db.oil_in(id, it.pour).name).sorted()
}

// The latest day comes first.
export query list(user: User, db: State) -> List<Summary> {
  summaries = db.contests.all().to_list().map(((id, contest)) => summary(db, user, id, contest))
  summaries.sorted_by(it => it.details.day).reversed()
}

export query get(user: User, db: State, id: Text) -> Summary {
  summary(db, user, id, access.contest(db, id))
}

export mutation start(user: User, edit db: State, edit tx: Tx, details: Details) -> Text {
  access.check_may_start_contests(user)
  check_names(details)
  Details { name, press, day } = details
  id = tx.new_id()
  db.contests.insert(id, Contest { name, press, day, steward_id: user.id, stage: :preparing })
  id
}

export mutation correct(user: User, edit db: State, id: Text, change: Edit<Details>) -> Details {
  saved = access.until_closed(db, user, id)
  details = change.over(Details(saved))
  check_names(details, saved: saved)
  Details { name, press, day } = details
  corrected = Contest { ..saved, name, press, day }
  db.contests.put(id, corrected)
  Details(corrected)
}

// The steward sees no scores, so they can't cancel a contest because of who is winning.
export mutation cancel(user: User, edit db: State, seen: Seen<Summary>) {
  id = seen.value.id
  seen.check_unchanged(summary(db, user, id, access.until_closed(db, user, id)))
  db.contests.remove(id)
  _ = db.oils.remove_range(:under(id))
  _ = db.seats.remove_range(:under(id))
  _ = db.flights_in.remove_range(:under(id))
  _ = db.pours.remove_range(:under(id))
  db.flights.remove(id)
  _ = db.scores.remove_range(:under(id))
  _ = db.flavors.remove_range(:under(id))
}
