// A judge's own card. Nothing here reads what's in the glasses, so no reply can give that away.
import calls
import server/backend { User }
import server/private_rows { Private }
import ../share/flavors { Flavor }
import ../share/scale { Score }
import ./access
import ./glasses { Code }
import ./sealed
import ./state { Seat, State }

pub data Mark { key code: Code, score: Score?, flavors: List<Flavor> }

// `marks` is in serving order, and is empty until the tasting opens.
pub data Scorecard { marks: List<Mark>, has_handed_in: Bool }

export query card(user: User, db: State, contest_id: Text) -> Scorecard {
  scores = access.own_card(db, user, contest_id)
  marks = access.contest(db, contest_id).codes.map(code => Mark {
    code,
    score: scores.get(code),
    flavors: access.own_flavors(db, user, contest_id, code),
  })

  Scorecard { marks, has_handed_in: access.seat(db, user, contest_id).has_handed_in }
}

export mutation score(user: User, edit db: State, contest_id: Text, code: Code, score: Score) {
  claim fails == (access.check_may_mark(old db, user, contest_id, code) fails _)
  claim if succeeds {
    db.scores.row((contest_id, user.id, code)) == Private(user.id, score)
  }

  claim db.scores.differs_only_at((old db).scores, (contest_id, user.id, code))

  access.check_may_mark(db, user, contest_id, code)
  db.scores.put((contest_id, user.id, code), Private(user.id, score))
}

export mutation note(
  user: User,
  edit db: State,
  contest_id: Text,
  code: Code,
  flavor: Flavor,
  is_noticed: Bool,
) {
  access.check_may_mark(db, user, contest_id, code)
  var flavors = access.own_flavors(db, user, contest_id, code).filter(other => other != flavor)
  if is_noticed { flavors.push(flavor) }
  db.flavors.put((contest_id, user.id, code), Private(user.id, flavors))
}

// `shown` is the card as the judge saw it, which may have a tap that never reached the server.
export mutation hand_in(user: User, edit db: State, contest_id: Text, shown: List<Mark>) {
  // What will be counted is what the judge meant to hand in.
  claim if succeeds {
    db.contests.row(contest_id) is some(found) and every i, code in found.codes {
      spec key = (contest_id, user.id, code)
      shown.get(i) is some(mark)
        and mark.code == code
        and mark.score == sealed.opened(db.scores.row(key))
        and mark.flavors == (sealed.opened(db.flavors.row(key)) else [])
    }
  }

  // The rules would all hold if no card could be handed in, so this says exactly when one is.
  claim succeeds
    == ((old db).contests.row(contest_id) is some(found)
      and found.stage is :tasting
      and (old db).seats.row((contest_id, user.id)) is not none
      and every code in found.codes {
        (old db).scores.row((contest_id, user.id, code)) is not none
      })

  claim if succeeds { db.seats.row((contest_id, user.id))?.has_handed_in == true }
  claim never panics

  contest = access.while_judging(db, user, contest_id)
  if contest.codes.first_where(it => not db.scores.has((contest_id, user.id, it))) is some(code) {
    fail calls.invalid("Glass {code} still needs a score.")
  }

  db.seats.put((contest_id, user.id), Seat { has_handed_in: true })
}

// A judge has learned nothing by handing in, so they may think again until the contest closes.
export mutation take_back(user: User, edit db: State, contest_id: Text) {
  claim succeeds
    == ((old db).contests.row(contest_id)?.stage == :tasting
      and (old db).seats.row((contest_id, user.id)) is not none)
  claim if succeeds { db.seats.row((contest_id, user.id))?.has_handed_in == false }

  _ = access.while_judging(db, user, contest_id)
  db.seats.put((contest_id, user.id), Seat { has_handed_in: false })
}
