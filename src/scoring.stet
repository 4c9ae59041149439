// A judge's own card. Nothing here reads what's in the glasses, so no reply can give that away.
import calls
import server/backend { User }
import server/private_rows { Private }
import ../share/flavors { Flavor, with_note }
import ../share/scale { Score }
import ./access
import ./glasses { Code }
import ./state { Seat, State }

pub data Mark { key code: Code, score: Score?, flavors: List<Flavor> }

// `marks` is in serving order, and is empty until the tasting opens.
pub data Scorecard { marks: List<Mark>, has_handed_in: Bool }

export query card(user: User, db: State, contest_id: Text) -> Scorecard {
  scores = access.own_card(db, user, contest_id)
  marks = access.contest(db, contest_id).codes.map(code => Mark {
    code,
    score: scores.get(code),
    flavors: access.own_flavors(db, user, contest_id, code),
  })

  Scorecard { marks, has_handed_in: access.seat(db, user, contest_id).has_handed_in }
}

export mutation score(user: User, edit db: State, contest_id: Text, code: Code, score: Score) {
  claim fails == (access.check_may_mark(old db, user, contest_id, code) fails _)
  claim if succeeds {
    db.scores.row((contest_id, user.id, code)) == Private(user.id, score)
  }

  claim db.scores.differs_only_at((old db).scores, (contest_id, user.id, code))

  access.check_may_mark(db, user, contest_id, code)
  db.scores.put((contest_id, user.id, code), Private(user.id, score))
}

export mutation note(
  user: User,
  edit db: State,
  contest_id: Text,
  code: Code,
  flavor: Flavor,
  is_noticed: Bool,
) {
  access.check_may_mark(db, user, contest_id, code)
  flavors = with_note(access.own_flavors(db, user, contest_id, code), flavor, is_noticed)
  db.flavors.put((contest_id, user.id, code), Private(user.id, flavors))
}

// `shown` is the card as the judge saw it, which may have a tap that never reached the server.
export mutation hand_in(user: User, edit db: State, contest_id: Text, shown: List<Mark>) {
  // What will be counted is what the judge meant to hand in.
  claim if succeeds { is_the_full_card(db, user, contest_id, shown) }

  // The rules would all hold if no card could be handed in, so this says exactly when one is.
  claim succeeds
    == ((old db).contests.row(contest_id)?.stage == :tasting
      and (old db).seats.row((contest_id, user.id)) is not none
      and is_the_full_card(old db, user, contest_id, shown))

  claim if succeeds { db.seats.row((contest_id, user.id))?.has_handed_in == true }
  claim never panics

  contest = access.while_judging(db, user, contest_id)
  if contest.codes.first_where(it => not db.scores.has((contest_id, user.id, it))) is some(code) {
    fail calls.invalid("Glass {code} still needs a score.")
  }

  for i, code in contest.codes {
    if not is_as_shown(db, user, contest_id, code, shown.get(i)) {
      fail calls.invalid("Glass {code} isn't saved as you saw it. Check it, and hand in again.")
    }
  }

  db.seats.put((contest_id, user.id), Seat { has_handed_in: true })
}

fn is_as_shown(db: State, user: User, contest_id: Str, code: Code, shown: Mark?) -> Bool {
  mark = shown else return false
  key = (contest_id, user.id, code)
  unnoted = Private(user.id, List<Flavor>())
  mark.code == code
    and db.scores.get(key) == mark.score.map(score => Private(user.id, score))
    and (db.flavors.get(key) else unnoted) == Private(user.id, mark.flavors)
}

// Every glass is there in serving order, with a score, and with just what's saved for it.
spec fn is_the_full_card(db: State, user: User, contest_id: Str, marks: [Mark]) -> Bool {
  db.contests.row(contest_id) is some(found) and every i, code in found.codes {
    key = (contest_id, user.id, code)
    marks.get(i) is some(mark)
      and mark.code == code
      and mark.score is some(score)
      and db.scores.row(key) == Private(user.id, score)
      and match db.flavors.row(key) {
        some(noted) => noted == Private(user.id, mark.flavors)
        none => mark.flavors.is_empty()
      }
  }
}

// A judge has learned nothing by handing in, so they may think again until the contest closes.
export mutation take_back(user: User, edit db: State, contest_id: Text) {
  claim succeeds
    == ((old db).contests.row(contest_id)?.stage == :tasting
      and (old db).seats.row((contest_id, user.id)) is not none)
  claim if succeeds { db.seats.row((contest_id, user.id))?.has_handed_in == false }

  _ = access.while_judging(db, user, contest_id)
  db.seats.put((contest_id, user.id), Seat { has_handed_in: false })
}
