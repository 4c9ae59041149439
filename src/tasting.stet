// How the steward pours the glasses and opens the tasting.
import calls { Seen }
import server/backend { User }
import ../share/scale { min_judges, min_oils }
import ../share/varieties { Variety }
import ./access
import ./glasses { Code }
import ./sealed
import ./soundness
import ./state { Contest, State }
import ./votes

// One line of the pouring sheet. `twin` is the other glass that has the same oil.
pub data Glass { key code: Code, oil: Text, variety: Variety, grower: Text, twin: Code? }

// The glasses come in the order that they're served.
export query pouring_sheet(user: User, db: State, contest_id: Text) -> List<Glass> {
  var sheet = List<Glass>()
  for pour in access.pours(db, user, contest_id) {
    oil = db.oil_in(contest_id, pour)
    for code in pour.codes() {
      twin = pour.codes().first_where(other => other != code)
      sheet.push(Glass { code, oil: oil.name, variety: oil.variety, grower: oil.grower, twin })
    }
  }

  sheet.sorted_by(glass => glass.code)
}

// What a tasting would open with.
pub data Lineup { contest_id: Text, codes: List<Code>, oils: Int, repeats: Int, judges: Int }

fn lineup_of(db: State, user: User, contest_id: Str) -> Lineup {
  claim if succeeds { soundness.are_served(db.pours, contest_id, result.codes) }

  pours = access.pours(db, user, contest_id)
  Lineup {
    contest_id,
    codes: glasses.serving_order(pours),
    oils: pours.size,
    repeats: votes.repeat_count(pours),
    judges: db.seats.count_under(contest_id),
  }
}

export query lineup(user: User, db: State, contest_id: Text) -> Lineup {
  lineup_of(db, user, contest_id)
}

// `seen_codes` are the glasses that the steward was shown, and so may have poured.
export mutation open(user: User, edit db: State, id: Text, seen_codes: Seen<List<Code>>) {
  // The rules would all hold if no tasting could open, so this says exactly when one does.
  spec pours = sealed.pours(old db, id)
  claim succeeds
    == (access.is_running(old db, user, id, :preparing)
      and seen_codes.value == glasses.serving_order(pours)
      and pours.size >= 2
      and pours.any(pour => pour.second is not none)
      and (old db).seats.count_in(:under(id)) >= 2)
  claim if succeeds { access.is_running(db, user, id, :tasting) }

  contest = access.until_closed(db, user, id)
  if contest.stage is :tasting { fail calls.invalid("The tasting is already open.") }
  current = lineup_of(db, user, id)
  seen_codes.check_unchanged(current.codes)
  if current.oils < min_oils { fail calls.invalid("Register at least two oils first.") }
  if current.repeats == 0 { fail calls.invalid("Choose at least one oil to pour twice.") }
  if current.judges < min_judges { fail calls.invalid("Seat at least two judges first.") }
  db.contests.put(id, Contest { ..contest, stage: :tasting, codes: current.codes })
}
