// How the steward pours the glasses and opens the tasting.
import calls { Seen }
import server/backend { User }
import ../share/scale { min_judges, min_oils }
import ../share/varieties { Variety }
import ./access
import ./glasses { Code, Pour }
import ./sealed
import ./soundness
import ./state { Contest, State }
import ./votes

// One line of the pouring sheet. `twin` is the other glass that has the same oil.
pub data Glass { key code: Code, oil: Text, variety: Variety, grower: Text, twin: Code? }

// The glasses come in the order that they're served.
export query pouring_sheet(user: User, db: State, contest_id: Text) -> List<Glass> {
  pours = access.pours(db, user, contest_id)
  glasses.serving_order(pours).map(code => {
    pour = pours.first_where(it => it.first == code or it.second == code)
      else panic("every glass that's served was poured")
    oil = db.oil_in(contest_id, pour)
    twin = if code == pour.first { pour.second } else { some(pour.first) }
    Glass { code, oil: oil.name, variety: oil.variety, grower: oil.grower, twin }
  })
}

// The steward pours from the sheet, so a wrong line would give one oil another's scores.
pub proof fn the_sheet_is_what_was_poured(user: User, db: State, contest_id: Text) {
  claim if pouring_sheet(user, db, contest_id) returns sheet {
    spec pours = sealed.pours(db, contest_id)
    sheet.size == glasses.serving_order(pours).size and every i, glass in sheet {
      glass.code == glasses.serving_order(pours)[i]
        and any pour in pours { is_line_for(db, contest_id, glass, pour) }
    }
  }
}

spec fn is_line_for(db: State, contest_id: Str, glass: Glass, pour: Pour) -> Bool {
  db.oils.row((contest_id, pour.oil_id)) is some(oil)
    and (glass.oil, glass.variety, glass.grower) == (oil.name, oil.variety, oil.grower)
    and (glass.code == pour.first or glass.code == pour.second)
}

// What a tasting would open with.
pub data Lineup { contest_id: Text, codes: List<Code>, oils: Int, repeats: Int, judges: Int }

fn lineup_of(db: State, user: User, contest_id: Str) -> Lineup {
  claim if succeeds { soundness.are_served(db.pours, contest_id, result.codes) }

  pours = access.pours(db, user, contest_id)
  Lineup {
    contest_id,
    codes: glasses.serving_order(pours),
    oils: pours.size,
    repeats: votes.repeat_count(pours),
    judges: db.seats.count_under(contest_id),
  }
}

export query lineup(user: User, db: State, contest_id: Text) -> Lineup {
  lineup_of(db, user, contest_id)
}

// `seen_codes` are the glasses that the steward was shown, and so may have poured.
export mutation open(user: User, edit db: State, id: Text, seen_codes: Seen<List<Code>>) {
  // The rules would all hold if no tasting could open, so this says exactly when one does.
  spec pours = sealed.pours(old db, id)
  claim succeeds
    == (access.is_running(old db, user, id, :preparing)
      and seen_codes.value == glasses.serving_order(pours)
      and pours.size >= 2
      and pours.any(pour => pour.second is not none)
      and (old db).seats.count_in(:under(id)) >= 2)
  claim if succeeds { access.is_running(db, user, id, :tasting) }

  contest = access.until_closed(db, user, id)
  if contest.stage is :tasting { fail calls.invalid("The tasting is already open.") }
  current = lineup_of(db, user, id)
  seen_codes.check_unchanged(current.codes)
  if current.oils < min_oils { fail calls.invalid("Register at least two oils first.") }
  if current.repeats == 0 { fail calls.invalid("Choose at least one oil to pour twice.") }
  if current.judges < min_judges { fail calls.invalid("Seat at least two judges first.") }
  db.contests.put(id, Contest { ..contest, stage: :tasting, codes: current.codes })
}
