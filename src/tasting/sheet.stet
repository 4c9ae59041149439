// The pouring sheet, which tells the steward which oil goes into which glass.
part of tasting

// One line of the pouring sheet. `twin` is the other glass that has the same oil.
pub data Glass {
  key code: Code,
  flight: Int?,  // none in one sitting
  oil: Text,
  variety: Variety,
  grower: Text,
  twin: Code?,
}

// The glasses come in the order of their codes.
export query pouring_sheet(user: User, db: State, contest_id: Text) -> List<Glass> {
  pours = access.pours(db, user, contest_id)
  drawn = access.all_flights(db, user, contest_id)
  glasses.serving_order(pours).map(code => {
    pour = pours.first_where(it => it.first == code or it.second == code)
      else panic("every glass that's served was poured")
    oil = db.oil_in(contest_id, pour)
    twin = if code == pour.first { pour.second } else { some(pour.first) }
    flight = drawn?.by_glass.get(code)
    Glass { code, flight, oil: oil.name, variety: oil.variety, grower: oil.grower, twin }
  })
}

// The steward pours from the sheet, so a wrong line would give one oil another's scores.
pub proof fn the_sheet_is_what_was_poured(user: User, db: State, contest_id: Text) {
  claim if pouring_sheet(user, db, contest_id) returns sheet {
    spec pours = sealed.pours(db, contest_id)
    sheet.size == glasses.serving_order(pours).size and every i, glass in sheet {
      glass.code == glasses.serving_order(pours)[i]
        and glass.flight == db.flights.row(contest_id)?.by_glass.get(glass.code)
        and any pour in pours { is_line_for(db, contest_id, glass, pour) }
    }
  }
}

spec fn is_line_for(db: State, contest_id: Str, glass: Glass, pour: Pour) -> Bool {
  db.oils.row((contest_id, pour.oil_id)) is some(oil)
    and (glass.oil, glass.variety, glass.grower) == (oil.name, oil.variety, oil.grower)
    and (glass.code == pour.first or glass.code == pour.second)
}
