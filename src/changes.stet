// What every change leaves alone, which is only for proofs. `State.rules` proves each `keeps_`
// function of the State before a change and after it. soundness.stet has what's true of one State.
import ./glasses { Code }
import ./state { MarkKey, OilKey, State }

// This says what `rules.draws_are_kept` checks, in a form that can be proved.
pub spec fn keeps_draws(before: State, after: State) -> Bool {
  every id: Text {
    spec has_same_glasses = every key: OilKey {
      key.0 != id or identical(after.pours.row(key), before.pours.row(key))
    }

    if has_same_glasses and after.flights.row(id)?.limit == before.flights.row(id)?.limit {
      identical(after.flights.row(id), before.flights.row(id))
    }
  }
}

// The judge has handed in this glass's flight, and a later one has been served.
pub spec fn is_left_behind(db: State, key: MarkKey) -> Bool {
  db.contests.row(key.0) is some(contest)
    and contest.stage is not :preparing
    and Code.of(key.2) is some(code)
    and db.flights.row(key.0)?.by_glass.get(code) is some(number)
    and number <= (db.flights_in.row((key.0, key.1)) else 0)
    and number < contest.latest_flight
}

// Nobody can look back and change a score to match. Only canceling the contest touches one.
pub spec fn keeps_earlier_flights(before: State, after: State) -> Bool {
  every key: MarkKey {
    if is_left_behind(before, key) and after.contests.row(key.0) is not none {
      is_left_behind(after, key)
        and identical(after.scores.row(key), before.scores.row(key))
        and identical(after.flavors.row(key), before.flavors.row(key))
    }
  }
}

// The judge has handed in their card, or this glass's flight. This is spelled out apart from
// `State.progress`, which scoring and its rule share.
pub spec fn is_handed_in(db: State, key: MarkKey) -> Bool {
  db.seats.row((key.0, key.1))?.has_handed_in_card == true
    or (Code.of(key.2) is some(code)
      and db.flights.row(key.0)?.by_glass.get(code) is some(number)
      and number <= (db.flights_in.row((key.0, key.1)) else 0))
}

// What's been handed in can't be marked, and stays in until its own judge takes it back. Only
// canceling the contest touches it.
pub spec fn keeps_what_is_handed_in(before: State, after: State, user_id: Str) -> Bool {
  every key: MarkKey {
    if is_handed_in(before, key)
        and before.contests.row(key.0)?.stage == :tasting
        and after.contests.row(key.0) is not none {
      identical(after.scores.row(key), before.scores.row(key))
        and identical(after.flavors.row(key), before.flavors.row(key))
        and (key.1 == user_id or is_handed_in(after, key))
    }
  }
}
