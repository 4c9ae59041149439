// The tests that `State.rules` puts every change through. Each compares the State before the change
// with the State after it, and reads only the rows that changed.
import ./glasses
import ./sealed
import ./state { OilKey, State }

// A contest never changes hands, since two people would then know its glasses.
pub fn only_its_steward_runs_it(before: State, after: State, user_id: Str) -> Bool {
  after.contests.all_changes(before.contests, (_, old_contest, new_contest) => {
    (old_contest is none or old_contest?.steward_id == user_id)
      and (new_contest is none or new_contest?.steward_id == user_id)
  })
    and after.oils.all_changes(before.oils, (key, _, _) => is_run_by(before, key.0, user_id))
    and after.pours.all_changes(before.pours, (key, _, _) => is_run_by(before, key.0, user_id))
    and after.seats.all_changes(before.seats, (key, _, _) => is_run_by(before, key.0, user_id))
}

fn is_run_by(db: State, contest_id: Str, user_id: Str) -> Bool {
  db.contests.get(contest_id)?.steward_id == user_id
}

// A pour's owner is the only one who can read it, so that has to be the steward.
pub fn every_oil_is_poured(before: State, after: State) -> Bool {
  after.oils.all_changes(before.oils, (key, old_oil, new_oil) => {
    (old_oil is none) == (new_oil is none) or is_paired(after, key)
  })
    and after.pours.all_changes(before.pours, (key, _, pour) => {
      is_paired(after, key)
        and (pour is none or pour?.owner == after.contests.get(key.0)?.steward_id)
    })
}

fn is_paired(db: State, key: OilKey) -> Bool { db.oils.has(key) == db.pours.has(key) }

pub fn codes_are_distinct(before: State, after: State) -> Bool {
  after.pours.all_changes(before.pours, (key, _, _) => {
    codes = glasses.serving_order(sealed.pours(after, key.0))
    Set.of(codes).size == codes.size
  })
}

pub fn steward_is_not_seated(before: State, after: State) -> Bool {
  after.seats.all_changes(before.seats, (key, old_seat, new_seat) => {
    old_seat is not none or new_seat is none or not is_run_by(after, key.0, key.1)
  })
}

// This could be broken by seating a grower, or by naming a judge on an oil.
pub fn growers_are_not_seated(before: State, after: State) -> Bool {
  after.seats.all_changes(before.seats, (key, old_seat, new_seat) => {
    old_seat is not none or new_seat is none or not after.has_oil_in(key.0, key.1)
  })
    and after.oils.all_changes(before.oils, (key, _, oil) => {
      grower_id = oil?.grower_id else return true
      not after.seats.has((key.0, grower_id))
    })
}
