// The tests that `State.rules` puts every change through. Each compares the State before the change
// with the State after it, and reads only the rows that changed.
import ./state { State }

// A contest never changes hands, since two people would then know its glasses.
pub fn only_its_steward_runs_it(before: State, after: State, user_id: Str) -> Bool {
  after.contests.all_changes(before.contests, (_, old_contest, new_contest) => {
    (old_contest is none or old_contest?.steward_id == user_id)
      and (new_contest is none or new_contest?.steward_id == user_id)
  })
}
