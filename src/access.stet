// Who may see and do what. Queries and mutations get their rows from these functions, and don't
// test the user themselves.
import calls
import server/backend { User }
import ./roles { Role }

pub fn may_start_contests(user: User) -> Bool { user.role >= Role.steward.rank() }

pub fn check_may_start_contests(user: User) {
  if not may_start_contests(user) { fail calls.forbidden("Only a steward can start a contest.") }
}
