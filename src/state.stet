// What the server saves, and the rules that it follows. Rows are held in memory, and each change is
// synced to a log on disk before the reply is sent.
import time
import server/members
import server/saved_state
import server/store
import ./roles { Role }
import ./rules

// A form shows the message that follows each `where`.
pub type Name = Text
  where not it.is_blank() and it.char_count() <= 100, "Enter a name of up to 100 characters."

// A contest moves through these in order, and never goes back.
pub type Stage = preparing | tasting | closed

// `day` is only shown. The steward opens and closes the tasting by hand.
pub data Contest { name: Name, press: Name, day: time.Date, steward_id: Text, stage: Stage }

pub type State {
  // By user id. Show these to others, and not email addresses.
  pub names: store.Table<Text, Name> = store.Table(),
  pub contests: store.Table<Text, Contest> = store.Table(),  // by id
}

pub State is store.Tables

pub const database = saved_state.Database<State>.new()

// Users sign in with an email address that they've shown is theirs. Their session is in a cookie.
pub const store_options: saved_state.Options = saved_state.Options {
  members: members.Options {
    token_transport: :cookie,
    names: :confirmed_emails,
    top_role: Role.admin.rank(),  // so that an admin who leaves can be removed by another
  },
}

pub State is saved_state.Stored {
  keeps_members = true
  keeps_jobs = true
  staff_role = Role.steward.rank()  // The lowest rank for an export that takes `Staff`.

  // This runs after every change, and nothing is saved if a rule is broken. `stet prove` shows that
  // no mutation can break one that's followed by `proved require`. rules.stet spells each one out.
  fn rules(before: State, after: State, edit tx: saved_state.Tx) {
    // A new table won't compile until it's listed here, as a reminder to give it rules.
    State { names, contests: _ } = after

    only_own_name = names.all_changes(before.names, (member_id, _, _) => member_id == tx.user_id)
    tx.guard_rule(
      "only a steward can set someone else's name",
      only_own_name or tx.role >= Role.steward.rank(),
    )

    kept_steward = tx.keeps_rule(
      "only its steward runs a contest",
      rules.only_its_steward_runs_it(before, after, tx.user_id),
    )
    proved require kept_steward
  }
}
