// Joining, signing in, and a user's own account.
import calls { Edit }
import server/backend { Password, Session, User }
import ../share/joining { anyone_may_join }
import ../share/names { check_new_name, Name, NewName }
import ./account_mail
import ./roles { Role }
import ./state { database, State }

pub fn name_of(db: State, user_id: Str) -> Text {
  db.names.get(user_id) else "A withdrawn invitation"
}

pub fn check_exists(db: State, user_id: Str) {
  if not db.names.has(user_id) { fail calls.invalid("That account no longer exists.") }
}

export query my_name(user: User, db: State) -> Name {
  db.names.get(user.id) else panic("every account has a name")
}

// The first admin starts out as "Admin", and a steward may have misspelled an invitation.
export mutation rename(user: User, edit db: State, name: Edit<Name>) -> Name {
  saved = my_name(user, db)
  new_name = name.over(saved)
  check_new_name(new_name, none, saved: saved)
  db.names.put(user.id, new_name)
  new_name
}

export query is_steward(user: User) -> Bool { user.role >= Role.steward.rank() }
export query is_admin(user: User) -> Bool { user.role >= Role.admin.rank() }

// The page calls this twice: the first call mails a code, and the second brings it. Without that, a
// stranger could take someone's address, and be given their records by a steward who goes by it.
// The function that's passed last runs in the transaction that adds the user. It can refuse them or
// save rows.
export mutation join(
  edit session: Session,
  name: NewName,
  email: Text,
  password: Password,
  code: Text?,
) by anyone {
  safe to repeat

  if not anyone_may_join { fail calls.forbidden("You need an invitation to join.") }
  account_mail.check_can_send()
  backend.sign_up_with_code(edit session, email, password, code, database, (draft, user) => {
    draft.state.names.insert(user.id, name)
  })
}

export mutation sign_in(edit session: Session, email: Text, password: Password) by anyone {
  safe to repeat

  backend.sign_in(edit session, email, password, database)
}

export mutation change_password(
  edit session: Session,
  user: User,
  old_password: Password,
  new_password: Password,
) {
  backend.change_password(edit session, user, old_password, new_password, database, (_, _) => {})
}
