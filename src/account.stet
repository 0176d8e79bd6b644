// Signing in, and a user's own account.
import calls { Edit }
import server/backend { Password, Session, User }
import ./application
import ./roles { Role }
import ./state { database, State }

pub type UserName = application.UserName

pub fn name_of(db: State, user_id: Str) -> Text { db.names.get(user_id) else "" }

export query my_name(user: User, db: State) -> UserName {
  db.names.get(user.id) else panic("every account is given a name")
}

export mutation rename(user: User, edit db: State, change: Edit<UserName>) -> UserName {
  name = change.over(my_name(user, db))
  db.names.put(user.id, name)
  name
}

export query is_staff(user: User) -> Bool { user.role >= Role.agent.rank() }
export query is_admin(user: User) -> Bool { user.role >= Role.admin.rank() }

// Nobody makes their own account. An admin invites agents, and agents invite applicants. The
// parameters stay so that a call which sends them is told this, and not that it's malformed.
export mutation join(
  edit _session: Session,
  name: UserName,
  email: Text,
  password: Password,
  code: Text?,
) by anyone {
  safe to repeat

  _ = (name, email, password, code)
  fail calls.forbidden("You need an invitation to join.")
}

export mutation sign_in(edit session: Session, email: Text, password: Password) by anyone {
  safe to repeat

  backend.sign_in(edit session, email, password, database)
}

export mutation change_password(
  edit session: Session,
  user: User,
  old_password: Password,
  new_password: Password,
) {
  backend.change_password(edit session, user, old_password, new_password, database, (_, _) => {})
}
