// Signing in, and a user's own account.
import calls
import server/backend { Password, Session, User }
import ./roles { Role }
import ./state { database, Names, State, UserName }

pub fn name_of(names: Names, user_id: Str) -> Text { names.get(user_id) else "" }

export query my_name(user: User, db: State) -> Text { name_of(db.names, user.id) }

export query is_teacher(user: User) -> Bool { roles.is_teacher(user.role) }
export query is_lead_teacher(user: User) -> Bool { user.role >= Role.lead_teacher.rank() }

// People join by invitation only (people.stet), since with a second account an author could test
// their own puzzle. The page never calls this, which refuses anyone who asks directly.
export mutation join(
  edit _session: Session,
  name: UserName,
  email: Text,
  password: Password,
  code: Text?,
) by anyone {
  safe to repeat

  // Without these parameters, a request that has them would be told that they're unknown instead.
  _ = (name, email, password, code)
  fail calls.forbidden("You need an invitation to join.")
}

export mutation sign_in(edit session: Session, email: Text, password: Password) by anyone {
  safe to repeat

  backend.sign_in(edit session, email, password, database)
}

export mutation change_password(
  edit session: Session,
  user: User,
  old_password: Password,
  new_password: Password,
) {
  backend.change_password(edit session, user, old_password, new_password, database, (_, _) => {})
}
