// Signing in, and a user's own account.
import calls { Edit }
import server/backend { Password, Session, User }
import ./roles
import ./state { database, State }

pub type UserName = state.UserName

export query my_name(user: User, db: State) -> UserName { db.name_of(user, user.id) }

export mutation rename(user: User, edit db: State, name: Edit<UserName>) -> UserName {
  new_name = name.over(db.name_of(user, user.id))
  db.set_name(user.id, new_name)
  new_name
}

export query is_manager(user: User) -> Bool { roles.is_manager(user.role) }

// Everyone who has an account sees the whole tour, so people only get in by `people.invite`. The
// page never calls this, which is here to tell a stranger so.
export mutation join(name: UserName, email: Text, password: Password, code: Text?) by anyone {
  // Without these parameters, the request would be refused for its fields instead.
  _ = (name, email, password, code)
  fail calls.forbidden("You need an invitation to join.")
}

export mutation sign_in(edit session: Session, email: Text, password: Password) by anyone {
  safe to repeat

  backend.sign_in(edit session, email, password, database)
}

export mutation change_password(
  edit session: Session,
  user: User,
  old_password: Password,
  new_password: Password,
) {
  backend.change_password(edit session, user, old_password, new_password, database, (_, _) => {})
}
