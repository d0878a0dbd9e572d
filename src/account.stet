// Signing in, and a user's own account. people.stet has the invitations by which people get one.
import calls
import server/backend { Password, Session, User }
import ./access
import ./roles
import ./state { database, State }

pub type UserName = state.UserName

pub fn name_of(db: State, user_id: Str) -> Text { db.names.get(user_id) else "" }

// `to_decide` is how many requests are waiting that they could decide.
pub data Me { name: Text, is_officer: Bool, is_admin: Bool, to_decide: Int }

export query me(user: User, db: State) -> Me {
  Me {
    name: name_of(db, user.id),
    is_officer: access.is_officer(user),
    is_admin: roles.is_admin(user.role),
    to_decide: access.count_to_decide(db, user),
  }
}

// Nobody joins by themselves, so the page never calls this. It tells anyone else who does why not.
// allow(unread): a call's arguments go by these names, and are checked before it's refused.
export mutation join(
  edit _: Session,
  name: UserName,
  email: Text,
  password: Password,
  code: Text?,
) by anyone {
  safe to repeat

  fail calls.forbidden("You need an invitation to join.")
}

export mutation sign_in(edit session: Session, email: Text, password: Password) by anyone {
  safe to repeat

  backend.sign_in(edit session, email, password, database)
}

export mutation change_password(
  edit session: Session,
  user: User,
  old_password: Password,
  new_password: Password,
) {
  backend.change_password(edit session, user, old_password, new_password, database, (_, _) => {})
}
