// Signing in, and a user's own account.
import calls
import server/backend { Password, Session, User }
import ./roles
import ./state { database, State }

pub type UserName = state.UserName

pub fn name_of(db: State, user_id: Str) -> Text { db.names.get(user_id) else "" }

// Who is signed in. The page goes by this to offer only what the server would allow.
pub data Me { name: Text, is_admin: Bool, is_hardware: Bool, is_firmware: Bool }

export query me(user: User, db: State) -> Me {
  Me {
    name: name_of(db, user.id),
    is_admin: roles.with_rank(user.role) is :admin,
    is_hardware: db.is_engineer(user.id, :hardware),
    is_firmware: db.is_engineer(user.id, :firmware),
  }
}

// Prototypes are confidential, so an admin has to invite each person. This tells a caller so.
// allow(unread): A request has these names, and would get a different refusal without them.
export mutation join(
  edit _session: Session,
  name: UserName,
  email: Text,
  password: Password,
  code: Text?,
) by anyone {
  safe to repeat

  claim fails and backend.sign_up_with_code never called

  fail calls.forbidden("You need an invitation to join.")
}

export mutation sign_in(edit session: Session, email: Text, password: Password) by anyone {
  safe to repeat

  backend.sign_in(edit session, email, password, database)
}

export mutation change_password(
  edit session: Session,
  user: User,
  old_password: Password,
  new_password: Password,
) {
  backend.change_password(edit session, user, old_password, new_password, database, (_, _) => {})
}
