// Signing in, and a user's own account.
import calls
import server/backend { Password, Session, User }
import ./access
import ./state { database, State }

pub type UserName = state.UserName

pub fn name_of(db: State, user_id: Str) -> Text { db.names.get(user_id) else "" }

export query my_name(user: User, db: State) -> UserName {
  db.names.get(user.id) else panic("every account is given a name")
}

// This is about the mail for disputes. Invitations and password resets always go.
export query wants_mail(user: User, db: State) -> Bool { db.wants_mail(user.id) }

export mutation set_wants_mail(user: User, edit db: State, is_wanted: Bool) {
  db.mail_choices.put(user.id, is_wanted)
}

export query is_lead(user: User) -> Bool { access.is_lead(user.role) }
export query is_admin(user: User) -> Bool { access.is_admin(user.role) }

// People get in only by `people.invite`, since the plot is confidential, and a writer with a second
// account could accept their own summary. The page never calls this, and it only tells a caller so.
// allow(unread): with other parameters, a call would be refused as malformed, and not told why.
export mutation join(
  edit session: Session,
  name: UserName,
  email: Text,
  password: Password,
  code: Text?,
) by anyone {
  safe to repeat

  claim fails

  fail calls.forbidden("You need an invitation to join.")
}

export mutation sign_in(edit session: Session, email: Text, password: Password) by anyone {
  safe to repeat

  backend.sign_in(edit session, email, password, database)
}

export mutation change_password(
  edit session: Session,
  user: User,
  old_password: Password,
  new_password: Password,
) {
  backend.change_password(edit session, user, old_password, new_password, database, (_, _) => {})
}
