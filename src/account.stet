// Joining, signing in, and a user's own account.
import calls { Edit }
import server/backend { Password, Session, User }
import ./account_mail
import ./names
import ./roles
import ./rows { sample_owner }
import ./state { database, State }

pub type UserName = state.UserName

pub fn name_of(db: State, user_id: Str) -> Text {
  if user_id == sample_owner { "a sample coach" } else { db.names.get(user_id) else "" }
}

pub data Me { name: UserName, is_secretary: Bool }

// A visitor gets none.
export query me(user: User?, db: State) -> Me? by anyone {
  member = try user
  Me { name: try db.names.get(member.id), is_secretary: roles.is_secretary(member.role) }
}

export query my_name(user: User, db: State) -> UserName {
  db.names.get(user.id) else panic("every account has a name")
}

// A secretary's decisions are signed with her name, and the first one starts without her own.
export mutation rename(user: User, edit db: State, change: Edit<UserName>) -> UserName {
  saved = db.names.get(user.id) else panic("every account has a name")
  name = change.over(saved)
  if not names.is_acceptable(name, saved) { fail names.refusal("name") }
  db.names.put(user.id, name)
  name
}

// The page calls this twice: the first call mails a code, and the second brings it. Without that, a
// stranger could take someone's address, and be given their records by a secretary who goes by it.
// The function that's passed last runs in the transaction that adds the user. It can refuse them or
// save rows.
export mutation join(
  edit session: Session,
  name: UserName,
  email: Text,
  password: Password,
  code: Text?,
) by anyone {
  safe to repeat

  if not names.is_acceptable(name, none) { fail names.refusal("name") }
  account_mail.check_can_send()
  backend.sign_up_with_code(edit session, email, password, code, database, (draft, user) => {
    draft.state.names.insert(user.id, name)
  })
}

export mutation sign_in(edit session: Session, email: Text, password: Password) by anyone {
  safe to repeat

  backend.sign_in(edit session, email, password, database)
}

export mutation change_password(
  edit session: Session,
  user: User,
  old_password: Password,
  new_password: Password,
) {
  backend.change_password(edit session, user, old_password, new_password, database, (_, _) => {})
}
