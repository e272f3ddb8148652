// Signing in, and a user's own account. People only get one by invitation (src/people.stet).
import calls { Edit }
import server/backend { Password, Session, User }
import ./naming
import ./roles
import ./state { database, State }

pub type UserName = state.UserName

pub fn name_of(db: State, user_id: Str) -> Text { db.names.get(user_id) else "" }

pub fn is_name_taken(db: State, user_id: Str, name: Str) -> Bool {
  db.names.all().to_list().any(((id, other)) => id != user_id and naming.look_alike(name, other))
}

// A sheet shows its author's name, so a hand who took another's could pass their sheets off.
pub fn set_name(edit db: State, user_id: Str, name: UserName) {
  if db.names.get(user_id) == name { return }
  if naming.refusal(name) is some(reason) { fail calls.invalid(reason, field: "name") }
  if is_name_taken(db, user_id, name) {
    fail calls.invalid("Someone else has that name.", field: "name")
  }

  db.names.put(user_id, name)
}

pub data Me { name: Text, is_head_miller: Bool }

export query me(user: User, db: State) -> Me {
  Me { name: name_of(db, user.id), is_head_miller: roles.is_head_miller(user.role) }
}

// The first head miller comes from the server's settings, and so starts without a name of their
// own.
export mutation rename(user: User, edit db: State, name: Edit<UserName>) -> UserName {
  new_name = name.over(db.names.get(user.id) else fail calls.not_found())
  set_name(edit db, user.id, new_name)
  new_name
}

export mutation sign_in(edit session: Session, email: Text, password: Password) by anyone {
  safe to repeat

  backend.sign_in(edit session, email, password, database)
}

export mutation change_password(
  edit session: Session,
  user: User,
  old_password: Password,
  new_password: Password,
) {
  backend.change_password(edit session, user, old_password, new_password, database, (_, _) => {})
}
