// Signing in, and a user's own account.
import calls { Edit }
import server/backend { Password, Session, User }
import ./access
import ./state { database, State }

pub type UserName = state.UserName

pub fn name_of(db: State, user_id: Str) -> Text { db.names.get(user_id) else "" }

// Someone who shares their name, as they may in an older book, isn't refused for keeping it.
pub fn set_name(edit db: State, member_id: Str, name: UserName) {
  if db.names.get(member_id) == name { return }
  if db.is_name_taken(name, member_id) {
    fail calls.invalid("Someone else already has that name.", field: "name")
  }

  db.names.put(member_id, name)
}

export query my_name(user: User, db: State) -> UserName {
  db.names.get(user.id) else panic("every account is given a name")
}

// The first admin starts out as "Admin", which isn't how the lab knows them.
export mutation rename(user: User, edit db: State, name: Edit<UserName>) -> UserName {
  new_name = name.over(db.names.get(user.id) else panic("every account is given a name"))
  set_name(edit db, user.id, new_name)
  new_name
}

export query is_manager(user: User) -> Bool { access.is_manager(user) }
export query is_admin(user: User) -> Bool { access.is_admin(user) }

// People only join by invitation (people.stet). The page never calls this, which is here to tell
// that to anyone who does.
export mutation join(
  edit _session: Session,
  name: UserName,
  email: Text,
  password: Password,
  code: Text?,
) by anyone {
  safe to repeat

  _ = (name, email, password, code)  // The request names its fields, so these keep their names.
  fail calls.forbidden("You need an invitation to join.")
}

export mutation sign_in(edit session: Session, email: Text, password: Password) by anyone {
  safe to repeat

  backend.sign_in(edit session, email, password, database)
}

export mutation change_password(
  edit session: Session,
  user: User,
  old_password: Password,
  new_password: Password,
) {
  backend.change_password(edit session, user, old_password, new_password, database, (_, _) => {})
}
