// Joining, signing in, and a user's own account.
import calls { Edit }
import error
import server/backend { Password, Session, User }
import ../share/joining { anyone_may_join }
import ./access
import ./account_mail
import ./state { database, State }

pub type UserName = state.UserName

pub fn name_of(db: State, user_id: Str) -> Text { db.names.get(user_id) else "" }

const name_is_taken: Literal = "Someone else already has that name."

// Someone who shares their name, as they may in an older book, isn't refused for keeping it.
pub fn set_name(edit db: State, member_id: Str, name: UserName) {
  if db.names.get(member_id) == name { return }
  if db.is_name_taken(name, member_id) { fail calls.invalid(name_is_taken, field: "name") }

  db.names.put(member_id, name)
}

export query my_name(user: User, db: State) -> UserName {
  db.names.get(user.id) else panic("every account is given a name")
}

// The first admin starts out as "Admin", which isn't how the lab knows them.
export mutation rename(user: User, edit db: State, name: Edit<UserName>) -> UserName {
  new_name = name.over(db.names.get(user.id) else panic("every account is given a name"))
  set_name(edit db, user.id, new_name)
  new_name
}

export query is_manager(user: User) -> Bool { access.is_manager(user) }
export query is_admin(user: User) -> Bool { access.is_admin(user) }

// The page calls this twice: the first call mails a code, and the second brings it. Without that, a
// stranger could take someone's address, and be given their records by staff who go by it. The
// function that's passed last runs in the transaction that adds the user. It can refuse them or
// save rows.
export mutation join(
  edit session: Session,
  name: UserName,
  email: Text,
  password: Password,
  code: Text?,
) by anyone {
  safe to repeat

  if not anyone_may_join { fail calls.forbidden("You need an invitation to join.") }
  account_mail.check_can_send()
  backend.sign_up_with_code(edit session, email, password, code, database, (draft, user) => {
    set_name(edit draft.state, user.id, name) catch _ {
      fail error.with_sentence(error.conflict(), name_is_taken)
    }
  })
}

export mutation sign_in(edit session: Session, email: Text, password: Password) by anyone {
  safe to repeat

  backend.sign_in(edit session, email, password, database)
}

export mutation change_password(
  edit session: Session,
  user: User,
  old_password: Password,
  new_password: Password,
) {
  backend.change_password(edit session, user, old_password, new_password, database, (_, _) => {})
}
