// Who may do what. Everyone who is signed in reads the whole book, and an export that's only for
// managers takes `Staff`. Every other test of who the user is goes here.
import calls
import server/backend { User }
import ./roles { Role }
import ./state { State, Tube }

pub fn is_manager(user: User) -> Bool { user.role >= Role.manager.rank() }

pub fn tube_in_service(db: State, id: Str) -> Tube {
  found = tube(db, id)
  if found.is_retired { fail calls.invalid("{found.details.name} has been retired.") }
  found
}

pub fn tube(db: State, id: Str) -> Tube {
  db.tubes.get(id) else fail calls.not_found("There's no such tube.")
}
