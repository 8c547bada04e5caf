// A researcher's private notes on a run, such as its recipe and how it turned out.
import calls { Edit }
import server/backend { User }
import server/private_rows { Private }
import ./access
import ./state { State }

pub type NoteText = state.NoteText

// Returns none if the run is someone else's.
export query of_run(user: User, db: State, id: Text) -> NoteText? {
  if access.owns_run(db, user, id) { access.own_note(db, user, id) } else { none }
}

// Notes can be written at any time, even long after the run.
export mutation save(user: User, edit db: State, id: Text, change: Edit<NoteText>) -> NoteText {
  if not access.owns_run(db, user, id) { fail calls.forbidden("That isn't your run.") }
  text = change.over(access.own_note(db, user, id))
  db.notes.put(id, Private(user.id, text))
  text
}
