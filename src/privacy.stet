// Proves that what a note says makes no difference to what anyone else is told, even in a refusal.
// Nothing calls this code. It has each export that calls access.own_note, which is the only way
// into a note.
import calls { Edit }
import server/backend { Now, User }
import server/private_rows { Private }
import ./access
import ./notes
import ./state { NoteText, State }
import ./warnings

type Outcome<T, E> = replied(T) | refused(E)

fn outcome<T, E>(call: fn() -> T fails E) -> Outcome<T, E> {
  :replied(call() catch refusal { return :refused(refusal) })
}

// The book as it would be if someone else's note said `text`, or none if it's not such a note.
fn rewritten(db: State, user: User, run_id: Str, text: NoteText) -> State? {
  owner = (try db.notes.get(run_id)).owner
  if owner == user.id { return none }
  var other = copy db
  other.notes.put(run_id, Private(owner, text))
  other
}

pub fn reading_tells_nothing(
  db: State,
  user: User,
  run_id: Str,
  text: NoteText,
  asked_id: Text,
) -> ProofOnly<Bool> fails nothing {
  claim result

  other = rewritten(db, user, run_id, text) else return proof_only(true)
  first = outcome(() => notes.of_run(user, db, asked_id))
  second = outcome(() => notes.of_run(user, other, asked_id))
  proof_only(identical(first, second))
}

pub fn saving_tells_nothing(
  db: State,
  user: User,
  run_id: Str,
  text: NoteText,
  asked_id: Text,
  change: Edit<NoteText>,
) -> ProofOnly<Bool> fails nothing {
  claim result

  var other = rewritten(db, user, run_id, text) else return proof_only(true)
  var same = copy db

  // allow(lost-edit): This is a dry run, for its reply.
  first = outcome(() => notes.save(user, edit same, asked_id, change))

  // allow(lost-edit): So is this.
  second = outcome(() => notes.save(user, edit other, asked_id, change))
  proof_only(identical(first, second))
}

pub fn warnings_tell_nothing(
  db: State,
  user: User,
  run_id: Str,
  text: NoteText,
  now: Now,
) -> ProofOnly<Bool> fails nothing {
  claim result

  other = rewritten(db, user, run_id, text) else return proof_only(true)
  prove identical(access.own_endings(db, user), access.own_endings(other, user))
  prove identical(access.own_cancellations(db, user), access.own_cancellations(other, user))
  prove identical(warnings.reminders(db, now), warnings.reminders(other, now))

  harms = outcome(() => warnings.harms(db, user, now))
  other_harms = outcome(() => warnings.harms(other, user, now))
  prove identical(harms, other_harms)

  first = outcome(() => warnings.mine(user, db, now))
  second = outcome(() => warnings.mine(user, other, now))
  proof_only(identical(first, second))
}
