// The lab's tubes, which a manager adds and looks after.
import calls
import unicode
import server/backend { Staff, Tx, User }
import ./state { State, Tube }

pub type TubeDetails = state.TubeDetails

pub data ListedTube { key id: Text, details: TubeDetails, is_retired: Bool }

// The tubes in the order that they were added, with the retired ones last.
pub fn in_order(db: State) -> List<ListedTube> {
  var tubes = db.tubes.all().to_list().map(((id, tube)) => listed(id, tube))
  tubes.sort_by(tube => tube.is_retired)
  tubes
}

pub fn listed(id: Str, tube: Tube) -> ListedTube {
  ListedTube { id, details: tube.details, is_retired: tube.is_retired }
}

export query list(_user: User, db: State) -> List<ListedTube> { in_order(db) }

export mutation add(_manager: Staff, edit db: State, edit tx: Tx, details: TubeDetails) -> Text {
  id = tx.new_id()
  check_name_is_free(db, id, details.name)
  db.tubes.insert(id, Tube { details })
  id
}

fn check_name_is_free(db: State, id: Str, name: Str) {
  key = unicode.name_key(name)
  if in_order(db).any(other => other.id != id and unicode.name_key(other.details.name) == key) {
    fail calls.invalid("Another tube already has that name.", field: "name")
  }
}
