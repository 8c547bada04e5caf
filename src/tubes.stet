// The lab's tubes, which a manager adds and looks after.
import calls { Edit }
import unicode
import server/backend { Staff, Tx, User }
import ./access
import ./refusals
import ./state { State, Tube }

pub type TubeDetails = state.TubeDetails

pub data ListedTube { key id: Text, details: TubeDetails, is_retired: Bool }

// The tubes in the order that they were added, with the retired ones last.
pub fn in_order(db: State) -> List<ListedTube> {
  claim every it in result {
    db.tubes.row(it.id) == Tube { details: it.details, is_retired: it.is_retired }
  }

  var tubes = db.tubes.all().to_list().map(((id, tube)) => listed(id, tube))
  tubes.sort_by(tube => tube.is_retired)
  tubes
}

pub fn listed(id: Str, tube: Tube) -> ListedTube {
  ListedTube { id, details: tube.details, is_retired: tube.is_retired }
}

export query list(_user: User, db: State) -> List<ListedTube> { in_order(db) }

export mutation add(_manager: Staff, edit db: State, edit tx: Tx, details: TubeDetails) -> Text {
  id = tx.new_id()
  check_name_is_free(db, id, details.name)
  db.tubes.insert(id, Tube { details })
  id
}

export mutation update(
  _manager: Staff,
  edit db: State,
  edit tx: Tx,
  id: Text,
  change: Edit<TubeDetails>,
) -> TubeDetails {
  var tube = access.tube(db, id)
  tube.details = change.over(tube.details)
  check_name_is_free(db, id, tube.details.name)

  runs = db.unfinished_runs(id, tx.now)
  if runs.first_where(it => it.sample.temperature > tube.details.max_temperature) is some(run) {
    reason = "{refusals.run_name(db, run)} is booked at {run.sample.temperature} °C."
    fail calls.invalid(reason, field: "max_temperature")
  }

  db.tubes.put(id, tube)
  tube.details
}

// A retired tube keeps its history, and takes no reservations until it's brought back.
export mutation set_retired(
  _manager: Staff,
  edit db: State,
  edit tx: Tx,
  id: Text,
  is_retired: Bool,
) {
  tube = access.tube(db, id)
  if is_retired and db.unfinished_runs(id, tx.now).first() is some(run) {
    fail calls.invalid(
      "This tube can't be retired while {refusals.run_name(db, run)} is booked in it."
    )
  }

  if is_retired and db.awaits_replacement(id, tx.now) {
    fail calls.invalid("This tube has a replacement planned. Remove that before you retire it.")
  }

  db.tubes.put(id, Tube { ..tube, is_retired })
}

fn check_name_is_free(db: State, id: Str, name: Str) {
  key = unicode.name_key(name)
  if in_order(db).any(other => other.id != id and unicode.name_key(other.details.name) == key) {
    fail calls.invalid("Another tube already has that name.", field: "name")
  }
}
