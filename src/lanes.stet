// The neighborhood's lanes. Their names are public.
import calls
import unicode
import server/backend { Staff, Tx, User }
import ./access
import ./state { State }

pub type LaneName = state.LaneName

pub data Lane { key id: Text, name: LaneName }

// They're in the order of their names.
export query list(_user: User?, db: State) -> List<Lane> by anyone {
  db.lanes.all_by(it => it.name).map(row => Lane { id: row.key(), name: row.value().name })
}

export mutation add(staff: Staff, edit db: State, edit tx: Tx, name: LaneName) -> Text {
  access.check_organizer(staff)
  if db.lanes.find(it => it.name, unicode.name_key(name)) is not none {
    fail calls.invalid("There's already a lane with that name.", field: "name")
  }

  id = tx.new_id()
  db.lanes.insert(id, state.Lane { name })
  id
}
