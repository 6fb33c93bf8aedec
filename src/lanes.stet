// The neighborhood's lanes. Their names are public.
import calls { Edit }
import extra/text_order
import server/backend { Staff, Tx, User }
import ./access
import ./state { State }
import ./visible { check_visible, reading_key }

pub type LaneName = state.LaneName

pub data Lane { key id: Text, name: LaneName }

// For an id that a caller has sent.
pub fn find(db: State, id: Str) -> Lane {
  saved = db.lanes.get(id) else fail calls.not_found("There's no such lane.")
  Lane { id, name: saved.name }
}

// For an id from a saved row.
pub fn known(db: State, id: Str) -> Lane {
  Lane { id, name: db.lanes.get(id)?.name else panic("a lane is never removed") }
}

// They're in the order of their names. Numbers go by value, and accents only break ties.
pub fn all(db: State) -> List<Lane> {
  claim result.all_distinct(lane => lane.id)
  claim every id: Text { result.any(lane => lane.id == id) == db.lanes.has(id) }
  claim every lane in result { db.lanes.row(lane.id)?.name == lane.name }

  by_id = db.lanes.all().to_list().map(((id, saved)) => Lane { id, name: saved.name })
  by_id.sorted_by(lane => order_key(lane.name))
}

fn order_key(name: Str) -> (Text, Text) {
  as_read = reading_key(name)
  (text_order.sort_key(as_read), as_read)
}

export query list(_user: User?, db: State) -> List<Lane> by anyone { all(db) }

export mutation add(staff: Staff, edit db: State, edit tx: Tx, name: LaneName) -> Text {
  access.check_organizer(staff)
  id = tx.new_id()
  save(edit db, id, name)
  id
}

export mutation rename(staff: Staff, edit db: State, id: Text, name: Edit<LaneName>) -> LaneName {
  access.check_organizer(staff)
  new_name = name.over(find(db, id).name)
  save(edit db, id, new_name)
  new_name
}

fn save(edit db: State, id: Str, name: LaneName) {
  check_visible(name, "name")
  db.lanes.put(id, state.Lane { name })
  if db.lanes.count_by(it => it.name, reading_key(name)) > 1 {
    fail calls.invalid("There's already a lane with that name.")
  }
}
