// Putting a thread in another lane, since people report what they walk past. Any promises that it
// has stay with the lane that they were made to.
import calls { Seen }
import time { Date }
import server/backend { Staff, Tx }
import ./access
import ./access { Member }
import ./account
import ./allowance
import ./days { day_of }
import ./lanes
import ./state { LaneChange, State }

// A change as members see it, with the names that its organizer and its lanes have now.
pub data NamedChange { organizer: Text, day: Date, old_lane: Text, new_lane: Text }

// They're oldest first.
pub fn of_thread(db: State, _member: Member, id: Str) -> List<NamedChange> {
  db.lane_changes.all().under(id).values().map(saved => NamedChange {
    organizer: account.name_of(db, saved.organizer_id),
    day: day_of(saved.at),
    old_lane: lanes.known(db, saved.old_lane_id).name,
    new_lane: lanes.known(db, saved.new_lane_id).name,
  })
}

// Where an organizer saw a thread when they chose another lane for it.
pub data Place { key id: Text, lane_id: Text }

export mutation change(
  staff: Staff,
  edit db: State,
  edit tx: Tx,
  seen: Seen<Place>,
  lane_id: Text,
) {
  // The rules would hold if it went to any lane, or stayed where it was.
  claim if succeeds { db.threads.row(seen.value.id)?.lane_id == lane_id }

  access.check_organizer(staff)
  id = seen.value.id
  var thread = db.threads.get(id) else fail calls.not_found("There's no such thread.")
  if lanes.find(db, lane_id).id == thread.lane_id {
    fail calls.invalid("This thread is already in that lane.")
  }

  seen.check_unchanged(Place { id, lane_id: thread.lane_id })
  db.lane_changes.insert((id, db.lane_changes.count_under(id)), LaneChange {
    organizer_id: tx.user_id,
    at: tx.now,
    old_lane_id: thread.lane_id,
    new_lane_id: lane_id,
  })

  thread.lane_id = lane_id
  db.threads.put(id, thread)
  allowance.spend(edit db, tx)
}
