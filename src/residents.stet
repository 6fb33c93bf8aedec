// Who lives in which lane. A newcomer asks to be let in, and an organizer decides.
import calls { Seen }
import server/backend { Staff, Tx, User }
import server/private_rows { Private }
import ./access
import ./account
import ./lanes
import ./lanes { Lane }
import ./state { Request, State }

pub type Address = state.Address

pub type MyRequest = not_asked | waiting(lane: Lane, address: Address) | declined

export query my_request(user: User, db: State) -> MyRequest {
  stored = db.requests.get(user.id) else return :not_asked
  match access.request(user, stored) else panic("it's saved under its owner's id") {
    :waiting(lane_id, address) => :waiting(lanes.find(db, lane_id), address)
    :declined => :declined
  }
}

// A resident who has moved asks in the same way, and stays in their old lane until it's decided.
export mutation ask(user: User, edit db: State, lane_id: Text, address: Address) {
  access.check_may_ask_to_join_lane(user)
  lane = lanes.find(db, lane_id)
  db.requests.put(user.id, Private(user.id, Request.waiting(lane.id, address)))
}

pub data Newcomer { key id: Text, name: Text, lane: Lane, address: Address }

export query newcomers(staff: Staff, db: State) -> List<Newcomer> {
  access.check_organizer(staff)
  waiting(db, User.of_staff(staff))
}

pub fn waiting(db: State, organizer: User) -> List<Newcomer> {
  db.requests.all().keys().filter_map(id => newcomer(db, organizer, id))
}

fn newcomer(db: State, organizer: User, id: Str) -> Newcomer? {
  stored = try db.requests.get(id)
  :waiting(lane_id, address) = try access.request(organizer, stored) else return none
  Newcomer { id, name: account.name_of(db, id), lane: lanes.known(db, lane_id), address }
}

// The address was only needed to decide, so neither decision keeps it.
export mutation let_in(staff: Staff, edit db: State, seen: Seen<Newcomer>) {
  asking = still_waiting(db, staff, seen)
  db.requests.remove(asking.id)
  db.residents.put(asking.id, state.Resident { lane_id: asking.lane.id })
}

export mutation decline(staff: Staff, edit db: State, seen: Seen<Newcomer>) {
  asking = still_waiting(db, staff, seen)
  db.requests.put(asking.id, Private(asking.id, Request.declined))
}

fn still_waiting(db: State, staff: Staff, seen: Seen<Newcomer>) -> Newcomer {
  access.check_organizer(staff)
  current = newcomer(db, User.of_staff(staff), seen.value.id)
    else fail calls.not_found("That request has already been decided.")
  seen.check_unchanged(current)
  current
}

// Puts someone in a lane without their asking. With no lane, they go back to being a newcomer.
export mutation place(staff: Staff, edit db: State, edit tx: Tx, id: Text, lane_id: Text?) {
  access.check_organizer(staff)
  account = tx.members.get(id) else fail calls.not_found("That account no longer exists.")
  if account.role > 0 { fail calls.invalid("Staff can't be residents of a lane.") }

  forget_home(edit db, id)
  if lane_id is some(chosen) {
    db.residents.put(id, state.Resident { lane_id: lanes.find(db, chosen).id })
  }
}

pub fn forget_home(edit db: State, id: Str) {
  db.requests.remove(id)
  db.residents.remove(id)
}

pub fn lane_of(db: State, id: Str) -> Lane? { lanes.known(db, (try db.residents.get(id)).lane_id) }
