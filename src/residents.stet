// Who lives in which lane. A newcomer asks to be let in, and an organizer decides.
import calls { Edit, Seen }
import server/backend { Staff, Tx, User }
import server/private_rows { Private }
import ./access
import ./account
import ./lanes
import ./lanes { Lane }
import ./state { database, Request, State }
import ./visible { check_visible }

pub type Address = state.Address

pub type MyRequest = not_asked | waiting(lane: Lane, address: Address) | declined

export query my_request(user: User, db: State) -> MyRequest {
  stored = db.requests.get(user.id) else return :not_asked
  match access.request(user, stored) else panic("it's saved under its owner's id") {
    :waiting(lane_id, address) => :waiting(lanes.find(db, lane_id), address)
    :declined => :declined
  }
}

// A resident who has moved asks in the same way, and stays in their old lane until it's decided.
export mutation ask(user: User, edit db: State, lane_id: Text, address: Address) {
  access.check_may_live_in_a_lane(user.role)
  check_visible(address, "address")
  lane = lanes.find(db, lane_id)
  db.requests.put(user.id, Private(user.id, Request.waiting(lane.id, address)))
}

pub data Newcomer { key id: Text, name: Text, lane: Lane, address: Address }

export query newcomers(staff: Staff, db: State) -> List<Newcomer> {
  access.check_organizer(staff)
  pending(db, User.of_staff(staff))
}

pub fn pending(db: State, organizer: User) -> List<Newcomer> {
  db.requests.all().keys().filter_map(id => newcomer(db, organizer, id))
}

fn newcomer(db: State, organizer: User, id: Str) -> Newcomer? {
  stored = try db.requests.get(id)
  :waiting(lane_id, address) = try access.request(organizer, stored) else return none
  Newcomer { id, name: account.name_of(db, id), lane: lanes.known(db, lane_id), address }
}

// The address was only needed to decide, so neither decision keeps it.
export mutation let_in(staff: Staff, edit db: State, edit tx: Tx, seen: Seen<Newcomer>) {
  asking = still_pending(db, staff, seen)
  settle(edit db, tx, asking.id, asking.lane.id)
}

export mutation decline(staff: Staff, edit db: State, seen: Seen<Newcomer>) {
  asking = still_pending(db, staff, seen)
  db.requests.put(asking.id, Private(asking.id, Request.declined))
}

fn still_pending(db: State, staff: Staff, seen: Seen<Newcomer>) -> Newcomer {
  access.check_organizer(staff)
  current = newcomer(db, User.of_staff(staff), seen.value.id)
    else fail calls.not_found("That request has already been decided.")
  seen.check_unchanged(current)
  current
}

// Changes someone's lane without their asking. An empty id takes them back to being a newcomer.
export mutation place(
  staff: Staff,
  edit db: State,
  edit tx: Tx,
  id: Text,
  lane_id: Edit<Text>,
) -> Text {
  access.check_organizer(staff)
  chosen = lane_id.over(Text(db.residents.get(id)?.lane_id else ""))
  if chosen.is_empty() { db.residents.remove(id) } else { settle(edit db, tx, id, chosen) }
  chosen
}

pub fn settle(edit db: State, tx: Tx, id: Str, lane_id: Str) {
  member = tx.members.get(id) else fail calls.not_found("That account no longer exists.")
  access.check_may_live_in_a_lane(member.role)
  db.requests.remove(id)
  db.residents.put(id, state.Resident { lane_id: lanes.find(db, lane_id).id })
}

pub data Headcount { lane: Lane, residents: Int }

// This counts only the residents who could confirm a promise.
export query headcounts(staff: Staff) -> List<Headcount> {
  access.check_organizer(staff)
  db = database.state()
  active = database.members()
    .list().items
    .filter(it => not it.disabled and not it.invited and not db.ever_staff.has(it.id))
  homes = active.filter_map(member => db.residents.get(member.id))
  lanes.all(db)
    .map(lane => Headcount { residents: homes.count(home => home.lane_id == lane.id), lane })
}

pub fn forget_home(edit db: State, id: Str) {
  db.requests.remove(id)
  db.residents.remove(id)
}

pub fn lane_of(db: State, id: Str) -> Lane? { lanes.known(db, (try db.residents.get(id)).lane_id) }
