// Who may see and do what. Queries and mutations ask these functions, and don't test the user
// themselves.
import calls
import server/backend { Staff, User }
import server/private_rows { Private }
import server/store
import ./roles
import ./roles { Role }
import ./state { Post, Request, State, Thread }

// ## People

// The project's liaisons have no say over the residents who judge their work.
pub fn check_organizer(staff: Staff) {
  claim succeeds == (staff.role >= Role.organizer.rank())

  if roles.with_rank(staff.role) is not :organizer {
    fail calls.forbidden("Only an organizer can do that.")
  }
}

// A request says where someone lives, so it's none for all but them and the organizers.
pub fn request(user: User, stored: Private<Request>) -> read Request? {
  from stored

  claim if result is not none {
    stored.owner == user.id or user.role >= Role.organizer.rank()
  }

  if stored.owner != user.id and roles.with_rank(user.role) is not :organizer { return none }
  stored.read(private_rows.read_as(stored.owner))
}

pub fn check_may_ask_to_join_lane(user: User) {
  if roles.with_rank(user.role) is not :resident {
    fail calls.forbidden("Staff can't be residents of a lane.")
  }
}

// ## The forum

// Staff, or a resident who has been let in. Only `member` makes one, so a query that reads the
// forum can't skip that check. Staff have no lane.
pub check Member { pub readonly id: Text, pub readonly role: Role, pub readonly lane_id: Text? }

pub fn member(db: State, user: User) -> Member {
  claim succeeds == (user.role > 0 or db.residents.has(user.id))

  role = roles.with_rank(user.role)
  if role is not :resident { return Member { id: user.id, role, lane_id: none } }

  resident = db.residents.get(user.id)
    else fail calls.forbidden("The forum opens once an organizer has let you in to your lane.")
  Member { id: user.id, role, lane_id: resident.lane_id }
}

// Every member may read every thread, since a blocked stair stops more than its own lane.
pub fn thread(db: State, _member: Member, id: Str) -> Thread {
  db.threads.get(id) else fail calls.not_found("There's no such thread.")
}

// They're in the order of their latest posts.
pub fn threads(
  db: State,
  _member: Member,
) -> store.Iter<Text, Thread, store.InMemory, store.ByIndex<Moment>> {
  from db
  claim not result.has_started

  db.threads.all_by(it => it.activity)
}

pub fn post(_member: Member, stored: Private<Post>) -> read Post {
  from stored

  stored.read(private_rows.read_as(stored.owner)) else panic("that reader is its owner's")
}

// The lane in which a member may start threads.
pub fn own_lane(member: Member) -> Text {
  member.lane_id else fail calls.forbidden("Only residents start threads.")
}
