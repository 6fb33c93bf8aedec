// Who may see and do what. Queries and mutations ask these functions, and don't test the user
// themselves.
import calls
import server/backend { Staff, User }
import server/private_rows { Private }
import ./roles
import ./state { Request, State }

// ## People

// The project's liaisons have no say over the residents who judge their work.
pub fn check_organizer(staff: Staff) {
  claim succeeds == (staff.role >= roles.Role.organizer.rank())

  if roles.with_rank(staff.role) is not :organizer {
    fail calls.forbidden("Only an organizer can do that.")
  }
}

// A request says where someone lives, so it's none for all but them and the organizers.
pub fn request(user: User, stored: Private<Request>) -> read Request? {
  from stored

  claim if result is not none {
    stored.owner == user.id or user.role >= roles.Role.organizer.rank()
  }

  if stored.owner != user.id and roles.with_rank(user.role) is not :organizer { return none }
  stored.read(private_rows.read_as(stored.owner))
}

pub fn check_may_ask_to_join_lane(user: User) {
  if roles.with_rank(user.role) is not :resident {
    fail calls.forbidden("Staff can't be residents of a lane.")
  }
}
