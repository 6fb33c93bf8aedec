// Who may see and do what. Queries and mutations ask these functions, and don't test the user
// themselves.
import calls
import server/backend { Staff }
import ./roles

// The project's liaisons have no say over the residents who judge their work.
pub fn check_organizer(staff: Staff) {
  if roles.with_rank(staff.role) is not :organizer {
    fail calls.forbidden("Only an organizer can do that.")
  }
}
