// Each account has one role, which is saved as its rank (`user.role`). Liaisons and organizers are
// the staff, and an export that takes `Staff` in place of `User` refuses anyone else.

// A liaison speaks for the sewer project, and an organizer runs the forum. Neither may do all that
// a lower rank does, so access.stet says who may do what.
pub type Role = resident | liaison | organizer

// The gap is for roles that are added later, since a saved rank can't change its meaning.
pub table Role.rank(self) -> Int {
  :resident  => 0
  :liaison   => 1
  :organizer => 5
}

pub fn with_rank(rank: Int) -> Role {
  // The rules and the code both call this, so only these claims would notice a mistake in it.
  claim (result is :resident) == (rank <= 0)
  claim (result is :organizer) == (rank >= 5)

  if rank >= Role.organizer.rank() { return :organizer }
  if rank >= Role.liaison.rank() { :liaison } else { :resident }
}
