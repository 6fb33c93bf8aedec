// Who may see and do what. Queries and mutations ask these functions, and don't decide that
// themselves.
import calls
import time { Date }
import server/backend { Staff, User }
import server/private_rows { Private }
import server/store
import ./days { day_of, days_between }
import ./progress { History }
import ./roles
import ./roles { Role }
import ./state { Choice, Photo, Post, Request, State, Thread }
import ./waiting

// ## People

// The project's liaisons have no power over the residents who judge their work.
pub fn check_organizer(staff: Staff) {
  claim succeeds == (staff.role >= Role.organizer.rank())

  if roles.with_rank(staff.role) is not :organizer {
    fail calls.forbidden("Only an organizer can do that.")
  }
}

// The store refuses anyone's change to their own account, so the page doesn't offer one.
pub fn may_manage(staff: Staff, id: Str) -> Bool { id != staff.id }

// A request says where someone lives, so it's none for all but them and the organizers.
pub fn request(user: User, stored: Private<Request>) -> read Request? {
  from stored

  claim if result is not none {
    stored.owner == user.id or user.role >= Role.organizer.rank()
  }

  if stored.owner != user.id and roles.with_rank(user.role) is not :organizer { return none }
  stored.read(private_rows.read_as(stored.owner))
}

pub fn check_may_live_in_a_lane(rank: Int) {
  if roles.with_rank(rank) is not :resident {
    fail calls.forbidden("Staff can't be residents of a lane.")
  }
}

// ## The forum

// Staff, or a resident who has been let in. Only `member` makes one, so a query that reads the
// forum can't skip that check. Staff have no lane.
pub check Member { pub readonly id: Text, pub readonly role: Role, pub readonly lane_id: Text? }

pub fn member(db: State, user: User) -> Member {
  claim succeeds == (user.role > 0 or db.residents.has(user.id))

  // `check_action` trusts these, so a slip here could shut a resident out of their own lane.
  claim if succeeds {
    result.id == user.id
      and result.role == roles.with_rank(user.role)
      and result.lane_id == if user.role > 0 { none } else { db.residents.row(user.id)?.lane_id }
  }

  role = roles.with_rank(user.role)
  if role is not :resident { return Member { id: user.id, role, lane_id: none } }

  resident = db.residents.get(user.id)
    else fail calls.forbidden("The forum opens once an organizer has let you in to your lane.")
  Member { id: user.id, role, lane_id: resident.lane_id }
}

pub fn is_member(db: State, user: User) -> Bool {
  _ = member(db, user) catch _ { return false }
  true
}

// Such a member never votes or answers, even once they live in a lane.
fn is_or_was_staff(db: State, member: Member) -> Bool {
  member.role is not :resident or db.ever_staff.has(member.id)
}

// Every member may read every thread, since a blocked stair stops more than its own lane.
pub fn thread(db: State, _member: Member, id: Str) -> Thread {
  db.threads.get(id) else fail calls.not_found("There's no such thread.")
}

// They're in the order of their latest posts.
pub fn threads(
  db: State,
  _member: Member,
) -> store.Iter<Text, Thread, store.InMemory, store.ByIndex<Moment>> {
  from db
  claim not result.has_started

  db.threads.all_by(it => it.activity)
}

// Whether a thread is on the member's "For you" while it's waiting for a date.
pub fn is_theirs_to_follow(member: Member, saved: Thread) -> Bool {
  member.role is :liaison or member.lane_id == saved.lane_id
}

pub fn post(_member: Member, stored: Private<Post>) -> read Post {
  from stored

  stored.read(private_rows.read_as(stored.owner)) else panic("that reader is its owner's")
}

pub fn photo(db: State, _member: Member, id: Str) -> Photo {
  db.photos.get(id) else fail calls.not_found("That photo has been removed.")
}

const photos_per_post = 4

pub fn may_add_photo(db: State, member: Member, post_id: Str, stored: Private<Post>) -> Bool {
  check_may_add_photo(db, member, post_id, stored) catch _ { return false }
  true
}

pub fn check_may_add_photo(db: State, member: Member, post_id: Str, stored: Private<Post>) {
  if stored.owner != member.id {
    fail calls.forbidden("You can only add photos to your own posts.")
  }

  if post(member, stored).body is not :written(_) {
    fail calls.invalid("That post has been removed.")
  }

  if db.photos.count_by(it => it.post, post_id) >= photos_per_post {
    fail calls.invalid("A post can have up to four photos.")
  }
}

// A resident may think better of what they wrote. The project can't unsay anything, even by way of
// a liaison who has stepped down.
pub fn may_remove(db: State, member: Member, author_id: Str) -> Bool {
  member.role is :organizer or (member.id == author_id and not db.ever_staff.has(member.id))
}

// The lane in which a member may start threads.
pub fn own_lane(member: Member) -> Text {
  member.lane_id else fail calls.forbidden("Only residents start threads.")
}

pub fn may_change_lane(member: Member) -> Bool { member.role is :organizer }

// ## Closing and reopening

pub fn may_vote(db: State, member: Member, id: Str, saved: Thread, choice: Choice) -> Bool {
  check_vote(db, member, id, saved, choice) catch _ { return false }
  true
}

pub fn check_vote(db: State, member: Member, id: Str, saved: Thread, choice: Choice) {
  // The rules would hold if every vote were refused, so this claims just when one is allowed.
  spec standing = waiting.standing(db, id, saved)
  spec has_said =
    waiting.says(waiting.counted(db, id, saved)).any(say => say.author_id == member.id)
  claim succeeds
    == (member.role is :resident
      and member.lane_id == saved.lane_id
      and not db.ever_staff.has(member.id)
      and if choice is :still_a_problem {
        standing is :closed
      } else {
        standing is :waiting and not has_said
      })

  if is_or_was_staff(db, member) or member.lane_id != saved.lane_id {
    fail calls.forbidden(
      "Only residents of that lane who have never been staff can close or reopen a thread."
    )
  }

  match (waiting.standing(db, id, saved), choice) {
    (:promised, _) => fail calls.invalid("This thread already has a promise.")
    (:removed, _) => fail calls.invalid("This thread has been removed.")
    (:closed, :no_date_needed) => fail calls.invalid("This thread is already closed.")
    (:waiting, :still_a_problem) => fail calls.invalid("This thread is already waiting for a date.")
    (:closed, :still_a_problem) => {}
    (:waiting, :no_date_needed) => if waiting.says(waiting.counted(db, id, saved))
        .any(say => say.author_id == member.id) {
      fail calls.invalid("You've already said that. It takes two different residents.")
    }
  }
}

// ## Promises

pub type Action = move | report | confirm | dispute

// A trench that has been filled badly may not sink until it rains.
const days_to_dispute = 7

pub fn may_promise(member: Member) -> Bool { member.role is :liaison }

// Whoever may make a promise may also move or report any other.
pub fn check_liaison(member: Member) {
  if not may_promise(member) { fail calls.forbidden("Only a project liaison can do that.") }
}

pub fn may_hide(member: Member) -> Bool { member.role is :organizer }

// The page asks this, so it offers only what the server would allow.
pub fn may(db: State, member: Member, history: History, action: Action, today: Date) -> Bool {
  check_action(db, member, history, action, today) catch _ { return false }
  true
}

pub fn check_action(db: State, member: Member, history: History, action: Action, today: Date) {
  // The rules would all hold if every answer were refused, so this claims that a resident can
  // always dispute work that their lane is checking, and confirm it unless they already have.
  claim if history.stage() is :reported
      and member.role is :resident
      and member.lane_id == history.promise.lane_id
      and not db.ever_staff.has(member.id) {
    if action is :dispute or (action is :confirm and not history.has_confirmed(member.id)) {
      succeeds
    }
  }

  // Likewise, a liaison can always move or report a promise that's with the project, and only then.
  claim if action is :move | :report {
    succeeds == (member.role is :liaison and history.stage() is :open | :disputed)
  }

  if action is :move | :report {
    check_liaison(member)
    check_with_project(history)
  } else {
    check_may_answer_for(db, member, history.promise.lane_id)
    check_open_to_answer(history, member.id, action, today)
  }
}

fn check_with_project(history: History) {
  match history.stage() {
    :open | :disputed => {}
    :reported => fail calls.invalid("This has been reported done, and the lane is checking it.")
    :kept => fail calls.invalid("This promise has already been kept.")
  }
}

fn check_may_answer_for(db: State, member: Member, lane_id: Str) {
  if is_or_was_staff(db, member) {
    fail calls.forbidden("Nobody who is or has been staff can confirm or dispute a promise.")
  }

  if member.lane_id != lane_id {
    fail calls.forbidden("Only residents of that lane can confirm or dispute this.")
  }
}

fn check_open_to_answer(history: History, resident_id: Str, action: Action, today: Date) {
  match history.stage() {
    :open => fail calls.invalid("The project hasn't reported this done yet.")
    :disputed if action is :confirm =>
      fail calls.invalid("This has been disputed, so the project has to report it done again.")
    :kept if is_final(history, today) => fail calls.invalid(
      "This was settled over a week ago. If the problem is back, start a new thread."
    )
    else => {}
  }

  if action is :confirm and history.has_confirmed(resident_id) {
    fail calls.invalid("You've already confirmed this. It takes two different residents.")
  }

  if history.has_disputed(resident_id) { fail calls.invalid("You've already disputed this.") }
}

fn is_final(history: History, today: Date) -> Bool {
  history.second_confirmation() is some(step)
    and days_between(day_of(step.at), today) > days_to_dispute
}

// For a promise that's kept.
pub fn last_day_to_dispute(history: History) -> Date? {
  // It's the day after which `check_action` refuses a dispute.
  claim every today: Date {
    if result is some(last) {
      is_final(history, today) == (today.day_number() > last.day_number())
    }
  }

  day_of((try history.second_confirmation()).at).plus_days(days_to_dispute)
}
