// Whether a thread is still waiting for a date. As with a promise's stage, none of this is saved.
import time { Date }
import ./days { day_of, days_between }
import ./state { Promise, State, Thread, Vote }

// A thread is the first of these that fits.
pub type Standing = promised | removed | closed | waiting

pub fn standing(db: State, id: Str, thread: Thread) -> Standing {
  claim (result is :promised) == any key: Text { db.promises.row(key)?.thread_id == id }
  claim (result is :removed) == (result is not :promised and thread.title is none)
  claim (result is :closed)
    == (result is not :promised | :removed and is_closed(thread.author_id, counted(db, id, thread)))

  if db.promises.count_by(it => it.thread, id) > 0 { return :promised }
  if thread.title is none { return :removed }
  if is_closed(thread.author_id, counted(db, id, thread)) { :closed } else { :waiting }
}

// They're oldest first.
pub fn votes(db: State, id: Str) -> List<Vote> {
  spec saved = db.votes.entries().filter(row => row.0.0 == id)
  claim result == saved.map(row => row.1)

  rows = db.votes.all().under(id).to_list()
  proof same_members_sorted(rows, saved, (a, b) => a.0 < b.0)
  rows.map(row => row.1)
}

// Only a thread's own lane can close it, so this leaves out the says that were given in any other.
pub fn counted(db: State, id: Str, thread: Thread) -> List<Vote> {
  spec first_lane = db.lane_changes.row((id, 0))?.old_lane_id else thread.lane_id
  claim result == votes(db, id).filter(vote => {
    vote.choice is not :no_date_needed or (vote.lane_id else first_lane) == thread.lane_id
  })

  votes(db, id).filter(vote => counts(db, id, thread, vote))
}

pub fn counts(db: State, id: Str, thread: Thread, vote: Vote) -> Bool {
  vote.choice is :still_a_problem or lane_of(db, id, thread, vote) == thread.lane_id
}

// The lane in which a vote was given.
pub fn lane_of(db: State, id: Str, thread: Thread, vote: Vote) -> Text {
  if vote.lane_id is some(lane_id) { return lane_id }
  first_change = db.lane_changes.get((id, 0)) else return thread.lane_id
  first_change.old_lane_id
}

fn is_closed(author_id: Str, cast: [Vote]) -> Bool {
  // It takes two different people whose says stand, or its author if it has never been reopened.
  spec two_say = any i in 0..cast.size {
    any j in 0..cast.size {
      stands(cast, i) and stands(cast, j) and cast[i].author_id != cast[j].author_id
    }
  }

  spec author_says = stands(cast, 0) and cast.any(vote => vote.author_id == author_id)
  claim result == (two_say or author_says)

  current = says(cast)
  first = current.first() else return false
  current.any(say => say.author_id != first.author_id)
    or (first.author_id == author_id and last_reopening(cast) is none)
}

// Whether the vote at `at` is a say that no reopening has followed.
spec fn stands(cast: [Vote], at: Int) -> Bool {
  0 <= at < cast.size and every later in at..cast.size { cast[later].choice is :no_date_needed }
}

// The votes of "No date needed" that haven't lapsed.
pub fn says(cast: [Vote]) -> [Vote] {
  from cast
  claim result.size <= cast.size and result == cast[cast.size - result.size..]
  claim every at in 0..cast.size { stands(cast, at) == (at >= cast.size - result.size) }

  reopening = last_reopening(cast) else return cast
  cast[reopening + 1..]
}

fn last_reopening(cast: [Vote]) -> Size? {
  cast.find_last_where(vote => vote.choice is :still_a_problem)
}

// How long it had waited by that day.
pub fn days(thread: Thread, until: Date) -> Int {
  claim result == until.day_number() - day_of(thread.started_at).day_number()

  days_between(day_of(thread.started_at), until)
}

// How long its thread had waited when this promise was made, if it was the thread's first.
pub fn ended_by(db: State, id: Str, promise: Promise) -> Int? {
  claim if result is some(waited) {
    db.threads.row(promise.thread_id) is some(saved)
      and waited == day_of(promise.made_at).day_number() - day_of(saved.started_at).day_number()
  }

  first = db.promises.all_with_key(it => it.thread, promise.thread_id).limit(1).keys()
  if not first.has(id) { return none }
  thread = db.threads.get(promise.thread_id) else panic("a thread stays for good")
  days(thread, day_of(promise.made_at))
}

// The harm is one person, perhaps a friend of the project's, who makes a neighbor's problem vanish.
// However often they vote, they can only close their own thread, and not once it's been reopened.
pub proof fn nobody_closes_anothers_problem_alone(author_id: Text, cast: [Vote], voter_id: Text) {
  require every vote in cast {
    vote.choice is :still_a_problem or vote.author_id == voter_id
  }

  claim if is_closed(author_id, cast) {
    voter_id == author_id and cast.all(vote => vote.choice is :no_date_needed)
  }
}

pub proof fn a_reopening_always_reopens(author_id: Text, cast: [Vote]) {
  require cast.last()?.choice == :still_a_problem
  claim not is_closed(author_id, cast) and says(cast).is_empty()
}

// The harm is an organizer who lends a thread to a friendly lane to get it closed, or adds one
// lane's say to another's. However many say it elsewhere, one neighbor here can't close it.
pub proof fn no_other_lane_helps_to_close_it(db: State, id: Text, thread: Thread, voter_id: Text) {
  require every vote in votes(db, id) {
    vote.author_id == voter_id or lane_of(db, id, thread, vote) != thread.lane_id
  }

  claim if standing(db, id, thread) is :closed {
    voter_id == thread.author_id
      and votes(db, id).any(vote => lane_of(db, id, thread, vote) == thread.lane_id)
  }
}
