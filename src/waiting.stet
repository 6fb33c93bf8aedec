// Whether a thread is still waiting for a date. As with a promise's stage, none of this is saved.
import time { Date }
import ./days { day_of, days_between }
import ./state { Promise, State, Thread, Vote }

// A thread is the first of these that fits.
pub type Standing = promised | removed | closed | waiting

pub fn standing(db: State, id: Str, thread: Thread) -> Standing {
  if db.promises.count_by(it => it.thread, id) > 0 { return :promised }
  if thread.title is none { return :removed }
  if is_closed(thread.author_id, votes(db, id)) { :closed } else { :waiting }
}

// They're oldest first.
pub fn votes(db: State, id: Str) -> List<Vote> { db.votes.all().under(id).to_list().map(row => row.1) }

fn is_closed(author_id: Str, cast: [Vote]) -> Bool {
  current = says(cast)
  first = current.first() else return false
  current.any(say => say.author_id != first.author_id)
    or (first.author_id == author_id and last_reopening(cast) is none)
}

// The votes of "No date needed" that haven't lapsed.
pub fn says(cast: [Vote]) -> [Vote] {
  from cast

  reopening = last_reopening(cast) else return cast
  cast[reopening + 1..]
}

fn last_reopening(cast: [Vote]) -> Size? {
  cast.find_last_where(vote => vote.choice is :still_a_problem)
}

// How long it had waited by that day.
pub fn days(thread: Thread, until: Date) -> Int { days_between(day_of(thread.started_at), until) }

// How long its thread had waited when this promise was made, if it was the thread's first.
pub fn ended_by(db: State, id: Str, promise: Promise) -> Int? {
  first = db.promises.all_with_key(it => it.thread, promise.thread_id).limit(1).keys()
  if not first.has(id) { return none }
  thread = db.threads.get(promise.thread_id) else panic("a thread stays for good")
  days(thread, day_of(promise.made_at))
}
