// Whether a thread is still waiting for a date. As with a promise's stage, none of this is saved.
import time { Date }
import ./days { day_of, days_between }
import ./state { Promise, State, Thread }

// A thread is the first of these that fits.
pub type Standing = promised | removed | waiting

pub fn standing(db: State, id: Str, thread: Thread) -> Standing {
  if db.promises.count_by(it => it.thread, id) > 0 { return :promised }
  if thread.title is none { :removed } else { :waiting }
}

// How long it had waited by that day.
pub fn days(thread: Thread, until: Date) -> Int { days_between(day_of(thread.started_at), until) }

// How long its thread had waited when this promise was made, if it was the thread's first.
pub fn ended_by(db: State, id: Str, promise: Promise) -> Int? {
  first = db.promises.all_with_key(it => it.thread, promise.thread_id).limit(1).keys()
  if not first.has(id) { return none }
  thread = db.threads.get(promise.thread_id) else panic("a thread stays for good")
  days(thread, day_of(promise.made_at))
}
