// Whether a thread is still waiting for a date. As with a promise's stage, none of this is saved.
import time { Date }
import ./days { day_of, days_between }
import ./state { State, Thread }

// A thread is the first of these that fits.
pub type Standing = promised | removed | waiting

pub fn standing(db: State, id: Str, thread: Thread) -> Standing {
  if db.promises.count_by(it => it.thread, id) > 0 { return :promised }
  if thread.title is none { :removed } else { :waiting }
}

// How long it had waited by that day.
pub fn days(thread: Thread, until: Date) -> Int { days_between(day_of(thread.started_at), until) }
