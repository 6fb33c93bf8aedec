// What the public may know of a lane's threads. It has nobody's name, and nothing that anyone
// wrote.
import fields
import time { Date }
import ./days { day_of }
import ./state { State, Thread, Topic }
import ./waiting

// A thread that's waiting for a date. `is_answered` says that a liaison has replied.
pub data Problem { key id: Text, topic: Topic, started_on: Date, days: Int, is_answered: Bool }

// Those that are waiting are listed, earliest started first, and the rest are only counted.
pub data Problems { waiting: List<Problem>, closed: Int, removed: Int }

// How many threads are waiting, and for how many days the earliest has been.
pub data Backlog { count: Int, longest: Int? }

pub Backlog is fields.Fields

pub fn in_lane(db: State, lane_id: Str, today: Date) -> Problems {
  var found = Problems { waiting: [], closed: 0, removed: 0 }
  for (id, thread) in db.threads.all_with_key(it => it.lane, lane_id).to_list() {
    match waiting.standing(db, id, thread) {
      :promised => {}
      :removed => found.removed += 1
      :closed => found.closed += 1
      :waiting => found.waiting.push(problem(id, thread, today))
    }
  }

  // Within a day they stay in the order of their ids, which is the order they were started in.
  found.waiting.sort_by(it => it.started_on)
  found
}

fn problem(id: Str, thread: Thread, today: Date) -> Problem {
  Problem {
    id,
    topic: thread.topic,
    started_on: day_of(thread.started_at),
    days: waiting.days(thread, today),
    is_answered: thread.is_answered,
  }
}

pub fn Problems.backlog(self) -> Backlog {
  Backlog { count: @waiting.size, longest: @waiting.map(it => it.days).max() }
}

pub fn total(backlogs: [Backlog]) -> Backlog {
  Backlog {
    count: backlogs.sum(it => it.count),
    longest: backlogs.filter_map(it => it.longest).max(),
  }
}
