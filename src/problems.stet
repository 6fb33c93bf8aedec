// What the public may know of a lane's threads. It has nobody's name, and nothing that anyone
// wrote.
import fields
import time { Date }
import ./days { day_of }
import ./state { State, Thread, Topic }
import ./waiting
import ./waiting { Standing }

// A thread that's waiting for a date.
pub data Problem { key id: Text, topic: Topic, started_on: Date, days: Int, is_answered: Bool }

// Those that are waiting are listed, earliest started first, and the rest are only counted.
pub data Problems { waiting: List<Problem>, closed: Int, removed: Int }

// How many threads are waiting, and for how many days the earliest has been.
pub data Backlog { count: Int, longest: Int? }

pub Backlog is fields.Fields

pub fn in_lane(db: State, lane_id: Str, today: Date) -> Problems {
  claim result.are_true(db, lane_id, today)
  claim result.backlog().is_true(db, lane_id, today)

  rows = db.threads.all_with_key(it => it.lane, lane_id).to_list()
  proof same_members_sorted(rows, threads_in(db, lane_id), (a, b) => a.0 < b.0)
  var listed = List<Problem>(), closed = 0, removed = 0
  for done, (id, thread) in rows {
    invariant listed.map(it => it.id) == with_standing(db, rows[..done], :waiting).map(row => row.0)
    invariant every it in listed { it.is_true(db, today) }
    invariant closed == with_standing(db, rows[..done], :closed).size
    invariant removed == with_standing(db, rows[..done], :removed).size

    match waiting.standing(db, id, thread) {
      :promised => {}
      :removed => removed += 1
      :closed => closed += 1
      :waiting => listed.push(problem(id, thread, today))
    }
  }

  // Ids are in the order that their threads were started in.
  listed.sort_by(it => (it.started_on.day_number(), it.id[..]))
  found = Problems { waiting: listed, closed, removed }
  proof true_problems_give_a_true_backlog(found, db, lane_id, today)
  found
}

fn problem(id: Str, thread: Thread, today: Date) -> Problem {
  Problem {
    id,
    topic: thread.topic,
    started_on: day_of(thread.started_at),
    days: waiting.days(thread, today),
    is_answered: thread.is_answered,
  }
}

pub fn Problems.backlog(self) -> Backlog {
  Backlog { count: @waiting.size, longest: @waiting.map(it => it.days).max() }
}

pub fn total(backlogs: [Backlog]) -> Backlog {
  claim result.sums_up(backlogs)

  Backlog {
    count: backlogs.sum(it => it.count),
    longest: backlogs.filter_map(it => it.longest).max(),
  }
}

// ## What the figures mean

spec fn threads_in(db: State, lane_id: Str) -> List<(Text, Thread)> {
  db.threads.entries().filter(row => row.1.lane_id == lane_id)
}

spec fn with_standing(
  db: State,
  rows: [(Text, Thread)],
  standing: Standing,
) -> List<(Text, Thread)> {
  rows.filter(row => waiting.standing(db, row.0, row.1) == standing)
}

// Each of the lane's threads that has no promise is listed or counted, once. This leaves nothing
// open, not even the order, so nothing else about a thread can show in them.
pub spec fn Problems.are_true(self, db: State, lane_id: Str, today: Date) -> Bool {
  rows = threads_in(db, lane_id)
  @closed == with_standing(db, rows, :closed).size
    and @removed == with_standing(db, rows, :removed).size
    and is_permutation(
      @waiting.map(it => it.id),
      with_standing(db, rows, :waiting).map(row => row.0),
    )
    and every it in @waiting { it.is_true(db, today) }
    and every i in 1..@waiting.size { may_precede(@waiting[i - 1], @waiting[i]) }
}

spec fn Problem.is_true(self, db: State, today: Date) -> Bool {
  db.threads.row(@id) is some(thread)
    and @topic == thread.topic
    and @started_on == day_of(thread.started_at)
    and @days == today.day_number() - @started_on.day_number()
    and @is_answered == thread.is_answered
}

spec fn may_precede(a: Problem, b: Problem) -> Bool {
  a.days > b.days or (a.days == b.days and a.id <= b.id)
}

pub spec fn Backlog.is_true(self, db: State, lane_id: Str, today: Date) -> Bool {
  rows = with_standing(db, threads_in(db, lane_id), :waiting)
  @count == rows.size
    and if @longest is some(days) {
      rows.any(row => waiting.days(row.1, today) == days)
        and rows.all(row => waiting.days(row.1, today) <= days)
    } else {
      rows.is_empty()
    }
}

pub spec fn Backlog.sums_up(self, parts: [Backlog]) -> Bool {
  @count == parts.sum(part => part.count)
    and (@longest is none or parts.any(part => part.longest == @longest))
    and every part in parts {
      if part.longest is some(days) { @longest is some(most) and days <= most }
    }
}

proof fn true_problems_give_a_true_backlog(found: Problems, db: State, lane_id: Str, today: Date) {
  require found.are_true(db, lane_id, today)
  claim found.backlog().is_true(db, lane_id, today)

  rows = with_standing(db, threads_in(db, lane_id), :waiting)
  prove every row in rows { db.threads.row(row.0) == row.1 }
  prove every it in found.waiting { rows.map(row => row.0).has(it.id) }
  prove every row in rows { found.waiting.map(it => it.id).has(row.0) }
  prove every it in found.waiting { rows.any(row => waiting.days(row.1, today) == it.days) }
  prove every row in rows {
    found.waiting.any(it => waiting.days(row.1, today) == it.days)
  }
}
