// The public board, which has each lane's kept, moved and overdue promises, and its threads that
// are still waiting for one.
part board_proofs

import fields
import time { Date }
import server/backend { Now, User }
import ./days { day_of }
import ./lanes
import ./lanes { Lane }
import ./problems
import ./problems { Backlog, Problems }
import ./records
import ./records { Record }
import ./state { Promise, State }
import ./visible { reading_key }

// Each promise is in just one of `kept`, `overdue` and `not_due`. `kept_late` is a part of `kept`,
// and a promise of any kind may also be `moved`.
pub data Tally { promised: Int, kept: Int, kept_late: Int, moved: Int, overdue: Int, not_due: Int }

pub Tally is fields.Fields

fn tally(promises: [Record]) -> Tally {
  claim every figure: Figure {
    result.figure(figure) == promises.count(record => is_shown_as(record, figure))
  }

  Tally {
    promised: promises.size,
    kept: promises.count(record => record.stage is :kept),
    kept_late: promises.count(record => record.stage is :kept and record.days_late > 0),
    moved: promises.count(record => not record.moves.is_empty()),
    overdue: promises.count(record => record.is_overdue),
    not_due: promises.count(record => record.stage is not :kept and not record.is_overdue),
  }
}

// The page's table sorts by `sort_name`, which has no stray spaces or invisible characters.
pub data LaneTally { key id: Text, name: Text, sort_name: Text, tally: Tally, backlog: Backlog }

pub LaneTally is fields.Fields

pub data Overview {
  total: Tally,
  backlog: Backlog,
  lanes: List<LaneTally>,
  most_overdue: List<Record>,
}

const most_overdue_shown = 3

export query overview(_user: User?, db: State, now: Now) -> Overview by anyone {
  // Each lane has one row, which counts that lane's promises.
  claim succeeds and result.lanes.all_distinct(row => row.id)
  claim succeeds and every id: Text { result.lanes.any(row => row.id == id) == db.lanes.has(id) }
  claim succeeds and every row in result.lanes {
    db.lanes.row(row.id)?.name == row.name
      and row.tally.counts(db, records.promised_to(db, row.id), day_of(now))
  }

  // The total counts every promise once. rules.stet sees to it that each one's lane exists.
  claim succeeds
    and if every (_, promise) in db.promises.entries() { db.lanes.has(promise.lane_id) } {
      result.total.counts(db, db.promises.entries(), day_of(now))
    }

  claim succeeds and result.most_overdue.size == min(3, result.total.overdue)
  claim succeeds and every record in result.most_overdue {
    record.is_true(db, day_of(now)) and record.is_overdue
  }

  claim succeeds and every record in result.most_overdue { record.exposes_nothing(db) }

  // Each row has its lane's waiting threads, and the total has all the rows'.
  claim succeeds and every row in result.lanes { row.backlog.is_true(db, row.id, day_of(now)) }
  claim succeeds and result.backlog.sums_up(result.lanes.map(row => row.backlog))

  (today, all_lanes) = (day_of(now), lanes.all(db))
  by_lane = promises_by_lane(db, all_lanes, today)
  prove every i in 0..all_lanes.size {
    agree(by_lane[i], db, records.promised_to(db, all_lanes[i].id), today)
  } by {
    true_records_agree(by_lane[i], db, records.promised_to(db, all_lanes[i].id), today)
  }

  proof lanes_add_up(by_lane, db, all_lanes, all_lanes.size, today)
  proof no_lane_is_left_out(db, all_lanes)
  overview_of(all_lanes, by_lane, backlogs(db, all_lanes, today))
}

// This is handed only what's public. The three lists are in the same order.
fn overview_of(all_lanes: [Lane], by_lane: [List<Record>], waits: [Backlog]) -> Overview {
  claim every record in result.most_overdue { by_lane.any(promises => promises.has(record)) }

  everything = by_lane.flat_map(promises => promises)
  Overview {
    total: tally(everything),
    backlog: problems.total(waits),
    lanes: List.filled_by(all_lanes.size, i => LaneTally {
      id: all_lanes[i].id,
      name: all_lanes[i].name,
      sort_name: reading_key(all_lanes[i].name),
      tally: tally(by_lane[i]),
      backlog: waits[i],
    }),
    most_overdue: longest_overdue(everything),
  }
}

pub fn promises_by_lane(db: State, all_lanes: [Lane], today: Date) -> List<List<Record>> {
  claim every promises in result {
    every record in promises { record.is_true(db, today) }
  }

  all_lanes.map(lane => records.in_lane(db, lane.id, today))
}

pub fn backlogs(db: State, all_lanes: [Lane], today: Date) -> List<Backlog> {
  all_lanes.map(lane => problems.in_lane(db, lane.id, today).backlog())
}

fn longest_overdue(promises: [Record]) -> List<Record> {
  claim every record in result { promises.has(record) and record.is_overdue }
  claim result.size == min(3, promises.count(record => record.is_overdue))

  var overdue = records.by_urgency(promises.filter(record => record.is_overdue))
  overdue.truncate(most_overdue_shown)
  overdue
}

pub data LaneBoard {
  lane: Lane,
  today: Date,
  tally: Tally,
  promises: List<Record>,
  backlog: Backlog,
  problems: Problems,
}

export query lane(_user: User?, db: State, now: Now, id: Text) -> LaneBoard by anyone {
  // It lists each of the lane's promises once, as it's saved, and counts just those.
  spec saved = records.promised_to(db, id)
  claim succeeds == db.lanes.has(id)
  claim if succeeds {
    result.lane.id == id and db.lanes.row(id)?.name == result.lane.name
  }

  claim if succeeds { result.today == day_of(now) }
  claim if succeeds {
    is_permutation(result.promises.map(record => record.version.id), saved.map(row => row.0))
  }

  claim if succeeds {
    every record in result.promises { record.is_true(db, result.today) }
  }

  claim if succeeds { result.tally.counts(db, saved, result.today) }
  claim if succeeds {
    every record in result.promises { record.exposes_nothing(db) }
  }

  claim if succeeds { result.problems.are_true(db, id, result.today) }
  claim if succeeds { result.backlog.is_true(db, id, result.today) }

  today = day_of(now)
  promises = records.in_lane(db, id, today)
  proof true_records_agree(promises, db, saved, today)
  threads = problems.in_lane(db, id, today)
  LaneBoard {
    lane: lanes.find(db, id),
    today,
    tally: tally(promises),
    promises: records.by_urgency(promises),
    backlog: threads.backlog(),
    problems: threads,
  }
}

// ## What the figures mean

type Figure = promised | kept | kept_late | moved | overdue | not_due

spec fn Tally.figure(self, figure: Figure) -> Int {
  match figure {
    :promised => @promised
    :kept => @kept
    :kept_late => @kept_late
    :moved => @moved
    :overdue => @overdue
    :not_due => @not_due
  }
}

// Whether these are the figures for those rows of `db.promises`.
spec fn Tally.counts(self, db: State, rows: [(Text, Promise)], today: Date) -> Bool {
  every figure: Figure {
    @figure(figure) == rows.count(row => counts_as(db, row.0, figure, today))
  }
}

// This goes by the saved history and not by a Record, so a slip in making one would show.
spec fn counts_as(db: State, id: Str, figure: Figure, today: Date) -> Bool {
  past = records.history(db, id) else return false
  first_day = past.promise.first_date.day_number()
  match figure {
    :promised => true
    :kept => past.stage() is :kept
    :kept_late => past.finished_on() is some(day) and day.day_number() > first_day
    :moved => past.steps.any(step => step.act is :moved(_, _))
    :overdue => past.stage() is not :kept and today.day_number() > first_day
    :not_due => past.stage() is not :kept and today.day_number() <= first_day
  }
}
