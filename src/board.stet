// The public board, which has each lane's kept, moved and overdue promises.
import fields
import time { Date }
import server/backend { Now, User }
import ./days { day_of }
import ./lanes
import ./lanes { Lane }
import ./records
import ./records { Record }
import ./state { State }

// Each promise is in just one of `kept`, `overdue` and `not_due`. `kept_late` is a part of `kept`,
// and a promise of any kind may also be `moved`.
pub data Tally { promised: Int, kept: Int, kept_late: Int, moved: Int, overdue: Int, not_due: Int }

pub Tally is fields.Fields

fn tally(promises: [Record]) -> Tally {
  Tally {
    promised: promises.size,
    kept: promises.count(record => record.stage is :kept),
    kept_late: promises.count(record => record.stage is :kept and record.days_late > 0),
    moved: promises.count(record => not record.moves.is_empty()),
    overdue: promises.count(record => record.is_overdue),
    not_due: promises.count(record => record.stage is not :kept and not record.is_overdue),
  }
}

pub data LaneTally { key id: Text, name: Text, tally: Tally }

pub LaneTally is fields.Fields

pub data Overview { total: Tally, lanes: List<LaneTally>, most_overdue: List<Record> }

const most_overdue_shown = 3

export query overview(_user: User?, db: State, now: Now) -> Overview by anyone {
  var everything = List<Record>(), tallies = List<LaneTally>()
  for lane in lanes.all(db) {
    promises = records.in_lane(db, lane.id, day_of(now))
    tallies.push(LaneTally { id: lane.id, name: lane.name, tally: tally(promises) })
    everything.append(promises)
  }

  var most_overdue = records.by_urgency(everything.filter(record => record.is_overdue))
  most_overdue.truncate(most_overdue_shown)
  Overview { total: tally(everything), lanes: tallies, most_overdue }
}

pub data LaneBoard { lane: Lane, today: Date, tally: Tally, promises: List<Record> }

export query lane(_user: User?, db: State, now: Now, id: Text) -> LaneBoard by anyone {
  promises = records.by_urgency(records.in_lane(db, id, day_of(now)))
  LaneBoard { lane: lanes.find(db, id), today: day_of(now), tally: tally(promises), promises }
}
