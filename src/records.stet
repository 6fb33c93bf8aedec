// A promise's public record. Anyone may be shown one, so it has nobody's name and nothing that a
// resident wrote.
import time { Date }
import ./days { day_of }
import ./lanes
import ./lanes { Lane }
import ./progress { History, Stage }
import ./state { Act, State }

// What someone saw when they chose to act on a promise. Only the project's moves and reports change
// it, so two neighbors who answer at once don't get in each other's way.
pub data Version { key id: Text, revision: Int }

pub data Event { day: Date, act: Act }

// - `moves` has each later date that was promised, in order.
// - `confirmations` counts those of the latest report.
// - `finished_on` is none until it's kept.
pub data Record {
  version: Version,
  lane: Lane,
  thread_id: Text,
  what: Text,
  made_on: Date,
  first_date: Date,
  current_date: Date,
  moves: List<Date>,
  stage: Stage,
  confirmations: Int,
  finished_on: Date?,
  is_overdue: Bool,
  days_late: Int,
  events: List<Event>,
}

pub fn history(db: State, id: Str) -> History? {
  History { promise: try db.promises.get(id), steps: db.steps.all().under(id).values() }
}

pub fn version(id: Str, of_history: History) -> Version {
  Version { id, revision: of_history.steps.count(step => not step.act.is_answer()) }
}

pub fn of(db: State, id: Str, past: History, today: Date) -> Record {
  Record {
    version: version(id, past),
    lane: lanes.known(db, past.promise.lane_id),
    thread_id: past.promise.thread_id,
    what: past.promise.what,
    made_on: day_of(past.promise.made_at),
    first_date: past.promise.first_date,
    current_date: past.current_date(),
    moves: past.dates()[1..],
    stage: past.stage(),
    confirmations: past.answers().count(step => step.act is :confirmed),
    finished_on: past.finished_on(),
    is_overdue: past.is_overdue(today),
    days_late: past.days_late(today),
    events: past.steps.map(step => Event { day: day_of(step.at), act: step.act }),
  }
}

pub fn in_lane(db: State, lane_id: Str, today: Date) -> List<Record> {
  ids = db.promises.all_with_key(it => it.lane, lane_id).keys()
  ids.map(id => of(db, id, history(db, id) else panic("the index has just found it"), today))
}

// The longest overdue comes first, then what's due soonest, and then what was kept most recently.
pub fn by_urgency(promises: [Record]) -> List<Record> {
  promises.sorted_by(record => match record.finished_on {
    none => (false, Int(record.first_date.day_number()))
    some(day) => (true, -Int(day.day_number()))
  })
}
