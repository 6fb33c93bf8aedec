// A promise's public record. Anyone may be shown one, so it has nobody's name, nothing that a
// resident wrote, and no words that an organizer has hidden.
import time { Date }
import server/store
import ./days { day_of }
import ./lanes
import ./lanes { Lane }
import ./progress
import ./progress { History, Stage }
import ./state { Hiding, Promise, State, Step }
import ./waiting

// What someone saw when they chose to act on a promise. Only the project's moves and reports change
// it, so two neighbors who answer at once don't get in each other's way.
pub data Version { key id: Text, revision: Int }

// What a liaison wrote.
pub type Words = shown(Text) | hidden

// A step's `state.Act`, as the public may know it.
pub type Deed =
  | moved(date: Date, reason: Words)
  | reported(note: Words)
  | confirmed(done_by: Date)
  | disputed

pub data Event { day: Date, act: Deed }

// - `days_waited` is how long its thread waited for a date. Only a thread's first promise has that.
// - `moves` has each later date that was promised, in order.
// - `confirmations` counts those of the latest report.
// - `finished_on` is none until it's kept.
pub data Record {
  version: Version,
  lane: Lane,
  thread_id: Text,
  what: Words,
  made_on: Date,
  days_waited: Int?,
  first_date: Date,
  current_date: Date,
  moves: List<Date>,
  stage: Stage,
  confirmations: Int,
  finished_on: Date?,
  is_overdue: Bool,
  days_late: Int,
  events: List<Event>,
}

pub fn history(db: State, id: Str) -> History? {
  // It has every step that's saved for this promise, in order, and no other's.
  claim (result is none) == (db.promises.row(id) is none)
  claim if result is some(past) {
    db.promises.row(id) == past.promise and past.steps == saved_steps(db, id).map(row => row.1)
  }

  promise = try db.promises.get(id)
  rows = db.steps.all().under(id).to_list()
  proof same_members_sorted(rows, saved_steps(db, id), (a, b) => a.0 < b.0)
  History { promise, steps: rows.map(row => row.1) }
}

spec fn saved_steps(db: State, promise_id: Str) -> List<((Text, Text), Step)> {
  db.steps.entries().filter(row => row.0.0 == promise_id)
}

pub fn version(id: Str, of_history: History) -> Version {
  Version { id, revision: of_history.steps.count(step => not step.act.is_answer()) }
}

// Whether a record says just what the promise's history does, apart from hidden words.
pub spec fn Record.tells(self, db: State, past: History, today: Date) -> Bool {
  @version == version(@version.id, past)
    and @lane.id == past.promise.lane_id
    and @thread_id == past.promise.thread_id
    and @what.tell(past.promise.what, db, @version.id, 0)
    and @made_on == day_of(past.promise.made_at)
    and @days_waited == waiting.ended_by(db, @version.id, past.promise)
    and @first_date == past.promise.first_date
    and @moves == progress.moved_to(past.steps)
    and @current_date == (@moves.last() else @first_date)
    and @stage == past.stage()
    and @confirmations == past.answers().count(step => step.act is :confirmed(_))
    and @finished_on == past.finished_on()
    and @is_overdue == past.is_overdue(today)
    and @days_late == past.days_late(today)
    and @events.size == past.steps.size
    and every i, step in past.steps {
      @events[i].day == day_of(step.at) and match (@events[i].act, step.act) {
        (:moved(date, words), :moved(saved, reason)) =>
          date == saved and words.tell(reason, db, @version.id, i + 1)
        (:reported(words), :reported(note)) => words.tell(note, db, @version.id, i + 1)
        (:confirmed(day), :confirmed(_)) => past.day_given(i) == day
        (:disputed, :disputed) => true
        else => false
      }
    }
}

spec fn Words.tell(self, written: Str, db: State, id: Str, line: Int) -> Bool {
  match self {
    :shown(text) => text == written and not db.hidden.has((id, line))
    :hidden => db.hidden.has((id, line))
  }
}

// Whether none of the words that it carries are ones that an organizer has hidden.
pub spec fn Record.exposes_nothing(self, db: State) -> Bool {
  (@what is :hidden or not db.hidden.has((@version.id, 0))) and every i, shown in @events {
    if db.hidden.has((@version.id, i + 1)) {
      shown.act is not :moved(_, :shown(_)) | :reported(:shown(_))
    }
  }
}

// The same, of the saved promise whose id it has.
pub spec fn Record.is_true(self, db: State, today: Date) -> Bool {
  history(db, @version.id) is some(past)
    and @tells(db, past, today)
    and db.lanes.row(@lane.id)?.name == @lane.name
}

pub fn of(db: State, id: Str, past: History, today: Date) -> Record {
  claim result.version.id == id and result.tells(db, past, today)
  claim db.lanes.row(result.lane.id)?.name == result.lane.name

  Record {
    version: version(id, past),
    lane: lanes.known(db, past.promise.lane_id),
    thread_id: past.promise.thread_id,
    what: public_words(db.hidden, id, 0, past.promise.what),
    made_on: day_of(past.promise.made_at),
    days_waited: waiting.ended_by(db, id, past.promise),
    first_date: past.promise.first_date,
    current_date: past.current_date(),
    moves: past.dates()[1..],
    stage: past.stage(),
    confirmations: past.answers().count(step => step.act is :confirmed(_)),
    finished_on: past.finished_on(),
    is_overdue: past.is_overdue(today),
    days_late: past.days_late(today),
    events: events(db.hidden, id, past),
  }
}

type Hidden = store.Table<(Text, Int), Hiding>

fn events(hidden: Hidden, id: Str, past: History) -> List<Event> {
  List.filled_by(past.steps.size, at => event(hidden, id, past, at))
}

fn event(hidden: Hidden, id: Str, past: History, at: Size) -> Event {
  require at < past.steps.size

  act: Deed = match past.steps[at].act {
    :moved(date, reason) => :moved(date, public_words(hidden, id, at + 1, reason))
    :reported(note) => :reported(public_words(hidden, id, at + 1, note))
    :confirmed(_) => :confirmed(past.day_given(at) else panic("a confirmation follows a report"))
    :disputed => :disputed
  }

  Event { day: day_of(past.steps[at].at), act }
}

fn public_words(hidden: Hidden, id: Str, line: Int, written: Str) -> Words {
  if hidden.has((id, line)) { :hidden } else { :shown(written) }
}

pub spec fn promised_to(db: State, lane_id: Str) -> List<(Text, Promise)> {
  db.promises.entries().filter(row => row.1.lane_id == lane_id)
}

pub fn in_lane(db: State, lane_id: Str, today: Date) -> List<Record> {
  claim result.map(record => record.version.id) == promised_to(db, lane_id).map(row => row.0)
  claim every record in result { record.is_true(db, today) }

  ids = db.promises.all_with_key(it => it.lane, lane_id).keys()
  proof same_members_sorted(ids, promised_to(db, lane_id).map(row => row.0), (a, b) => a < b)
  ids.map(id => of(db, id, history(db, id) else panic("the index has just found it"), today))
}

// The longest overdue comes first, then what's due soonest, and then what was kept most recently.
pub fn by_urgency(promises: [Record]) -> List<Record> {
  promises.sorted_by(record => match record.finished_on {
    none => (false, Int(record.first_date.day_number()))
    some(day) => (true, -Int(day.day_number()))
  })
}
