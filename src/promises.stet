// Making a promise, and the steps that it can then take. access.stet says who may take each, and
// when.
import calls { Seen }
import time { Date }
import server/backend { Tx, User }
import ./access
import ./access { Action, Member }
import ./allowance
import ./days { day_of, days_between }
import ./lanes
import ./progress { History }
import ./records
import ./records { Version }
import ./state { Act, Promise, State, Step }
import ./threads
import ./threads { Message }
import ./visible { check_visible }

pub type Commitment = state.Commitment
pub type Reason = state.Reason
pub type Note = state.Note

// The first date can never be corrected, so a mistyped year has to be caught here.
const most_days_ahead = 730

// Posts a liaison's reply, with a promise attached.
export mutation make(
  user: User,
  edit db: State,
  edit tx: Tx,
  thread_id: Text,
  text: Message,
  what: Commitment,
  date: Date,
) -> Text {
  member = access.member(db, user)
  access.check_liaison(member)
  check_date(date, day_of(tx.now))
  check_visible(what, "what")

  id = tx.new_id()
  lane_id = lanes.known(db, access.thread(db, member, thread_id).lane_id).id
  db.promises.insert(id, Promise {
    thread_id,
    lane_id,
    liaison_id: tx.user_id,
    made_at: tx.now,
    what,
    first_date: date,
  })

  threads.add_post(edit db, edit tx, member, thread_id, text, about: :promising(id))
  allowance.spend(edit db, tx)
  id
}

export mutation move_date(
  user: User,
  edit db: State,
  edit tx: Tx,
  seen: Seen<Version>,
  date: Date,
  reason: Reason,
) {
  history = ready_for(db, access.member(db, user), tx.now, seen, :move)
  check_date(date, day_of(tx.now))
  if date == history.current_date() {
    fail calls.invalid("That's already the promised date.", field: "date")
  }

  check_visible(reason, "reason")
  add_step(edit db, edit tx, seen.value.id, :moved(date, reason))
  allowance.spend(edit db, tx)
}

export mutation report_done(
  user: User,
  edit db: State,
  edit tx: Tx,
  seen: Seen<Version>,
  note: Note,
) {
  _ = ready_for(db, access.member(db, user), tx.now, seen, :report)
  add_step(edit db, edit tx, seen.value.id, :reported(note))
  allowance.spend(edit db, tx)
}

// `done_by` is the day by which the work was finished, or none if the resident wasn't asked.
export mutation confirm(
  user: User,
  edit db: State,
  edit tx: Tx,
  seen: Seen<Version>,
  done_by: Date? = none,
) {
  history = ready_for(db, access.member(db, user), tx.now, seen, :confirm)
  reported_on = history.reported_on() else panic("only a report can be confirmed")
  day = checked_day(done_by, reported_on, day_of(tx.now))
  add_step(edit db, edit tx, seen.value.id, :confirmed(day))
}

export mutation dispute(
  user: User,
  edit db: State,
  edit tx: Tx,
  seen: Seen<Version>,
  text: Message,
) {
  (member, id) = (access.member(db, user), seen.value.id)
  history = ready_for(db, member, tx.now, seen, :dispute)
  add_step(edit db, edit tx, id, :disputed)
  threads.add_post(edit db, edit tx, member, history.promise.thread_id, text, about: :disputing(id))
}

// Returns the promise if the member may do that to it now, and it's still as they saw it.
fn ready_for(
  db: State,
  member: Member,
  now: Moment,
  seen: Seen<Version>,
  action: Action,
) -> History {
  history = records.history(db, seen.value.id) else fail calls.not_found("There's no such promise.")
  access.check_action(db, member, history, action, day_of(now))
  seen.check_unchanged(records.version(seen.value.id, history))
  history
}

fn add_step(edit db: State, edit tx: Tx, promise_id: Str, act: Act) {
  db.steps.insert((promise_id, tx.new_id()), Step { author_id: tx.user_id, at: tx.now, act })
}

fn check_date(date: Date, today: Date) {
  claim succeeds == (0 <= date.day_number() - today.day_number() <= 730)

  days_ahead = days_between(today, date)
  if days_ahead < 0 {
    fail calls.invalid("That day has already passed.", field: "date")
  }

  if days_ahead > most_days_ahead {
    fail calls.invalid("That's more than two years away. Check the year.", field: "date")
  }
}

// Only on the report's own day is there nothing to ask. A page that has been out of touch since
// then mustn't answer for the resident.
fn checked_day(done_by: Date?, reported_on: Date, today: Date) -> Date {
  claim succeeds
    == if done_by is some(day) {
      reported_on.day_number() <= day.day_number() <= today.day_number()
    } else {
      reported_on == today
    }

  claim if succeeds { result == (done_by else today) }

  if done_by is none and reported_on != today {
    fail calls.invalid("Say by which day the work was finished.")
  }

  day = done_by else today
  if days_between(reported_on, day) < 0 {
    fail calls.invalid("That's before the project reported it done.", field: "done_by")
  }

  if days_between(today, day) > 0 {
    fail calls.invalid("That day hasn't come yet.", field: "done_by")
  }

  day
}
