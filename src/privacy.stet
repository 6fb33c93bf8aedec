// Proves that the public board doesn't depend on anything that residents have told the server,
// beyond what it has to say of threads. That's each lane's `Problems`, which `are_true` spells out,
// and the day on which each thread that has a promise was started.
//
// Nothing calls this code. access.tests tries every route, and covers who gave each answer.
import calls { CallError }
import error
import time { Date }
import server/backend { Now, User }
import ./board
import ./days { day_of }
import ./lanes
import ./problems
import ./records
import ./records { Record }
import ./state { Promise, State }

type Outcome<T> = replied(T) | refused(CallError) | failed(error.Error)

fn outcome<T>(ask: fn() -> T fails CallError | error.Error) -> Outcome<T> {
  :replied(ask() catch failure {
    return match failure {
      CallError(refusal) => :refused(refusal)
      error.Error(cause) => :failed(cause)
    }
  })
}

fn with_private_tables(take db: State, other: State) -> State {
  db.names = copy other.names
  db.ever_staff = copy other.ever_staff
  db.requests = copy other.requests
  db.residents = copy other.residents
  db.threads = copy other.threads
  db.posts = copy other.posts
  db.photos = copy other.photos
  db.votes = copy other.votes
  db.lane_changes = copy other.lane_changes
  db.usage = copy other.usage
  db
}

spec fn same_start_days(a: State, b: State) -> Bool {
  every id: Text {
    if a.promises.row(id) is some(promise) { started_on(a, promise) == started_on(b, promise) }
  }
}

spec fn started_on(db: State, promise: Promise) -> Date? {
  day_of((try db.threads.row(promise.thread_id)).started_at)
}

// Every private table is swapped, and the reply has to be the same unless one of those differs.
pub fn lane_ignores_residents(
  db: State,
  other: State,
  user: User?,
  now: Now,
  id: Text,
) -> ProofOnly<Bool> fails nothing {
  claim result

  changed = with_private_tables(copy db, other)
  today = day_of(now)
  if problems.in_lane(db, id, today) != problems.in_lane(changed, id, today) {
    return proof_only(true)
  }

  (shown, shown_after) = (records.in_lane(db, id, today), records.in_lane(changed, id, today))
  prove if same_start_days(db, changed) { identical(shown, shown_after) }
  before = outcome(() => board.lane(user, db, now, id))
  after = outcome(() => board.lane(user, changed, now, id))
  proof_only(not same_start_days(db, changed) or identical(before, after))
}

// Of a lane's `Problems`, this one may only tell how many are waiting, and the longest wait.
pub fn overview_ignores_residents(db: State, other: State, user: User?, now: Now) -> ProofOnly<Bool>
    fails nothing {
  claim result

  changed = with_private_tables(copy db, other)
  (today, all_lanes) = (day_of(now), lanes.all(db))
  if board.backlogs(db, all_lanes, today) != board.backlogs(changed, all_lanes, today) {
    return proof_only(true)
  }

  (shown, shown_after) = (
    board.promises_by_lane(db, all_lanes, today),
    board.promises_by_lane(changed, all_lanes, today),
  )
  pairs = all_lanes.map(lane => records_in_both(db, changed, lane.id, today))
  prove every i in 0..shown.size {
    identical(shown[i], pairs[i].0) and identical(shown_after[i], pairs[i].1)
  }

  prove if same_start_days(db, changed) { identical(shown, shown_after) }
  before = outcome(() => board.overview(user, db, now))
  after = outcome(() => board.overview(user, changed, now))
  proof_only(not same_start_days(db, changed) or identical(before, after))
}

// The prover can compare one lane's records by itself, but needs this for a list of lanes.
fn records_in_both(a: State, b: State, lane_id: Str, today: Date) -> (List<Record>, List<Record>) {
  claim if identical(a.lanes, b.lanes)
      and identical(a.promises, b.promises)
      and identical(a.steps, b.steps)
      and identical(a.hidden, b.hidden)
      and same_start_days(a, b) {
    identical(result.0, result.1)
  }

  (records.in_lane(a, lane_id, today), records.in_lane(b, lane_id, today))
}
