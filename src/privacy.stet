// Proves that the public board doesn't depend on anything that residents have told the server.
// Nothing calls this code. access.tests tries every route, and covers who gave each answer.
import calls { CallError }
import error
import server/backend { Now, User }
import ./board
import ./state { State }

type Outcome<T> = replied(T) | refused(CallError) | failed(error.Error)

fn outcome<T>(ask: fn() -> T fails CallError | error.Error) -> Outcome<T> {
  :replied(ask() catch failure {
    return match failure {
      CallError(refusal) => :refused(refusal)
      error.Error(cause) => :failed(cause)
    }
  })
}

fn swap_private_tables(edit db: State, other: State) {
  db.names = copy other.names
  db.ever_staff = copy other.ever_staff
  db.requests = copy other.requests
  db.residents = copy other.residents
  db.threads = copy other.threads
  db.posts = copy other.posts
  db.photos = copy other.photos
  db.usage = copy other.usage
}

pub fn lane_ignores_residents(
  edit db: State,
  other: State,
  user: User?,
  now: Now,
  id: Text,
) -> ProofOnly<Bool> fails nothing {
  claim result

  before = outcome(() => board.lane(user, db, now, id))
  swap_private_tables(edit db, other)
  after = outcome(() => board.lane(user, db, now, id))
  proof_only(identical(before, after))
}

pub fn overview_ignores_residents(
  edit db: State,
  other: State,
  user: User?,
  now: Now,
) -> ProofOnly<Bool> fails nothing {
  claim result

  before = outcome(() => board.overview(user, db, now))
  swap_private_tables(edit db, other)
  after = outcome(() => board.overview(user, db, now))
  proof_only(identical(before, after))
}
