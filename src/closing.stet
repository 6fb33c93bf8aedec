// Closing a thread that needs no date, and reopening it. access.stet says who may do each, and
// when.
import calls { Seen }
import server/backend { Tx, User }
import ./access
import ./allowance
import ./state { Choice, State, Vote }
import ./waiting

// What someone saw when they chose to vote. Only a reopening changes it, so two neighbors who say
// the same at once don't get in each other's way.
pub data Round { key id: Text, reopenings: Int }

fn round(id: Str, votes: [Vote]) -> Round {
  Round { id, reopenings: votes.count(vote => vote.choice is :still_a_problem) }
}

export mutation no_date_needed(user: User, edit db: State, edit tx: Tx, seen: Seen<Round>) {
  add_vote(user, edit db, edit tx, seen, :no_date_needed)
}

export mutation reopen(user: User, edit db: State, edit tx: Tx, seen: Seen<Round>) {
  add_vote(user, edit db, edit tx, seen, :still_a_problem)
}

fn add_vote(user: User, edit db: State, edit tx: Tx, seen: Seen<Round>, choice: Choice) {
  (member, id) = (access.member(db, user), seen.value.id)
  access.check_vote(db, member, id, access.thread(db, member, id), choice)
  seen.check_unchanged(round(id, waiting.votes(db, id)))
  db.votes.insert((id, tx.new_id()), Vote { author_id: tx.user_id, at: tx.now, choice })
  allowance.spend(edit db, tx)
}
