// Closing a thread that needs no date, and reopening it. access.stet says who may do each, and
// when.
import calls { Seen }
import time { Date }
import server/backend { Tx, User }
import ./access
import ./access { Member }
import ./account
import ./allowance
import ./days { day_of }
import ./lanes
import ./state { Choice, State, Thread, Vote }
import ./waiting
import ./waiting { Standing }

// What someone saw when they chose to vote. Only a reopening changes it, so two neighbors who say
// the same at once don't get in each other's way.
pub data Round { key id: Text, reopenings: Int }

fn round(id: Str, votes: [Vote]) -> Round {
  Round { id, reopenings: votes.count(vote => vote.choice is :still_a_problem) }
}

// `other_lane` names the lane in which a say was given, if the thread isn't there now.
pub data NamedVote { author: Text, day: Date, choice: Choice, other_lane: Text? }

// A thread's wait as members see it. `days` and `says` only matter while it's waiting, and
// `offered` is the vote that this member may give.
pub data Wait {
  round: Round,
  standing: Standing,
  days: Int,
  says: Int,
  votes: List<NamedVote>,
  offered: Choice?,
}

pub fn wait_of(db: State, member: Member, id: Str, thread: Thread, today: Date) -> Wait {
  votes = waiting.votes(db, id)
  Wait {
    round: round(id, votes),
    standing: waiting.standing(db, id, thread),
    days: waiting.days(thread, today),
    says: waiting.says(waiting.counted(db, id, thread)).size,
    votes: votes.map(vote => NamedVote {
      author: account.name_of(db, vote.author_id),
      day: day_of(vote.at),
      choice: vote.choice,
      other_lane: other_lane(db, id, thread, vote),
    }),
    offered: Choice.all.first_where(choice => access.may_vote(db, member, id, thread, choice)),
  }
}

fn other_lane(db: State, id: Str, thread: Thread, vote: Vote) -> Text? {
  if waiting.counts(db, id, thread, vote) { return none }
  Text(lanes.known(db, waiting.lane_of(db, id, thread, vote)).name)
}

export mutation no_date_needed(user: User, edit db: State, edit tx: Tx, seen: Seen<Round>) {
  add_vote(user, edit db, edit tx, seen, :no_date_needed)
}

export mutation reopen(user: User, edit db: State, edit tx: Tx, seen: Seen<Round>) {
  add_vote(user, edit db, edit tx, seen, :still_a_problem)
}

fn add_vote(user: User, edit db: State, edit tx: Tx, seen: Seen<Round>, choice: Choice) {
  (member, id) = (access.member(db, user), seen.value.id)
  thread = access.thread(db, member, id)
  access.check_vote(db, member, id, thread, choice)
  seen.check_unchanged(round(id, waiting.votes(db, id)))
  vote = Vote { author_id: tx.user_id, at: tx.now, choice, lane_id: thread.lane_id }
  db.votes.insert((id, tx.new_id()), vote)
  allowance.spend(edit db, tx)
}
