// What each person has on "For you".
import time { Date }
import server/backend { Now, User }
import ./access
import ./access { Member }
import ./cards
import ./cards { Card }
import ./days { day_of }
import ./forum
import ./forum { ListedThread }
import ./residents
import ./state { State }

// `just_kept` has the kept promises that a resident may still dispute, with the one that closes
// soonest first. The rest aren't kept yet, and have the earliest first date first.
pub type Agenda =
  | newcomer
  | resident(to_check: List<Card>, just_kept: List<Card>, others: List<Card>)
  | liaison(to_do: List<Card>, with_lanes: List<Card>)
  | organizer(newcomers: Int)

// `waiting` has the threads that are waiting for a date. It isn't a part of `agenda`, since finding
// them reads every thread, and `count` only needs a liaison's.
pub data Page { agenda: Agenda, waiting: List<ListedThread>, today: Date }

export query mine(user: User, db: State, now: Now) -> Page {
  today = day_of(now)
  member = access.member(db, user) catch _ { return Page { agenda: :newcomer, waiting: [], today } }
  agenda = agenda_of(db, user, member, today)
  Page { agenda, waiting: forum.waiting_threads(db, member, today), today }
}

// The number beside the link to this page. Work that isn't due yet doesn't count.
export query count(user: User, db: State, now: Now) -> Int {
  today = day_of(now)
  member = access.member(db, user) catch _ { return 0 }
  match agenda_of(db, user, member, today) {
    :newcomer => 0
    :resident(to_check, _, _) => to_check.size
    :liaison(to_do, _) => forum.waiting_threads(db, member, today).size
      + to_do.count(card => card.record.is_overdue or card.record.stage is :disputed)
    :organizer(newcomers) => newcomers
  }
}

fn agenda_of(db: State, user: User, member: Member, today: Date) -> Agenda {
  match member.role {
    :resident => {
      ids = db.promises.all_with_key(it => it.lane, member.lane_id else "").keys()
      in_lane = cards_of(db, member, ids, today)
      owed = unkept(in_lane)
      :resident(
        owed.filter(card => card.needs_answer),
        still_disputable(in_lane),
        owed.filter(card => not card.needs_answer),
      )
    }
    :liaison => {
      promises = unkept(cards_of(db, member, db.promises.all().keys(), today))
      :liaison(
        promises.filter(card => card.record.stage is not :reported),
        promises.filter(card => card.record.stage is :reported),
      )
    }
    :organizer => :organizer(residents.pending(db, user).size)
  }
}

fn cards_of(db: State, member: Member, promise_ids: [Text], today: Date) -> List<Card> {
  promise_ids.map(id => cards.card(db, member, id, today))
}

fn unkept(all_cards: [Card]) -> List<Card> {
  all_cards.filter(card => card.record.stage is not :kept).sorted_by(card => card.record.first_date)
}

fn still_disputable(all_cards: [Card]) -> List<Card> {
  kept = all_cards.filter(card => card.week is not none)
  kept.sorted_by(card => card.week?.last_day else panic("each has a week"))
}
