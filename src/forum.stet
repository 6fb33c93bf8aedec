// Lists of threads.
import text_search
import time { Date }
import server/backend { Now, User }
import ./access
import ./access { Member }
import ./account
import ./days { day_of }
import ./lanes
import ./lanes { Lane }
import ./records
import ./state { State, Thread, Topic }
import ./waiting

// Where a thread stands. If it has several promises, it goes by the one that most needs attention.
pub type Status =
  | waiting(days: Int, is_answered: Bool)
  | closed
  | removed
  | overdue
  | being_checked
  | promised
  | kept

pub data ListedThread {
  key id: Text,
  lane: Lane,
  topic: Topic,
  title: Text?,
  author: Text,
  started_at: Moment,
  replies: Int,
  status: Status,
}

// `next` is what to pass as `before` for the following page, if there is one.
pub data ThreadPage { threads: List<ListedThread>, next: Text? }

const page_size = 30

// The thread with the latest post comes first. An empty `lane_id` stands for every lane.
export query list(
  user: User,
  db: State,
  now: Now,
  lane_id: Text,
  search: Text,
  before: Text?,
) -> ThreadPage {
  member = access.member(db, user)
  wanted = text_search.fold(search.trim())
  page = access.threads(db, member).reversed().page(before else "", page_size, (id, thread) => {
    is_in_lane = lane_id.is_empty() or thread.lane_id == lane_id
    if is_in_lane and text_search.fold(thread.title else "").contains(wanted) {
      some(listed(db, id, thread, day_of(now)))
    } else {
      none
    }
  })

  ThreadPage { threads: page.items, next: page.next }
}

// Those on the member's "For you". Whichever has waited longest comes first.
pub fn waiting_threads(db: State, member: Member, today: Date) -> List<ListedThread> {
  var threads = List<ListedThread>()
  for row in access.threads(db, member) {
    (id, thread) = (row.key(), row.value())
    if access.is_theirs_to_follow(member, thread) and waiting.standing(db, id, thread) is :waiting {
      threads.push(listed(db, id, thread, today))
    }
  }

  threads.sorted_by(thread => (thread.started_at, thread.id[..]))
}

fn listed(db: State, id: Str, thread: Thread, today: Date) -> ListedThread {
  ListedThread {
    id,
    lane: lanes.known(db, thread.lane_id),
    topic: thread.topic,
    title: thread.title,
    author: account.name_of(db, thread.author_id),
    started_at: thread.started_at,
    replies: db.posts.count_under(id) - 1,  // The first post isn't a reply.
    status: status(db, id, thread, today),
  }
}

fn status(db: State, id: Str, thread: Thread, today: Date) -> Status {
  match waiting.standing(db, id, thread) {
    :promised => promised_status(db, id, today)
    :removed => :removed
    :closed => :closed
    :waiting => :waiting(waiting.days(thread, today), thread.is_answered)
  }
}

fn promised_status(db: State, id: Str, today: Date) -> Status {
  promises =
    db.promises.all_with_key(it => it.thread, id).keys().filter_map(key => records.history(db, key))
  if promises.any(promise => promise.is_overdue(today)) { return :overdue }
  if promises.any(promise => promise.stage() is :reported) { return :being_checked }
  if promises.all(promise => promise.stage() is :kept) { :kept } else { :promised }
}
