// Lists of threads.
import text_search
import server/backend { User }
import ./access
import ./access { Member }
import ./account
import ./lanes
import ./lanes { Lane }
import ./state { State, Thread, Topic }

// `is_answered` says that a liaison has replied.
pub data ListedThread {
  key id: Text,
  lane: Lane,
  topic: Topic,
  title: Text,
  author: Text,
  started_at: Moment,
  replies: Int,
  is_answered: Bool,
}

// `next` is what to pass as `before` for the following page, if there is one.
pub data ThreadPage { threads: List<ListedThread>, next: Text? }

const page_size = 30

// The thread with the latest post comes first. An empty `lane_id` stands for every lane.
export query list(user: User, db: State, lane_id: Text, search: Text, before: Text?) -> ThreadPage {
  member = access.member(db, user)
  page = access.threads(db, member).reversed().page(before else "", page_size, (id, thread) => {
    is_in_lane = lane_id.is_empty() or thread.lane_id == lane_id
    if is_in_lane and text_search.contains(thread.title, search.trim()) {
      some(listed(db, id, thread))
    } else {
      none
    }
  })

  ThreadPage { threads: page.items, next: page.next }
}

fn listed(db: State, id: Str, thread: Thread) -> ListedThread {
  ListedThread {
    id,
    lane: lanes.known(db, thread.lane_id),
    topic: thread.topic,
    title: thread.title,
    author: account.name_of(db, thread.author_id),
    started_at: thread.started_at,
    replies: db.posts.count_under(id) - 1,  // The first post isn't a reply.
    is_answered: thread.is_answered,
  }
}
