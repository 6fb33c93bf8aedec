// A thread about a problem in a lane, and its replies.
import time { Date }
import server/backend { Now, Tx, User }
import server/private_rows { Private }
import ./access
import ./access { Member }
import ./account
import ./cards
import ./cards { Card }
import ./days { day_of }
import ./lanes
import ./lanes { Lane }
import ./roles { Role }
import ./state { About, State }

pub type Topic = state.Topic
pub type Title = state.Title
pub type Message = state.Message

// `role` is the one that its author had when they wrote it.
pub data Post { key id: Text, author: Text, role: Role, at: Moment, text: Text, about: About }

pub data Thread {
  id: Text,
  lane: Lane,
  topic: Topic,
  title: Text,
  posts: List<Post>,
  promises: List<Card>,
  today: Date,
  may_promise: Bool,
}

export query one(user: User, db: State, now: Now, id: Text) -> Thread {
  member = access.member(db, user)
  saved = access.thread(db, member, id)
  promise_ids = db.promises.all_with_key(it => it.thread, id).keys()
  Thread {
    id,
    lane: lanes.known(db, saved.lane_id),
    topic: saved.topic,
    title: saved.title,
    posts: db.posts.all().under(id).map(row => shown_post(db, member, row.key().1, row.value())),
    promises: promise_ids.map(promise_id => cards.card(db, member, promise_id, day_of(now))),
    today: day_of(now),
    may_promise: member.role is :liaison,
  }
}

fn shown_post(db: State, member: Member, id: Str, stored: Private<state.Post>) -> Post {
  post = access.post(member, stored)
  Post {
    id,
    author: account.name_of(db, stored.owner),
    role: post.role,
    at: post.at,
    text: post.text,
    about: post.about,
  }
}

// A thread is always in its author's own lane.
export mutation start(
  user: User,
  edit db: State,
  edit tx: Tx,
  topic: Topic,
  title: Title,
  text: Message,
) -> Text {
  member = access.member(db, user)
  id = tx.new_id()
  db.threads.insert(id, state.Thread {
    lane_id: access.own_lane(member),
    author_id: member.id,
    topic,
    title,
    started_at: tx.now,
    active_at: tx.now,
  })

  add_post(edit db, edit tx, member, id, text)
  id
}

export mutation reply(user: User, edit db: State, edit tx: Tx, thread_id: Text, text: Message) {
  add_post(edit db, edit tx, access.member(db, user), thread_id, text)
}

pub fn add_post(
  edit db: State,
  edit tx: Tx,
  member: Member,
  thread_id: Str,
  text: Message,
  about: About = :nothing,
) {
  var thread = access.thread(db, member, thread_id)
  thread.active_at = tx.now
  if member.role is :liaison { thread.is_answered = true }
  db.threads.put(thread_id, thread)

  post = state.Post { role: member.role, at: tx.now, text, about }
  db.posts.insert((thread_id, tx.new_id()), Private(tx.user_id, post))
}
