// A thread about a problem in a lane, and its replies.
import calls
import time { Date }
import server/backend { Now, Tx, User }
import server/private_rows { Private }
import ./access
import ./access { Member }
import ./account
import ./allowance
import ./cards
import ./cards { Card }
import ./closing
import ./closing { Wait }
import ./days { day_of }
import ./lane_changes
import ./lane_changes { NamedChange }
import ./lanes
import ./lanes { Lane }
import ./photos
import ./roles { Role }
import ./state { About, State }
import ./visible { check_visible }

pub type Topic = state.Topic
pub type Title = state.Title
pub type Message = state.Message
pub type Body = state.Body

// `role` is the one that its author had when they wrote it.
pub data Post {
  key id: Text,
  author: Text,
  role: Role,
  at: Moment,
  body: Body,
  about: About,
  photos: List<Text>,
  may_add_photo: Bool,
  may_remove: Bool,
}

pub data Thread {
  id: Text,
  lane: Lane,
  topic: Topic,
  title: Text?,
  posts: List<Post>,
  promises: List<Card>,
  wait: Wait,
  lane_changes: List<NamedChange>,
  today: Date,
  may_promise: Bool,
  may_hide: Bool,
  may_change_lane: Bool,
}

export query one(user: User, db: State, now: Now, id: Text) -> Thread {
  claim if succeeds {
    every card in result.promises { card.record.is_true(db, day_of(now)) }
  }

  member = access.member(db, user)
  saved = access.thread(db, member, id)
  promise_ids = db.promises.all_with_key(it => it.thread, id).keys()
  Thread {
    id,
    lane: lanes.known(db, saved.lane_id),
    topic: saved.topic,
    title: saved.title,
    posts: db.posts.all().under(id).map(row => shown_post(db, member, row.key().1, row.value())),
    promises: promise_ids.map(promise_id => cards.card(db, member, promise_id, day_of(now))),
    wait: closing.wait_of(db, member, id, saved, day_of(now)),
    lane_changes: lane_changes.of_thread(db, member, id),
    today: day_of(now),
    may_promise: access.may_promise(member),
    may_hide: access.may_hide(member),
    may_change_lane: access.may_change_lane(member),
  }
}

fn shown_post(db: State, member: Member, id: Str, stored: Private<state.Post>) -> Post {
  post = access.post(member, stored)
  Post {
    id,
    author: account.name_of(db, stored.owner),
    role: post.role,
    at: post.at,
    body: post.body,
    about: post.about,
    photos: photos.on_post(db, id),
    may_add_photo: access.may_add_photo(db, member, id, stored),
    may_remove: post.body is :written(_) and access.may_remove(db, member, stored.owner),
  }
}

// A thread starts in its author's own lane.
export mutation start(
  user: User,
  edit db: State,
  edit tx: Tx,
  topic: Topic,
  title: Title,
  text: Message,
) -> Text {
  member = access.member(db, user)
  check_visible(title, "title")
  id = tx.new_id()
  db.threads.insert(id, state.Thread {
    lane_id: access.own_lane(member),
    author_id: member.id,
    topic,
    title,
    started_at: tx.now,
    active_at: tx.now,
  })

  add_post(edit db, edit tx, member, id, text)
  allowance.spend(edit db, tx)
  id
}

export mutation reply(user: User, edit db: State, edit tx: Tx, thread_id: Text, text: Message) {
  add_post(edit db, edit tx, access.member(db, user), thread_id, text)
  allowance.spend(edit db, tx)
}

pub fn add_post(
  edit db: State,
  edit tx: Tx,
  member: Member,
  thread_id: Str,
  text: Message,
  about: About = :nothing,
) {
  var thread = access.thread(db, member, thread_id)
  check_visible(text, "text")
  thread.active_at = tx.now
  if member.role is :liaison { thread.is_answered = true }
  db.threads.put(thread_id, thread)

  post = state.Post { role: member.role, at: tx.now, body: :written(text), about }
  db.posts.insert((thread_id, tx.new_id()), Private(tx.user_id, post))
}

// This erases the words and the photos, and nothing else. A promise that the post made or disputed
// stays as it is.
export mutation remove_post(user: User, edit db: State, thread_id: Text, id: Text) {
  member = access.member(db, user)
  stored = db.posts.get((thread_id, id)) else fail calls.not_found("There's no such post.")
  if not access.may_remove(db, member, stored.owner) {
    fail calls.forbidden("Only an organizer, or the resident who wrote it, can remove a post.")
  }

  var post = copy access.post(member, stored)
  if post.body is not :written(_) { return }
  post.body = if stored.owner == member.id { :removed_by_author } else { :removed_by_organizer }
  db.posts.put((thread_id, id), Private(stored.owner, post))
  for photo_id in photos.on_post(db, id) { db.photos.remove(photo_id) }

  is_first = db.posts.all().under(thread_id).limit(1).keys() == [(thread_id, id)]
  if is_first {
    _ = db.threads.update(thread_id, thread => { thread.title = none })
  }
}
