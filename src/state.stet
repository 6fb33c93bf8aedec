// What the server saves. Rows are held in memory, and each change is synced to a log on disk before
// the reply is sent. rules.stet has the rules that every change has to follow.
part rules

import time { Date }
import unicode
import server/attachments
import server/backend_uploads { SavedFile }
import server/members
import server/private_rows { Private }
import server/saved_state { Tx }
import server/store
import ./days { day_of }
import ./progress { History }
import ./records
import ./roles
import ./roles { Role }
import ./visible { is_visible, reading_key }
import ./waiting

// A form shows the message that follows each `where`. New text, other than a Note, also has to be
// visible. That's in rules.stet, since a narrower type couldn't read rows that are saved already.
pub type UserName = Text
  where not it.is_blank() and it.char_count() <= 100, "Enter a name of up to 100 characters."

pub type LaneName = Text
  where not it.is_blank() and it.char_count() <= 60, "Enter a name of up to 60 characters."

pub data Lane { name: LaneName }

pub data LaneIndexes { name: store.Index<Text> }

// rules.stet keeps new names apart. With `add_unique`, the server wouldn't start on saved lanes
// that already read alike.
pub LaneIndexes is store.Indexes<Text, Lane> {
  fn add_keys(edit self, _id: Text, lane: Lane) { @name.add(reading_key(lane.name)) }
}

pub type Address = Text
  where not it.is_blank() and it.char_count() <= 200, "Say where you live, in up to 200 characters."

// Someone's request to be let in to a lane. `waiting` means that it's pending, and has nothing to
// do with a thread's wait for a date. It keeps that name since it's saved and sent.
pub type Request = waiting(lane_id: Text, address: Address) | declined

pub data Resident { lane_id: Text }

pub type Topic = trench | steps | connection | leak | other

pub type Title = Text
  where not it.is_blank() and it.char_count() <= 120, "Sum it up in 120 characters or fewer."

pub type Message = Text
  where not it.is_blank() and it.char_count() <= 4_000, "Write a message of up to 4,000 characters."

// `active_at` is the time of its latest post. It loses its title if its first post is removed.
//
// `is_answered` means that a liaison has replied, and has nothing to do with a resident's answer.
// It keeps that name since it's saved and sent, as is the page's class `unanswered`.
pub data Thread {
  lane_id: Text,
  author_id: Text,
  topic: Topic,
  title: Title?,
  started_at: Moment,
  active_at: Moment,
  is_answered: Bool = false,
}

pub data ThreadIndexes { activity: store.Index<Moment>, lane: store.Index<Text> }

pub ThreadIndexes is store.Indexes<Text, Thread> {
  fn add_keys(edit self, _id: Text, thread: Thread) {
    @activity.add(thread.active_at)
    @lane.add(thread.lane_id)
  }
}

// An organizer's putting a thread in another lane.
pub data LaneChange { organizer_id: Text, at: Moment, old_lane_id: Text, new_lane_id: Text }

// A resident's vote on a thread that has no promise. The first is a *say*, which may close it, and
// the second is a *reopening*.
pub type Choice = no_date_needed | still_a_problem

// `lane_id` is the lane that its thread was in. It's only none in votes from before that could
// change, which were given in their thread's first lane.
pub data Vote { author_id: Text, at: Moment, choice: Choice, lane_id: Text? }

// A post that's taken down leaves a mark, so that nobody's words can vanish unnoticed.
pub type Body = written(Message) | removed_by_author | removed_by_organizer

// A post that makes or disputes a promise has that promise's id.
pub type About = nothing | promising(Text) | disputing(Text)

// Its author is the owner of its row, and `role` is the one that they had when they wrote it.
pub data Post { role: Role, at: Moment, body: Body, about: About = :nothing }

pub data Photo { post_id: Text, author_id: Text, file: SavedFile }

pub data PhotoIndexes { post: store.Index<Text> }

pub PhotoIndexes is store.Indexes<Text, Photo> {
  fn add_keys(edit self, _id: Text, photo: Photo) { @post.add(photo.post_id) }
}

// What a liaison writes on a promise, all of which is public.
pub type Commitment = Text
  where not it.is_blank() and it.char_count() <= 160,
    "Say what will be done, in up to 160 characters."

pub type Reason = Text
  where not unicode.trim(it).is_empty() and it.char_count() <= 500,
    "Give a reason, in up to 500 characters."

pub type Note = Text where it.char_count() <= 500, "Keep the note to 500 characters."

// A promise as it was first made. Whatever happens to it afterward is a Step.
pub data Promise {
  thread_id: Text,
  lane_id: Text,
  liaison_id: Text,
  made_at: Moment,
  what: Commitment,
  first_date: Date,
}

pub data PromiseIndexes { lane: store.Index<Text>, thread: store.Index<Text> }

pub PromiseIndexes is store.Indexes<Text, Promise> {
  fn add_keys(edit self, _id: Text, promise: Promise) {
    @lane.add(promise.lane_id)
    @thread.add(promise.thread_id)
  }
}

// A dispute's reason is a post in the thread, since a resident's words aren't public.
// `done_by` is the day by which the resident says that the work was finished. It's only none in
// steps from before that was asked, which count as giving their report's day.
pub type Act =
  | moved(date: Date, reason: Reason)
  | reported(note: Note)
  | confirmed(done_by: Date?)
  | disputed

// An *answer* is a resident's confirmation or dispute of a report.
pub fn Act.is_answer(self) -> Bool { self is :confirmed(_) | :disputed }

pub data Step { author_id: Text, at: Moment, act: Act }

pub Step is store.Row {
  version = 2

  fn upgrade(take old: StepV1) -> Step {
    act: Act = match old.act {
      :moved(date, reason) => :moved(date, reason)
      :reported(note) => :reported(note)
      :confirmed => :confirmed(none)
      :disputed => :disputed
    }

    Step { author_id: old.author_id, at: old.at, act }
  }
}

// A step as it was saved before confirmations gave a day.
data StepV1 { author_id: Text, at: Moment, act: ActV1 }

pub StepV1 is store.Row

type ActV1 = moved(date: Date, reason: Reason) | reported(note: Note) | confirmed | disputed

// Says that some of a liaison's words are hidden from the public.
pub data Hiding { organizer_id: Text }

// How many posts, moves, reports, votes and changes of lane someone added on the last day that they
// added any.
pub data Usage { day: Date, writes: Int }

pub type State {
  // By user id. Others are shown these, and not email addresses.
  pub names: store.Table<Text, UserName> = store.Table(),

  // When each person who is or has been staff first became so, by user id.
  pub ever_staff: store.Table<Text, Moment> = store.Table(),

  pub lanes: store.Table<Text, Lane, store.InMemory, LaneIndexes> = store.Table(),
  pub requests: store.Table<Text, Private<Request>> = store.Table(),  // by user id
  pub residents: store.Table<Text, Resident> = store.Table(),         // by user id
  pub threads: store.Table<Text, Thread, store.InMemory, ThreadIndexes> = store.Table(),

  // By the thread's id and then the post's, which puts a thread's posts in order.
  pub posts: store.Table<(Text, Text), Private<Post>> = store.Table(),
  pub photos: store.Table<Text, Photo, store.InMemory, PhotoIndexes> = store.Table(),

  // By the thread's id and then the vote's, which puts a thread's votes in order.
  pub votes: store.Table<(Text, Text), Vote> = store.Table(),

  // By the thread's id, and how many changes it had before this one.
  pub lane_changes: store.Table<(Text, Int), LaneChange> = store.Table(),

  pub promises: store.Table<Text, Promise, store.InMemory, PromiseIndexes> = store.Table(),

  // By the promise's id and then the step's, which puts a promise's steps in order.
  pub steps: store.Table<(Text, Text), Step> = store.Table(),

  // By the promise's id, and the line of its story that has the words (`History.words`).
  pub hidden: store.Table<(Text, Int), Hiding> = store.Table(),

  pub usage: store.Table<Text, Usage> = store.Table(),  // by user id
}

pub State is store.Tables

pub const database = saved_state.Database<State>.new()

// Users sign in with an email address that they've shown is theirs. Their session is in a cookie.
pub const store_options: saved_state.Options = saved_state.Options {
  members: members.Options {
    token_transport: :cookie,
    names: :confirmed_emails,
    // An organizer who leaves can then be removed by another.
    top_role: Role.organizer.rank(),
  },
  // This keeps one account from filling the disk. It's room for about a thousand photos.
  files: attachments.Options { max_bytes_per_owner: 300_000_000, max_files_per_owner: 2_000 },
}
