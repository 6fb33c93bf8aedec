// The rules that run after every change, whichever mutation, job or sign-up made it. If one is
// broken, nothing is saved. Each subject has a section, which begins with a list of its rules. A
// `keeps_rule` is also proved of every mutation, and a `guard_rule` is only checked.
//
// They say again what the mutations and access.stet do, so that a slip in either one fails the
// proof. state.tests breaks them on purpose.
part of state

pub State is saved_state.Stored {
  keeps_members = true
  keeps_jobs = true
  keeps_files = true
  staff_role = Role.liaison.rank()

  // Without this, a liaison could step down for an afternoon and confirm their own work. The first
  // organizer isn't given a role by anyone, but the change that adds them counts as their own.
  fn add_to_change(_before: State, edit after: State, edit tx: Tx) {
    if tx.role > 0 { remember(edit after.ever_staff, tx.user_id, tx.now) }
    remember_new_staff(edit after.ever_staff, tx.members.new_roles(), tx.now)
  }

  fn rules(before: State, after: State, edit tx: Tx) {
    // One rule has to stay here. With no `proved require` of its own, this function would have to
    // prove the others itself, and not leave them to the mutations.
    holds = tx.keeps_rule("staff are remembered for good", staff_are_remembered(before, after, tx))
    proved require holds

    people_rules(before, after, edit tx)
    thread_rules(before, after, edit tx)
    post_rules(before, after, edit tx)
    vote_rules(before, after, edit tx)
    promise_rules(before, after, edit tx)
    hiding_rules(before, after, edit tx)
    writing_rules(before, after, edit tx)
  }
}

// ## Staff

fn staff_are_remembered(before: State, after: State, tx: Tx) -> Bool {
  is_only_added_to(before.ever_staff, after.ever_staff)
    and (tx.role <= 0 or after.ever_staff.has(tx.user_id))
    and tx.members.new_roles().all(given => given.role <= 0 or after.ever_staff.has(given.id))
}

fn remember_new_staff(
  edit staff: store.Table<Text, Moment>,
  given: [members.NewRole],
  now: Moment,
) {
  claim every id: Text {
    (old staff).row(id) is none or staff.row(id) == (old staff).row(id)
  }

  claim every it in given { it.role <= 0 or staff.row(it.id) is not none }

  for done, it in given {
    invariant every id: Text {
      (old staff).row(id) is none or staff.row(id) == (old staff).row(id)
    }

    invariant every i in 0..done { given[i].role <= 0 or staff.row(given[i].id) is not none }

    if it.role > 0 { remember(edit staff, it.id, now) }
  }
}

fn remember(edit staff: store.Table<Text, Moment>, id: Str, now: Moment) {
  if not staff.has(id) { staff.insert(id, now) }
}

// ## People and lanes

fn people_rules(before: State, after: State, edit tx: Tx) {
  var holds =
    tx.keeps_rule("a name is set by its owner or an organizer", names_are_own(before, after, tx))
  proved require holds

  holds = tx.keeps_rule("a request is its owner's", requests_are_own(before, after, tx))
  proved require holds

  holds = tx.keeps_rule(
    "only an organizer places residents",
    organizer_places_residents(before, after, tx),
  )
  proved require holds

  holds = tx.keeps_rule("only an organizer names a lane", organizer_names_lanes(before, after, tx))
  proved require holds

  holds = tx.keeps_rule("no lane is named like another", lane_names_differ(before, after))
  proved require holds
}

fn names_are_own(before: State, after: State, tx: Tx) -> Bool {
  after.names.all_changes(before.names, (id, _, _) => id == tx.user_id or is_by(tx, :organizer))
}

// An organizer changes one by deciding it.
fn requests_are_own(before: State, after: State, tx: Tx) -> Bool {
  after.requests.all_changes(before.requests, (id, _, request) => {
    (id == tx.user_id or is_by(tx, :organizer)) and (request is none or request?.owner == id)
  })
}

fn organizer_places_residents(before: State, after: State, tx: Tx) -> Bool {
  after.residents.all_changes(before.residents, (_, _, _) => is_by(tx, :organizer))
}

// Nobody removes one, since its promises would leave the board with it.
fn organizer_names_lanes(before: State, after: State, tx: Tx) -> Bool {
  after.lanes.all_changes(before.lanes, (_, _, lane) => lane is not none and is_by(tx, :organizer))
}

fn lane_names_differ(before: State, after: State) -> Bool {
  after.lanes.all_changes(before.lanes, (_, _, lane) => {
    named = lane else return true
    after.lanes.count_by(it => it.name, reading_key(named.name)) <= 1
  })
}

// ## Threads, and their changes of lane

fn thread_rules(before: State, after: State, edit tx: Tx) {
  var holds = tx.keeps_rule(
    "a thread starts now, in its author's lane",
    threads_start_home(before, after, tx),
  )
  proved require holds

  holds = tx.keeps_rule(
    "a thread keeps its author, start and topic",
    threads_keep_their_origin(before, after),
  )
  proved require holds

  holds = tx.keeps_rule(
    "only a liaison marks a thread as replied to",
    liaison_marks_replies(before, after, tx),
  )
  proved require holds

  holds =
    tx.keeps_rule("each change of lane is on record", lane_changes_are_recorded(before, after))
  proved require holds

  holds = tx.keeps_rule(
    "only an organizer changes a thread's lane",
    organizer_changes_lanes(before, after, tx),
  )
  proved require holds

  holds = tx.keeps_rule("a change of lane loses nothing", only_the_lane_changes(before, after))
  proved require holds

  // A title goes with its first post, and a proof doesn't know that they have one author.
  tx.guard_rule(
    "only its author or an organizer erases a title",
    titles_are_only_erased(before, after, tx),
  )
}

fn threads_start_home(before: State, after: State, tx: Tx) -> Bool {
  after.threads.all_changes(before.threads, (_, was, new_thread) => {
    (none, some(thread)) = (was, new_thread) else return true
    thread.author_id == tx.user_id
      and thread.started_at == tx.now
      and before.residents.get(tx.user_id)?.lane_id == thread.lane_id
  })
}

// A post moves `active_at`, and the rules below cover the other three fields that may change. So a
// thread can't leave the board, restart its wait, or get an author who'd close it.
fn threads_keep_their_origin(before: State, after: State) -> Bool {
  after.threads.all_changes(before.threads, (_, old_thread, new_thread) => {
    was = old_thread else return true
    thread = new_thread else return false
    Thread { active_at, title, is_answered, lane_id, .. } = thread
    thread == Thread { ..was, active_at, title, is_answered, lane_id }
  })
}

fn liaison_marks_replies(before: State, after: State, tx: Tx) -> Bool {
  after.threads.all_changes(before.threads, (_, was, thread) => {
    is_marked = thread?.is_answered else false
    is_marked == (was?.is_answered else false) or (is_marked and is_by(tx, :liaison))
  })
}

fn lane_changes_are_recorded(before: State, after: State) -> Bool {
  after.threads.all_changes(before.threads, (id, was, thread) => {
    if was is none or thread?.lane_id == was?.lane_id { return true }
    next = (id, before.lane_changes.count_under(id))
    after.lane_changes.has(next) and not before.lane_changes.has(next)
  })
}

// A change goes at the end of its thread's for good, and says truly who made it, when, and between
// which lanes.
fn organizer_changes_lanes(before: State, after: State, tx: Tx) -> Bool {
  after.lane_changes.all_changes(before.lane_changes, (key, was, row) => {
    change = row else return false
    was is none
      and key.1 == before.lane_changes.count_under(key.0)
      and is_by(tx, :organizer)
      and change.organizer_id == tx.user_id
      and change.at == tx.now
      and before.threads.get(key.0)?.lane_id == change.old_lane_id
      and after.threads.get(key.0)?.lane_id == change.new_lane_id
      and change.new_lane_id != change.old_lane_id
      and after.lanes.has(change.new_lane_id)
  })
}

fn only_the_lane_changes(before: State, after: State) -> Bool {
  if is_unchanged(before.lane_changes, after.lane_changes) { return true }
  record_is_untouched(before, after)
    and is_unchanged(before.posts, after.posts)
    and is_unchanged(before.photos, after.photos)
    and is_unchanged(before.votes, after.votes)
    and is_unchanged(before.residents, after.residents)
    and after.threads.all_changes(before.threads, (_, old_thread, new_thread) => {
      (some(was), some(thread)) = (old_thread, new_thread) else return false
      thread == Thread { ..was, lane_id: thread.lane_id }
    })
}

fn titles_are_only_erased(before: State, after: State, tx: Tx) -> Bool {
  after.threads.all_changes(before.threads, (_, old_thread, new_thread) => {
    (some(was), some(thread)) = (old_thread, new_thread) else return true
    thread.title == was.title or (thread.title is none and may_erase(before, tx, was.author_id))
  })
}

// ## Posts and photos

fn post_rules(before: State, after: State, edit tx: Tx) {
  holds = tx.keeps_rule("a post is in its author's words", posts_are_own(before, after, tx))
  proved require holds

  // Photos go with their post, and a proof doesn't know that they have one author.
  tx.guard_rule("a photo is its author's", photos_are_own(before, after, tx))
}

// All that can happen to a post is that its words give way to a mark, which says who removed them.
fn posts_are_own(before: State, after: State, tx: Tx) -> Bool {
  after.posts.all_changes(before.posts, (_, old_row, new_row) => {
    row = new_row else return false
    post = row.read(private_rows.read_as(row.owner)) else return false
    earlier = old_row else return row.owner == tx.user_id and is_signed(post, tx)

    // This is none if the post has changed hands.
    was = earlier.read(private_rows.read_as(row.owner)) else return false
    mark: Body = if row.owner == tx.user_id { :removed_by_author } else { :removed_by_organizer }
    was.body is :written(_)
      and post == Post { ..was, body: mark }
      and may_erase(before, tx, row.owner)
  })
}

fn is_signed(post: Post, tx: Tx) -> Bool {
  post.body is :written(_) and post.at == tx.now and is_by(tx, post.role)
}

// A photo can be added or removed, but not swapped for another.
fn photos_are_own(before: State, after: State, tx: Tx) -> Bool {
  after.photos.all_changes(
    before.photos,
    (_, old_photo, new_photo) => match (old_photo, new_photo) {
      (none, some(added)) => added.author_id == tx.user_id
      (some(removed), none) => may_erase(before, tx, removed.author_id)
      else => false
    },
  )
}

// ## Closing and reopening

fn vote_rules(before: State, after: State, edit tx: Tx) {
  var holds = tx.keeps_rule("a vote is its author's, for good", votes_are_signed(before, after, tx))
  proved require holds

  holds =
    tx.keeps_rule("only the lane votes, and never staff", only_the_lane_votes(before, after, tx))
  proved require holds

  holds = tx.keeps_rule("a vote comes in its turn", votes_come_in_turn(before, after))
  proved require holds

  holds = tx.keeps_rule("voting leaves the record alone", voting_leaves_the_record(before, after))
  proved require holds

  // This rests on `new_id`, whose ids sort in the order that they're made. A proof doesn't know
  // that.
  tx.guard_rule("a vote goes at the end", votes_go_last(before, after))
}

fn votes_are_signed(before: State, after: State, tx: Tx) -> Bool {
  after.votes.all_changes(before.votes, (_, was, vote) => {
    was is none and vote is some(cast) and cast.author_id == tx.user_id and cast.at == tx.now
  })
}

fn only_the_lane_votes(before: State, after: State, tx: Tx) -> Bool {
  after.votes.all_changes(before.votes, (key, _, vote) => {
    thread = before.threads.get(key.0) else return false
    speaks_for(before, tx, thread.lane_id) and vote?.lane_id == thread.lane_id
  })
}

fn votes_come_in_turn(before: State, after: State) -> Bool {
  after.votes.all_changes(before.votes, (key, _, vote) => {
    cast = vote else return false
    thread = before.threads.get(key.0) else return false
    standing = waiting.standing(before, key.0, thread)
    if cast.choice is :still_a_problem { return standing is :closed }
    earlier = waiting.counted(before, key.0, thread)
    standing is :waiting and waiting.says(earlier).all(say => say.author_id != cast.author_id)
  })
}

fn voting_leaves_the_record(before: State, after: State) -> Bool {
  is_unchanged(before.votes, after.votes) or record_is_untouched(before, after)
}

fn votes_go_last(before: State, after: State) -> Bool {
  after.votes.all_changes(before.votes, (key, _, vote) => {
    cast = vote else return false
    waiting.votes(after, key.0) == waiting.votes(before, key.0) + [cast]
  })
}

// ## Promises and their steps

fn promise_rules(before: State, after: State, edit tx: Tx) {
  var holds = tx.keeps_rule("a promise's record is never changed", record_is_fixed(before, after))
  proved require holds

  holds = tx.keeps_rule("only a liaison makes a promise", liaison_makes_promises(before, after, tx))
  proved require holds

  holds = tx.keeps_rule("a step has its real author and time", steps_are_signed(before, after, tx))
  proved require holds

  holds = tx.keeps_rule("a step comes in its turn", steps_come_in_turn(before, after, tx))
  proved require holds

  holds =
    tx.keeps_rule("only a liaison moves or reports", liaison_moves_and_reports(before, after, tx))
  proved require holds

  holds = tx.keeps_rule(
    "a move has a reason and a fair date",
    moves_have_a_reason_and_a_date(before, after, tx),
  )
  proved require holds

  holds = tx.keeps_rule(
    "only the lane answers, and never staff",
    only_the_lane_answers(before, after, tx),
  )
  proved require holds

  holds = tx.keeps_rule(
    "a confirmation gives a day since its report",
    confirmations_give_a_day(before, after, tx),
  )
  proved require holds

  // As with votes, this rests on the order of ids.
  tx.guard_rule("a step goes at the end", steps_go_last(before, after))
}

fn record_is_fixed(before: State, after: State) -> Bool {
  is_only_added_to(before.promises, after.promises) and is_only_added_to(before.steps, after.steps)
}

// A promise is made in the liaison's own name, at the real time, and to the lane of its thread.
fn liaison_makes_promises(before: State, after: State, tx: Tx) -> Bool {
  after.promises.all_changes(before.promises, (_, _, promise) => {
    made = promise else return false
    is_by(tx, :liaison)
      and made.liaison_id == tx.user_id
      and made.made_at == tx.now
      and is_visible(made.what)
      and is_in_reach(made.first_date, tx.now)
      and after.threads.get(made.thread_id)?.lane_id == made.lane_id
      and after.lanes.has(made.lane_id)
  })
}

fn steps_are_signed(before: State, after: State, tx: Tx) -> Bool {
  after.steps.all_changes(before.steps, (_, _, step) => {
    step is some(taken) and taken.author_id == tx.user_id and taken.at == tx.now
  })
}

fn steps_come_in_turn(before: State, after: State, tx: Tx) -> Bool {
  after.steps.all_changes(before.steps, (key, _, step) => {
    added = step else return false
    past = records.history(before, key.0) else return false
    is_in_turn(past, added.act, tx.now) and not is_repeated(past, added)
  })
}

fn is_in_turn(past: History, act: Act, now: Moment) -> Bool {
  match (act, past.stage()) {
    (:moved(_, _) | :reported(_), :open | :disputed) => true
    (:confirmed(_) | :disputed, :reported) | (:disputed, :disputed) => true
    (:confirmed(_) | :disputed, :kept) =>
      past.second_confirmation() is some(settling) and days_from(settling.at, day_of(now)) <= 7
    else => false
  }
}

// Giving another day doesn't make it another answer.
fn is_repeated(past: History, step: Step) -> Bool {
  past.answers().any(other => {
    other.author_id == step.author_id
      and (other.act, step.act) is (:confirmed(_), :confirmed(_)) | (:disputed, :disputed)
  })
}

fn liaison_moves_and_reports(before: State, after: State, tx: Tx) -> Bool {
  after.steps.all_changes(before.steps, (_, _, step) => {
    is_by(tx, :liaison) or step?.act is not some(:moved(_, _) | :reported(_))
  })
}

fn moves_have_a_reason_and_a_date(before: State, after: State, tx: Tx) -> Bool {
  after.steps.all_changes(before.steps, (_, _, step) => {
    some(:moved(date, reason)) = step?.act else return true
    is_visible(reason) and is_in_reach(date, tx.now)
  })
}

fn only_the_lane_answers(before: State, after: State, tx: Tx) -> Bool {
  after.steps.all_changes(before.steps, (key, _, step) => {
    if step?.act is not some(:confirmed(_) | :disputed) { return true }
    promise = after.promises.get(key.0) else return false
    speaks_for(before, tx, promise.lane_id)
  })
}

fn confirmations_give_a_day(before: State, after: State, tx: Tx) -> Bool {
  after.steps.all_changes(before.steps, (key, _, step) => {
    some(:confirmed(done_by)) = step?.act else return true
    day = done_by else return false
    reported_on = records.history(before, key.0)?.reported_on() else return false
    reported_on.day_number() <= day.day_number() <= day_of(tx.now).day_number()
  })
}

// A change adds at most one step to a promise, so the history before it is the one that the step
// follows. `staff_cant_shorten_a_delay` begins from here.
fn steps_go_last(before: State, after: State) -> Bool {
  after.steps.all_changes(before.steps, (key, _, step) => {
    added = step else return false
    earlier = records.history(before, key.0) else return false
    later = records.history(after, key.0) else return false
    later.follows(earlier, added)
  })
}

fn is_in_reach(date: Date, now: Moment) -> Bool { 0 <= days_from(now, date) <= 730 }

// The mutations use `days_between`, so these rules don't.
fn days_from(start: Moment, date: Date) -> Int {
  Int(date.day_number()) - day_of(start).day_number()
}

// ## Hidden words

fn hiding_rules(before: State, after: State, edit tx: Tx) {
  var holds = tx.keeps_rule(
    "only an organizer hides or shows words",
    organizer_hides_words(before, after, tx),
  )
  proved require holds

  holds = tx.keeps_rule("hiding leaves the record alone", hiding_leaves_the_record(before, after))
  proved require holds
}

fn organizer_hides_words(before: State, after: State, tx: Tx) -> Bool {
  after.hidden.all_changes(before.hidden, (_, _, hiding) => {
    is_by(tx, :organizer) and (hiding is none or hiding?.organizer_id == tx.user_id)
  })
}

fn hiding_leaves_the_record(before: State, after: State) -> Bool {
  is_unchanged(before.hidden, after.hidden) or record_is_untouched(before, after)
}

// ## Writing of any kind

fn writing_rules(before: State, after: State, edit tx: Tx) {
  var holds = tx.keeps_rule("what's written can be seen", writing_is_visible(before, after))
  proved require holds

  holds = tx.keeps_rule("writing comes out of an allowance", writing_is_counted(before, after, tx))
  proved require holds
}

// The rules on promises cover what a liaison writes on one. A thread that was saved with an
// invisible title can still be replied to, and such a post can still be removed.
fn writing_is_visible(before: State, after: State) -> Bool {
  after.names.all_changes(before.names, (_, _, name) => is_visible(name else return true))
    and after.lanes.all_changes(
      before.lanes,
      (_, _, lane) => is_visible(lane?.name else return true),
    )
    and after.requests.all_changes(before.requests, (id, _, row) => {
      stored = row else return true
      some(:waiting(_, address)) = stored.read(private_rows.read_as(id)) else return true
      is_visible(address)
    })
    and after.threads.all_changes(before.threads, (_, was, thread) => {
      was is not none or is_visible(thread?.title else "")
    })
    and after.posts.all_changes(before.posts, (_, _, row) => {
      stored = row else return true
      some(:written(text)) = stored.read(private_rows.read_as(stored.owner))?.body else return true
      is_visible(text)
    })
}

// Answers, and a dispute's reason, are free. A resident can give only two to each report, and the
// report was counted.
fn writing_is_counted(before: State, after: State, tx: Tx) -> Bool {
  is_counted = takes_one_write(before, after, tx)
  after.usage.all_changes(before.usage, (id, _, _) => id == tx.user_id and is_counted)
    and after.threads.all_changes(before.threads, (_, was, _) => was is not none or is_counted)
    and after.promises.all_changes(before.promises, (_, _, _) => is_counted)
    and after.votes.all_changes(before.votes, (_, _, _) => is_counted)
    and after.lane_changes.all_changes(before.lane_changes, (_, _, _) => is_counted)
    and after.steps.all_changes(before.steps, (_, _, step) => {
      step?.act is some(:confirmed(_) | :disputed) or is_counted
    })
    and after.posts.all_changes(before.posts, (_, old_row, new_row) => {
      row = new_row else return true
      old_row is not none
        or row.read(private_rows.read_as(row.owner))?.about is some(:disputing(_))
        or is_counted
    })
}

fn takes_one_write(before: State, after: State, tx: Tx) -> Bool {
  day = day_of(tx.now)
  used = if before.usage.get(tx.user_id) is some(was) and was.day == day { was.writes } else { 0 }
  used < 300 and after.usage.get(tx.user_id) == Usage { day, writes: used + 1 }
}

// ## What several rules ask

fn is_by(tx: Tx, role: Role) -> Bool { roles.with_rank(tx.role) == role }

fn speaks_for(before: State, tx: Tx, lane_id: Str) -> Bool {
  resident = before.residents.get(tx.user_id) else return false
  resident.lane_id == lane_id and tx.role <= 0 and not before.ever_staff.has(tx.user_id)
}

fn may_erase(before: State, tx: Tx, author_id: Str) -> Bool {
  is_by(tx, :organizer) or (author_id == tx.user_id and not before.ever_staff.has(author_id))
}

// Every promise's dates, stage and lateness, and every count of them, come from these two tables.
fn record_is_untouched(before: State, after: State) -> Bool {
  is_unchanged(before.promises, after.promises) and is_unchanged(before.steps, after.steps)
}

fn is_unchanged<K: store.SavedKey, V: Copy + Owned + Equal, By: store.Indexes<K, V>>(
  before: store.Table<K, V, store.InMemory, By>,
  after: store.Table<K, V, store.InMemory, By>,
) -> Bool {
  after.all_changes(before, (_, _, _) => false)
}

fn is_only_added_to<K: store.SavedKey, V: Copy + Owned + Equal, By: store.Indexes<K, V>>(
  before: store.Table<K, V, store.InMemory, By>,
  after: store.Table<K, V, store.InMemory, By>,
) -> Bool {
  after.all_old_rows(before, _ => false)
}
