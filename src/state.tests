// These tests break each rule in rules.stet on purpose. The mutations never do, so nothing else
// would notice if a rule were weakened or removed.

const now = Moment.epoch() + 12h

// Lia is a liaison and Olga is an organizer. Ana lives in Beco do Sol, and so does Edu, who used to
// be a liaison. Bia lives in another lane, and Rui hasn't been let in.
fn sample_state() -> State {
  var sample = State {}
  sample.lanes.insert("sol", Lane { name: "Beco do Sol" })
  for id in ["lia", "olga", "edu"] { sample.ever_staff.insert(id, now) }
  sample.lanes.insert("paz", Lane { name: "Travessa da Paz" })
  for id in ["ana", "edu"] { sample.residents.insert(id, Resident { lane_id: "sol" }) }
  sample.residents.insert("bia", Resident { lane_id: "paz" })
  sample.threads.insert("trench", thread_by("ana", "sol"))
  sample.posts.insert(("trench", "1"), post_by("ana"))
  sample.posts.insert(("trench", "by edu"), post_by("edu"))
  sample.posts.insert(("trench", "gone"), post_by("ana", :removed_by_organizer))
  sample.photos.insert("door", photo_by("ana"))
  sample.promises.insert("fill", promise_by("lia"))
  sample.steps.insert(("fill", "1"), step_by("lia", :moved(time.date(now), "Rain")))
  sample
}

table role_of(user_id: Str) -> Role {
  "lia"  => :liaison
  "olga" => :organizer
  else   => :resident
}

// Returns whether the rules let `user_id` make this edit to the sample, as their first of the day.
fn is_allowed(user_id: Str, make_edit: fn(edit State)) -> Bool {
  is_allowed_in(sample_state(), user_id, make_edit)
}

fn is_allowed_in(before: State, user_id: Str, make_edit: fn(edit State)) -> Bool {
  passes_rules(before, user_id, db => {
    db.usage.put(user_id, Usage { day: day_of(now), writes: 1 })
    make_edit(edit db)
  })
}

fn passes_rules(before: State, user_id: Str, make_edit: fn(edit State)) -> Bool {
  var after = copy before, tx = saved_state.fake_tx(user_id, now, role_of(user_id).rank())
  make_edit(edit after)
  saved_state.run_rules(before, after, edit tx)
  tx.broken_rule is none
}

test "only an organizer can set someone else's name" {
  expect is_allowed(each("ana", "olga"), db => db.names.put("ana", "Ana"))
  expect not is_allowed(each("bia", "lia"), db => db.names.put("ana", "Ana"))
}

test "whoever becomes staff is remembered for good" {
  expect is_allowed("olga", db => db.ever_staff.put("rui", now))
  expect not is_allowed(each("edu", "olga"), db => db.ever_staff.remove("edu"))
}

test "nobody is given a staff role without being put on record" {
  (role, is_recorded, before) = (each(Role.all), each(true, false), sample_state())
  var after = copy before, tx = saved_state.fake_tx("olga", now, Role.organizer.rank())
  id = members.add_account(edit tx, "zeca@example.com", members.no_password(), database).id
  members.set_role(edit tx, id, role.rank(), members.allowed_by_app(), database)
  if is_recorded { after.ever_staff.insert(id, now) }
  expect staff_are_remembered(before, after, tx) == (is_recorded or role is :resident)

  // This begins with `add_to_change`, which makes up for a mutation that forgets.
  saved_state.run_rules(before, after, edit tx)
  expect tx.broken_rule is none
}

test "nobody makes a change as staff without being on record, not even the first organizer" {
  role = each(Role.all)
  var tx = saved_state.fake_tx("zeca", now, role.rank())
  expect staff_are_remembered(sample_state(), sample_state(), tx) == (role is :resident)
  saved_state.run_rules(sample_state(), sample_state(), edit tx)
  expect tx.broken_rule is none
}

test "only an organizer names a lane, and none is removed" {
  (id, lane) = (each("sol", "new"), Lane { name: "Rua Nova" })
  expect is_allowed("olga", db => db.lanes.put(id, lane))
  expect not is_allowed(each("ana", "lia"), db => db.lanes.put(id, lane))
  expect not is_allowed("olga", db => db.lanes.remove("sol"))
}

test "no lane is named like another, and two that were saved alike can be told apart" {
  twin = Lane { name: "Beco  do Sol" }
  expect not is_allowed("olga", db => db.lanes.put(each("new", "paz"), twin))

  var before = sample_state()
  before.lanes.insert("twin", twin)
  expect is_allowed_in(before, "olga", db => db.lanes.put("twin", Lane { name: "Beco da Lua" }))
}

test "only its owner or an organizer changes a request" {
  request = Private("rui", Request.waiting("sol", "House 3"))
  expect is_allowed(each("rui", "olga"), db => db.requests.put("rui", request))
  expect not is_allowed(each("ana", "lia"), db => db.requests.put("rui", request))
  expect not is_allowed("ana", db => db.requests.put("ana", request))
}

test "only an organizer says who lives in which lane" {
  expect is_allowed("olga", db => db.residents.put("rui", Resident { lane_id: "sol" }))
  expect not is_allowed(each("rui", "ana", "lia"), db => db.residents.put("rui", Resident {
    lane_id: "sol",
  }))

  expect not is_allowed("lia", db => db.residents.remove("ana"))
}

fn thread_by(author_id: Str, lane_id: Str) -> Thread {
  Thread { lane_id, author_id, topic: :trench, title: "A trench", started_at: now, active_at: now }
}

test "a resident starts a thread in their own lane, and nobody slips it into another" {
  expect is_allowed("bia", db => db.threads.put("new", thread_by("bia", "paz")))
  expect not is_allowed("bia", db => db.threads.put("new", thread_by("bia", "sol")))
  expect not is_allowed("edu", db => db.threads.put("new", thread_by("ana", "sol")))
  expect not is_allowed("lia", db => db.threads.put("new", thread_by("lia", "sol")))
  expect not is_allowed("olga", db => db.threads.put("trench", thread_by("ana", "paz")))
  expect not is_allowed(each("ana", "lia", "olga"), db => db.threads.remove("trench"))
}

test "a thread keeps its time and topic, and its title unless its author or an organizer erases it" {
  (user, trench) = (each("ana", "olga", "bia", "lia"), thread_by("ana", "sol"))
  expect is_allowed(user, db => db.threads.put("trench", Thread { ..trench, title: none }))
    == (user is "ana" | "olga")
  for edited in [
    Thread { ..trench, title: "All fine" },
    Thread { ..trench, topic: :other },
    Thread { ..trench, author_id: "edu" },
    Thread { ..trench, started_at: now + 1h },
  ] {
    expect not is_allowed(user, db => db.threads.put("trench", edited))
  }

  expect not is_allowed("ana", db => db.threads.put("new", Thread {
    ..trench,
    started_at: now - 1h,
  }))
}

fn post_by(author_id: Str, body: Body = :written("Hello")) -> Private<Post> {
  Private(author_id, Post { role: :resident, at: now, body })
}

test "nobody posts in someone else's name" {
  expect is_allowed("bia", db => db.posts.put(("trench", "2"), post_by("bia")))
  expect not is_allowed(each("lia", "olga"), db => db.posts.put(("trench", "2"), post_by("bia")))
  expect not is_allowed(
    each("lia", "olga"),
    db => db.posts.put(("trench", "1"), post_by("ana", :written("All fine"))),
  )
}

test "only its author or an organizer removes a post, and that leaves a mark" {
  (user, mark) =
    (each("ana", "olga", "bia", "lia"), each(Body.removed_by_author, Body.removed_by_organizer))
  expect is_allowed(user, db => db.posts.put(("trench", "1"), post_by("ana", mark)))
    == ((user, mark) is ("ana", :removed_by_author) | ("olga", :removed_by_organizer))
  expect not is_allowed(user, db => db.posts.remove(("trench", "1")))
}

test "a removal changes nothing else about a post, and its mark stays" {
  removed = Post { role: :resident, at: now, body: :removed_by_organizer }
  for row in [
    Private("bia", removed),
    Private("ana", Post { ..removed, role: :liaison }),
    Private("ana", Post { ..removed, at: now - 1h }),
    Private("ana", Post { ..removed, about: :disputing("fill") }),
  ] {
    expect not is_allowed("olga", db => db.posts.put(("trench", "1"), row))
  }

  body = each(Body.removed_by_author, Body.written("Hello"))
  expect not is_allowed("ana", db => db.posts.put(("trench", "gone"), post_by("ana", body)))
}

test "someone who has been staff can't remove their own post" {
  removed = post_by("edu", :removed_by_author)
  expect not is_allowed("edu", db => db.posts.put(("trench", "by edu"), removed))
}

test "a new post has words, and its author's real role and time" {
  post = Post { role: :resident, at: now, body: :written("Hello") }
  for forged in [
    Post { ..post, role: :liaison },
    Post { ..post, at: now - 1h },
    Post { ..post, body: :removed_by_organizer },
  ] {
    expect not is_allowed("bia", db => db.posts.put(("trench", "2"), Private("bia", forged)))
  }
}

fn photo_by(author_id: Str, contents: Str = "a door") -> Photo {
  file = SavedFile {
    file: attachments.fake_file(contents),
    name: "a.jpg",
    media_type: "image/jpeg",
  }

  Photo { post_id: "1", author_id, file }
}

test "only its author adds a photo, they or an organizer remove it, and nobody swaps it" {
  user = each("ana", "olga", "bia", "lia")
  expect is_allowed(user, db => db.photos.put("new", photo_by("ana"))) == (user == "ana")
  expect is_allowed(user, db => db.photos.remove("door")) == (user is "ana" | "olga")
  expect not is_allowed(user, db => db.photos.put("door", photo_by("ana", "a paved lane")))
}

fn promise_by(liaison_id: Str, lane_id: Str = "sol") -> Promise {
  Promise {
    thread_id: "trench",
    lane_id,
    liaison_id,
    made_at: now,
    what: "Fill it",
    first_date: time.date(now),
  }
}

fn step_by(author_id: Str, act: Act) -> Step { Step { author_id, at: now, act } }

fn confirmed() -> Act { :confirmed(day_of(now)) }

// The sample's promise has been moved once. This adds `earlier` to that, under the keys "2", "3"
// and so on.
fn sample_after(earlier: [Step]) -> State {
  var sample = sample_state()
  for i, step in earlier { sample.steps.insert(("fill", "{i + 2}"), step) }
  sample
}

// It's tried when the promise is ready for that kind of step.
fn may_add(user_id: Str, step: Step) -> Bool {
  may_follow(steps_to(if step.act.is_answer() { :reported } else { :open }), user_id, step)
}

fn may_follow(earlier: [Step], user_id: Str, step: Step) -> Bool {
  is_allowed_in(sample_after(earlier), user_id, db => db.steps.put(("fill", "9"), step))
}

fn steps_to(stage: progress.Stage) -> List<Step> {
  report = step_by("lia", :reported(""))
  match stage {
    :open => []
    :reported => [report]
    :disputed => [report, step_by("caio", :disputed)]
    :kept => [report, step_by("caio", confirmed()), step_by("duda", confirmed())]
  }
}

test "a promise's record is never changed or erased" {
  postponed = Promise { ..promise_by("lia"), first_date: time.date(now + 240h) }
  expect not is_allowed("lia", db => db.promises.put("fill", postponed))
  expect not is_allowed("lia", db => db.steps.put(("fill", "1"), step_by("lia", :reported(""))))
  expect not is_allowed(each("lia", "olga"), db => db.promises.remove("fill"))
  expect not is_allowed(each("lia", "olga"), db => db.steps.remove(("fill", "1")))
}

test "only a liaison makes a promise, to a thread's own lane" {
  expect is_allowed("lia", db => db.promises.put("new", promise_by("lia")))
  expect not is_allowed("lia", db => db.promises.put("new", promise_by("lia", lane_id: "paz")))
  expect not is_allowed("lia", db => db.promises.put("new", promise_by("edu")))
  other = each("ana", "olga")
  expect not is_allowed(other, db => db.promises.put("new", promise_by(other)))
}

test "a promise isn't made to a lane that the board doesn't have" {
  var before = sample_state()
  before.threads.put("trench", thread_by("ana", "nowhere"))
  expect not is_allowed_in(
    before,
    "lia",
    db => db.promises.put("new", promise_by("lia", lane_id: "nowhere")),
  )
}

test "a promise has the real time at which it was made" {
  misdated = Promise { ..promise_by("lia"), made_at: each(now - 1h, now + 1h) }
  expect not is_allowed("lia", db => db.promises.put("new", misdated))
}

test "a step has its real author and time" {
  expect not may_add("ana", step_by("bia", confirmed()))
  expect not may_add("lia", Step { ..step_by("lia", :reported("")), at: now - 1h })
}

test "only a liaison moves a date or reports work done" {
  (act, user) =
    (each(Act.reported(""), Act.moved(time.date(now), "Rain")), each("lia", "ana", "olga"))
  expect may_add(user, step_by(user, act)) == (user == "lia")
}

test "a promise's words, and a move's reason, have to be visible" {
  expect not may_add("lia", step_by("lia", :moved(time.date(now), "\u{200b}")))
  wordless = Promise { ..promise_by("lia"), what: "\u{200e}" }
  expect not is_allowed("lia", db => db.promises.put("new", wordless))
}

test "so do a name, a lane's name, an address, a title and a post" {
  (text, is_seen) = each(("Sol", true), ("\u{3164}", false))
  expect is_allowed("ana", db => db.names.put("ana", text)) == is_seen
  expect is_allowed("olga", db => db.lanes.put("new", Lane { name: text })) == is_seen
  expect is_allowed(
    "rui",
    db => db.requests.put("rui", Private("rui", Request.waiting("sol", text))),
  ) == is_seen
  expect is_allowed("ana", db => db.threads.put("new", Thread {
    ..thread_by("ana", "sol"),
    title: text,
  })) == is_seen

  expect is_allowed("ana", db => db.posts.put(("trench", "2"), post_by("ana", :written(text))))
    == is_seen
}

test "a thread that was saved with an invisible title can still be replied to" {
  var before = sample_state(), thread = Thread { ..thread_by("ana", "sol"), title: "\u{3164}" }
  before.threads.put("trench", thread)
  thread.is_answered = true
  expect is_allowed_in(before, "lia", db => db.threads.put("trench", thread))
}

test "only its lane's residents answer a promise, and never staff" {
  (act, user) = (each(confirmed(), Act.disputed), each("ana", "bia", "rui", "edu", "lia", "olga"))
  expect may_add(user, step_by(user, act)) == (user == "ana")
}

test "each kind of step is only allowed at its own stages" {
  stage = each(progress.Stage.all)
  (earlier, is_with_project) = (steps_to(stage), stage is :open | :disputed)
  expect may_follow(earlier, "lia", step_by("lia", :moved(time.date(now), "Rain")))
    == is_with_project
  expect may_follow(earlier, "lia", step_by("lia", :reported(""))) == is_with_project
  expect may_follow(earlier, "ana", step_by("ana", confirmed())) == not is_with_project
  expect may_follow(earlier, "ana", step_by("ana", :disputed)) == (stage is not :open)
}

test "nobody gives a report the same answer twice" {
  (first, second) = (each(confirmed(), Act.disputed), each(confirmed(), Act.disputed))
  expect may_follow(steps_to(:reported) + [step_by("ana", first)], "ana", step_by("ana", second))
    == (first is :confirmed(_) and second is :disputed)
}

test "a confirmation gives a day from its report's through today, and another day isn't a new one" {
  report = Step { ..step_by("lia", :reported("")), at: now - 48h }
  days = each(-3, -2, -1, 0, 1)
  step = step_by("ana", :confirmed(day_of(now + 24h * days)))
  expect may_follow([report], "ana", step) == (-2 <= days <= 0)
  expect not may_follow([report], "ana", step_by("ana", :confirmed(none)))
  expect not may_follow([report, step_by("ana", confirmed())], "ana", step)
}

test "a step that was saved before confirmations gave a day is read as it was" {
  (saved, act) = each(
    (ActV1.moved(day_of(now), "Rain"), Act.moved(day_of(now), "Rain")),
    (ActV1.reported("Paved"), Act.reported("Paved")),
    (ActV1.confirmed, Act.confirmed(none)),
    (ActV1.disputed, Act.disputed),
  )
  expect Step.upgrade(StepV1 { author_id: "ana", at: now, act: saved }) == step_by("ana", act)
}

test "a kept promise takes no step after its seventh day" {
  (days, act) = (each(7, 8), each(confirmed(), Act.disputed))
  earlier = steps_to(:kept).map(step => Step { ..step, at: now - 24h * days })
  expect may_follow(earlier, "ana", step_by("ana", act)) == (days == 7)
}

test "a date that's promised, or moved to, is from today to 730 days ahead" {
  days = each(-1, 0, 730, 731)
  (date, is_good) = (time.date(now + 24h * days), days is 0 | 730)
  expect may_add("lia", step_by("lia", :moved(date, "Rain"))) == is_good
  promise = Promise { ..promise_by("lia"), first_date: date }
  expect is_allowed("lia", db => db.promises.put("new", promise)) == is_good
}

// A dispute that was slipped in before the report wouldn't count against it.
test "a step can't be put before an earlier one" {
  (key, before) = (each("0", "15", "3"), sample_after(steps_to(:reported)))
  expect is_allowed_in(before, "ana", db => db.steps.put(("fill", key), step_by("ana", :disputed)))
    == (key == "3")
}

// Each would be in its turn alone, but the move would come while the lane was checking.
test "a change can't add two steps to a promise" {
  expect not is_allowed("lia", db => {
    db.steps.put(("fill", "2"), step_by("lia", :reported("")))
    db.steps.put(("fill", "3"), step_by("lia", :moved(time.date(now), "Rain")))
  })
}

test "a step can't be saved for a promise that doesn't exist" {
  expect not is_allowed("lia", db => db.steps.put(("new", "1"), step_by("lia", :reported(""))))
}

test "only an organizer hides words, in their own name, or shows them again" {
  user = each("olga", "lia", "ana")
  expect is_allowed(user, db => db.hidden.put(("fill", 1), Hiding { organizer_id: user }))
    == (user == "olga")
  expect not is_allowed(user, db => db.hidden.put(("fill", 1), Hiding { organizer_id: "otto" }))

  var before = sample_state()
  before.hidden.put(("fill", 1), Hiding { organizer_id: "otto" })
  expect is_allowed_in(before, user, db => db.hidden.remove(("fill", 1))) == (user == "olga")
}

// Other rules would refuse these too, so this asks just the one.
test "a change that hides words touches no promise or step" {
  (before, also) = (sample_state(), each("nothing", "promise", "step"))
  var after = copy before
  after.hidden.put(("fill", 0), Hiding { organizer_id: "olga" })
  if also == "promise" { after.promises.put("new", promise_by("lia")) }
  if also == "step" {
    after.steps.put(("fill", "2"), step_by("lia", :reported("")))
  }

  expect hiding_leaves_the_record(before, after) == (also == "nothing")
}

// Another rule would refuse the last of these too, so this asks just the one.
test "a thread keeps its start and its author, and is never taken away" {
  (before, trench) = (sample_state(), thread_by("ana", "sol"))
  var after = copy before
  match each(0..3) {
    0 => after.threads.put("trench", Thread { ..trench, started_at: now + 1h })
    1 => after.threads.put("trench", Thread { ..trench, author_id: "edu" })
    else => after.threads.remove("trench")
  }

  expect not threads_keep_their_origin(before, after)
}

test "only a liaison marks a thread as replied to, and nobody takes that back" {
  (user, trench) = (each("lia", "ana", "olga"), thread_by("ana", "sol"))
  marked = Thread { ..trench, is_answered: true }
  expect is_allowed(user, db => db.threads.put("trench", marked)) == (user == "lia")

  var before = sample_state()
  before.threads.put("trench", marked)
  expect not is_allowed_in(before, user, db => db.threads.put("trench", trench))
}

fn vote_by(author_id: Str, choice: Choice = :no_date_needed) -> Vote {
  Vote { author_id, at: now, choice, lane_id: "sol" }
}

// This adds Caio's thread "leak", which has no promise, and its votes under "1", "2" and so on.
fn sample_with_votes(earlier: [Vote]) -> State {
  var sample = sample_state()
  sample.threads.insert("leak", thread_by("caio", "sol"))
  for i, vote in earlier { sample.votes.insert(("leak", "{i + 1}"), vote) }
  sample
}

fn may_vote(before: State, user_id: Str, vote: Vote, key: Str = "9") -> Bool {
  is_allowed_in(before, user_id, db => db.votes.put(("leak", key), vote))
}

test "only its lane's residents close or reopen a thread, and never staff" {
  user = each("ana", "bia", "rui", "edu", "lia", "olga")
  expect may_vote(sample_with_votes([]), user, vote_by(user)) == (user == "ana")
  expect may_vote(sample_with_votes([vote_by("caio")]), user, vote_by(user, :still_a_problem))
    == (user == "ana")
}

test "a vote says which lane it was given in" {
  lane_id = each(some(Text("sol")), some(Text("paz")), none)
  expect may_vote(sample_with_votes([]), "ana", Vote { ..vote_by("ana"), lane_id })
    == (lane_id == "sol")
}

test "a say that was saved without a lane counts in its thread's first lane, and in no other" {
  var db = sample_with_votes([Vote { ..vote_by("caio"), lane_id: none }])
  route: List<Text> = ["sol", "paz", "nova", "sol", "paz"]
  for i, lane_id in route {
    if i > 0 {
      change = LaneChange { ..change_by("olga"), old_lane_id: route[i - 1], new_lane_id: lane_id }
      db.lane_changes.insert(("leak", i - 1), change)
    }

    expect (waiting.standing(db, "leak", thread_by("caio", lane_id)) is :closed)
      == (lane_id == "sol")
  }
}

test "a vote has its real author and time, goes at the end, and is never changed or erased" {
  before = sample_with_votes([vote_by("duda")])
  expect may_vote(before, "ana", vote_by("ana"))
  expect not may_vote(before, "ana", each(vote_by("caio"), Vote { ..vote_by("ana"), at: now - 1h }))
  expect not may_vote(before, "ana", vote_by("ana"), key: each("0", "1"))
  expect not is_allowed_in(before, each("ana", "olga"), db => db.votes.remove(("leak", "1")))
}

test "only a waiting thread is closed, only a closed one is reopened, and nobody says it twice" {
  (standing, choice) = (each(waiting.Standing.all), each(Choice.all))
  var before = sample_with_votes([])
  if standing is not :waiting { before.votes.insert(("leak", "1"), vote_by("caio")) }
  if standing is :promised {
    before.promises.insert("mend", Promise { ..promise_by("lia"), thread_id: "leak" })
  }

  if standing is :removed {
    before.threads.put("leak", Thread { ..thread_by("caio", "sol"), title: none })
  }

  expect may_vote(before, "ana", vote_by("ana", choice))
    == ((standing, choice) is (:waiting, :no_date_needed) | (:closed, :still_a_problem))
  expect not may_vote(sample_with_votes([vote_by("ana")]), "ana", vote_by("ana"))
}

// Other rules would refuse these too, so this asks just the one.
test "a change that adds a vote touches no promise or step" {
  (before, also) = (sample_with_votes([]), each("nothing", "promise", "step"))
  var after = copy before
  after.votes.put(("leak", "1"), vote_by("ana"))
  if also == "promise" { after.promises.put("new", promise_by("lia")) }
  if also == "step" { after.steps.put(("fill", "2"), step_by("ana", :disputed)) }
  expect voting_leaves_the_record(before, after) == (also == "nothing")
}

test "a vote takes one of the day's writes" {
  expect not passes_rules(
    sample_with_votes([]),
    "ana",
    db => db.votes.put(("leak", "1"), vote_by("ana")),
  )
}

fn change_by(organizer_id: Str) -> LaneChange {
  LaneChange { organizer_id, at: now, old_lane_id: "sol", new_lane_id: "paz" }
}

fn change_lane(edit db: State, change: LaneChange, number: Int = 0) {
  db.threads.put("trench", thread_by("ana", change.new_lane_id))
  db.lane_changes.put(("trench", number), change)
}

test "only an organizer changes a thread's lane, which takes one of the day's writes" {
  user = each("olga", "lia", "ana", "bia")
  expect is_allowed(user, db => change_lane(edit db, change_by(user))) == (user == "olga")
  expect not passes_rules(sample_state(), user, db => change_lane(edit db, change_by(user)))
}

test "a change of lane has its real author, time and lanes, which differ and exist" {
  change = change_by("olga")
  for forged in [
    change_by("otto"),
    LaneChange { ..change, at: now - 1h },
    LaneChange { ..change, old_lane_id: "nowhere" },
    LaneChange { ..change, new_lane_id: "nowhere" },
    LaneChange { ..change, new_lane_id: "sol" },
  ] {
    expect not is_allowed("olga", db => change_lane(edit db, forged))
  }

  expect not is_allowed("olga", db => db.lane_changes.put(("trench", 0), change))
}

test "each change of lane goes at the end of its thread's, and is never changed or erased" {
  var before = sample_state()
  change_lane(edit before, change_by("otto"))
  back = LaneChange { ..change_by("olga"), old_lane_id: "paz", new_lane_id: "sol" }
  number = each(-1, 0, 1, 2)
  expect is_allowed_in(before, "olga", db => change_lane(edit db, back, number: number))
    == (number == 1)
  expect not is_allowed_in(before, "olga", db => db.threads.put("trench", thread_by("ana", "sol")))
  expect not is_allowed_in(before, "olga", db => db.lane_changes.remove(("trench", 0)))
}

// Other rules would refuse some of these too, so this asks just the one.
test "a change of lane touches nothing else of the thread, its promises or its author's home" {
  (before, also, moved) = (sample_state(), each(0..9), thread_by("ana", "paz"))
  var after = copy before
  change_lane(edit after, change_by("olga"))
  match also {
    1 => after.threads.put("trench", Thread { ..moved, active_at: now + 1h })
    2 => after.threads.put("trench", Thread { ..moved, title: none })
    3 => after.posts.put(("trench", "1"), post_by("ana", :removed_by_organizer))
    4 => after.photos.remove("door")
    5 => after.votes.put(("trench", "1"), vote_by("ana"))
    6 => after.promises.put("fill", promise_by("lia", lane_id: "paz"))
    7 => after.steps.remove(("fill", "1"))
    8 => after.residents.put("ana", Resident { lane_id: "paz" })
    else => {}
  }

  expect only_the_lane_changes(before, after) == (also == 0)
}

fn sample_with_usage(user_id: Str, usage: Usage) -> State {
  var sample = sample_state()
  sample.usage.put(user_id, usage)
  sample
}

test "a thread, a post, a promise, a move and a report each take one of the day's 300 writes" {
  (kind, used, added, day) = (each(0..5), each(299, 300), each(-1, 0, 1), day_of(now))
  user = if kind < 2 { "ana" } else { "lia" }
  is_passed = passes_rules(sample_with_usage(user, Usage { day, writes: used }), user, db => {
    if added != 0 { db.usage.put(user, Usage { day, writes: used + added }) }
    match kind {
      0 => db.threads.put("new", thread_by("ana", "sol"))
      1 => db.posts.put(("trench", "2"), post_by("ana"))
      2 => db.promises.put("new", promise_by("lia"))
      3 => db.steps.put(("fill", "2"), step_by("lia", :moved(day, "Rain")))
      else => db.steps.put(("fill", "2"), step_by("lia", :reported("")))
    }
  })

  expect is_passed == (used == 299 and added == 1)
}

test "an allowance starts over only on a new day, and nobody spends another's" {
  (today, last_day) = (day_of(now), each(day_of(now), day_of(now - 24h)))
  before = sample_with_usage("ana", Usage { day: last_day, writes: 300 })
  expect passes_rules(before, "ana", db => db.usage.put("ana", Usage { day: today, writes: 1 }))
    == (last_day != today)
  expect not passes_rules(before, "ana", db => db.usage.remove("ana"))
  expect not is_allowed("lia", db => db.usage.put("ana", Usage { day: today, writes: 1 }))
}
