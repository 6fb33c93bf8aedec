// Plays generated stories on the real server and on a plain model, and compares every outcome and
// the public board. The model is written from SPEC.md and NOTES.md, and shares no code with the
// server.
import calls { Edit, ExportCall, Seen }
import server/scenarios { TestClient, anonymous, kill, start, wait }
import ./agenda
import ./board
import ./board { Tally }
import ./helpers {
  after_updates, changing, id_of, march, public_page, reopening, saying, signed_in,
}
import ./hiding
import ./neighborhood { Neighborhood, visit }
import ./people
import ./problems { Backlog }
import ./progress { Stage }
import ./promises
import ./records { Version }
import ./residents
import ./threads
import ./waiting { Standing }

type Lane = sol | paz
type Person = ana | bia | caio | davi | lia

// The day that a confirmation gives.
type Given = report_day | next_day | today | before_report | tomorrow | not_asked

// Each lane has one promise. In `all_confirm` everyone tries to, so that stories often get one
// kept. `change_lane` puts that promise's thread in the other lane, which means nothing to a
// Pledge.
type Event =
  | move(Person, Lane)
  | report(Person, Lane)
  | confirm(Person, Lane, Given)
  | dispute(Person, Lane)
  | lia_reports(Lane)
  | all_confirm(Lane, Given)
  | hide(Lane)
  | show(Lane)
  | change_lane(Lane)
  | hire(Person)
  | step_down(Person)
  | place(Person, Lane)
  | four_days_pass
  | crash

type Story = List<Event> where it.size <= 24

// ## The model

data Neighbor { lane: Lane?, is_liaison: Bool = false, has_been_staff: Bool = false }

// Days are counted from March 1, which is day 1.
data Pledge {
  first_day: Int,
  stage: Stage = :open,
  is_hidden: Bool = false,
  moves: Int = 0,
  reports: Int = 0,
  reported_on: Int = 0,
  kept_on: Int = 0,
  days_given: List<Int> = [],
  confirmers: List<Person> = [],
  disputers: List<Person> = [],
}

fn Pledge.is_with_project(self) -> Bool { @stage is :open | :disputed }

fn Pledge.days_late(self, today: Int) -> Int {
  max(0, (if @stage is :kept { max(@days_given[0], @days_given[1]) } else { today }) - @first_day)
}

fn Pledge.tally(self, today: Int) -> Tally {
  (is_kept, is_late) = (@stage is :kept, @days_late(today) > 0)
  Tally {
    promised: 1,
    kept: Int(is_kept),
    kept_late: Int(is_kept and is_late),
    moved: Int(@moves > 0),
    overdue: Int(not is_kept and is_late),
    not_due: Int(not is_kept and not is_late),
  }
}

// `people` and `pledges` are in the order of Person and Lane.
data Model { today: Int, people: List<Neighbor>, pledges: List<Pledge> }

// This and the next three return whether it's allowed.
fn Model.move(edit self, person: Person, lane: Lane) -> Bool {
  edit pledge = @pledges[Int(lane)]
  if not @people[Int(person)].is_liaison or not pledge.is_with_project() { return false }
  pledge.moves += 1
  true
}

fn Model.report(edit self, person: Person, lane: Lane) -> Bool {
  edit pledge = @pledges[Int(lane)]
  if not @people[Int(person)].is_liaison or not pledge.is_with_project() { return false }
  (pledge.stage, pledge.reported_on) = (:reported, @today)
  pledge.reports += 1
  pledge.confirmers.clear()
  pledge.days_given.clear()
  pledge.disputers.clear()
  true
}

fn Model.confirm(edit self, person: Person, lane: Lane, given: Int?) -> Bool {
  if not @may_answer(person, lane) { return false }
  edit pledge = @pledges[Int(lane)]
  if pledge.stage is :disputed or pledge.confirmers.has(person) { return false }
  if given is none and @today != pledge.reported_on { return false }
  day = given else @today
  if day < pledge.reported_on or day > @today { return false }
  pledge.confirmers.push(person)
  pledge.days_given.push(day)
  if pledge.confirmers.size == 2 { (pledge.stage, pledge.kept_on) = (:kept, @today) }
  true
}

fn Model.dispute(edit self, person: Person, lane: Lane) -> Bool {
  if not @may_answer(person, lane) { return false }
  edit pledge = @pledges[Int(lane)]
  if pledge.disputers.has(person) { return false }
  pledge.disputers.push(person)
  pledge.stage = :disputed
  true
}

fn Model.may_answer(self, person: Person, lane: Lane) -> Bool {
  (neighbor, pledge) = (@people[Int(person)], @pledges[Int(lane)])
  is_final = pledge.stage is :kept and @today > pledge.kept_on + 7
  neighbor.lane == lane
    and not neighbor.has_been_staff
    and pledge.stage is not :open
    and not is_final
}

fn Model.day(self, lane: Lane, given: Given) -> Int? {
  reported_on = @pledges[Int(lane)].reported_on
  match given {
    :report_day => reported_on
    :next_day => reported_on + 1
    :today => @today
    :before_report => reported_on - 1
    :tomorrow => @today + 1
    :not_asked => none
  }
}

// ## The server beside it

data Both { model: Model, here: Neighborhood, clients: List<TestClient>, promise_ids: List<Text> }

fn begin(here: Neighborhood) -> Both {
  steps = here.davi.send(Server.threads.start(:steps, "Pipes on the steps", "Since Saturday."))
  promise_ids: List<Text> = [
    here.lia.send(Server.promises.make(here.trench, "Soon.", "Close the trench", march(5))),
    here.lia.send(Server.promises.make(steps, "Soon.", "Clear the steps", march(4))),
  ]
  people = List.filled(3, Neighbor { lane: :sol })
    + [Neighbor { lane: :paz }, Neighbor { lane: none, is_liaison: true, has_been_staff: true }]
  pledges: List<Pledge> = [Pledge { first_day: 5 }, Pledge { first_day: 4 }]
  clients = Person.all.map(person => signed_in(person.name))
  Both { model: Model { today: 1, people, pledges }, here: copy here, clients, promise_ids }
}

fn Both.lane_id(self, lane: Lane?) -> Text {
  match lane {
    some(:sol) => @here.sol
    some(:paz) => @here.paz
    none => ""
  }
}

fn Both.seen(self, lane: Lane) -> Seen<Version> {
  pledge = @model.pledges[Int(lane)]
  after_updates(@promise_ids[Int(lane)], pledge.moves + pledge.reports)
}

// A 500 would mean that only a store rule had stopped it, so that doesn't count as a refusal.
fn Both.is_accepted(self, person: Person, call: ExportCall<()>) -> Bool {
  @clients[Int(person)].send(call) catch refusal {
    expect refusal.kind is :forbidden | :invalid
    return false
  }

  true
}

fn Both.play(edit self, event: Event) {
  match event {
    :move(person, lane) => {
      days_ahead = 200 + @model.pledges[Int(lane)].moves
      moving =
        Server.promises.move_date(@seen(lane), march(1).plus_days(days_ahead) else never, "Rain")
      expect @is_accepted(person, moving) == @model.move(person, lane)
    }
    :report(person, lane) => expect @is_accepted(
      person,
      Server.promises.report_done(@seen(lane), ""),
    ) == @model.report(person, lane)
    :confirm(person, lane, given) => {
      day = @model.day(lane, given)
      date = day.map(number => march(1).plus_days(number - 1) else never)
      confirming = Server.promises.confirm(@seen(lane), date)
      expect @is_accepted(person, confirming) == @model.confirm(person, lane, day)
    }
    :dispute(person, lane) => expect @is_accepted(
      person,
      Server.promises.dispute(@seen(lane), "No."),
    ) == @model.dispute(person, lane)
    :lia_reports(lane) => @play(:report(:lia, lane))
    :all_confirm(lane, given) => for person in Person.all { @play(:confirm(person, lane, given)) }
    :hide(lane) => {
      @here.olga.send(Server.hiding.hide(@promise_ids[Int(lane)], 0))
      @model.pledges[Int(lane)].is_hidden = true
    }
    :show(lane) => {
      @here.olga.send(Server.hiding.show(@promise_ids[Int(lane)], 0))
      @model.pledges[Int(lane)].is_hidden = false
    }
    :change_lane(lane) => {
      id = copy public_page(@lane_id(lane)).promises[0].thread_id
      now_in = copy @here.olga.send(Server.threads.one(id)).lane.id
      @here.olga.send(changing(id, now_in, if now_in == @here.sol { @here.paz } else { @here.sol }))
    }
    :hire(person) => {
      @here.olga.send(Server.people.set_role(id_of(@here.olga, person.name), :liaison))
      @model.people[Int(person)] = Neighbor { lane: none, is_liaison: true, has_been_staff: true }
    }
    :step_down(person) => {
      @here.olga.send(Server.people.set_role(id_of(@here.olga, person.name), :resident))
      @model.people[Int(person)].is_liaison = false
    }
    :place(person, lane) => @place(person, lane)
    :four_days_pass => {
      wait(96h)
      @model.today += 4

      // A long story would outlast their sessions.
      @here.olga = signed_in("olga")
      @clients = Person.all.map(person => signed_in(person.name))
    }
    :crash => {
      kill()
      start([])
    }
  }
}

fn Both.place(edit self, person: Person, lane: Lane) {
  neighbor = copy @model.people[Int(person)]
  change = Edit.of(@lane_id(neighbor.lane), @lane_id(lane))
  placing = Server.residents.place(id_of(@here.olga, person.name), change)
  expect (@here.olga.send(placing) fails _) == neighbor.is_liaison
  if not neighbor.is_liaison { @model.people[Int(person)].lane = lane }
}

fn Both.compare_boards(self) {
  (overview, today) = (anonymous().send(Server.board.overview()), @model.today)
  expect overview.lanes.map(row => row.tally) == @model.pledges.map(pledge => pledge.tally(today))
  for lane in Lane.all {
    (shown, pledge) = (public_page(@lane_id(lane)), @model.pledges[Int(lane)])
    expect shown.tally == pledge.tally(today) and shown.promises.size == 1
    record = shown.promises[0]
    expect (record.stage, record.days_late) == (pledge.stage, pledge.days_late(today))
    expect (record.first_date, record.moves.size) == (march(pledge.first_day), pledge.moves)
    expect record.confirmations == pledge.confirmers.size
    expect (record.what is :hidden) == pledge.is_hidden
  }
}

fn Both.compare_weeks(self) {
  for person in Person.all {
    :resident(_, just_kept, _) =
      @clients[Int(person)].send(Server.agenda.mine()).agenda else continue
    disputable = Lane.all.filter(
      lane => @model.pledges[Int(lane)].stage is :kept and @model.may_answer(person, lane)
    )
    expect just_kept.map(card => card.week?.last_day)
      == disputable.map(lane => march(7).plus_days(@model.pledges[Int(lane)].kept_on))
  }
}

fn tell(story: [Event]) {
  visit(here => {
    var both = begin(here)
    for event in story {
      both.play(event)
      both.compare_boards()
      both.compare_weeks()
    }
  })
}

test "the server and its public board agree with a plain model" (story: Story) with scenarios {
  set_time_limit(5m)
  tell(story)
}

// Generated stories seldom go this far.
test "they agree when a kept promise is disputed, and its confirmers move or are hired"
    with scenarios {
  tell([
    :move(:lia, :sol), :lia_reports(:sol), :all_confirm(:sol, :not_asked), :four_days_pass,
    :dispute(:ana, :sol), :four_days_pass, :lia_reports(:sol), :confirm(:ana, :sol, :report_day),
    :hire(:ana), :step_down(:ana), :place(:ana, :paz), :lia_reports(:paz),
    :confirm(:bia, :sol, :today), :place(:bia, :paz), :crash, :four_days_pass,
    :all_confirm(:paz, :next_day), :four_days_pass, :dispute(:caio, :sol), :dispute(:davi, :paz),
  ])
}

test "they agree after the longest wait that a story can have" with scenarios {
  tell(List.filled(22, Event.four_days_pass) + [:lia_reports(:sol), :all_confirm(:sol, :today)])
}

test "they agree whichever days two residents give, and after a third gives today" with scenarios {
  tell([
    :lia_reports(:sol),
    :four_days_pass,
    :four_days_pass,
    :confirm(:ana, :sol, each(Given.all)),
    :confirm(:bia, :sol, each(Given.next_day, Given.today)),
    :confirm(:caio, :sol, :today),
  ])
}

// ## Waiting for a date

// These stories are about one more thread, which Ana starts on March 1. In `all_say` everyone tries
// to, with her last.
type ThreadEvent =
  | say(Person)
  | all_say
  | reopen(Person)
  | reply(Person)
  | remove_it
  | promise_it
  | put_in(Lane)
  | hire(Person)
  | step_down(Person)
  | place(Person, Lane)
  | four_days_pass
  | crash

type ThreadStory = List<ThreadEvent> where it.size <= 24

// `promises` has the lane that each was made to, and what it says that it waited. `closed_by` has
// the lanes that say that it needs no date, and `route` each lane that it has been put in.
data Leak {
  lane: Lane = :sol,
  route: List<Lane> = [],
  promises: List<(Lane, Int?)> = [],
  is_removed: Bool = false,
  closed_by: List<Lane> = [],
  has_liaison_reply: Bool = false,
  reopenings: Int = 0,
  sayers: List<(Lane, Person)> = [],
  votes: Int = 0,
}

fn Leak.standing(self) -> Standing {
  if not @promises.is_empty() { return :promised }
  if @is_removed { return :removed }
  if @closed_by.has(@lane) { :closed } else { :waiting }
}

fn Leak.says(self) -> Int { @sayers.count(sayer => sayer.0 == @lane) }

// This and the next two return whether it's allowed.
fn Leak.say(edit self, person: Person, neighbor: Neighbor) -> Bool {
  if neighbor.lane != @lane or neighbor.has_been_staff { return false }
  if @standing() is not :waiting or @sayers.has((@lane, person)) { return false }
  @sayers.push((@lane, person))
  @votes += 1
  if @says() == 2 or (person is :ana and @reopenings == 0) { @closed_by.push(@lane) }
  true
}

fn Leak.reopen(edit self, neighbor: Neighbor) -> Bool {
  if neighbor.lane != @lane or neighbor.has_been_staff or @standing() is not :closed {
    return false
  }

  @sayers.clear()
  @votes += 1
  @reopenings += 1
  @closed_by.clear()
  true
}

fn Leak.put_in(edit self, lane: Lane) -> Bool {
  if lane == @lane { return false }
  @lane = lane
  @route.push(lane)
  true
}

fn Both.play_in(edit self, id: Str, edit leak: Leak, event: ThreadEvent) {
  match event {
    :say(person) => expect @is_accepted(person, saying(id, reopenings: leak.reopenings))
      == leak.say(person, @model.people[Int(person)])
    :all_say => for person in reverse Person.all { @play_in(id, edit leak, :say(person)) }
    :reopen(person) => expect @is_accepted(person, reopening(id, reopenings: leak.reopenings))
      == leak.reopen(@model.people[Int(person)])
    :reply(person) => {
      is_sent = @is_accepted(person, Server.threads.reply(id, "Well?"))
      if is_sent and @model.people[Int(person)].is_liaison { leak.has_liaison_reply = true }
    }
    :remove_it => {
      first = copy @here.olga.send(Server.threads.one(id)).posts[0]
      @here.olga.send(Server.threads.remove_post(id, first.id))
      leak.is_removed = true
    }
    :promise_it => if @model.people[Int(Person.lia)].is_liaison {
      date = march(1).plus_days(200) else never
      _ = @clients[Int(Person.lia)].send(Server.promises.make(id, "Soon.", "Mend it", date))
      waited: Int? = if leak.promises.is_empty() { @model.today - 1 } else { none }
      leak.promises.push((leak.lane, waited))
    }
    :put_in(lane) => {
      outcome = @here.olga.post_call(changing(id, @lane_id(leak.lane), @lane_id(lane)))
      expect outcome.status() == if leak.put_in(lane) { 200 } else { 400 }
    }
    :hire(person) => @play(:hire(person))
    :step_down(person) => @play(:step_down(person))
    :place(person, lane) => @play(:place(person, lane))
    :four_days_pass => @play(:four_days_pass)
    :crash => @play(:crash)
  }
}

fn Both.compare_waits(self, id: Str, leak: Leak) {
  is_waiting = leak.standing() is :waiting
  overview = anonymous().send(Server.board.overview())
  expect overview.backlog == @backlog(is_waiting)
  for lane in Lane.all {
    expect overview.lanes[Int(lane)].backlog == @backlog(is_waiting and leak.lane == lane)
    @compare_lane(id, leak, lane)
  }

  thread = @here.olga.send(Server.threads.one(id))
  expect (thread.wait.standing, thread.wait.says, thread.wait.votes.size)
    == (leak.standing(), leak.says(), leak.votes)
  expect thread.lane_changes.map(change => change.new_lane == "Beco do Sol")
    == leak.route.map(lane => lane is :sol)
  for person, neighbor in @model.people {
    expect @clients[person].send(Server.agenda.mine()).waiting.size
      == Int(is_waiting and (neighbor.is_liaison or neighbor.lane == leak.lane))
  }
}

fn Both.backlog(self, is_waiting: Bool) -> Backlog {
  Backlog { count: Int(is_waiting), longest: if is_waiting { @model.today - 1 } else { none } }
}

fn Both.compare_lane(self, id: Str, leak: Leak, lane: Lane) {
  standing: Standing? = if leak.lane == lane { leak.standing() } else { none }
  waits = leak.promises.filter(promise => promise.0 == lane).map(promise => promise.1)
  shown = public_page(@lane_id(lane))
  expect (shown.problems.closed, shown.problems.removed)
    == (Int(standing == :closed), Int(standing == :removed))
  expect shown.problems.waiting.map(it => (it.started_on, it.days, it.is_answered))
    == List.filled(Int(standing == :waiting), (march(1), @model.today - 1, leak.has_liaison_reply))
  expect shown.promises.filter(it => it.thread_id == id).map(it => it.days_waited) == waits
  expect shown.promises[0].days_late == @model.pledges[Int(lane)].days_late(@model.today)
  expect shown.tally.promised == 1 + waits.size
}

fn tell_of_a_thread(story: [ThreadEvent]) {
  visit(here => {
    var both = begin(here), leak = Leak {}
    id = here.ana.send(Server.threads.start(:leak, "A leak", "It smells."))
    for event in story {
      both.play_in(id, edit leak, event)
      both.compare_waits(id, leak)
    }
  })
}

test "they agree on what's waiting for a date" (story: ThreadStory) with scenarios {
  set_time_limit(5m)
  tell_of_a_thread(story)
}

// In generated stories it's often removed or promised early on.
test "they agree when a thread is closed and reopened again and again" with scenarios {
  tell_of_a_thread([
    :say(:bia), :say(:ana), :four_days_pass, :reopen(:davi), :reopen(:ana), :say(:ana), :say(:ana),
    :hire(:ana), :reply(:ana), :place(:davi, :sol), :crash, :say(:davi), :four_days_pass,
    :reopen(:caio), :reopen(:bia), :all_say, :step_down(:ana), :place(:ana, :sol), :reopen(:ana),
    :reopen(:bia), :say(:bia), :remove_it, :say(:caio), :promise_it, :four_days_pass, :promise_it,
  ])
}

test "they agree when two lanes each have their say, and it goes back and forth" with scenarios {
  tell_of_a_thread([
    :say(:bia), :put_in(:paz), :say(:ana), :say(:davi), :place(:bia, :paz), :say(:bia),
    :four_days_pass, :put_in(:sol), :say(:caio), :crash, :put_in(:paz), :put_in(:paz),
    :reopen(:caio), :reopen(:davi), :put_in(:sol), :say(:ana), :place(:ana, :paz), :put_in(:paz),
    :say(:ana), :remove_it, :promise_it, :put_in(:sol), :four_days_pass, :promise_it,
  ])
}
