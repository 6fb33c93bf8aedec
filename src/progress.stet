// Where a promise stands. None of this is saved. It's worked out from the promise's steps each
// time, so there's no status that a mutation could set.
import time { Date }
import ./days { day_of, days_between }
import ./state { Promise, Step }

// A promise, and all that has happened to it since, oldest first.
pub data History { promise: Promise, steps: List<Step> }

// While a promise is `reported`, its lane is checking the work.
pub type Stage = open | reported | disputed | kept

pub fn History.stage(self) -> Stage {
  // It's kept just when two different people have confirmed the latest report, and nobody has
  // disputed it.
  claim (result is :kept) == any report in 0..@steps.size {
    is_undisputed_latest_report(@steps, report) and two_confirm_after(@steps, report)
  }

  // It's open until its first report, and disputed while a dispute is later than every report.
  claim (result is :open) == every step in @steps { step.act is not :reported(_) }
  claim (result is :reported | :kept)
    == any report in 0..@steps.size { is_undisputed_latest_report(@steps, report) }

  if latest_report(@steps) is none { return :open }
  if @answers().any(step => step.act is :disputed) { return :disputed }
  if @second_confirmation() is none { :reported } else { :kept }
}

spec fn is_undisputed_latest_report(steps: [Step], report: Int) -> Bool {
  0 <= report < steps.size
    and steps[report].act is :reported(_)
    and every later in report + 1..steps.size { steps[later].act is :moved(_, _) | :confirmed(_) }
}

spec fn is_latest_report(steps: [Step], report: Int) -> Bool {
  0 <= report < steps.size
    and steps[report].act is :reported(_)
    and every later in report + 1..steps.size { steps[later].act is not :reported(_) }
}

spec fn two_confirm_after(steps: [Step], report: Int) -> Bool {
  any i in 0..steps.size {
    any j in 0..steps.size {
      i > report
        and j > report
        and steps[i].act is :confirmed(_)
        and steps[j].act is :confirmed(_)
        and steps[i].author_id != steps[j].author_id
    }
  }
}

fn latest_report(steps: [Step]) -> Size? { steps.find_last_where(step => step.act is :reported(_)) }

// The day of the latest report.
pub fn History.reported_on(self) -> Date? {
  // The rule on a confirmation's day and the mutation both call this.
  claim every report in 0..@steps.size {
    if is_latest_report(@steps, report) { result == day_of(@steps[report].at) }
  }

  day_of(@steps[try latest_report(@steps)].at)
}

// The steps since the latest report. Answers to an earlier one were about different work.
pub fn History.answers(self) -> [Step] {
  from self
  claim every report in 0..@steps.size {
    if is_latest_report(@steps, report) { result == @steps[report + 1..] }
  }

  claim if @steps.all(step => step.act is not :reported(_)) { result.is_empty() }

  report = latest_report(@steps) else return []
  @steps[report + 1..]
}

pub fn History.has_confirmed(self, resident_id: Str) -> Bool {
  // `check_action` and its claim both call this, so only this claim would notice a mistake in it.
  claim result
    == any step in @answers() { step.author_id == resident_id and step.act is :confirmed(_) }

  @answers().any(step => step.author_id == resident_id and step.act is :confirmed(_))
}

pub fn History.has_disputed(self, resident_id: Str) -> Bool {
  claim result == any step in @answers() { step.author_id == resident_id and step.act is :disputed }

  @answers().any(step => step.author_id == resident_id and step.act is :disputed)
}

pub fn History.first_confirmation(self) -> Step? {
  @answers().first_where(step => step.act is :confirmed(_))
}

// The confirmation that settles it, which is the first by a second person.
pub fn History.second_confirmation(self) -> Step? {
  // Two people have confirmed as of this step, and hadn't before it. -1 stands for the report.
  claim if result is some(settling) {
    any at in 0..@answers().size {
      @answers()[at] == settling
        and two_confirm_after(@answers()[..at + 1], -1)
        and not two_confirm_after(@answers()[..at], -1)
    }
  }

  first = try @first_confirmation()
  @answers().first_where(step => step.act is :confirmed(_) and step.author_id != first.author_id)
}

// The day by which the work was finished, if the lane has agreed that it was. It's the later of the
// days that were given by the two residents who got it kept.
pub fn History.finished_on(self) -> Date? {
  claim (result is none) == (@stage() is not :kept)
  claim if result is some(day) {
    any at in 0..@steps.size { got_it_kept(@steps, at) and @day_given(at) == day }
  }

  claim every at in 0..@steps.size {
    if result is some(day) and got_it_kept(@steps, at) {
      @day_given(at) is some(given) and given.day_number() <= day.day_number()
    }
  }

  if @stage() is not :kept { return none }
  report_day = try @reported_on()
  first = day_in(try @first_confirmation()) else report_day
  second = day_in(try @second_confirmation()) else report_day
  if days_between(first, second) > 0 { second } else { first }
}

// Whether the step at `at` is someone's first confirmation of the latest report, given before two
// people had confirmed that.
spec fn got_it_kept(steps: [Step], at: Int) -> Bool {
  0 <= at < steps.size and steps[at].act is :confirmed(_) and any report in 0..at {
    is_latest_report(steps, report)
      and not two_confirm_after(steps[..at], report)
      and every earlier in report + 1..at {
        steps[earlier].act is not :confirmed(_) or steps[earlier].author_id != steps[at].author_id
      }
  }
}

// The day that the step at `at` gives, if it confirms a report.
pub fn History.day_given(self, at: Size) -> Date? {
  require at < @steps.size
  claim if @steps[at].act is :confirmed(some(day)) { result == day }
  claim every report in 0..at {
    if @steps[at].act is :confirmed(none) and is_latest_report(@steps[..at], report) {
      result == day_of(@steps[report].at)
    }
  }

  if @steps[at].act is not :confirmed(none) { return day_in(@steps[at]) }
  day_of(@steps[try latest_report(@steps[..at])].at)
}

fn day_in(step: Step) -> Date? {
  if step.act is :confirmed(done_by) { done_by } else { none }
}

// What a liaison wrote on a line of the promise's story, if anything. Line 0 is the promise itself,
// and each step is a line after that. Steps are only added at the end, so a line keeps its number.
pub fn History.words(self, line: Int) -> Text? {
  if line == 0 { return Text(@promise.what) }
  if line < 0 or line > @steps.size { return none }
  match @steps[line - 1].act {
    :moved(_, reason) => Text(reason)
    :reported(note) if not note.is_blank() => Text(note)
    else => none
  }
}

// ## Lateness

// A promise goes on getting later until its lane confirms it, whatever the project has reported.
pub fn History.days_late(self, today: Date) -> Int {
  claim result
    == max(0, (@finished_on() else today).day_number() - @promise.first_date.day_number())

  max(0, days_between(@promise.first_date, @finished_on() else today))
}

pub fn History.is_overdue(self, today: Date) -> Bool {
  claim result == (@stage() is not :kept and today.day_number() > @promise.first_date.day_number())

  @stage() is not :kept and @days_late(today) > 0
}

// Every date that has been promised, from the first to the one that stands now.
pub fn History.dates(self) -> List<Date> {
  claim result == [@promise.first_date] + moved_to(@steps)

  var promised: List<Date> = [@promise.first_date]
  for step in @steps {
    if step.act is :moved(date, _) { promised.push(date) }
  }

  promised
}

pub spec fn moved_to(steps: [Step]) -> List<Date> {
  steps.flat_map(step => if step.act is :moved(date, _) { [date] } else { [] })
}

pub fn History.current_date(self) -> Date { @dates().last() else panic("there's a first date") }

// Whether this is `earlier` with one more step at its end. rules.stet lets a history change in no
// other way.
pub fn History.follows(self, earlier: History, step: Step) -> Bool {
  @promise == earlier.promise and @steps == earlier.steps + [step]
}

// The harm that the app exists to prevent is a project that improves its own record. All that
// staff can add is a move or a report. Neither gets a promise kept, or makes an overdue one a day
// less late.
pub proof fn staff_cant_shorten_a_delay(before: History, after: History, step: Step, today: Date) {
  require step.act is :moved(_, _) | :reported(_)
  require after.follows(before, step)
  claim if after.stage() is :kept { before.stage() is :kept }
  claim if before.is_overdue(today) {
    after.is_overdue(today) and after.days_late(today) == before.days_late(today)
  }
}

// Nor can a report that came before the work did. A kept promise is never less late than either of
// the two residents who got it kept said it was.
pub proof fn is_as_late_as_its_residents_said(past: History, at: Size, today: Date) {
  require past.stage() is :kept and got_it_kept(past.steps, at)
  claim past.day_given(at) is some(said)
    and past.days_late(today) >= said.day_number() - past.promise.first_date.day_number()
}

pub proof fn a_further_confirmation_changes_nothing(before: History, after: History, step: Step) {
  require before.stage() is :kept and step.act is :confirmed(_)
  require after.follows(before, step)
  claim after.stage() is :kept and after.finished_on() == before.finished_on()
  claim after.second_confirmation() == before.second_confirmation()
}
