import ./helpers { march }

// It's made at noon on that day of March.
fn step(author_id: Str, day: Int, act: state.Act) -> Step {
  Step { author_id, at: march(day).start_of_day() + 15h, act }
}

fn moved(day: Int, to: Int) -> Step { step("lia", day, :moved(march(to), "Rain")) }
fn reported(day: Int) -> Step { step("lia", day, :reported("Done")) }
fn disputed(name: Str, day: Int) -> Step { step(name, day, :disputed) }

// Without `done_by`, it's as one was saved before confirmations gave a day.
fn confirmed(name: Str, day: Int, done_by: Int? = none) -> Step {
  step(name, day, :confirmed(done_by.map(given => march(given))))
}

// A promise for Friday, March 5.
fn by_friday(steps: List<Step>) -> History {
  promise = Promise {
    thread_id: "trench",
    lane_id: "sol",
    liaison_id: "lia",
    made_at: march(1).start_of_day(),
    what: "Close the trench",
    first_date: march(5),
  }

  History { promise, steps }
}

test "it takes two different people to keep a promise" {
  expect by_friday([]).stage() is :open
  expect by_friday([reported(4), confirmed("ana", 4)]).stage() is :reported
  expect by_friday([reported(4), confirmed("ana", 4), confirmed("ana", 5)]).stage() is :reported
  expect by_friday([reported(4), confirmed("ana", 4), confirmed("bia", 5)]).stage() is :kept
  expect by_friday([confirmed("ana", 3), confirmed("bia", 3), reported(4)]).stage() is :reported
}

test "a dispute outweighs confirmations, whichever comes first" {
  var steps: List<Step> = [reported(4), confirmed("ana", 4), confirmed("bia", 4)]
  steps.insert(each(1, 2, 3), disputed("caio", 4))
  expect by_friday(steps).stage() is :disputed and by_friday(steps).is_overdue(march(6))
}

test "a new report needs two confirmations of its own, and sets the day that the work was done" {
  var history = by_friday([reported(4), confirmed("ana", 4), disputed("bia", 5), reported(9)])
  history.steps.push(confirmed("bia", 10))
  expect history.stage() is :reported
  history.steps.push(confirmed("ana", 12))
  expect history.stage() is :kept and history.days_late(march(31)) == 4
}

test "a promise is on time through its first date, and late from then on, however it's moved" {
  history = by_friday([moved(3, to: 12), moved(11, to: 26), moved(12, to: 19)])
  expect not history.is_overdue(march(5)) and history.days_late(march(2)) == 0
  expect history.is_overdue(march(6)) and history.days_late(march(15)) == 10
  expect history.dates() == [march(5), march(12), march(26), march(19)]
  expect history.current_date() == march(19)
}

test "moving a date earlier doesn't make a promise late any sooner" {
  expect not by_friday([moved(1, to: 2)]).is_overdue(march(4))
}

test "a report doesn't stop the clock until it's confirmed, and then slow answers cost nothing" {
  var history = by_friday([reported(5), confirmed("ana", 6)])
  expect history.is_overdue(march(8)) and history.days_late(march(8)) == 3
  history.steps.push(confirmed("bia", 9))
  expect not history.is_overdue(march(9)) and history.days_late(march(9)) == 0
}

test "a confirmation that was saved without a day counts as giving its report's" {
  (from_bia, days_late): (Int?, Int) = each((some(8), 3), (some(11), 6), (none, 3))
  history = by_friday([reported(8), confirmed("ana", 10), confirmed("bia", 12, done_by: from_bia)])
  expect history.days_late(march(31)) == days_late and history.day_given(1) == march(8)
}

test "that's the report which it answered, even once there's another" {
  history = by_friday([reported(4), confirmed("ana", 6), disputed("bia", 7), reported(9)])
  expect history.day_given(1) == march(4) and history.day_given(2) is none
}

// This keeps a tally as it goes, where the real code looks back from the end.
test "the stage and the lateness match a plain tally" (acts: List<(u8, u8, u8?)>) {
  var history = by_friday([]), stage = Stage.open, reported_on = 0, confirmers = Set<Text>()
  var latest_given = 0
  for i, (kind, person, delay) in acts {
    (day, name) = (min(i + 1, 30), "resident {person % 3}")
    is_undisputed = stage is :reported | :kept
    match kind % 6 {
      0 => history.steps.push(moved(day, to: 31))
      1 => {
        history.steps.push(reported(day))
        (stage, reported_on, confirmers, latest_given) = (:reported, day, Set<Text>(), 0)
      }
      2 => {
        history.steps.push(disputed(name, day))
        if is_undisputed { stage = :disputed }
      }
      else => {
        done_by = delay.map(days => min(day, max(1, reported_on) + days % 8))
        history.steps.push(confirmed(name, day, done_by: done_by))
        if confirmers.size < 2 and not confirmers.has(name) {
          latest_given = max(latest_given, done_by else reported_on)
        }

        confirmers.add(name)
        if is_undisputed and confirmers.size >= 2 { stage = :kept }
      }
    }

    expect history.stage() == stage
    expect history.days_late(march(31))
      == if stage is :kept { max(0, latest_given - 5) } else { 26 }
  }
}
