// The neighborhood's calendar. Everyone has to agree on when Friday ends, wherever they or the
// server are.
import time { Date }

// Brasília time, which has had no summer time since 2019.
const behind_utc = 3h

pub fn day_of(moment: Moment) -> Date {
  // Each day begins at 03:00 UTC. Dates before 1970 or after 9999 are left out.
  spec day = (moment.ms() - 10_800_000).floor_div(86_400_000)
  claim if 0 <= day <= 2_932_896 { result.day_number() == day }

  time.date(moment - behind_utc)
}

// This is negative if `to` comes first.
pub fn days_between(from: Date, to: Date) -> Int { Int(to.day_number()) - from.day_number() }

expect "{day_of(time.parse("2027-03-06T02:59:59Z") else never)}" == "2027-03-05"
expect "{day_of(time.parse("2027-03-06T03:00:00Z") else never)}" == "2027-03-06"
