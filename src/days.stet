// The neighborhood's calendar. Everyone has to agree on when Friday ends, wherever they or the
// server are.
import time { Date }

// Brasília time, which has had no summer time since 2019.
const behind_utc = 3h

pub fn day_of(moment: Moment) -> Date { time.date(moment - behind_utc) }

// This is negative if `to` comes first.
pub fn days_between(from: Date, to: Date) -> Int { Int(to.day_number()) - from.day_number() }

expect "{day_of(time.parse("2027-03-06T02:59:59Z") else never)}" == "2027-03-05"
expect "{day_of(time.parse("2027-03-06T03:00:00Z") else never)}" == "2027-03-06"
