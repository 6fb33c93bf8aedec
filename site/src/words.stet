// The words that several screens use.
import locale
import messages
import time { Date }
import ../../src/roles { Role }

table Say                 | text: Literal? {
  newcomer                | `Newcomer`
  resident                | `Resident`
  resident_of(lane: Text) | `Resident of {lane}`
  liaison                 | `Project liaison`
  organizer               | `Organizer`
  removed_thread          | `A removed thread`
  waiting(days: Int)      | `Waiting {days, plural, one {# day} other {# days}} for a date`
}

Say is translated

pub fn role(of_person: Role) -> Text {
  say(match of_person {
    :resident => :resident
    :liaison => :liaison
    :organizer => :organizer
  })
}

// Like `role`, but it says which lane a resident lives in.
pub fn role_and_lane(of_person: Role, lane: Str?) -> Text {
  if of_person is not :resident { return role(of_person) }
  if lane is some(name) { say(:resident_of(name)) } else { say(:newcomer) }
}

// People remember a promise by its weekday, so that comes first, as in "Fri, Mar 5, 2027".
pub fn day(date: Date) -> Text { "{locale.date(date, :short_weekday)}, {locale.date(date)}" }

pub fn thread_title(title: Str?) -> Text { title else say(:removed_thread) }

pub fn wait(days: Int) -> Text { say(:waiting(days)) }
