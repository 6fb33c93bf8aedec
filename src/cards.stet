// A promise as members see it, which adds who did what, and what they can do next.
import time { Date }
import ./access
import ./access { Action, Member }
import ./account
import ./lanes
import ./lanes { Lane }
import ./progress { History }
import ./records
import ./records { Record }
import ./state { State }

// The time in which a kept promise can be disputed, and the names of the two who got it kept.
pub data Week { last_day: Date, kept_by: (Text, Text) }

// Words that are hidden from the public, and the name of the organizer who hid them.
pub data HiddenWords { text: Text, organizer: Text }

// - `record` is public, so its names and hidden words are beside it. `authors` has a name for each
//   of its events, and `hidden` goes by the lines of `History.words`. The page's story.stet joins
//   them.
// - `thread_lane` isn't the record's lane if an organizer has since put the thread in another.
// - `needs_answer` says that the lane is checking the work, and this member has yet to answer.
// - `week` is none unless it's kept and this member may still dispute it.
pub data Card {
  key id: Text,
  record: Record,
  thread_lane: Lane,
  liaison: Text,
  authors: List<Text>,
  actions: List<Action>,
  needs_answer: Bool,
  week: Week?,
  hidden: Map<Int, HiddenWords>,
}

pub fn card(db: State, member: Member, id: Str, today: Date) -> Card {
  claim result.record.version.id == id and result.record.is_true(db, today)

  history = records.history(db, id) else panic("a promise is never removed")
  thread = db.threads.get(history.promise.thread_id) else panic("a thread stays for good")
  actions = Action.all.filter(action => access.may(db, member, history, action, today))
  Card {
    id,
    record: records.of(db, id, history, today),
    thread_lane: lanes.known(db, thread.lane_id),
    liaison: account.name_of(db, history.promise.liaison_id),
    authors: history.steps.map(step => account.name_of(db, step.author_id)),
    needs_answer: history.stage() is :reported and actions.has(:confirm),
    week: if history.stage() is :kept and actions.has(:dispute) { week(db, history) } else { none },
    hidden: hidden_words(db, id, history),
    actions,
  }
}

fn week(db: State, history: History) -> Week? {
  (first, second) = (try history.first_confirmation(), try history.second_confirmation())
  Week {
    last_day: try access.last_day_to_dispute(history),
    kept_by: (account.name_of(db, first.author_id), account.name_of(db, second.author_id)),
  }
}

fn hidden_words(db: State, id: Str, history: History) -> Map<Int, HiddenWords> {
  Map.of(
    db.hidden.all().under(id).to_list(),
    (((_, line), hiding)) => (
      line,
      HiddenWords {
        text: history.words(line) else panic("only words can be hidden"),
        organizer: account.name_of(db, hiding.organizer_id),
      },
    ),
  )
}
