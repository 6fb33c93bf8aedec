// Hiding a liaison's words from the public, as when they name a resident. The words stay saved as
// they were written, and records.stet leaves them out.
import calls
import server/backend { Staff, Tx }
import ./access
import ./records
import ./state { Hiding, State }

// `line` is as for `History.words`. Words never change, so this needs no `Seen`. If they're hidden
// already, they stay in the name of whoever hid them.
export mutation hide(staff: Staff, edit db: State, edit tx: Tx, id: Text, line: Int) {
  check_may_choose(db, staff, id, line)
  if not db.hidden.has((id, line)) {
    db.hidden.insert((id, line), Hiding { organizer_id: tx.user_id })
  }
}

export mutation show(staff: Staff, edit db: State, id: Text, line: Int) {
  check_may_choose(db, staff, id, line)
  db.hidden.remove((id, line))
}

fn check_may_choose(db: State, staff: Staff, id: Str, line: Int) {
  // Whatever the promise's stage, an organizer is only refused if there are no such words.
  claim succeeds == (staff.role >= 5 and records.history(db, id)?.words(line) is not none)

  access.check_organizer(staff)
  history = records.history(db, id) else fail calls.not_found("There's no such promise.")
  if history.words(line) is none { fail calls.invalid("Nothing was written there.") }
}
