// How much one account may add in a day. The rows have to fit in the server's memory, and once
// that's full nobody can confirm or dispute anything.
import calls
import server/backend { Tx }
import ./days { day_of }
import ./state { State, Usage }

// That's one every minute and a half, all through a liaison's working day.
const writes_per_day = 300

pub fn spend(edit db: State, tx: Tx) {
  day = day_of(tx.now)
  var usage = db.usage.get(tx.user_id) else Usage { day, writes: 0 }
  if usage.day != day { usage = Usage { day, writes: 0 } }
  if usage.writes >= writes_per_day {
    fail calls.forbidden("You've reached today's limit on messages. You can write again tomorrow.")
  }

  usage.writes += 1
  db.usage.put(tx.user_id, usage)
}
