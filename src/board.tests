import calls { Seen }
import server/scenarios { TestClient, anonymous, kill, start, wait }
import ./lanes { add_lane }
import ./neighborhood { Neighborhood, visit }
import ./progress { march }
import ./promises { Commitment }
import ./records { Version }
import ./threads

with scenarios

fn Neighborhood.promise(self, thread_id: Str, what: Commitment, day: Int) -> Text {
  @lia.send(Server.promises.make(thread_id, "We're on it.", what, march(day)))
}

fn after_updates(id: Str, revision: Int) -> Seen<Version> { Seen.of(Version { id, revision }) }

// This leaves the clock on March 10, with these promises.
//
//   Beco do Sol      first date
//   On time          March 2    kept on March 1
//   Late             March 3    moved, and kept on March 10
//   Moved twice      March 5    moved past today, so 5 days overdue
//   Half confirmed   March 8    reported in time and confirmed by one, so 2 days overdue
//   Due today        March 10
//
//   Travessa da Paz
//   Forgotten        March 4    6 days overdue
//   Just missed      March 9    1 day overdue
fn Neighborhood.live_ten_days(self) {
  steps = @davi.send(Server.threads.start(:steps, "Pipes on the steps", "Since Saturday."))
  _ = (add_lane("Rua Vazia"), @promise(steps, "Just missed", 9), @promise(steps, "Forgotten", 4))
  _ = @promise(@trench, "Due today", 10)
  (on_time, late) = (@promise(@trench, "On time", 2), @promise(@trench, "Late", 3))
  (half, moved) = (@promise(@trench, "Half confirmed", 8), @promise(@trench, "Moved twice", 5))

  @finish(on_time, 0, confirmers: [copy @ana, copy @bia])
  @finish(half, 0, confirmers: [copy @ana])
  @lia.send(Server.promises.move_date(after_updates(late, 0), march(12), "It rained."))
  @lia.send(Server.promises.move_date(after_updates(moved, 0), march(12), "It rained."))
  @lia.send(Server.promises.move_date(after_updates(moved, 1), march(26), "No gravel."))
  wait(24h * 9)
  @finish(late, 1, confirmers: [copy @bia, copy @caio])
}

fn Neighborhood.finish(self, id: Str, revision: Int, confirmers: [TestClient]) {
  @lia.send(Server.promises.report_done(after_updates(id, revision), ""))
  for resident in confirmers {
    resident.send(Server.promises.confirm(after_updates(id, revision + 1)))
  }
}

test "a visitor gets each lane's counts, and gets the same after a restart" {
  visit(here => {
    here.live_ten_days()
    shown = anonymous().send(Server.board.overview())
    expect shown.lanes.map(row => row.tally) == [
      Tally { promised: 5, kept: 2, kept_late: 1, moved: 2, overdue: 2, not_due: 1 },
      Tally { promised: 0, kept: 0, kept_late: 0, moved: 0, overdue: 0, not_due: 0 },
      Tally { promised: 2, kept: 0, kept_late: 0, moved: 0, overdue: 2, not_due: 0 },
    ]

    kill()
    start([])
    expect anonymous().send(Server.board.overview()) == shown
  })
}
