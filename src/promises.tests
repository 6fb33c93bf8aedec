import server/scenarios
import ./neighborhood { visit }
import ./progress { march }

with scenarios

test "a promise is made, moved, reported, and kept once two residents confirm it" {
  visit(here => {
    here.promise_friday()
    here.lia.send(Server.promises.move_date(here.seen(), march(12), "It rained."))
    here.report()
    here.confirm(here.ana)
    expect here.record().stage is :reported
    here.confirm(here.bia)
    record = here.record()
    expect record.stage is :kept and record.first_date == march(5) and record.moves == [march(12)]
  })
}
