import calls { Edit }
import server/scenarios { anonymous }
import ./account
import ./helpers { march }
import ./lanes
import ./neighborhood { visit }
import ./people
import ./promises
import ./residents
import ./threads

with scenarios

const unseen = "\u{3164}"  // It's passed around as a way to have a blank name in games and chats.
const refusal = "Write something that can be seen."

test "a dispute takes a reason that can be seen" {
  visit(here => {
    here.promise_friday()
    here.report()
    expect here.ana.send(Server.promises.dispute(here.seen(), unseen)) fails e
      and (e.message, e.field) == (refusal, "text")
    expect here.record().stage is :reported
  })
}

test "nor may a name, a lane, an address, a title or a post show as nothing" {
  visit(here => {
    for (sender, call, field) in [
      (anonymous(), Server.account.join(unseen, "rui@example.com", "a-password", none), "name"),
      (copy here.olga, Server.people.invite(unseen, "rui@example.com", :resident), "name"),
      (copy here.ana, Server.residents.ask(here.paz, unseen), "address"),
      (copy here.ana, Server.threads.reply(here.trench, unseen), "text"),
    ] {
      expect sender.send(call) fails e and e.message == refusal and e.field == field
    }

    for (sender, call, field) in [
      (copy here.lia, Server.promises.make(here.trench, unseen, "Close it", march(5)), "text"),
      (copy here.olga, Server.lanes.add(unseen), "name"),
      (copy here.ana, Server.threads.start(:leak, unseen, "It smells."), "title"),
      (copy here.ana, Server.threads.start(:leak, "A leak", unseen), "text"),
    ] {
      expect sender.send(call) fails e and e.message == refusal and e.field == field
    }

    expect here.olga.send(Server.lanes.rename(here.sol, Edit.of("Beco do Sol", unseen))) fails e
      and e.message == refusal
  })
}
