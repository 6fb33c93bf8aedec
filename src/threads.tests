import calls { CallErrorKind }
import server/scenarios { anonymous, kill, start }
import ./account { joined }
import ./forum
import ./neighborhood { visit }
import ./residents

with scenarios

test "a thread is in its author's lane, and staff and every lane's residents can reply" {
  visit(here => {
    here.davi.send(Server.threads.reply(here.trench, "I pass it every day."))
    here.lia.send(Server.threads.reply(here.trench, "I'll ask the crew."))
    thread = here.bia.send(Server.threads.one(here.trench))
    expect thread.lane.name == "Beco do Sol"
    expect thread.posts.map(post => "{post.author}, {post.role.name}: {post.text}") == [
      "Ana, resident: It's been open for weeks.",
      "Davi, resident: I pass it every day.",
      "Lia, liaison: I'll ask the crew.",
    ]
  })
}

test "staff can't start a thread" {
  visit(here => {
    for staff in [copy here.lia, copy here.olga] {
      expect staff.send(Server.threads.start(:other, "News", "Hello")) fails e
        and e.message == "Only residents start threads."
    }
  })
}

test "a visitor or a newcomer can't read or write in the forum" {
  visit(here => {
    newcomer = joined("Rui")
    newcomer.send(Server.residents.ask(here.sol, "House 9"))
    for (outsider, kind) in [
      (newcomer, CallErrorKind.forbidden),
      (anonymous(), CallErrorKind.signed_out),
    ] {
      expect outsider.send(Server.forum.list("", "", none)) fails e and e.kind == kind
      expect outsider.send(Server.threads.one(here.trench)) fails e and e.kind == kind
      expect outsider.send(Server.threads.reply(here.trench, "Hi")) fails e and e.kind == kind
      expect outsider.send(Server.threads.start(:other, "Hi", "Hi")) fails e and e.kind == kind
    }
  })
}

test "a reply is saved once, even if it's sent again after the server is killed" {
  visit(here => {
    same_call = here.bia.with_header("idempotency-key", "k1")
    same_call.send(Server.threads.reply(here.trench, "Me too."))
    kill()
    start([])
    same_call.send(Server.threads.reply(here.trench, "Me too."))
    expect here.bia.send(Server.threads.one(here.trench)).posts.size == 2
  })
}

test "a lane's second page of threads starts where its first one ends" {
  visit(here => {
    for number in 1..=31 {
      _ = here.davi.send(
        Server.threads.start(:leak, Title.of("Leak {number}") else never, "Again.")
      )
    }

    first = here.ana.send(Server.forum.list(here.paz, "", none))
    expect first.threads.size == 30 and first.threads[29].title == "Leak 2"
    second = here.ana.send(Server.forum.list(here.paz, "", first.next))
    expect second.threads.map(thread => copy thread.title) == ["Leak 1"] and second.next is none
  })
}
