import calls { CallErrorKind }
import test_tabs { css }
import server/scenarios { anonymous, count_files_containing, kill, start, wait }
import ./forum
import ./helpers { joined }
import ./neighborhood { visit }
import ./promises
import ./residents

with scenarios

fn summary(post: Post) -> Text {
  :written(text) = post.body else return "removed"
  "{post.author}, {post.role.name}: {text}"
}

test "a thread is in its author's lane, and staff and every lane's residents can reply" {
  visit(here => {
    here.davi.send(Server.threads.reply(here.trench, "I pass it every day."))
    here.lia.send(Server.threads.reply(here.trench, "I'll ask the crew."))
    thread = here.bia.send(Server.threads.one(here.trench))
    expect thread.lane.name == "Beco do Sol"
    expect thread.posts.map(summary) == [
      "Ana, resident: It's been open for weeks.",
      "Davi, resident: I pass it every day.",
      "Lia, liaison: I'll ask the crew.",
    ]
  })
}

test "staff can't start a thread" {
  visit(here => {
    for staff in [copy here.lia, copy here.olga] {
      expect staff.send(Server.threads.start(:other, "News", "Hello")) fails e
        and e.message == "Only residents start threads."
    }
  })
}

test "a visitor or a newcomer can't read or write in the forum" {
  visit(here => {
    newcomer = joined("Rui")
    newcomer.send(Server.residents.ask(here.sol, "House 9"))
    for (outsider, kind) in [
      (newcomer, CallErrorKind.forbidden),
      (anonymous(), CallErrorKind.signed_out),
    ] {
      expect outsider.send(Server.forum.list("", "", none)) fails e and e.kind == kind
      expect outsider.send(Server.threads.one(here.trench)) fails e and e.kind == kind
      expect outsider.send(Server.threads.reply(here.trench, "Hi")) fails e and e.kind == kind
      expect outsider.send(Server.threads.start(:other, "Hi", "Hi")) fails e and e.kind == kind
    }
  })
}

test "a reply is saved once, even if it's sent again after the server is killed" {
  visit(here => {
    same_call = here.bia.with_header("idempotency-key", "k1")
    same_call.send(Server.threads.reply(here.trench, "Me too."))
    kill()
    start([])
    same_call.send(Server.threads.reply(here.trench, "Me too."))
    expect here.bia.send(Server.threads.one(here.trench)).posts.size == 2
  })
}

test "a lane's second page of threads starts where its first one ends" {
  visit(here => {
    for number in 1..=31 {
      _ = here.davi.send(
        Server.threads.start(:leak, Title.of("Leak {number}") else never, "Again.")
      )
    }

    first = here.ana.send(Server.forum.list(here.paz, "", none))
    expect first.threads.size == 30 and first.threads[29].title == "Leak 2"
    second = here.ana.send(Server.forum.list(here.paz, "", first.next))
    expect second.threads.map(thread => Text(thread.title else "")) == ["Leak 1"]
      and second.next is none
  })
}

test "a post can be removed by the resident who wrote it or an organizer, and never by the project" {
  visit(here => {
    here.promise_friday()
    (person, position) = (each(0..4), each(0, 1))
    remover = [copy here.ana, copy here.bia, copy here.lia, copy here.olga][person]
    post = copy remover.send(Server.threads.one(here.trench)).posts[position]
    is_allowed = person == 3 or (person, position) == (0, 0)
    expect post.may_remove == is_allowed
    expect (remover.send(Server.threads.remove_post(here.trench, post.id)) fails _) != is_allowed

    thread = here.davi.send(Server.threads.one(here.trench))
    expect (summary(thread.posts[position]) == "removed") == is_allowed
    expect (thread.title is none) == (is_allowed and position == 0) and thread.promises.size == 1
  })
}

test "an organizer removes a dispute's words, and the dispute stands" with test_tabs {
  visit(here => {
    here.promise_friday()
    here.report()
    here.bia.send(Server.promises.dispute(here.seen(), "Something rude"))
    tab = here.olga.open_tab("/threads/{here.trench}")
    tab.click("Remove this post by Bia")
    tab.click("Remove it")
    expect tab.texts(css(".post em")) == ["An organizer removed this post."]
    expect not tab.has_text(css("body"), "Something rude") and tab.is_visible("Disputed")
  })
}

test "a liaison who steps down still can't remove what they said for the project" {
  visit(here => {
    here.promise_friday()
    here.step_down("Lia")
    post = copy here.lia.send(Server.threads.one(here.trench)).posts[1]
    expect post.role is :liaison
    expect here.lia.send(Server.threads.remove_post(here.trench, post.id)) fails e
      and e.kind is :forbidden
  })
}

test "a removed post's words, and a decided request's address, leave the disk within a day" {
  visit(here => {
    post = here.first_post()
    here.ana.send(Server.threads.remove_post(here.trench, post.id))
    wait(24h)
    expect count_files_containing("open for weeks") == 0 and count_files_containing("House 1") == 0
    expect count_files_containing("Beco do Sol") > 0
  })
}
