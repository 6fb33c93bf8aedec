import calls { Edit, ExportCall }
import tasks
import test_tabs { css, open_tab, role }
import server/scenarios { anonymous, becomes_true, kill, start, wait }
import ./agenda
import ./board
import ./closing
import ./forum
import ./helpers {
  add_lane, changing, copy_summary, counts, invited, joined, march, picture, public_page,
  resident_of, saying,
}
import ./neighborhood { Neighborhood, visit }
import ./photos
import ./problems { Backlog }
import ./promises
import ./threads

with scenarios

fn Neighborhood.to_paz(self) -> ExportCall<()> { changing(@trench, @sol, @paz) }
fn Neighborhood.back_to_sol(self) -> ExportCall<()> { changing(@trench, @paz, @sol) }

fn Neighborhood.forum_titles(self, lane_id: Str) -> List<Text> {
  @ana.send(Server.forum.list(lane_id, "", none)).threads.filter_map(thread => thread.title)
}

test "a thread that changes lane waits in the new one, from the day that it started" {
  visit(here => {
    eva = resident_of(here.paz, "Eva")
    wait(24h)
    here.lia.send(Server.threads.reply(here.trench, "We'll look into it."))
    wait(24h * 3)
    steps = here.davi.send(Server.threads.start(:steps, "Pipes on the steps", "Since Tuesday."))
    wait(24h * 5)
    here.olga.send(here.to_paz())
    wait(24h * 16)

    overview = anonymous().send(Server.board.overview())
    expect overview.backlog == Backlog { count: 2, longest: 25 }
    expect overview.lanes.map(row => row.backlog)
      == [Backlog { count: 0, longest: none }, Backlog { count: 2, longest: 25 }]
    listed = public_page(here.paz).problems.waiting
    expect listed.map(it => (it.topic, it.started_on, it.days, it.is_answered))
      == [(:trench, march(1), 25, true), (:steps, march(5), 21, false)]

    expect eva.send(Server.agenda.mine()).waiting.map(it => it.id) == [here.trench, steps]
    expect here.caio.send(Server.agenda.mine()).waiting.is_empty()
    expect here.lia.send(Server.agenda.count()) == 2
    expect here.forum_titles(each("", here.paz)) == ["Pipes on the steps", "Trench by the bakery"]
    expect here.forum_titles(here.sol).is_empty()
  })
}

test "it keeps its title, topic, posts and photos, and its author keeps her home" {
  visit(here => {
    here.ana.send(Server.photos.add(here.trench, here.first_post().id, picture()))
    here.bia.send(Server.threads.reply(here.trench, "I nearly fell in."))
    before = here.thread()
    here.olga.send(here.to_paz())
    after = here.thread()
    expect (after.title, after.topic, after.posts) == (before.title, before.topic, before.posts)
    expect after.lane.id == here.paz and here.ana.send(Server.account.me())?.lane?.id == here.sol
  })
}

test "a later promise is made to the new lane, whose residents confirm it" {
  visit(here => {
    eva = resident_of(here.paz, "Eva")
    wait(24h * 9)
    here.olga.send(here.to_paz())
    wait(48h)
    _ = here.lia.send(Server.promises.make(here.trench, "Soon.", "Close the trench", march(19)))
    expect here.record().days_waited == 11
    wait(72h)
    here.report()
    for outsider in [copy here.ana, copy here.bia] {
      here.expect_refusal(outsider, Server.promises.confirm(here.seen()), :forbidden)
    }

    for resident in [copy here.davi, eva] { here.confirm(resident) }
    tally = public_page(here.paz).tally
    expect (tally.kept, tally.kept_late, tally.moved) == (1, 0, 0)
    expect public_page(here.sol).promises.is_empty()
  })
}

test "an earlier promise stays overdue in its own lane, until that lane confirms it" {
  visit(here => {
    eva = resident_of(here.paz, "Eva")
    here.promise_friday()
    wait(24h * 9)
    here.report()
    here.confirm(here.bia)
    before = (anonymous().send(Server.board.overview()), public_page(here.sol))
    here.olga.send(here.to_paz())
    expect (anonymous().send(Server.board.overview()), public_page(here.sol)) == before
    for outsider in [copy here.davi, eva] {
      here.expect_refusal(outsider, Server.promises.confirm(here.seen()), :forbidden)
      here.expect_refusal(outsider, Server.promises.dispute(here.seen(), "No."), :forbidden)
    }

    expect public_page(here.sol).tally.overdue == 1 and here.caio.send(Server.agenda.count()) == 1
    here.confirm(here.caio)
    expect public_page(here.sol).tally.kept_late == 1 and public_page(here.paz).promises.is_empty()
  })
}

test "only the new lane closes it, though its author still replies, and starts threads at home" {
  visit(here => {
    eva = resident_of(here.paz, "Eva")
    wait(24h * 9)
    here.olga.send(here.to_paz())
    here.ana.send(Server.threads.reply(here.trench, "It's by the corner."))
    for outsider in [copy here.ana, copy here.bia] {
      here.expect_refusal(outsider, here.saying(), :forbidden)
    }

    here.davi.send(here.saying())
    expect here.thread().wait.says == 1 and counts(here.paz) == (1, 0, 0)
    eva.send(here.saying())
    expect counts(here.paz) == (0, 1, 0) and counts(here.sol) == (0, 0, 0)
    _ = here.ana.send(Server.threads.start(:leak, "A leak", "It smells."))
    expect here.forum_titles(here.sol) == ["A leak"]
  })
}

test "one say from each of two lanes doesn't close it, and each counts while it's in that lane" {
  visit(here => {
    here.bia.send(here.saying())
    here.olga.send(here.to_paz())
    expect here.thread().wait.says == 0
    here.davi.send(here.saying())
    expect here.thread().wait.says == 1 and counts(here.paz) == (1, 0, 0)
    here.olga.send(here.back_to_sol())
    expect here.thread().wait.says == 1 and counts(here.sol) == (1, 0, 0)
    here.expect_refusal(here.bia, here.saying(), :invalid)
    here.caio.send(here.saying())
    expect counts(here.sol) == (0, 1, 0) and here.thread().wait.votes.size == 3
  })
}

test "an organizer can't get a thread closed by lending it to another lane" {
  visit(here => {
    eva = resident_of(here.paz, "Eva")
    here.olga.send(here.to_paz())
    for resident in [copy here.davi, eva] { resident.send(here.saying()) }
    wait(24h * 9)
    here.olga.send(here.back_to_sol())
    expect public_page(here.sol).backlog == Backlog { count: 1, longest: 9 }
  })
}

test "nor undo its own lane's closing that way, unless the other lane reopens it" {
  visit(here => {
    eva = resident_of(here.paz, "Eva")
    here.ana.send(here.saying())
    here.olga.send(here.to_paz())
    expect counts(here.paz) == (1, 0, 0)
    is_reopened = each(false, true)
    if is_reopened {
      for resident in [copy here.davi, copy eva] { resident.send(here.saying()) }
      eva.send(Server.closing.reopen(Seen.of(here.thread().wait.round)))
    }

    here.olga.send(here.back_to_sol())
    expect counts(here.sol) == if is_reopened { (1, 0, 0) } else { (0, 1, 0) }
  })
}

test "a resident who moves to the thread's new lane has a say there, which counts once" {
  visit(here => {
    here.bia.send(here.saying())
    here.olga.send(here.to_paz())
    here.move_house("Bia")
    here.bia.send(here.saying())
    expect here.thread().wait.says == 1 and counts(here.paz) == (1, 0, 0)
  })
}

test "a say or a promise that's sent during a change belongs to one lane or the other" {
  visit(here => {
    is_change_first = each(true, false)
    promising = Server.promises.make(here.trench, "Soon.", "Close the trench", march(5))
    is_promise = each(false, true)
    replies = tasks.map_index(2, i => if (i == 0) == is_change_first {
      here.olga.post_call(here.to_paz())
    } else if is_promise {
      here.lia.post_call(promising)
    } else {
      here.ana.post_call(here.saying())
    })

    expect replies[if is_change_first { 0 } else { 1 }].status() == 200
    expect counts(here.paz) == (Int(not is_promise), 0, 0) and counts(here.sol) == (0, 0, 0)
    expect public_page(here.sol).tally.promised + public_page(here.paz).tally.promised
      == Int(is_promise)
  })
}

test "a removal is counted in the new lane, whether it comes before the change or after" {
  visit(here => {
    is_removed_first = each(false, true)
    if is_removed_first { here.remove_first_post(here.ana) }
    here.olga.send(here.to_paz())
    if not is_removed_first { here.remove_first_post(here.ana) }
    expect counts(here.paz) == (0, 0, 1) and counts(here.sol) == (0, 0, 0)
    expect here.thread().lane_changes.map(it => it.new_lane) == ["Travessa da Paz"]
  })
}

test "only an organizer changes the lane, and only to another that exists" {
  visit(here => {
    for outsider in [copy here.ana, copy here.davi, copy here.lia, joined("Rui")] {
      here.expect_refusal(outsider, here.to_paz(), :forbidden)
    }

    here.expect_refusal(anonymous(), here.to_paz(), :signed_out)
    before = here.thread()
    for (call, why) in [
      (changing(here.trench, here.sol, here.sol), "This thread is already in that lane."),
      (changing(here.trench, here.sol, "nowhere"), "There's no such lane."),
      (changing(here.trench, here.sol, ""), "There's no such lane."),
      (changing("nothing", here.sol, here.paz), "There's no such thread."),
    ] {
      expect here.olga.send(call) fails e and e.message == why
    }

    expect here.thread() == before and counts(here.sol) == (1, 0, 0)
  })
}

test "of organizers who change it at once, one does, and the others are told" {
  visit(here => {
    choices: List<Text> = [here.paz, add_lane("Rua Nova"), here.paz]
    replies =
      tasks.map(choices, lane_id => here.olga.post_call(changing(here.trench, here.sol, lane_id)))
    expect replies.map(reply => reply.status()).sorted() == [200, 400, 400]
    winner = replies.find_where(reply => reply.status() == 200) else never
    expect here.thread().lane.id == choices[winner] and here.thread().lane_changes.size == 1
  })
}

test "each change takes one of the day's 300, and a refusal takes none" {
  visit(here => {
    for _ in 0..298 { here.olga.send(Server.threads.reply(here.trench, "Again")) }
    here.olga.send(here.to_paz())
    here.expect_refusal(here.olga, here.to_paz(), :invalid)
    here.olga.send(here.back_to_sol())
    here.expect_refusal(here.olga, here.to_paz(), :forbidden)
    wait(24h)
    here.olga.send(here.to_paz())
  })
}

// ## On the page

fn Neighborhood.choose(self, lane: Str) {
  tab = @open_thread(@olga, "olga")
  tab.click("Change lane")
  tab.type("New lane", lane)
  tab.click("Change it")
  expect tab.texts(css(".thread-heading a")) == [lane] and tab.count(css("dialog")) == 0
  tab.close()
}

test "an organizer changes the lane and changes it back, and members see both for good"
    with test_tabs {
  visit(here => {
    wait(24h * 9)
    here.choose("Travessa da Paz")
    wait(48h)
    here.choose("Beco do Sol")
    kill()
    start([])
    wait(24h * 14)
    expect public_page(here.sol).backlog == Backlog { count: 1, longest: 25 }
    expect counts(here.paz) == (0, 0, 0)

    if each(false, true) { here.remove_first_post(here.ana) }
    expect here.open_thread(here.davi, "davi").texts(css(".lane-changes li > *")) == [
      "3/10/27",
      "Olga changed the lane from Beco do Sol to Travessa da Paz.",
      "3/12/27",
      "Olga changed the lane from Travessa da Paz to Beco do Sol.",
    ]
  })
}

test "nobody else is offered the button" with test_tabs {
  visit(here => {
    others = [copy here.ana, copy here.davi, copy here.lia]
    tab = here.open_thread(others[each(0..3)], "other")
    expect tab.is_visible("Trench by the bakery") and not tab.is_visible("Change lane")
    expect tab.count(css(".lane-changes")) == 0
  })
}

test "the dialog offers the other lanes, and stops a choice that another change has overtaken"
    with test_tabs {
  visit(here => {
    _ = add_lane("Rua Nova")
    tab = here.open_thread(here.olga, "olga")
    tab.click("Change lane")
    expect tab.texts(css("option")) == ["Choose…", "Rua Nova", "Travessa da Paz"]
    tab.type("New lane", "Rua Nova")
    here.olga.send(here.to_paz())
    expect becomes_true(15s, () => tab.has_text(css("dialog"), "is in Travessa da Paz"))
    tab.click("Change it")
    expect tab.has_text(role(:alert), "changed") and here.thread().lane.id == here.paz
    tab.click("Change it")
    expect here.thread().lane.name == "Rua Nova"
  })
}

test "the organizer is warned that a promise stays behind, and members see whose it is"
    with test_tabs {
  visit(here => {
    here.promise_friday()
    tab = here.open_thread(here.olga, "olga")
    tab.click("Change lane")
    expect tab.has_text(css("dialog .alert"), "stay with their lane")
    tab.type("New lane", "Travessa da Paz")
    tab.click("Change it")
    _ = here.lia.send(Server.promises.make(here.trench, "And then.", "Sweep up", march(9)))

    mark = "This was promised to Beco do Sol. It's counted there, and only that lane's residents can confirm it."
    expect here.open_thread(here.davi, "davi").texts(css(".promise :is(h3, .other-lane)"))
      == ["Close the trench", mark, "Sweep up"]
    expect here.bia.open_tab("/for-you", browser: "bia").texts(css("#owed :is(h3, .other-lane, a)"))
      == ["Close the trench", mark, "Open the thread in Travessa da Paz"]
  })
}

test "likewise of a say, which stays in the thread" with test_tabs {
  visit(here => {
    here.ana.send(here.saying())
    tab = here.open_thread(here.olga, "olga")
    tab.click("Change lane")
    expect tab.has_text(css("dialog .alert"), "only counts in the lane where it was said")
    tab.type("New lane", "Travessa da Paz")
    tab.click("Change it")

    neighbor = here.open_thread(here.davi, "davi")
    neighbor.click(role(:button, "No date needed"))
    expect neighbor.texts(css(".wait :is(.badge, li p, li small)")) == [
      "Waiting 0 days for a date",
      "No date needed: 1 of 2",
      "Ana said that it needs no date.",
      "That was in Beco do Sol, so it doesn't count in this lane.",
      "Davi said that it needs no date.",
    ]
  })
}

test "a promise, a say and a change all give a lane's present name" with test_tabs {
  visit(here => {
    here.bia.send(here.saying())
    here.promise_friday()
    otto = invited("Otto", :organizer).0
    otto.send(here.to_paz())
    _ = otto.send(Server.lanes.rename(here.sol, Edit.of("Beco do Sol", "Beco da Lua")))
    tab = here.open_thread(here.davi, "davi")
    expect tab.texts(css(".other-lane, .wait li small, .lane-changes p")) == [
      "This was promised to Beco da Lua. It's counted there, and only that lane's residents can confirm it.",
      "That was in Beco da Lua, so it doesn't count in this lane.",
      "Otto changed the lane from Beco da Lua to Travessa da Paz.",
    ]
  })
}

test "the new lane is told that an author has to live there to close a thread alone"
    with test_tabs {
  visit(here => {
    eva = resident_of(here.paz, "Eva")
    id = here.bia.send(Server.threads.start(:leak, "A leak", "It smells."))
    here.olga.send(changing(id, here.sol, here.paz))
    tab = here.davi.open_tab("/threads/{id}?lang=pt-BR")
    expect tab.has_text(css(".wait > small"), "se mora na viela desta conversa")
    tab.click("English")
    expect tab.has_text(css(".wait > small"), "alone if they're a resident of this thread's lane")

    expect here.bia.send(saying(id)) fails e and e.kind is :forbidden
    tab.click(role(:button, "No date needed"))
    expect tab.is_visible("No date needed: 1 of 2")
    eva.send(saying(id))
    here.ana.send(here.saying())
    expect counts(here.paz) == (0, 1, 0) and counts(here.sol) == (0, 1, 0)
  })
}

test "the new lane's page, sheet and summary have it, and outsiders aren't told why"
    with test_tabs {
  visit(here => {
    wait(24h * 9)
    here.olga.send(here.to_paz())
    tab = if each(true, false) { joined("Rui").open_tab("/for-you") } else { open_tab("/for-you") }
    for path in [
      "/",
      "/threads/{here.trench}",
      "/forum",
      "/lanes/{here.sol}",
      "/lanes/{here.paz}",
    ] {
      tab.visit(path)
    }

    for secret in ["Olga", "Ana", "bakery", "old_lane"] {
      expect not tab.received_text().contains(secret)
    }

    expect copy_summary(tab).has("Waiting for a date: 1, the longest for 9 days")
    tab.set_printing(true)
    expect tab.texts(css("#waiting li :is(strong, .badge)"))
      == ["Open trench", "Waiting 9 days for a date"]
  })
}

test "it fits a phone in either language, even with a lane of 60 W's" with test_tabs {
  visit(here => {
    name = "W".repeat(60)
    _ = add_lane(lanes.LaneName.of(name) else never)
    (language, labels, line) = each(
      ("en", ["Change lane", "New lane", "Change it"], "changed the lane from"),
      ("pt-BR", ["Mudar a viela", "Nova viela", "Mudar"], "mudou a viela de"),
    )
    tab = here.olga.open_tab("/threads/{here.trench}?lang={language}")
    tab.resize(390, 800)
    for lane in [copy name, Text("Beco do Sol")] {
      tab.click(role(:button, labels[0]))
      tab.type(labels[1], lane)
      expect not tab.overflows_horizontally(css("html, dialog, form"))
      tab.click(role(:button, labels[2]))
      expect not tab.overflows_horizontally(css("html, hgroup, li, p"))
    }

    expect tab.has_text(css(".lane-changes li:last-child"), "{line} {name}")
  })
}
