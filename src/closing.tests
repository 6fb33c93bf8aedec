import tasks
import test_tabs { BrowserTab, css, open_tab, role }
import server/scenarios { TestClient, becomes_true, kill, start, wait }
import ./agenda
import ./helpers { changing, counts, id_of, joined, march, public_page }
import ./neighborhood { Neighborhood, visit }
import ./people
import ./promises
import ./threads

with scenarios

test "its author closes a thread alone, and after a reopening it takes two, and has kept waiting" {
  visit(here => {
    wait(48h)
    here.ana.send(here.saying())
    expect counts(here.sol) == (0, 1, 0) and here.lia.send(Server.agenda.count()) == 0
    wait(24h * 17)
    here.bia.send(here.reopening())
    expect public_page(here.sol).backlog.longest == 19
    here.ana.send(here.saying(reopenings: 1))
    expect counts(here.sol) == (1, 0, 0) and here.lia.send(Server.agenda.count()) == 1
    here.caio.send(here.saying(reopenings: 1))
    expect counts(here.sol) == (0, 1, 0)
  })
}

test "otherwise it takes two of the lane's residents, and a say outlasts a move" {
  visit(here => {
    here.bia.send(here.saying())
    here.expect_refusal(here.bia, here.saying(), :invalid)
    for outsider in [copy here.lia, copy here.olga, copy here.davi, joined("Rui")] {
      here.expect_refusal(outsider, here.saying(), :forbidden)
    }

    expect counts(here.sol) == (1, 0, 0)
    here.move_house("Bia")
    here.caio.send(here.saying())
    for outsider in [copy here.bia, copy here.lia, copy here.olga] {
      here.expect_refusal(outsider, here.reopening(), :forbidden)
    }

    expect counts(here.sol) == (0, 1, 0)
    here.ana.send(here.reopening())
    expect counts(here.sol) == (1, 0, 0)
  })
}

test "a say still counts once its resident is disabled or hired" {
  visit(here => {
    here.bia.send(here.saying())
    bia_id = id_of(here.olga, "Bia")
    here.olga.send(
      each(Server.people.set_disabled(bia_id, true), Server.people.set_role(bia_id, :liaison))
    )
    here.caio.send(here.saying())
    expect counts(here.sol) == (0, 1, 0)
  })
}

test "an author who has been staff can't close or reopen their own thread" {
  visit(here => {
    here.olga.send(Server.people.set_role(id_of(here.olga, "Ana"), :liaison))
    here.step_down("Ana")
    here.expect_refusal(here.ana, here.saying(), :forbidden)
    expect counts(here.sol) == (1, 0, 0)
    for resident in [copy here.bia, copy here.caio] { resident.send(here.saying()) }
    here.expect_refusal(here.ana, here.reopening(), :forbidden)
    expect counts(here.sol) == (0, 1, 0)
  })
}

test "a closed thread that's removed counts as removed, until it's promised anyway" {
  visit(here => {
    wait(48h)
    here.ana.send(here.saying())
    wait(48h)
    here.remove_first_post(here.olga)
    expect counts(here.sol) == (0, 0, 1)
    here.expect_refusal(here.bia, here.reopening(), :invalid)
    wait(72h)
    _ = here.lia.send(Server.promises.make(here.trench, "Anyway.", "Close the trench", march(12)))
    expect counts(here.sol) == (0, 0, 0) and here.record().days_waited == 7
  })
}

test "a closed thread takes replies and promises, and a promised one can't be closed or reopened" {
  visit(here => {
    if each(true, false) { here.ana.send(here.saying()) }
    here.davi.send(Server.threads.reply(here.trench, "It's still there."))
    here.promise_friday()
    expect counts(here.sol) == (0, 0, 0)
    for call in [here.saying(), here.reopening()] { here.expect_refusal(here.ana, call, :invalid) }
  })
}

test "a say or a reopening from before the latest reopening is refused" {
  visit(here => {
    here.ana.send(here.saying())
    here.bia.send(here.reopening())
    expect here.caio.send(here.saying()) fails e and e.message.contains("has changed since")
    for resident in [copy here.ana, copy here.bia] { resident.send(here.saying(reopenings: 1)) }
    expect here.caio.send(here.reopening()) fails e and e.message.contains("has changed since")
    expect counts(here.sol) == (0, 1, 0)
  })
}

test "neighbors who vote at once close it once, and reopen it once" {
  visit(here => {
    senders = [copy here.bia, copy here.bia, copy here.caio, copy here.caio]
    says = tasks.map(senders, sender => sender.post_call(here.saying()))
    expect says.count(reply => reply.status() == 200) == 2 and counts(here.sol) == (0, 1, 0)
    reopenings = tasks.map(senders, sender => sender.post_call(here.reopening()))
    expect reopenings.count(reply => reply.status() == 200) == 1 and counts(here.sol) == (1, 0, 0)
  })
}

test "a say and a reopening each take one of the day's 300, and a refusal takes none" {
  visit(here => {
    for _ in 0..298 { here.bia.send(Server.threads.reply(here.trench, "Again")) }
    here.bia.send(here.saying())
    here.expect_refusal(here.bia, here.saying(), :invalid)
    here.caio.send(here.saying())
    here.bia.send(here.reopening())
    here.expect_refusal(here.bia, here.saying(reopenings: 1), :forbidden)
    wait(24h)
    here.bia.send(here.saying(reopenings: 1))
  })
}

// ## On the page

fn offered(tab: BrowserTab) -> List<Text> { tab.texts(css(".wait :is(.badge, button)")) }

// Returns what the thread shows and offers afterward.
fn Neighborhood.press(self, resident: TestClient, browser: Str, label: Str) -> List<Text> {
  tab = @open_thread(resident, browser)
  tab.click(role(:button, label))
  shown = offered(tab)
  tab.close()
  shown
}

test "a thread shows its wait, its 1 of 2, and every say and reopening, after a restart too"
    with test_tabs {
  visit(here => {
    wait(48h)
    expect here.press(here.ana, "ana", "No date needed") == ["No date needed", "Still a problem"]
    wait(24h * 17)
    expect here.press(here.bia, "bia", "Still a problem")
      == ["Waiting 19 days for a date", "No date needed"]
    expect here.press(here.ana, "ana", "No date needed")
      == ["Waiting 19 days for a date", "No date needed: 1 of 2"]
    expect here.press(here.caio, "caio", "No date needed") == ["No date needed", "Still a problem"]

    kill()
    start([])
    if each(false, true) { here.remove_first_post(here.olga) }
    if each(false, true) {
      _ = here.lia.send(Server.promises.make(here.trench, "Anyway.", "Close it", march(26)))
    }

    expect here.open_thread(here.davi, "davi").texts(css(".wait li > *")) == [
      "3/3/27", "Ana said that it needs no date.",
      "3/20/27", "Bia said that it's still a problem.",
      "3/20/27", "Ana said that it needs no date.",
      "3/20/27", "Caio said that it needs no date.",
    ]
  })
}

test "the forum and the lane's page say what's closed and removed, and staff get no button"
    with test_tabs {
  visit(here => {
    others = [copy here.lia, copy here.olga, copy here.davi]
    tab = here.open_thread(others[each(0..3)], "other")
    expect offered(tab) == ["Waiting 0 days for a date"]
    here.ana.send(here.saying())
    expect becomes_true(15s, () => offered(tab) == ["No date needed"])
    tab.visit("/forum")
    expect tab.texts(css(".threads .badge")) == ["No date needed"]

    lane = open_tab("/lanes/{here.sol}", browser: "visitor")
    expect lane.texts(css("#waiting p"))
      == ["No thread is waiting for a date.", "Threads closed by residents: 1. Threads removed: 0."]
    here.remove_first_post(here.olga)
    lane.reload()
    expect lane.is_visible("Threads closed by residents: 0. Threads removed: 1.")
  })
}

test "a neighbor's say doesn't stop a page that was already open from closing it" with test_tabs {
  visit(here => {
    tab = here.open_thread(here.caio, "caio")
    here.bia.send(here.saying())
    expect becomes_true(15s, () => tab.is_visible("No date needed: 1 of 2"))
    tab.click(role(:button, "No date needed"))
    expect counts(here.sol) == (0, 1, 0)
  })
}

// What can keep an author from closing their thread alone, and the words that have to warn of it.
table Obstacle | english: Str                       | portuguese: Str {
  other_lane   | "a resident of this thread's lane" | "mora na viela desta conversa"
  was_staff    | "never been staff"                 | "nunca foi da equipe"
  reopened     | "unless it has been reopened"      | "a não ser que ela tenha sido reaberta"
}

test "an author closes a thread alone just when nothing that its page warns of is in the way"
    with test_tabs {
  visit(here => {
    (is_reopened, was_staff) = (each(false, true), each(false, true))
    (home, lane) = (copy [here.sol, here.paz][each(0, 1)], copy [here.sol, here.paz][each(0, 1)])
    if is_reopened {
      here.ana.send(here.saying())
      here.bia.send(here.reopening())
    }

    if was_staff {
      here.olga.send(Server.people.set_role(id_of(here.olga, "Ana"), :liaison))
      here.step_down("Ana")
    }

    if home != here.sol { here.move_house("Ana") }
    if lane != here.sol { here.olga.send(changing(here.trench, here.sol, lane)) }

    neighbor = if lane == here.sol { copy here.caio } else { copy here.davi }
    tab = neighbor.open_tab("/threads/{here.trench}")
    in_english = copy tab.texts(css(".wait > small"))[0]
    tab.click("Português")
    in_portuguese = copy tab.texts(css(".wait > small"))[0]
    is_warned = Obstacle.all.any(obstacle => {
      applies = match obstacle {
        :other_lane => home != lane
        :was_staff => was_staff
        :reopened => is_reopened
      }

      applies
        and in_english.contains(obstacle.english)
        and in_portuguese.contains(obstacle.portuguese)
    })

    here.ana.send(here.saying(reopenings: Int(is_reopened))) catch e { expect e.kind is :forbidden }

    is_closed = here.thread().wait.standing is :closed
    expect is_closed != is_warned
  })
}
