import test_tabs { BrowserTab, css }
import server/scenarios { TestClient, becomes_true, wait }
import ./helpers { after_updates, joined, march }
import ./neighborhood { Neighborhood, visit }
import ./promises
import ./threads

with scenarios, test_tabs

fn count_on(tab: BrowserTab) -> List<Text> { tab.texts(css("nav .badge")) }

test "a resident is asked about their own lane's work, until they've answered" {
  visit(here => {
    here.promise_friday()
    here.report()
    _ = here.lia.send(Server.promises.make(here.trench, "And then.", "Sweep up", march(9)))

    tab = here.ana.open_tab("/for-you")
    expect tab.texts(css("#to-check h3")) == ["Close the trench"] and count_on(tab) == ["1"]
    expect tab.texts(css("#owed h3")) == ["Sweep up"]
    tab.click("Yes, it's done")
    tab.click("I've seen it")
    expect tab.is_visible("There's no work for you to check right now.")
      and count_on(tab).is_empty()
    expect tab.texts(css("#owed h3")) == ["Close the trench", "Sweep up"]
    expect tab.is_visible("Thank you. Your word has been counted.")

    here.confirm(here.bia)
    expect becomes_true(15s, () => tab.texts(css("#owed h3")) == ["Sweep up"])
    elsewhere = here.davi.open_tab("/for-you", browser: "davi")
    expect elsewhere.count(css(".promise")) == 0 and count_on(elsewhere).is_empty()
  })
}

test "a liaison gets the oldest waiting thread and the longest overdue promise first" {
  visit(here => {
    steps = here.davi.send(Server.threads.start(:steps, "Pipes on the steps", "Since Saturday."))
    wait(1h)
    _ = here.bia.send(Server.threads.start(:leak, "Leak at number 4", "It smells."))
    here.ana.send(Server.threads.reply(steps, "Me too."))
    here.promise_friday()
    here.report()
    _ = here.lia.send(Server.promises.make(here.trench, "Later.", "Repave", march(26)))
    _ = here.lia.send(Server.promises.make(here.trench, "First.", "Fence it off", march(2)))
    wait(48h)

    tab = here.lia.open_tab("/for-you")
    expect tab.texts(css(".threads a")) == ["Pipes on the steps", "Leak at number 4"]
    expect tab.texts(css("#to-do h3")) == ["Fence it off", "Repave"]
    expect tab.texts(css("#with-lanes h3")) == ["Close the trench"]
    expect count_on(tab) == ["3"]

    // A dispute brings a promise back to the liaison, even if it isn't due yet.
    here.bia.send(Server.promises.dispute(here.seen(), "It's still open."))
    expect becomes_true(15s, () => count_on(tab) == ["4"])
    expect tab.texts(css("#to-do h3")) == ["Fence it off", "Close the trench", "Repave"]
  })
}

test "an organizer's count is of the newcomers who are waiting" {
  visit(here => {
    for name in ["Rui", "Sara"] { joined(name).send(Server.residents.ask(here.sol, "House 9")) }
    tab = here.olga.open_tab("/for-you")
    expect count_on(tab) == ["2"]
    tab.click("Decline Rui")
    expect count_on(tab) == ["1"]
  })
}

test "a resident can finish a dispute though two neighbors confirm while it's being typed" {
  visit(here => {
    here.promise_friday()
    here.report()
    tab = here.ana.open_tab("/for-you")
    tab.click("No, it isn't")
    tab.type("What's still wrong?", "My house has no pipe.")
    here.confirm(here.bia)
    here.confirm(here.caio)
    expect becomes_true(15s, () => count_on(tab).is_empty())
    tab.click("Send the dispute")
    expect here.record().stage is :disputed
  })
}

test "a dispute that's being typed isn't sent against a newer report until it's pressed again" {
  visit(here => {
    here.promise_friday()
    here.report()
    tab = here.ana.open_tab("/for-you")
    tab.click("No, it isn't")
    tab.type("What's still wrong?", "My house has no pipe.")
    here.bia.send(Server.promises.dispute(here.seen(), "It has sunk."))
    wait(10s)
    here.report()
    wait(10s)
    tab.click("Send the dispute")
    expect here.record().stage is :reported and tab.has_text(css("dialog"), "has changed since")
    tab.click("Send the dispute")
    expect here.record().stage is :disputed
  })
}

test "a liaison moves and reports the promise that they chose on their list" {
  visit(here => {
    here.promise_friday()
    _ = here.lia.send(Server.promises.make(here.trench, "And then.", "Sweep up", march(9)))
    tab = here.lia.open_tab("/for-you")
    tab.click(css("#to-do .promise:last-of-type button", text: "Move the date"))
    tab.type("New date", "2027-03-12")
    tab.type("Why is it moving?", "It rained.")
    tab.click("Move it")
    tab.click(css("#to-do .promise:first-of-type button", text: "Report it done"))
    tab.click("Ask the lane to check")
    expect tab.texts(css("#with-lanes h3")) == ["Close the trench"]
    expect tab.texts(css("#to-do .badge")) == ["Not due yet", "Moved once"]
  })
}

// ## The week to dispute

fn Neighborhood.keep_on_march_10(self) {
  @promise_friday()
  wait(24h * 9)
  @report()
  for (resident, browser) in [(copy @ana, "ana"), (copy @bia, "bia")] {
    tab = resident.open_tab("/for-you", browser: browser)
    tab.click("Yes, it's done")
    expect not tab.is_visible("Later, on…")
    tab.click("I've seen it")
    tab.close()
  }
}

fn just_kept_for(resident: TestClient) -> List<Card> {
  :resident(_, just_kept, _) = resident.send(Server.agenda.mine()).agenda else panic("not one")
  just_kept
}

test "a kept promise stays through its last day, for just those who may dispute it" {
  visit(here => {
    here.keep_on_march_10()
    here.step_down("Lia")
    people = [copy here.ana, copy here.bia, copy here.caio, copy here.davi, copy here.lia]

    wait(24h * 7 + 17h + 50m)  // It's ten to midnight on March 17.
    expect people.map(person => just_kept_for(person).size) == [1, 1, 1, 0, 0]
    wait(20m)
    expect people.map(person => just_kept_for(person).size) == [0, 0, 0, 0, 0]
  })
}

test "it shows its last day and who got it kept, isn't counted, and can be disputed from there" {
  visit(here => {
    here.keep_on_march_10()
    wait(24h * 7)
    tab = here.caio.open_tab("/for-you", browser: "caio")
    expect tab.texts(css("#just-kept :is(h2, h3, .week p)")) == [
      "Kept, but you can still dispute it",
      "Close the trench",
      "Confirmed by Ana and Bia.",
      "You can dispute it through Wed, Mar 17, 2027.",
    ]
    expect count_on(tab).is_empty() and tab.count(css(".promise")) == 1

    tab.click("Dispute it")
    tab.type("What's still wrong?", "It has sunk.")
    tab.click("Send the dispute")
    expect tab.texts(css("#owed .badge")) == ["12 days overdue", "Disputed"]
    expect tab.count(css("#just-kept")) == 0
  })
}

test "the one that closes soonest is first, and only the two who got each kept are named" {
  visit(here => {
    here.promise_friday()
    here.report()
    here.confirm(here.ana)
    here.bia.send(Server.promises.dispute(here.seen(), "It's still open."))
    here.report()
    here.confirm(here.caio)

    id = here.lia.send(Server.promises.make(here.trench, "And then.", "Sweep up", march(9)))
    here.lia.send(Server.promises.report_done(after_updates(id, 0), ""))
    for resident in [copy here.ana, copy here.bia] {
      resident.send(Server.promises.confirm(after_updates(id, 1)))
    }

    for resident in [copy here.bia, copy here.ana] {
      wait(24h)
      here.confirm(resident)
    }

    expect here.ana.open_tab("/for-you").texts(css("#just-kept :is(h3, .week p)")) == [
      "Sweep up",
      "Confirmed by Ana and Bia.",
      "You can dispute it through Mon, Mar 8, 2027.",
      "Close the trench",
      "Confirmed by Caio and Bia.",
      "You can dispute it through Tue, Mar 9, 2027.",
    ]
  })
}
