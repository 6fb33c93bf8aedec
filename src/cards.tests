// What a promise shows in its thread, and what people can do to it there.
import test_tabs { BrowserTab, css, open_tab }
import server/scenarios { becomes_true, wait }
import ./helpers { march }
import ./neighborhood { visit }
import ./promises

with scenarios, test_tabs

fn badges(tab: BrowserTab) -> List<Text> { tab.texts(css(".promise .badge")) }

test "a liaison attaches a promise to a reply, after being asked once more" {
  visit(here => {
    tab = here.lia.open_tab("/threads/{here.trench}")
    tab.type("Your reply", "The crew is booked.")
    tab.click("Attach a promise")
    tab.type("What will be done?", "Close the trench")
    expect tab.texts(css(".date-field button")) == ["Fri, Mar 5", "Fri, Mar 12", "Fri, Mar 19"]
    tab.click("Fri, Mar 12")
    tab.click("Reply and promise")
    expect tab.is_visible("Promise “Close the trench” by Friday, March 12, 2027?")
    tab.click("Go back")
    expect tab.count(css(".promise")) == 0 and tab.value("Your reply") == "The crew is booked."

    tab.type("By when?", "2027-03-05")
    tab.click("Reply and promise")
    tab.click("Promise it")
    expect tab.texts(css(".attachment")) == ["Promised by Fri, Mar 5, 2027: Close the trench"]
    expect badges(tab) == ["Not due yet"] and tab.value("Your reply") == ""
    expect not here.ana.open_tab("/threads/{here.trench}", browser: "ana")
      .is_visible("Attach a promise")
  })
}

test "a moved promise shows every date and reason, and is late from the first" {
  visit(here => {
    here.promise_friday()
    here.lia.send(Server.promises.move_date(here.seen(), march(12), "It rained."))
    wait(24h * 8)
    here.lia.send(Server.promises.move_date(here.seen(), march(19), "No gravel."))

    tab = here.ana.open_tab("/threads/{here.trench}")
    expect tab.texts(css(".dates s")) == ["Fri, Mar 5, 2027", "Fri, Mar 12, 2027"]
    expect tab.texts(css(".dates b")) == ["Fri, Mar 19, 2027"]
      and tab.texts(css(".leaf strong")) == ["5"]
    expect badges(tab) == ["4 days overdue", "Moved 2 times"] and tab.count(css(".is-overdue")) == 1
    expect tab.texts(css(".story time")) == ["3/1/27", "3/1/27", "3/9/27"]
    expect tab.texts(css(".story li > :not(time)")) == [
      "Lia promised it by Friday, March 5, 2027.",
      "Lia moved it to Friday, March 12, 2027.",
      "It rained.",
      "Lia moved it to Friday, March 19, 2027.",
      "No gravel.",
    ]
  })
}

fn confirm_on(tab: BrowserTab) {
  tab.click("Yes, it's done")
  tab.click("I've seen it")
}

test "a liaison moves a date, and is told when there's no reason or no change" {
  visit(here => {
    here.promise_friday()
    tab = here.open_thread(here.lia, "lia")
    tab.click("Move the date")
    tab.click("Fri, Mar 5")
    tab.type("Why is it moving?", " ")
    tab.click("Move it")
    expect tab.is_visible("Give a reason, in up to 500 characters.")
    tab.type("Why is it moving?", "It rained.")
    tab.click("Move it")
    expect tab.is_visible("That's already the promised date.")
    tab.click("Fri, Mar 12")
    tab.click("Move it")
    expect tab.texts(css(".dates")) == ["Said by Fri, Mar 5, 2027 → Fri, Mar 12, 2027"]
    expect badges(tab) == ["Not due yet", "Moved once"]
  })
}

test "work is reported, disputed, reported again and confirmed, and is late from the first date" {
  visit(here => {
    here.promise_friday()
    (lia, ana) = (here.open_thread(here.lia, "lia"), here.open_thread(here.ana, "ana"))
    lia.click("Report it done")
    lia.click("Ask the lane to check")
    expect lia.count(css(".promise button")) == 0
    davi = here.open_thread(here.davi, "davi")
    expect davi.count(css(".promise")) == 1 and davi.count(css(".promise button")) == 0
    expect becomes_true(
      15s,
      () => ana.is_visible("The project reported this done on Mar 1, 2027. Is it done now?"),
    )

    ana.click("No, it isn't")
    ana.type("What's still wrong?", "Half of it is open.")
    ana.click("Send the dispute")
    expect badges(ana) == ["Disputed"]
    expect ana.texts(css(".attachment.danger")) == ["Disputed: Close the trench"]

    // An open page would ask for news all through the simulated week.
    for tab in [lia, ana, davi] { tab.close() }
    wait(24h * 7)
    here.report()
    (bia, caio) = (here.open_thread(here.bia, "bia"), here.open_thread(here.caio, "caio"))
    expect bia.is_visible("The project reported this done on Mar 8, 2027. Is it done now?")
    confirm_on(bia)
    expect badges(bia) == ["3 days overdue", "Reported done, 1 of 2 confirmed"]
    expect not bia.is_visible("Yes, it's done")
    confirm_on(caio)
    expect badges(caio) == ["Kept, 3 days late"]
    expect caio.texts(css(".story .confirmed p"))
      == ["Bia", "Caio"].map(name => "{name} confirmed it was done by Monday, March 8, 2027.")
  })
}

fn confirm_with_day(tab: BrowserTab, day: Int) {
  tab.click("Yes, it's done")
  if day == 1 {
    tab.click("By Monday, March 1, 2027")
  } else {
    tab.click("Later, on…")
    tab.type("The day it was finished", "{march(day)}")
  }

  tab.click("I've seen it")
}

test "an early report is as late as the later of the two days that residents give" {
  visit(here => {
    here.promise_friday()
    here.report()
    wait(24h * 25)
    (first, second) = each((24, 1), (1, 24), (1, 1))
    ana = here.open_thread(here.ana, "ana")
    expect badges(ana)[0] == "21 days overdue"
    confirm_with_day(ana, first)
    bia = here.bia.open_tab("/for-you", browser: "bia")
    confirm_with_day(bia, second)
    expect bia.is_visible("Thank you. Your word has been counted.")
      and bia.count(css("dialog[open]")) == 0

    (visitor, is_late) = (open_tab("/lanes/{here.sol}", browser: "visitor"), first != second)
    expect badges(visitor) == [if is_late { "Kept, 19 days late" } else { "Kept on time" }]
    expect visitor.is_visible("1 of them late") == is_late
    expect visitor.texts(css(".story .confirmed p")) == [first, second].map(day => {
      "A resident confirmed it was done by {if day == 1 { "Monday" } else { "Wednesday" }}, March {day}, 2027."
    })

    expect not visitor.received_text().contains("Ana")
      and not visitor.received_text().contains("Bia")
  })
}

test "weeks after a report, a resident is asked if it's done now, and then offered both days" {
  visit(here => {
    here.promise_friday()
    here.report()
    wait(24h * 25)
    tab = here.open_thread(here.ana, "ana")
    expect tab.is_visible("The project reported this done on Mar 1, 2027. Is it done now?")
    tab.click("Português")
    expect tab.is_visible("Em 1 de mar. de 2027, o projeto avisou que terminou. Está pronto agora?")
    tab.click("English")
    tab.click("Yes, it's done")
    expect tab.is_visible("By Monday, March 1, 2027") and tab.is_visible("Later, on…")
  })
}

test "neither day is chosen beforehand, and nothing is saved until one has been given" {
  visit(here => {
    here.promise_friday()
    here.report()
    wait(24h)
    tab = here.open_thread(here.ana, "ana")
    tab.click("Yes, it's done")
    tab.click("By Monday, March 1, 2027")
    tab.click("Cancel")
    tab.click("Yes, it's done")
    expect not tab.is_checked("By Monday, March 1, 2027") and not tab.is_checked("Later, on…")
    tab.click("I've seen it")
    tab.click("Later, on…")
    tab.click("I've seen it")
    tab.type("The day it was finished", "2027-03-03")
    tab.click("I've seen it")
    expect here.record().confirmations == 0 and tab.count(css(".field-error")) == 1

    // The day that was typed doesn't outlast a change of mind.
    tab.click("By Monday, March 1, 2027")
    tab.click("I've seen it")
    expect here.record().events[1].act == :confirmed(march(1))
  })
}

test "a day that was chosen for one report isn't given to a newer one" {
  visit(here => {
    here.promise_friday()
    here.report()
    wait(24h)
    tab = here.open_thread(here.ana, "ana")
    tab.click("Yes, it's done")
    tab.click("By Monday, March 1, 2027")
    here.bia.send(Server.promises.dispute(here.seen(), "It's still open."))
    here.report()
    wait(10s)
    tab.click("I've seen it")
    expect here.record().confirmations == 0 and tab.has_text(css("dialog"), "has changed since")
  })
}

test "a confirmation counts once, whatever the network does" {
  visit(here => {
    here.promise_friday()
    here.report()
    tab = here.open_thread(here.ana, "ana")
    tab.set_network(
      each(:lost_request(1), :lost_reply(1), :repeat(5s)),
      only: "/_calls/promises/confirm",
    )
    confirm_on(tab)
    wait(45s)
    expect badges(tab) == ["Reported done, 1 of 2 confirmed"]
    expect not tab.has_text(css("body"), "already confirmed")
  })
}

test "a resident isn't taken to confirm a report that came while they were being asked" {
  visit(here => {
    here.promise_friday()
    here.report()
    tab = here.open_thread(here.ana, "ana")
    tab.click("Yes, it's done")
    here.bia.send(Server.promises.dispute(here.seen(), "It's still open."))
    here.report()
    wait(10s)
    tab.click("I've seen it")
    expect here.record().confirmations == 0 and tab.has_text(css("body"), "has changed since")
  })
}

test "a report that arrives while the page is open can be confirmed at the first try" {
  visit(here => {
    here.promise_friday()
    tab = here.open_thread(here.ana, "ana")
    here.report()
    expect becomes_true(15s, () => tab.is_visible("Yes, it's done"))
    confirm_on(tab)
    expect here.record().confirmations == 1
  })
}

test "a second move still names the first date, and on a Saturday offers the Fridays ahead" {
  visit(here => {
    here.promise_friday()
    here.lia.send(Server.promises.move_date(here.seen(), march(12), "It rained."))
    wait(24h * 5)
    tab = here.open_thread(here.lia, "lia")
    tab.click("Move the date")
    expect tab.has_text(css("dialog .alert"), "lateness still counts from Friday, March 5, 2027.")
    expect tab.texts(css(".date-field button")) == ["Fri, Mar 12", "Fri, Mar 19", "Fri, Mar 26"]
  })
}

test "whatever the neighbors answer meanwhile, a dispute is sent at the first press" {
  visit(here => {
    here.promise_friday()
    here.report()
    has_confirmed = each(false, true)
    if has_confirmed { here.confirm(here.ana) }
    tab = here.ana.open_tab(each("/for-you", "/threads/ID").replace("ID", here.trench))
    tab.click(if has_confirmed { "Dispute it" } else { "No, it isn't" })
    tab.type("What's still wrong?", "My house has no pipe.")

    (confirming, disputing) = (each(0..=2), each(false, true))
    neighbors = [copy here.bia, copy here.caio]
    for neighbor in neighbors[..confirming] { here.confirm(neighbor) }
    if disputing {
      here.caio.send(Server.promises.dispute(here.seen(), "It has sunk."))
    }

    wait(10s)

    tab.click("Send the dispute")
    last_post = here.thread().posts.last() else never
    expect (last_post.author, last_post.body) == ("Ana", :written("My house has no pipe."))
    expect here.record().stage is :disputed and tab.count(css("dialog[open]")) == 0
  })
}

// Returns each "Mar 5" that has no year after it.
fn days_without_a_year(screen: Str) -> List<Text> {
  words = screen.replace(",", " ").words().list()
  var found = List<Text>()
  for i, word in words {
    day = words.get(i + 1) else continue
    is_date = (word.ends_with("Mar") or word.ends_with("March")) and day[0].is_digit()
    if is_date and words.get(i + 2)?.starts_with("202") != true {
      found.push("Mar {day.utf8_lossy()}")
    }
  }

  found
}

expect days_without_a_year("by Mar 5, 2027, or March 12. Is") == ["Mar 12."]

// A record stays for years, and is printed and passed around.
test "every date in a promise's record has its year, on every screen" {
  visit(here => {
    here.promise_friday()
    here.lia.send(Server.promises.move_date(here.seen(), march(12), "It rained."))
    here.report()
    wait(24h * 5)
    paths: List<Text> = ["/", "/lanes/{here.sol}", "/threads/{here.trench}", "/for-you"]
    screen = here.ana.open_tab(paths[each(0..4)]).screen()
    expect screen.contains("Mar 5") and days_without_a_year(screen) == []
  })
}
