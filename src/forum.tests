import test_tabs { BrowserTab, css }
import server/scenarios { becomes_true, wait }
import ./helpers { march }
import ./neighborhood { visit }
import ./promises
import ./threads

with scenarios, test_tabs

fn titles(tab: BrowserTab) -> List<Text> { tab.texts(css(".threads a")) }

test "a resident reports a problem, and sees the liaison's reply arrive" {
  visit(here => {
    tab = here.davi.open_tab("/forum")
    tab.click("Report a problem")
    tab.click("Blocked steps")
    tab.type("In a few words", " ")
    tab.type("Where is it, and since when?", "At the top, since Saturday.")
    tab.click("Post")
    expect tab.is_visible("Sum it up in 120 characters or fewer.")
    tab.type("In a few words", "Pipes on the steps")
    tab.click("Post")
    expect tab.texts(css("hgroup > *")) == ["Pipes on the steps", "Travessa da Paz · Blocked steps"]

    desk = here.lia.open_tab("/forum", browser: "desk")
    expect not desk.is_visible("Report a problem")
    desk.click("Pipes on the steps")
    desk.type("Your reply", "I'll call the crew.")
    desk.click("Send reply")
    expect desk.value("Your reply") == ""
    expect becomes_true(15s, () => {
      tab.texts(css(".post .written")) == ["At the top, since Saturday.", "I'll call the crew."]
    })

    expect tab.texts(css(".post .badge")) == ["Project liaison"]
  })
}

test "the forum lists the latest activity first, and narrows by lane and by words" {
  visit(here => {
    wait(1h)
    steps = here.davi.send(Server.threads.start(:steps, "Escadão is blocked", "Since Saturday."))
    wait(1h)
    _ = here.bia.send(Server.threads.start(:leak, "Leak at number 4", "It smells."))
    wait(1h)
    here.olga.send(Server.threads.reply(here.trench, "We've seen it too."))
    wait(1m)
    for _ in 0..2 { here.lia.send(Server.threads.reply(steps, "On my way.")) }

    tab = here.ana.open_tab("/forum")
    expect titles(tab) == ["Escadão is blocked", "Trench by the bakery", "Leak at number 4"]
    expect tab.texts(css(".threads a + small")) == [
      "Travessa da Paz · Davi · 2 hours ago · 2 replies",
      "Beco do Sol · Ana · 3 hours ago · 1 reply",
      "Beco do Sol · Bia · 1 hour ago",
    ]
    expect tab.texts(css(".threads .badge")) == List.filled(3, Text("Waiting 0 days for a date"))
    expect tab.texts(css(".threads li:has(.unanswered) a"))
      == ["Trench by the bakery", "Leak at number 4"]

    tab.type("Search titles", "escadao")
    expect becomes_true(5s, () => titles(tab) == ["Escadão is blocked"])
    tab.type("Lane", "Beco do Sol")
    expect becomes_true(5s, () => tab.is_visible("There are no threads here."))
  })
}

test "a reply moves a thread up the forum, and closing or reopening it doesn't" {
  visit(here => {
    wait(1h)
    _ = here.bia.send(Server.threads.start(:leak, "A leak", "It smells."))
    wait(1h)
    here.ana.send(here.saying())
    here.caio.send(here.reopening())
    tab = here.ana.open_tab("/forum")
    expect titles(tab) == ["A leak", "Trench by the bakery"]
    here.caio.send(Server.threads.reply(here.trench, "It's still there."))
    expect becomes_true(15s, () => titles(tab) == ["Trench by the bakery", "A leak"])
  })
}

test "older threads keep the lane that was chosen, and another lane starts from its newest" {
  visit(here => {
    leaks = List.filled_by(31, i => Text("Leak {i + 1}"))
    for title in leaks {
      _ = here.davi.send(Server.threads.start(:leak, threads.Title.of(title) else never, "Again."))
    }

    tab = here.ana.open_tab("/forum")
    tab.type("Lane", "Travessa da Paz")
    expect becomes_true(5s, () => tab.address().contains(here.paz))
    expect titles(tab) == leaks[1..].reversed()
    tab.click("Older threads")
    expect titles(tab) == ["Leak 1"]
    expect tab.is_visible("Newest threads") and not tab.is_visible("Older threads")
    tab.type("Lane", "Beco do Sol")
    expect becomes_true(5s, () => titles(tab) == ["Trench by the bakery"])
    expect not tab.is_visible("Newest threads")
  })
}

test "a thread's badge goes by the promise that most needs attention" {
  visit(here => {
    tab = here.ana.open_tab("/forum")
    here.promise_friday()
    expect shows_badge(tab, "Promised")
    here.report()
    expect shows_badge(tab, "The lane is checking")
    here.confirm(here.ana)
    here.confirm(here.bia)
    expect shows_badge(tab, "Kept")
    _ = here.lia.send(Server.promises.make(here.trench, "One more.", "Sweep up", march(1)))
    expect shows_badge(tab, "Promised")
    tab.close()
    wait(24h)
    expect shows_badge(here.ana.open_tab("/forum"), "Overdue")
  })
}

fn shows_badge(tab: BrowserTab, text: Str) -> Bool {
  becomes_true(15s, () => tab.texts(css(".threads .badge")) == [text])
}

test "a huge search costs its size once, and not once for each thread" {
  visit(here => {
    for resident in [copy here.bia, copy here.caio, copy here.davi] {
      for _ in 0..300 {
        _ = resident.send(Server.threads.start(:leak, "A leak", "Again."))
      }
    }

    for _ in 0..3 {
      expect here.ana.send(Server.forum.list("", "é".repeat(900_000), none)).threads.is_empty()
    }
  })
}
