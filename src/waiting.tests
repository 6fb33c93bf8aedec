// Threads that are waiting for a date, as members and the public see them.
import test_tabs { BrowserTab, css, open_tab, role }
import server/scenarios { anonymous, becomes_true, wait }
import ./agenda
import ./board
import ./helpers { copy_summary, joined, march, public_page }
import ./hiding
import ./neighborhood { Neighborhood, visit }
import ./problems { Backlog }
import ./promises
import ./threads

with scenarios, test_tabs

// This leaves the clock on March 26, with three threads and no promise. Their latest posts are in
// another order than they were started in.
fn Neighborhood.wait_25_days(self) {
  wait(24h)
  @lia.send(Server.threads.reply(@trench, "We'll look into it."))
  wait(24h * 8)
  pipe = @bia.send(Server.threads.start(:connection, "No pipe at number 4", "They skipped it."))
  wait(24h)
  _ = @davi.send(Server.threads.start(:steps, "Pipes on the steps", "Since Saturday."))
  wait(24h * 15)
  @olga.send(Server.threads.reply(pipe, "We've asked them too."))
  @ana.send(Server.threads.reply(@trench, "It's still open."))
}

fn listed(tab: BrowserTab) -> List<Text> { tab.texts(css("#waiting :is(a, .unanswered, .badge)")) }

test "a liaison has every waiting thread, earliest first, and each adds to their number" {
  visit(here => {
    here.wait_25_days()
    tab = here.lia.open_tab("/for-you")
    expect tab.texts(css("#waiting h2")) == ["Waiting for a date"]
    expect listed(tab) == [
      "Trench by the bakery", "Waiting 25 days for a date",
      "No pipe at number 4", "No reply from the project", "Waiting 16 days for a date",
      "Pipes on the steps", "No reply from the project", "Waiting 15 days for a date",
    ]
    expect tab.texts(css("nav .badge")) == ["3"]
  })
}

test "a resident has their own lane's waiting threads, which don't add to their number" {
  visit(here => {
    here.wait_25_days()
    tab = here.caio.open_tab("/for-you")
    expect tab.texts(css("#waiting a")) == ["Trench by the bakery", "No pipe at number 4"]
    expect tab.count(css("nav .badge")) == 0
    expect here.olga.send(Server.agenda.mine()).waiting.is_empty()
  })
}

test "a removed thread waits no longer, and one that's promised goes by its promise" {
  visit(here => {
    wait(24h)
    (forum, desk) = (here.bia.open_tab("/forum"), here.lia.open_tab("/for-you", browser: "lia"))
    expect forum.texts(css(".threads .badge")) == ["Waiting 1 day for a date"]
    here.remove_first_post(if each(true, false) { here.ana } else { here.olga })
    expect becomes_true(15s, () => forum.texts(css(".threads .badge")) == ["Removed"])
    expect becomes_true(15s, () => desk.is_visible("No thread is waiting for a date."))
    here.promise_friday()
    expect becomes_true(15s, () => forum.texts(css(".threads .badge")) == ["Promised"])
  })
}

test "a liaison's reply still counts once it's removed, and the thread goes on waiting" {
  visit(here => {
    here.lia.send(Server.threads.reply(here.trench, "We'll look into it."))
    here.olga.send(Server.threads.remove_post(here.trench, here.thread().posts[1].id))
    wait(48h)
    expect open_tab("/lanes/{here.sol}").texts(css("#waiting li :is(small, .badge)"))
      == ["Since Mon, Mar 1, 2027", "The project has replied", "Waiting 2 days for a date"]
    expect here.ana.open_tab("/forum", browser: "ana").texts(css(".threads small"))
      == ["Beco do Sol · Ana · 2 days ago · 1 reply"]
  })
}

// ## The public board

test "the board has the number waiting and the longest wait, in total and for each lane" {
  visit(here => {
    here.wait_25_days()
    tab = open_tab("/")
    expect tab.texts(css(".figures .waiting > *"))
      == ["Waiting for a date", "3", "the longest for 25 days"]
    expect tab.texts(css("td a, .backlog > *"))
      == ["Beco do Sol", "2", "longest: 25 days", "Travessa da Paz", "1", "longest: 15 days"]
    expect tab.has_text(css(".explanation .waiting"), "until the project promises a date")
  })
}

test "the board's table sorts by the number waiting, and not by the longest wait" {
  visit(here => {
    wait(48h)
    for _ in 0..2 {
      _ = here.davi.send(Server.threads.start(:leak, "A leak", "It smells."))
    }

    tab = open_tab("/")
    expect tab.texts(css("td a")) == ["Travessa da Paz", "Beco do Sol"]
    tab.click(css("th button", text: "Waiting"))
    expect tab.texts(css("td a")) == ["Beco do Sol", "Travessa da Paz"]
    tab.click(css("th button", text: "Waiting"))
    expect tab.texts(css("td a")) == ["Travessa da Paz", "Beco do Sol"]
  })
}

test "the board's table opens with the most overdue first, however many are waiting elsewhere" {
  visit(here => {
    _ = here.davi.send(Server.threads.start(:leak, "A leak", "It smells."))
    here.promise_friday()
    wait(24h * 5)
    expect open_tab("/").texts(css("td a")) == ["Beco do Sol", "Travessa da Paz"]
  })
}

fn backlogs() -> List<Backlog> {
  anonymous().send(Server.board.overview()).lanes.map(row => row.backlog)
}

test "a thread is on the board at once, and has waited a day just after Brasília's midnight" {
  visit(here => {
    here.lia.send(Server.threads.reply(here.trench, "We'll look into it."))
    wait(24h * 7 + 17h + 30m)  // It's 23:30 on March 8.
    _ = here.davi.send(Server.threads.start(:steps, "Pipes on the steps", "Since Saturday."))
    expect backlogs() == [Backlog { count: 1, longest: 7 }, Backlog { count: 1, longest: 0 }]
    wait(40m)
    expect backlogs() == [Backlog { count: 1, longest: 8 }, Backlog { count: 1, longest: 1 }]
  })
}

test "a lane's page lists what's waiting, earliest first, and only members can open it" {
  visit(here => {
    here.wait_25_days()
    tab = open_tab("/lanes/{here.sol}")
    expect tab.texts(css(".figures .waiting dd")) == ["2", "the longest for 25 days"]
    expect tab.texts(css("#waiting li :is(strong, small, .badge)")) == [
      "Open trench", "Since Mon, Mar 1, 2027", "The project has replied",
      "Waiting 25 days for a date",
      "Missing connection", "Since Wed, Mar 10, 2027", "No reply from the project",
      "Waiting 16 days for a date",
    ]
    expect tab.count(css("#waiting a")) == 0

    member = here.davi.open_tab("/lanes/{here.sol}", browser: "davi")
    member.click("Open trench")
    expect member.texts(css("h1")) == ["Trench by the bakery"]
  })
}

fn is_in_view(tab: BrowserTab, target: Str) -> Bool {
  box = tab.bounding_box(target)
  box.y >= 0.0 and box.y + box.height <= 800.0
}

test "on a phone, a lane's figure jumps past its promises to the waiting threads, every time" {
  visit(here => {
    id = here.bia.send(Server.threads.start(:leak, "A leak", "It smells."))
    for _ in 0..6 {
      _ = here.lia.send(Server.promises.make(id, "Soon.", "Mend it", march(5)))
    }

    tab = open_tab("/lanes/{here.sol}")
    tab.resize(390, 800)
    trench = css("#waiting strong", text: "Open trench")
    for _ in 0..2 {
      expect not is_in_view(tab, trench)

      // This is on the number, and not on the link's own words.
      tab.point_at(css(".figures .waiting"), 25.0, 45.0)
      tab.pointer_down()
      tab.pointer_up()
      expect becomes_true(5s, () => is_in_view(tab, trench))
      tab.scroll_by(css("html"), 0.0, -10_000.0)
    }
  })
}

test "the jump keeps the tab and the language, and the board's own figure leads nowhere" {
  visit(here => {
    tab = open_tab("/lanes/{here.sol}?show=kept&lang=pt-BR")
    tab.click(role(:link, "Esperando uma data"))
    expect tab.address() == "/lanes/{here.sol}?show=kept&lang=pt-BR#waiting"
    tab.visit("/")
    expect tab.count(css(".figures a")) == 0
  })
}

test "the printed sheet has them too" {
  visit(here => {
    here.wait_25_days()
    tab = here.ana.open_tab("/lanes/{here.sol}?show=kept")
    tab.set_printing(true)
    expect tab.texts(css("#waiting :is(a, .others)")) == [
      "Open trench",
      "Missing connection",
      "Threads closed by residents: 0. Threads removed: 0.",
    ]
    expect tab.is_visible("Waiting 25 days for a date") and not tab.is_visible("Copy a summary")
  })
}

test "threads of one day are listed in the order that they were started" {
  visit(here => {
    ids = List.filled_by(5, _ => here.davi.send(Server.threads.start(:leak, "A leak", "Again.")))
    here.lia.send(Server.threads.reply(ids[1], "Noted."))
    expect public_page(here.paz).problems.waiting.map(it => it.id) == ids
    expect here.davi.send(Server.agenda.mine()).waiting.map(it => it.id) == ids
  })
}

test "a visitor or a newcomer isn't sent a waiting thread's title, words or author" {
  visit(here => {
    here.wait_25_days()
    tab = if each(true, false) { joined("Rui").open_tab("/for-you") } else { open_tab("/for-you") }
    for path in ["/", "/lanes/{here.sol}", "/threads/{here.trench}", "/forum"] { tab.visit(path) }
    expect tab.received_text().contains(here.trench)
    for secret in ["bakery", "open for weeks", "look into it", "Ana"] {
      expect not tab.received_text().contains(secret)
    }
  })
}

fn summary_of(lane_id: Str) -> List<Text> {
  tab = open_tab("/lanes/{lane_id}", browser: "chat")
  lines = copy_summary(tab)
  tab.close()  // An open page would ask for news all through the simulated days.
  lines
}

test "a summary's second line says how many are waiting, before what's overdue" {
  visit(here => {
    here.wait_25_days()
    lines = summary_of(here.sol)
    expect lines.size == 3 and lines[1] == "Waiting for a date: 2, the longest for 25 days"

    _ = here.lia.send(Server.promises.make(here.trench, "Today.", "Close the trench", march(26)))
    wait(24h)
    expect summary_of(here.sol)[1..3]
      == ["Waiting for a date: 1, the longest for 17 days", "• Close the trench: 1 day overdue"]
  })
}

test "the board and a lane's page fit a phone in either language" {
  visit(here => {
    here.wait_25_days()
    tab = open_tab("/?lang={each("en", "pt-BR")}")
    tab.resize(each(340, 390), 800)
    expect not tab.overflows_horizontally(css("html, .lane-table, th, th *, td"))
    tab.click("Beco do Sol")
    expect tab.count(css("#waiting li")) == 2 and not tab.overflows_horizontally(css("html, li"))
  })
}

// ## The wait that a promise ended

test "a thread's first promise says how long it waited, even with hidden words, and its second doesn't" {
  visit(here => {
    wait(24h * 9)
    id = here.lia.send(Server.promises.make(here.trench, "Soon.", "Close the trench", march(12)))
    expect backlogs()[0] == Backlog { count: 0, longest: none } and summary_of(here.sol).size == 2
    wait(24h * 5)
    _ = here.lia.send(Server.promises.make(here.trench, "And then.", "Sweep up", march(20)))
    if each(true, false) { here.olga.send(Server.hiding.hide(id, 0)) }
    wait(24h * 11)

    expected: List<Text> = ["Waited 9 days for a date", "14 days overdue", "6 days overdue"]
    for path in ["/", "/lanes/{here.sol}"] {
      expect open_tab(path, browser: "visitor").texts(css(".promise :is(.waited, .badge)"))
        == expected
    }

    tab = here.ana.open_tab("/threads/{here.trench}", browser: "ana")
    expect tab.texts(css(".promise :is(.waited, .badge)")) == expected
  })
}

test "a promise that's made on its thread's first day shows no wait" {
  visit(here => {
    here.promise_friday()
    wait(24h * 25)
    tab = open_tab("/lanes/{here.sol}")
    expect tab.count(css(".promise")) == 1 and tab.count(css(".waited")) == 0
  })
}
