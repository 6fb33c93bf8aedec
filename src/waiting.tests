// Threads that are waiting for a date, as members and the public see them.
import test_tabs { BrowserTab, css, open_tab }
import server/scenarios { anonymous, becomes_true, wait }
import ./agenda
import ./board
import ./neighborhood { Neighborhood, visit }
import ./problems { Backlog }
import ./threads

with scenarios, test_tabs

// This leaves the clock on March 26, with three threads and no promise. Their latest posts are in
// another order than they were started in.
fn Neighborhood.wait_25_days(self) {
  wait(24h)
  @lia.send(Server.threads.reply(@trench, "We'll look into it."))
  wait(24h * 8)
  pipe = @bia.send(Server.threads.start(:connection, "No pipe at number 4", "They skipped it."))
  wait(24h)
  _ = @davi.send(Server.threads.start(:steps, "Pipes on the steps", "Since Saturday."))
  wait(24h * 15)
  @olga.send(Server.threads.reply(pipe, "We've asked them too."))
  @ana.send(Server.threads.reply(@trench, "It's still open."))
}

fn listed(tab: BrowserTab) -> List<Text> { tab.texts(css("#waiting :is(a, .unanswered, .badge)")) }

test "a liaison has every waiting thread, earliest first, and each adds to their number" {
  visit(here => {
    here.wait_25_days()
    tab = here.lia.open_tab("/for-you")
    expect tab.texts(css("#waiting h2")) == ["Waiting for a date"]
    expect listed(tab) == [
      "Trench by the bakery", "Waiting 25 days for a date",
      "No pipe at number 4", "No reply from the project", "Waiting 16 days for a date",
      "Pipes on the steps", "No reply from the project", "Waiting 15 days for a date",
    ]
    expect tab.texts(css("nav .badge")) == ["3"]
  })
}

test "a resident has their own lane's waiting threads, which don't add to their number" {
  visit(here => {
    here.wait_25_days()
    tab = here.caio.open_tab("/for-you")
    expect tab.texts(css("#waiting a")) == ["Trench by the bakery", "No pipe at number 4"]
    expect tab.count(css("nav .badge")) == 0
    expect here.olga.send(Server.agenda.mine()).waiting.is_empty()
  })
}

test "a removed thread waits no longer, and one that's promised goes by its promise" {
  visit(here => {
    wait(24h)
    (forum, desk) = (here.bia.open_tab("/forum"), here.lia.open_tab("/for-you", browser: "lia"))
    expect forum.texts(css(".threads .badge")) == ["Waiting 1 day for a date"]
    here.remove_first_post(if each(true, false) { here.ana } else { here.olga })
    expect becomes_true(15s, () => forum.texts(css(".threads .badge")) == ["Removed"])
    expect becomes_true(15s, () => desk.is_visible("No thread is waiting for a date."))
    here.promise_friday()
    expect becomes_true(15s, () => forum.texts(css(".threads .badge")) == ["Promised"])
  })
}

// ## The public board

test "the board has the number waiting and the longest wait, in total and for each lane" {
  visit(here => {
    here.wait_25_days()
    tab = open_tab("/")
    expect tab.texts(css(".figures .waiting > *"))
      == ["Waiting for a date", "3", "the longest for 25 days"]
    expect tab.texts(css("td a, .backlog > *"))
      == ["Beco do Sol", "2", "longest: 25 days", "Travessa da Paz", "1", "longest: 15 days"]
    expect tab.has_text(css(".explanation .waiting"), "until the project promises a date")
  })
}

test "the board's table sorts by the number waiting, and not by the longest wait" {
  visit(here => {
    wait(48h)
    for _ in 0..2 {
      _ = here.davi.send(Server.threads.start(:leak, "A leak", "It smells."))
    }

    tab = open_tab("/")
    expect tab.texts(css("td a")) == ["Travessa da Paz", "Beco do Sol"]
    tab.click(css("th button", text: "Waiting"))
    expect tab.texts(css("td a")) == ["Beco do Sol", "Travessa da Paz"]
    tab.click(css("th button", text: "Waiting"))
    expect tab.texts(css("td a")) == ["Travessa da Paz", "Beco do Sol"]
  })
}

fn backlogs() -> List<Backlog> {
  anonymous().send(Server.board.overview()).lanes.map(row => row.backlog)
}

test "a thread is on the board at once, and has waited a day just after Brasília's midnight" {
  visit(here => {
    here.lia.send(Server.threads.reply(here.trench, "We'll look into it."))
    wait(24h * 7 + 17h + 30m)  // It's 23:30 on March 8.
    _ = here.davi.send(Server.threads.start(:steps, "Pipes on the steps", "Since Saturday."))
    expect backlogs() == [Backlog { count: 1, longest: 7 }, Backlog { count: 1, longest: 0 }]
    wait(40m)
    expect backlogs() == [Backlog { count: 1, longest: 8 }, Backlog { count: 1, longest: 1 }]
  })
}
