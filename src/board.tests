import calls { Edit }
import test_tabs { css, open_tab, role }
import time { Date }
import server/scenarios { TestClient, anonymous, kill, start, wait }
import ./helpers { add_lane, after_updates, copy_summary, march }
import ./lanes { LaneName }
import ./main { play }
import ./neighborhood { Neighborhood, visit }
import ./promises { Commitment }
import ./threads

with scenarios

fn Neighborhood.promise(self, thread_id: Str, what: Commitment, day: Int) -> Text {
  @lia.send(Server.promises.make(thread_id, "We're on it.", what, march(day)))
}

// This leaves the clock on March 10, with these promises.
//
//   Beco do Sol      first date
//   On time          March 2    kept on March 1
//   Late             March 3    moved, and kept on March 10
//   Moved twice      March 5    moved past today, so 5 days overdue
//   Half confirmed   March 8    reported in time and confirmed by one, so 2 days overdue
//   Due today        March 10   moved
//
//   Travessa da Paz
//   Forgotten        March 4    6 days overdue
//   Just missed      March 9    1 day overdue
fn Neighborhood.live_ten_days(self) {
  steps = @davi.send(Server.threads.start(:steps, "Pipes on the steps", "Since Saturday."))
  _ = (add_lane("Rua Vazia"), @promise(steps, "Just missed", 9), @promise(steps, "Forgotten", 4))
  due = @promise(@trench, "Due today", 10)
  (on_time, late) = (@promise(@trench, "On time", 2), @promise(@trench, "Late", 3))
  (half, moved) = (@promise(@trench, "Half confirmed", 8), @promise(@trench, "Moved twice", 5))

  @finish(on_time, 0, confirmers: [copy @ana, copy @bia])
  @finish(half, 0, confirmers: [copy @ana])
  @lia.send(Server.promises.move_date(after_updates(late, 0), march(12), "It rained."))
  @lia.send(Server.promises.move_date(after_updates(moved, 0), march(12), "It rained."))
  @lia.send(Server.promises.move_date(after_updates(moved, 1), march(26), "No gravel."))
  @lia.send(Server.promises.move_date(after_updates(due, 0), march(11), "No crew."))
  wait(24h * 9)
  @finish(late, 1, confirmers: [copy @bia, copy @caio])
}

fn Neighborhood.finish(self, id: Str, revision: Int, confirmers: [TestClient]) {
  @lia.send(Server.promises.report_done(after_updates(id, revision), ""))
  for resident in confirmers {
    resident.send(Server.promises.confirm(after_updates(id, revision + 1)))
  }
}

test "a visitor gets each lane's counts, and gets the same after a restart" {
  visit(here => {
    here.live_ten_days()
    shown = anonymous().send(Server.board.overview())
    expect shown.lanes.map(row => row.tally) == [
      Tally { promised: 5, kept: 2, kept_late: 1, moved: 3, overdue: 2, not_due: 1 },
      Tally { promised: 0, kept: 0, kept_late: 0, moved: 0, overdue: 0, not_due: 0 },
      Tally { promised: 2, kept: 0, kept_late: 0, moved: 0, overdue: 2, not_due: 0 },
    ]

    kill()
    start([])
    expect anonymous().send(Server.board.overview()) == shown
  })
}

test "the board shows the totals, each lane's figures and bar, and what's longest overdue"
    with test_tabs {
  visit(here => {
    here.live_ten_days()
    tab = open_tab("/")
    expect tab.texts(css(".figures dt"))
      == ["Kept", "Moved", "Overdue", "Not due yet", "Waiting for a date"]
    expect tab.texts(css(".figures dd")) == [
      "2",
      "1 of them late",
      "3",
      "at least once",
      "4",
      "from the first date",
      "1",
      "of 7 promises in all",
      "0",
      "none right now",
    ]
    expect tab.texts(css("th")) == ["Lane", "Kept", "Moved", "Overdue", "Waiting"]
    expect tab.texts(css("td a")) == ["Beco do Sol", "Travessa da Paz", "Rua Vazia"]
    expect tab.texts(css("td + td")).chunks(4).map(row => row.join(" "))
      == ["2 3 2 0", "0 0 2 0", "0 0 0 0"]
    expect tab.is_visible(role(:img, "Kept on time: 1, Kept late: 1, Overdue: 2, Not due yet: 1"))
    widths = tab.bounding_boxes(css(".bar > span")).map(box => box.width)
    expect widths[..4].map(width => (width / widths[0]).round()) == [1.0, 1.0, 2.0, 1.0]
    expect tab.texts(css(".promise h3")) == ["Forgotten", "Moved twice", "Half confirmed"]
    expect tab.texts(css(".promise .danger"))
      == ["6 days overdue", "5 days overdue", "2 days overdue"]
  })
}

test "a lane's page lists its kept, moved and overdue promises, with no names" with test_tabs {
  visit(here => {
    here.live_ten_days()
    tab = open_tab("/lanes/{here.sol}")
    expect tab.texts(css(".figures .count")) == ["2", "3", "2", "1", "0"]
    for (filter, expected) in [
      ("Overdue", "Moved twice, Half confirmed"),
      ("Moved", "Moved twice, Due today, Late"),
      ("Kept", "Late, On time"),
      ("All", "Moved twice, Half confirmed, Due today, Late, On time"),
    ] {
      tab.click(css("[role=tab]", text: filter))
      expect tab.texts(css(".promise h3")).join(", ") == expected
    }

    expect tab.texts(css(".promise .success")) == ["Kept, 7 days late", "Kept on time"]
    expect tab.texts(css(".story .moved q"))
      == ["It rained.", "No gravel.", "No crew.", "It rained."]
    expect tab.texts(css(".story .confirmed p"))
      == [
        "Monday, March 1",
        "Wednesday, March 10",
        "Wednesday, March 10",
        "Monday, March 1",
        "Monday, March 1",
      ].map(day => "A resident confirmed it was done by {day}, 2027.")
    expect not tab.received_text().contains("Bia") and not tab.is_visible("Open the thread")
    expect here.davi.open_tab("/lanes/{here.sol}", browser: "davi").count("Open the thread") == 5
  })
}

test "a new server's board is empty, and says so" with test_tabs {
  play(() => {
    tab = open_tab("/")
    expect tab.texts(css(".figures .count")) == ["0", "0", "0", "0", "0"]
    expect tab.is_visible("No lanes have been added yet.")
    tab.visit("/lanes/nowhere")
    expect tab.is_visible("There's no such lane.")
  })
}

test "a lane's summary can be copied, with what's overdue and a link back" with test_tabs {
  visit(here => {
    here.live_ten_days()
    for _ in 0..2 {
      here.finish(here.promise(here.trench, "Quick", 10), 0, confirmers: [
        copy here.ana,
        copy here.bia,
      ])
    }

    lines = copy_summary(open_tab("/lanes/{here.sol}"))
    expect lines[..3] == [
      "Sewer promises in Beco do Sol: 4 kept, 3 moved, 2 overdue.",
      "• Moved twice: 5 days overdue",
      "• Half confirmed: 2 days overdue",
    ]
    expect lines.size == 4 and lines[3].ends_with("/lanes/{here.sol}")
  })
}

test "a date that's moved by a year doesn't read as one that's moved by five days" with test_tabs {
  visit(here => {
    here.promise_friday()
    here.lia.send(Server.promises.move_date(here.seen(), Date.of(2028, 3, 10) else never, "Rain"))
    wait(24h * 8)
    expect open_tab("/").texts(css(".dates")) == ["Said by Fri, Mar 5, 2027 → Fri, Mar 10, 2028"]
  })
}

test "a promise with a line break and a direction control takes one plain line of the summary"
    with test_tabs {
  visit(here => {
    _ = here.promise(here.trench, "Close the\ntrench\u{202e}", 5)
    wait(24h * 25)
    lines = copy_summary(open_tab("/lanes/{here.sol}"))
    expect lines.size == 3 and lines[1] == "• Close the trench: 21 days overdue"
  })
}

// All of Unicode's line breaks and direction controls, and some text that has to come through.
table Piece      | typed: Str                         | copied: Str {
  word           | "água"                             | "água"
  joined_emoji   | "👷\u{200d}♀"                      | "👷\u{200d}♀"
  line_feed      | "\n"                               | " "
  windows_break  | "\r\n"                             | " "
  lone_return    | "\r."                              | " ."
  vertical_tab   | "\u{b}"                            | " "
  form_feed      | "\u{c}"                            | " "
  separators     | "\u{1c}\u{1d}\u{1e}"               | "   "
  next_line      | "\u{85}"                           | " "
  line_separator | "\u{2028}"                         | " "
  paragraph_end  | "\u{2029}"                         | " "
  marks          | "\u{61c}\u{200e}\u{200f}"          | ""
  embeddings     | "\u{202a}\u{202b}\u{202c}"         | ""
  overrides      | "\u{202d}\u{202e}"                 | ""
  isolates       | "\u{2066}\u{2067}\u{2068}\u{2069}" | ""
}

type Pieces = List<Piece> where it.size <= 14

fn expect_a_plain_summary(pieces: [Piece]) {
  typed = "A{pieces.map(piece => piece.typed).join("")}"
  copied = "A{pieces.map(piece => piece.copied).join("")}"
  visit(here => {
    name = LaneName.of(typed) else never
    _ = here.olga.send(Server.lanes.rename(here.sol, Edit.of("Beco do Sol", name)))
    _ = here.promise(here.trench, Commitment.of(typed) else never, 1)
    wait(48h)
    lines = copy_summary(open_tab("/lanes/{here.sol}"))
    expect lines[..lines.size - 1]
      == ["Sewer promises in {copied}: 0 kept, 0 moved, 1 overdue.", "• {copied}: 2 days overdue"]
  })
}

test "a summary has breaks as spaces and no direction controls, in a lane's name too" (
  pieces: Pieces,
) with test_tabs {
  set_time_limit(5m)
  expect_a_plain_summary(pieces)
}

test "a summary is plain with every kind of break and control at once" with test_tabs {
  expect_a_plain_summary(Piece.all)
}
