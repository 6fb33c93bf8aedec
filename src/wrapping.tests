// Long words have to wrap, since most people read this on a phone.
import test_tabs { BrowserTab, css, open_tab }
import server/scenarios { TestClient, checkpoint, wait }
import ./account { UserName }
import ./helpers {
  accept_invitation, add_lane, after_updates, changing, march, reopening, saying, signed_in,
}
import ./hiding
import ./lanes { LaneName }
import ./main { play }
import ./people
import ./progress { Stage }
import ./promises { Commitment, Note, Reason }
import ./residents { Address }
import ./roles { Role }
import ./threads { Message, Title }

with scenarios, test_tabs

test "a lane of 60 W's shows whole on a phone, on the board and on its own page" {
  play(() => {
    id = add_lane(LaneName.of("W".repeat(60)) else never)
    (path, heading) = each(("/", "td a"), ("/lanes/ID", "h1"))
    tab = open_tab(path.replace("ID", id))
    tab.resize(390, 800)
    name = tab.bounding_box(css(heading))
    expect tab.texts(css(heading)) == ["W".repeat(60)] and name.x + name.width <= 390.0
    expect not tab.overflows_horizontally(css("html, .lane-table, td, {heading}"))
  })
}

fn word(size: Size) -> Text { "W".repeat(size) }

// Their email address is `letter`, 60 times over.
fn long_named(letter: Str, role: Role, lane_id: Text? = none) -> TestClient {
  (mailbox, name, since) = (letter.repeat(60), UserName.of(word(100)) else never, checkpoint())
  signed_in("admin").send(Server.people.invite(name, "{mailbox}@example.com", role, lane_id))
  accept_invitation(mailbox, since)
}

// Returns a thread with a promise at each stage after a report, whose reasons are hidden. It was
// closed and reopened first, and another thread is left waiting.
fn long_thread(
  resident: TestClient,
  neighbor: TestClient,
  liaison: TestClient,
  organizer: TestClient,
) -> Text {
  text = Message.of(word(200)) else never
  thread = resident.send(Server.threads.start(:trench, Title.of(word(120)) else never, text))
  resident.send(saying(thread))
  neighbor.send(reopening(thread))
  _ = resident.send(Server.threads.start(:leak, Title.of(word(120)) else never, text))
  (what, reason) = (Commitment.of(word(160)) else never, Reason.of(word(200)) else never)
  for stage in [Stage.disputed, Stage.reported, Stage.kept] {
    id = liaison.send(Server.promises.make(thread, text, what, march(1)))
    seen = List.filled_by(3, revision => after_updates(id, revision))
    liaison.send(Server.promises.move_date(seen[0], march(12), reason))
    liaison.send(Server.promises.report_done(seen[1], Note.of(word(200)) else never))
    organizer.send(Server.hiding.hide(id, 1))
    if stage is :disputed { resident.send(Server.promises.dispute(seen[2], text)) }
    if stage is :kept {
      organizer.send(Server.hiding.hide(id, 0))
      resident.send(Server.promises.confirm(seen[2]))
      neighbor.send(Server.promises.confirm(seen[2]))
    }
  }

  wait(24h)
  thread
}

// Nothing that holds text may spill out, be cut off or have to be scrolled to. A data table always
// reaches a little into the page's margin, so it's measured by its own box.
fn expect_to_fit(tab: BrowserTab) {
  holders = [
    "html", "main", "article", "dialog", "[popover]", "form", "hgroup", "h1, h2, h3", "p, q",
    "li", "li > div", "small", "div:has(> table)", "td",
  ]
  for width in [390, 1280] {
    tab.resize(width, 800)
    too_wide = holders.filter(
      holder => tab.is_visible(css(holder)) and tab.overflows_horizontally(css(holder))
    )
    expect (tab.address(), width, too_wide.join(", ")) == (tab.address(), width, "")
  }
}

test "every screen and dialog fits, when all that anyone has typed is one long word" {
  set_time_limit(5m)
  play(() => {
    lane = add_lane(LaneName.of(word(60)) else never)
    (resident, newcomer) = (long_named("m", :resident, lane_id: lane), long_named("n", :resident))
    (liaison, organizer) = (long_named("w", :liaison), long_named("o", :organizer))
    thread = long_thread(resident, long_named("v", :resident, lane_id: lane), liaison, organizer)

    // Its promises and its say are then marked with the lane that it has left.
    organizer.send(changing(thread, lane, add_lane(LaneName.of("M".repeat(60)) else never)))
    for asker in [copy resident, copy newcomer] {
      asker.send(Server.residents.ask(lane, Address.of(word(200)) else never))
    }

    // Each has a person, their screen, and any button that shows more.
    screens: List<(TestClient, Text, Text?)> = [
      (copy newcomer, "/", none),
      (copy newcomer, "/for-you", none),
      (copy resident, "/lanes/{lane}", none),
      (copy resident, "/forum", none),
      (copy resident, "/forum/new", none),
      (copy resident, "/account", none),
      (copy resident, "/for-you", "Yes, it's done"),
      (copy resident, "/threads/{thread}", "No, it isn't"),
      (copy liaison, "/for-you", "Report it done"),
      (copy liaison, "/threads/{thread}", "Move the date"),
      (copy organizer, "/threads/{thread}", "Change lane"),
      (copy organizer, "/for-you", css(".newcomers li:first-child button:last-child")),
      (copy organizer, "/organize/lanes", "Rename {word(60)}"),
      (copy organizer, "/people", "Invite someone"),
      (copy organizer, "/people", "Filter by Role"),
      (copy organizer, "/people", "Manage {"m".repeat(60)}@example.com"),
    ]
    (person, path, button) = screens[each(0..screens.size)]
    tab = person.open_tab(path)
    expect_to_fit(tab)
    if button is some(target) {
      tab.click(target)
      expect_to_fit(tab)
    }
  })
}
