import tasks
import test_tabs { css, open_tab }
import server/scenarios { anonymous, becomes_true, kill, start, wait }
import ./helpers { copy_summary, invited, joined, march, public_page }
import ./neighborhood { Neighborhood, visit }
import ./promises

with scenarios, test_tabs

const naming = "Dona Maria at no. 14 wouldn't let us in"

fn Neighborhood.id(self) -> Text { copy @record().version.id }

// Line 1 of the story then names a resident.
fn Neighborhood.name_maria(self) {
  @promise_friday()
  wait(48h)
  @lia.send(Server.promises.move_date(@seen(), march(12), naming))
}

test "a hidden reason leaves an open page, stays for members, and comes back when it's shown" {
  visit(here => {
    here.name_maria()
    visitor = open_tab("/lanes/{here.sol}")
    expect visitor.is_visible(naming)
    here.olga.send(Server.hiding.hide(here.id(), 1))
    expect becomes_true(15s, () => visitor.is_visible("Hidden by an organizer"))
    expect visitor.texts(css(".promise :is(h3, .dates, .warning)"))
      == ["Close the trench", "Said by Fri, Mar 5, 2027 → Fri, Mar 12, 2027", "Moved once"]
    expect not visitor.screen().contains("Maria") and not visitor.received_text().contains("Olga")

    ana = here.ana.open_tab("/threads/{here.trench}", browser: "ana")
    expect ana.texts(css("q, .hidden-mark")) == [naming, "Hidden from the public by Olga"]
    here.olga.send(Server.hiding.show(here.id(), 1))
    expect becomes_true(
      15s,
      () => visitor.is_visible(naming) and ana.count(css(".hidden-mark")) == 0,
    )
  })
}

test "no visitor or newcomer is sent hidden words, even after a restart" {
  visit(here => {
    here.name_maria()
    wait(24h * 7)
    here.olga.send(Server.hiding.hide(here.id(), 1))
    if each(false, true) {
      kill()
      start([])
    }

    tab = (if each(false, true) { joined("Rui") } else { anonymous() }).open_tab("/")
    for path in ["/lanes/{here.sol}", "/threads/{here.trench}", "/for-you", "/forum"] {
      tab.visit(path)
    }

    expect tab.received_text().contains("Close the trench")
      and not tab.received_text().contains("Maria")
  })
}

test "only an organizer hides words or shows them" {
  visit(here => {
    here.name_maria()
    others = [copy here.lia, copy here.ana, joined("Rui")]
    for call in [Server.hiding.hide(here.id(), 1), Server.hiding.show(here.id(), 1)] {
      before = here.record()
      for other in others { expect other.send(call) fails e and e.kind is :forbidden }
      expect anonymous().send(call) fails e and e.kind is :signed_out
      expect here.record() == before
      here.olga.send(call)
      expect here.record() != before
    }
  })
}

test "there's nothing to hide in an answer, an empty note or a step that's yet to come" {
  visit(here => {
    here.promise_friday()
    here.lia.send(Server.promises.report_done(here.seen(), ""))
    here.confirm(here.ana)
    for line in [Int.min_value(), -1, 1, 2, 3, Int.max_value()] {
      expect here.olga.send(Server.hiding.hide(here.id(), line)) fails e and e.kind is :invalid
    }

    expect here.olga.send(Server.hiding.hide("nothing", 0)) fails e and e.kind is :not_found
  })
}

test "a promise whose words are hidden is as overdue as ever, and a member's summary hides them" {
  visit(here => {
    here.promise_friday()
    here.olga.send(Server.hiding.hide(here.id(), 0))
    wait(24h * 25)
    tab = here.ana.open_tab("/")
    expect tab.texts(css(".promise :is(h3, .badge)"))
      == ["Hidden by an organizer", "21 days overdue"]
    tab.visit("/lanes/{here.sol}")
    expect copy_summary(tab)[..2] == [
      "Sewer promises in Beco do Sol: 0 kept, 0 moved, 1 overdue.",
      "• Hidden by an organizer: 21 days overdue",
    ]
    expect not tab.screen().contains("Close the trench")

    tab.visit("/for-you")
    expect tab.texts(css("h3, .hidden-mark"))
      == ["Close the trench", "Hidden from the public by Olga"]
    tab.visit("/threads/{here.trench}")
    expect tab.texts(css("h3, .attachment, .hidden-mark")) == [
      "Close the trench",
      "Hidden from the public by Olga",
      "Promised by Fri, Mar 5, 2027: Close the trench",
      "Hidden from the public by Olga",
    ]
  })
}

test "at any stage, hiding changes only those words, and showing them undoes it" {
  visit(here => {
    here.name_maria()
    _ = here.lia.send(Server.promises.make(here.trench, "And then.", "Sweep up", march(9)))
    (answers, line) = (each(0..=4), each(0..=2))
    here.report()
    if answers == 1 {
      here.caio.send(Server.promises.dispute(here.seen(), "It's open."))
    }

    if answers >= 2 { here.confirm(here.ana) }
    if answers >= 3 { here.confirm(here.bia) }
    wait(if answers == 4 { 24h * 9 } else { 24h * 4 })

    (id, before) = (here.id(), public_page(here.sol))
    var expected = copy before
    for edit record in expected.promises {
      if record.version.id != id { continue }
      match line {
        0 => record.what = :hidden
        1 => record.events[0].act = :moved(march(12), :hidden)
        else => record.events[1].act = :reported(:hidden)
      }
    }

    here.olga.send(Server.hiding.hide(id, line))
    expect public_page(here.sol) == expected
    here.olga.send(Server.hiding.show(id, line))
    expect public_page(here.sol) == before
  })
}

test "a move, a report or an answer that's being typed goes at the first press after a hiding" {
  visit(here => {
    here.promise_friday()
    action = each(access.Action.all)
    if action is :confirm | :dispute { here.report() }
    wait(24h)
    person = if action is :move | :report { here.lia } else { here.ana }
    tab = person.open_tab("/for-you")
    submit: Str = match action {
      :move => {
        tab.click("Move the date")
        tab.click("Fri, Mar 12")
        tab.type("Why is it moving?", "It rained.")
        "Move it"
      }
      :report => {
        tab.click("Report it done")
        "Ask the lane to check"
      }
      :confirm => {
        tab.click("Yes, it's done")
        tab.click("By Monday, March 1, 2027")
        "I've seen it"
      }
      :dispute => {
        tab.click("No, it isn't")
        tab.type("What's still wrong?", "It's open.")
        "Send the dispute"
      }
    }

    steps = here.record().events.size
    here.olga.send(Server.hiding.hide(here.id(), 0))
    expect becomes_true(15s, () => tab.count(css("dialog .hidden-mark")) == 1)
    expect tab.has_text(css("dialog"), "Close the trench")
    tab.click(submit)
    expect here.record().events.size == steps + 1
  })
}

test "two organizers who hide at once, while a liaison reports, all succeed" {
  visit(here => {
    here.name_maria()
    senders = [copy here.olga, invited("Otto", :organizer).0, copy here.lia]
    (hiding, reporting) =
      (Server.hiding.hide(here.id(), 1), Server.promises.report_done(here.seen(), "Paved."))
    simulate(only: [], () => {
      replies =
        tasks.map_index(3, i => senders[i].post_call(if i < 2 { hiding } else { reporting }))
      expect replies.all(reply => reply.status() == 200)
      expect here.record().events.map(event => event.act)
        == [:moved(march(12), :hidden), :reported(:shown("Paved."))]
    })
  })
}

test "an organizer hides and shows each part by itself from the thread, and is asked before showing" {
  visit(here => {
    here.name_maria()
    here.report()
    here.confirm(here.ana)
    parts: List<Text> = ["Close the trench", naming, "Paved."]
    chosen = parts[each(0..3)]
    tab = here.olga.open_tab("/threads/{here.trench}")
    expect tab.count(css(".hide-button")) == 3
    tab.click("Hide from the public: {chosen}")

    // Even the organizer's own board leaves them out.
    lane = here.olga.open_tab("/lanes/{here.sol}")
    tab.click("Show to the public: {chosen}")
    wait(10s)
    expect lane.texts(css(".promise :is(h3, q, .withheld)"))
      == parts.map(part => Text(if part == chosen { "Hidden by an organizer" } else { part }))
    tab.click("Show them")
    expect becomes_true(15s, () => lane.texts(css(".promise :is(h3, q, .withheld)")) == parts)

    for (other, browser) in [(copy here.lia, "lia"), (copy here.ana, "ana")] {
      expect other.open_tab("/threads/{here.trench}", browser: browser).count(css(".hide-button"))
        == 0
    }
  })
}

test "each line of a story has its own author, and its own mark from whoever hid it first" {
  visit(here => {
    leo = invited("Leo", :liaison).0
    (otto, rita) = (invited("Otto", :organizer).0, invited("Rita", :organizer).0)
    here.promise_friday()
    leo.send(Server.promises.move_date(here.seen(), march(12), "It rained."))
    here.report()
    here.bia.send(Server.promises.dispute(here.seen(), "It's still open."))
    leo.send(Server.promises.report_done(here.seen(), "Paved again."))
    otto.send(Server.hiding.hide(here.id(), 1))
    for line in [1, 4] { rita.send(Server.hiding.hide(here.id(), line)) }

    story = css(".story li > :not(time)")
    expect here.open_thread(here.davi, "davi").texts(story) == [
      "Lia promised it by Friday, March 5, 2027.",
      "Leo moved it to Friday, March 12, 2027.",
      "It rained.",
      "Hidden from the public by Otto",
      "Lia reported it done.",
      "Paved.",
      "Bia disputed it.",
      "Leo reported it done.",
      "Paved again.",
      "Hidden from the public by Rita",
    ]

    visitor = open_tab("/lanes/{here.sol}", browser: "visitor")
    expect visitor.texts(story) == [
      "The project promised it by Friday, March 5, 2027.",
      "The project moved it to Friday, March 12, 2027.",
      "Hidden by an organizer",
      "The project reported it done.",
      "Paved.",
      "A resident disputed it.",
      "The project reported it done.",
      "Hidden by an organizer",
    ]
    for secret in ["Lia", "Leo", "Bia", "Otto", "Rita", "It rained", "Paved again"] {
      expect not visitor.received_text().contains(secret)
    }
  })
}
