import calls { Edit, ExportCall }
import tasks
import server/scenarios { TestClient, anonymous, checkpoint, start, wait }
import ./agenda
import ./cards { Week }
import ./helpers { accept_invitation, id_of, invited, joined, march, public_page, signed_in }
import ./neighborhood { visit }
import ./people
import ./progress { Stage }
import ./residents

with scenarios

test "a promise is made, moved, reported, and kept once two residents confirm it" {
  visit(here => {
    here.promise_friday()
    here.lia.send(Server.promises.move_date(here.seen(), march(12), "It rained."))
    here.report()
    here.confirm(here.ana)
    expect here.record().stage is :reported
    here.confirm(here.bia)
    record = here.record()
    expect record.stage is :kept and record.first_date == march(5) and record.moves == [march(12)]
  })
}

// Why the server refused, or none if it didn't.
fn refusal(client: TestClient, call: ExportCall<()>) -> Text? {
  client.send(call) catch error { return error.message }
  none
}

fn call_for(action: Action, seen: Seen<Version>) -> ExportCall<()> {
  match action {
    :move => Server.promises.move_date(seen, march(30), "It rained.")
    :report => Server.promises.report_done(seen, "")
    :confirm => Server.promises.confirm(seen)
    :dispute => Server.promises.dispute(seen, "It's still open.")
  }
}

// ## Who may

test "each person is offered, and allowed, just what's theirs to do at each stage" {
  visit(here => {
    (stage, action) =
      (each(Stage.open, Stage.reported, Stage.disputed, Stage.kept), each(Action.all))
    here.promise_friday()
    if stage is not :open { here.report() }
    if stage is :disputed { here.bia.send(call_for(:dispute, here.seen())) }
    if stage is :kept {
      here.confirm(here.bia)
      here.confirm(here.caio)
    }

    (for_lia, for_ana): (List<Action>, List<Action>) = match stage {
      :open => ([:move, :report], [])
      :disputed => ([:move, :report], [:dispute])
      :reported | :kept => ([], [:confirm, :dispute])
    }

    people: List<(TestClient, List<Action>)> = [
      (copy here.olga, []),
      (copy here.davi, []),
      (copy here.lia, for_lia),
      (copy here.ana, for_ana),
    ]
    for (person, expected) in people {
      expect person.send(Server.threads.one(here.trench)).promises[0].actions == expected
    }

    // Whoever should succeed goes last, so that the others try it at this stage too.
    for (person, expected) in people.sorted_by(it => it.1.has(action)) {
      expect (refusal(person, call_for(action, here.seen())) is none) == expected.has(action)
    }
  })
}

test "only a liaison can make a promise" {
  visit(here => {
    making = Server.promises.make(here.trench, "Soon.", "Close it", march(5))
    for other in [copy here.ana, copy here.olga] {
      expect other.send(making) fails e and e.message == "Only a project liaison can do that."
    }
  })
}

test "a visitor, or a newcomer who only says that they live there, can't answer" {
  visit(here => {
    here.promise_friday()
    here.report()
    newcomer = joined("Rui")
    newcomer.send(Server.residents.ask(here.sol, "House 9"))
    for action in Action.all {
      expect newcomer.send(call_for(action, here.seen())) fails e and e.kind is :forbidden
      expect anonymous().send(call_for(action, here.seen())) fails e and e.kind is :signed_out
    }
  })
}

test "someone who may not vote or answer is refused in the words for what they tried" {
  visit(here => {
    for outsider in [copy here.davi, copy here.lia] {
      expect refusal(outsider, here.saying())
        == "Only residents of that lane who have never been staff can close or reopen a thread."
    }

    here.promise_friday()
    here.report()
    expect refusal(here.ana, here.saying()) == "This thread already has a promise."
    expect refusal(here.davi, call_for(:confirm, here.seen()))
      == "Only residents of that lane can confirm or dispute this."
    expect refusal(here.olga, call_for(:confirm, here.seen()))
      == "Nobody who is or has been staff can confirm or dispute a promise."
  })
}

test "a liaison who steps down and moves into the lane still can't confirm" {
  visit(here => {
    here.promise_friday()
    here.report()
    here.step_down("Lia")
    expect refusal(here.lia, call_for(:confirm, here.seen()))
      == "Nobody who is or has been staff can confirm or dispute a promise."
  })
}

test "nor can the first organizer, once another has demoted them" {
  visit(here => {
    here.promise_friday()
    here.report()
    first = signed_in("admin")
    here.step_down("admin")
    expect refusal(first, call_for(:confirm, here.seen()))
      == "Nobody who is or has been staff can confirm or dispute a promise."
  })
}

test "nor can someone who was staff and did nothing, however they came by the role" {
  visit(here => {
    here.promise_friday()
    here.report()
    _ = (joined("Rui"), invited("Leo", :liaison))
    here.olga.send(Server.people.set_role(id_of(here.olga, "Rui"), :organizer))
    start(["ADMIN_EMAIL=otto@example.com"])

    for name in ["Rui", "Leo", "Otto"] {
      here.step_down(name)
      for action in [Action.confirm, Action.dispute] {
        expect refusal(signed_in(name), call_for(action, here.seen()))
          == "Nobody who is or has been staff can confirm or dispute a promise."
      }
    }
  })
}

// ## Where the rules stop

test "an overdue promise stays so when its posts are removed, or its people moved, hired or disabled" {
  visit(here => {
    here.promise_friday()
    wait(24h * 7)
    here.lia.send(call_for(:move, here.seen()))
    here.report()
    here.confirm(here.bia)
    shown = public_page(here.sol)
    expect shown.tally.overdue == 1 and shown.promises[0].days_late == 3

    for post in here.olga.send(Server.threads.one(here.trench)).posts {
      here.olga.send(Server.threads.remove_post(here.trench, post.id))
    }

    here.move_house("Ana")
    here.olga.send(Server.people.set_role(id_of(here.olga, "Bia"), :liaison))
    for name in ["Caio", "Lia"] {
      here.olga.send(Server.people.set_disabled(id_of(here.olga, name), true))
    }

    expect public_page(here.sol) == shown
  })
}

// This is the limit that NOTES.md and README.md describe. If it's ever closed, change them too.
test "an organizer who invents two residents can get a reported promise kept, in their names" {
  visit(here => {
    here.promise_friday()
    wait(24h * 7)
    here.report()
    expect here.record().is_overdue
    for name in ["Fulano", "Sicrano"] {
      (invented, id) = invited(name)
      _ = here.olga.send(Server.residents.place(id, Edit.of("", here.sol)))
      here.confirm(invented)
    }

    card = copy here.thread().promises[0]
    expect card.record.stage is :kept and not card.record.is_overdue and card.record.days_late == 3
    expect card.authors == ["Lia", "Fulano", "Sicrano"]

    here.ana.send(call_for(:dispute, here.seen()))
    expect here.record().is_overdue
  })
}

// So is this. The real Bia is left to notice that she never confirmed it.
test "invented residents can have real ones' names, which the lane is shown during its week" {
  visit(here => {
    here.promise_friday()
    here.report()
    for (mailbox, name) in [("fulano", "Bia"), ("sicrano", "Caio")] {
      since = checkpoint()
      here.olga.send(Server.people.invite(name, "{mailbox}@example.com", :resident, here.sol))
      here.confirm(accept_invitation(mailbox, since))
    }

    expect here.thread().promises[0].authors == ["Lia", "Bia", "Caio"]
    :resident([], [card], []) = here.bia.send(Server.agenda.mine()).agenda else panic("not shown")
    expect card.week == Week { last_day: march(8), kept_by: ("Bia", "Caio") }
  })
}

// ## The day that it was done

test "a confirmation gives a day from its report's through today, or saves nothing" {
  visit(here => {
    here.promise_friday()
    here.report()
    wait(24h * 25)
    before = here.record()
    for (day, message) in [
      (Date.of(2027, 2, 28), "That's before the project reported it done."),
      (Date.of(2027, 3, 27), "That day hasn't come yet."),
      (Date.of(9999, 12, 31), "That day hasn't come yet."),
      (none, "Say by which day the work was finished."),
    ] {
      expect refusal(here.ana, Server.promises.confirm(here.seen(), day)) == message
    }

    expect here.record() == before and before.days_late == 21
    here.confirm_by(here.ana, 1)
    expect refusal(here.ana, Server.promises.confirm(here.seen(), march(2)))
      == "You've already confirmed this. It takes two different residents."
    here.confirm_by(here.bia, 26)
    expect here.record().stage is :kept and here.record().days_late == 21
  })
}

test "a third confirmation can't change the result" {
  visit(here => {
    here.promise_friday()
    here.report()
    wait(24h * 25)
    here.confirm_by(here.ana, 5)
    here.confirm_by(here.bia, 5)
    here.confirm_by(here.caio, 26)
    expect here.record().finished_on == march(5) and here.record().days_late == 0
  })
}

// ## Mistakes and dates

test "one resident can't confirm twice, or dispute twice" {
  visit(here => {
    here.promise_friday()
    here.report()
    here.confirm(here.ana)
    expect refusal(here.ana, call_for(:confirm, here.seen()))
      == "You've already confirmed this. It takes two different residents."
    here.ana.send(call_for(:dispute, here.seen()))
    expect refusal(here.ana, call_for(:dispute, here.seen())) == "You've already disputed this."
  })
}

test "a move needs a reason, and a new date from today to two years ahead" {
  visit(here => {
    here.promise_friday()
    wait(68h)  // It's two in the morning of March 4 in Brazil.
    for (date, message) in [
      (march(3), "That day has already passed."),
      (march(5), "That's already the promised date."),
      (march(4).plus_days(731) else never, "That's more than two years away. Check the year."),
      (Date.of(2207, 3, 5) else never, "That's more than two years away. Check the year."),
    ] {
      expect refusal(here.lia, Server.promises.move_date(here.seen(), date, "Rain")) == message
    }

    unexplained = `{"seen":{"id":"ID","revision":0},"date":"2027-03-04","reason":"WHY"}`.replace(
      "ID",
      here.record().version.id,
    )
    expect here.lia.post("/_calls/promises/move_date", unexplained.replace("WHY", " "))
      .contains("Give a reason")
    expect here.lia.post("/_calls/promises/move_date", unexplained).status() == 200
    expect here.lia.send(Server.promises.make(here.trench, "Soon.", "Close it", march(3))) fails e
      and e.message == "That day has already passed."
  })
}

test "a reason or a promise that would show as nothing is refused" {
  visit(here => {
    here.promise_friday()
    for unseen in ["\u{200b}", "\u{200e}", "\u{ad}", "\u{3164}", "\u{2800} \u{2060}"] {
      moving = Server.promises.move_date(here.seen(), march(12), Reason.of(unseen) else never)
      expect refusal(here.lia, moving) == "Write something that can be seen."
    }

    expect here.lia.send(Server.promises.make(here.trench, "Soon.", "\u{200e}", march(5))) fails e
      and e.message == "Write something that can be seen."
    expect here.record().moves.is_empty()
  })
}

test "Friday lasts until midnight in Brazil, and moving the date doesn't stop it from passing" {
  visit(here => {
    here.promise_friday()
    here.lia.send(call_for(:move, here.seen()))
    wait(113h + 50m)
    expect not here.record().is_overdue
    wait(20m)
    expect here.record().is_overdue and here.record().days_late == 1
  })
}

test "a kept promise can be disputed for seven days from its second confirmation" {
  visit(here => {
    here.promise_friday()
    here.report()
    here.confirm(here.ana)
    wait(48h)
    here.confirm(here.bia)
    days = each(7, 8)
    wait(24h * days)
    expect (refusal(here.caio, call_for(:dispute, here.seen())) is none) == (days == 7)
    expect here.record().stage == if days == 7 { Stage.disputed } else { Stage.kept }
  })
}

// ## Between people

test "a confirmation of one report isn't counted for a later one" {
  visit(here => {
    here.promise_friday()
    here.report()
    first_report = here.seen()
    here.confirm(here.caio)
    here.bia.send(call_for(:dispute, first_report))
    here.report()
    expect here.ana.send(call_for(:confirm, first_report)) fails e and e.code == "changed_elsewhere"
    expect here.record().confirmations == 0
  })
}

test "neighbors who answer at once all count, and one who presses twice counts once" {
  visit(here => {
    here.promise_friday()
    here.report()
    (confirming, senders) =
      (call_for(:confirm, here.seen()), [copy here.ana, copy here.ana, copy here.bia])
    simulate(only: [], () => {
      replies = tasks.map_index(senders.size, i => senders[i].post_call(confirming))
      expect replies.count(reply => reply.status() == 200) == 2
      expect here.record().stage is :kept and here.record().confirmations == 2
    })
  })
}

test "a dispute that races two confirmations always wins" {
  visit(here => {
    here.promise_friday()
    here.report()
    (seen, senders) = (here.seen(), [copy here.ana, copy here.bia, copy here.caio])
    simulate(only: [], () => {
      _ = tasks.map_index(
        3,
        i => senders[i].post_call(call_for(if i == 2 { :dispute } else { :confirm }, seen)),
      )
      expect here.record().stage is :disputed
    })
  })
}

test "of two liaisons who move a date at once, only one does" {
  visit(here => {
    here.promise_friday()
    (seen, liaisons) = (here.seen(), [copy here.lia, invited("Leo", :liaison).0])
    simulate(only: [], () => {
      _ = tasks.map_index(
        2,
        i => liaisons[i].post_call(Server.promises.move_date(seen, march(10 + i), "Rain")),
      )
      expect here.record().moves.size == 1
    })
  })
}

test "a confirmation is saved once, even if the server crashes or its disk fails" {
  visit(here => {
    here.promise_friday()
    here.report()
    (same_call, confirming) =
      (here.ana.with_header("idempotency-key", "k1"), call_for(:confirm, here.seen()))
    _ = simulate(() => same_call.post_call(confirming))
    same_call.send(confirming)
    expect here.record().stage is :reported and here.record().confirmations == 1
  })
}
