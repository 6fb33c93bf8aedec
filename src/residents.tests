import test_tabs { BrowserTab, css, open_tab }
import server/scenarios { TestClient, becomes_true, checkpoint }
import ./helpers {
  add_lane, id_of, invited, joined, mailed_code, request_from, resident_of, signed_in,
}
import ./main { play }
import ./people

with scenarios

fn lane_name(client: TestClient) -> Text? { Text(try client.send(Server.account.me())?.lane?.name) }

test "a newcomer has no lane until an organizer lets them in, which erases their address" {
  play(() => {
    (sol, ana, admin) = (add_lane("Beco do Sol"), joined("ana"), signed_in("admin"))
    ana.send(Server.residents.ask(sol, "House 12, blue door"))
    expect lane_name(ana) is none
    expect request_from(admin, "ana").value.address == "House 12, blue door"

    admin.send(Server.residents.let_in(request_from(admin, "ana")))
    expect lane_name(ana) == "Beco do Sol"
    expect ana.send(Server.residents.my_request()) is :not_asked
    expect admin.send(Server.residents.newcomers()).is_empty()
  })
}

test "nobody but an organizer can see or decide a request" {
  play(() => {
    (sol, ana) = (add_lane("Beco do Sol"), joined("ana"))
    others = [copy ana, resident_of(sol, "bia"), invited("lia", :liaison).0]
    ana.send(Server.residents.ask(sol, "House 12"))
    request = request_from(signed_in("admin"), "ana")
    for other in others {
      expect other.send(Server.residents.newcomers()) fails e and e.kind is :forbidden
      expect other.send(Server.residents.let_in(request)) fails e and e.kind is :forbidden
      expect other.send(Server.residents.decline(request)) fails e and e.kind is :forbidden
      expect other.send(Server.residents.place(request.value.id, Edit.of("", sol))) fails e
        and e.kind is :forbidden
    }
  })
}

test "a request that has changed, or been decided, since the organizer saw it isn't approved" {
  play(() => {
    (sol, paz) = (add_lane("Beco do Sol"), add_lane("Travessa da Paz"))
    (ana, admin) = (joined("ana"), signed_in("admin"))
    ana.send(Server.residents.ask(sol, "House 12"))
    first = request_from(admin, "ana")
    ana.send(Server.residents.ask(paz, "House 12"))
    expect admin.send(Server.residents.let_in(first)) fails e and e.code == "changed_elsewhere"

    second = request_from(admin, "ana")
    admin.send(Server.residents.decline(second))
    expect admin.send(Server.residents.let_in(second)) fails e
      and e.message == "That request has already been decided."
    expect ana.send(Server.residents.my_request()) is :declined and lane_name(ana) is none
  })
}

test "a resident who asks to move stays in their old lane until that's approved" {
  play(() => {
    (sol, paz) = (add_lane("Beco do Sol"), add_lane("Travessa da Paz"))
    (ana, admin) = (resident_of(sol, "ana"), signed_in("admin"))
    ana.send(Server.residents.ask(paz, "House 3"))
    expect lane_name(ana) == "Beco do Sol"
    admin.send(Server.residents.let_in(request_from(admin, "ana")))
    expect lane_name(ana) == "Travessa da Paz"
    _ = admin.send(Server.residents.place(id_of(admin, "ana"), Edit.of(paz, "")))
    expect lane_name(ana) is none
  })
}

test "a resident who becomes staff leaves their lane, and can't be put in one" {
  play(() => {
    sol = add_lane("Beco do Sol")
    (ana, admin) = (resident_of(sol, "ana"), signed_in("admin"))
    admin.send(Server.people.set_role(id_of(admin, "ana"), :liaison))
    expect lane_name(ana) is none
    refusal = "Staff can't be residents of a lane."
    expect ana.send(Server.residents.ask(sol, "House 1")) fails e and e.message == refusal
    expect admin.send(Server.residents.place(id_of(admin, "ana"), Edit.of("", sol))) fails e
      and e.message == refusal
  })
}

fn join_by_form(tab: BrowserTab, name: Str) {
  tab.click("Create an account")
  tab.type("Email", "{name}@example.com")
  tab.type("Name", name)
  tab.type("Password", "a-password")
  since = checkpoint()
  tab.click("Join")
  tab.type("Code", mailed_code(name, since))
  tab.click("Join")
}

test "a visitor joins, is declined, asks again and is let in, all on the page" with test_tabs {
  play(() => {
    _ = add_lane("Beco do Sol")
    (tab, office) = (open_tab("/"), signed_in("admin").open_tab("/for-you", browser: "office"))
    expect office.is_visible("Nobody is waiting.")
    tab.click("Sign in")
    join_by_form(tab, "ana")
    for (house, decision) in [("Up top", "Decline ana"), ("House 12", "Let ana in")] {
      tab.type("Your lane", "Beco do Sol")
      tab.type("Which house is yours?", house)
      tab.click("Ask to join")
      expect tab.has_text(css(".alert"), "You asked to join Beco do Sol, at “{house}”.")
      expect becomes_true(
        15s,
        () => office.texts(css(".newcomers small")) == ["Beco do Sol · {house}"],
      )
      office.click(decision)
      expect becomes_true(15s, () => not tab.is_visible("Change my request"))
    }

    expect tab.is_visible("Resident of Beco do Sol") and not tab.is_visible("Where do you live?")
  })
}
