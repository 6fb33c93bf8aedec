import test_tabs { BrowserTab, css, in_row, open_tab }
import server/scenarios { Checkpoint, checkpoint }
import ./helpers {
  accept_invitation, add_lane, id_of, invited, mailed_code, sign_in_by_form, signed_in,
}
import ./main { play }
import ./neighborhood { visit }
import ./people
import ./threads

test "an organizer invites another, demotes them, and disables them" with scenarios, test_tabs {
  play(() => {
    (office, since) = (signed_in("admin").open_tab("/account"), checkpoint())
    office.click("People")
    office.click("Invite someone")
    office.type("Their name", "ann")
    office.type("Their email", "ann@example.com")
    office.type("Their role", "Organizer")
    office.click("Invite")

    ann = accept_invitation("ann", since)
    expect ann.send(Server.people.list()).size == 2
    office.click("Manage ann@example.com")
    office.click(css(".segmented button", text: "Resident"))
    office.click("Change the role")
    expect ann.send(Server.people.list()) fails e and e.kind is :forbidden
    office.click("Disable the account")
    expect ann.send(Server.people.list()) fails e and e.kind is :signed_out
  })
}

test "a liaison can't list, invite, promote or disable anyone" with scenarios {
  play(() => {
    ((liaison, _), (_, ana_id)) = (invited("lia", :liaison), invited("ana"))
    expect liaison.send(Server.people.list()) fails e and e.kind is :forbidden
    for call in [
      Server.people.invite("cy", "cy@example.com", :resident),
      Server.people.set_role(ana_id, :liaison),
      Server.people.set_disabled(ana_id, true),
    ] {
      expect liaison.send(call) fails e and e.message == "Only an organizer can do that."
    }
  })
}

test "an organizer can disable another, even the first, but not themselves" with scenarios {
  play(() => {
    ((ann, ann_id), first) = (invited("ann", :organizer), signed_in("admin"))
    ann.send(Server.people.set_disabled(id_of(ann, "admin"), true))
    expect first.send(Server.people.list()) fails e and e.kind is :signed_out
    expect ann.send(Server.people.set_disabled(ann_id, true)) fails e and e.kind is :forbidden
  })
}

test "a disabled resident who is enabled again has their lane, and can confirm"
    with scenarios, test_tabs {
  visit(here => {
    here.promise_friday()
    here.report()
    (office, phone) = (here.olga.open_tab("/people"), open_tab("/for-you", browser: "caio"))
    (lanes, beco_do_sol) = (here.olga.open_tab("/organize/lanes"), css("main li:first-child small"))
    office.click("Manage Caio@example.com")
    office.click("Disable the account")
    lanes.reload()
    expect lanes.texts(beco_do_sol) == ["2 residents"]
    sign_in_by_form(phone, "Caio", "a-password")
    expect phone.is_visible("That account has been disabled.")

    office.click("Enable the account")
    lanes.reload()
    expect lanes.texts(beco_do_sol) == ["3 residents"]
    sign_in_by_form(phone, "Caio", "a-password")
    expect phone.is_visible("Resident of Beco do Sol")
    phone.click("Yes, it's done")
    phone.click("I've seen it")
    expect phone.is_visible("Reported done, 1 of 2 confirmed")
  })
}

test "an organizer invites a resident into a lane, corrects it, and withdraws the invitation"
    with scenarios, test_tabs {
  play(() => {
    _ = (add_lane("Beco do Sol"), add_lane("Travessa da Paz"))
    office = signed_in("admin").open_tab("/people")
    office.click("Invite someone")
    office.type("Their name", "Zélia")
    office.type("Their email", "zelia@example.com")
    office.type("Their lane", "Beco do Sol")
    office.click("Invite")
    last_row = css("tbody tr:last-of-type td")
    expect office.texts(last_row)
      == ["Zélia", "zelia@example.com", "Resident of Beco do Sol", "Invited", "Manage"]

    office.click("Manage zelia@example.com")
    office.type("Their lane", "Travessa da Paz")
    office.click("Save the lane")
    expect office.is_visible("zelia@example.com · Resident of Travessa da Paz")
    office.click("Withdraw the invitation")
    expect office.texts(last_row)[0] == "Associação de Moradores"
  })
}

// Returns the moment before the mail was sent.
fn invite_by_form(office: BrowserTab, name: Str, lane: Str) -> Checkpoint {
  office.click("Invite someone")
  office.type("Their name", name)
  office.type("Their email", "{name.lower_ascii()}@example.com")
  office.type("Their lane", lane)
  since = checkpoint()
  office.click("Invite")
  since
}

fn listed_as(office: BrowserTab, name: Str) -> Text {
  copy office.texts(in_row("{name.lower_ascii()}@example.com", css("td")))[2]
}

test "someone who is invited to a lane, and then with no lane, is a newcomer"
    with scenarios, test_tabs {
  visit(here => {
    here.promise_friday()
    here.report()
    office = here.olga.open_tab("/people")
    _ = mailed_code("Ze", invite_by_form(office, "Ze", "Beco do Sol"))
    expect listed_as(office, "Ze") == "Resident of Beco do Sol"
    since = invite_by_form(office, "Ze", "No lane yet")
    expect listed_as(office, "Ze") == "Newcomer"

    ze = accept_invitation("Ze", since)
    expect ze.send(Server.threads.one(here.trench)) fails e and e.kind is :forbidden
    expect here.confirm(ze) fails e and e.kind is :forbidden
    here.confirm(here.ana)
    expect here.ana.open_tab("/threads/{here.trench}").has_text(css(".promise"), "1 of 2")
  })
}

test "a second invitation can give another lane, but one to an account in use changes nothing"
    with scenarios, test_tabs {
  visit(here => {
    office = here.olga.open_tab("/people")
    _ = mailed_code("Rui", invite_by_form(office, "Rui", "Beco do Sol"))
    rui = accept_invitation("Rui", invite_by_form(office, "Rui", "Travessa da Paz"))
    expect rui.send(Server.account.me())?.lane?.id == here.paz

    expect here.olga.send(Server.people.invite("Davi", "davi@example.com", :resident)) fails e
      and e.code == "taken"
    expect here.davi.send(Server.account.me())?.lane?.id == here.paz
  })
}
