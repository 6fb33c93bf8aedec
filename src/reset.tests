import test_tabs { BrowserTab, open_tab }
import server/scenarios { anonymous, checkpoint }
import ./account
import ./helpers { joined, mailed_code, sign_in_by_form, signed_in }
import ./main { play }
import ./people
import ./residents

test "a mailed link replaces a forgotten password, and works once" with scenarios, test_tabs {
  play(() => {
    (old_session, tab, since) = (joined("ann"), open_tab("/account"), checkpoint())
    tab.click("Forgot your password?")
    tab.type("Email", "ann@example.com")
    tab.click("Send a link")
    code = mailed_code("ann", since)

    tab.visit("/reset#{code}")
    tab.type("Password", "another-password")
    tab.click("Set password")
    tab.click("Sign in with it")
    sign_in_by_form(tab, "ann", "another-password")
    expect tab.is_visible("Hello, ann")
    expect old_session.send(Server.residents.my_request()) fails e and e.kind is :signed_out
    expect anonymous().send(Server.reset.set_password(code, "a-third-password")) fails _
  })
}

fn expect_to_be_used_up(code: Str) {
  tab = open_tab("/reset?lang=en#{code}", browser: "another")
  tab.type("Password", "a-third-password")
  tab.click("Set password")
  expect tab.is_visible("This link has been used or has expired.")
  tab.click("Português")
  set_in_portuguese(tab, "a-third-password")
  expect tab.is_visible("Este link já foi usado ou venceu.")
}

fn set_in_portuguese(tab: BrowserTab, password: Str) {
  tab.type("Senha", password)
  tab.click("Definir senha")
}

test "an invitation's link works once, after a switch to Portuguese" with scenarios, test_tabs {
  play(() => {
    since = checkpoint()
    signed_in("admin").send(Server.people.invite("Zé", "ze@example.com", :resident))
    code = mailed_code("ze", since)
    tab = open_tab("/reset#{code}")
    tab.click("Português")
    set_in_portuguese(tab, "a-password")
    expect tab.is_visible("Sua senha foi definida.")
    expect_to_be_used_up(code)
    expect signed_in("ze").send(Server.account.me())?.name == "Zé"
  })
}

test "a forgotten password's link works once, after a switch there and back"
    with scenarios, test_tabs {
  play(() => {
    (_, since) = (joined("ana"), checkpoint())
    anonymous().send(Server.reset.send_link("ana@example.com"))
    code = mailed_code("ana", since)
    tab = open_tab("/reset#{code}")
    tab.click("Português")
    tab.click("English")
    tab.type("Password", "another-password")
    tab.click("Set password")
    expect tab.is_visible("Your password has been set.")
    expect_to_be_used_up(code)
    tab.click("Sign in with it")
    sign_in_by_form(tab, "ana", "another-password")
    expect tab.is_visible("Hello, ana")
  })
}
