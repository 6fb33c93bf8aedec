// Plays README.md's example, a paragraph for each of its steps.
import test_tabs { BrowserTab, css, open_tab }
import server/scenarios { checkpoint }
import ./helpers { mailed_code, sign_in_by_form }
import ./main { play }

with scenarios, test_tabs

// Returns the link that's mailed to them.
fn invite(tab: BrowserTab, name: Str, field: Str, choice: Str) -> Text {
  tab.click("Invite someone")
  tab.type("Their name", name)
  tab.type("Their email", "{name.lower_ascii()}@example.com")
  tab.type(field, choice)
  since = checkpoint()
  tab.click("Invite")
  "/reset#{mailed_code(name, since)}"
}

fn use_link(tab: BrowserTab, link: Str, name: Str) {
  tab.visit(link)
  tab.type("Password", "said-by-friday")
  tab.click("Set password")
  tab.click("Sign in with it")
  sign_in_by_form(tab, name, "said-by-friday")
}

fn sign_out(tab: BrowserTab) {
  tab.click("Your account")
  tab.click("Sign out")
}

test "README.md's example goes from an empty server to a kept promise on the public board" {
  play(() => {
    tab = open_tab("/?lang=en")
    tab.click("Sign in")
    sign_in_by_form(tab, "admin", "a-password")
    tab.click("Add the lanes")
    tab.type("Name of the lane", "Beco do Sol")
    tab.click("Add lane")

    tab.click("People")
    for_ana = invite(tab, "Ana", "Their lane", "Beco do Sol")
    for_bia = invite(tab, "Bia", "Their lane", "Beco do Sol")
    for_lia = invite(tab, "Lia", "Their role", "Project liaison")

    use_link(tab, for_ana, "ana")
    tab.click("Report a problem")
    tab.click("Open trench")
    tab.type("In a few words", "Trench by the bakery")
    tab.type("Where is it, and since when?", "It's been open for weeks.")
    tab.click("Post")

    use_link(tab, for_lia, "lia")
    tab.click("Trench by the bakery")
    tab.type("Your reply", "We're on it.")
    tab.click("Attach a promise")
    tab.type("What will be done?", "Close the trench")
    tab.click("Fri, Mar 5")
    tab.click("Reply and promise")
    tab.click("Promise it")

    tab.click("Report it done")
    tab.click("Ask the lane to check")
    expect tab.count(css(".promise button")) == 0

    use_link(tab, for_bia, "bia")
    tab.click("Yes, it's done")
    tab.click("I've seen it")
    expect tab.has_text(css(".promise"), "1 of 2 confirmed")

    sign_out(tab)
    tab.click("Sign in")
    sign_in_by_form(tab, "ana", "said-by-friday")
    tab.click("Yes, it's done")
    tab.click("I've seen it")

    sign_out(tab)
    expect tab.texts(css(".figures .kept :is(dt, .count)")) == ["Kept", "1"]
    tab.click("Beco do Sol")
    expect tab.texts(css(".promise :is(h3, .badge)")) == ["Close the trench", "Kept on time"]
    for name in ["Ana", "Bia", "Lia"] { expect not tab.screen().contains(name) }
  })
}
