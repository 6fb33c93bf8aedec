// People tap beside a dialog to put a phone's keyboard away, and that mustn't lose anything.
import test_tabs { BrowserTab, css }
import server/scenarios { TestClient, wait }
import ./neighborhood { visit }
import ./people
import ./threads

with scenarios, test_tabs

fn on_phone(person: TestClient, path: Str) -> BrowserTab {
  tab = person.open_tab(path)
  tab.resize(390, 800)
  tab
}

fn tap_above_dialog(tab: BrowserTab) {
  wait(1s)  // Otherwise it could be dropped, as the second half of a double tap.
  tab.finger_down(css("dialog"), 100.0, -8.0)
  tab.finger_up()
  wait(1s)
}

test "a dispute is still there to send after a tap above its dialog" {
  visit(here => {
    here.promise_friday()
    here.report()
    tab = on_phone(here.ana, each("/threads/ID", "/for-you").replace("ID", here.trench))
    tab.click("No, it isn't")
    tab.type("What's still wrong?", "Still open by the door")
    tap_above_dialog(tab)
    expect tab.is_visible(css("dialog"))
    expect tab.value("What's still wrong?") == "Still open by the door"
    tab.click("Send the dispute")
    expect here.ana.send(Server.threads.one(here.trench)).posts.last()?.body
      == some(:written("Still open by the door"))
  })
}

test "a move's date and reason outlast a tap above its dialog, and Cancel saves nothing" {
  visit(here => {
    here.promise_friday()
    tab = on_phone(here.lia, "/threads/{here.trench}")
    tab.click("Move the date")
    tab.type("New date", "2027-03-12")
    tab.type("Why is it moving?", "It rained.")
    tap_above_dialog(tab)
    expect tab.is_visible(css("dialog"))
    expect (tab.value("New date"), tab.value("Why is it moving?")) == ("2027-03-12", "It rained.")
    tab.click("Cancel")
    expect not tab.is_visible(css("dialog")) and here.record().events.is_empty()
  })
}

test "an invitation outlasts a tap above its dialog, and Cancel saves nothing" {
  visit(here => {
    (tab, before) = (on_phone(here.olga, "/people"), here.olga.send(Server.people.list()))
    tab.click("Invite someone")
    tab.type("Their name", "Zé")
    tab.type("Their email", "ze@example.com")
    tap_above_dialog(tab)
    expect tab.is_visible(css("dialog"))
    expect (tab.value("Their name"), tab.value("Their email")) == ("Zé", "ze@example.com")
    tab.click("Cancel")
    expect not tab.is_visible(css("dialog")) and here.olga.send(Server.people.list()) == before
  })
}
