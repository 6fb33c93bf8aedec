// People tap beside a dialog to put a phone's keyboard away, and that mustn't lose anything.
import test_tabs { BrowserTab, css, role }
import server/scenarios { TestClient, wait }
import ./helpers { march, picture }
import ./neighborhood { visit }
import ./people
import ./photos
import ./promises

with scenarios, test_tabs

fn on_phone(person: TestClient, path: Str) -> BrowserTab {
  tab = person.open_tab(path)
  tab.resize(390, 800)
  tab
}

fn tap_above_dialog(tab: BrowserTab) {
  wait(1s)  // Otherwise it could be dropped, as the second half of a double tap.
  tab.finger_down(css("dialog"), 100.0, -8.0)
  tab.finger_up()
  wait(1s)
}

test "a dispute is still there to send after a tap above its dialog" {
  visit(here => {
    here.promise_friday()
    here.report()
    tab = on_phone(here.ana, each("/threads/ID", "/for-you").replace("ID", here.trench))
    tab.click("No, it isn't")
    tab.type("What's still wrong?", "Still open by the door")
    tap_above_dialog(tab)
    expect tab.is_visible(css("dialog"))
    expect tab.value("What's still wrong?") == "Still open by the door"
    tab.click("Send the dispute")
    expect here.thread().posts.last()?.body == some(:written("Still open by the door"))
  })
}

test "a move's date and reason outlast a tap above its dialog, and Cancel saves nothing" {
  visit(here => {
    here.promise_friday()
    tab = on_phone(here.lia, "/threads/{here.trench}")
    tab.click("Move the date")
    tab.type("New date", "2027-03-12")
    tab.type("Why is it moving?", "It rained.")
    tap_above_dialog(tab)
    expect tab.is_visible(css("dialog"))
    expect (tab.value("New date"), tab.value("Why is it moving?")) == ("2027-03-12", "It rained.")
    tab.click("Cancel")
    expect not tab.is_visible(css("dialog")) and here.record().events.is_empty()
  })
}

test "an invitation outlasts a tap above its dialog, and Cancel saves nothing" {
  visit(here => {
    (tab, before) = (on_phone(here.olga, "/people"), here.olga.send(Server.people.list()))
    tab.click("Invite someone")
    tab.type("Their name", "Zé")
    tab.type("Their email", "ze@example.com")
    tap_above_dialog(tab)
    expect tab.is_visible(css("dialog"))
    expect (tab.value("Their name"), tab.value("Their email")) == ("Zé", "ze@example.com")
    tab.click("Cancel")
    expect not tab.is_visible(css("dialog")) and here.olga.send(Server.people.list()) == before
  })
}

test "every dialog with something to enter keeps it through a tap, and Escape still closes it" {
  set_time_limit(3m)
  visit(here => {
    here.promise_friday()
    here.report()
    _ = here.lia.send(Server.promises.make(here.trench, "This too.", "Mend the steps", march(9)))
    wait(24h)  // Confirming then asks for a day.

    // Each has a person, their screen, the button that opens it, a field and what they enter.
    thread = "/threads/{here.trench}"
    dialogs: List<(TestClient, Text, Text, Text, Text?)> = [
      (copy here.ana, thread, "No, it isn't", "What's still wrong?", "Still open"),
      (copy here.ana, "/for-you", "Yes, it's done", "Later, on…", none),
      (copy here.lia, thread, "Move the date", "Why is it moving?", "It rained."),
      (copy here.lia, "/for-you", "Report it done", "What was done? (optional)", "Paved."),
      (copy here.olga, thread, "Change lane", "New lane", "Travessa da Paz"),
      (copy here.olga, "/people", "Invite someone", "Their lane", "Travessa da Paz"),
      (copy here.olga, "/people", "Manage Ana@example.com", "Their lane", "Travessa da Paz"),
    ]
    (person, path, button, field, text) = dialogs[each(0..dialogs.size)]
    tab = on_phone(person, path)
    tab.click(button)
    if text is some(typed) { tab.type(field, typed) } else { tab.click(field) }
    entered = (tab.texts(role(:dialog)), tab.value(field), tab.count(css(":checked")))
    tap_above_dialog(tab)
    expect tab.is_visible(role(:dialog)) and tab.attribute(css("dialog"), "role") != "alertdialog"
    expect (tab.texts(role(:dialog)), tab.value(field), tab.count(css(":checked"))) == entered
    tab.press("escape")
    expect not tab.is_visible(css("dialog"))
  })
}

test "a tap beside a question doesn't answer it" {
  visit(here => {
    tab = on_phone(here.ana, "/threads/{here.trench}")
    tab.click("Remove this post by Ana")
    tap_above_dialog(tab)
    expect tab.is_visible("Remove this post?")
  })
}

test "a tap beside the photo viewer closes it" {
  visit(here => {
    post = here.first_post()
    here.ana.send(Server.photos.add(here.trench, post.id, picture()))
    tab = on_phone(here.ana, "/threads/{here.trench}")
    tab.click("Photo 1 from Ana")
    tap_above_dialog(tab)
    expect not tab.is_visible(css("dialog"))
  })
}
