// What a promise shows in its thread, and what people can do to it there.
import test_tabs { BrowserTab, css }
import server/scenarios { becomes_true, wait }
import ./neighborhood { visit }
import ./progress { march }
import ./promises

with scenarios, test_tabs

fn badges(tab: BrowserTab) -> List<Text> { tab.texts(css(".promise .badge")) }

test "a liaison attaches a promise to a reply, after being asked once more" {
  visit(here => {
    tab = here.lia.open_tab("/threads/{here.trench}")
    tab.type("Your reply", "The crew is booked.")
    tab.click("Attach a promise")
    tab.type("What will be done?", "Close the trench")
    expect tab.texts(css(".date-field button")) == ["Fri, Mar 5", "Fri, Mar 12", "Fri, Mar 19"]
    tab.click("Fri, Mar 12")
    tab.click("Reply and promise")
    expect tab.is_visible("Promise “Close the trench” by Friday, March 12, 2027?")
    tab.click("Go back")
    expect tab.count(css(".promise")) == 0 and tab.value("Your reply") == "The crew is booked."

    tab.type("By when?", "2027-03-05")
    tab.click("Reply and promise")
    tab.click("Promise it")
    expect tab.texts(css(".attachment")) == ["Promised by Fri, Mar 5: Close the trench"]
    expect badges(tab) == ["Not due yet"] and tab.value("Your reply") == ""
    expect not here.ana.open_tab("/threads/{here.trench}", browser: "ana")
      .is_visible("Attach a promise")
  })
}

test "a moved promise shows every date and reason, and is late from the first" {
  visit(here => {
    here.promise_friday()
    here.lia.send(Server.promises.move_date(here.seen(), march(12), "It rained."))
    wait(24h * 8)
    here.lia.send(Server.promises.move_date(here.seen(), march(19), "No gravel."))

    tab = here.ana.open_tab("/threads/{here.trench}")
    expect tab.texts(css(".dates s")) == ["Fri, Mar 5", "Fri, Mar 12"]
    expect tab.texts(css(".dates b")) == ["Fri, Mar 19"] and tab.texts(css(".leaf strong")) == ["5"]
    expect badges(tab) == ["4 days overdue", "Moved 2 times"]
    expect tab.texts(css(".story time")) == ["Mar 1", "Mar 1", "Mar 9"]
    expect tab.texts(css(".story li > :not(time)")) == [
      "Lia promised it by Friday, March 5, 2027.",
      "Lia moved it to Friday, March 12, 2027.",
      "It rained.",
      "Lia moved it to Friday, March 19, 2027.",
      "No gravel.",
    ]
  })
}
