// A lane's page as it's printed for a wall, by its button or by the browser.
import test_tabs { BrowserTab, css, open_tab }
import server/scenarios { wait }
import ./neighborhood { visit }
import ./progress { march }
import ./promises

with scenarios, test_tabs

// In the page's order, these are whatever is said of the list, and then each promise's words.
fn listed(tab: BrowserTab) -> List<Text> {
  tab.texts(css("[role=tabpanel] > p, [role=tabpanel] h3"))
}

test "a sheet that follows a tab says so, and its figures still count every promise" {
  visit(here => {
    here.promise_friday()
    _ = here.lia.send(Server.promises.make(here.trench, "This too.", "Mend the steps", march(5)))
    wait(24h * 3)
    here.report()
    here.confirm(here.ana)
    here.confirm(here.bia)
    wait(24h * 7)

    tab = open_tab("/lanes/{here.sol}")
    sheets: List<(Text, List<Text>)> = [
      ("Overdue", ["Only overdue promises are listed: 1 of 2.", "Mend the steps"]),
      ("Kept", ["Only kept promises are listed: 1 of 2.", "Close the trench"]),
      ("Moved", ["Only moved promises are listed: 0 of 2."]),
      ("All", ["Mend the steps", "Close the trench"]),
    ]
    for (chosen, lines) in sheets {
      tab.click(css("[role=tab]", text: chosen))
      tab.set_printing(true)
      expect listed(tab) == lines
      expect tab.texts(css(".figures .count"))[..3] == ["1", "0", "1"]
      tab.set_printing(false)
    }
  })
}
