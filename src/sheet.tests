// A lane's page as it's printed for a wall, by its button or by the browser.
import test_tabs { BrowserTab, css, open_tab }
import server/scenarios { wait }
import ./helpers { after_updates, march }
import ./neighborhood { visit }
import ./promises

with scenarios, test_tabs

// In the page's order, these are whatever is said of the list, and then each promise's words.
fn listed(tab: BrowserTab) -> List<Text> {
  tab.texts(css("[role=tabpanel] > p, [role=tabpanel] h3"))
}

test "a sheet that follows a tab says so, and its figures still count every promise" {
  visit(here => {
    here.promise_friday()
    _ = here.lia.send(Server.promises.make(here.trench, "This too.", "Mend the steps", march(5)))
    wait(24h * 3)
    here.report()
    here.confirm(here.ana)
    here.confirm(here.bia)
    wait(24h * 7)

    tab = open_tab("/lanes/{here.sol}")
    sheets: List<(Text, List<Text>)> = [
      ("Overdue", ["Only overdue promises are listed: 1 of 2.", "Mend the steps"]),
      ("Kept", ["Only kept promises are listed: 1 of 2.", "Close the trench"]),
      ("Moved", ["Only moved promises are listed: 0 of 2."]),
      ("All", ["Mend the steps", "Close the trench"]),
    ]
    for (chosen, lines) in sheets {
      tab.click(css("[role=tab]", text: chosen))
      tab.set_printing(true)
      expect listed(tab) == lines
      expect tab.texts(css(".figures .count"))[..3] == ["1", "0", "1"]
      tab.set_printing(false)
    }
  })
}

// It goes by the tabs that the page has, so it covers one that's added later.
test "with any tab and in either language, a sheet has every promise or says how many it has" {
  set_time_limit(3m)
  visit(here => {
    // Of five, three are overdue by now and two have been moved. None is kept.
    whole = each(0, 1, 5)
    for i in 0..whole {
      id = here.lia.send(Server.promises.make(here.trench, "Soon.", "Mend it", march(5 + 2 * i)))
      if i % 2 == 1 {
        here.lia.send(Server.promises.move_date(after_updates(id, 0), march(20), "It rained."))
      }
    }

    wait(24h * 10)
    (language, of, nothing) = each(
      ("en", "of", "There are no promises to show."),
      ("pt-BR", "de", "Não há promessas para mostrar."),
    )
    tab = open_tab("/lanes/{here.sol}?lang={language}")
    for i, name in tab.texts(css("[role=tab]")) {
      tab.click(css("[role=tab]", text: name))
      on_screen = listed(tab)
      cards = tab.texts(css("[role=tabpanel] h3"))
      expect on_screen == if cards.is_empty() { [Text(nothing)] } else { copy cards }

      tab.set_printing(true)
      sheet = listed(tab)
      tab.set_printing(false)
      if i == 0 {
        expect sheet == on_screen and cards.size == whole
      } else {
        expect sheet.size == 1 + cards.size and sheet[1..] == cards
        expect sheet[0].contains(name.lower_ascii())
          and sheet[0].ends_with(": {cards.size} {of} {whole}.")
      }
    }
  })
}
