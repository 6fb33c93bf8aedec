import test_tabs { css }
import server/scenarios { anonymous }
import ./account { signed_in }
import ./main { play }
import ./neighborhood { visit }
import ./people { id_of }

with scenarios

pub fn add_lane(name: LaneName) -> Text { signed_in("admin").send(Server.lanes.add(name)) }

test "lanes are listed by name, and no two have the same one" with test_tabs {
  play(() => {
    tab = signed_in("admin").open_tab("/for-you")
    tab.click("Add the lanes")
    for name in ["Travessa da Paz", "Beco do Sol", "beco do sol "] {
      tab.type("Name of the lane", name)
      tab.click("Add lane")
    }

    expect tab.is_visible("There's already a lane with that name.")
    expect tab.texts(css("main li a")) == ["Beco do Sol", "Travessa da Paz"]
    expect anonymous().send(Server.lanes.list()).size == 2
  })
}

test "an organizer sees how many in each lane could confirm, and renames one" with test_tabs {
  visit(here => {
    here.olga.send(Server.people.set_disabled(id_of(here.olga, "Caio"), true))
    tab = here.olga.open_tab("/organize/lanes")
    expect tab.texts(css("main li small"))
      == ["2 residents", "1 resident · Needs two to confirm a promise"]

    tab.click("Rename Beco do Sol")
    tab.type("New name", "Travessa da Paz")
    tab.click("Save")
    expect tab.is_visible("There's already a lane with that name.")
    tab.type("New name", "Viela do Sol")
    tab.click("Save")
    expect tab.texts(css("main li a")) == ["Travessa da Paz", "Viela do Sol"]
  })
}

test "a second space doesn't make a new lane" {
  play(() => {
    _ = add_lane("Beco do Sol")
    expect add_lane("Beco  do Sol") fails e
      and e.message == "There's already a lane with that name."
  })
}
