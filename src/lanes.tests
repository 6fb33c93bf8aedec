import test_tabs { css }
import server/scenarios { anonymous }
import ./account { signed_in }
import ./main { play }

with scenarios

pub fn add_lane(name: LaneName) -> Text { signed_in("admin").send(Server.lanes.add(name)) }

test "lanes are listed by name, and no two have the same one" with test_tabs {
  play(() => {
    tab = signed_in("admin").open_tab("/organize/lanes")
    for name in ["Travessa da Paz", "Beco do Sol", "beco do sol "] {
      tab.type("Name of the lane", name)
      tab.click("Add lane")
    }

    expect tab.is_visible("There's already a lane with that name.")
    expect tab.texts(css("main li")) == ["Beco do Sol", "Travessa da Paz"]
    expect anonymous().send(Server.lanes.list()).size == 2
  })
}
