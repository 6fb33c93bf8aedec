// Long words have to wrap, since most people read this on a phone.
import test_tabs { css, open_tab }
import server/scenarios
import ./lanes { LaneName, add_lane }
import ./main { play }

with scenarios, test_tabs

test "a lane of 60 W's shows whole on a phone, on the board and on its own page" {
  play(() => {
    id = add_lane(LaneName.of("W".repeat(60)) else never)
    (path, heading) = each(("/", "td a"), ("/lanes/ID", "h1"))
    tab = open_tab(path.replace("ID", id))
    tab.resize(390, 800)
    name = tab.bounding_box(css(heading))
    expect tab.texts(css(heading)) == ["W".repeat(60)] and name.x + name.width <= 390.0
    expect not tab.overflows_horizontally(css("html, .lane-table, td, {heading}"))
  })
}
