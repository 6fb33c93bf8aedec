import test_tabs { css }
import server/scenarios { anonymous }
import ./helpers { add_lane, id_of, joined, signed_in }
import ./main { play }
import ./neighborhood { visit }
import ./people

with scenarios

test "lanes are listed by name, and no two have the same one" with test_tabs {
  play(() => {
    tab = signed_in("admin").open_tab("/for-you")
    tab.click("Add the lanes")
    for name in ["Travessa da Paz", "Beco do Sol", "beco do sol "] {
      tab.type("Name of the lane", name)
      tab.click("Add lane")
    }

    expect tab.is_visible("There's already a lane with that name.")
    expect tab.texts(css("main li a")) == ["Beco do Sol", "Travessa da Paz"]
    expect anonymous().send(Server.lanes.list()).size == 2
  })
}

test "an organizer sees how many in each lane could confirm, and renames one" with test_tabs {
  visit(here => {
    here.olga.send(Server.people.set_disabled(id_of(here.olga, "Caio"), true))
    tab = here.olga.open_tab("/organize/lanes")
    expect tab.texts(css("main li small"))
      == ["2 residents", "1 resident · Needs two to confirm a promise"]

    tab.click("Rename Beco do Sol")
    tab.type("New name", "Travessa da Paz")
    tab.click("Save")
    expect tab.is_visible("There's already a lane with that name.")
    tab.type("New name", "Viela do Sol")
    tab.click("Save")
    expect tab.texts(css("main li a")) == ["Travessa da Paz", "Viela do Sol"]
  })
}

test "a second space doesn't make a new lane" {
  play(() => {
    _ = add_lane("Beco do Sol")
    expect add_lane("Beco  do Sol") fails e
      and e.message == "There's already a lane with that name."
  })
}

// These are what a phone's keyboard, or a paste from a chat, can put in a name.
table Gap  | text: Str {
  space    | " "
  no_break | "\u{a0}"
  tab      | "\t"
}

table Unseen | text: Str {
  zero_width | "\u{200b}"
  direction  | "\u{200e}"
  hyphen     | "\u{ad}"
  filler     | "\u{3164}"
}

type Gaps = List<Gap> where 1 <= it.size <= 4
type Place = Int where 0 <= it <= 15
type Insertions = List<(Place, Unseen)> where it.size <= 4

test "no lane is added or renamed to look like another" (gaps: Gaps, insertions: Insertions) {
  var typed = ""
  for i, letter in "travessa da PAZ".chars.list() {
    for (place, unseen) in insertions {
      if place == i { typed.add(unseen.text) }
    }

    if letter == ' ' {
      typed.add(gaps.map(gap => gap.text).join(""))
    } else {
      typed.push_char(letter)
    }
  }

  play(() => {
    (_, other) = (add_lane("Travessa da Paz"), add_lane("Travessa Dapaz"))
    (admin, name) = (signed_in("admin"), LaneName.of(typed) else never)
    refusal = "There's already a lane with that name."
    expect admin.send(Server.lanes.add(name)) fails e and e.message == refusal
    expect admin.send(Server.lanes.rename(other, Edit.of("Travessa Dapaz", name))) fails e
      and e.message == refusal
  })
}

test "the join form and the board put Viela 2 before Viela 10, and Água Branca first"
    with test_tabs {
  visit(here => {
    here.promise_friday()  // A lane with a thread waiting would come first on the board.
    longest = "W".repeat(60)
    for name in ["Viela 10", "Viela 2", "Água Branca", "Viela 1", longest[..]] {
      _ = add_lane(LaneName.of(name) else never)
    }

    in_order: List<Text> = [
      "Água Branca",
      "Beco do Sol",
      "Travessa da Paz",
      "Viela 1",
      "Viela 2",
      "Viela 10",
      longest,
    ]
    expect joined("Rui").open_tab("/for-you").texts(css("option"))[1..] == in_order
    tab = here.olga.open_tab("/organize/lanes", browser: "olga")
    expect tab.texts(css("main li a")) == in_order
    tab.visit("/")
    expect tab.texts(css("td a")) == in_order
    tab.click(css("th button", text: "Lane"))
    expect tab.texts(css("td a")) == in_order
  })
}

test "accents only break ties, and case, stray spaces and invisible marks don't move a lane"
    with test_tabs {
  play(() => {
    in_order: List<LaneName> = [
      "Água 1",
      "agua 2",
      "Água 2",
      "Viela 2",
      " Viela 3",
      "Viela  11",
      "Viela 1\u{200e}2",
    ]
    ids = in_order.reversed().map(name => add_lane(name)).reversed()
    expect anonymous().send(Server.lanes.list()).map(lane => lane.id) == ids

    tab = anonymous().open_tab("/")
    listed = tab.texts(css("td a"))
    tab.click(css("th button", text: "Lane"))
    expect listed.size == 7 and tab.texts(css("td a")) == listed
  })
}
