import test_tabs { BrowserTab, css }
import server/scenarios { TestClient, anonymous, becomes_true, wait }
import ./helpers { joined, picture }
import ./neighborhood { Neighborhood, visit }
import ./threads

with scenarios

fn Neighborhood.add_photo(self, sender: TestClient, file: Picture) {
  sender.send(Server.photos.add(@trench, @first_post().id, file))
}

test "only members see a photo, and it goes when its post is removed" {
  visit(here => {
    here.add_photo(here.ana, picture())
    path = "/photos/{here.first_post().photos[0]}"
    expect here.davi.get(path).status() == 200 and here.lia.get(path).status() == 200
    expect joined("Rui").get(path).status() == 403 and anonymous().get(path).status() == 401

    here.olga.send(Server.threads.remove_post(here.trench, here.first_post().id))
    expect here.davi.get(path).status() == 404
    expect here.add_photo(here.ana, picture()) fails e
      and e.message == "That post has been removed."
  })
}

test "only its author adds photos to a post, up to four, and they have to be pictures" {
  visit(here => {
    expect here.add_photo(here.bia, picture()) fails e and e.kind is :forbidden
    expect here.add_photo(here.ana, Picture { ..picture(), bytes: "<script>".bytes }) fails e
      and e.message == "That file isn't a picture."
    for _ in 0..4 { here.add_photo(here.ana, picture()) }
    expect not here.first_post().may_add_photo
    expect here.add_photo(here.ana, picture()) fails e
      and e.message == "A post can have up to four photos."
  })
}

test "the project can't remove a resident's photo" {
  visit(here => {
    here.add_photo(here.ana, picture())
    removing = Server.photos.remove(here.first_post().photos[0])
    expect here.lia.send(removing) fails e and e.kind is :forbidden
    expect here.bia.send(removing) fails e and e.kind is :forbidden
  })
}

test "a resident adds a photo, which is drawn afresh, and then removes it" with test_tabs {
  visit(here => {
    tab = here.ana.open_tab("/threads/{here.trench}")
    tab.add_file("trench.png", "image/png", picture().bytes)
    tab.type(css("input[type=file]"), "trench.png")
    expect becomes_true(15s, () => tab.count(css(".photos img")) == 1)
    expect here.bia.get("/photos/{here.first_post().photos[0]}").header("content-type")
      == "image/jpeg"

    tab.click("Photo 1 from Ana")
    tab.click("Remove the photo")
    expect here.first_post().photos.is_empty()
  })
}

// ## The viewer

// Returns its id.
fn Neighborhood.new_photo(self) -> Text {
  @add_photo(@ana, picture())
  Text(@first_post().photos.last() else never)
}

// Returns the id of the photo in the viewer, or none if that's closed.
fn viewed(tab: BrowserTab) -> Text? {
  if tab.count(css("dialog")) == 0 { return none }
  path = tab.attribute(css("dialog img"), "src") else panic("it has no address")
  Text(path.strip_prefix("/photos/") else panic("it isn't a photo"))
}

test "the viewer stays on its photo when an earlier one goes, and removes just that one"
    with test_tabs {
  visit(here => {
    (a, b, c) = (here.new_photo(), here.new_photo(), here.new_photo())
    tab = here.olga.open_tab("/threads/{here.trench}")
    tab.click("Photo 2 from Ana")
    here.ana.send(Server.photos.remove(a))
    expect becomes_true(5s, () => tab.count(css(".photos img")) == 2)
    expect viewed(tab) == b
    tab.click("Remove the photo")
    expect here.first_post().photos == [c] and viewed(tab) is none
  })
}

test "the viewer closes when its photo goes, and stays closed when another is added"
    with test_tabs {
  visit(here => {
    (a, b) = (here.new_photo(), here.new_photo())
    tab = here.olga.open_tab("/threads/{here.trench}")
    (button, opened, other) = each(("Photo 1 from Ana", a, b), ("Photo 2 from Ana", b, a))
    tab.click(button)
    here.ana.send(Server.photos.remove(opened))
    expect becomes_true(5s, () => tab.count(css(".photos img")) == 1)
    expect viewed(tab) is none and here.first_post().photos == [other]
    _ = here.new_photo()
    expect becomes_true(5s, () => tab.count(css(".photos img")) == 2)
    expect viewed(tab) is none
  })
}

test "a press on a page that hasn't heard that its photo is gone erases nothing else"
    with test_tabs {
  visit(here => {
    (a, b) = (here.new_photo(), here.new_photo())
    tab = here.olga.open_tab("/threads/{here.trench}")
    tab.click("Photo 1 from Ana")
    tab.set_network(:offline)
    here.ana.send(Server.photos.remove(a))
    expect viewed(tab) == a
    tab.click("Remove the photo")
    tab.set_network(:ok)
    expect becomes_true(20s, () => tab.is_visible("That photo has been removed."))
    expect here.first_post().photos == [b] and viewed(tab) is none
  })
}

test "a slow removal doesn't close the viewer on a photo that has been swiped to since"
    with test_tabs {
  visit(here => {
    (_, b) = (here.new_photo(), here.new_photo())
    tab = here.olga.open_tab("/threads/{here.trench}")
    tab.click("Photo 1 from Ana")
    tab.set_network(:late_request(5s))
    tab.click("Remove the photo")
    tab.press_in(css("dialog .zoomable-frame"), "right")
    expect viewed(tab) == b
    wait(10s)
    expect here.first_post().photos == [b] and viewed(tab) == b
  })
}

// A photo's place in its post, counted round again if there are fewer.
type Place = Int where 0 <= it < 4
type Event = ana_adds | ana_removes(Place) | open(Place) | next | previous | remove | close
type Events = List<Event> where it.size <= 12

test "whatever happens to a post's photos, the viewer shows and erases only the one that was chosen" (
  first: Place,
  events: Events,
) with test_tabs {
  set_time_limit(3m)
  visit(here => {
    var ids = List.filled_by(3, _ => here.new_photo()), chosen: Text? = none
    tab = here.olga.open_tab("/threads/{here.trench}")
    for event in [Event.open(first)] + events {
      at = chosen.map(id => ids.find(id) else never)
      match (event, at) {
        (:ana_adds, _) if ids.size < 4 => ids.push(here.new_photo())
        (:ana_removes(place), _) if not ids.is_empty() => {
          gone = ids.remove(place % ids.size)
          here.ana.send(Server.photos.remove(gone))
          if chosen == gone { chosen = none }
        }
        (:open(place), none) if not ids.is_empty() => {
          tab.click("Photo {place % ids.size + 1} from Ana")
          chosen = ids[place % ids.size]
        }
        (:next, some(i)) => {
          tab.press_in(css("dialog .zoomable-frame"), "right")
          chosen = ids[min(i + 1, ids.size - 1)]
        }
        (:previous, some(i)) => {
          tab.press_in(css("dialog .zoomable-frame"), "left")
          chosen = ids[max(i - 1, 0)]
        }
        (:remove, some(i)) => {
          tab.click("Remove the photo")
          _ = ids.remove(i)
          chosen = none
        }
        (:close, some(_)) => {
          tab.click("Close")
          chosen = none
        }
        else => {}
      }

      expect becomes_true(5s, () => tab.count(css(".photos img")) == ids.size)
      expect (viewed(tab), here.first_post().photos) == (chosen, ids)
      wait(1s)  // The page drops a press on a control that has only just taken another's place.
    }
  })
}
