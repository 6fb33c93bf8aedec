import codec
import test_tabs { css }
import server/scenarios { TestClient, anonymous, becomes_true }
import ./account { joined }
import ./neighborhood { Neighborhood, visit }
import ./threads

with scenarios

// It's a PNG of one pixel.
pub fn picture() -> Picture {
  png = "iVBORw0KGgoAAAANSUhEUgAAAAEAAAABCAYAAAAfFcSJAAAADUlEQVR42mNk+M9QDwADhgGAWjR9awAAAABJRU5ErkJggg=="
  Picture {
    client_file_name: "trench.png",
    client_content_type: "image/png",
    bytes: codec.from_base64(png) else never,
  }
}

fn Neighborhood.first_post(self) -> threads.Post {
  copy @ana.send(Server.threads.one(@trench)).posts[0]
}

fn Neighborhood.add_photo(self, sender: TestClient, file: Picture) {
  sender.send(Server.photos.add(@trench, @first_post().id, file))
}

test "only members see a photo, and it goes when its post is removed" {
  visit(here => {
    here.add_photo(here.ana, picture())
    path = "/photos/{here.first_post().photos[0]}"
    expect here.davi.get(path).status() == 200 and here.lia.get(path).status() == 200
    expect joined("Rui").get(path).status() == 403 and anonymous().get(path).status() == 401

    here.olga.send(Server.threads.remove_post(here.trench, here.first_post().id))
    expect here.davi.get(path).status() == 404
    expect here.add_photo(here.ana, picture()) fails e
      and e.message == "That post has been removed."
  })
}

test "only its author adds photos to a post, up to four, and they have to be pictures" {
  visit(here => {
    expect here.add_photo(here.bia, picture()) fails e and e.kind is :forbidden
    expect here.add_photo(here.ana, Picture { ..picture(), bytes: "<script>".bytes }) fails e
      and e.message == "That file isn't a picture."
    for _ in 0..4 { here.add_photo(here.ana, picture()) }
    expect not here.first_post().may_add_photo
    expect here.add_photo(here.ana, picture()) fails e
      and e.message == "A post can have up to four photos."
  })
}

test "the project can't remove a resident's photo" {
  visit(here => {
    here.add_photo(here.ana, picture())
    removing = Server.photos.remove(here.first_post().photos[0])
    expect here.lia.send(removing) fails e and e.kind is :forbidden
    expect here.bia.send(removing) fails e and e.kind is :forbidden
  })
}

test "a resident adds a photo, which is drawn afresh, and then removes it" with test_tabs {
  visit(here => {
    tab = here.ana.open_tab("/threads/{here.trench}")
    tab.add_file("trench.png", "image/png", picture().bytes)
    tab.type(css("input[type=file]"), "trench.png")
    expect becomes_true(15s, () => tab.count(css(".photos img")) == 1)
    expect here.bia.get("/photos/{here.first_post().photos[0]}").header("content-type")
      == "image/jpeg"

    tab.click("Photo 1 from Ana")
    tab.click("Remove the photo")
    expect here.first_post().photos.is_empty()
  })
}
