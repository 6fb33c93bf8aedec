// A post's photos, and the button that adds one.
import browser
import calls
import icons { Icon }
import messages
import uploads
import extra/zoomable { Zoomable }
import widgets/dialog
import ../../src/photos
import ../../src/threads { Post }

table Say                          | text: Literal? {
  add                              | `Add a photo`
  photo(number: Int, author: Text) | `Photo {number} from {author}`
  photos                           | `Photos`
  unreadable                       | `That file couldn't be opened as a picture.`
  remove                           | `Remove the photo`
  close                            | `Close`
}

Say is translated

// In pixels. It's enough to show a trench, and cheap to send on a prepaid phone.
const longest_side = 1400

pub view Photos(thread_id: Text, post: Post) {
  // The viewer's photo. Its place changes when others are removed, and its id is never used again.
  var open_id: Text? = none

  if not post.photos.is_empty() {
    <div class="photos">
      for i, id in post.photos key id {
        <button class="plain" on.click={@open_id = id}>
          <img src="/photos/{id}" alt={say(:photo(i + 1, post.author))} loading="lazy"/>
        </button>
      }
    </div>
  }
  <uploads.UploadList group={post.id}/>
  if post.may_add_photo {
    <uploads.FileButton
      class="small add-photo"
      accept="image/*"
      on.files={for file in value { attach(file, thread_id, post.id) }}
    >
      <Icon name={icons.camera}/>{say(:add)}
    </uploads.FileButton>
  }
  if @open_id is some(id) and post.photos.find(id) is some(index) {
    <dialog.Dialog class="stack photo-viewer" aria-label={say(:photos)} on.close={@open_id = none}>
      <Zoomable
        label={say(:photos)}
        fills={true}
        index={index}
        count={post.photos.size}
        on.swipe={@open_id = post.photos[value]}
      >
        <img src="/photos/{id}" alt={say(:photo(index + 1, post.author))}/>
      </Zoomable>
      <footer>
        if post.may_remove {
          <button class="danger" on.click={await Server.photos.remove(id)}>{say(:remove)}</button>
        }
        <button autofocus on.click={@open_id = none}>{say(:close)}</button>
      </footer>
    </dialog.Dialog>
  }
}

action attach(file: File, thread_id: Text, post_id: Text) {
  overlap if running

  _ = await uploads.send(file, () => {
    small = await shrunk(file) catch _ { fail calls.invalid(say(:unreadable)) }
    await Server.photos.add(thread_id, post_id, small)
  }, group: post_id)
}

// Drawing it afresh also leaves behind the place and time that a phone puts in a photo.
fn shrunk(file: File) -> File {
  bitmap = await window.create_image_bitmap(file)
  side = max(max(bitmap.width, bitmap.height), longest_side)
  (width, height) =
    (max(1, bitmap.width * longest_side / side), max(1, bitmap.height * longest_side / side))
  canvas = OffscreenCanvas(width, height)
  pen = canvas.get_context("2d") else panic("a new canvas has a 2D context")
  pen.draw_image(bitmap, 0, 0, width, height)
  browser.File([await canvas.convert_to_blob(quality: 0.8, type: "image/jpeg")], "photo.jpg")
}
