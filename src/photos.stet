// Photos on a post. They show people's doors, so only members can see them.
import calls
import server/backend { After, Request, Tx, User }
import server/backend_uploads { SavedFile }
import server/http
import ./access
import ./state { database, Photo, State }

// The page shrinks a photo first, to far less than this.
pub type Picture = calls.Upload<2_000_000>

export mutation add(
  _user: User,
  thread_id: Text,
  post_id: Text,
  picture: Picture,
) -> After<NewPhoto, ()> {
  run in background

  After(NewPhoto { thread_id, post_id, picture })
}

data NewPhoto { thread_id: Text, post_id: Text, picture: Picture }

NewPhoto is backend_uploads.Change {
  fn save(self, user: User, edit db: State, edit tx: Tx, file: SavedFile) {
    member = access.member(db, user)
    post = db.posts.get((@thread_id, @post_id)) else fail calls.not_found("There's no such post.")
    access.check_may_add_photo(db, member, @post_id, post)
    if not file.is_picture() { fail calls.invalid("That file isn't a picture.") }

    db.photos.insert(tx.new_id(), Photo {
      post_id: @post_id,
      author_id: tx.user_id,
      file: copy file,
    })
  }
}

export mutation remove(user: User, edit db: State, id: Text) {
  member = access.member(db, user)
  if not access.may_remove(db, member, access.photo(db, member, id).author_id) {
    fail calls.forbidden("Only an organizer, or the resident who added it, can remove a photo.")
  }

  db.photos.remove(id)
}

pub fn send(caller: http.SignedIn<Text>, edit out: http.Stream, request: Request, id: Str) {
  folder = database.upload_folder()
  backend_uploads.send(request, caller, database.state(), folder, edit out, (db, user) => {
    access.photo(db, access.member(db, user), id).file
  })
}

pub fn on_post(db: State, post_id: Str) -> List<Text> {
  db.photos.all_with_key(it => it.post, post_id).keys()
}
